// What the desk knows about one return.
part filers

import server/store
import ./clearance { Clearance }
import ./tax_number { TaxpayerId }

const max_reference_size = 64

// The office's own name for a return.
pub type Reference = Text where 1 <= it.size <= max_reference_size

// The desk numbers returns from 1 as it receives them, so a lower case number is an older return.
pub type CaseId = distinct Int

pub data Filing {
  reference: Reference,
  as_filed: Filers,
  needs: Clearance,
  amends: Reference?,

  // The case that has to be resolved first. That's the return that this one amends, or if that was
  // a clean amendment, whatever it would have waited for.
  waits_for: CaseId?,

  // It's kept out of its queue until that case is resolved, which may take weeks. That's only for
  // speed, so one that has to wait needn't be parked. src/desk/searching.stet says which are.
  is_parked: Bool = false,

  note_count: Size = 0,
  suspended_until: Moment? = none,

  // Whose an examiner last found it to be.
  corrected: TaxpayerId? = none,
}

pub Filing is store.Row { as_filed as "filers" }

// Returns that are alike in all that decides who may take them, and when. So either all of a pile
// are eligible or none is, and a search needs to look only at the oldest.
pub data Pile { needs: Clearance, as_corrected: Filers, waits_for: CaseId }

pub Pile is Ordered

// A key can't have an optional part.
const no_case = CaseId(0)

// A return that's suspended or parked isn't in a pile.
pub fn Filing.pile(self) -> Pile? {
  if @suspended_until is not none or @is_parked { return none }
  Pile { needs: @needs, as_corrected: @as_corrected(), waits_for: @waits_for else no_case }
}

pub fn Filing.is_flagged(self) -> Bool { not @needs.reasons.is_empty() }

// What an examiner does with a return that they hold.
pub type Outcome = resolved | escalated | handed_back
