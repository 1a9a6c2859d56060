// Taking in a new return.
part of desk

// Gives the return a case number, and adds it to the backlog if it fails validation.
pub fn Desk.receive(edit self, tax_return: TaxReturn) -> (CaseId, Filing) {
  // Only a repeat, or an amendment of an unknown return, is refused.
  spec is_repeat = old @receipts.row(tax_return.reference) is not none
  spec lacks_original = tax_return.amends is some(amended) and old @receipts.row(amended) is none
  claim fails == (is_repeat or lacks_original)

  // Case numbers go up in the order that returns are received, and nobody's hold is disturbed.
  claim if succeeds {
    Int(result.0) == @receipts.size() == old @receipts.size() + 1
  }

  claim identical(@holds, old @holds)
  claim if (old self).is_valid() { @is_valid() }

  // A bad number is always flagged, and a good one is never flagged for that reason.
  claim if succeeds {
    result.1.needs.reasons.bad_number == not tax_return.number.is_valid()
  }

  claim if succeeds {
    result.1.needs == Clearance { reasons: tax_return.validate() }
  }

  // A flagged return joins the backlog, and a later amendment of it will wait for it.
  claim if succeeds and has_a_reason(result.1.needs) {
    @backlog.row(result.0) == result.1
      and @receipts.row(tax_return.reference)?.nearest_flagged == result.0
  }

  claim if succeeds and tax_return.amends is some(amended) {
    result.1.waits_for == old @receipts.row(amended)?.nearest_flagged
  }

  // It's a filing of its own number's taxpayer, and of its first original's.
  claim if succeeds {
    filers = result.1.as_filed
    @taxpayers.id_of(tax_return.number) == filers.own
      and @receipts.row(tax_return.reference)?.first_filer == filers.first
      and match tax_return.amends {
        some(amended) => old @receipts.row(amended)?.first_filer == filers.first
        none => filers.first == filers.own
      }
  }

  // It also waits for whatever is unresolved further back, even behind a clean amendment.
  claim every history: History {
    if succeeds and (old self).is_valid() and (old self).agrees_with(history) {
      @agrees_with(history.plus(tax_return, result.0))
    }
  }

  reference = tax_return.reference
  if @receipts.has(reference) { fail Rejection.duplicate }
  original = @original_of(tax_return)

  case = CaseId(@case_count() + 1)
  taxpayer = @taxpayers.enroll(tax_return.number)
  filing = Filing {
    reference,
    as_filed: Filers.filed_by(taxpayer, original?.first_filer),
    needs: Clearance { reasons: tax_return.validate() },
    amends: tax_return.amends,
    waits_for: original?.nearest_flagged,
    is_parked: @can_park_behind(original?.nearest_flagged),
  }

  @receipts.insert(reference, Receipt {
    first_filer: filing.as_filed.first,
    nearest_flagged: if filing.is_flagged() { case } else { filing.waits_for },
  })

  if filing.is_flagged() {
    @backlog.insert(case, filing)
    if filing.pile() is some(pile) { list_front(edit @fronts, @backlog, pile) }
  }

  if @cases_listed + 1 == Int(case) { @cases_listed += 1 }
  (case, filing)
}

// An amendment that came first is refused, or it could be worked before its original was flagged.
fn Desk.original_of(self, tax_return: TaxReturn) -> Receipt? {
  reference = try tax_return.amends
  @receipts.get(reference) else fail Rejection.no_original
}
