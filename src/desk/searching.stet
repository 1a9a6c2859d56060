// Finding the oldest eligible return, without visiting every one that has to wait.
//
// Two things keep returns out of a search, and neither would do alone:
// - Returns that are alike form a pile, and a search visits only its front. That deals with many
//   returns behind one held taxpayer, and costs nothing when the hold begins or ends. But the
//   amendments of different originals aren't alike, so each would be a pile of its own.
// - So an amendment is parked, in no pile at all, until the return that it waits for is resolved.
//   The change that resolves it has to put back each one, so only so many are parked behind any one
//   return, and piles deal with the rest. Holds end far too often to park anything behind them.
part of desk

// A return that's held isn't eligible, since its own taxpayer is held.
fn Desk.is_eligible(self, filing: Filing) -> Bool {
  claim result == @is_free(filing)

  if filing.suspended_until is not none or filing.is_parked { return false }
  if filing.waits_for is some(original) and @backlog.has(original) { return false }
  filers = filing.counts_under(@final_corrections)
  not @is_held(filers.own) and not @is_held(filers.first)
}

fn Desk.oldest_in_queue(self, needs: Clearance) -> CaseId? {
  claim if result is some(oldest) { @is_queued(oldest, needs) }
  claim every case: CaseId {
    if @is_valid() and @is_queued(case, needs) { result is some(oldest) and oldest <= case }
  }

  if @has_unlisted_cases() { panic("every case is listed before the server listens") }
  proof an_eligible_return_has_an_eligible_front(self, needs)
  @first_eligible_front(needs)
}

fn Desk.first_eligible_front(self, needs: Clearance) -> CaseId? {
  claim if result is some(first) { @is_queued(first, needs) }
  claim every front: CaseId {
    if @fronts.row((needs, front)) is not none and @is_queued(front, needs) {
      result is some(first) and first <= front
    }
  }

  for row in @fronts.all().under(needs) {
    (_, case) = row.key()
    if @needs_if_eligible(case) == needs { return case }
  }

  none
}

pub fn Desk.has_eligible(self, needs: Clearance) -> Bool {
  claim if @is_valid() {
    result == any case: CaseId { @is_queued(case, needs) }
  }

  @oldest_in_queue(needs) is not none
}

pub fn Desk.needs_if_eligible(self, case: CaseId) -> Clearance? {
  claim every needs: Clearance { (result == needs) == @is_queued(case, needs) }

  filing = try @backlog.get(case)
  if @is_eligible(filing) { filing.needs } else { none }
}

// ## Piles

// Replaces or removes a return. Any edit that may change its pile has to come through here.
fn Desk.set_filing(edit self, case: CaseId, take filing: Filing?) {
  claim @backlog.row(case) == old filing and @backlog.differs_only_at(old @backlog, case)
  claim identical(self, Desk { ..old self, backlog: @backlog, fronts: @fronts })
  claim if (old self).lists_every_pile() { @lists_every_pile() }

  (left, joined) = (@backlog.get(case)?.pile(), filing?.pile())
  match take filing {
    some(kept) => @backlog.put(case, kept)
    none => @backlog.remove(case)
  }

  if left is some(pile) {
    @fronts.remove((pile.needs, case))
    list_front(edit @fronts, @backlog, pile)
  }

  if joined is some(pile) { list_front(edit @fronts, @backlog, pile) }
}

// The second oldest may have been the front, until an older return joined the pile.
fn list_front(edit fronts: Fronts, filings: Backlog, pile: Pile) {
  claim every case: CaseId {
    if filings.row(case)?.pile() == pile { has_front_for(fronts, filings, case) }
  }

  claim every needs: Clearance, case: CaseId {
    if filings.row(case)?.pile() != pile {
      fronts.row((needs, case)) == old fronts.row((needs, case))
    }
  }

  oldest = filings.all_with_key(it => it.pile, pile).limit(2).keys()
  front = oldest.first() else return
  if fronts.has((pile.needs, front)) { return }
  fronts.insert((pile.needs, front), ())
  if oldest.get(1) is some(second) { fronts.remove((pile.needs, second)) }
}

pub fn Desk.has_unlisted_cases(self) -> Bool { @cases_listed < @case_count() }

// Lists the fronts of some more of the returns that an earlier build received.
pub fn Desk.list_more_cases(edit self) {
  claim identical(self, Desk { ..old self, fronts: @fronts, cases_listed: @cases_listed })
  claim if (old self).lists_every_pile() { @lists_every_pile() }

  spec before = self
  cases = @backlog.all().after(CaseId(@cases_listed)).limit(rows_per_change).keys()
  for done, case in cases {
    invariant if before.lists_every_pile() { @lists_every_pile() }
    invariant every listed in cases[..done] { has_front_for(@fronts, @backlog, listed) }

    if @unresolved_filing(case).pile() is some(pile) { list_front(edit @fronts, @backlog, pile) }
  }

  @cases_listed = if cases.last() is some(last) { Int(last) } else { @case_count() }
}

// ## Parking

// The change that resolves a return has to put back all that are parked behind it.
fn Desk.can_park_behind(self, awaited: CaseId?) -> Bool {
  awaited is some(case)
    and @backlog.has(case)
    and @backlog.count_by(it => it.parked_behind, case) < rows_per_change
}

fn Desk.unpark_amendments(edit self, original: CaseId) {
  claim identical(self, Desk { ..old self, backlog: @backlog, fronts: @fronts })
  claim if (old self).lists_every_pile() { @lists_every_pile() }
  claim every case: CaseId {
    if old @backlog.row(case) is some(was) and was.waits_for == original {
      @backlog.row(case) == Filing { ..was, is_parked: false }
    } else {
      @backlog.row(case) == old @backlog.row(case)
    }
  }

  spec before = @backlog
  cases = @backlog.all_with_key(it => it.parked_behind, original).keys()
  prove every case: CaseId {
    cases.has(case)
      == (before.row(case) is some(was) and was.is_parked and was.waits_for == original)
  }

  for done, case in cases {
    invariant every other: CaseId {
      if cases[..done].has(other) and before.row(other) is some(was) {
        @backlog.row(other) == Filing { ..was, is_parked: false }
      } else {
        @backlog.row(other) == before.row(other)
      }
    }

    @set_filing(case, Filing { ..@unresolved_filing(case), is_parked: false })
  }
}
