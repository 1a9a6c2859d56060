// The terms of the desk's claims, and the rules that every change to it is proved to keep.
part of desk

spec fn includes(filers: Filers, taxpayer: TaxpayerId) -> Bool {
  filers.own == taxpayer or filers.first == taxpayer
}

spec fn share_a_taxpayer(a: Filers, b: Filers) -> Bool {
  includes(a, b.own) or includes(a, b.first)
}

spec fn has_a_reason(needs: Clearance) -> Bool {
  needs.reasons.bad_number or needs.reasons.mismatched_totals or needs.reasons.missing_schedule
}

spec fn is_cleared_for(cleared: Clearance, needs: Clearance) -> Bool {
  (cleared.is_senior or not needs.is_senior)
    and (cleared.reasons.bad_number or not needs.reasons.bad_number)
    and (cleared.reasons.mismatched_totals or not needs.reasons.mismatched_totals)
    and (cleared.reasons.missing_schedule or not needs.reasons.missing_schedule)
}

spec fn Desk.awaits_original(self, filing: Filing) -> Bool {
  filing.is_parked or (filing.waits_for is some(original) and @backlog.row(original) is not none)
}

spec fn Desk.is_free(self, filing: Filing) -> Bool {
  filing.suspended_until is none and not @awaits_original(filing) and every seat: SeatId {
    if @holds.row(seat) is some(hold) {
      not share_a_taxpayer(hold.counts_under, filing.counts_under(@final_corrections))
    }
  }
}

spec fn Desk.is_queued(self, case: CaseId, needs: Clearance) -> Bool {
  @backlog.row(case) is some(filing) and filing.needs == needs and @is_free(filing)
}

spec fn Desk.may_work(self, case: CaseId, cleared: Clearance) -> Bool {
  @backlog.row(case) is some(filing) and is_cleared_for(cleared, filing.needs) and @is_free(filing)
}

spec fn Desk.waits_for_one(self, waiter: Waiter, needs: Clearance) -> Bool {
  @holds.row(waiter.seat) is none and is_cleared_for(waiter.cleared, needs)
}

spec fn Desk.could_take(self, waiter: Waiter, case: CaseId) -> Bool {
  @holds.row(waiter.seat) is none and @may_work(case, waiter.cleared)
}

spec fn Desk.is_first_for(self, line: [Waiter], place: Int, case: CaseId) -> Bool {
  0 <= place < line.size
    and @could_take(line[place], case)
    and every ahead in 0..place { not @could_take(line[ahead], case) }
}

spec fn Desk.keeps_holds_but(self, before: Desk, seat: SeatId) -> Bool {
  every other: SeatId {
    other == seat or @holds.row(other) == before.holds.row(other)
  }
}

spec fn Desk.is_overdue(self, case: CaseId, now: Moment) -> Bool {
  @backlog.row(case) is some(filing) and filing.suspended_until is some(until) and until < now
}

// The case has that as its newest note, and is suspended until then. No other return has changed.
spec fn Desk.added_note(self, before: Desk, case: CaseId, added: Note, until: Moment?) -> Bool {
  was = before.backlog.row(case) else return false
  filing = @backlog.row(case) else return false
  filing == Filing { ..was, note_count: filing.note_count, suspended_until: until }
    and filing.note_count == was.note_count + 1
    and @backlog.differs_only_at(before.backlog, case)
    and @notes.row((case, was.note_count)) == added
    and @notes.differs_only_at(before.notes, (case, was.note_count))
}

// The store stops counting at a size that no memory could hold.
pub spec fn Desk.unsuspended_size(self, needs: Clearance) -> Int {
  min(@backlog.rows_with(it => it.unsuspended, needs).size(), 1 << 50)
}

pub spec fn Desk.suspended_size(self, needs: Clearance) -> Int {
  min(@backlog.rows_with(it => it.suspended, needs).size(), 1 << 50)
}

// ## What every change keeps true

spec fn Desk.is_valid(self) -> Bool {
  @no_taxpayer_is_held_twice()
    and @holds_are_for_workable_returns()
    and @knows_only_past_cases()
    and @parks_only_those_that_wait()
    and @only_amendments_wait()
    and @finds_each_by_its_reference()
    and @counts_every_note()
    and @has_enrolled_every_filer()
    and @corrections_pass_the_check()
    and @passes_on_only_final_corrections()
    and @lists_every_pile()
    and @taxpayers.is_one_to_one()
}

spec fn Desk.no_taxpayer_is_held_twice(self) -> Bool {
  every seat: SeatId, other: SeatId {
    if seat != other and @holds.row(seat) is some(a) and @holds.row(other) is some(b) {
      not share_a_taxpayer(a.counts_under, b.counts_under)
    }
  }
}

spec fn Desk.holds_are_for_workable_returns(self) -> Bool {
  every seat: SeatId {
    if @holds.row(seat) is some(hold) {
      @backlog.row(hold.case) is some(filing)
        and filing.counts_under(@final_corrections) == hold.counts_under
        and not @awaits_original(filing)
        and filing.suspended_until is none
    }
  }
}

spec fn Desk.parks_only_those_that_wait(self) -> Bool {
  every case: CaseId {
    if @backlog.row(case) is some(filing) and filing.is_parked {
      filing.waits_for is some(original) and @backlog.row(original) is not none
    }
  }
}

spec fn Desk.only_amendments_wait(self) -> Bool {
  every case: CaseId {
    if @backlog.row(case) is some(filing) and filing.amends is none { filing.waits_for is none }
  }
}

spec fn Desk.finds_each_by_its_reference(self) -> Bool {
  every case: CaseId {
    if @backlog.row(case) is some(filing) {
      @receipts.row(filing.reference)?.nearest_flagged == case
    }
  }
}

// So whoever has been shown that many has seen them all. Only a resolved return's are dropped.
spec fn Desk.counts_every_note(self) -> Bool {
  (every case: CaseId, number: Int {
    if @backlog.row(case) is some(filing) {
      (@notes.row((case, number)) is not none) == (0 <= number < filing.note_count)
    } else {
      @notes.row((case, number)) is none or @half_dropped.row(case) is not none
    }
  })
    and every case: CaseId {
      if @half_dropped.row(case) is not none { @is_past(case) and @backlog.row(case) is none }
    }
}

// So nobody holds the taxpayer of a number that's new to the register.
spec fn Desk.has_enrolled_every_filer(self) -> Bool {
  (every case: CaseId {
    if @backlog.row(case) is some(filing) {
      @taxpayers.knows(filing.as_filed.own)
        and @taxpayers.knows(filing.as_filed.first)
        and if filing.corrected is some(taxpayer) { @taxpayers.knows(taxpayer) }
    }
  })
    and every reference: Reference {
      if @receipts.row(reference) is some(receipt) { @taxpayers.knows(receipt.first_filer) }
    }
}

spec fn Desk.corrections_pass_the_check(self) -> Bool {
  every case: CaseId {
    if @backlog.row(case) is some(filing) and filing.corrected is some(taxpayer) {
      filing.needs.reasons.bad_number and @taxpayers.is_valid_id(taxpayer)
    }
  }
}

spec fn Desk.passes_on_only_final_corrections(self) -> Bool {
  every case: CaseId {
    if @final_corrections.row(case) is some(taxpayer) {
      @is_past(case) and @backlog.row(case) is none and @taxpayers.knows(taxpayer)
    }
  }
}

// So a search that visits only the fronts misses no eligible return, and finds the oldest.
spec fn Desk.lists_every_pile(self) -> Bool {
  every case: CaseId {
    if Int(case) <= @cases_listed { has_front_for(@fronts, @backlog, case) }
  }
}

spec fn has_front_for(fronts: Fronts, filings: Backlog, case: CaseId) -> Bool {
  pile = filings.row(case)?.pile() else return true
  any front: CaseId {
    front <= case
      and filings.row(front)?.pile() == pile
      and fronts.row((pile.needs, front)) is not none
  }
}

proof fn an_eligible_return_has_an_eligible_front(desk: Desk, needs: Clearance) {
  require desk.cases_listed >= desk.receipts.size()
  claim every case: CaseId {
    if desk.is_valid() and desk.is_queued(case, needs) {
      any front: CaseId {
        front <= case
          and desk.is_queued(front, needs)
          and desk.fronts.row((needs, front)) is not none
      }
    }
  }
}

// So a resolved original's case number is never given to a new return.
spec fn Desk.knows_only_past_cases(self) -> Bool {
  (every case: CaseId {
    if @backlog.row(case) is some(filing) { @is_past(case) and @is_past(filing.waits_for) }
  })
    and every reference: Reference {
      if @receipts.row(reference) is some(receipt) { @is_past(receipt.nearest_flagged) }
    }
}

spec fn Desk.is_past(self, case: CaseId?) -> Bool {
  if case is some(id) { 1 <= Int(id) <= @receipts.size() } else { true }
}

pub proof fn new_desk_is_valid() { claim Desk {}.is_valid() }

// A restart empties the tables that aren't saved.
pub proof fn restarted_desk_is_valid(desk: Desk, history: History) {
  require desk.is_valid(), desk.agrees_with(history)

  spec restarted = Desk {
    taxpayers: desk.taxpayers,
    receipts: desk.receipts,
    backlog: desk.backlog,
    fronts: desk.fronts,
    cases_listed: desk.cases_listed,
    final_corrections: desk.final_corrections,
    notes: desk.notes,
    half_dropped: desk.half_dropped,
    comeback_count: desk.comeback_count,
  }

  claim restarted.is_valid() and restarted.agrees_with(history)
}
