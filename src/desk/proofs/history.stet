// Rules 1 and 2 in terms of the returns as they were submitted.
//
// The desk keeps only a summary of each return: two taxpayer ids, and one case to wait for. These
// proofs set it beside the whole history, which exists only here.
part of desk

pub spec data Submitted {
  case: CaseId,
  number: TaxNumber,
  first_number: TaxNumber,  // that of its first original, or else its own
  first_case: CaseId,       // likewise
  originals: List<CaseId>,  // the return that it amends, what that amends, and so on
}

pub spec data History { returns: SpecMap<Reference, Submitted> }

spec fn History.plus(self, tax_return: TaxReturn, case: CaseId) -> History {
  number = tax_return.number
  added = if tax_return.amends is some(amended) and @returns.get(amended) is some(original) {
    Submitted {
      case,
      number,
      first_number: original.first_number,
      first_case: original.first_case,
      originals: original.originals + [original.case],
    }
  } else {
    Submitted { case, number, first_number: number, first_case: case, originals: [] }
  }

  History { returns: @returns.with_entry(tax_return.reference, added) }
}

// A new desk agrees with the empty history. `receive` then adds each return to both, and
// `Desk.rules` shows that no other change can make them disagree.
spec fn Desk.agrees_with(self, history: History) -> Bool {
  @receipts_agree_with(history)
    and @backlog_agrees_with(history)
    and @corrections_agree_with(history)
}

spec fn Desk.receipts_agree_with(self, history: History) -> Bool {
  every reference: Reference {
    match (@receipts.row(reference), history.returns.get(reference)) {
      (some(receipt), some(submitted)) => {
        @taxpayers.id_of(submitted.first_number) == receipt.first_filer
          and @stands_for(receipt.nearest_flagged, submitted.case, history)
          and every original in submitted.originals {
            @stands_for(receipt.nearest_flagged, original, history)
          }
      }
      (receipt, submitted) => receipt is none and submitted is none
    }
  }
}

spec fn Desk.backlog_agrees_with(self, history: History) -> Bool {
  every case: CaseId {
    if @backlog.row(case) is some(filing) {
      history.returns.get(filing.reference) is some(submitted)
        and submitted.case == case
        and @taxpayers.id_of(submitted.number) == filing.as_filed.own
        and @taxpayers.id_of(submitted.first_number) == filing.as_filed.first
        and (filing.amends is none) == submitted.originals.is_empty()
        and (filing.amends is not none or submitted.first_case == case)
        and every original in submitted.originals {
          @stands_for(filing.waits_for, original, history)
        }
    }
  }
}

// Waiting for `awaited` is enough to wait for `case`. Either that's resolved for good, or `awaited`
// is still unresolved and is that case or one of its amendments.
spec fn Desk.stands_for(self, awaited: CaseId?, case: CaseId, history: History) -> Bool {
  @is_past(case)
    and if @backlog.row(case) is not none {
      awaited is some(last)
        and @backlog.row(last) is some(filing)
        and history.returns.get(filing.reference) is some(submitted)
        and (last == case or submitted.originals.has(case))
    }
}

spec fn Desk.corrections_agree_with(self, history: History) -> Bool {
  (every reference: Reference {
    if @receipts.row(reference) is some(receipt)
        and history.returns.get(reference) is some(submitted) {
      @passes_on(receipt.nearest_flagged, submitted.first_case, receipt.first_filer, history)
    }
  })
    and every case: CaseId {
      if @backlog.row(case) is some(filing)
          and filing.amends is not none
          and history.returns.get(filing.reference) is some(submitted) {
        @passes_on(filing.waits_for, submitted.first_case, filing.as_filed.first, history)
      }
    }
}

// An amendment that waits for `awaited` will learn whose its first original was last found to be.
// Either `awaited` is still unresolved and is in that chain, or both are settled and say the same.
spec fn Desk.passes_on(
  self,
  awaited: CaseId?,
  first: CaseId,
  filed: TaxpayerId,
  history: History,
) -> Bool {
  @is_past(first)
    and if awaited is some(last) and @backlog.row(last) is some(filing) {
      history.returns.get(filing.reference)?.first_case == first and filing.as_filed.first == filed
    } else {
      @backlog.row(first) is none and @settled_as(awaited, filed) == @settled_as(first, filed)
    }
}

spec fn Desk.settled_as(self, case: CaseId?, filed: TaxpayerId) -> TaxpayerId {
  if case is some(id) { @final_corrections.row(id) else filed } else { filed }
}

// An original is settled with its latest correction, and nothing alters that afterwards.
spec fn Desk.keeps_last_corrections(self, before: Desk) -> Bool {
  every case: CaseId {
    if before.backlog.row(case) is some(was) and @backlog.row(case) is none {
      was.amends is not none
        or @settled_as(case, was.as_filed.first) == (was.corrected else was.as_filed.first)
    } else {
      @final_corrections.row(case) == before.final_corrections.row(case)
    }
  }
}

pub proof fn new_desk_agrees() {
  claim Desk {}.agrees_with(History { returns: SpecMap<Reference, Submitted>() })
}

// A change leaves the history as it was, or adds one return to it.
spec fn Desk.follows_history(self, before: Desk) -> Bool {
  every history: History {
    if before.agrees_with(history) {
      if @receipts.size() == before.receipts.size() {
        @agrees_with(history)
      } else {
        any tax_return: TaxReturn, case: CaseId { @agrees_with(history.plus(tax_return, case)) }
      }
    }
  }
}

// The case has left the backlog, and all that's changed about the rest is which are parked.
spec fn Desk.lacks_just(self, before: Desk, case: CaseId) -> Bool {
  identical(@taxpayers, before.taxpayers)
    and identical(@receipts, before.receipts)
    and every other: CaseId {
      match (before.backlog.row(other), @backlog.row(other)) {
        (some(was), some(now)) => other != case
          and now == Filing { ..was, is_parked: now.is_parked }
        (was, now) => now is none and (was is none or other == case)
      }
    }
}

proof fn resolving_follows_history(before: Desk, after: Desk, case: CaseId) {
  require after.lacks_just(before, case)
  require after.final_corrections.differs_only_at(before.final_corrections, case)
  claim if before.backlog.row(case) is some(filing)
      and not before.awaits_original(filing)
      and after.settled_as(case, filing.as_filed.first)
        == filing.counts_under(before.final_corrections).first {
    after.follows_history(before)
  }
}

proof fn correcting_follows_history(before: Desk, after: Desk) {
  require after.taxpayers.keeps(before.taxpayers), identical(after.receipts, before.receipts)
  require identical(after.final_corrections, before.final_corrections)
  require every case: CaseId {
    match (before.backlog.row(case), after.backlog.row(case)) {
      (some(was), some(now)) => now == Filing { ..was, corrected: now.corrected }
      (was, now) => was is none and now is none
    }
  }

  claim after.follows_history(before)
}

spec fn Desk.held_return(self, seat: SeatId, history: History) -> Submitted? {
  hold = try @holds.row(seat)
  filing = try @backlog.row(hold.case)
  history.returns.get(filing.reference)
}

// Rule 2. While a return is held, nothing in the chain of returns that it amends is unresolved.
pub proof fn originals_come_first(desk: Desk, history: History, seat: SeatId) {
  require desk.is_valid(), desk.agrees_with(history), desk.holds.row(seat) is not none
  claim desk.held_return(seat, history) is some(held)
    and every original in held.originals { desk.backlog.row(original) is none }
}

// The seat's return has that number, or its first original does. A correction of either replaces
// the number that it was filed with.
spec fn Desk.holds_number(self, seat: SeatId, history: History, number: TaxNumber) -> Bool {
  held = @held_return(seat, history) else return false
  @is_latest(number, held.number, @backlog.row(held.case)?.corrected)
    or (not held.originals.is_empty()
      and @is_latest(number, held.first_number, @final_corrections.row(held.first_case)))
}

spec fn Desk.is_latest(self, number: TaxNumber, filed: TaxNumber, corrected: TaxpayerId?) -> Bool {
  if corrected is none { number.is_same_as(filed) } else { @taxpayers.id_of(number) == corrected }
}

// Rule 1. Two held returns have no number in common, counting those of their first originals.
pub proof fn no_number_is_held_twice(desk: Desk, history: History, seat: SeatId, other: SeatId) {
  require desk.is_valid(), desk.agrees_with(history), seat != other
  require desk.holds.row(seat) is not none, desk.holds.row(other) is not none
  claim desk.held_return(seat, history) is not none and desk.held_return(other, history) is not none
  claim every number: TaxNumber {
    not (desk.holds_number(seat, history, number) and desk.holds_number(other, history, number))
  }
}
