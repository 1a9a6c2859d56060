// Rule 3, as what's true of the desk once a line has been served.
//
// Returns go out oldest first, so a case number also says when in the serving its turn came.
part of desk

// The case that the seat has been handed since `before`. Correcting one isn't a handout.
spec fn Desk.handed_to(self, before: Desk, seat: SeatId) -> CaseId? {
  hold = try @holds.row(seat)
  if before.holds.row(seat)?.case == hold.case { none } else { hold.case }
}

// The examiner is cleared for the case, and had no return yet when its turn came.
spec fn Desk.was_waiting_for(self, before: Desk, waiter: Waiter, case: CaseId) -> Bool {
  @backlog.row(case) is some(filing)
    and is_cleared_for(waiter.cleared, filing.needs)
    and (@holds.row(waiter.seat) is none
      or (@handed_to(before, waiter.seat) is some(own) and own > case))
}

// When the case's turn was over, it was suspended, its original was unresolved or its taxpayer was
// held.
spec fn Desk.was_unavailable(self, before: Desk, case: CaseId) -> Bool {
  @backlog.row(case) is some(filing)
    and (filing.suspended_until is not none or @awaits_original(filing) or any seat: SeatId {
      @holds.row(seat) is some(hold)
        and share_a_taxpayer(hold.counts_under, filing.counts_under(@final_corrections))
        and (@handed_to(before, seat) is not some(handed) or handed <= case)
    })
}

// A return goes only to an examiner who is in line, and cleared for it.
spec fn Desk.served_only_the_cleared(self, before: Desk, line: [Waiter]) -> Bool {
  every seat: SeatId {
    if @handed_to(before, seat) is some(case) {
      @backlog.row(case) is some(filing) and any waiter in line {
        waiter.seat == seat and is_cleared_for(waiter.cleared, filing.needs)
      }
    }
  }
}

// Whoever else was waiting for a return is behind its new holder in line.
spec fn Desk.passed_nobody_over(self, before: Desk, line: [Waiter]) -> Bool {
  every seat: SeatId, place: Int {
    if 0 <= place < line.size
        and @handed_to(before, seat) is some(case)
        and @was_waiting_for(before, line[place], case) {
      line[..place].any(ahead => ahead.seat == seat)
    }
  }
}

// An examiner gets a newer return, or none, only if each older one that they're cleared for was
// unavailable. A newer return's handout is never what made it so.
spec fn Desk.passed_no_return_over(self, before: Desk, line: [Waiter]) -> Bool {
  every waiter in line {
    every case: CaseId {
      if @was_waiting_for(before, waiter, case) { @was_unavailable(before, case) }
    }
  }
}

// Partway through, that's true but for the returns that are newer than all that have gone out.
spec fn Desk.passed_no_return_over_yet(self, before: Desk, line: [Waiter]) -> Bool {
  every waiter in line {
    every case: CaseId {
      if @was_waiting_for(before, waiter, case) and not @was_unavailable(before, case) {
        every seat: SeatId {
          if @handed_to(before, seat) is some(handed) { handed < case }
        }
      }
    }
  }
}

spec fn Desk.leaves_nobody_waiting(self, line: [Waiter]) -> Bool {
  every waiter in line {
    every case: CaseId { not @could_take(waiter, case) }
  }
}

spec fn Desk.keeps_holds(self, before: Desk) -> Bool {
  every seat: SeatId {
    if before.holds.row(seat) is some(hold) { @holds.row(seat) == hold }
  }
}

spec fn Desk.served_just(self, before: Desk, seats: [SeatId]) -> Bool {
  every seat: SeatId { seats.has(seat) == (@handed_to(before, seat) is not none) }
}

// ## What every change does

// Every change has a line. One that hands a return out serves all of it by those rules. So does one
// that frees or adds a return that someone in it could take, unless the server is stopping.
spec fn Desk.serves_its_line(self, before: Desk) -> Bool {
  line = @line.row(line_key) else return false
  if @served_just(before, []) and (line.is_stopping or @freed_nothing(before, line.waiters)) {
    return true
  }

  @served_only_the_cleared(before, line.waiters)
    and @passed_nobody_over(before, line.waiters)
    and @passed_no_return_over(before, line.waiters)
}

spec fn Desk.freed_nothing(self, before: Desk, line: [Waiter]) -> Bool {
  every waiter in line {
    every case: CaseId {
      if @could_take(waiter, case) { before.could_take(waiter, case) }
    }
  }
}
