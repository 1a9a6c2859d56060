// Handing returns out to the examiners in line.
part of desk

const line_key = 0

// Changes that overlap may run in either order, and an older copy may list someone who has left.
pub fn Desk.newest_line(edit self, brought: LineCopy) -> LineCopy {
  claim @line.row(line_key) == result
  claim result == brought or old @line.row(line_key) == result
  claim result.number >= brought.number
  claim if old @line.row(line_key) is some(known) { result.number >= known.number }

  if @line.get(line_key) is some(known)
      and (known.number, known.is_stopping) >= (brought.number, brought.is_stopping) {
    return known
  }

  @line.put(line_key, brought)
  brought
}

// Returns the place in line of the first examiner who could take such a return. One who has just
// been served may not have left the line yet.
fn Desk.first_cleared(self, line: [Waiter], needs: Clearance) -> Size? {
  claim if result is some(place) { place < line.size and @waits_for_one(line[place], needs) }
  claim every ahead in 0..(result else line.size) { not @waits_for_one(line[ahead], needs) }

  line.find_where(waiter => waiter.cleared.covers(needs) and not @holds.has(waiter.seat))
}

// Returns the oldest eligible return that anyone in line could take, and the place of its taker.
fn Desk.oldest_for(self, line: [Waiter]) -> (CaseId, Size)? {
  claim if result is some((case, place)) { @is_first_for(line, place, case) }
  claim every waiter in line {
    every other: CaseId {
      if @is_valid() and @could_take(waiter, other) { result is some((case, _)) and case <= other }
    }
  }

  var oldest: (CaseId, Size)? = none
  for done, needs in every_clearance {
    invariant every waiter in line {
      every other: CaseId {
        if @is_valid()
            and @could_take(waiter, other)
            and @backlog.row(other) is some(filing)
            and every_clearance[..done].has(filing.needs) {
          oldest is some((case, _)) and case <= other
        }
      }
    }

    place = @first_cleared(line, needs) else continue
    case = @oldest_in_queue(needs) else continue
    if oldest is not some((found, _)) or case < found { oldest = (case, place) }
  }

  oldest
}

// Makes the next handout, if there is one, and returns the place in line of whoever gets it.
fn Desk.hand_out(edit self, line: [Waiter]) -> Size? {
  // Nobody who has waited longer could have taken the return.
  claim if result is some(place) {
    place < line.size
      and @holds.row(line[place].seat) is some(hold)
      and (old self).is_first_for(line, place, hold.case)
      and @backlog.row(hold.case) is some(filing)
      and filing.counts_under(@final_corrections) == hold.counts_under
  }

  // No older return could have been handed out, and nobody is turned away while one could.
  claim every waiter in line {
    every other: CaseId {
      if (old self).is_valid() and (old self).could_take(waiter, other) {
        result is some(place) and @holds.row(line[place].seat) is some(hold) and hold.case <= other
      }
    }
  }

  (case, place) = try @oldest_for(line)
  counts_under = @unresolved_filing(case).counts_under(@final_corrections)
  @holds.insert(line[place].seat, Hold { case, counts_under })

  place
}

// Hands out returns until nobody in line can take one. Returns the seats that were served.
pub fn Desk.serve(edit self, line: [Waiter]) -> List<SeatId> {
  // Nobody is left waiting while there's an eligible return that they're cleared for.
  claim if (old self).is_valid() { @leaves_nobody_waiting(line) }

  // The oldest return goes first, to whoever has waited longest of those who are cleared for it.
  claim @served_only_the_cleared(old self, line)
  claim if (old self).is_valid() { @passed_nobody_over(old self, line) }
  claim if (old self).is_valid() { @passed_no_return_over(old self, line) }

  // All that changes is that the seats in the result, which had no return, now hold one.
  claim @served_just(old self, result)
  claim @keeps_holds(old self)
  claim identical(self, Desk { ..old self, holds: @holds })
  claim if (old self).is_valid() { @is_valid() }

  var served = List<SeatId>()
  spec before = self
  loop {
    invariant if before.is_valid() { @is_valid() }
    invariant @keeps_holds(before)
    invariant @served_only_the_cleared(before, line)
    invariant if before.is_valid() { @passed_no_return_over_yet(before, line) }
    invariant if before.is_valid() { @passed_nobody_over(before, line) }

    place = @hand_out(line) else break
    served.push(line[place].seat)
  }

  served
}

// Returns the queues that someone in line is still waiting on. Call it after `serve`, so that none
// of them has an eligible return.
pub fn Desk.awaited_queues(self, line: [Waiter]) -> List<Clearance> {
  proved require if @is_valid() { @leaves_nobody_waiting(line) }
  claim every needs in result {
    every case: CaseId {
      if @is_valid() { not @is_queued(case, needs) }
    }
  }

  every_clearance.filter(needs => @first_cleared(line, needs) is not none)
}

// A return that arrives or comes back changes no other's eligibility, so it's worth a search only
// if it can be taken.
pub fn Desk.is_wanted(self, case: CaseId, line: [Waiter]) -> Bool {
  @needs_if_eligible(case) is some(needs) and @first_cleared(line, needs) is not none
}
