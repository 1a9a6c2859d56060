// Setting a return aside, and bringing it back when its time is up.
part of desk

// Ends the hold, and sets the return aside. It keeps its place.
pub fn Desk.suspend(
  edit self,
  seat: SeatId,
  case: CaseId,
  until: Moment,
  take why: Note,
  notes_shown: Size,
) {
  // Its holder can always suspend a return, unless it has a note unread. Nobody else can.
  spec is_read = old @backlog.row(case) is some(was) and was.note_count <= notes_shown
  claim succeeds == (old @holds.row(seat)?.case == case and is_read)
  claim if succeeds { @holds.row(seat) is none } else { identical(self, old self) }
  claim @keeps_holds_but(old self, seat)
  claim if succeeds { @added_note(old self, case, old why, until) }
  claim if (old self).is_valid() { @is_valid() and @follows_history(old self) }

  var filing = @held_filing(seat, case)
  if filing.note_count > notes_shown { fail Rejection.unread }
  filing.suspended_until = until
  @set_filing(case, filing)
  @add_note(case, why)
  @holds.remove(seat)
}

// A change's time is rounded down to a millisecond, so a suspension lasts until that has passed.
fn Desk.overdue(self, now: Moment, limit: Size) -> List<CaseId> {
  @backlog.all_by(it => it.due).before(now).limit(limit).keys()
}

pub fn Desk.has_overdue(self, now: Moment) -> Bool { not @overdue(now, limit: 1).is_empty() }

// Ends the suspensions whose time is up, or as many as one change may, and returns their cases.
pub fn Desk.expire(edit self, now: Moment) -> List<CaseId> {
  // Only the overdue come back, and nothing else about any return changes.
  claim every case in result { (old self).is_overdue(case, now) }
  claim every case: CaseId {
    if result.has(case) and old @backlog.row(case) is some(was) {
      @backlog.row(case) == Filing { ..was, suspended_until: none }
    } else {
      @backlog.row(case) == old @backlog.row(case)
    }
  }

  claim identical(self, Desk {
    ..old self,
    backlog: @backlog,
    fronts: @fronts,
    comeback_count: @comeback_count,
  })

  claim if (old self).lists_every_pile() { @lists_every_pile() }

  // None is left behind unless the change is full.
  claim result.size == rows_per_change or every case: CaseId { not @is_overdue(case, now) }

  cases = @overdue(now, rows_per_change)
  for case in cases { @end_suspension(case) }
  cases
}

fn Desk.end_suspension(edit self, case: CaseId) {
  var filing = @unresolved_filing(case)
  filing.suspended_until = none
  @set_filing(case, filing)
  @comeback_count += 1
}
