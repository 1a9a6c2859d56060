// A return's notes, and the replies that add to them.
part of desk

fn Desk.add_note(edit self, case: CaseId, take added: Note) {
  var filing = @unresolved_filing(case)
  @notes.insert((case, filing.note_count), added)
  filing.note_count += 1
  @backlog.put(case, filing)
}

pub data Replied { case: CaseId, was_suspended: Bool }

// Adds a taxpayer's reply to the notes of the return with that reference, and ends any suspension.
pub fn Desk.take_reply(edit self, reference: Reference, take reply: Note) -> Replied {
  // Any unresolved return takes a reply, which ends its suspension and no other's.
  claim if (old self).is_valid() {
    succeeds == any case: CaseId { old @backlog.row(case)?.reference == reference }
  }

  claim if succeeds {
    @backlog.row(result.case)?.reference == reference
      and @added_note(old self, result.case, old reply, none)
      and result.was_suspended == (old @backlog.row(result.case)?.suspended_until is not none)
  } else {
    identical(self, old self)
  }

  claim identical(@holds, old @holds)
  claim if (old self).is_valid() { @is_valid() and @follows_history(old self) }

  case = @unresolved_case(reference)
  was_suspended = @unresolved_filing(case).suspended_until is not none
  @add_note(case, reply)
  if was_suspended { @end_suspension(case) }
  Replied { case, was_suspended }
}

fn Desk.unresolved_case(self, reference: Reference) -> CaseId {
  receipt = @receipts.get(reference) else fail Rejection.no_return
  case = receipt.nearest_flagged else fail Rejection.settled

  // If the return was clean, that's another return's case.
  if @backlog.get(case)?.reference != reference { fail Rejection.settled }
  case
}

// Returns one of the notes of the return that the seat holds. There's no other way to get a note.
pub fn Desk.held_note(self, seat: SeatId, number: Int) -> Note? {
  claim result
    == if @holds.row(seat) is some(hold) { @notes.row((hold.case, number)) } else { none }

  hold = try @holds.get(seat)
  @notes.get((hold.case, number))
}

fn Desk.drop_notes(edit self, case: CaseId) {
  claim identical(self, Desk { ..old self, notes: @notes, half_dropped: @half_dropped })
  claim @half_dropped.differs_only_at(old @half_dropped, case)
  claim every other: CaseId, number: Int {
    if other != case {
      @notes.row((other, number)) == old @notes.row((other, number))
    }
  }

  // Those that are left aren't forgotten.
  claim @half_dropped.row(case) is not none
    or every number: Int { @notes.row((case, number)) is none }

  dropped = @notes.remove_range(:under(case), limit: rows_per_change)
  if dropped.size < rows_per_change {
    @half_dropped.remove(case)
  } else {
    @half_dropped.put(case, ())
  }
}

pub fn Desk.has_leftover_notes(self) -> Bool { @half_dropped.size() > 0 }

// Drops some more of the notes that resolved returns have left behind.
pub fn Desk.drop_leftover_notes(edit self) {
  case = @half_dropped.all().limit(1).keys().first() else return
  @drop_notes(case)
}
