// What each seat holds, and how a hold ends.
part of desk

fn Desk.is_held(self, taxpayer: TaxpayerId) -> Bool {
  claim result == any seat: SeatId {
    @holds.row(seat) is some(hold) and includes(hold.counts_under, taxpayer)
  }

  @holds.count_by(it => it.taxpayer, taxpayer) > 0
}

pub fn Desk.is_holding(self, seat: SeatId) -> Bool { @holds.has(seat) }

pub fn Desk.held_by(self, seat: SeatId) -> (CaseId, Filing)? {
  hold = try @holds.get(seat)
  (hold.case, @unresolved_filing(hold.case))
}

pub fn Desk.held_filing(self, seat: SeatId, case: CaseId) -> Filing {
  if @holds.get(seat)?.case != case { fail Rejection.not_held }
  @unresolved_filing(case)
}

// ## Ending a hold

// Returns the case that the seat held, which keeps its place in the queue.
pub fn Desk.release(edit self, seat: SeatId) -> CaseId? {
  claim result == old @holds.row(seat)?.case and @holds.row(seat) is none
  claim @keeps_holds_but(old self, seat)
  claim identical(self, Desk { ..old self, holds: @holds })

  hold = try @holds.get(seat)
  @holds.remove(seat)
  hold.case
}

// Only a resolved return leaves the backlog. Any other keeps its place. The holder has been shown
// the return's first `notes_shown` notes.
pub fn Desk.finish(edit self, seat: SeatId, case: CaseId, outcome: Outcome, notes_shown: Size = 0) {
  // Its holder can always finish with a return, except by escalating it twice, or by resolving it
  // with a note unread. Nobody else can.
  spec is_holder = old @holds.row(seat)?.case == case
  spec is_escalated = old @backlog.row(case)?.needs.is_senior == true
  spec is_read = old @backlog.row(case) is some(filing) and filing.note_count <= notes_shown
  claim succeeds
    == (is_holder and match outcome {
      :resolved => is_read
      :escalated => not is_escalated
      :handed_back => true
    })

  claim if succeeds { @holds.row(seat) is none } else { identical(self, old self) }
  claim @keeps_holds_but(old self, seat)

  // From then on an escalated return needs a senior examiner, and no other return's needs change.
  // Each keeps its correction.
  claim every other: CaseId {
    if @backlog.row(other) is some(filing) {
      old @backlog.row(other) is some(was)
        and filing.corrected == was.corrected
        and filing.needs.reasons == was.needs.reasons
        and filing.needs.is_senior
          == (was.needs.is_senior or (succeeds and other == case and outcome is :escalated))
    }
  }

  claim every other: CaseId {
    is_resolved = succeeds and other == case and outcome is :resolved
    (@backlog.row(other) is none) == (is_resolved or old @backlog.row(other) is none)
  }

  claim if (old self).is_valid() { @is_valid() and @follows_history(old self) }

  var filing = @held_filing(seat, case)
  match outcome {
    :resolved => {
      if filing.note_count > notes_shown { fail Rejection.unread }
      spec before = self
      if filing.correction_to_pass_on(@final_corrections) is some(taxpayer) {
        @final_corrections.put(case, taxpayer)
      }

      @set_filing(case, none)
      @unpark_amendments(case)
      @drop_notes(case)
      proof resolving_follows_history(before, self, case)
    }
    :escalated => {
      if filing.needs.is_senior { fail Rejection.escalated }
      filing.needs.is_senior = true
      @set_filing(case, filing)
    }
    :handed_back => {}
  }

  @holds.remove(seat)
}
