// Carries out a signed-in member's requests. Each returns only once its change is safely on disk.
import json
import tasks
import server/listener
import ./backlog
import ./changes { change_holds }
import ./desk { database, Desk, Replied, SeatId, Waiter }
import ./event_log { Entry, Event }
import ./filing { CaseId, Filing, Outcome, Reference }
import ./handout { Writer }
import ./lobby { Lobby }
import ./log_order
import ./note { Note, NoteText }
import ./protocol { Request }
import ./rejection { Rejection }
import ./seats { Seats }
import ./staff { Member, Rights }
import ./tax_number { ValidNumber }
import ./tax_return { TaxReturn }
import ./waiting

// A return may have more notes than fit in a connection's memory, so they're sent in pieces.
const notes_per_piece = 16

// However a connection ends, its Session is dropped, which puts back the return that it held.
pub unique type Session {
  seat: SeatId,
  member: Member,
  notes_shown: Size = 0,  // How many of the held return's notes this connection has been sent.
} cleanup leave(seat, member)

pub fn Session.new(member: Member) -> Session {
  session = Session { seat: Seats.new_seat(), member }
  if member.rights.is_examiner() { Seats.set_connected(session.seat, true) }
  session
}

// The store refuses every change while its disk is failing. Nothing else would free the seat's
// return, so this keeps trying until the server stops.
fn leave(seat: SeatId, member: Member) {
  if not member.rights.is_examiner() { return }
  Seats.set_connected(seat, false)
  loop {
    release(seat, member) catch _ {
      if tasks.sleep(1s) is :woke { continue } else { return }
    }

    // Even with nothing to release, the session may have been stopped before its last refresh.
    if not listener.is_stopping() { lobby.refresh() }
    return
  }
}

fn release(seat: SeatId, member: Member) {
  changes.make(:routine, (desk, change) => {
    case = desk.release(seat) else return
    desk.add_event(Entry { event: :abandoned, case, by: member })
    if not change.line.is_stopping { change.serve(edit desk) }
  })
}

// Returns the reply, or the rest of it if it was long enough to send in pieces.
pub fn Session.run(edit self, edit connection: listener.Connection, request: Request) -> Text {
  // A member does only what their rights allow, and only an examiner is shown a number.
  claim before Session.submit(_, _) { old @member.rights.submits }
  claim before Session.reply(_, _, _) { old @member.rights.submits }
  claim before backlog.describe(_) { old @member.rights.supervises }
  claim before Writer.add_return(_, _, _, _) { not old @member.rights.examines.is_empty() }

  // They're logged under their own name, and wait at their own seat with their own clearance.
  claim before Desk.add_event(_, entry) { entry.by?.name == old @member.name }
  claim before log_order.log_handout(_, by) { by.name == old @member.name }
  claim before Lobby.join(waiter) {
    waiter.seat == old @seat and waiter.cleared == old @member.rights.clearance()
  }

  // They're shown only the notes of the return that their own seat holds.
  claim before Desk.held_note(_, seat, _) { seat == old @seat }
  claim before Writer.add_note(_, _) { not old @member.rights.examines.is_empty() }

  // They correct a return only as an examiner, and only from their own seat.
  claim before Desk.correct(_, seat, _, _) {
    seat == old @seat and not old @member.rights.examines.is_empty()
  }

  if not is_allowed(@member.rights, request) { fail Rejection.forbidden }
  match request {
    :submit(tax_return) => @submit(tax_return)
    :next(timeout) => @next(edit connection, timeout)
    :finish(case, outcome) => @finish(case, outcome)
    :suspend(case, time, text) => @suspend(case, time, text)
    :reply(reference, text) => @reply(reference, text)
    :notes(case) => @notes(edit connection, case)
    :correct(case, number) => @correct(case, number)
    :backlog => "OK {backlog.describe(backlog.tally(database.state()))}"
  }
}

fn is_allowed(rights: Rights, request: Request) -> Bool {
  match request {
    :submit(_) | :reply(_, _) => rights.submits
    :next(_) | :finish(_, _) | :suspend(_, _, _) | :notes(_) | :correct(_, _) =>
      rights.is_examiner()
    :backlog => rights.supervises
  }
}

fn Session.submit(self, tax_return: TaxReturn) -> Text {
  (case, filing) = changes.make(:intake, (desk, change) => {
    received = desk.receive(tax_return)
    event: Event = if received.1.is_flagged() { :flagged } else { :passed }
    desk.add_event(Entry { event, case: received.0, by: @member })
    change.serve_if_wanted(edit desk, received.0)
    received
  })

  lobby.notice_arrivals()
  "OK {json.object().put("case", Int(case)).put("reasons", filing.needs.reasons.list()).finish()}"
}

fn Session.reply(self, reference: Reference, text: NoteText) -> Text {
  changes.make(:intake, (desk, change) => {
    reply = Note { kind: :reply, by: @member.name, at: change.now, text }
    Replied { case, was_suspended } = desk.take_reply(reference, reply)
    if was_suspended { change.purpose = :casework }
    desk.add_event(Entry { event: :replied, case, by: @member })
    change.serve_if_wanted(edit desk, case)
  })

  lobby.notice_arrivals()
  "OK"
}

fn Session.next(edit self, edit connection: listener.Connection, timeout: Duration) -> Text {
  if database.state().is_holding(@seat) { fail Rejection.holding }
  waiter = Waiter { seat: @seat, cleared: @member.rights.clearance() }
  waiting.wait_in_line(edit connection, waiter, timeout)

  (case, filing) = database.state().held_by(@seat) else return "NONE"
  @notes_shown = 0
  log_order.log_handout(case, @member)
  var writer = Writer()
  writer.add_return(case, filing, database.state().taxpayers)
  if filing.note_count > 0 { @show_notes(edit connection, edit writer, filing.note_count) }
  writer.finish()
}

fn Session.notes(edit self, edit connection: listener.Connection, case: CaseId) -> Text {
  count = database.state().held_filing(@seat, case).note_count
  var writer = Writer()
  @show_notes(edit connection, edit writer, count)
  writer.finish()
}

// Adds the held return's first `count` notes to the reply, and sends each piece that they fill.
fn Session.show_notes(
  edit self,
  edit connection: listener.Connection,
  edit writer: Writer,
  count: Size,
) {
  writer.open_notes()
  for number in 0..count {
    shown = database.state().held_note(@seat, number) else panic("a held return keeps its notes")
    writer.add_note(shown)
    if (number + 1) % notes_per_piece == 0 { connection.send(writer.take_piece()) }
  }

  writer.close_notes()
  @notes_shown = count
}

fn Session.finish(self, case: CaseId, outcome: Outcome) -> Text {
  // Until the desk has accepted it, the case might be an identification number.
  claim before Desk.add_event(_, entry) { Desk.finish(case: entry.case) returned _ }
  claim before Desk.add_event(_, entry) { entry.by?.name == @member.name }

  event: Event = match outcome {
    :resolved => :resolved
    :escalated => :escalated
    :handed_back => :handed_back
  }

  change_holds(:routine, (desk, _) => {
    desk.finish(@seat, case, outcome, @notes_shown)
    desk.add_event(Entry { event, case, by: @member })
  })

  "OK"
}

fn Session.suspend(self, case: CaseId, time: Duration, text: NoteText) -> Text {
  // Until the desk has accepted it, the case might be an identification number.
  claim before Desk.add_event(_, entry) { Desk.suspend(case: entry.case) returned _ }
  claim before Desk.add_event(_, entry) { entry.by?.name == @member.name }

  change_holds(:casework, (desk, now) => {
    why = Note { kind: :suspended, by: @member.name, at: now, text }
    desk.suspend(@seat, case, now + time, why, @notes_shown)
    desk.add_event(Entry { event: :suspended, case, by: @member })
  })

  "OK"
}

fn Session.correct(self, case: CaseId, number: ValidNumber) -> Text {
  // Until the desk has accepted it, the case might be an identification number.
  claim before Desk.add_event(_, entry) { Desk.correct(case: entry.case) returned _ }
  claim before Desk.add_event(_, entry) { entry.by?.name == @member.name }

  // The register keeps each new number for good, so a correction takes memory.
  change_holds(:casework, (desk, _) => {
    desk.correct(@seat, case, number)
    desk.add_event(Entry { event: :corrected, case, by: @member })
  })

  "OK"
}
