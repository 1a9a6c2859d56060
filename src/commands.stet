// Carries out a signed-in member's requests. Each returns only once its change is safely on disk.
import error
import json
import logging
import tasks
import server/listener
import server/rules
import ./backlog
import ./clearance { Clearance }
import ./desk { database, Desk, SeatId }
import ./filing { CaseId, Filing, Outcome }
import ./handout
import ./lobby { Lobby }
import ./protocol { Request }
import ./rejection { Rejection }
import ./staff { Member, Rights }
import ./tax_return { TaxReturn }

// However a connection ends, its Session is dropped, which puts back the return that it held.
pub unique type Session { seat: SeatId, member: Member } cleanup leave(seat, member)

pub fn Session.new(member: Member) -> Session { Session { seat: Lobby.new_seat(), member } }

// The store refuses every change while its disk is failing. Nothing else would free the seat's
// return, so this keeps trying until the server stops.
fn leave(seat: SeatId, member: Member) {
  if not member.rights.is_examiner() { return }
  loop {
    released = database.change(rules.no_caller(), (desk, _) => desk.release(seat)) catch _ {
      if tasks.sleep(1s) is :woke { continue } else { return }
    }

    if released is some(case) { log_event("returned on disconnect", case, member) }

    // Even with nothing to release, the session may have been stopped before its last refresh.
    if not listener.is_stopping() { lobby.refresh() }
    return
  }
}

fn change_holds<T: Copy + Owned>(apply: pure fn(edit Desk) -> T fails Rejection uses nothing) -> T {
  outcome = database.change(rules.no_caller(), (desk, tx) => {
    tx.allow_when_full()  // A desk that has no room for new returns still has to be worked.
    apply(edit desk)
  })

  lobby.refresh()
  outcome
}

// A return is logged by its case number alone, since the office's reference may contain anything.
fn log_event(event: LogLine, case: CaseId, member: Member) {
  logging.log(:info, event, [("by", "{member.name}")], [("case", Int(case))])
}

// Returns the reply.
pub fn Session.run(self, edit connection: listener.Connection, request: Request) -> Text {
  if not is_allowed(@member.rights, request) { fail Rejection.forbidden }
  match request {
    :submit(tax_return) => @submit(tax_return)
    :next(timeout) => @next(edit connection, timeout)
    :finish(case, outcome) => @finish(case, outcome)
    :backlog => "OK {backlog.describe(database.state())}"
  }
}

fn is_allowed(rights: Rights, request: Request) -> Bool {
  match request {
    :submit(_) => rights.submits
    :next(_) | :finish(_, _) => rights.is_examiner()
    :backlog => rights.supervises
  }
}

fn Session.submit(self, tax_return: TaxReturn) -> Text {
  (case, filing) = database.change(rules.no_caller(), (desk, _) => desk.receive(tax_return))
  lobby.notice_arrivals()
  log_event(if filing.is_flagged() { "flagged" } else { "passed validation" }, case, @member)
  "OK {json.object().put("case", Int(case)).put("reasons", filing.needs.reasons.list()).finish()}"
}

fn Session.next(self, edit connection: listener.Connection, timeout: Duration) -> Text {
  database.state().check_seat_is_free(@seat)
  cleared = @member.rights.clearance()
  turn = lobby.wait_for_turn(edit connection, cleared, timeout, () => take_turn(@seat, cleared))
  match turn else return "NONE" {
    :handed(case, filing) => {
      log_event("handed out", case, @member)
      "OK {handout.describe(case, filing, database.state().taxpayers)}"
    }
    :failed(failure) => fail failure
  }
}

// A wait can't pass a failure on, so it comes out as a value.
type Turn = handed(CaseId, Filing) | failed(error.Error)

fn take_turn(seat: SeatId, cleared: Clearance) -> Turn? {
  handed = change_holds(desk => desk.hand_out(seat, cleared)) catch e {
    match e {
      error.Error(failure) => return :failed(failure)
      Rejection(_) => panic("the seat was free when it began to wait")
    }
  }

  (case, filing) = try handed
  :handed(case, filing)
}

fn Session.finish(self, case: CaseId, outcome: Outcome) -> Text {
  change_holds(desk => desk.finish(@seat, case, outcome))
  event: LogLine = match outcome {
    :resolved => "resolved"
    :escalated => "escalated"
    :handed_back => "handed back"
  }

  log_event(event, case, @member)
  "OK"
}
