// Carries out a signed-in member's requests. Each returns only once its change is safely on disk.
import json
import logging
import tasks
import server/rules
import ./desk { database, SeatId }
import ./filing { CaseId, Outcome }
import ./handout
import ./lobby { Lobby }
import ./protocol { Request }
import ./rejection { Rejection }
import ./staff { Member, Rights }
import ./tax_return { TaxReturn }

// However a connection ends, its Session is dropped, which puts back the return that it held.
pub unique type Session { seat: SeatId, member: Member } cleanup leave(seat, member)

pub fn Session.new(member: Member) -> Session { Session { seat: Lobby.new_seat(), member } }

// The store refuses every change while its disk is failing. Nothing else would free the seat's
// return, so this keeps trying until the server stops.
fn leave(seat: SeatId, member: Member) {
  if not member.rights.is_examiner() { return }
  loop {
    released = database.change(rules.no_caller(), (desk, _) => desk.release(seat)) catch _ {
      if tasks.sleep(1s) is :woke { continue } else { return }
    }

    if released is some(case) { log_event("returned on disconnect", case, member) }
    return
  }
}

// A return is logged by its case number alone, since the office's reference may contain anything.
fn log_event(event: LogLine, case: CaseId, member: Member) {
  logging.log(:info, event, [("by", "{member.name}")], [("case", Int(case))])
}

// Returns the reply.
pub fn Session.run(self, request: Request) -> Text {
  if not is_allowed(@member.rights, request) { fail Rejection.forbidden }
  match request {
    :submit(tax_return) => @submit(tax_return)
    :next => @next()
    :finish(case, outcome) => @finish(case, outcome)
  }
}

fn is_allowed(rights: Rights, request: Request) -> Bool {
  match request {
    :submit(_) => rights.submits
    :next | :finish(_, _) => rights.is_examiner()
  }
}

fn Session.submit(self, tax_return: TaxReturn) -> Text {
  (case, filing) = database.change(rules.no_caller(), (desk, _) => desk.receive(tax_return))
  log_event(if filing.is_flagged() { "flagged" } else { "passed validation" }, case, @member)
  "OK {json.object().put("case", Int(case)).put("reasons", filing.needs.reasons.list()).finish()}"
}

fn Session.next(self) -> Text {
  cleared = @member.rights.clearance()
  (case, filing) = database.change(rules.no_caller(), (desk, _) => desk.hand_out(@seat, cleared))
    else return "NONE"
  log_event("handed out", case, @member)
  "OK {handout.describe(case, filing, database.state().taxpayers)}"
}

fn Session.finish(self, case: CaseId, outcome: Outcome) -> Text {
  database.change(rules.no_caller(), (desk, _) => desk.finish(@seat, case, outcome))
  event: LogLine = match outcome {
    :resolved => "resolved"
    :escalated => "escalated"
    :handed_back => "handed back"
  }

  log_event(event, case, @member)
  "OK"
}
