// Writes the desk's events to the log in the order of their changes, whichever task resumes first.
import ./desk { database }
import ./event_log { Entry }
import ./filing { CaseId }
import ./staff { Member }

pub shared port LogPosition = Position { last_logged, advance }

// The number of the last of the desk's events that's in the log.
pub type Position { last_logged: Int = 0 }

pub fn Position.new() -> Position { Position {} }

fn Position.last_logged(self) -> Int { @last_logged }

fn Position.advance(edit self) { @last_logged += 1 }

// Whichever task first sees that some changes have been saved logs all of their events.
pub fn log_saved_events() {
  for entry in database.state().events_after(LogPosition.last_logged()) {
    event_log.record(entry)
    LogPosition.advance()
  }
}

// A handout is logged when its examiner is told of it, and after whatever freed the return.
pub fn log_handout(case: CaseId, member: Member) {
  log_saved_events()
  event_log.record(Entry { event: :handed_out, case, by: member })
}
