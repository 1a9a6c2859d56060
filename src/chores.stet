// The changes that nobody asks for. Each is a small one, so that requests get their turns between.
import error
import tasks
import server/listener
import ./changes
import ./desk { database, rows_per_change }
import ./event_log { Entry }
import ./lobby

// A suspension has to end within a second of its time, even if the clock is changed.
const interval = 200ms

// The store refuses every change while its disk is failing, and each refusal is logged.
const retry_delay = 1s

// Finds the piles in an earlier build's data, and ends every suspension that fell due while the
// server was stopped. Call this before it listens.
pub fn catch_up() {
  loop {
    has_more = (list_some_cases() or end_some_suspensions()) catch failure {
      if tasks.sleep(pause_after(failure)) is :woke { continue } else { tasks.quit(1) }
    }

    if not has_more { return }
  }
}

// Does the chores as they come up, until the server stops.
pub fn run() {
  while not listener.is_stopping() {
    delay = do_chores() catch failure { pause_after(failure) }
    if tasks.sleep(delay) is not :woke { return }
  }
}

// Returns how long to wait before looking for more.
fn do_chores() -> Duration {
  if end_some_suspensions() or drop_some_notes() { 0s } else { interval }
}

fn pause_after(failure: error.Error) -> Duration {
  event_log.record_failed_change(failure)
  retry_delay
}

// ## The chores
//
// Each makes one change if there's anything to do, and returns whether more may be left.

fn list_some_cases() -> Bool {
  if not database.state().has_unlisted_cases() { return false }
  changes.make(:routine, (desk, _) => desk.list_more_cases())
  database.state().has_unlisted_cases()
}

fn end_some_suspensions() -> Bool {
  if not database.state().has_overdue(Clock.now()) { return false }
  count = changes.make(:routine, (desk, change) => {
    cases = desk.expire(change.now)
    for case in cases { desk.add_event(Entry { event: :expired, case, by: none }) }
    change.serve(edit desk)
    cases.size
  })

  lobby.notice_arrivals()

  // A change's time may lag the clock, so asking `has_overdue` again could make this spin.
  count == rows_per_change
}

fn drop_some_notes() -> Bool {
  if not database.state().has_leftover_notes() { return false }
  changes.make(:routine, (desk, _) => desk.drop_leftover_notes())
  database.state().has_leftover_notes()
}
