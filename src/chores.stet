// The changes that nobody asks for. Each is a small one, so that requests get their turns between.
import error
import tasks
import server/listener
import ./desk { database }
import ./event_log
import ./lobby
import ./rejection { Rejection }

const interval = 250ms

// The store refuses every change while its disk is failing, and each refusal is logged.
const retry_delay = 1s

// Does the chores as they come up, until the server stops.
pub fn run() {
  while not listener.is_stopping() {
    delay = do_next_chore() catch e { pause_after(e) }
    if tasks.sleep(delay) is not :woke { return }
  }
}

// Returns how long to wait before looking for another.
fn do_next_chore() -> Duration {
  if not database.state().has_leftover_notes() { return interval }
  lobby.change_desk((desk, tx, _) => {
    tx.allow_when_full()
    desk.drop_leftover_notes()
    ((), [])
  }) catch Rejection(_) {
    panic("a chore is never rejected")
  }

  0s
}

fn pause_after(failure: error.Error) -> Duration {
  event_log.record_failed_change(failure)
  retry_delay
}
