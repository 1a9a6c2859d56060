// Every change to the desk is made here. package.stet lets no other module make one.
import error
import server/listener
import server/rules
import ./desk { database, Desk, LineCopy, SeatId }
import ./filing { CaseId }
import ./lobby { Lobby }
import ./log_order { LogPosition }
import ./memory { Purpose }

// A change that's under way.
pub type Change {
  pub readonly now: Moment,
  pub readonly line: LineCopy,
  pub purpose: Purpose,       // It may turn out to be another than was expected.
  served: List<SeatId> = [],  // They're woken once the change is saved.
}

pub inline fn Change.serve(edit self, edit desk: Desk) { @served.append(desk.serve(@line.waiters)) }

// Use this after a return arrives or comes back.
pub inline fn Change.serve_if_wanted(edit self, edit desk: Desk, case: CaseId) {
  if desk.is_wanted(case, @line.waiters) { @serve(edit desk) }
}

// Makes a change, logs its events, and wakes the examiners that it served.
pub fn make<T: Copy + Owned, E: Copy + Owned>(
  purpose: Purpose,
  apply: pure fn(edit Desk, edit Change) -> T fails E uses nothing,
) -> T fails E | error.Error {
  headroom = memory.measure()  // This can't be done inside a change.
  line = Lobby.copy_line(listener.is_stopping())
  logged = LogPosition.last_logged()
  (outcome, served) = database.change(rules.no_caller(), (desk, tx) => {
    if purpose is not :intake { tx.allow_when_full() }
    desk.forget_events_before(logged)
    var change = Change { now: tx.now, line: desk.newest_line(line), purpose }
    applied = apply(edit desk, edit change)

    // This comes last, so that the desk's own refusals come first. A repeat is told that it's one,
    // however full the desk is.
    if not headroom.allows(change.purpose) {
      fail error.new(507, "memory is full, so nothing was saved")
    }

    (applied, take change.served)
  })

  log_order.log_saved_events()
  for seat in served { Lobby.wake(seat) }
  outcome
}

// Whatever `apply` frees is handed out in the same change, so no later request can get in between.
// It's given the time of the change.
pub fn change_holds<E: Copy + Owned>(
  purpose: Purpose,
  apply: pure fn(edit Desk, Moment) fails E uses nothing,
) fails E | error.Error {
  drained = make(purpose, (desk, change) => {
    apply(edit desk, change.now)
    change.serve(edit desk)
    desk.awaited_queues(change.line.waiters)
  })

  lobby.refresh(drained)
}

pub fn serve_line() {
  change_holds(:routine, (_, _) => {})
}
