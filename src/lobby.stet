// Where examiners wait their turn. None of this outlasts the process.
//
// There's a line for each of the desk's queues, and an examiner stands in every line that they're
// cleared for. The lines only decide who asks the desk next. What they get is up to the desk.
import server/listener
import server/waiters
import ./clearance { Clearance, every_clearance }
import ./desk { database, SeatId }

pub shared port Lobby = Room { new_seat, answer_waiter, wake }

pub type Room { seats_given: Int = 0, lines: waiters.Waiters = waiters.Waiters.new() }

// For each of `every_clearance`, whether its queue has an eligible return.
type Readiness = List<Bool>

pub fn Room.new() -> Room { Room {} }

fn Room.new_seat(edit self) -> SeatId {
  @seats_given += 1
  SeatId(@seats_given)
}

fn Room.answer_waiter(edit self, query: waiters.Query, ready: Readiness) -> waiters.Reply {
  @lines.answer(query, line => turns(ready[line[0]]))
}

fn Room.wake(edit self, ready: Readiness) {
  for queue, is_ready in ready { @lines.wake([u8(queue)], turns(is_ready)) }
}

// A line moves one examiner at a time, since each handout may make other returns ineligible.
fn turns(is_ready: Bool) -> Size {
  if is_ready { 1 } else { 0 }
}

fn readiness() -> Readiness {
  state = database.state()
  every_clearance.map(needs => state.has_eligible(needs))
}

// Call this after each change to the desk.
pub fn announce_change() { Lobby.wake(readiness()) }

// Calls `ask` at each of the examiner's turns, until it returns something. Returns none if the time
// runs out or the server is stopping.
pub fn wait_for_turn<T: Owned>(
  edit connection: listener.Connection,
  cleared: Clearance,
  timeout: Duration,
  ask: concurrent fn() -> T?,
) -> T? {
  var lines = List<List<u8>>()
  for queue, needs in every_clearance {
    if cleared.covers(needs) { lines.push([u8(queue)]) }
  }

  waiters.wait_in_queue(
    edit connection,
    lines.map(line => line[..]),
    timeout,
    waiters.WaitOptions { max_keys: lines.size },
    query => Lobby.answer_waiter(query, readiness()),
    _ => ask(),
  )
}
