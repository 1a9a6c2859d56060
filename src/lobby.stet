// Where examiners wait their turn. None of this outlasts the process.
//
// There's a line for each of the desk's queues, and an examiner stands in every line that they're
// cleared for. The lines only decide who asks the desk next. What they get is up to the desk.
import server/listener
import server/waiters
import ./clearance { Clearance, every_clearance }
import ./desk { database, SeatId }
import ./filing { CaseId }

pub shared port Lobby = Room { new_seat, answer_waiter, set_ready, cases_seen, set_cases_seen }

pub type Room {
  seats_given: Int = 0,
  lines: waiters.Waiters = waiters.Waiters.new(),

  // For each of `every_clearance`, whether its queue has an eligible return. Finding that out means
  // passing over the ineligible ones, which is too slow to do for each waiter.
  is_ready: List<Bool> = List.filled(every_clearance.size, false),
  cases_seen: Size = 0,  // How many returns `is_ready` takes into account.
}

pub fn Room.new() -> Room { Room {} }

fn Room.new_seat(edit self) -> SeatId {
  @seats_given += 1
  SeatId(@seats_given)
}

fn Room.answer_waiter(edit self, query: waiters.Query) -> waiters.Reply {
  @lines.answer(query, line => turns(@is_ready[line[0]]))
}

fn Room.set_ready(edit self, queue: u8, is_ready: Bool) {
  @is_ready[queue] = is_ready
  @lines.wake([queue], turns(is_ready))
}

// A line moves one examiner at a time, since each handout may make other returns ineligible.
fn turns(is_ready: Bool) -> Size {
  if is_ready { 1 } else { 0 }
}

fn Room.cases_seen(self) -> Size { @cases_seen }

fn Room.set_cases_seen(edit self, count: Size) { @cases_seen = count }

// Call this at startup, and after any change to who holds what.
pub fn refresh() {
  state = database.state()
  for queue, needs in every_clearance { Lobby.set_ready(u8(queue), state.has_eligible(needs)) }
  Lobby.set_cases_seen(state.case_count())
}

// A new return changes no other's eligibility, so this looks only at the new ones.
pub fn notice_arrivals() {
  state = database.state()
  for seen in Lobby.cases_seen()..state.case_count() {
    needs = state.needs_if_eligible(CaseId(seen + 1)) else continue
    queue = every_clearance.find(needs) else panic("every clearance is listed")
    Lobby.set_ready(u8(queue), true)
  }

  Lobby.set_cases_seen(state.case_count())
}

// Calls `ask` at each of the examiner's turns, until it returns something. Returns none if the time
// runs out or the server is stopping.
pub fn wait_for_turn<T: Owned>(
  edit connection: listener.Connection,
  cleared: Clearance,
  timeout: Duration,
  ask: concurrent fn() -> T?,
) -> T? {
  var lines = List<List<u8>>()
  for queue, needs in every_clearance {
    if cleared.covers(needs) { lines.push([u8(queue)]) }
  }

  waiters.wait_in_queue(
    edit connection,
    lines.map(line => line[..]),
    timeout,
    waiters.WaitOptions { max_keys: lines.size },
    query => {
      notice_arrivals()  // A return may have been saved although its connection failed.
      Lobby.answer_waiter(query)
    },
    _ => ask(),
  )
}
