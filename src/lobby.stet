// The line of waiting examiners, and which queues may have a return for them. None of this
// outlasts the process.
//
// Each change to the desk is given the line as it stands, and serves it before the next change
// runs. So who gets what is up to the desk. But a change doesn't know of anyone who joins after it
// began, so there's also a lookout for each of the desk's queues, who asks for another change
// whenever that queue is ready.
import server/waiters
import ./clearance { Clearance, every_clearance }
import ./desk { database, Desk, LineCopy, SeatId, Waiter }
import ./filing { CaseId }

pub shared port Lobby = Room {
  join,
  leave,
  copy_line,
  copies_made,
  wake,
  answer_waiter,
  is_ready,
  set_ready,
  cases_seen,
  set_cases_seen,
  see_comebacks,
}

pub type Room {
  line: List<Waiter> = [],
  line_version: Int = 0,
  copies_made: Int = 0,

  // An examiner waits at their seat's key to be served, and at the key of each queue that they're
  // cleared for to be its lookout.
  waits: waiters.Waiters = waiters.Waiters.new(),

  // For each of `every_clearance`, whether its queue may have an eligible return. Finding that out
  // means passing over the ineligible ones, which is too slow to do for each waiter.
  ready_queues: List<Bool> = List.filled(every_clearance.size, false),
  cases_seen: Size = 0,     // How many returns `ready_queues` takes into account.
  comebacks_seen: Int = 0,  // And how many ends of suspensions.
}
  // The desk goes by a copy's number to tell whether the line has changed.
  claim every method {
    @line_version >= old @line_version and (@line_version > old @line_version or @line == old @line)
  }

pub fn Room.new() -> Room { Room {} }

// However a wait ends, its Place is dropped, which takes the examiner out of the line.
unique type Place { seat: SeatId } cleanup Lobby.leave(seat)

fn Room.join(edit self, waiter: Waiter) -> Place {
  claim @line == old @line + [waiter] and result.seat == waiter.seat

  @line.push(waiter)
  @line_version += 1
  Place { seat: waiter.seat }
}

fn Room.leave(edit self, seat: SeatId) {
  claim @line == (old @line).filter(waiter => waiter.seat != seat)

  @line.retain(waiter => waiter.seat != seat)
  @line_version += 1
}

fn Room.copy_line(edit self, is_stopping: Bool) -> LineCopy {
  claim result.waiters == @line and result.number == @line_version

  @copies_made += 1
  LineCopy { number: @line_version, waiters: @line, is_stopping }
}

fn Room.copies_made(self) -> Int { @copies_made }

fn Room.wake(edit self, seat: SeatId) { @waits.wake(seat_key(seat), 1) }

// A queue's key is one byte, and this is longer.
pub fn seat_key(seat: SeatId) -> List<u8> { concat(["seat {Int(seat)}"]) }

fn Room.answer_waiter(edit self, query: waiters.Query, is_served: Bool) -> waiters.Reply {
  @waits.answer(query, key => turns(if key is [queue] { @ready_queues[queue] } else { is_served }))
}

fn Room.is_ready(self, queue: u8) -> Bool { @ready_queues[queue] }

fn Room.set_ready(edit self, queue: u8, is_ready: Bool) {
  @ready_queues[queue] = is_ready
  @waits.wake([queue], turns(is_ready))
}

// One lookout is enough, since the change that they ask for serves everyone.
fn turns(is_ready: Bool) -> Size {
  if is_ready { 1 } else { 0 }
}

fn Room.cases_seen(self) -> Size { @cases_seen }

fn Room.set_cases_seen(edit self, count: Size) { @cases_seen = count }

// Returns whether any of them is new.
fn Room.see_comebacks(edit self, count: Int) -> Bool {
  replace(edit @comebacks_seen, count) != count
}

pub fn queues_for(cleared: Clearance) -> List<u8> {
  var queues = List<u8>()
  for queue, needs in every_clearance {
    if cleared.covers(needs) { queues.push(u8(queue)) }
  }

  queues
}

// Call this at startup.
pub fn open() {
  refresh()
  Lobby.set_cases_seen(database.state().case_count())
}

// Call this after any hold ends. A queue that the change `drained` can't have become ready by it.
// But a later change may have filled it, so one that's marked as ready is always searched.
pub fn refresh(drained: [Clearance] = []) {
  state = database.state()
  for queue, needs in every_clearance {
    if drained.has(needs) and not Lobby.is_ready(u8(queue)) { continue }
    Lobby.set_ready(u8(queue), state.has_eligible(needs))
  }
}

// A new return changes no other's eligibility, so this looks only at the new ones. But one
// that's back from a suspension may be anywhere in its queue.
pub fn notice_arrivals() {
  state = database.state()
  if Lobby.see_comebacks(state.comeback_count) { refresh() }
  for seen in Lobby.cases_seen()..state.case_count() {
    needs = state.needs_if_eligible(CaseId(seen + 1)) else continue
    queue = every_clearance.find(needs) else panic("every clearance is listed")
    Lobby.set_ready(u8(queue), true)
  }

  Lobby.set_cases_seen(state.case_count())
}
