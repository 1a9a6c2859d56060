// One examiner's wait in the lobby's line.
import error
import server/listener
import server/waiters
import ./changes
import ./desk { database, Waiter }
import ./lobby { Lobby, queues_for, seat_key }

// Waits in line until the examiner holds a return, the time runs out or the server is stopping.
// If this fails, they may still be handed a return, so their session has to end.
pub fn wait_in_line(edit connection: listener.Connection, waiter: Waiter, timeout: Duration) {
  place = Lobby.join(waiter)
  copies_before = Lobby.copies_made()

  // If newcomers left this to the lookout, one change could have a long search to make for each.
  if queues_for(waiter.cleared).any(queue => Lobby.is_ready(queue)) { changes.serve_line() }
  if not is_served(waiter) { wait_to_be_served(edit connection, waiter, timeout) }
  _ = take place

  // A change that began during the wait may yet serve them. Once the desk has saved a line without
  // them, it either has or never will.
  if not is_served(waiter) and Lobby.copies_made() > copies_before {
    changes.make(:routine, (_, _) => {})
  }
}

fn is_served(waiter: Waiter) -> Bool { database.state().is_holding(waiter.seat) }

// A wait can't pass a failure on, so it comes out as a value.
type Turn = served | failed(error.Error)

fn wait_to_be_served(edit connection: listener.Connection, waiter: Waiter, timeout: Duration) {
  var keys: List<List<u8>> = [seat_key(waiter.seat)]
  for queue in queues_for(waiter.cleared) { keys.push([queue]) }

  turn = waiters.wait_in_queue<Turn>(
    edit connection,
    keys.map(key => key[..]),
    timeout,
    waiters.WaitOptions { max_keys: keys.size },
    query => {
      // A return or a reply may have been saved although its connection failed.
      lobby.notice_arrivals()
      Lobby.answer_waiter(query, is_served(waiter))
    },
    _ => {
      if not is_served(waiter) {
        changes.serve_line() catch failure { return :failed(failure) }
      }

      if is_served(waiter) { :served } else { none }
    },
  )
  if turn is some(:failed(failure)) { fail failure }
}
