// Handles one connection: it signs a member in, and then answers each line.
import error
import net
import tasks
import server/listener
import ./commands { Session }
import ./event_log
import ./protocol
import ./rejection { Rejection }
import ./staff { Staff }

const max_login_size = 1 << 10
const max_line_size = 64 << 10

// An examiner is silent for as long as a return takes. This frees one that was left overnight.
const signed_in_timeout = 12h

pub const options: listener.Options = listener.Options {
  request_read_timeout: 60s,
  shutdown_timeout: 4s,
  limits: tasks.Limits { cpu: :per_slice(10s), memory: (1 << 20) + 16 * max_line_size },
}

pub fn handle_connection(edit connection: listener.Connection, staff: Staff) {
  // There's no other way in.
  claim before Session.new(member) { Staff.sign_in returned member }

  connection.mark_idle()
  line = connection.read_line(max_login_size)
  member = staff.sign_in(connection.socket, protocol.parse_login(line)) catch reason {
    event_log.record_refused_sign_in(reason)
    return connection.send("ERR {reason.name}\n")
  }

  connection.send("OK\n")
  connection.idle_timeout = signed_in_timeout
  var session = Session(member)
  answer_requests(edit connection, edit session) catch reason {
    if reason is :aborted | :stopped(_) { fail reason }
    connection.send(goodbye(reason))
  }

  // Dropping the session may wait until the disk works again, and the client mustn't.
  connection.flush()
  Net.shutdown(connection.socket)
  _ = take session
}

fn answer_requests(edit connection: listener.Connection, edit session: Session) {
  loop {
    connection.mark_idle()  // A shutdown doesn't wait for a connection that is between requests.
    line = connection.read_line(max_line_size)
    reply = session.run(edit connection, protocol.parse(line)) catch e {
      match e {
        // The client may be speaking another protocol, so its later lines mustn't run as commands.
        Rejection(:unknown) => return connection.send("ERR unknown\n")
        Rejection(reason) => "ERR {reason.name}"
        listener.EndReason(reason) => fail reason
        error.Error(failure) => {
          event_log.record_failed_change(failure)
          return connection.send("ERR down\n")
        }
      }
    }

    connection.send("{reply}\n")
  }
}

fn goodbye(reason: listener.EndReason) -> Str {
  match reason {
    :full => "ERR busy\n"
    :too_long => "ERR too_long\n"
    :draining | :idle | :stopped(_) | :closed | :aborted => ""
  }
}

pub fn send_goodbye(socket: net.Conn, reason: listener.EndReason) {
  line = goodbye(reason)
  if not line.is_empty() { _ = Net.write(socket, line) }
}
