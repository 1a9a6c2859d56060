// TOKENS=NAME:TOKEN,… desk --listen HOST:PORT --staff FILE [--data DIR]
//
// The desk that hands flagged tax returns to examiners. README.md describes its protocol.
import cli
import logging
import net
import system
import tasks
import server/listener
import server/saved_state
import ./chores
import ./desk { database }
import ./lobby { Lobby, Room }
import ./log_order { LogPosition, Position }
import ./seats { Seating, Seats }
import ./staff { Staff }
import ./talk

data Options is cli.Cli {
  listen: net.Address,  // where workstations connect
  staff: cli.File,      // a JSON file that says what each name in TOKENS may do
  data: cli.File?,      // the folder that holds the returns (data by default)
}

fn run_listener(address: net.Address, staff: Staff) {
  chores.catch_up()
  lobby.open()
  has_listened = listener.serve(
    address.host,
    address.port,
    talk.options,
    port => Console.line("listening on {address.line_with_port(port)}"),
    connection => talk.handle_connection(edit connection, staff),
    talk.send_goodbye,
    background: chores.run,
  )
  if not has_listened { tasks.quit(1) }
}

fn main() {
  system.private_file_modes()  // so that this machine's other users can't read the returns
  options = cli.read<Options>("desk")
  data: Path = options.data?.path() else "data"
  with Log = logging.JsonLogger.new() {
    staff = Staff.load(options.staff.path())
    with saved_state.Store = database.open_in(data),
        Lobby = Room(),
        LogPosition = Position(),
        Seats = Seating(staff.examiner_count) {
      database.upkeep().run(() => run_listener(options.listen, staff))
    }
  }
}
