// What the connections share apart from the stored state. None of it outlasts the process.
import ./desk { SeatId }

pub shared port Lobby = Room { new_seat }

pub type Room { seats_given: Int = 0 }

pub fn Room.new() -> Room { Room {} }

fn Room.new_seat(edit self) -> SeatId {
  @seats_given += 1
  SeatId(@seats_given)
}
