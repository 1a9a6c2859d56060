// Gives each connection a seat, and counts the examiners who are connected.
import ./desk { SeatId }

pub shared port Seats = Seating { new_seat, set_connected, examiner_count, examiners_absent }

pub type Seating {
  examiner_count: Size,  // How many the staff file has.
  seats_given: Int = 0,
  examiners: Set<SeatId> = Set(),  // Those who are connected, whether or not they're in line.
}
  // No seat is given twice.
  claim every method { @seats_given >= old @seats_given }

pub fn Seating.new(examiner_count: Size) -> Seating { Seating { examiner_count } }

fn Seating.new_seat(edit self) -> SeatId {
  claim Int(result) == @seats_given and @seats_given > old @seats_given

  @seats_given += 1
  SeatId(@seats_given)
}

fn Seating.set_connected(edit self, examiner: SeatId, is_connected: Bool) {
  if is_connected { _ = @examiners.add(examiner) } else { _ = @examiners.swap_remove(examiner) }
}

fn Seating.examiner_count(self) -> Size { @examiner_count }

// An examiner may connect more than once, so there can be more connections than examiners.
fn Seating.examiners_absent(self) -> Size { max(@examiner_count - @examiners.size, 0) }
