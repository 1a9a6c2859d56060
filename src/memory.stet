// How full the desk may get. Left alone, the store would take returns and notes until there was no
// room for the examiners to connect.
import server/config
import ./seats { Seats }

// About what a connection takes while it waits in NEXT.
const memory_per_examiner = 30 << 10

// A desk that's too full for intake keeps this much for casework.
const memory_for_casework = 2 << 20

// What a change is for, which decides how soon it's refused.
pub type Purpose =
  | intake    // A new return, or a reply that ends no suspension.
  | casework  // A correction, a suspension, or a reply that ends one.
  | routine   // Anything else. It goes ahead, since a full desk still has to be worked.

pub type Headroom { for_intake: Bool, for_casework: Bool }

pub fn measure() -> Headroom {
  for_everyone = Seats.examiner_count() * memory_per_examiner

  // Examiners who take up the room that was kept for them mustn't stop each other's work.
  for_the_absent = Seats.examiners_absent() * memory_per_examiner
  Headroom {
    for_intake: config.has_memory_for_growth(for_everyone + memory_for_casework),
    for_casework: config.has_memory_for_growth(for_the_absent),
  }
}

pub fn Headroom.allows(self, purpose: Purpose) -> Bool {
  match purpose {
    :intake => @for_intake
    :casework => @for_casework
    :routine => true
  }
}
