// The real main, on data from a build that had no piles and dropped a resolved return's correction.
//
// That build wrote upgrading.journal, which has these cases:
//   1  A, filed with 046454287, corrected to 046454286 and resolved
//   2  B, filed with 046454287, which amends A
//   3  C, blank, and corrected to 130692544
//   4  D, blank, which amends C
//   5  E, blank, which amends D
//   6  F, filed with 046454286
//   7  G, filed with 130692544
//   8  H, filed with 130692544
import server/scenarios { kill, start, write_file }
import ./scenes { next_case, send, sign_in, start_on, with_server }

with scenarios

const journal: [u8] = embed "upgrading.journal"

fn with_old_data(scene: fn()) {
  with_server(() => {
    kill()
    write_file("old/state.1", journal)
    start_on("old")
    if each(false, true) { start([]) }
    sign_in(["ann", "bo", "fay", "cy"])
    scene()
  })
}

test "an earlier build's returns are handed out, and each correction that it kept counts" {
  with_old_data(() => {
    expect ["bo", "ann", "fay"].map(name => next_case(name)) == [some(2), some(3), some(6)]
    for (resolved, next) in [(3, 4), (4, 5), (5, 7), (7, 8)] {
      expect send("ann", "RESOLVE {resolved}") == "OK"
      expect next_case("ann") == next
      expect next_case("cy") is none
    }
  })
}
