// Replies and expiries that race with examiners who suspend and resolve, on the real main.
import sim
import tasks
import server/scenarios { wait }
import ./scenes { case_in, notes_in, reply_line, send, sign_in, submit, suspend_line, taxpayers }
import ./scenes { with_server }

const case_count = 3

// Sends replies at any moments. Returns those that were accepted, as their notes will be shown.
fn send_replies() -> List<Text> {
  var accepted = List<Text>()
  for number in 0..6 {
    wait(100ms * Sim.below(5))
    case = 1 + Sim.below(case_count)
    answer = send("office", reply_line("case {case}", "{number} for {case}"))
    if answer != "ERR settled" {
      expect answer == "OK"
      accepted.push("reply office {number} for {case}")
    }
  }

  accepted
}

// Works until no return comes for a while, and suspends each that never has been. Returns each
// case that they resolved, with the notes that they had been shown.
fn work(examiner: Str) -> List<(Int, List<Text>)> {
  var resolved = List<(Int, List<Text>)>()
  loop {
    handout = send(examiner, "NEXT 3", patience: 4s)
    case = case_in(handout) else return resolved
    var shown = notes_in(handout)

    // A suspension's note says when its time is up at the earliest.
    if shown.last() is some(last) and last.starts_with("suspended ") {
      expect last.cut_last(' ').1?.to_int() is some(due) and Clock.now().ms() >= due
    }

    resolves = shown.any(note => note.starts_with("suspended "))
    loop {
      wait(100ms * Sim.below(3))
      suspension = suspend_line(case, 1, "{(Clock.now() + 1s).ms()}")
      answer = send(examiner, if resolves { "RESOLVE {case}" } else { suspension })
      if answer == "OK" { break }

      expect answer == "ERR unread"
      more = notes_in(send(examiner, "NOTES {case}"))
      expect more.size > shown.size
      shown = more
    }

    if resolves { resolved.push((case, shown)) }
  }
}

test "every return comes back, none early, and whoever resolves it has seen all of its replies"
    with scenarios {
  set_time_limit(120s)
  with_server(() => {
    sign_in(["office", "ann", "bo", "cy"])
    for case in 1..=case_count {
      submit("case {case}", taxpayers[case / 2], [:mismatched_totals])
    }

    (accepted, by_examiner) = simulate(only: [], () => {
      tasks.all(send_replies, () => tasks.map(["ann", "bo", "cy"], name => work(name)))
    })

    resolved = by_examiner.flat_map(each => each)
    expect resolved.map(each => each.0).sorted() == [1, 2, 3]
    seen = resolved.flat_map(each => each.1.filter(note => note.starts_with("reply ")))
    expect seen.sorted() == accepted
  })
}
