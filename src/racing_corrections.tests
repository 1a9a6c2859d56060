// Corrections that race with each other, with handouts and with failures, on the real main.
import json
import sim
import tasks
import server/scenarios { power_loss, set_disk_fault, start, wait }
import ./scenes { case_in, correct, correct_line, handed_to, next_case, receive, reconnect, send }
import ./scenes { sign_in, start_waiting, submit, taxpayers, with_server }
import ./screens { look_at, Screens, Shown, Workstations }

// Works until no return comes for a while. Tries once to correct each uncorrected blank, and may
// hand it back. Returns the cases that they resolved.
fn work(examiner: Str) -> List<Int> {
  var resolved = List<Int>()
  loop {
    handout = send(examiner, "NEXT 1")
    case = case_in(handout) else return resolved
    fields = json.parse(handout.trim_prefix("OK "))
    number = fields.at("corrected").opt_text() else fields.at("number").text()
    look_at(examiner, Shown { number })

    if number == "" {
      traced = taxpayers[Sim.below(2)]
      answer = send(examiner, correct_line(case, traced))
      expect ["OK", "ERR taxpayer_held"].has(answer)
      look_at(examiner, Shown { number: if answer == "OK" { traced } else { number } })
      if answer == "OK" and Sim.below(2) == 0 {
        expect send(examiner, "HANDBACK {case}") == "OK"
        continue
      }
    }

    expect send(examiner, "RESOLVE {case}") == "OK"
    resolved.push(case)
  }
}

test "no taxpayer is ever on two screens while blank returns are being corrected"
    with scenarios, Screens = Workstations() {
  set_time_limit(120s)
  with_server(() => {
    sign_in(["office", "ann", "bo", "fay"])
    for at, number in ["", "", taxpayers[0], "", taxpayers[1]] {
      submit("case {at + 1}", number, [:mismatched_totals])
    }

    resolved = always(
      () => Screens.are_safe(),
      () => simulate(only: [], () => tasks.map(["ann", "bo", "fay"], name => work(name))),
    )

    expect resolved.flat_map(cases => cases).sorted() == [1, 2, 3, 4, 5]
  })
}

// A and B are blank, and Ann holds A.
fn with_two_blanks(scene: fn()) {
  with_server(() => {
    sign_in(["office", "ann", "bo", "fay"])
    for reference in ["A", "B"] { submit(reference, "", []) }
    expect next_case("ann") == 1
    scene()
  })
}

test "of two corrections to one number at the same time, just one is accepted" with scenarios {
  with_two_blanks(() => {
    correct("ann", 1, taxpayers[1])
    expect next_case("bo") == 2
    answers = simulate(only: [], () => {
      tasks.map([("ann", 1), ("bo", 2)], ((name, case)) => {
        send(name, correct_line(case, taxpayers[0]))
      })
    })

    expect answers.sorted() == ["ERR taxpayer_held", "OK"]
  })
}

test "an examiner who joins the line while a correction is being saved gets only what it frees"
    with scenarios {
  with_two_blanks(() => {
    // With C free, Bo asks the desk at once. Without it, he's served as the lookout.
    if each(false, true) { submit("C", taxpayers[0], [:missing_schedule]) }
    set_disk_fault(:slow(10s))
    expect send("ann", correct_line(1, taxpayers[0])) == ""
    start_waiting(["bo"])
    wait(20s)
    expect receive("ann") == "OK"
    expect handed_to("bo") == 2
    expect next_case("fay") is none
  })
}

test "whatever fails, a confirmed correction is kept, and the return counts as it's shown"
    with scenarios {
  with_two_blanks(() => {
    answer = simulate(() => send("ann", correct_line(1, taxpayers[0])))
    if each(false, true) {
      power_loss()
      start([])
    }

    scenarios.close("ann")
    wait(1m)
    reconnect(["bo", "fay"])
    handout = send("bo", "NEXT 0")
    expect case_in(handout) == 1
    is_corrected = handout.contains(`"corrected":"046454286"`)
    expect is_corrected or answer != "OK"
    expect next_case("fay") == if is_corrected { some(2) } else { none }
  })
}
