// Examiners who work at the same time, and failures in the middle of their work. Each test runs
// the real main many times.
import sim
import tasks
import server/scenarios { power_loss, set_disk_fault, start, wait }
import ./scenes { case_in, handed_to, next_case, receive, reconnect, send, sign_in, submission }
import ./scenes { submit, taxpayers, with_server }
import ./screens { look_at, Screens, Shown, Workstations }

// For each case in turn, its taxpayer and the case that it amends.
const cases: List<(Int, Int?)> = [(0, none), (0, none), (1, none), (1, 3), (0, 1)]

fn submit_cases() {
  for at, (taxpayer, original) in cases {
    amends: Text? = original.map(case => "case {case}")
    submit("case {at + 1}", taxpayers[taxpayer], [:mismatched_totals], amends)
  }
}

// Works until no return comes for a while. The first one is given up in one way or another.
fn work(examiner: Str) {
  var is_first = true
  while case_in(send(examiner, "NEXT 1")) is some(case) {
    (taxpayer, amends) = cases[case - 1]
    look_at(examiner, Shown { number: taxpayers[taxpayer], amends })
    if not is_first { Screens.add_resolved(case) }
    match if is_first { sim.one_of(["HANDBACK", "ESCALATE", "disconnect"]) } else { "RESOLVE" } {
      "disconnect" => reconnect([examiner])
      "ESCALATE" if examiner == "dee" => expect send(examiner, "HANDBACK {case}") == "OK"
      command => expect send(examiner, "{command} {case}") == "OK"
    }

    is_first = false
  }
}

test "no taxpayer is ever on two screens, and no amendment is on one before its time"
    with scenarios, Screens = Workstations() {
  set_time_limit(120s)
  with_server(() => {
    sign_in(["office", "ann", "bo", "dee"])
    always(
      () => Screens.are_safe(),
      () => {
        simulate(only: [], () => {
          _ = tasks.all(submit_cases, () => tasks.map(["ann", "bo", "dee"], name => work(name)))
        })
      },
    )

    expect Screens.resolved_cases() == [1, 2, 3, 4, 5]
  })
}

test "an amendment isn't handed out while its original's resolution is still being saved"
    with scenarios {
  with_server(() => {
    sign_in(["office", "ann", "bo"])
    submit("a", taxpayers[0], [:mismatched_totals])
    submit("a2", taxpayers[0], [:mismatched_totals], amends: "a")
    submit("b", taxpayers[1], [:mismatched_totals])
    expect next_case("ann") == 1

    // Case 3 is free, so Bo asks the desk at once, and his change follows Ann's.
    set_disk_fault(:slow(10s))
    expect send("ann", "RESOLVE 1") == ""
    expect send("bo", "NEXT") == ""
    wait(10s)
    expect receive("ann") == "OK"
    expect handed_to("bo") == 2
  })
}

test "a hold outlasts the store's recovery from a disk failure" with scenarios {
  with_server(() => {
    sign_in(["office", "ann", "bo"])
    submit("2025", taxpayers[0], [:mismatched_totals])
    expect next_case("ann") == 1

    set_disk_fault(each(:full, :error))
    expect send("office", submission("lost", taxpayers[1], [])) == "ERR down"
    set_disk_fault(:ok)
    wait(1m)

    reconnect(["office"])
    submit("2026", taxpayers[0], [:mismatched_totals])
    expect next_case("bo") is none
    expect send("ann", "RESOLVE 1") == "OK"
  })
}

test "whatever fails, a return that was confirmed is kept, and a retry doesn't add it twice"
    with scenarios {
  with_server(() => {
    sign_in(["office"])
    line = submission("a", taxpayers[0], [:mismatched_totals])
    confirmation = `OK {"case":1,"reasons":["mismatched_totals"]}`
    reply = simulate(() => send("office", line))

    reconnect(["office"])
    retry = send("office", line)
    expect retry == "ERR duplicate" or (retry == confirmation and reply != confirmation)
    sign_in(["ann"])
    expect next_case("ann") == 1
    expect send("ann", "RESOLVE 1\nNEXT 0") == "OK\nNONE"
  })
}

test "whatever fails, an amendment is handed out only once its original is resolved for good"
    with scenarios {
  with_server(() => {
    sign_in(["office", "ann", "bo"])
    submit("a", taxpayers[0], [:mismatched_totals])
    submit("a2", taxpayers[0], [:mismatched_totals], amends: "a")
    expect next_case("ann") == 1
    (resolution, handout) =
      simulate(() => tasks.all(() => send("ann", "RESOLVE 1"), () => send("bo", "NEXT 1")))

    power_loss()
    start([])
    reconnect(["ann"])
    oldest = next_case("ann")
    was_promised = resolution == "OK" or handout.starts_with(`OK {"case":2,`)
    expect oldest == 2 or (oldest == 1 and not was_promised)
  })
}

test "a return is handed out even if its connection was stopped while it was being saved"
    with scenarios {
  with_server(() => {
    sign_in(["office", "ann"])
    line = submission("a", taxpayers[0], [:mismatched_totals])
    _ = simulate(replay: "task_panic(Disk.sync_yielding, 1)", () => send("office", line))

    reconnect(["office"])
    expect send("office", line) == "ERR duplicate"
    expect next_case("ann") == 1
  })
}
