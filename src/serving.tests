// Who gets which return when several examiners are waiting, tested on the real main.
//
// Ann and Bo are cleared for every reason, Cy only for totals, Eli only for schedules, and Gil
// only for numbers.
import tasks
import server/scenarios { checkpoint, close, send_sigterm, set_disk_fault, wait, write_bytes }
import ./scenes { case_in, handed_to, next_case, receive, reconnect, send, sign_in, start_waiting }
import ./scenes { submit, suspend, taxpayers, text_of, with_server }

with scenarios

// One taxpayer has cases 1 and 3 for totals, and case 2 for a schedule. Ann holds case 1.
fn with_three_returns(scene: fn()) {
  with_server(() => {
    sign_in(["office", "ann", "bo", "cy", "eli"])
    submit("a", taxpayers[0], [:mismatched_totals])
    submit("b", taxpayers[0], [:missing_schedule])
    submit("c", taxpayers[0], [:mismatched_totals])
    expect next_case("ann") == 1
    scene()
  })
}

test "a resolution frees a return for the specialist who has waited longest" {
  with_three_returns(() => {
    start_waiting(["eli", "bo"])
    expect send("ann", "RESOLVE 1") == "OK"
    expect handed_to("eli") == 2
    expect handed_to("bo") is none
    expect send("eli", "RESOLVE 2") == "OK"
    expect handed_to("bo") == 3
  })
}

test "an escalated return that no waiting examiner is cleared for holds nobody up" {
  with_three_returns(() => {
    start_waiting(["eli", "bo"])
    expect send("ann", "ESCALATE 1") == "OK"
    expect handed_to("eli") == 2
    expect handed_to("bo") is none
  })
}

test "a return that's put back goes to the specialist who has waited longest" {
  with_server(() => {
    sign_in(["office", "ann", "bo", "eli"])
    submit("a", taxpayers[0], [:missing_schedule])
    submit("b", taxpayers[0], [:mismatched_totals])
    expect next_case("ann") == 1
    start_waiting(["eli", "bo"])

    disconnects = each(false, true)
    if disconnects { close("ann") } else { expect send("ann", "HANDBACK 1") == "OK" }
    expect handed_to("eli") == 1
    expect handed_to("bo") is none
  })
}

test "the older of two freed returns goes first, whichever specialist has waited longer" {
  with_three_returns(() => {
    (first, second) = each(("eli", "cy"), ("cy", "eli"))
    start_waiting([first, second])
    expect send("ann", "RESOLVE 1") == "OK"
    expect handed_to("eli") == 2
    expect handed_to("cy") is none
    expect send("eli", "RESOLVE 2") == "OK"
    expect handed_to("cy") == 3
  })
}

test "a generalist who has waited longest goes ahead of a specialist" {
  with_three_returns(() => {
    start_waiting(["bo", "eli"])
    expect send("ann", "RESOLVE 1") == "OK"
    expect handed_to("bo") == 2
    expect handed_to("eli") is none
  })
}

test "a newer return goes out at once if no waiting examiner is cleared for the older one" {
  with_three_returns(() => {
    start_waiting(["cy"])
    expect send("ann", "RESOLVE 1") == "OK"
    expect handed_to("cy") == 3
  })
}

test "no return is kept for an examiner who has disconnected" {
  with_three_returns(() => {
    start_waiting(["eli", "cy"])
    close("eli")
    expect send("ann", "RESOLVE 1") == "OK"
    expect handed_to("cy") == 3
  })
}

test "a hold that frees two taxpayers serves two examiners" {
  with_server(() => {
    sign_in(["office", "ann", "bo", "eli"])
    submit("a", taxpayers[0], [])
    submit("a2", taxpayers[1], [:mismatched_totals], amends: "a")
    expect next_case("ann") == 2
    submit("b", taxpayers[0], [:missing_schedule])
    submit("c", taxpayers[1], [:mismatched_totals])
    start_waiting(["eli", "bo"])

    expect send("ann", "RESOLVE 2") == "OK"
    expect handed_to("eli") == 3
    expect handed_to("bo") == 4
  })
}

test "those who were waiting are served before the holder's next request is read" {
  with_three_returns(() => {
    start_waiting(["cy"])
    expect send("ann", "RESOLVE 1\nNEXT 0") == "OK\nNONE"
    expect handed_to("cy") == 3
  })
}

test "blank returns go out oldest first, though one is passed over and another comes back" {
  with_server(() => {
    sign_in(["office", "ann", "gil"])
    for name in ["A", "B", "C", "D"] {
      submit(name, "", if name == "B" { [:mismatched_totals] } else { [] })
    }

    expect next_case("ann") == 1
    start_waiting(["gil"])
    suspend("ann", 1, 3600, "asked")
    expect handed_to("gil") == 3
    scenes.reply("A", "answered")
    expect next_case("ann") is none
    expect send("gil", "RESOLVE 3") == "OK"
    for case in [1, 2, 4] {
      expect next_case("ann") == case
      expect send("ann", "RESOLVE {case}") == "OK"
    }
  })
}

// ## Requests that overlap

test "holds that end together each free a return for whoever has waited longest" {
  with_three_returns(() => {
    sign_in(["dee"])
    submit("d", taxpayers[1], [:mismatched_totals])
    expect next_case("dee") == 4
    start_waiting(["eli", "cy", "bo"])
    replies = simulate(only: [], () => {
      tasks.all(() => send("ann", "RESOLVE 1\nNEXT 0"), () => send("dee", "HANDBACK 4\nNEXT 0"))
    })

    expect replies == ("OK\nNONE", "OK\nNONE")
    expect ["eli", "cy", "bo"].map(name => handed_to(name)) == [some(2), some(4), none]
  })
}

test "examiners who begin to wait while a resolution is being saved are served by the same rule" {
  with_three_returns(() => {
    set_disk_fault(:slow(10s))
    expect send("ann", "RESOLVE 1") == ""
    start_waiting(["cy", "eli", "bo"])
    wait(2s)
    expect receive("ann") == "OK"
    expect ["cy", "eli", "bo"].map(name => handed_to(name)) == [none, some(2), none]
  })
}

test "an examiner whose time runs out while their handout is being saved is still told of it" {
  with_three_returns(() => {
    expect send("eli", "NEXT 5") == ""
    set_disk_fault(:slow(10s))
    expect send("ann", "RESOLVE 1") == ""
    wait(10s)
    expect handed_to("eli") == 2
  })
}

test "a return passes to the next in line if its examiner disconnects while it's being saved" {
  with_three_returns(() => {
    start_waiting(["eli", "bo"])
    set_disk_fault(:slow(10s))
    expect send("ann", "RESOLVE 1") == ""
    close("eli")
    wait(10s)
    expect handed_to("bo") == 2
  })
}

test "whatever fails, an examiner who is told that there's no return isn't holding one" {
  with_three_returns(() => {
    expect send("eli", "NEXT 3") == ""
    simulate(() => {
      _ = send("ann", "RESOLVE 1")
      wait(2s)
    })

    wait(1m)
    reply = receive("eli")
    if not reply.starts_with(`OK {"case":2,`) {
      expect ["NONE", "ERR down", ""].has(reply)
      reconnect(["ann"])
      expect next_case("ann") is some(1 | 2)
    }
  })
}

test "a waiting examiner is told of a return whose submitter was stopped while it was being saved" {
  with_server(() => {
    sign_in(["office", "ann"])
    start_waiting(["ann"])
    line = scenes.submission("a", taxpayers[0], [:mismatched_totals])
    expect simulate(replay: "task_panic(Disk.sync_yielding, 1)", () => send("office", line)) == ""
    wait(2s)
    expect handed_to("ann") == 1
  })
}

// Only the lookout can serve this examiner, since the change began before they joined the line.
test "an examiner who joins the line while a return is being saved or freed is handed it" {
  with_server(() => {
    sign_in(["office", "ann", "bo"])
    submit("a", taxpayers[0], [:mismatched_totals])
    expect next_case("ann") == 1

    set_disk_fault(:slow(10s))
    another = scenes.submission("b", taxpayers[1], [:mismatched_totals])
    amendment = scenes.submission("a2", taxpayers[0], [:mismatched_totals], amends: "a")
    if each(false, true) {
      expect send("office", another) == ""
    } else {
      expect send("office", amendment) == ""
      expect send("ann", "RESOLVE 1") == ""
    }

    start_waiting(["bo"])
    wait(20s)
    expect handed_to("bo") == 2
  })
}

test "whatever fails, an examiner who joins the line is handed the return or loses their place" {
  with_server(() => {
    sign_in(["office", "ann"])
    line = scenes.submission("a", taxpayers[0], [:mismatched_totals])
    more = scenes.submission("b", taxpayers[1], [])
    (_, first_reply) = simulate(() => {
      tasks.all(() => send("office", "{line}\n{more}"), () => send("ann", "NEXT"))
    })

    wait(1m)
    reconnect(["office"])
    sign_in(["bo"])
    _ = send("office", line)

    // This isn't answered while she's still waiting.
    later = write_bytes("ann", "BACKLOG\n", 5s)
    if later.is_closed() {
      expect next_case("bo") == 1
    } else {
      expect case_in("{first_reply}\n{text_of(later)}".trim().lines()[0]) == 1
      expect next_case("bo") is none
    }
  })
}

// Ann joins the line too late for the first change, so she asks for her own once that's saved. It
// follows Bo's, whose save then fails.
test "a lookout whose own change fails is told so, and the return stays in the queue" {
  with_server(() => {
    sign_in(["office", "ann", "bo", "cy"])
    submit("a", taxpayers[0], [:missing_schedule])
    expect next_case("bo") == 1

    set_disk_fault(:slow(10s))
    expect send("office", scenes.submission("b", taxpayers[1], [:mismatched_totals])) == ""
    wait(3s)
    expect send("bo", "ESCALATE 1") == ""
    start_waiting(["ann"])
    wait(2s)
    expect receive("office").starts_with(`OK {"case":2,`)
    set_disk_fault(:error)
    wait(10s)
    expect receive("ann") == "ERR down"

    set_disk_fault(:ok)
    wait(1m)
    expect next_case("cy") == 2
  })
}

test "examiners can wait their turn while the disk is failing" {
  with_server(() => {
    sign_in(["office", "ann", "bo"])
    set_disk_fault(:full)
    expect send("office", scenes.submission("lost", taxpayers[0], [])) == "ERR down"
    expect next_case("ann") is none
    start_waiting(["bo", "ann"])
    set_disk_fault(:ok)
    wait(1m)

    reconnect(["office"])
    submit("a", taxpayers[0], [:mismatched_totals])
    expect handed_to("bo") is not none
    expect handed_to("ann") is none
  })
}

test "a server that's stopping doesn't hand out the returns that it takes back" {
  with_three_returns(() => {
    start_waiting(["bo"])
    since = checkpoint()
    simulate(only: [], send_sigterm)
    expect receive("bo") == "NONE"
    expect not since.was_logged("handed out")
  })
}
