// Returns that are set aside until the taxpayer replies, tested on the real main.
import server/scenarios { power_loss, set_disk_fault, start, wait }
import ./scenes { case_in, handed_to, next_case, notes_in, receive, reconnect, reply, reply_line }
import ./scenes { send, sign_in, start_waiting, submit, suspend, suspend_line, taxpayers }
import ./scenes { with_server }

with scenarios

// A, B and C are one taxpayer's, and B amends A. Ann has suspended A.
fn with_a_suspended(scene: fn()) {
  with_server(() => {
    sign_in(["office", "ann", "bo", "sue"])
    submit("A", taxpayers[0], [:missing_schedule])
    submit("B", taxpayers[0], [:missing_schedule], amends: "A")
    submit("C", taxpayers[0], [:missing_schedule])
    expect next_case("ann") == 1
    suspend("ann", 1, 3600, "Asked for schedule C")
    scene()
  })
}

test "a suspended return's amendment waits, but the taxpayer's other returns are worked" {
  with_a_suspended(() => {
    expect send("ann", "NEXT")
      == `OK {"case":3,"reference":"C","number":"046454286","reasons":["missing_schedule"]}`
    expect send("ann", "NOTES 3") == `OK {"notes":[]}`
    expect send("sue", "BACKLOG")
      == `OK {"all":{"unresolved":3,"held":1,"escalated":0,"suspended":1},`
        + `"bad_number":{"unresolved":0,"held":0,"escalated":0,"suspended":0},`
        + `"mismatched_totals":{"unresolved":0,"held":0,"escalated":0,"suspended":0},`
        + `"missing_schedule":{"unresolved":3,"held":1,"escalated":0,"suspended":1}}`
    expect send("ann", "RESOLVE 3\nNEXT 0") == "OK\nNONE"
  })
}

test "a reply brings a return back, to go out by the usual rules" {
  with_a_suspended(() => {
    expect next_case("ann") == 3
    start_waiting(["bo"])
    reply("A", "Schedule C received")
    expect send("sue", "BACKLOG")
      .starts_with(`OK {"all":{"unresolved":3,"held":1,"escalated":0,"suspended":0}`)
    expect receive("bo") == ""

    expect send("ann", "RESOLVE 3") == "OK"
    handout = receive("bo")
    expect case_in(handout) == 1
    expect notes_in(handout)
      == ["suspended ann Asked for schedule C", "reply office Schedule C received"]
    expect send("bo", "RESOLVE 1") == "OK"
    expect send("bo", "NEXT")
      == `OK {"case":2,"reference":"B","number":"046454286",`
        + `"reasons":["missing_schedule"],"amends":"A"}`
  })
}

test "a suspension and a reply each serve whoever is waiting" {
  with_a_suspended(() => {
    reply("A", "x")
    expect next_case("ann") == 1
    start_waiting(["bo"])
    suspend("ann", 1, 3600, "again")
    expect handed_to("bo") == 3
    expect send("bo", "RESOLVE 3") == "OK"

    start_waiting(["bo", "ann"])
    reply("A", "y")
    expect handed_to("bo") == 1
    expect receive("ann") == ""
  })
}

test "a suspension survives a power failure, and so does the reply that ends it" {
  with_a_suspended(() => {
    has_reply = each(false, true)
    if has_reply { reply("A", "x") }
    power_loss()
    start([])
    reconnect(["ann"])
    expect next_case("ann") == if has_reply { 1 } else { 3 }
  })
}

test "a holder can't suspend a return until they've been shown its reply" {
  with_a_suspended(() => {
    expect next_case("ann") == 3
    reply("C", "late")
    expect send("ann", suspend_line(3, 60, "refused")) == "ERR unread"
    expect notes_in(send("ann", "NOTES 3")) == ["reply office late"]
    suspend("ann", 3, 60, "accepted")
    expect next_case("ann") is none
  })
}

test "a refusal changes nothing, and a clean amendment's reply doesn't wake its original" {
  with_server(() => {
    sign_in(["office", "ann", "bo", "sue"])
    submit("A", taxpayers[0], [:missing_schedule])
    submit("B", taxpayers[0], [], amends: "A")
    expect next_case("ann") == 1
    for (seconds, size) in [(0, 1), (31_536_001, 1), (60, 0), (60, 501)] {
      expect send("ann", suspend_line(1, seconds, "x".repeat(size))) == "ERR bad"
    }

    expect send("bo", suspend_line(1, 60, "x")) == "ERR not_held"
    expect send("bo", "NOTES 1") == "ERR not_held"
    expect send("ann", suspend_line(2, 60, "x")) == "ERR not_held"
    expect send("ann", reply_line("A", "x")) == "ERR forbidden"
    expect send("sue", "NOTES 1") == "ERR forbidden"
    expect send("office", suspend_line(1, 60, "x")) == "ERR forbidden"
    expect send("ann", "NOTES 1") == `OK {"notes":[]}`

    suspend("ann", 1, 31_536_000, "x".repeat(500))
    expect send("ann", "NOTES 1") == "ERR not_held"
    expect send("office", reply_line("B", "x")) == "ERR settled"
    expect send("office", reply_line("never submitted", "x")) == "ERR no_return"
    expect next_case("ann") is none
    expect send("sue", "BACKLOG")
      .starts_with(`OK {"all":{"unresolved":1,"held":0,"escalated":0,"suspended":1}`)
  })
}

// Nothing is eligible, and A is suspended.
fn with_only_a_suspended(scene: fn()) {
  with_a_suspended(() => {
    expect next_case("ann") == 3
    expect send("ann", "RESOLVE 3") == "OK"
    scene()
  })
}

test "an examiner who joins the line while a reply is being saved is handed its return" {
  with_only_a_suspended(() => {
    set_disk_fault(:slow(10s))
    expect send("office", reply_line("A", "x")) == ""
    start_waiting(["bo"])
    wait(20s)
    expect handed_to("bo") == 1
  })
}

test "a return comes back even if its reply's connection was stopped while it was being saved" {
  with_only_a_suspended(() => {
    is_waiting = each(false, true)
    if is_waiting { start_waiting(["bo"]) }
    line = reply_line("A", "x")
    expect simulate(replay: "task_panic(Disk.sync_yielding, 1)", () => send("office", line)) == ""
    wait(2s)
    expect case_in(if is_waiting { receive("bo") } else { send("bo", "NEXT 0") }) == 1
  })
}

test "whatever fails, a return is handed out just if the backlog shows that its reply was saved" {
  with_only_a_suspended(() => {
    answer = simulate(() => send("office", reply_line("A", "x")))
    wait(1m)
    reconnect(["bo", "sue"])
    is_back = not send("sue", "BACKLOG").contains(`"suspended":1`)
    expect is_back or answer != "OK"
    expect next_case("bo") == if is_back { some(1) } else { none }
  })
}
