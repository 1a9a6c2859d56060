// Suspensions whose time runs out, tested on the real main.
import server/scenarios { checkpoint, kill, move_clock, set_disk_fault, start, wait, write_bytes }
import server/scenarios { write_bytes_until }
import ./desk { rows_per_change }
import ./scenes { case_in, events_in, handed_to, next_case, notes_in, receive, reconnect, reply }
import ./scenes { send, sign_in, start_waiting, submission, submit, suspend, suspend_line }
import ./scenes { taxpayers, text_of, with_a_held, with_server }

with scenarios

test "a return comes back within a second of its time, still escalated, though nothing is sent" {
  with_a_held(taxpayers[0], [:mismatched_totals], () => {
    expect send("ann", "ESCALATE 1") == "OK"
    expect next_case("dee") == 1
    wait(50ms * each(0..4))
    sent = Clock.now()
    suspend("dee", 1, 2, "Asked")
    expect send("sue", "BACKLOG")
      .starts_with(`OK {"all":{"unresolved":1,"held":0,"escalated":1,"suspended":1}`)
    for name in ["bo", "dee"] { expect write_bytes(name, "NEXT\n", 1ms).bytes() == "" }

    expect write_bytes("dee", "", sent + 2s - Clock.now()).bytes() == ""
    handout = receive("dee", patience: 1s)
    expect handout.starts_with(`OK {"case":1,`) and handout.contains(`"escalated":true`)
    expect notes_in(handout) == ["suspended dee Asked"]
    expect receive("bo") == ""
  })
}

test "only a return's latest suspension's time counts" {
  with_a_held(taxpayers[0], [:mismatched_totals], () => {
    suspend("ann", 1, 2, "one")
    reply("A", "two")
    expect next_case("bo") == 1
    suspend("bo", 1, 3600, "three")
    expect write_bytes("ann", "NEXT 4\n", 5s).bytes() == "NONE\n"

    reply("A", "four")
    expect notes_in(send("ann", "NEXT"))
      == ["suspended ann one", "reply office two", "suspended bo three", "reply office four"]
  })
}

test "the longest suspension lasts a year by the clock, whichever way that's moved" {
  with_a_held(taxpayers[0], [:mismatched_totals], () => {
    suspend("ann", 1, 31_536_000, "Asked")
    start_waiting(["bo"])
    move_clock(-1h)
    wait(2s)
    move_clock(24h * 365 + 59m)
    wait(2s)
    expect receive("bo") == ""
    move_clock(1m)
    wait(900ms)
    expect handed_to("bo") == 1
  })
}

test "what fell due while the server was stopped is back, oldest first, for its first handout" {
  with_server(() => {
    sign_in(["office", "ann", "sue"])
    for at, name in ["A", "B", "C", "D"] { submit(name, taxpayers[at], [:missing_schedule]) }
    for at, seconds in [3, 2, 3600] {
      expect next_case("ann") == at + 1
      suspend("ann", at + 1, seconds, "for {seconds}")
    }

    kill()
    wait(5s)
    start([])
    reconnect(["ann", "sue"])
    for (case, notes) in [(1, "suspended ann for 3"), (2, "suspended ann for 2"), (4, "")] {
      handout = send("ann", "NEXT 0")
      expect case_in(handout) == case and notes_in(handout).join("") == notes
      expect send("ann", "RESOLVE {case}") == "OK"
    }

    expect next_case("ann") is none
    expect send("sue", "BACKLOG")
      .starts_with(`OK {"all":{"unresolved":1,"held":0,"escalated":0,"suspended":1}`)
  })
}

fn send_all(connection: Str, lines: [Text]) {
  sent = "{lines.join("\n")}\n"
  replies =
    write_bytes_until(connection, sent, 1m, got => got.bytes().count(c => c == '\n') == lines.size)
  expect text_of(replies).count("OK") == lines.size
}

test "that's so even if it takes several changes, and the oldest fell due last" {
  with_server(() => {
    sign_in(["office", "ann"])
    cases = List.filled_by(rows_per_change + 1, at => at + 1)
    send_all("office", cases.map(case => submission("{case}", "{case}", [])))
    send_all("ann", cases.flat_map(case => ["NEXT", suspend_line(case, 9000 - 9 * case, "x")]))

    kill()
    move_clock(3h)
    start([])
    expect send("new", "LOGIN {scenes.token_of("ann")}\nNEXT 0").starts_with("OK\nOK \{\"case\":1,")
  })
}

test "a suspension that falls due while the disk is failing ends once it works" {
  with_a_held(taxpayers[0], [:mismatched_totals], () => {
    suspend("ann", 1, 5, "Asked")
    start_waiting(["bo"])
    set_disk_fault(each(:full, :error))
    wait(20s)
    set_disk_fault(:ok)
    wait(1m)
    expect notes_in(receive("bo")) == ["suspended ann Asked"]
  })
}

test "whatever fails, a suspension that was confirmed is kept, and its return comes back" {
  set_time_limit(120s)
  with_a_held(taxpayers[0], [:mismatched_totals], () => {
    answer = simulate(() => {
      sent = send("ann", suspend_line(1, 3600, "Asked"))
      wait(1s)
      sent
    })

    wait(1m, jumps: 20)
    reconnect(["ann", "bo"])
    if next_case("bo") is not none {
      expect answer != "OK"
      return
    }

    simulate(() => {
      move_clock(1h)
      wait(1s)
    })

    wait(1m, jumps: 20)
    reconnect(["bo"])
    expect notes_in(send("bo", "NEXT 0")) == ["suspended ann Asked"]
  })
}

test "the log has each suspension, expiry and reply in order, and nothing of their notes" {
  with_server(() => {
    sign_in(["office", "ann", "sue"])
    since = checkpoint()
    submit("A", taxpayers[0], [:missing_schedule])
    expect next_case("ann") == 1
    suspend("ann", 1, 1, "Asked about {taxpayers[0]}")
    expect case_in(send("ann", "NEXT")) == 1
    reply("A", "Confirmed {taxpayers[0]}")

    expect events_in(since.log_lines()) == [
      "1 flagged office",
      "1 handed out ann",
      "1 suspended ann",
      "1 expired",
      "1 handed out ann",
      "1 reply received office",
    ]
    seen = since.log_lines().join("\n") + send("sue", "BACKLOG")
    for secret in [taxpayers[0], "Asked", "Confirmed"] { expect not seen.contains(secret) }
  })
}
