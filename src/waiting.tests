// How examiners wait for a return, tested on the real main.
import server/scenarios { checkpoint, close, send_sigterm, set_disk_fault, wait }
import ./scenes { handed_to, next_case, receive, send, sign_in, start_waiting, submit, taxpayers }
import ./scenes { with_server }

with scenarios

test "examiners are served in the order that they began to wait, among those who are cleared" {
  with_server(() => {
    sign_in(["office", "ann", "bo", "cy"])
    start_waiting(["cy", "bo", "ann"])

    submit("a", taxpayers[0], [:missing_schedule])
    expect handed_to("bo") == 1
    submit("b", taxpayers[1], [:mismatched_totals])
    expect handed_to("cy") == 2
    expect receive("ann") == ""
  })
}

test "an examiner who hands a return back can't take it again ahead of one who was waiting" {
  with_server(() => {
    sign_in(["office", "ann", "bo"])
    submit("a", taxpayers[0], [:mismatched_totals])
    expect next_case("ann") == 1
    start_waiting(["bo"])
    expect send("ann", "HANDBACK 1\nNEXT 0") == "OK\nNONE"
    expect handed_to("bo") == 1
  })
}

test "a waiting examiner is served as soon as a hold ends, however it ends" {
  with_server(() => {
    sign_in(["office", "ann", "dee"])
    submit("a", taxpayers[0], [:mismatched_totals])
    submit("a2", taxpayers[0], [:mismatched_totals], amends: "a")
    expect next_case("ann") == 1
    start_waiting(["dee"])

    (line, case) = each(("RESOLVE 1", 2), ("ESCALATE 1", 1), ("HANDBACK 1", 1), ("", 1))
    if line == "" { close("ann") } else { expect send("ann", line) == "OK" }
    expect handed_to("dee") == case
  })
}

test "an examiner who leaves the line takes nothing" {
  with_server(() => {
    sign_in(["office", "ann", "bo"])
    start_waiting(["ann", "bo"])
    close("ann")
    since = checkpoint()
    submit("a", taxpayers[0], [:mismatched_totals])
    expect handed_to("bo") == 1
    expect since.log_lines().count(line => line.contains("handed out")) == 1
  })
}

test "a wait ends at its own time limit, or when the server stops" {
  with_server(() => {
    sign_in(["ann", "bo"])
    start_waiting(["bo"])
    expect send("ann", "NEXT 60") == ""
    wait(57s)
    expect receive("ann") == ""
    wait(2s)
    expect receive("ann") == "NONE"

    wait(1h, jumps: 5)
    expect receive("bo") == ""
    since = checkpoint()
    send_sigterm()
    expect receive("bo") == "NONE"
    expect since.exit_codes() == [0]
  })
}

test "a waiting examiner isn't handed a return that couldn't be saved" {
  with_server(() => {
    sign_in(["office", "ann"])
    start_waiting(["ann"])
    set_disk_fault(each(:full, :error))
    expect send("office", scenes.submission("a", taxpayers[0], [:mismatched_totals])) == "ERR down"
    expect receive("ann") == ""
  })
}

test "a return that's left overnight goes to an examiner who has waited all that time" {
  with_server(() => {
    sign_in(["office", "ann", "bo"])
    submit("a", taxpayers[0], [:mismatched_totals])
    expect next_case("ann") == 1
    start_waiting(["bo"])
    wait(1h, jumps: 2)
    expect send("ann", "NEXT") == "ERR holding"

    wait(12h - 1m, jumps: 5)
    expect receive("bo") == ""
    wait(5m, jumps: 5)
    expect handed_to("bo") == 1
  })
}
