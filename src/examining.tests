// How examiners take returns and finish with them, tested on the real main.
import server/scenarios { checkpoint, close, power_loss, set_disk_fault, start, wait }
import server/scenarios { write_bytes_until }
import ./scenes { next_case, reconnect, send, sign_in, submit, taxpayers, with_server }

with scenarios

test "an examiner gets the oldest return that they're cleared for" {
  with_server(() => {
    sign_in(["office", "ann", "bo", "cy"])
    submit("clean", taxpayers[0], [])
    submit("both", taxpayers[1], [:mismatched_totals, :missing_schedule])
    submit("schedule", taxpayers[2], [:missing_schedule])
    submit("totals", taxpayers[3], [:mismatched_totals])

    expect next_case("cy") == 4
    expect send("ann", "NEXT")
      == `OK {"case":2,"reference":"both","number":"130692544",`
        + `"reasons":["mismatched_totals","missing_schedule"]}`
    expect next_case("bo") == 3
    expect send("ann", "RESOLVE 2") == "OK"
    expect next_case("ann") is none
  })
}

test "an examiner holds one return at a time, and can resolve only that one" {
  with_server(() => {
    sign_in(["office", "ann", "bo"])
    submit("a", taxpayers[0], [:mismatched_totals])
    submit("b", taxpayers[1], [:mismatched_totals])
    expect send("office", "NEXT") == "ERR forbidden"

    expect next_case("ann") == 1
    expect send("ann", "NEXT") == "ERR holding"
    expect send("ann", "RESOLVE 2") == "ERR not_held"
    expect send("bo", "RESOLVE 1") == "ERR not_held"
    expect send("ann", "RESOLVE 1") == "OK"
    expect send("ann", "RESOLVE 1") == "ERR not_held"
  })
}

test "a taxpayer's other filings are passed over while one is held" {
  with_server(() => {
    sign_in(["office", "ann", "bo"])
    submit("2025", "046454286", [:mismatched_totals])
    submit("2026", "046-454-286", [:missing_schedule])
    submit("other", taxpayers[1], [:mismatched_totals])

    expect next_case("ann") == 1
    expect next_case("bo") == 3
    expect send("bo", "RESOLVE 3") == "OK"
    expect next_case("bo") is none
    expect send("ann", "RESOLVE 1") == "OK"
    expect next_case("bo") == 2
  })
}

test "a return that's handed back keeps its place" {
  with_server(() => {
    sign_in(["office", "ann", "bo"])
    submit("a", taxpayers[0], [:mismatched_totals])
    submit("b", taxpayers[1], [:mismatched_totals])
    expect next_case("ann") == 1
    expect send("bo", "HANDBACK 1") == "ERR not_held"
    expect send("ann", "HANDBACK 1") == "OK"
    expect next_case("bo") == 1
  })
}

test "an escalated return goes to a senior examiner, and its amendment goes on waiting" {
  with_server(() => {
    sign_in(["office", "ann", "dee"])
    submit("a", taxpayers[0], [:mismatched_totals])
    submit("a2", taxpayers[0], [:mismatched_totals], amends: "a")
    expect next_case("ann") == 1
    expect send("ann", "ESCALATE 1") == "OK"

    power_loss()
    start([])
    reconnect(["ann", "dee"])
    expect next_case("ann") is none
    expect send("dee", "NEXT")
      == `OK {"case":1,"reference":"a","number":"046454286",`
        + `"reasons":["mismatched_totals"],"escalated":true}`
    expect send("dee", "ESCALATE 1") == "ERR escalated"
    expect send("dee", "RESOLVE 1") == "OK"
    expect next_case("ann") == 2
  })
}

test "a workstation that disconnects gives its return back, whatever state the disk is in" {
  with_server(() => {
    sign_in(["office", "ann", "bo"])
    submit("a", taxpayers[0], [:mismatched_totals])
    expect next_case("ann") == 1
    wait(3h)
    expect next_case("bo") is none

    since = checkpoint()
    set_disk_fault(each(:ok, :full, :error))
    _ = send("office", scenes.submission("b", taxpayers[1], []))
    close("ann")
    wait(1s)
    set_disk_fault(:ok)
    wait(1m)
    expect next_case("bo") == 1
    expect since.was_logged("returned on disconnect")
  })
}

test "`ERR down` closes an examiner's connection, though the disk is still failing" {
  with_server(() => {
    sign_in(["office", "ann"])
    submit("a", taxpayers[0], [:mismatched_totals])
    expect next_case("ann") == 1

    set_disk_fault(:error)
    reply = write_bytes_until("ann", "RESOLVE 1\n", 5s, reply => reply.is_closed())
    expect reply.bytes() == "ERR down\n"
    expect reply.is_closed()
  })
}

test "after a power failure, a held return is back in the queue and a resolved one isn't" {
  with_server(() => {
    sign_in(["office", "ann", "bo"])
    submit("a", taxpayers[0], [:mismatched_totals])
    submit("b", taxpayers[1], [:mismatched_totals])
    expect next_case("ann") == 1
    expect next_case("bo") == 2
    expect send("ann", "RESOLVE 1") == "OK"

    power_loss()
    start([])
    reconnect(["ann", "bo"])
    expect next_case("ann") == 2
    expect next_case("bo") is none
  })
}
