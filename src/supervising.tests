// What the backlog and the log show, tested on the real main.
import server/scenarios { checkpoint, close, send_sigterm, set_disk_fault, wait }
import ./scenes { next_case, send, sign_in, start_waiting, submission, submit, taxpayers }
import ./scenes { events_in, with_server }

with scenarios

test "a supervisor sees the backlog by reason" {
  with_server(() => {
    sign_in(["office", "ann", "bo", "sue"])
    submit("resolved", taxpayers[0], [:mismatched_totals])
    submit("escalated", taxpayers[1], [:mismatched_totals, :missing_schedule])
    submit("held", "046454287", [:mismatched_totals])
    submit("waiting", taxpayers[2], [:mismatched_totals])
    submit("clean", taxpayers[3], [])
    expect send("ann", "NEXT\nRESOLVE 1\nNEXT\nESCALATE 2\nNEXT").contains(`"case":3`)

    expect send("sue", "BACKLOG")
      == `OK {"all":{"unresolved":3,"held":1,"escalated":1,"suspended":0},`
        + `"bad_number":{"unresolved":1,"held":1,"escalated":0,"suspended":0},`
        + `"mismatched_totals":{"unresolved":3,"held":1,"escalated":1,"suspended":0},`
        + `"missing_schedule":{"unresolved":1,"held":0,"escalated":1,"suspended":0}}`
    expect send(each("office", "bo"), "BACKLOG") == "ERR forbidden"
    expect send("sue", "NEXT") == "ERR forbidden"
  })
}

test "each handout, resolution and return to the queue is logged" {
  with_server(() => {
    sign_in(["office", "ann", "bo", "dee"])
    since = checkpoint()
    submit("a", taxpayers[0], [:mismatched_totals])
    submit("b", taxpayers[1], [:mismatched_totals])
    expect next_case("bo") == 1
    close("bo")
    wait(100ms)
    _ = send("ann", "NEXT\nHANDBACK 1\nNEXT\nRESOLVE 2\nESCALATE 1")
    _ = send("dee", "NEXT\nRESOLVE 1\nNEXT")
    send_sigterm()

    expect events_in(since.log_lines()) == [
      "1 flagged office",
      "2 flagged office",
      "1 handed out bo",
      "1 returned on disconnect bo",
      "1 handed out ann",
      "1 handed back ann",
      "1 handed out ann",
      "1 escalated ann",
      "1 handed out dee",
      "1 resolved dee",
      "2 handed out dee",
      "2 returned on disconnect dee",
    ]
  })
}

test "a handout is logged after the handback that freed it, though they're saved together" {
  with_server(() => {
    sign_in(["office", "ann", "bo", "cy"])
    submit("a", taxpayers[0], [:mismatched_totals])
    submit("b", taxpayers[1], [:mismatched_totals])
    expect next_case("ann") == 1

    // Cy takes case 2, so Bo's own change finds nothing. Ann's then serves him.
    since = checkpoint()
    set_disk_fault(:slow(10s))
    expect send("office", submission("clean", taxpayers[2], [])) == ""
    start_waiting(["cy", "bo"])
    expect send("ann", "HANDBACK 1") == ""
    wait(10s)

    expect events_in(since.log_lines()).filter(event => event.starts_with("1 "))
      == ["1 handed back ann", "1 handed out bo"]
  })
}

test "a number reaches its examiner and never the log, even from a reference or a bad request" {
  with_server(() => {
    sign_in(["office", "ann", "sue"])
    since = checkpoint()
    number = each("046454286", "046454287")
    submit("{number}-2026", number, [:mismatched_totals])
    expect send("ann", "NEXT").contains(number)
    expect not send("sue", "BACKLOG").contains(number)
    expect send("ann", "ESCALATE {number}") == "ERR not_held"
    expect send("ann", "ESCALATE 1") == "OK"
    expect send("office", submission("{number}-2026", number, [])) == "ERR duplicate"
    expect send("office", "SUBMIT \{\"{number}\":1}") == "ERR bad"
    expect send("stranger", "LOGIN {number}") == "ERR denied"
    expect send("sue", number) == "ERR unknown"
    set_disk_fault(:error)
    expect send("office", submission(number, number, [])) == "ERR down"
    wait(10s)

    expect since.places_reached("escalated") == [:log]
    expect since.places_reached(number) == []
  })
}
