// Each way that the desk ends a connection, tested on the real main.
import server/scenarios { set_disk_fault, wait, write_bytes_until }
import ./scenes { next_case, send, sign_in, submission, submit, taxpayers, with_server }

with scenarios

// Returns what to send, and the desk's last reply.
fn any_ending() -> (Text, Text) {
  each<(Text, Text)>(
    ("HELLO\n", "ERR unknown\n"),
    ("BACKLOG NOW\nHELLO\n", "ERR bad\nERR unknown\n"),
    ("x".repeat(70_000), "ERR too_long\n"),
    ("BACKLOG NOW\n" + "x".repeat(70_000), "ERR bad\nERR too_long\n"),
    ("RESO", ""),  // The rest of the line never comes.
  )
}

test "whoever is turned away is told at once and just once, whatever state the disk is in" {
  with_server(() => {
    sign_in(["office", "ann", "bo", "cy", "sue"])
    submit("a", taxpayers[0], [:mismatched_totals])
    name = each("ann", "bo", "sue")
    if name == "ann" { expect next_case("ann") == 1 }

    set_disk_fault(each(:ok, :full, :error, :slow(4s)))
    _ = send("office", submission("b", taxpayers[1], []))
    (sent, last_reply) = any_ending()
    patience = if last_reply == "" { 65s } else { 1s }
    reply = write_bytes_until(name, sent, patience, reply => reply.is_closed())
    expect reply.bytes() == last_reply
    expect reply.is_closed()

    set_disk_fault(:ok)
    wait(2m, jumps: 10)
    expect next_case("cy") == 1
  })
}

test "whichever change the disk fails, the connection that asked for it is closed" {
  with_server(() => {
    sign_in(["office", "ann", "bo"])
    submit("a", taxpayers[0], [:mismatched_totals])
    submit("b", taxpayers[1], [:mismatched_totals])
    expect next_case("ann") == 1

    set_disk_fault(:error)
    expect send("office", submission("lost", taxpayers[2], [])) == "ERR down"
    scenes.reconnect(["office"])
    (name, line) = each<(Text, Text)>(
      ("office", submission("c", taxpayers[2], [])),
      ("ann", "RESOLVE 1"),
      ("ann", "ESCALATE 1"),
      ("ann", "HANDBACK 1"),
      ("bo", "NEXT"),
    )
    reply = write_bytes_until(name, "{line}\n", 1s, reply => reply.is_closed())
    expect reply.bytes() == "ERR down\n"
    expect reply.is_closed()
  })
}
