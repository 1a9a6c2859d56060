// These tests run the real main on a simulated network, disk and clock.
import server/scenarios { power_loss, start, write_bytes }

with scenarios

fn with_server(scenario: fn()) {
  scenarios.run(main, settings: ["--listen", "127.0.0.1:8090"], scenario)
}

// Sends a line on the named connection, which stays open. Returns the reply, which is empty if
// there wasn't one.
fn send(connection: Str, line: Str) -> Text {
  write_bytes(connection, "{line}\n", 2s).bytes().utf8_lossy().trim_end()
}

test "a return is received once, even across a power failure" {
  with_server(() => {
    flagged = `SUBMIT {"reference":"a","number":"12","total":3,"lines":[1],"required":["C"]}`
    expect send("office", flagged)
      == `OK {"case":1,"reasons":["bad_number","mismatched_totals","missing_schedule"]}`
    power_loss()
    start([])
    expect send("again", flagged) == "ERR duplicate"

    clean = `SUBMIT {"reference":"b","number":"046-454-286","total":3,"lines":[1,2]}`
    expect send("again", clean) == `OK {"case":2,"reasons":[]}`
  })
}

test "a line that isn't a command closes the connection, and the lines after it aren't run" {
  with_server(() => {
    reply = write_bytes("office", "SUBMIT\nHELLO\nSUBMIT\n", 1s)
    expect reply.bytes() == "ERR bad\nERR unknown\n"
    expect reply.is_closed()
  })
}
