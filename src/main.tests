// These tests run the real main on a simulated network, disk and clock.
import server/scenarios { power_loss, start, write_bytes }
import ./scenes { reconnect, send, sign_in, token_of, with_server }

with scenarios

const clean_return = `SUBMIT {"reference":"b","number":"046-454-286","total":3,"lines":[1,2]}`

test "a return is received once, even across a power failure" {
  with_server(() => {
    sign_in(["office"])
    flagged = `SUBMIT {"reference":"a","number":"12","total":3,"lines":[1],"required":["C"]}`
    expect send("office", flagged)
      == `OK {"case":1,"reasons":["bad_number","mismatched_totals","missing_schedule"]}`

    power_loss()
    start([])
    reconnect(["office"])
    expect send("office", flagged) == "ERR duplicate"
    expect send("office", clean_return) == `OK {"case":2,"reasons":[]}`
  })
}

test "a line that isn't a command closes the connection, and the lines after it aren't run" {
  with_server(() => {
    sign_in(["office"])
    reply = write_bytes("office", "SUBMIT\nHELLO\nSUBMIT\n", 1s)
    expect reply.bytes() == "ERR bad\nERR unknown\n"
    expect reply.is_closed()
  })
}

test "a return that isn't UTF-8 is malformed, and those after it are still received" {
  with_server(() => {
    sign_in(["office"])
    e_acute_in_latin_1: List<u8> = [0xE9]
    lines = concat([
      `SUBMIT {"reference":"Ren`,
      e_acute_in_latin_1,
      `","number":"1","total":0,"lines":[]}`,
      "\n{clean_return}\n",
    ])

    expect write_bytes("office", lines, 1s).bytes() == "ERR bad\nOK \{\"case\":1,\"reasons\":[]}\n"
  })
}

test "nothing runs before a valid token" {
  with_server(() => {
    for first_line in ["LOGIN wrong", "LOGIN ", "LOGIN office", token_of("office"), clean_return] {
      reply = write_bytes(first_line, "{first_line}\n{clean_return}\n", 1s)
      expect reply.bytes() == "ERR denied\n"
      expect reply.is_closed()
    }
  })
}

test "a member may do only what the staff file says" {
  with_server(() => {
    sign_in(["sue"])
    expect send("sue", clean_return) == "ERR forbidden"
  })
}
