// These tests run the real main on a simulated network, disk and clock.
import server/scenarios { power_loss, start, write_bytes }
import ./scenes { case_in, reconnect, send, sign_in, submission, submit, token_of, with_server }

with scenarios

const clean_return = `SUBMIT {"reference":"b","number":"046-454-286","total":3,"lines":[1,2]}`

test "a return is received once, even across a power failure" {
  with_server(() => {
    sign_in(["office"])
    flagged = `SUBMIT {"reference":"a","number":"12","total":3,"lines":[1],"required":["C"]}`
    expect send("office", flagged)
      == `OK {"case":1,"reasons":["bad_number","mismatched_totals","missing_schedule"]}`

    power_loss()
    start([])
    reconnect(["office"])
    expect send("office", flagged) == "ERR duplicate"
    expect send("office", clean_return) == `OK {"case":2,"reasons":[]}`
  })
}

test "a line that isn't a command closes the connection, and the lines after it aren't run" {
  with_server(() => {
    sign_in(["office"])
    reply = write_bytes("office", "SUBMIT\nHELLO\nSUBMIT\n", 1s)
    expect reply.bytes() == "ERR bad\nERR unknown\n"
    expect reply.is_closed()
  })
}

test "a malformed timeout leaves the connection open, but a command in lower case closes it" {
  with_server(() => {
    sign_in(["office", "ann", "bo"])
    submit("A", "046454287", [])
    for line in ["NEXT -1", "NEXT 1.5", "NEXT x"] { expect send("ann", line) == "ERR bad" }
    expect case_in(send("ann", "NEXT 0\r")) == 1

    reply = write_bytes("ann", "resolve 1\n", 1s)
    expect reply.bytes() == "ERR unknown\n"
    expect reply.is_closed()
    expect case_in(send("bo", "NEXT 1")) == 1
  })
}

test "a reference and a number may each have 64 bytes, counting the number's hyphens" {
  with_server(() => {
    sign_in(["office"])
    (reference, number) = ("é".repeat(32), "046454286" + "-".repeat(55))
    expect send("office", submission(reference + "x", "046454286", [])) == "ERR bad"
    expect send("office", submission("a", number + "-", [])) == "ERR bad"
    expect send("office", submission(reference, "046454286", [])) == `OK {"case":1,"reasons":[]}`
    expect send("office", submission("b", number, [])) == `OK {"case":2,"reasons":[]}`
  })
}

test "a return that isn't UTF-8 is malformed, and those after it are still received" {
  with_server(() => {
    sign_in(["office"])
    e_acute_in_latin_1: List<u8> = [0xE9]
    lines = concat([
      `SUBMIT {"reference":"Ren`,
      e_acute_in_latin_1,
      `","number":"1","total":0,"lines":[]}`,
      "\n{clean_return}\n",
    ])

    expect write_bytes("office", lines, 1s).bytes() == "ERR bad\nOK \{\"case\":1,\"reasons\":[]}\n"
  })
}

test "nothing runs before a valid token" {
  with_server(() => {
    for first_line in ["LOGIN wrong", "LOGIN ", "LOGIN office", token_of("office"), clean_return] {
      reply = write_bytes(first_line, "{first_line}\n{clean_return}\n", 1s)
      expect reply.bytes() == "ERR denied\n"
      expect reply.is_closed()
    }
  })
}

test "the first line may have 1,024 bytes" {
  with_server(() => {
    for (size, refusal) in [(1024, "ERR denied\n"), (1025, "ERR too_long\n")] {
      reply = write_bytes("{size} bytes", "LOGIN ".pad_end(size, 'x') + "\n", 1s)
      expect reply.bytes() == refusal
      expect reply.is_closed()
    }
  })
}

test "a member may do only what the staff file says" {
  with_server(() => {
    sign_in(["sue"])
    expect send("sue", clean_return) == "ERR forbidden"
  })
}
