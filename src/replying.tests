// Taxpayers' replies, and the notes that they leave, tested on the real main.
import json
import time
import server/scenarios { power_loss, set_disk_fault, start, wait }
import ./scenes { next_case, notes_in, reconnect, reply, reply_line, send, sign_in, submit }
import ./scenes { receive, taxpayers, with_server }

with scenarios

// Case 1 has the reference "A".
fn with_one_return(scene: fn()) {
  with_server(() => {
    sign_in(["office", "ann", "bo", "sue"])
    submit("A", taxpayers[0], [:missing_schedule])
    scene()
  })
}

test "a handout has every reply, oldest first, even a repeat and even after a power failure" {
  with_one_return(() => {
    for text in ["Schedule C", "again", "again"] { reply("A", text) }
    power_loss()
    start([])
    reconnect(["ann"])
    expect notes_in(send("ann", "NEXT"))
      == ["reply office Schedule C", "reply office again", "reply office again"]
  })
}

test "a note says who sent it and when, and its text comes back as it was written" {
  with_one_return(() => {
    sent = Clock.now()
    reply("A", "\"Zoë\"\n")
    handout = send("ann", "NEXT")
    at = json.parse(handout.trim_prefix("OK ")).at("notes").item(0).at("at").text()
    expect handout
      == `OK {"case":1,"reference":"A","number":"046454286","reasons":["missing_schedule"],`
        + `"notes":[{"kind":"reply","by":"office","at":"`
        + at
        + `","text":"\"Zoë\"\n"}]}`
    expect time.parse(at) is some(moment)
      and sent - 1ms <= moment <= sent + 100ms
      and at == time.format_ms(moment)
  })
}

test "a reply is refused for a return that's unknown, clean or resolved, and leaves no note" {
  with_one_return(() => {
    submit("clean amendment", taxpayers[0], [], amends: "A")
    submit("clean", taxpayers[1], [])
    expect send("office", reply_line("never submitted", "x")) == "ERR no_return"
    expect send("office", reply_line("clean amendment", "x")) == "ERR settled"
    expect send("office", reply_line("clean", "x")) == "ERR settled"
    for name in ["ann", "sue"] { expect send(name, reply_line("A", "x")) == "ERR forbidden" }

    expect not send("ann", "NEXT").contains("notes")
    expect send("ann", "RESOLVE 1") == "OK"
    expect send("office", reply_line("A", "x")) == "ERR settled"
  })
}

test "an amendment has notes of its own, which outlast its original's" {
  with_one_return(() => {
    submit("B", taxpayers[0], [:missing_schedule], amends: "A")
    reply("B", "about B")
    reply("A", "about A")
    expect notes_in(send("ann", "NEXT")) == ["reply office about A"]
    expect next_case("bo") is none
    expect send("ann", "RESOLVE 1") == "OK"
    expect notes_in(send("bo", "NEXT")) == ["reply office about B"]
  })
}

test "a handout has all of its notes, however they fall into pieces" {
  with_one_return(() => {
    texts = List.filled_by(each(15, 16, 17, 32, 33), n => "{n}")
    _ = send("office", texts.map(text => reply_line("A", text)).join("\n"))
    expect notes_in(send("ann", "NEXT")) == texts.map(text => "reply office {text}")
  })
}

// ## Replies that arrive during a hold

test "a holder can't resolve a return until they've been shown each reply" {
  with_one_return(() => {
    expect next_case("ann") == 1
    expect send("ann", "NOTES 1") == `OK {"notes":[]}`
    reply("A", "first")
    expect send("ann", "RESOLVE 1") == "ERR unread"
    expect notes_in(send("ann", "NOTES 1")) == ["reply office first"]

    reply("A", "second")
    expect send("ann", "RESOLVE 1") == "ERR unread"
    expect notes_in(send("ann", "NOTES 1")) == ["reply office first", "reply office second"]
    expect send("ann", "RESOLVE 1") == "OK"
    expect send("office", reply_line("A", "third")) == "ERR settled"
  })
}

test "only the holder's own connection is shown a return's notes" {
  with_one_return(() => {
    submit("B", taxpayers[1], [:missing_schedule])
    reply("A", "private")
    expect send("ann", "NOTES 1") == "ERR not_held"
    expect next_case("ann") == 1
    expect send("second", "LOGIN {scenes.token_of("ann")}\nNOTES 1") == "OK\nERR not_held"
    expect next_case("bo") == 2
    expect send("bo", "NOTES 1\nRESOLVE 1") == "ERR not_held\nERR not_held"
    for name in ["office", "sue"] { expect send(name, "NOTES 1") == "ERR forbidden" }
    expect send("ann", "NOTES\nNOTES x\nHANDBACK 1\nNOTES 1")
      == "ERR bad\nERR bad\nOK\nERR not_held"
  })
}

test "a return with an unread reply can be given up, and its next holder is shown the reply" {
  with_server(() => {
    sign_in(["office", "ann", "dee"])
    submit("A", taxpayers[0], [:mismatched_totals])
    expect next_case("ann") == 1
    reply("A", "late")
    line = each("ESCALATE 1", "HANDBACK 1", "")
    if line == "" { reconnect(["ann"]) } else { expect send("ann", line) == "OK" }
    expect notes_in(send("dee", "NEXT")) == ["reply office late"]
    expect send("dee", "RESOLVE 1") == "OK"
  })
}

test "the notes that an examiner read for one return don't count for their next" {
  with_one_return(() => {
    submit("B", taxpayers[1], [:missing_schedule])
    reply("A", "read")
    expect next_case("ann") == 1
    expect send("ann", "RESOLVE 1") == "OK"
    expect next_case("ann") == 2
    reply("B", "unread")
    expect send("ann", "RESOLVE 2") == "ERR unread"
  })
}

test "a reply that's still being saved stops a resolution, though NOTES didn't have it" {
  with_one_return(() => {
    expect next_case("ann") == 1
    set_disk_fault(:slow(10s))
    expect send("office", reply_line("A", "slow")) == ""
    expect send("ann", "NOTES 1") == `OK {"notes":[]}`
    early = send("ann", "RESOLVE 1")
    wait(10s)
    expect early + receive("ann") == "ERR unread"
    expect receive("office") == "OK"
  })
}
