// Taxpayers' replies, and the notes that they leave, tested on the real main.
import json
import time
import server/scenarios { power_loss, start }
import ./scenes { next_case, notes_in, reconnect, reply, reply_line, send, sign_in, submit }
import ./scenes { taxpayers, with_server }

with scenarios

// Case 1 has the reference "A".
fn with_one_return(scene: fn()) {
  with_server(() => {
    sign_in(["office", "ann", "bo", "sue"])
    submit("A", taxpayers[0], [:missing_schedule])
    scene()
  })
}

test "a handout has every reply, oldest first, even a repeat and even after a power failure" {
  with_one_return(() => {
    for text in ["Schedule C", "again", "again"] { reply("A", text) }
    power_loss()
    start([])
    reconnect(["ann"])
    expect notes_in(send("ann", "NEXT"))
      == ["reply office Schedule C", "reply office again", "reply office again"]
  })
}

test "a note says who sent it and when, and its text comes back as it was written" {
  with_one_return(() => {
    sent = Clock.now()
    reply("A", "\"Zoë\"\n")
    handout = send("ann", "NEXT")
    at = json.parse(handout.trim_prefix("OK ")).at("notes").item(0).at("at").text()
    expect handout
      == `OK {"case":1,"reference":"A","number":"046454286","reasons":["missing_schedule"],`
        + `"notes":[{"kind":"reply","by":"office","at":"`
        + at
        + `","text":"\"Zoë\"\n"}]}`
    expect time.parse(at) is some(moment)
      and sent - 1ms <= moment <= sent + 100ms
      and at == time.format_ms(moment)
  })
}

test "a reply is refused for a return that's unknown, clean or resolved, and leaves no note" {
  with_one_return(() => {
    submit("clean amendment", taxpayers[0], [], amends: "A")
    submit("clean", taxpayers[1], [])
    expect send("office", reply_line("never submitted", "x")) == "ERR no_return"
    expect send("office", reply_line("clean amendment", "x")) == "ERR settled"
    expect send("office", reply_line("clean", "x")) == "ERR settled"
    for name in ["ann", "sue"] { expect send(name, reply_line("A", "x")) == "ERR forbidden" }

    expect not send("ann", "NEXT").contains("notes")
    expect send("ann", "RESOLVE 1") == "OK"
    expect send("office", reply_line("A", "x")) == "ERR settled"
  })
}

test "an amendment has notes of its own, which outlast its original's" {
  with_one_return(() => {
    submit("B", taxpayers[0], [:missing_schedule], amends: "A")
    reply("B", "about B")
    reply("A", "about A")
    expect notes_in(send("ann", "NEXT")) == ["reply office about A"]
    expect next_case("bo") is none
    expect send("ann", "RESOLVE 1") == "OK"
    expect notes_in(send("bo", "NEXT")) == ["reply office about B"]
  })
}

test "a handout has all of its notes, however they fall into pieces" {
  with_one_return(() => {
    texts = List.filled_by(each(15, 16, 17, 32, 33), n => "{n}")
    _ = send("office", texts.map(text => reply_line("A", text)).join("\n"))
    expect notes_in(send("ann", "NEXT")) == texts.map(text => "reply office {text}")
  })
}
