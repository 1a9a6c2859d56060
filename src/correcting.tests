// Returns whose number an examiner puts right, tested on the real main.
import server/scenarios { checkpoint, kill, start }
import ./scenes { case_in, correct, correct_line, events_in, handed_to, next_case, notes_in }
import ./scenes { receive, reconnect, reply, send, sign_in, start_waiting, submit, suspend }
import ./scenes { with_a_held, with_server }

with scenarios

const wrong = "046454287"
const right = "046454286"
const another = "130692544"

const a_as_filed = `OK {"case":1,"reference":"A","number":"046454287","reasons":["bad_number"]}`
const a_corrected = `OK {"case":1,"reference":"A","number":"046454287","corrected":"046454286","reasons":["bad_number"]}`

test "a correction keeps the hold, and is logged without either number" {
  with_server(() => {
    sign_in(["office", "ann"])
    since = checkpoint()
    submit("A", wrong, [])
    expect send("ann", "NEXT") == a_as_filed
    expect send("ann", `CORRECT {"case":1,"number":"046-454-286"}`) == "OK"
    expect send("ann", "NEXT 0") == "ERR holding"
    expect send("ann", "RESOLVE 1") == "OK"

    expect events_in(since.log_lines())
      == ["1 flagged office", "1 handed out ann", "1 corrected ann", "1 resolved ann"]
    for number in [wrong, right, "046-454-286"] { expect since.places_reached(number) == [] }
  })
}

test "a correction that's repeated is accepted, and logged again" {
  with_server(() => {
    sign_in(["office", "ann"])
    since = checkpoint()
    submit("A", wrong, [])
    expect next_case("ann") == 1
    for _ in 0..2 { correct("ann", 1, right) }
    expect send("ann", "RESOLVE 1") == "OK"

    expect events_in(since.log_lines()) == [
      "1 flagged office",
      "1 handed out ann",
      "1 corrected ann",
      "1 corrected ann",
      "1 resolved ann",
    ]
  })
}

test "a corrected return keeps its reasons, and the senior who takes it sees both numbers" {
  with_a_held(wrong, [], () => {
    correct("ann", 1, each(right, " 046-454 286"))
    expect send("ann", "ESCALATE 1") == "OK"
    expect send("sue", "BACKLOG").starts_with(
      `OK {"all":{"unresolved":1,"held":0,"escalated":1,"suspended":0},`
        + `"bad_number":{"unresolved":1,"held":0,"escalated":1,"suspended":0},`
    )
    expect send("fay", "NEXT")
      == `OK {"case":1,"reference":"A","number":"046454287","corrected":"046454286",`
        + `"reasons":["bad_number"],"escalated":true}`
  })
}

test "only the latest correction counts, even if the server is killed at once" {
  with_a_held(wrong, [], () => {
    correct("ann", 1, another)
    correct("ann", 1, right)
    kill()
    start([])
    reconnect(["ann"])
    expect send("ann", "NEXT") == a_corrected
  })
}

test "correcting a blank number frees the next blank return for whoever is waiting" {
  with_a_held("", [], () => {
    submit("B", "", [])
    start_waiting(["bo"])
    correct("ann", 1, right)
    expect receive("bo") == `OK {"case":2,"reference":"B","number":"","reasons":["bad_number"]}`
    expect send("ann", "RESOLVE 1") == "OK"
    expect send("bo", "RESOLVE 2") == "OK"
  })
}

test "a correction that's refused changes nothing, and the refusals come in order" {
  with_a_held(wrong, [], () => {
    submit("B", another, [:missing_schedule])
    expect next_case("bo") == 2
    since = checkpoint()
    for line in [correct_line(1, "046454288"), correct_line(1, ""), `CORRECT {"case":1}`] {
      for name in ["ann", "bo"] { expect send(name, line) == "ERR bad" }
    }

    expect send("bo", correct_line(1, right)) == "ERR not_held"
    expect send("ann", correct_line(2, right)) == "ERR not_held"
    expect send("bo", correct_line(2, right)) == "ERR not_flagged"
    for name in ["office", "sue"] { expect send(name, correct_line(1, right)) == "ERR forbidden" }
    expect send("second", "LOGIN {scenes.token_of("ann")}\n{correct_line(1, right)}")
      == "OK\nERR not_held"
    expect events_in(since.log_lines()) == []
    expect send("ann", "HANDBACK 1") == "OK"
    expect send("ann", "NEXT") == a_as_filed
  })
}

test "an unread reply doesn't stop a correction, and stays unread" {
  with_a_held(wrong, [], () => {
    reply("A", "late")
    correct("ann", 1, right)
    expect send("ann", "RESOLVE 1") == "ERR unread"
    expect notes_in(send("ann", "NOTES 1")) == ["reply office late"]
    suspend("ann", 1, 1, "asked")
    handout = send("ann", "NEXT 5", patience: 6s)
    expect handout.starts_with(a_corrected.trim_suffix("}") + `,"notes":[`)
    expect notes_in(handout) == ["reply office late", "suspended ann asked"]
  })
}

test "an amendment goes on waiting for its corrected original, and isn't corrected with it" {
  with_a_held(wrong, [], () => {
    submit("B", wrong, [], amends: "A")
    correct("ann", 1, right)
    expect next_case("bo") is none
    expect send("ann", "RESOLVE 1") == "OK"
    expect send("bo", "NEXT 0")
      == `OK {"case":2,"reference":"B","number":"046454287","reasons":["bad_number"],"amends":"A"}`
  })
}

// ## Whose return it is

test "a corrected return holds up its taxpayer's others, until it's corrected again" {
  with_a_held(wrong, [], () => {
    arrives_first = each(false, true)
    if arrives_first { submit("B", right, [:missing_schedule]) }
    correct("ann", 1, right)
    if not arrives_first { submit("B", right, [:missing_schedule]) }
    start_waiting(["bo"])
    correct("ann", 1, right)
    expect receive("bo") == ""
    correct("ann", 1, another)
    expect handed_to("bo") == 2
  })
}

test "a corrected return waits for its taxpayer, and not for the number that it was filed with" {
  with_a_held(wrong, [], () => {
    submit("B", right, [:missing_schedule])
    submit("C", wrong, [])
    correct("ann", 1, right)
    suspend("ann", 1, 3600, "asked")
    expect next_case("bo") == 2
    expect next_case("fay") == 3
    reply("A", "answered")
    start_waiting(["ann"])
    expect send("bo", "RESOLVE 2") == "OK"
    expect handed_to("ann") == 1
  })
}

test "a return can't be corrected to a number while another examiner holds that taxpayer" {
  with_a_held(wrong, [], () => {
    match each("as filed", "as corrected", "as its original's") {
      "as filed" => submit("B", right, [:missing_schedule])
      "as corrected" => submit("B", "", [])
      else => {
        submit("clean", right, [])
        submit("B", another, [:missing_schedule], amends: "clean")
      }
    }

    handout = send("bo", "NEXT 0")
    held = case_in(handout) else panic("B is eligible")
    if handout.contains("bad_number") { correct("bo", held, right) }
    submit("C", wrong, [])
    start_waiting(["fay"])

    expect send("ann", correct_line(1, right)) == "ERR taxpayer_held"
    expect receive("fay") == ""
    expect send("ann", "HANDBACK 1") == "OK"
    expect receive("fay") == a_as_filed
    expect send("bo", "RESOLVE {held}") == "OK"
    correct("fay", 1, right)
  })
}

test "a corrected amendment still counts under its first original's number" {
  with_server(() => {
    sign_in(["office", "ann", "bo"])
    submit("clean", right, [])
    submit("amended", wrong, [], amends: "clean")
    submit("B", right, [:missing_schedule])
    submit("C", wrong, [])
    expect next_case("ann") == 2
    correct("ann", 2, each(right, another))
    expect next_case("bo") == 4
  })
}

// ## Amendments of a corrected return

// A and its amendment B have that number. Ann has corrected and resolved A, and holds B.
fn with_its_amendment_held(number: Str, number_of_c: Str, scene: fn()) {
  with_a_held(number, [], () => {
    submit("B", number, [], amends: "A")
    submit("C", number_of_c, [:missing_schedule])
    correct("ann", 1, right)
    expect send("ann", "RESOLVE 1") == "OK"
    expect send("ann", "NEXT 0")
      == `OK {"case":2,"reference":"B","number":"`
        + number
        + `","reasons":["bad_number"],"amends":"A"}`
    scene()
  })
}

test "an amendment holds up the taxpayer that its original was corrected to" {
  with_its_amendment_held(wrong, right, () => {
    expect next_case("bo") is none
    expect send("ann", "RESOLVE 2") == "OK"
    expect next_case("bo") == 3
  })
}

test "a later amendment counts under its original's latest correction, even after a restart" {
  with_a_held(wrong, [], () => {
    correct("ann", 1, another)
    correct("ann", 1, right)
    expect send("ann", "RESOLVE 1") == "OK"
    kill()
    start([])
    reconnect(["office", "ann", "bo", "fay"])
    submit("B", right, [:missing_schedule])
    submit("C", wrong, [], amends: "A")
    submit("D", another, [:missing_schedule])
    expect ["ann", "bo", "fay"].map(name => next_case(name)) == [some(2), some(4), none]
    expect send("ann", "RESOLVE 2") == "OK"
    expect next_case("fay") == 3
  })
}

test "a blank amendment holds up the blank returns until it's corrected too" {
  with_its_amendment_held("", "", () => {
    start_waiting(["bo"])
    correct("ann", 2, right)
    expect handed_to("bo") == 3
  })
}

test "a return can't be corrected to the number that a held amendment's original was" {
  with_its_amendment_held(wrong, "", () => {
    expect next_case("bo") == 3
    expect send("bo", correct_line(3, right)) == "ERR taxpayer_held"
    expect send("ann", "RESOLVE 2") == "OK"
    correct("bo", 3, right)
  })
}

test "an amendment doesn't count under its corrected original's number as filed" {
  with_a_held(wrong, [], () => {
    correct("ann", 1, right)
    expect send("ann", "RESOLVE 1") == "OK"
    submit("B", each(wrong, ""), [], amends: "A")
    submit("C", wrong, [])
    submit("D", right, [:missing_schedule])
    expect next_case("ann") == 2
    correct("ann", 2, another)
    expect next_case("bo") == 3
    expect next_case("fay") is none
  })
}
