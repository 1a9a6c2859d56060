// How amended returns wait for their originals, tested on the real main.
import server/scenarios { power_loss, start }
import ./scenes { next_case, reconnect, send, sign_in, submission, submit, taxpayers, with_server }

with scenarios

test "an amendment waits until its original is resolved, even across a restart" {
  with_server(() => {
    sign_in(["office", "ann", "cy"])
    submit("original", taxpayers[0], [:missing_schedule])
    submit("amended", taxpayers[0], [:mismatched_totals], amends: "original")
    expect next_case("cy") is none

    power_loss()
    start([])
    reconnect(["ann", "cy"])
    expect next_case("cy") is none
    expect next_case("ann") == 1
    expect send("ann", "RESOLVE 1") == "OK"
    expect send("cy", "NEXT")
      == `OK {"case":2,"reference":"amended","number":"046454286",`
        + `"reasons":["mismatched_totals"],"amends":"original"}`
  })
}

test "an amendment doesn't wait for a clean original, but does for an unresolved one behind it" {
  with_server(() => {
    sign_in(["office", "cy"])
    submit("a", taxpayers[0], [:missing_schedule])
    submit("a2", taxpayers[0], [], amends: "a")
    submit("a3", taxpayers[0], [:mismatched_totals], amends: "a2")
    submit("b", taxpayers[1], [])
    submit("b2", taxpayers[1], [:mismatched_totals], amends: "b")
    expect next_case("cy") == 5
  })
}

test "an amendment can't arrive before its original, or amend itself" {
  with_server(() => {
    sign_in(["office"])
    expect send("office", submission("a2", taxpayers[0], [], amends: each("a", "a2")))
      == "ERR no_original"
  })
}

test "an amendment with a mistyped number is flagged, and is still its taxpayer's" {
  with_server(() => {
    sign_in(["office", "ann", "bo"])
    submit("2025", "046454286", [])
    expect send("office", submission("2025x", "046454287", [], amends: "2025"))
      == `OK {"case":2,"reasons":["bad_number"]}`
    submit("2026", "046454286", [:mismatched_totals])

    expect send("ann", "NEXT")
      == `OK {"case":2,"reference":"2025x","number":"046454287",`
        + `"reasons":["bad_number"],"amends":"2025"}`
    expect next_case("bo") is none
  })
}

test "an amendment counts under its first original's number, but not under one in between" {
  with_server(() => {
    sign_in(["office", "ann", "bo", "fay"])
    submit("A", "046454287", [])
    submit("B", "046454286", [], amends: "A")
    submit("C", "046454288", [], amends: "B")
    submit("D", "046454286", [:missing_schedule])
    submit("E", "046454287", [])
    expect next_case("ann") == 1
    expect send("ann", "RESOLVE 1") == "OK"

    expect ["ann", "bo", "fay"].map(name => next_case(name)) == [some(3), some(4), none]
    expect send("ann", "RESOLVE 3") == "OK"
    expect next_case("fay") == 5
  })
}
