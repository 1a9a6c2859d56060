// The log as a record of what happened, tested on the real main while changes are saved together.
import json
import sim
import server/scenarios { checkpoint, set_disk_fault, wait }
import ./model { Model }
import ./scenes { case_in, correct_line, receive, send, sign_in, submission, taxpayers }
import ./scenes { with_server }

with scenarios

const examiners: List<Text> = ["ann", "bo", "cy", "dee", "eli"]

// Returns the reply, if it comes before the disk has done anything.
fn send_now(connection: Str, line: Str) -> Text { send(connection, line, patience: 1ms) }

// The log doesn't say what a case was corrected to, so each has just one right number.
fn right_number(case: Int) -> Text { taxpayers[case % 2] }

// The office submits a return, and while that's being saved each examiner asks for one, or corrects
// or finishes with theirs. Returns the events that their replies tell of, each as "case event by".
fn play_round(edit model: Model, edit held: Map<Text, Int>) -> List<Text> {
  case = model.returns.size + 1
  drawn = model.receive_any()
  amends: Text? = drawn.amends.map(original => "case {original + 1}")
  _ = send_now("office", submission("case {case}", drawn.number, drawn.faults, amends))
  var told: List<Text> = [
    "{case} {if drawn.faults.is_empty() { "passed validation" } else { "flagged" }} office",
  ]

  first = Sim.below(examiners.size)
  names = examiners[first..] + examiners[..first]
  var early = Map<Text, Text>(), events = Map<Text, Text>()
  for name in names {
    if held.get(name) is some(own) {
      (line, event) = sim.one_of([
        ("RESOLVE {own}", "resolved"),
        ("HANDBACK {own}", "handed back"),
        ("ESCALATE {own}", "escalated"),
        (correct_line(own, right_number(own)), "corrected"),
      ])
      events[name] = event
      early[name] = send_now(name, line)
    } else {
      early[name] = send_now(name, "NEXT 0")
    }
  }

  wait(5s)
  expect receive("office").starts_with("OK ")
  for name in names {
    reply = early[name] + receive(name)
    if held.get(name) is some(own) {
      is_correction = events[name] == "corrected"
      if is_correction and ["ERR not_flagged", "ERR taxpayer_held"].has(reply) { continue }
      if reply == "ERR escalated" { continue }
      expect reply == "OK"
      told.push("{own} {events[name]} {name}")
      if not is_correction { held.swap_remove(name) }
    } else if case_in(reply) is some(handed) {
      told.push("{handed} handed out {name}")
      held[name] = handed
    }
  }

  told
}

// Reads the log from the top, as an auditor would. Each event has to be one that the rules allow
// after those above it. Returns the events, each as "case event by".
fn audit(log_lines: [Text], submitted: Model) -> List<Text> {
  var model = Model {}, events = List<Text>()
  for line in log_lines.filter(line => line.contains(`"case":`)) {
    entry = json.parse(line)
    (case, event, by) = (entry.at("case").int(), entry.at("msg").text(), entry.at("by").text())
    events.push("{case} {event} {by}")
    if event == "flagged" or event == "passed validation" {
      expect case == model.returns.size + 1
      model.returns.push(submitted.returns[case - 1])
      continue
    }

    seat = examiners.find(by) else panic("{by} isn't an examiner")
    expect case <= model.returns.size
    if event == "handed out" {
      expect model.is_eligible(case - 1)
      model.returns[case - 1].holder = seat
    } else if event == "corrected" {
      expect model.held_by(seat) == case - 1
      model.returns[case - 1].holder = none
      model.returns[case - 1].corrected = right_number(case)
      expect model.is_eligible(case - 1)  // So nobody else holds that taxpayer.
      model.returns[case - 1].holder = seat
    } else {
      expect model.held_by(seat) == case - 1
      model.returns[case - 1].holder = none
      model.returns[case - 1].is_resolved = event == "resolved"
    }
  }

  events
}

test "the log has each event once, in an order that the rules allow, however changes overlap" {
  set_time_limit(120s)
  with_server(() => {
    sign_in(["office"] + examiners)
    since = checkpoint()
    set_disk_fault(:slow(1s))
    simulate(only: [], () => {
      var model = Model {}, held = Map<Text, Int>(), told = List<Text>()
      for _ in 0..6 { told.append(play_round(edit model, edit held)) }
      expect audit(since.log_lines(), model).sorted() == told.sorted()
    })
  })
}
