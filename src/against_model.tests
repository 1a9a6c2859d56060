// Any examiners take any steps with any returns, on the real main and in the slow model at once.
import json
import sim
import server/scenarios { move_clock, wait }
import ./model { Model, ModelExaminer }
import ./reasons { Reason }
import ./scenes { case_in, correct_line, notes_in, receive, reconnect, reply_line, send, sign_in }
import ./scenes { submit, suspend, suspend_line, with_server }

with scenarios

// An examiner's seat in the model is their place in this list.
const names: List<Text> = ["ann", "bo", "cy", "dee", "eli"]

fn model_examiner(seat: Int) -> ModelExaminer {
  match names[seat] {
    "cy" => ModelExaminer { seat, cleared_for: [:mismatched_totals] }
    "dee" => ModelExaminer { seat, cleared_for: [:mismatched_totals], is_senior: true }
    "eli" => ModelExaminer { seat, cleared_for: [:missing_schedule] }
    else => ModelExaminer { seat, cleared_for: Reason.all }
  }
}

fn submit_any(edit model: Model) {
  reference = "return {model.returns.size}"
  drawn = model.receive_any()
  amends: Text? = drawn.amends.map(original => "return {original}")
  submit(reference, drawn.number, drawn.faults, amends)
}

fn expect_handout(handout: Str, model: Model, at: Int) {
  expect case_in(handout) == at + 1 and notes_in(handout) == model.returns[at].notes
  fields = json.parse(handout.trim_prefix("OK "))
  expect fields.at("number").text() == model.returns[at].number
  expect fields.at("corrected").opt_text() == model.returns[at].corrected
}

fn ask_with_or_without_waiting(edit model: Model, seat: Int) {
  waits = Sim.below(4) > 0
  reply = send(names[seat], if waits { "NEXT" } else { "NEXT 0" })
  model.waiting.push(model_examiner(seat))
  model.serve()
  if model.held_by(seat) is some(at) {
    expect_handout(reply, model, at)
  } else {
    expect reply == if waits { "" } else { "NONE" }
    if not waits { model.waiting.retain(examiner => examiner.seat != seat) }
  }
}

fn read_any_reply(edit model: Model, seat: Int, at: Int) {
  if not model.returns[at].has_unread_reply { return }
  line = if Sim.below(2) == 0 { "RESOLVE {at + 1}" } else { suspend_line(at + 1, 60, "refused") }
  expect send(names[seat], line) == "ERR unread"
  expect notes_in(send(names[seat], "NOTES {at + 1}")) == model.returns[at].notes
  model.returns[at].has_unread_reply = false
}

fn reply_or_pass_time(edit model: Model) {
  if model.returns.is_empty() or Sim.below(3) == 0 {
    model.pass_an_hour()
    move_clock(1h)
    return wait(1s)
  }

  at = Sim.below(model.returns.size)
  text = "after {model.returns[at].notes.size}"
  expected = if model.reply(at, "reply office {text}") { "OK" } else { "ERR settled" }
  expect send("office", reply_line("return {at}", text)) == expected
}

// A suspension is half an hour short, since the steps themselves take some minutes.
fn suspend_for_any_time(edit model: Model, seat: Int, at: Int) {
  hours = 1 + Sim.below(2)
  suspend(names[seat], at + 1, hours * 3600 - 1800, "for {hours}")
  model.suspend(at, hours, "suspended {names[seat]} for {hours}")
}

fn correct_to_any_number(edit model: Model, seat: Int, at: Int) {
  (number, refusal) = model.correct_to_any(at)
  expect send(names[seat], correct_line(at + 1, number))
    == if refusal is some(word) { "ERR {word}" } else { "OK" }
}

fn end_hold_in_any_way(edit model: Model, seat: Int, at: Int) {
  way = Sim.below(6)
  if way > 2 or (way == 2 and model.returns[at].is_escalated) {
    read_any_reply(edit model, seat, at)
  }

  if way > 3 { return suspend_for_any_time(edit model, seat, at) }

  edit held = model.returns[at]
  held.holder = none
  match way {
    0 => reconnect([names[seat]])
    1 => expect send(names[seat], "HANDBACK {at + 1}") == "OK"
    2 if not held.is_escalated => {
      expect send(names[seat], "ESCALATE {at + 1}") == "OK"
      held.is_escalated = true
    }
    else => {
      expect send(names[seat], "RESOLVE {at + 1}") == "OK"
      held.is_resolved = true
    }
  }
}

fn take_any_step(edit model: Model) {
  seat = Sim.below(names.size)
  if Sim.below(4) == 0 {
    submit_any(edit model)
  } else if Sim.below(4) == 0 {
    reply_or_pass_time(edit model)
  } else if model.held_by(seat) is some(at) {
    corrects = Sim.below(if model.returns[at].faults.has(:bad_number) { 2 } else { 8 }) == 0
    if corrects {
      correct_to_any_number(edit model, seat, at)
    } else {
      end_hold_in_any_way(edit model, seat, at)
    }
  } else if not model.waiting.any(examiner => examiner.seat == seat) {
    ask_with_or_without_waiting(edit model, seat)
  } else if Sim.below(4) == 0 {
    reconnect([names[seat]])
    model.waiting.retain(examiner => examiner.seat != seat)
  }
}

test "after any step, each waiting examiner is handed just what the model hands them" {
  set_time_limit(120s)
  with_server(() => {
    sign_in(["office", "ann", "bo", "cy", "dee", "eli"])
    simulate(only: [], () => {
      var model = Model {}
      for _ in 0..80 {
        take_any_step(edit model)
        seats = model.waiting.map(examiner => examiner.seat)
        model.serve()
        for seat in seats {
          handout = receive(names[seat])
          if model.held_by(seat) is some(at) {
            expect_handout(handout, model, at)
          } else {
            expect handout == ""
          }
        }
      }
    })
  })
}
