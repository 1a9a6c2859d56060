// Compares the desk with the slow model, and tries the store's rules on changes that break them.
import json
import sim
import ./model { Model, ModelExaminer, ModelReturn }
import ./reasons { Reason, Reasons }
import ./tax_number { TaxNumber }

const seat_count = 4

fn submit_any(edit desk: Desk, edit model: Model) {
  at = model.returns.size
  drawn = model.receive_any()
  (case, _) = desk.receive(TaxReturn {
    reference: "return {at}",
    number: TaxNumber(drawn.number),
    total: if drawn.faults.has(:mismatched_totals) { 1 } else { 0 },
    lines: [],
    required: ["C"],
    attached: if drawn.faults.has(:missing_schedule) { [] } else { ["C"] },
    amends: if drawn.amends is some(original) { Reference.of("return {original}") } else { none },
  })

  expect Int(case) == at + 1
}

fn ask_with_any_clearance(edit desk: Desk, edit model: Model, seat: Int) {
  cleared_for = Reason.all.filter(_ => Sim.below(5) > 0)
  is_senior = Sim.below(2) == 0
  cleared = Clearance { reasons: Reasons.of(cleared_for), is_senior }
  _ = desk.serve([Waiter { seat: SeatId(seat), cleared }])
  handed = desk.held_by(SeatId(seat))
  expect handed.map(((case, _)) => Int(case)) == model.hand_out(seat, cleared_for, is_senior)
}

// The line goes round the seats from `first`, so it may have examiners who already hold a return.
fn serve_any_line(edit desk: Desk, edit model: Model, first: Int) {
  var line = List<Waiter>()
  model.waiting = []
  for place in 0..seat_count {
    seat = (first + place) % seat_count
    cleared_for = Reason.all.filter(_ => Sim.below(3) > 0)
    is_senior = Sim.below(2) == 0
    cleared = Clearance { reasons: Reasons.of(cleared_for), is_senior }
    line.push(Waiter { seat: SeatId(seat), cleared })
    if model.held_by(seat) is none {
      model.waiting.push(ModelExaminer { seat, cleared_for, is_senior })
    }
  }

  _ = desk.serve(line)
  model.serve()
  for seat in 0..seat_count {
    expect desk.held_by(SeatId(seat)).map(((case, _)) => Int(case) - 1) == model.held_by(seat)
  }
}

fn time_of(hour: Int) -> Moment { Moment.epoch() + 1h * hour }

fn any_note(kind: note.Kind) -> Note {
  Note { kind, by: "someone", at: Moment.epoch(), text: note.NoteText("x") }
}

fn reply_or_pass_time(edit desk: Desk, edit model: Model) {
  if model.returns.is_empty() or Sim.below(3) == 0 {
    model.pass_an_hour()
    _ = desk.expire(time_of(model.hour) + 1ms)
    return
  }

  at = Sim.below(model.returns.size)
  was_suspended = model.returns[at].suspended_until is not none
  if model.reply(at, "reply") {
    expect desk.take_reply("return {at}", any_note(:reply))
      == Replied { case: CaseId(at + 1), was_suspended }
  } else {
    expect desk.take_reply("return {at}", any_note(:reply)) fails :settled
  }
}

fn correct_to_any_number(edit desk: Desk, edit model: Model, seat: Int, at: Int) {
  (written, refusal) = model.correct_to_any(at)
  number = ValidNumber.of(TaxNumber(written)) else panic("the model's corrections pass the check")
  desk.correct(SeatId(seat), CaseId(at + 1), number) catch reason {
    expect refusal == reason.name
    return
  }

  expect refusal is none
}

fn end_hold_in_any_way(edit desk: Desk, edit model: Model, seat: Int, at: Int) {
  case = CaseId(at + 1)
  notes_shown = model.returns[at].notes.size
  if Sim.below(4) == 0 {
    hours = 1 + Sim.below(2)
    desk.suspend(SeatId(seat), case, time_of(model.hour + hours), any_note(:suspended), notes_shown)
    return model.suspend(at, hours, "suspended")
  }

  edit held = model.returns[at]
  match Sim.below(5) {
    0 => expect desk.release(SeatId(seat)) == case
    1 => desk.finish(SeatId(seat), case, :handed_back)
    2 if held.is_escalated => {
      expect desk.finish(SeatId(seat), case, :escalated) fails :escalated
      return
    }
    2 => {
      desk.finish(SeatId(seat), case, :escalated)
      held.is_escalated = true
    }
    else => {
      desk.finish(SeatId(seat), case, :resolved, notes_shown)
      held.is_resolved = true
    }
  }

  held.holder = none
}

fn expect_counts(counts: json.Node, unresolved: [ModelReturn]) {
  expect counts.at("unresolved").int() == unresolved.size
  expect counts.at("held").int() == unresolved.count(each => each.holder is not none)
  expect counts.at("escalated").int() == unresolved.count(each => each.is_escalated)
  expect counts.at("suspended").int() == unresolved.count(each => each.suspended_until is not none)
}

fn expect_backlog(desk: Desk, model: Model) {
  report = json.parse(backlog.describe(backlog.tally(desk)))
  unresolved = model.returns.filter(each => each.is_open())
  expect_counts(report.at("all"), unresolved)
  for reason in Reason.all {
    expect_counts(report.at(reason.name), unresolved.filter(each => each.faults.has(reason)))
  }
}

// A front too many would only slow the searches, so the model can't see it.
fn expect_one_front_for_each_pile(desk: Desk) {
  piles = desk.backlog.all().values().filter_map(filing => filing.pile())
  expect desk.fronts.size() == Set.of(piles).size
}

test "the desk hands out what the model does, and loses no return" {
  simulate(() => {
    var desk = Desk(), model = Model {}
    for _ in 0..100 {
      if Sim.below(4) == 0 { reply_or_pass_time(edit desk, edit model) }
      seat = Sim.below(seat_count)
      if Sim.below(4) == 0 {
        submit_any(edit desk, edit model)
      } else if model.held_by(seat) is some(at) {
        if Sim.below(3) == 0 {
          correct_to_any_number(edit desk, edit model, seat, at)
        } else {
          end_hold_in_any_way(edit desk, edit model, seat, at)
        }
      } else if Sim.below(3) == 0 {
        serve_any_line(edit desk, edit model, first: seat)
      } else {
        ask_with_any_clearance(edit desk, edit model, seat)
      }

      expect every_clearance.sum(needs => desk.count_unresolved(needs))
        == model.returns.count(each => each.is_open())
    }

    expect_backlog(desk, model)
    expect_one_front_for_each_pile(desk)
    expect desk.notes.size()
      == model.returns.filter(each => each.is_open()).sum(each => each.notes.size)
  })
}

// One examiner works through the backlog, so that chains of amendments outlive their originals.
test "whichever returns of a chain are corrected, a held one holds up just its taxpayers' others" {
  simulate(() => {
    var desk = Desk(), model = Model {}
    examiner = Waiter { seat: SeatId(0), cleared: Clearance { reasons: Reasons.of(Reason.all) } }
    for _ in 0..30 {
      for _ in 0..Sim.below(4) { submit_any(edit desk, edit model) }
      _ = desk.serve([examiner])
      case = model.hand_out(0, Reason.all, is_senior: false) else continue
      for _ in 0..Sim.below(3) { correct_to_any_number(edit desk, edit model, 0, case - 1) }
      for at in 0..model.returns.size {
        expect (desk.needs_if_eligible(CaseId(at + 1)) is not none) == model.is_eligible(at)
      }

      desk.finish(SeatId(0), CaseId(case), :resolved)
      model.returns[case - 1].holder = none
      model.returns[case - 1].is_resolved = true
    }
  })
}

fn badly_numbered(reference: Reference, number: Str) -> TaxReturn {
  TaxReturn {
    reference,
    number: TaxNumber(number),
    total: 0,
    lines: [],
    required: [],
    attached: [],
  }
}

test "the fronts of an earlier build's piles are found, however many changes it takes" {
  var desk = Desk()
  for at in 0..2 * rows_per_change + 1 {
    _ = desk.receive(badly_numbered("return {at}", "{at / 2}"))
  }

  var upgraded = Desk { ..copy desk, fronts: store.Table(), cases_listed: 0 }
  while upgraded.has_unlisted_cases() { upgraded.list_more_cases() }
  expect upgraded.fronts.all().keys() == desk.fronts.all().keys()
  expect upgraded.fronts.size() == rows_per_change + 1
}

test "a change that was overtaken serves the newer line" {
  var desk = Desk()
  waiter = Waiter { seat: SeatId(1), cleared: every_clearance[1] }
  expect desk.newest_line(LineCopy { number: 1, waiters: [waiter] }).waiters == [waiter]
  expect desk.newest_line(LineCopy { number: 3, waiters: [] }).waiters.is_empty()
  expect desk.newest_line(LineCopy { number: 2, waiters: [waiter] }).waiters.is_empty()
}

test "the desk learns that the server is stopping, though nobody has left the line" {
  var desk = Desk()
  running = LineCopy { number: 1, waiters: [] }
  expect not desk.newest_line(running).is_stopping
  expect desk.newest_line(LineCopy { ..running, is_stopping: true }).is_stopping
  expect desk.newest_line(running).is_stopping
}

// Returns a desk that has one return, which isn't held.
fn desk_with_one_return() -> (Desk, CaseId) {
  var desk = Desk()
  (case, _) = desk.receive(badly_numbered("a", ""))
  (desk, case)
}

fn would_save(before: Desk, after: Desk) -> Bool {
  var tx = saved_state.fake_tx("", Moment.epoch())
  saved_state.run_rules(before, after, edit tx)
  tx.broken_rule is none
}

fn is_allowed(make_edit: fn(edit Desk, CaseId)) -> Bool {
  (before, case) = desk_with_one_return()
  var after = copy before
  make_edit(edit after, case)
  would_save(before, after)
}

test "the store refuses to drop a return that nobody holds" {
  expect not is_allowed((desk, case) => desk.backlog.remove(case))
}

test "the store refuses to change a return's taxpayer or its original" {
  expect is_allowed((desk, case) => _ = desk.backlog.update(case, it => it.needs.is_senior = true))
  expect not is_allowed((desk, case) => _ = desk.backlog.update(case, it => it.waits_for = case))
  expect not is_allowed((desk, case) => {
    _ = desk.backlog.update(case, it => it.as_filed.first = TaxpayerId(2))
  })

  expect not is_allowed((desk, case) => _ = desk.backlog.update(case, it => it.amends = "a"))
  expect not is_allowed((desk, _) => desk.receipts.remove("a"))
}

test "the store refuses to change a return's reasons, or to undo its escalation" {
  expect not is_allowed((desk, case) => {
    _ = desk.backlog.update(case, it => it.needs.reasons.bad_number = false)
  })

  (desk, case) = desk_with_one_return()
  var escalated = copy desk
  _ = escalated.backlog.update(case, it => it.needs.is_senior = true)
  expect would_save(desk, escalated)
  expect not would_save(escalated, desk)
}

test "the store refuses to correct a return that nobody holds, or to drop a correction" {
  expect not is_allowed((desk, case) => {
    _ = desk.backlog.update(case, it => it.corrected = TaxpayerId(1))
  })

  (desk, case) = desk_with_one_return()
  var held = copy desk
  _ = held.serve([Waiter { seat: SeatId(1), cleared: every_clearance[1] }])
  var corrected = copy held
  corrected.correct(SeatId(1), case, TaxNumber("046454286"))
  expect would_save(held, corrected)
  expect not would_save(corrected, held)
}

test "the store refuses to bring back a resolved return" {
  (desk, case) = desk_with_one_return()
  var resolved = copy desk
  resolved.backlog.remove(case)
  expect would_save(Desk(), desk)
  expect not would_save(resolved, desk)
}

test "resolving a return drops its notes, however many, and no other's" {
  (desk_before, case) = desk_with_one_return()
  var desk = copy desk_before
  count = each(1, rows_per_change - 1, rows_per_change, 2 * rows_per_change + 1)
  written = any_note(:reply)
  for _ in 0..count { _ = desk.take_reply("a", written) }
  desk.notes.insert((CaseId(2), 0), written)
  _ = desk.serve([Waiter { seat: SeatId(1), cleared: every_clearance[1] }])
  desk.finish(SeatId(1), case, :resolved, notes_shown: count)

  for _ in 0..count / rows_per_change {
    expect desk.has_leftover_notes()
    desk.drop_leftover_notes()
  }

  expect not desk.has_leftover_notes()
  expect desk.notes.all().keys() == [(CaseId(2), 0)]
}

test "the store refuses to end or shorten a suspension before its reply or its time" {
  (desk, case) = desk_with_one_return()
  var suspended = copy desk
  _ = suspended.backlog.update(case, it => it.suspended_until = time_of(2))

  var early = copy suspended
  until = each<Moment?>(none, time_of(1))
  _ = early.backlog.update(case, it => it.suspended_until = until)
  expect not would_save(suspended, early)

  var replied = copy suspended
  _ = replied.take_reply("a", any_note(:reply))
  expect would_save(suspended, replied)
}
