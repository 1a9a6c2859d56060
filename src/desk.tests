// Compares the desk with a slow model, which is written from the spec and NOTES.md and calls none
// of the desk's code.
import sim
import ./reasons { Reason, Reasons }
import ./tax_number { TaxNumber }

// The first two pass the check, and the last doesn't.
const numbers: List<Text> = ["046454286", "130692544", "046454287"]
const seat_count = 4

// A return's place in the model's list is its case number less one.
data ModelReturn {
  number: Text,
  faults: List<Reason>,
  amends: Int?,
  is_escalated: Bool = false,
  is_resolved: Bool = false,
  holder: Int? = none,
}

type Model { returns: List<ModelReturn> = [] }

fn ModelReturn.is_open(self) -> Bool { not @faults.is_empty() and not @is_resolved }

// Returns what a return amends, what that amends, and so on.
fn Model.originals(self, at: Int) -> List<ModelReturn> {
  original = @returns[at].amends else return []
  [@returns[original]] + @originals(original)
}

fn Model.numbers(self, at: Int) -> List<Text> {
  [@returns[at].number, (@originals(at).last() else @returns[at]).number]
}

fn Model.is_eligible(self, at: Int) -> Bool {
  for other, held in @returns {
    if held.holder is not none and @numbers(other).any(number => @numbers(at).has(number)) {
      return false
    }
  }

  @returns[at].is_open() and not @originals(at).any(original => original.is_open())
}

fn Model.hand_out(edit self, seat: Int, cleared_for: [Reason], is_senior: Bool) -> Int? {
  for at in 0..@returns.size {
    is_cleared = @returns[at].faults.all(fault => cleared_for.has(fault))
      and (is_senior or not @returns[at].is_escalated)
    if is_cleared and @is_eligible(at) {
      @returns[at].holder = seat
      return at + 1
    }
  }

  none
}

fn Model.held_by(self, seat: Int) -> Int? { @returns.find_where(held => held.holder == seat) }

fn submit_any(edit desk: Desk, edit model: Model) {
  at = model.returns.size
  number = numbers[Sim.below(numbers.size)]
  amends: Int? = if at > 0 and Sim.below(2) == 0 { Sim.below(at) } else { none }
  var faults = List<Reason>()
  if number == numbers[2] { faults.push(:bad_number) }
  if Sim.below(2) == 0 { faults.push(:mismatched_totals) }
  if Sim.below(2) == 0 { faults.push(:missing_schedule) }

  (case, _) = desk.receive(TaxReturn {
    reference: "return {at}",
    number: TaxNumber(number),
    total: if faults.has(:mismatched_totals) { 1 } else { 0 },
    lines: [],
    required: ["C"],
    attached: if faults.has(:missing_schedule) { [] } else { ["C"] },
    amends: if amends is some(original) { Reference.of("return {original}") } else { none },
  })

  expect Int(case) == at + 1
  model.returns.push(ModelReturn { number, faults, amends })
}

fn ask_with_any_clearance(edit desk: Desk, edit model: Model, seat: Int) {
  cleared_for = Reason.all.filter(_ => Sim.below(5) > 0)
  is_senior = Sim.below(2) == 0
  handed = desk.hand_out(SeatId(seat), Clearance { reasons: Reasons.of(cleared_for), is_senior })
  expect handed.map(((case, _)) => Int(case)) == model.hand_out(seat, cleared_for, is_senior)
}

fn end_hold_in_any_way(edit desk: Desk, edit model: Model, seat: Int, at: Int) {
  case = CaseId(at + 1)
  edit held = model.returns[at]
  match Sim.below(5) {
    0 => expect desk.release(SeatId(seat)) == case
    1 => desk.finish(SeatId(seat), case, :handed_back)
    2 if held.is_escalated => {
      expect desk.finish(SeatId(seat), case, :escalated) fails :escalated
      return
    }
    2 => {
      desk.finish(SeatId(seat), case, :escalated)
      held.is_escalated = true
    }
    else => {
      desk.finish(SeatId(seat), case, :resolved)
      held.is_resolved = true
    }
  }

  held.holder = none
}

test "the desk hands out what the model does, and loses no return" {
  simulate(() => {
    var desk = Desk(), model = Model {}
    for _ in 0..80 {
      seat = Sim.below(seat_count)
      if Sim.below(4) == 0 {
        submit_any(edit desk, edit model)
      } else if model.held_by(seat) is some(at) {
        end_hold_in_any_way(edit desk, edit model, seat, at)
      } else {
        ask_with_any_clearance(edit desk, edit model, seat)
      }

      expect every_clearance.sum(needs => desk.count_unresolved(needs))
        == model.returns.count(each => each.is_open())
    }
  })
}

// Returns whether the store would save this edit of a desk that has one return, which isn't held.
fn is_allowed(make_edit: fn(edit Desk, CaseId)) -> Bool {
  var before = Desk()
  (case, _) = before.receive(TaxReturn {
    reference: "a",
    number: TaxNumber(""),
    total: 0,
    lines: [],
    required: [],
    attached: [],
  })

  var after = copy before, tx = saved_state.fake_tx("", Moment.epoch())
  make_edit(edit after, case)
  saved_state.run_rules(before, after, edit tx)
  tx.broken_rule is none
}

test "the store refuses to drop a return that nobody holds" {
  expect not is_allowed((desk, case) => desk.backlog.remove(case))
}

test "the store refuses to change a return's taxpayer or its original" {
  expect is_allowed((desk, case) => _ = desk.backlog.update(case, it => it.needs.is_senior = true))
  expect not is_allowed((desk, case) => _ = desk.backlog.update(case, it => it.waits_for = case))
  expect not is_allowed((desk, case) => {
    _ = desk.backlog.update(case, it => it.filers.first = TaxpayerId(2))
  })

  expect not is_allowed((desk, _) => desk.receipts.remove("a"))
}
