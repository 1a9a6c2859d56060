// A slow model of the desk, which is written from the spec and NOTES.md and calls none of the
// desk's code.
import sim
import ./reasons { Reason }

// The first two pass the check, and the last doesn't.
const numbers: List<Text> = ["046454286", "130692544", "046454287"]

// These all pass the check, but no return is filed with the last.
const corrections: List<Text> = ["046454286", "130692544", "999999998"]

// A return's place in the model's list is its case number less one.
pub data ModelReturn {
  number: Text,
  faults: List<Reason>,
  amends: Int?,
  is_escalated: Bool = false,
  is_resolved: Bool = false,
  holder: Int? = none,
  suspended_until: Int? = none,  // an hour on the model's clock
  notes: List<Text> = [],        // each as "kind by text"
  has_unread_reply: Bool = false,
  corrected: Text? = none,
}

pub data ModelExaminer { seat: Int, cleared_for: List<Reason>, is_senior: Bool = false }

pub data Model {
  returns: List<ModelReturn> = [],
  waiting: List<ModelExaminer> = [],  // The first has waited longest.
  hour: Int = 0,
}

pub fn ModelReturn.is_open(self) -> Bool { not @faults.is_empty() and not @is_resolved }

fn ModelExaminer.is_cleared_for(self, filed: ModelReturn) -> Bool {
  filed.faults.all(fault => @cleared_for.has(fault)) and (@is_senior or not filed.is_escalated)
}

// Draws a return, and adds it.
pub fn Model.receive_any(edit self) -> ModelReturn {
  number = numbers[Sim.below(numbers.size)]
  amends: Int? = if @returns.size > 0 and Sim.below(2) == 0 {
    Sim.below(@returns.size)
  } else {
    none
  }

  var faults = List<Reason>()
  if number == numbers[2] { faults.push(:bad_number) }
  if Sim.below(2) == 0 { faults.push(:mismatched_totals) }
  if Sim.below(2) == 0 { faults.push(:missing_schedule) }

  drawn = ModelReturn { number, faults, amends }
  @returns.push(drawn)
  drawn
}

// Returns what a return amends, what that amends, and so on.
fn Model.originals(self, at: Int) -> List<ModelReturn> {
  original = @returns[at].amends else return []
  [@returns[original]] + @originals(original)
}

fn ModelReturn.latest_number(self) -> Text { @corrected else @number }

fn Model.numbers(self, at: Int) -> List<Text> {
  own = @returns[at].latest_number()
  first_original = @originals(at).last() else return [own]
  [own, first_original.latest_number()]
}

pub fn Model.is_eligible(self, at: Int) -> Bool {
  for other, held in @returns {
    if held.holder is not none and @numbers(other).any(number => @numbers(at).has(number)) {
      return false
    }
  }

  @returns[at].is_open()
    and @returns[at].suspended_until is none
    and not @originals(at).any(original => original.is_open())
}

pub fn Model.hand_out(edit self, seat: Int, cleared_for: [Reason], is_senior: Bool) -> Int? {
  examiner = ModelExaminer { seat, cleared_for, is_senior }
  for at in 0..@returns.size {
    if examiner.is_cleared_for(@returns[at]) and @is_eligible(at) {
      @returns[at].holder = seat
      @returns[at].has_unread_reply = false
      return at + 1
    }
  }

  none
}

// Hands the oldest eligible return that any waiting examiner is cleared for to the one of them who
// has waited longest, and repeats that until there's none.
pub fn Model.serve(edit self) {
  for at in 0..@returns.size {
    place = @waiting.find_where(examiner => examiner.is_cleared_for(@returns[at])) else continue
    if @is_eligible(at) {
      @returns[at].holder = @waiting.remove(place).seat
      @returns[at].has_unread_reply = false
      return @serve()
    }
  }
}

pub fn Model.held_by(self, seat: Int) -> Int? { @returns.find_where(held => held.holder == seat) }

// Draws a number for a held return, and corrects it if that's allowed. Returns the number, and the
// word for any refusal.
pub fn Model.correct_to_any(edit self, at: Int) -> (Text, Text?) {
  number = corrections[Sim.below(corrections.size)]
  if not @returns[at].faults.has(:bad_number) { return (number, "not_flagged") }
  for other, held in @returns {
    if other != at and held.holder is not none and @numbers(other).has(number) {
      return (number, "taxpayer_held")
    }
  }

  @returns[at].corrected = number
  (number, none)
}

pub fn Model.suspend(edit self, at: Int, hours: Int, note: Str) {
  @returns[at].holder = none
  @returns[at].suspended_until = @hour + hours
  @returns[at].notes.push(note)
}

// Returns false if the return is settled.
pub fn Model.reply(edit self, at: Int, note: Str) -> Bool {
  edit filed = @returns[at]
  if not filed.is_open() { return false }
  filed.suspended_until = none
  filed.notes.push(note)
  filed.has_unread_reply = true
  true
}

pub fn Model.pass_an_hour(edit self) {
  @hour += 1
  for edit filed in @returns {
    if filed.suspended_until == @hour { filed.suspended_until = none }
  }
}
