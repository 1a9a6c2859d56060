// Parses a line into a request. README.md lists the commands.
import json { Json }
import ./filing { CaseId, Outcome, Reference }
import ./note { NoteText, WrittenNote }
import ./rejection { Rejection }
import ./tax_number { TaxNumber, ValidNumber }
import ./tax_return { TaxReturn }

const max_number_size = 64
const max_suspension_seconds = 31_536_000

type WrittenNumber = Text where it.size <= max_number_size

// A TaxReturn as it's sent. It stays in this module, since its number isn't sealed yet.
data Submission is Json {
  reference: Reference,
  number: WrittenNumber,
  total: Int,
  lines: List<Int>,
  required: List<Text> = [],
  attached: List<Text> = [],
  amends: Reference?,
}

type WrittenCase = Int where it >= 0
type SuspensionSeconds = Int where 1 <= it <= max_suspension_seconds

data SentSuspension is Json { case: WrittenCase, seconds: SuspensionSeconds, note: WrittenNote }
data SentReply is Json { reference: Reference, note: WrittenNote }
data SentCorrection is Json { case: WrittenCase, number: WrittenNumber }

pub type Request =
  | submit(TaxReturn)
  | next(timeout: Duration)
  | finish(case: CaseId, outcome: Outcome)
  | suspend(case: CaseId, time: Duration, text: NoteText)
  | reply(reference: Reference, text: NoteText)
  | notes(case: CaseId)
  | correct(case: CaseId, number: ValidNumber)
  | backlog

// Returns the token in a connection's first line.
pub fn parse_login(line: [u8]) -> Str {
  line.utf8()?.strip_prefix("LOGIN ") else fail Rejection.denied
}

pub fn parse(line: [u8]) -> Request {
  (word, argument) = line.cut(' ')
  command = word.utf8() else fail Rejection.unknown
  match command {
    "SUBMIT" => :submit(parse_submission(argument))
    "NEXT" => :next(parse_timeout(argument))
    "RESOLVE" => :finish(parse_case(argument), :resolved)
    "ESCALATE" => :finish(parse_case(argument), :escalated)
    "HANDBACK" => :finish(parse_case(argument), :handed_back)
    "SUSPEND" => {
      SentSuspension { case, seconds, note } = parse_json<SentSuspension>(argument)
      :suspend(CaseId(case), Duration.from_seconds(seconds), NoteText(note))
    }
    "REPLY" => {
      SentReply { reference, note } = parse_json<SentReply>(argument)
      :reply(reference, NoteText(note))
    }
    "NOTES" => :notes(parse_case(argument))
    "CORRECT" => {
      SentCorrection { case, number } = parse_json<SentCorrection>(argument)
      :correct(CaseId(case), ValidNumber.of(TaxNumber(number)) else fail Rejection.bad)
    }
    "BACKLOG" => if argument is none { :backlog } else { fail Rejection.bad }
    else => fail Rejection.unknown
  }
}

fn parse_timeout(argument: [u8]?) -> Duration {
  seconds = argument else return forever
  Duration.from_seconds(seconds.parse_digits(10) else fail Rejection.bad)
}

fn parse_case(argument: [u8]?) -> CaseId {
  CaseId(argument?.parse_digits(10) else fail Rejection.bad)
}

// Unknown fields are refused, so that a misspelled one can't change how a return is handled.
fn parse_json<T: Json + Owned>(argument: [u8]?) -> T {
  text = argument else fail Rejection.bad
  json.decode_strict<T>(text) catch _ { fail Rejection.bad }
}

fn parse_submission(argument: [u8]?) -> TaxReturn {
  submission = parse_json<Submission>(argument)
  Submission { reference, number, total, lines, required, attached, amends } = take submission
  TaxReturn { reference, number: TaxNumber(number), total, lines, required, attached, amends }
}
