// Parses a line into a request. README.md lists the commands.
import json { Json }
import ./filing { Reference }
import ./rejection { Rejection }

pub data Submission is Json { reference: Reference }

pub type Request = submit(Submission)

pub fn parse(line: [u8]) -> Request {
  text = line.utf8() else fail Rejection.unknown
  (command, argument) = text.cut(' ')
  match command {
    "SUBMIT" => :submit(parse_submission(argument else fail Rejection.bad))
    else => fail Rejection.unknown
  }
}

// Unknown fields are refused, so that a misspelled one can't change how a return is handled.
fn parse_submission(text: Str) -> Submission {
  json.decode_strict<Submission>(text) catch _ { fail Rejection.bad }
}
