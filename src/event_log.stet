// Every line that this program logs about a request. package.stet lets no other module do that.
//
// None of these takes text from a request. A return is logged by its case number alone, since even
// the office's reference may contain an identification number.
import error
import logging
import ./filing { CaseId }
import ./rejection { Rejection }
import ./staff { Member }

pub type Event =
  | flagged
  | passed
  | handed_out
  | resolved
  | escalated
  | handed_back
  | abandoned
  | suspended
  | replied
  | expired
  | corrected

// An expiry is nobody's doing.
pub data Entry { event: Event, case: CaseId, by: Member? }

table message(event: Event) -> LogLine {
  :flagged     => "flagged"
  :passed      => "passed validation"
  :handed_out  => "handed out"
  :resolved    => "resolved"
  :escalated   => "escalated"
  :handed_back => "handed back"
  :abandoned   => "returned on disconnect"
  :suspended   => "suspended"
  :replied     => "reply received"
  :expired     => "expired"
  :corrected   => "corrected"
}

pub fn record(entry: Entry) {
  Entry { event, case, by } = entry
  match by {
    some(member) =>
      logging.log(:info, message(event), [("by", "{member.name}")], [("case", Int(case))])
    none => logging.log(:info, message(event), [], [("case", Int(case))])
  }
}

pub fn record_refused_sign_in(reason: Rejection) {
  logging.warn("sign-in refused", [("reason", "{reason.name}")])
}

pub fn record_failed_change(failure: error.Error) {
  logging.error("can't save a change", [("cause", "{failure}")])
}
