// Why a return needs an examiner.
import json { Json }

pub type Reason = bad_number | mismatched_totals | missing_schedule

pub Reason is Json

// A set of reasons: those that a return is flagged for, or those that an examiner is cleared for.
pub data Reasons { bad_number: Bool, mismatched_totals: Bool, missing_schedule: Bool }

pub Reasons is Ordered

pub fn Reasons.of(listed: [Reason]) -> Reasons {
  Reasons {
    bad_number: listed.has(:bad_number),
    mismatched_totals: listed.has(:mismatched_totals),
    missing_schedule: listed.has(:missing_schedule),
  }
}

pub fn Reasons.has(self, reason: Reason) -> Bool {
  match reason {
    :bad_number => @bad_number
    :mismatched_totals => @mismatched_totals
    :missing_schedule => @missing_schedule
  }
}

pub fn Reasons.list(self) -> List<Reason> { Reason.all.filter(reason => @has(reason)) }

pub fn Reasons.is_empty(self) -> Bool { not Reason.all.any(reason => @has(reason)) }
