// Which returns an examiner may work.
import ./reasons { Reason, Reasons }

// What an examiner is cleared for, or what a return needs them to be cleared for.
pub data Clearance { reasons: Reasons, is_senior: Bool = false }

pub Clearance is Ordered

pub const every_clearance: List<Clearance> = List.filled_by(16, bits => Clearance {
  reasons: Reasons {
    bad_number: (bits & 1) != 0,
    mismatched_totals: (bits & 2) != 0,
    missing_schedule: (bits & 4) != 0,
  },
  is_senior: (bits & 8) != 0,
})

pub fn Clearance.covers(self, needs: Clearance) -> Bool {
  (@is_senior or not needs.is_senior)
    and Reason.all.all(reason => @reasons.has(reason) or not needs.reasons.has(reason))
}
