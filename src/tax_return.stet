// A return as the office submits it, and the validation that flags it.
import ./filing { Reference }
import ./reasons { Reasons }
import ./tax_number { TaxNumber }

pub data TaxReturn {
  reference: Reference,
  number: TaxNumber,
  total: Int,            // The total that the return states, in cents.
  lines: List<Int>,      // The amounts that should add up to it.
  required: List<Text>,  // The schedules that it calls for.
  attached: List<Text>,  // The schedules that came with it.
  amends: Reference? = none,
}

pub fn TaxReturn.validate(self) -> Reasons {
  claim result.bad_number == not @number.is_valid()
  claim result.mismatched_totals == (@lines.sum() != @total)
  claim result.missing_schedule == any schedule in @required { not @attached.has(schedule) }

  attached = Set.of(@attached)
  Reasons {
    bad_number: not @number.passes_check(),
    mismatched_totals: @lines.sum(cents => i128(cents)) != @total,
    missing_schedule: @required.any(schedule => not attached.has(schedule)),
  }
}
