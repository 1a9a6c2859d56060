// Rule 6. The backlog and the log depend on a number only through whether it passes the check, and
// which other returns have the same one. Nothing calls these functions: they're here to be proved.
part of desk

// The backlog is the same whatever numbers the register holds, and whatever the receipts and the
// notes say.
pub proof fn backlog_ignores_numbers(desk: Desk, other: Desk) {
  claim backlog.tally(desk) == backlog.tally(Desk {
    ..desk,
    taxpayers: other.taxpayers,
    receipts: other.receipts,
    notes: other.notes,
  })
}

// Nor does it depend on a return's references, which may contain a number, or on whose it is.
pub fn backlog_ignores_references(edit desk: Desk, case: CaseId, other: Filing) -> Bool
    fails nothing {
  claim result

  filing = desk.backlog.get(case) else return true
  before = backlog.tally(desk)
  spec was = desk
  desk.backlog.put(case, Filing {
    ..other,
    needs: filing.needs,
    is_parked: filing.is_parked,
    suspended_until: filing.suspended_until,
  })

  after = backlog.tally(desk)
  prove every needs: Clearance {
    desk.unsuspended_size(needs) == was.unsuspended_size(needs)
      and desk.suspended_size(needs) == was.suspended_size(needs)
  }

  after == before
}

type Answer = received(CaseId, Filing) | refused(Rejection)

fn Desk.try_receive(edit self, tax_return: TaxReturn) -> Answer {
  (case, filing) = @receive(tax_return) catch reason { return :refused(reason) }
  :received(case, filing)
}

// Two desks differ only in their numbers. Each receives the same return, but with a number of its
// own that stands for the same taxpayer. They answer alike, and still differ only in their numbers.
pub fn receiving_ignores_digits(
  edit desk: Desk,
  take tax_return: TaxReturn,
  take other_register: Register,
  take other_number: TaxNumber,
) -> ProofOnly<Bool> fails nothing {
  claim result

  spec are_alike = tax_return.number.is_valid() == other_number.is_valid()
    and desk.taxpayers.id_for(tax_return.number) == other_register.id_for(other_number)

  var twin = Desk { ..copy desk, taxpayers: other_register }
  answer = desk.try_receive(tax_return)

  // allow(lost-edit): the twin is only compared.
  other_answer = twin.try_receive(TaxReturn { ..tax_return, number: other_number })
  proof_only(
    if are_alike {
      answer == other_answer and identical(desk, Desk { ..twin, taxpayers: desk.taxpayers })
    }
  )
}

fn Desk.try_correct(edit self, seat: SeatId, case: CaseId, number: ValidNumber) -> Rejection? {
  @correct(seat, case, number) catch reason { return reason }
  none
}

// The same goes for a correction.
pub fn correcting_ignores_digits(
  edit desk: Desk,
  seat: SeatId,
  case: CaseId,
  number: ValidNumber,
  take other_register: Register,
  other_number: ValidNumber,
) -> ProofOnly<Bool> fails nothing {
  claim result

  spec are_alike = desk.taxpayers.id_of(number) == other_register.id_of(other_number)
    and desk.taxpayers.id_for(number) == other_register.id_for(other_number)

  var twin = Desk { ..copy desk, taxpayers: other_register }
  refusal = desk.try_correct(seat, case, number)

  // allow(lost-edit): the twin is only compared.
  other_refusal = twin.try_correct(seat, case, other_number)
  proof_only(
    if are_alike {
      refusal == other_refusal and identical(desk, Desk { ..twin, taxpayers: desk.taxpayers })
    }
  )
}
