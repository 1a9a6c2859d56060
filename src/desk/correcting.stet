// Recording the right number for a held return.
part of desk

// From now on the return counts under that number. The seat goes on holding it.
pub fn Desk.correct(edit self, seat: SeatId, case: CaseId, number: ValidNumber) {
  // Its holder can always correct a return that was flagged for its number, unless another seat
  // holds that taxpayer. Nobody else can.
  spec is_flagged = old @backlog.row(case)?.needs.reasons.bad_number == true
  spec is_taken = old @taxpayers.id_of(number) is some(known) and any other: SeatId {
    other != seat and old @holds.row(other) is some(hold) and includes(hold.counts_under, known)
  }

  claim if (old self).is_valid() {
    succeeds == (old @holds.row(seat)?.case == case and is_flagged and not is_taken)
  }

  claim if fails { identical(self, old self) }

  // It replaces any earlier correction, and nothing else about any return changes.
  claim if succeeds {
    old @backlog.row(case) is some(was)
      and @taxpayers.id_of(number) is some(taxpayer)
      and @backlog.row(case) == Filing { ..was, corrected: taxpayer }
  }

  claim @backlog.differs_only_at(old @backlog, case)
  claim identical(self, Desk {
    ..old self,
    taxpayers: @taxpayers,
    backlog: @backlog,
    fronts: @fronts,
    holds: @holds,
  })

  // The seat now holds that taxpayer, and no other but an amendment's first original's.
  claim if succeeds and (old self).is_valid() {
    old @backlog.row(case) is some(was)
      and @holds.row(seat) is some(hold)
      and hold.case == case
      and every taxpayer: TaxpayerId {
        includes(hold.counts_under, taxpayer)
          == (@taxpayers.id_of(number) == taxpayer
            or (was.amends is not none
              and @settled_as(was.waits_for, was.as_filed.first) == taxpayer))
      }
  }

  claim @keeps_holds_but(old self, seat)
  claim every holder: SeatId { @holds.row(holder)?.case == old @holds.row(holder)?.case }
  claim @taxpayers.keeps(old @taxpayers)
  claim if (old self).is_valid() { @is_valid() and @follows_history(old self) }

  var filing = @held_filing(seat, case)
  if not filing.needs.reasons.bad_number { fail Rejection.not_flagged }

  if @taxpayers.find(number) is some(known) and @is_held_by_another(known, seat) {
    fail Rejection.taxpayer_held
  }

  spec before = self
  filing.corrected = @taxpayers.enroll(number)
  @holds.put(seat, Hold { case, counts_under: filing.counts_under(@final_corrections) })
  @set_filing(case, filing)
  proof correcting_follows_history(before, self)
}

fn Desk.is_held_by_another(self, taxpayer: TaxpayerId, seat: SeatId) -> Bool {
  claim result == any other: SeatId {
    other != seat and @holds.row(other) is some(hold) and includes(hold.counts_under, taxpayer)
  }

  @holds.all_with_key(it => it.taxpayer, taxpayer).keys().any(holder => holder != seat)
}
