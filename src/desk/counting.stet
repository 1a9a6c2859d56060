// The counts that the backlog is made from.
part of desk

pub fn Desk.count_unresolved(self, needs: Clearance) -> Int {
  claim result == @unsuspended_size(needs) + @suspended_size(needs)

  @backlog.count_by(it => it.unsuspended, needs) + @count_suspended(needs)
}

pub fn Desk.count_suspended(self, needs: Clearance) -> Int {
  claim result == @suspended_size(needs)

  @backlog.count_by(it => it.suspended, needs)
}

// Returns what each held return needs.
pub fn Desk.held_needs(self) -> List<Clearance> {
  claim result.size == @holds.entries().size
  claim every at, needs in result { @backlog.row(@holds.entries()[at].1.case)?.needs == needs }

  @holds.all().values().map(hold => @unresolved_filing(hold.case).needs)
}
