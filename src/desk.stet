// The desk's stored state. The only functions that change it are in this module's parts, and none
// of them waits.
part desk/receiving, desk/searching, desk/serving, desk/holding, desk/correcting, desk/suspending
part desk/notes, desk/events, desk/counting, desk/rules
part desk/proofs/history, desk/proofs/privacy, desk/proofs/serving, desk/proofs/terms

import server/saved_state
import server/store
import ./backlog
import ./clearance { Clearance, every_clearance }
import ./event_log { Entry }
import ./filing { CaseId, Filers, Filing, FinalCorrections, Outcome, Pile, Reference }
import ./note { Note }
import ./rejection { Rejection }
import ./tax_number { Register, TaxNumber, TaxpayerId, ValidNumber }
import ./tax_return { TaxReturn }

// A change has to fit in the memory of the connection that makes it, or that logs its events.
pub const rows_per_change = 500

// One connection. An examiner who connects twice is treated as two examiners.
pub type SeatId = distinct Int

// An examiner who has asked for a return. In a line of them, the first has waited longest.
pub data Waiter { seat: SeatId, cleared: Clearance }

// The line as it stood when a change began. Its number goes up when anyone joins or leaves.
// If the server was stopping, every wait in it was about to end.
pub data LineCopy { number: Int, waiters: List<Waiter>, is_stopping: Bool = false }

// What a later amendment or reply needs to know. It's kept for every return, even a clean or a
// resolved one.
data Receipt {
  first_filer: TaxpayerId,

  // The return's own case if it was flagged, or else that of the nearest in its chain that was.
  nearest_flagged: CaseId?,
}

Receipt is store.Row { nearest_flagged as "amendments_wait_for" }

data Hold { case: CaseId, counts_under: Filers }

data BacklogIndexes {
  unsuspended: store.Index<Clearance>,
  suspended: store.Index<Clearance>,
  due: store.Index<Moment>,
  pile: store.Index<Pile>,
  parked_behind: store.Index<CaseId>,
}

BacklogIndexes is store.Indexes<CaseId, Filing> {
  fn add_keys(edit self, _case: CaseId, filing: Filing) {
    if filing.suspended_until is some(until) {
      @suspended.add(filing.needs)
      @due.add(until)
    } else {
      @unsuspended.add(filing.needs)
    }

    if filing.pile() is some(pile) { @pile.add(pile) }
    if filing.is_parked and filing.waits_for is some(original) { @parked_behind.add(original) }
  }
}

type Backlog = store.Table<CaseId, Filing, store.InMemory, BacklogIndexes>
type Fronts = store.Table<(Clearance, CaseId), ()>

data HoldIndexes { taxpayer: store.Index<TaxpayerId> }

HoldIndexes is store.Indexes<SeatId, Hold> {
  fn add_keys(edit self, _seat: SeatId, hold: Hold) {
    @taxpayer.add(hold.counts_under.own)
    @taxpayer.add(hold.counts_under.first)
  }
}

pub type Desk {
  pub readonly taxpayers: Register = Register(),
  receipts: store.Table<Reference, Receipt> = store.Table(),

  // The unresolved returns, including those that are held or suspended.
  backlog: Backlog = store.Table(),

  // The oldest return of each pile, which are all that a search visits. There's a queue of them for
  // each clearance, so an examiner's search never passes over one that they aren't cleared for.
  fronts: Fronts = store.Table(),

  // How many returns `fronts` takes into account. That's all of them, unless the data is from a
  // build that had no piles.
  cases_listed: Size = 0,

  // What resolved returns pass on to their amendments. src/filers.stet explains it.
  final_corrections: FinalCorrections = store.Table(),

  // Each unresolved return's notes, numbered from 0 in the order that they were added.
  notes: store.Table<(CaseId, Int), Note> = store.Table(),

  // The resolved returns that had too many notes for one change to drop.
  half_dropped: store.Table<CaseId, ()> = store.Table(),

  // How many suspensions have ended, so that the lobby can tell when one has.
  pub readonly comeback_count: Int = 0,

  // A hold lasts no longer than its connection, so it isn't saved.
  holds: store.Table<SeatId, Hold, store.Unsaved, HoldIndexes> = store.Table(),

  // The newest copy of the line that any change has brought, in the one row `line_key`.
  line: store.Table<Int, LineCopy, store.Unsaved> = store.Table(),

  // What the latest changes did, numbered from 1 in the order that they ran. The log is written
  // from here, since the tasks that asked for those changes may resume in any order.
  events: store.Table<Int, Entry, store.Unsaved> = store.Table(),
}

pub Desk is store.Tables { final_corrections as "first_corrections" }

pub const database = saved_state.Database<Desk>.new()

pub fn Desk.new() -> Desk { Desk {} }

fn Desk.unresolved_filing(self, case: CaseId) -> Filing {
  @backlog.get(case) else panic("a case that's queued or held is in the backlog")
}

pub fn Desk.case_count(self) -> Size { @receipts.size() }
