// The desk's stored state, and the only functions that change it. Nothing here waits.
import server/saved_state
import server/store
import ./clearance { Clearance, every_clearance }
import ./filing { CaseId, Filing, Reference }
import ./rejection { Rejection }
import ./tax_number { Register, TaxpayerId }
import ./tax_return { TaxReturn }

// One connection. An examiner who connects twice is treated as two examiners.
pub type SeatId = distinct Int

// This is kept for every return, even a clean or a resolved one.
data Receipt { case: CaseId }

data Hold { case: CaseId, taxpayer: TaxpayerId }

// There's a queue for each clearance that a return can need, so an examiner's search never passes
// over returns that they aren't cleared for.
data BacklogIndexes { queue: store.Index<Clearance> }

BacklogIndexes is store.Indexes<CaseId, Filing> {
  fn add_keys(edit self, _case: CaseId, filing: Filing) { @queue.add(filing.needs) }
}

data HoldIndexes { taxpayer: store.Index<TaxpayerId> }

HoldIndexes is store.Indexes<SeatId, Hold> {
  fn add_keys(edit self, _seat: SeatId, hold: Hold) { @taxpayer.add(hold.taxpayer) }
}

pub type Desk {
  pub readonly taxpayers: Register = Register(),
  receipts: store.Table<Reference, Receipt> = store.Table(),

  // The unresolved returns, including those that are held.
  backlog: store.Table<CaseId, Filing, store.InMemory, BacklogIndexes> = store.Table(),

  // A hold lasts no longer than its connection, so it isn't saved.
  holds: store.Table<SeatId, Hold, store.Unsaved, HoldIndexes> = store.Table(),
}

pub Desk is store.Tables

pub Desk is saved_state.Stored {
  fn rules(_before: Desk, _after: Desk, edit _tx: saved_state.Tx) {}
}

pub const database = saved_state.Database<Desk>.new()

pub fn Desk.new() -> Desk { Desk {} }

// ## Receiving

// Gives the return a case number, and adds it to the backlog if it fails validation.
pub fn Desk.receive(edit self, tax_return: TaxReturn) -> (CaseId, Filing) {
  reference = tax_return.reference
  if @receipts.has(reference) { fail Rejection.duplicate }

  case = CaseId(@receipts.size() + 1)
  taxpayer = @taxpayers.enroll(tax_return.number)
  filing = Filing { reference, taxpayer, needs: Clearance { reasons: tax_return.validate() } }
  @receipts.insert(reference, Receipt { case })
  if filing.is_flagged() { @backlog.insert(case, filing) }
  (case, filing)
}

// ## Handing out

fn Desk.is_held(self, taxpayer: TaxpayerId) -> Bool {
  @holds.count_by(it => it.taxpayer, taxpayer) > 0
}

// A return that's held isn't eligible, since its own taxpayer is held.
fn Desk.is_eligible(self, filing: Filing) -> Bool { not @is_held(filing.taxpayer) }

fn Desk.oldest_in_queue(self, needs: Clearance) -> CaseId? {
  for row in @backlog.all_with_key(it => it.queue, needs) {
    if @is_eligible(row.value()) { return row.key() }
  }

  none
}

fn Desk.oldest_for(self, cleared: Clearance) -> CaseId? {
  every_clearance
    .filter(needs => cleared.covers(needs))
    .filter_map(needs => @oldest_in_queue(needs))
    .min()
}

// Gives the seat the oldest eligible return that it's cleared for, if there is one.
pub fn Desk.hand_out(edit self, seat: SeatId, cleared: Clearance) -> (CaseId, Filing)? {
  if @holds.has(seat) { fail Rejection.holding }
  case = try @oldest_for(cleared)
  filing = @backlog.get(case) else panic("the case was found in the backlog")
  @holds.insert(seat, Hold { case, taxpayer: filing.taxpayer })
  (case, filing)
}

// ## Ending a hold

// Returns the case that the seat held, which keeps its place in the queue.
pub fn Desk.release(edit self, seat: SeatId) -> CaseId? {
  hold = try @holds.get(seat)
  @holds.remove(seat)
  hold.case
}

pub fn Desk.resolve(edit self, seat: SeatId, case: CaseId) {
  if @holds.get(seat)?.case != case { fail Rejection.not_held }
  @holds.remove(seat)
  @backlog.remove(case)
}
