// The desk's stored state, and the only functions that change it. Nothing here waits.
import server/saved_state
import server/store
import ./clearance { Clearance, every_clearance }
import ./filing { CaseId, Filers, Filing, Outcome, Reference }
import ./rejection { Rejection }
import ./tax_number { Register, TaxpayerId }
import ./tax_return { TaxReturn }

// One connection. An examiner who connects twice is treated as two examiners.
pub type SeatId = distinct Int

// What a later amendment needs to know. It's kept for every return, even a clean or a resolved one.
data Receipt { first_filer: TaxpayerId, amendments_wait_for: CaseId? }

data Hold { case: CaseId, filers: Filers }

// There's a queue for each clearance that a return can need, so an examiner's search never passes
// over returns that they aren't cleared for.
data BacklogIndexes { queue: store.Index<Clearance> }

BacklogIndexes is store.Indexes<CaseId, Filing> {
  fn add_keys(edit self, _case: CaseId, filing: Filing) { @queue.add(filing.needs) }
}

data HoldIndexes { taxpayer: store.Index<TaxpayerId> }

HoldIndexes is store.Indexes<SeatId, Hold> {
  fn add_keys(edit self, _seat: SeatId, hold: Hold) {
    @taxpayer.add(hold.filers.stated)
    @taxpayer.add(hold.filers.first)
  }
}

pub type Desk {
  pub readonly taxpayers: Register = Register(),
  receipts: store.Table<Reference, Receipt> = store.Table(),

  // The unresolved returns, including those that are held.
  backlog: store.Table<CaseId, Filing, store.InMemory, BacklogIndexes> = store.Table(),

  // A hold lasts no longer than its connection, so it isn't saved.
  holds: store.Table<SeatId, Hold, store.Unsaved, HoldIndexes> = store.Table(),
}

pub Desk is store.Tables

pub Desk is saved_state.Stored {
  fn rules(_before: Desk, _after: Desk, edit _tx: saved_state.Tx) {}
}

pub const database = saved_state.Database<Desk>.new()

pub fn Desk.new() -> Desk { Desk {} }

fn Desk.unresolved_filing(self, case: CaseId) -> Filing {
  @backlog.get(case) else panic("a case that's queued or held is in the backlog")
}

// ## Receiving

// Gives the return a case number, and adds it to the backlog if it fails validation.
pub fn Desk.receive(edit self, tax_return: TaxReturn) -> (CaseId, Filing) {
  reference = tax_return.reference
  if @receipts.has(reference) { fail Rejection.duplicate }
  original = @original_of(tax_return)

  case = CaseId(@case_count() + 1)
  stated = @taxpayers.enroll(tax_return.number)
  filing = Filing {
    reference,
    filers: Filers { stated, first: original?.first_filer else stated },
    needs: Clearance { reasons: tax_return.validate() },
    amends: tax_return.amends,
    waits_for: original?.amendments_wait_for,
  }

  @receipts.insert(reference, Receipt {
    first_filer: filing.filers.first,
    amendments_wait_for: if filing.is_flagged() { case } else { filing.waits_for },
  })

  if filing.is_flagged() { @backlog.insert(case, filing) }
  (case, filing)
}

// An amendment that came first is refused, or it could be worked before its original was flagged.
fn Desk.original_of(self, tax_return: TaxReturn) -> Receipt? {
  reference = try tax_return.amends
  @receipts.get(reference) else fail Rejection.no_original
}

// ## Handing out

fn Desk.is_held(self, taxpayer: TaxpayerId) -> Bool {
  @holds.count_by(it => it.taxpayer, taxpayer) > 0
}

// A return that's held isn't eligible, since its own taxpayer is held.
fn Desk.is_eligible(self, filing: Filing) -> Bool {
  if filing.waits_for is some(original) and @backlog.has(original) { return false }
  not @is_held(filing.filers.stated) and not @is_held(filing.filers.first)
}

fn Desk.oldest_in_queue(self, needs: Clearance) -> CaseId? {
  for row in @backlog.all_with_key(it => it.queue, needs) {
    if @is_eligible(row.value()) { return row.key() }
  }

  none
}

pub fn Desk.has_eligible(self, needs: Clearance) -> Bool { @oldest_in_queue(needs) is not none }

pub fn Desk.needs_if_eligible(self, case: CaseId) -> Clearance? {
  filing = try @backlog.get(case)
  if @is_eligible(filing) { filing.needs } else { none }
}

fn Desk.oldest_for(self, cleared: Clearance) -> CaseId? {
  every_clearance
    .filter(needs => cleared.covers(needs))
    .filter_map(needs => @oldest_in_queue(needs))
    .min()
}

pub fn Desk.check_seat_is_free(self, seat: SeatId) {
  if @holds.has(seat) { fail Rejection.holding }
}

// Gives the seat the oldest eligible return that it's cleared for, if there is one.
pub fn Desk.hand_out(edit self, seat: SeatId, cleared: Clearance) -> (CaseId, Filing)? {
  @check_seat_is_free(seat)
  case = try @oldest_for(cleared)
  filing = @unresolved_filing(case)
  @holds.insert(seat, Hold { case, filers: filing.filers })
  (case, filing)
}

// ## Ending a hold

// Returns the case that the seat held, which keeps its place in the queue.
pub fn Desk.release(edit self, seat: SeatId) -> CaseId? {
  hold = try @holds.get(seat)
  @holds.remove(seat)
  hold.case
}

// Only a resolved return leaves the backlog. Any other keeps its place.
pub fn Desk.finish(edit self, seat: SeatId, case: CaseId, outcome: Outcome) {
  if @holds.get(seat)?.case != case { fail Rejection.not_held }
  match outcome {
    :resolved => @backlog.remove(case)
    :escalated => {
      var filing = @unresolved_filing(case)
      if filing.needs.is_senior { fail Rejection.escalated }
      filing.needs.is_senior = true
      @backlog.put(case, filing)
    }
    :handed_back => {}
  }

  @holds.remove(seat)
}

// ## Counting

pub fn Desk.case_count(self) -> Size { @receipts.size() }

pub fn Desk.count_unresolved(self, needs: Clearance) -> Int {
  @backlog.count_by(it => it.queue, needs)
}

// Returns what each held return needs.
pub fn Desk.held_needs(self) -> List<Clearance> {
  @holds.all().values().map(hold => @unresolved_filing(hold.case).needs)
}
