// The desk's stored state, and the only functions that change it. Nothing here waits.
import server/saved_state
import server/store
import ./filing { CaseId, Reference }
import ./rejection { Rejection }

data Receipt { case: CaseId }

pub type Desk { receipts: store.Table<Reference, Receipt> = store.Table() }

pub Desk is store.Tables

pub Desk is saved_state.Stored {
  fn rules(_before: Desk, _after: Desk, edit _tx: saved_state.Tx) {}
}

pub const database = saved_state.Database<Desk>.new()

pub fn Desk.receive(edit self, reference: Reference) -> CaseId {
  if @receipts.has(reference) { fail Rejection.duplicate }
  case = CaseId(@receipts.size() + 1)
  @receipts.insert(reference, Receipt { case })
  case
}
