// The desk's stored state, and the only functions that change it. Nothing here waits.
part desk/proofs/history, desk/proofs/privacy, desk/proofs/serving, desk/proofs/terms

import server/saved_state
import server/store
import ./backlog
import ./clearance { Clearance, every_clearance }
import ./event_log { Entry }
import ./filing { CaseId, Filers, Filing, Outcome, Pile, Reference }
import ./note { Note }
import ./rejection { Rejection }
import ./tax_number { Register, TaxNumber, TaxpayerId, ValidNumber }
import ./tax_return { TaxReturn }

// A change has to fit in the memory of the connection that makes it, or that logs its events.
pub const rows_per_change = 500

// One connection. An examiner who connects twice is treated as two examiners.
pub type SeatId = distinct Int

// An examiner who has asked for a return. In a line of them, the first has waited longest.
pub data Waiter { seat: SeatId, cleared: Clearance }

// The line as it stood when a change began. Its number goes up when anyone joins or leaves.
// If the server was stopping, every wait in it was about to end.
pub data LineCopy { number: Int, waiters: List<Waiter>, is_stopping: Bool = false }

// What a later amendment needs to know. It's kept for every return, even a clean or a resolved one.
data Receipt { first_filer: TaxpayerId, amendments_wait_for: CaseId? }

// Its filers are those that the return counts under now.
data Hold { case: CaseId, filers: Filers }

data BacklogIndexes {
  unsuspended: store.Index<Clearance>,
  suspended: store.Index<Clearance>,
  due: store.Index<Moment>,
  pile: store.Index<Pile>,
  parked_behind: store.Index<CaseId>,
}

BacklogIndexes is store.Indexes<CaseId, Filing> {
  fn add_keys(edit self, _case: CaseId, filing: Filing) {
    if filing.suspended_until is some(until) {
      @suspended.add(filing.needs)
      @due.add(until)
    } else {
      @unsuspended.add(filing.needs)
    }

    if filing.pile() is some(pile) { @pile.add(pile) }
    if filing.is_parked and filing.waits_for is some(original) { @parked_behind.add(original) }
  }
}

type Backlog = store.Table<CaseId, Filing, store.InMemory, BacklogIndexes>
type Fronts = store.Table<(Clearance, CaseId), ()>

data HoldIndexes { taxpayer: store.Index<TaxpayerId> }

HoldIndexes is store.Indexes<SeatId, Hold> {
  fn add_keys(edit self, _seat: SeatId, hold: Hold) {
    @taxpayer.add(hold.filers.stated)
    @taxpayer.add(hold.filers.first)
  }
}

pub type Desk {
  pub readonly taxpayers: Register = Register(),
  receipts: store.Table<Reference, Receipt> = store.Table(),

  // The unresolved returns, including those that are held or suspended.
  backlog: Backlog = store.Table(),

  // The oldest return of each pile, which are all that a search visits. There's a queue of them for
  // each clearance, so an examiner's search never passes over one that they aren't cleared for.
  fronts: Fronts = store.Table(),

  // How many returns `fronts` takes into account. That's all of them, unless the data is from a
  // build that had no piles.
  cases_listed: Size = 0,

  // For each resolved return that was a corrected original, or that amended one however far back,
  // that original's last correction. An amendment finds it under the case that it waited for.
  first_corrections: store.Table<CaseId, TaxpayerId> = store.Table(),

  // Each unresolved return's notes, numbered from 0 in the order that they were added.
  notes: store.Table<(CaseId, Int), Note> = store.Table(),

  // The resolved returns that had too many notes for one change to drop.
  half_dropped: store.Table<CaseId, ()> = store.Table(),

  // How many suspensions have ended, so that the lobby can tell when one has.
  pub readonly comeback_count: Int = 0,

  // A hold lasts no longer than its connection, so it isn't saved.
  holds: store.Table<SeatId, Hold, store.Unsaved, HoldIndexes> = store.Table(),

  // The newest copy of the line that any change has brought, in the one row `line_key`.
  line: store.Table<Int, LineCopy, store.Unsaved> = store.Table(),

  // What the latest changes did, numbered from 1 in the order that they ran. The log is written
  // from here, since the tasks that asked for those changes may resume in any order.
  events: store.Table<Int, Entry, store.Unsaved> = store.Table(),
}

pub Desk is store.Tables

pub Desk is saved_state.Stored {
  fn rules(before: Desk, after: Desk, edit tx: saved_state.Tx) {
    is_kept = after.backlog.all_changes(before.backlog, (case, was, now) => {
      was is none or now is not none or before.holds.all().values().any(hold => hold.case == case)
    })

    kept = tx.keeps_rule("only a held return leaves the backlog", is_kept)
    proved require kept

    links_are_fixed = after.receipts.all_old_rows(before.receipts, _ => false)
      and after.backlog.all_changes(before.backlog, (_, was, now) => {
        was is none
          or now is none
          or (was?.waits_for == now?.waits_for
            and was?.amends == now?.amends
            and was?.filers == now?.filers)
      })

    kept_links = tx.keeps_rule("a return keeps its filers and its original", links_are_fixed)
    proved require kept_links

    needs_are_kept = after.backlog.all_changes(before.backlog, (_, was, now) => {
      if was is some(earlier) and now is some(later) {
        later.needs.reasons == earlier.needs.reasons
          and (later.needs.is_senior or not earlier.needs.is_senior)
      } else {
        true
      }
    })

    kept_needs = tx.keeps_rule("a return keeps its reasons, and stays escalated", needs_are_kept)
    proved require kept_needs

    only_new_ones_join = after.backlog.all_changes(before.backlog, (case, was, _) => {
      was is not none or Int(case) > before.case_count()
    })

    kept_resolved = tx.keeps_rule("a resolved return stays resolved", only_new_ones_join)
    proved require kept_resolved

    suspensions_last = after.backlog.all_changes(before.backlog, (case, was, now) => {
      if was is some(earlier) and earlier.suspended_until is some(until) and now is some(later) {
        has_reply = later.note_count > earlier.note_count
          and after.notes.get((case, earlier.note_count))?.kind is some(:reply)
        later.suspended_until == until
          or (later.suspended_until is none and (has_reply or until < tx.now))
      } else {
        true
      }
    })

    tx.guard_rule("a suspension lasts until its reply or its time", suspensions_last)

    corrections_last = after.backlog.all_changes(before.backlog, (case, was, now) => {
      now is none
        or now?.corrected == was?.corrected
        or (now?.corrected is not none and before.holds.all().values().any(it => it.case == case))
    })

    kept_corrections = tx.keeps_rule("only a held return is corrected, for good", corrections_last)
    proved require kept_corrections

    if not tx.skips_proof {
      // A number is the same taxpayer's for good.
      proved require after.taxpayers.keeps(before.taxpayers)

      // No taxpayer is held twice, no amendment is held while its original is unresolved, and no
      // return while it's suspended. Every correction passes the check.
      proved require if before.is_valid() { after.is_valid() }
      proved require if before.is_valid() { suspensions_last }

      // The ids and links that those rules rest on are true to the returns as they were submitted.
      proved require if before.is_valid() { after.follows_history(before) }
      proved require if before.is_valid() { after.keeps_last_corrections(before) }

      // A return is handed out in the change that frees it, and only ever in the right order.
      proved require if before.is_valid() { after.serves_its_line(before) }
    }
  }
}

pub const database = saved_state.Database<Desk>.new()

pub fn Desk.new() -> Desk { Desk {} }

fn Desk.unresolved_filing(self, case: CaseId) -> Filing {
  @backlog.get(case) else panic("a case that's queued or held is in the backlog")
}

// This is right for an amendment once it has nothing to wait for. By then its first original is
// resolved, and can't be corrected again.
fn Desk.counts_under(self, filing: Filing) -> Filers {
  filers = filing.corrected_filers()
  awaited = filing.waits_for else return filers
  Filers { ..filers, first: @first_corrections.get(awaited) else filers.first }
}

// ## Piles

// Replaces or removes a return. Any edit that may change its pile has to come through here.
fn Desk.set_filing(edit self, case: CaseId, take filing: Filing?) {
  claim @backlog.row(case) == old filing and @backlog.differs_only_at(old @backlog, case)
  claim identical(self, Desk { ..old self, backlog: @backlog, fronts: @fronts })
  claim if (old self).lists_every_pile() { @lists_every_pile() }

  (left, joined) = (@backlog.get(case)?.pile(), filing?.pile())
  match take filing {
    some(kept) => @backlog.put(case, kept)
    none => @backlog.remove(case)
  }

  if left is some(pile) {
    @fronts.remove((pile.needs, case))
    list_front(edit @fronts, @backlog, pile)
  }

  if joined is some(pile) { list_front(edit @fronts, @backlog, pile) }
}

// The second oldest may have been the front, until an older return joined the pile.
fn list_front(edit fronts: Fronts, filings: Backlog, pile: Pile) {
  claim every case: CaseId {
    if filings.row(case)?.pile() == pile { has_front_for(fronts, filings, case) }
  }

  claim every needs: Clearance, case: CaseId {
    if filings.row(case)?.pile() != pile {
      fronts.row((needs, case)) == old fronts.row((needs, case))
    }
  }

  oldest = filings.all_with_key(it => it.pile, pile).limit(2).keys()
  front = oldest.first() else return
  if fronts.has((pile.needs, front)) { return }
  fronts.insert((pile.needs, front), ())
  if oldest.get(1) is some(second) { fronts.remove((pile.needs, second)) }
}

pub fn Desk.has_unlisted_cases(self) -> Bool { @cases_listed < @case_count() }

// Lists the fronts of some more of the returns that an earlier build received.
pub fn Desk.list_more_cases(edit self) {
  claim identical(self, Desk { ..old self, fronts: @fronts, cases_listed: @cases_listed })
  claim if (old self).lists_every_pile() { @lists_every_pile() }

  spec before = self
  cases = @backlog.all().after(CaseId(@cases_listed)).limit(rows_per_change).keys()
  for done, case in cases {
    invariant if before.lists_every_pile() { @lists_every_pile() }
    invariant every listed in cases[..done] { has_front_for(@fronts, @backlog, listed) }

    if @unresolved_filing(case).pile() is some(pile) { list_front(edit @fronts, @backlog, pile) }
  }

  @cases_listed = if cases.last() is some(last) { Int(last) } else { @case_count() }
}

// ## Receiving

// Gives the return a case number, and adds it to the backlog if it fails validation.
pub fn Desk.receive(edit self, tax_return: TaxReturn) -> (CaseId, Filing) {
  // Only a repeat, or an amendment of an unknown return, is refused.
  spec is_repeat = old @receipts.row(tax_return.reference) is not none
  spec lacks_original = tax_return.amends is some(amended) and old @receipts.row(amended) is none
  claim fails == (is_repeat or lacks_original)

  // Case numbers go up in the order that returns are received, and nobody's hold is disturbed.
  claim if succeeds {
    Int(result.0) == @receipts.size() == old @receipts.size() + 1
  }

  claim identical(@holds, old @holds)
  claim if (old self).is_valid() { @is_valid() }

  // A bad number is always flagged, and a good one is never flagged for that reason.
  claim if succeeds {
    result.1.needs.reasons.bad_number == not tax_return.number.is_valid()
  }

  claim if succeeds {
    result.1.needs == Clearance { reasons: tax_return.validate() }
  }

  // A flagged return joins the backlog, and a later amendment of it will wait for it.
  claim if succeeds and has_a_reason(result.1.needs) {
    @backlog.row(result.0) == result.1
      and @receipts.row(tax_return.reference)?.amendments_wait_for == result.0
  }

  claim if succeeds and tax_return.amends is some(amended) {
    result.1.waits_for == old @receipts.row(amended)?.amendments_wait_for
  }

  // It's a filing of its own number's taxpayer, and of its first original's.
  claim if succeeds {
    filers = result.1.filers
    @taxpayers.id_of(tax_return.number) == filers.stated
      and @receipts.row(tax_return.reference)?.first_filer == filers.first
      and match tax_return.amends {
        some(amended) => old @receipts.row(amended)?.first_filer == filers.first
        none => filers.first == filers.stated
      }
  }

  // It also waits for whatever is unresolved further back, even behind a clean amendment.
  claim every history: History {
    if succeeds and (old self).is_valid() and (old self).agrees_with(history) {
      @agrees_with(history.plus(tax_return, result.0))
    }
  }

  reference = tax_return.reference
  if @receipts.has(reference) { fail Rejection.duplicate }
  original = @original_of(tax_return)

  case = CaseId(@case_count() + 1)
  stated = @taxpayers.enroll(tax_return.number)
  filing = Filing {
    reference,
    filers: Filers { stated, first: original?.first_filer else stated },
    needs: Clearance { reasons: tax_return.validate() },
    amends: tax_return.amends,
    waits_for: original?.amendments_wait_for,
    is_parked: @can_park_behind(original?.amendments_wait_for),
  }

  @receipts.insert(reference, Receipt {
    first_filer: filing.filers.first,
    amendments_wait_for: if filing.is_flagged() { case } else { filing.waits_for },
  })

  if filing.is_flagged() {
    @backlog.insert(case, filing)
    if filing.pile() is some(pile) { list_front(edit @fronts, @backlog, pile) }
  }

  if @cases_listed + 1 == Int(case) { @cases_listed += 1 }
  (case, filing)
}

// An amendment that came first is refused, or it could be worked before its original was flagged.
fn Desk.original_of(self, tax_return: TaxReturn) -> Receipt? {
  reference = try tax_return.amends
  @receipts.get(reference) else fail Rejection.no_original
}

// The change that resolves a return has to put back all that are parked behind it.
fn Desk.can_park_behind(self, awaited: CaseId?) -> Bool {
  awaited is some(case)
    and @backlog.has(case)
    and @backlog.count_by(it => it.parked_behind, case) < rows_per_change
}

fn Desk.unpark_amendments(edit self, original: CaseId) {
  claim identical(self, Desk { ..old self, backlog: @backlog, fronts: @fronts })
  claim if (old self).lists_every_pile() { @lists_every_pile() }
  claim every case: CaseId {
    if old @backlog.row(case) is some(was) and was.waits_for == original {
      @backlog.row(case) == Filing { ..was, is_parked: false }
    } else {
      @backlog.row(case) == old @backlog.row(case)
    }
  }

  spec before = @backlog
  cases = @backlog.all_with_key(it => it.parked_behind, original).keys()
  prove every case: CaseId {
    cases.has(case)
      == (before.row(case) is some(was) and was.is_parked and was.waits_for == original)
  }

  for done, case in cases {
    invariant every other: CaseId {
      if cases[..done].has(other) and before.row(other) is some(was) {
        @backlog.row(other) == Filing { ..was, is_parked: false }
      } else {
        @backlog.row(other) == before.row(other)
      }
    }

    @set_filing(case, Filing { ..@unresolved_filing(case), is_parked: false })
  }
}

// ## Handing out

const line_key = 0

// Changes that overlap may run in either order, and an older copy may list someone who has left.
pub fn Desk.newest_line(edit self, brought: LineCopy) -> LineCopy {
  claim @line.row(line_key) == result
  claim result == brought or old @line.row(line_key) == result
  claim result.number >= brought.number
  claim if old @line.row(line_key) is some(known) { result.number >= known.number }

  if @line.get(line_key) is some(known)
      and (known.number, known.is_stopping) >= (brought.number, brought.is_stopping) {
    return known
  }

  @line.put(line_key, brought)
  brought
}

fn Desk.is_held(self, taxpayer: TaxpayerId) -> Bool {
  claim result == any seat: SeatId {
    @holds.row(seat) is some(hold) and includes(hold.filers, taxpayer)
  }

  @holds.count_by(it => it.taxpayer, taxpayer) > 0
}

// A return that's held isn't eligible, since its own taxpayer is held.
fn Desk.is_eligible(self, filing: Filing) -> Bool {
  claim result == @is_free(filing)

  if filing.suspended_until is not none or filing.is_parked { return false }
  if filing.waits_for is some(original) and @backlog.has(original) { return false }
  filers = @counts_under(filing)
  not @is_held(filers.stated) and not @is_held(filers.first)
}

fn Desk.oldest_in_queue(self, needs: Clearance) -> CaseId? {
  claim if result is some(oldest) { @is_queued(oldest, needs) }
  claim every case: CaseId {
    if @is_valid() and @is_queued(case, needs) { result is some(oldest) and oldest <= case }
  }

  if @has_unlisted_cases() { panic("every case is listed before the server listens") }
  proof an_eligible_return_has_an_eligible_front(self, needs)
  @first_eligible_front(needs)
}

fn Desk.first_eligible_front(self, needs: Clearance) -> CaseId? {
  claim if result is some(first) { @is_queued(first, needs) }
  claim every front: CaseId {
    if @fronts.row((needs, front)) is not none and @is_queued(front, needs) {
      result is some(first) and first <= front
    }
  }

  for row in @fronts.all().under(needs) {
    (_, case) = row.key()
    if @needs_if_eligible(case) == needs { return case }
  }

  none
}

pub fn Desk.has_eligible(self, needs: Clearance) -> Bool {
  claim if @is_valid() {
    result == any case: CaseId { @is_queued(case, needs) }
  }

  @oldest_in_queue(needs) is not none
}

pub fn Desk.needs_if_eligible(self, case: CaseId) -> Clearance? {
  claim every needs: Clearance { (result == needs) == @is_queued(case, needs) }

  filing = try @backlog.get(case)
  if @is_eligible(filing) { filing.needs } else { none }
}

// Returns the place in line of the first examiner who could take such a return. One who has just
// been served may not have left the line yet.
fn Desk.first_cleared(self, line: [Waiter], needs: Clearance) -> Size? {
  claim if result is some(place) { place < line.size and @waits_for_one(line[place], needs) }
  claim every ahead in 0..(result else line.size) { not @waits_for_one(line[ahead], needs) }

  line.find_where(waiter => waiter.cleared.covers(needs) and not @holds.has(waiter.seat))
}

// Returns the oldest eligible return that anyone in line could take, and the place of its taker.
fn Desk.oldest_for(self, line: [Waiter]) -> (CaseId, Size)? {
  claim if result is some((case, place)) { @is_first_for(line, place, case) }
  claim every waiter in line {
    every other: CaseId {
      if @is_valid() and @could_take(waiter, other) { result is some((case, _)) and case <= other }
    }
  }

  var oldest: (CaseId, Size)? = none
  for done, needs in every_clearance {
    invariant every waiter in line {
      every other: CaseId {
        if @is_valid()
            and @could_take(waiter, other)
            and @backlog.row(other) is some(filing)
            and every_clearance[..done].has(filing.needs) {
          oldest is some((case, _)) and case <= other
        }
      }
    }

    place = @first_cleared(line, needs) else continue
    case = @oldest_in_queue(needs) else continue
    if oldest is not some((found, _)) or case < found { oldest = (case, place) }
  }

  oldest
}

// Makes the next handout, if there is one, and returns the place in line of whoever gets it.
fn Desk.hand_out(edit self, line: [Waiter]) -> Size? {
  // Nobody who has waited longer could have taken the return.
  claim if result is some(place) {
    place < line.size
      and @holds.row(line[place].seat) is some(hold)
      and (old self).is_first_for(line, place, hold.case)
      and @backlog.row(hold.case) is some(filing)
      and @counts_under(filing) == hold.filers
  }

  // No older return could have been handed out, and nobody is turned away while one could.
  claim every waiter in line {
    every other: CaseId {
      if (old self).is_valid() and (old self).could_take(waiter, other) {
        result is some(place) and @holds.row(line[place].seat) is some(hold) and hold.case <= other
      }
    }
  }

  (case, place) = try @oldest_for(line)
  @holds.insert(line[place].seat, Hold { case, filers: @counts_under(@unresolved_filing(case)) })
  place
}

// Hands out returns until nobody in line can take one. Returns the seats that were served.
pub fn Desk.serve(edit self, line: [Waiter]) -> List<SeatId> {
  // Nobody is left waiting while there's an eligible return that they're cleared for.
  claim if (old self).is_valid() { @leaves_nobody_waiting(line) }

  // The oldest return goes first, to whoever has waited longest of those who are cleared for it.
  claim @served_only_the_cleared(old self, line)
  claim if (old self).is_valid() { @passed_nobody_over(old self, line) }
  claim if (old self).is_valid() { @passed_no_return_over(old self, line) }

  // All that changes is that the seats in the result, which had no return, now hold one.
  claim @served_just(old self, result)
  claim @keeps_holds(old self)
  claim identical(self, Desk { ..old self, holds: @holds })
  claim if (old self).is_valid() { @is_valid() }

  var served = List<SeatId>()
  spec before = self
  loop {
    invariant if before.is_valid() { @is_valid() }
    invariant @keeps_holds(before)
    invariant @served_only_the_cleared(before, line)
    invariant if before.is_valid() { @passed_no_return_over_yet(before, line) }
    invariant if before.is_valid() { @passed_nobody_over(before, line) }

    place = @hand_out(line) else break
    served.push(line[place].seat)
  }

  served
}

// Returns the queues that someone in line is still waiting on. Call it after `serve`, so that none
// of them has an eligible return.
pub fn Desk.awaited_queues(self, line: [Waiter]) -> List<Clearance> {
  proved require if @is_valid() { @leaves_nobody_waiting(line) }
  claim every needs in result {
    every case: CaseId {
      if @is_valid() { not @is_queued(case, needs) }
    }
  }

  every_clearance.filter(needs => @first_cleared(line, needs) is not none)
}

// A return that arrives or comes back changes no other's eligibility, so it's worth a search only
// if it can be taken.
pub fn Desk.is_wanted(self, case: CaseId, line: [Waiter]) -> Bool {
  @needs_if_eligible(case) is some(needs) and @first_cleared(line, needs) is not none
}

pub fn Desk.is_holding(self, seat: SeatId) -> Bool { @holds.has(seat) }

pub fn Desk.held_by(self, seat: SeatId) -> (CaseId, Filing)? {
  hold = try @holds.get(seat)
  (hold.case, @unresolved_filing(hold.case))
}

pub fn Desk.held_filing(self, seat: SeatId, case: CaseId) -> Filing {
  if @holds.get(seat)?.case != case { fail Rejection.not_held }
  @unresolved_filing(case)
}

// ## Correcting

// From now on the return counts under that number. The seat goes on holding it.
pub fn Desk.correct(edit self, seat: SeatId, case: CaseId, number: ValidNumber) {
  // Its holder can always correct a return that was flagged for its number, unless another seat
  // holds that taxpayer. Nobody else can.
  spec is_flagged = old @backlog.row(case)?.needs.reasons.bad_number == true
  spec is_taken = old @taxpayers.id_of(number) is some(known) and any other: SeatId {
    other != seat and old @holds.row(other) is some(hold) and includes(hold.filers, known)
  }

  claim if (old self).is_valid() {
    succeeds == (old @holds.row(seat)?.case == case and is_flagged and not is_taken)
  }

  claim if fails { identical(self, old self) }

  // It replaces any earlier correction, and nothing else about any return changes.
  claim if succeeds {
    old @backlog.row(case) is some(was)
      and @taxpayers.id_of(number) is some(taxpayer)
      and @backlog.row(case) == Filing { ..was, corrected: taxpayer }
  }

  claim @backlog.differs_only_at(old @backlog, case)
  claim identical(self, Desk {
    ..old self,
    taxpayers: @taxpayers,
    backlog: @backlog,
    fronts: @fronts,
    holds: @holds,
  })

  // The seat now holds that taxpayer, and no other but an amendment's first original's.
  claim if succeeds and (old self).is_valid() {
    old @backlog.row(case) is some(was)
      and @holds.row(seat) is some(hold)
      and hold.case == case
      and every taxpayer: TaxpayerId {
        includes(hold.filers, taxpayer)
          == (@taxpayers.id_of(number) == taxpayer
            or (was.amends is not none
              and @settled_as(was.waits_for, was.filers.first) == taxpayer))
      }
  }

  claim @keeps_holds_but(old self, seat)
  claim @taxpayers.keeps(old @taxpayers)
  claim if (old self).is_valid() { @is_valid() and @follows_history(old self) }

  var filing = @held_filing(seat, case)
  if not filing.needs.reasons.bad_number { fail Rejection.not_flagged }

  if @taxpayers.find(number) is some(known) and @is_held_by_another(known, seat) {
    fail Rejection.taxpayer_held
  }

  spec before = self
  filing.corrected = @taxpayers.enroll(number)
  @holds.put(seat, Hold { case, filers: @counts_under(filing) })
  @set_filing(case, filing)
  proof correcting_follows_history(before, self)
}

fn Desk.is_held_by_another(self, taxpayer: TaxpayerId, seat: SeatId) -> Bool {
  claim result == any other: SeatId {
    other != seat and @holds.row(other) is some(hold) and includes(hold.filers, taxpayer)
  }

  @holds.all_with_key(it => it.taxpayer, taxpayer).keys().any(holder => holder != seat)
}

// ## Ending a hold

// Returns the case that the seat held, which keeps its place in the queue.
pub fn Desk.release(edit self, seat: SeatId) -> CaseId? {
  claim result == old @holds.row(seat)?.case and @holds.row(seat) is none
  claim @keeps_holds_but(old self, seat)
  claim identical(self, Desk { ..old self, holds: @holds })

  hold = try @holds.get(seat)
  @holds.remove(seat)
  hold.case
}

// Only a resolved return leaves the backlog. Any other keeps its place. The holder has been shown
// the return's first `notes_shown` notes.
pub fn Desk.finish(edit self, seat: SeatId, case: CaseId, outcome: Outcome, notes_shown: Size = 0) {
  // Its holder can always finish with a return, except by escalating it twice, or by resolving it
  // with a note unread. Nobody else can.
  spec is_holder = old @holds.row(seat)?.case == case
  spec is_escalated = old @backlog.row(case)?.needs.is_senior == true
  spec is_read = old @backlog.row(case) is some(filing) and filing.note_count <= notes_shown
  claim succeeds
    == (is_holder and match outcome {
      :resolved => is_read
      :escalated => not is_escalated
      :handed_back => true
    })

  claim if succeeds { @holds.row(seat) is none } else { identical(self, old self) }
  claim @keeps_holds_but(old self, seat)

  // From then on an escalated return needs a senior examiner, and no other return's needs change.
  // Each keeps its correction.
  claim every other: CaseId {
    if @backlog.row(other) is some(filing) {
      old @backlog.row(other) is some(was)
        and filing.corrected == was.corrected
        and filing.needs.reasons == was.needs.reasons
        and filing.needs.is_senior
          == (was.needs.is_senior or (succeeds and other == case and outcome is :escalated))
    }
  }

  claim every other: CaseId {
    is_resolved = succeeds and other == case and outcome is :resolved
    (@backlog.row(other) is none) == (is_resolved or old @backlog.row(other) is none)
  }

  claim if (old self).is_valid() { @is_valid() and @follows_history(old self) }

  var filing = @held_filing(seat, case)
  match outcome {
    :resolved => {
      if filing.note_count > notes_shown { fail Rejection.unread }
      spec before = self
      first = @counts_under(filing).first
      if first != filing.filers.first { @first_corrections.put(case, first) }
      @set_filing(case, none)
      @unpark_amendments(case)
      @drop_notes(case)
      proof resolving_follows_history(before, self, case)
    }
    :escalated => {
      if filing.needs.is_senior { fail Rejection.escalated }
      filing.needs.is_senior = true
      @set_filing(case, filing)
    }
    :handed_back => {}
  }

  @holds.remove(seat)
}

// ## Suspending

// Ends the hold, and sets the return aside. It keeps its place.
pub fn Desk.suspend(
  edit self,
  seat: SeatId,
  case: CaseId,
  until: Moment,
  take why: Note,
  notes_shown: Size,
) {
  // Its holder can always suspend a return, unless it has a note unread. Nobody else can.
  spec is_read = old @backlog.row(case) is some(was) and was.note_count <= notes_shown
  claim succeeds == (old @holds.row(seat)?.case == case and is_read)
  claim if succeeds { @holds.row(seat) is none } else { identical(self, old self) }
  claim @keeps_holds_but(old self, seat)
  claim if succeeds { @added_note(old self, case, old why, until) }
  claim if (old self).is_valid() { @is_valid() and @follows_history(old self) }

  var filing = @held_filing(seat, case)
  if filing.note_count > notes_shown { fail Rejection.unread }
  filing.suspended_until = until
  @set_filing(case, filing)
  @add_note(case, why)
  @holds.remove(seat)
}

// A change's time is rounded down to a millisecond, so a suspension lasts until that has passed.
fn Desk.overdue(self, now: Moment, limit: Size) -> List<CaseId> {
  @backlog.all_by(it => it.due).before(now).limit(limit).keys()
}

pub fn Desk.has_overdue(self, now: Moment) -> Bool { not @overdue(now, limit: 1).is_empty() }

// Ends the suspensions whose time is up, or as many as one change may, and returns their cases.
pub fn Desk.expire(edit self, now: Moment) -> List<CaseId> {
  // Only the overdue come back, and nothing else about any return changes.
  claim every case in result { (old self).is_overdue(case, now) }
  claim every case: CaseId {
    if result.has(case) and old @backlog.row(case) is some(was) {
      @backlog.row(case) == Filing { ..was, suspended_until: none }
    } else {
      @backlog.row(case) == old @backlog.row(case)
    }
  }

  claim identical(self, Desk {
    ..old self,
    backlog: @backlog,
    fronts: @fronts,
    comeback_count: @comeback_count,
  })

  claim if (old self).lists_every_pile() { @lists_every_pile() }

  // None is left behind unless the change is full.
  claim result.size == rows_per_change or every case: CaseId { not @is_overdue(case, now) }

  cases = @overdue(now, rows_per_change)
  for case in cases { @end_suspension(case) }
  cases
}

fn Desk.end_suspension(edit self, case: CaseId) {
  var filing = @unresolved_filing(case)
  if filing.suspended_until is none { return }
  filing.suspended_until = none
  @set_filing(case, filing)
  @comeback_count += 1
}

// ## Notes

fn Desk.add_note(edit self, case: CaseId, take added: Note) {
  var filing = @unresolved_filing(case)
  @notes.insert((case, filing.note_count), added)
  filing.note_count += 1
  @backlog.put(case, filing)
}

// Adds a taxpayer's reply to the notes of the return with that reference, and ends any suspension.
// Returns its case.
pub fn Desk.reply(edit self, reference: Reference, take reply: Note) -> CaseId {
  // Any unresolved return takes a reply, which ends its suspension and no other's.
  claim if (old self).is_valid() {
    succeeds == any case: CaseId { old @backlog.row(case)?.reference == reference }
  }

  claim if succeeds {
    @backlog.row(result)?.reference == reference and @added_note(old self, result, old reply, none)
  } else {
    identical(self, old self)
  }

  claim identical(@holds, old @holds)
  claim if (old self).is_valid() { @is_valid() and @follows_history(old self) }

  receipt = @receipts.get(reference) else fail Rejection.no_return

  // A flagged return's receipt has its own case, but a clean amendment's has its original's.
  case = receipt.amendments_wait_for else fail Rejection.settled
  if @backlog.get(case)?.reference != reference { fail Rejection.settled }
  @add_note(case, reply)
  @end_suspension(case)
  case
}

// Returns one of the notes of the return that the seat holds. There's no other way to get a note.
pub fn Desk.held_note(self, seat: SeatId, number: Int) -> Note? {
  claim result
    == if @holds.row(seat) is some(hold) { @notes.row((hold.case, number)) } else { none }

  hold = try @holds.get(seat)
  @notes.get((hold.case, number))
}

fn Desk.drop_notes(edit self, case: CaseId) {
  claim identical(self, Desk { ..old self, notes: @notes, half_dropped: @half_dropped })
  claim @half_dropped.differs_only_at(old @half_dropped, case)
  claim every other: CaseId, number: Int {
    if other != case {
      @notes.row((other, number)) == old @notes.row((other, number))
    }
  }

  // Those that are left aren't forgotten.
  claim @half_dropped.row(case) is not none
    or every number: Int { @notes.row((case, number)) is none }

  dropped = @notes.remove_range(:under(case), limit: rows_per_change)
  if dropped.size < rows_per_change {
    @half_dropped.remove(case)
  } else {
    @half_dropped.put(case, ())
  }
}

pub fn Desk.has_leftover_notes(self) -> Bool { @half_dropped.size() > 0 }

// Drops some more of the notes that resolved returns have left behind.
pub fn Desk.drop_leftover_notes(edit self) {
  case = @half_dropped.all().limit(1).keys().first() else return
  @drop_notes(case)
}

// ## Events for the log

pub fn Desk.note(edit self, entry: Entry) {
  claim identical(self, Desk { ..old self, events: @events })

  newest = @events.all().reversed().limit(1).keys().first() else 0
  @events.insert(newest + 1, entry)
}

pub fn Desk.events_after(self, number: Int) -> List<Entry> { @events.all().after(number).values() }

// The event with that number stays, so that the next is numbered after it.
pub fn Desk.forget_events_before(edit self, number: Int) {
  claim identical(self, Desk { ..old self, events: @events })

  for earlier in @events.all().before(number).keys() { @events.remove(earlier) }
}

// ## Counting

pub fn Desk.case_count(self) -> Size { @receipts.size() }

pub fn Desk.count_unresolved(self, needs: Clearance) -> Int {
  claim result == @unsuspended_size(needs) + @suspended_size(needs)

  @backlog.count_by(it => it.unsuspended, needs) + @count_suspended(needs)
}

pub fn Desk.count_suspended(self, needs: Clearance) -> Int {
  claim result == @suspended_size(needs)

  @backlog.count_by(it => it.suspended, needs)
}

// Returns what each held return needs.
pub fn Desk.held_needs(self) -> List<Clearance> {
  claim result.size == @holds.entries().size
  claim every at, needs in result { @backlog.row(@holds.entries()[at].1.case)?.needs == needs }

  @holds.all().values().map(hold => @unresolved_filing(hold.case).needs)
}
