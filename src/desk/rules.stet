// What's checked on every change to the desk, and what's proved of every one.
part of desk

pub Desk is saved_state.Stored {
  // A `proved require` is proved of every change only if it's here, and not in a helper.
  fn rules(before: Desk, after: Desk, edit tx: saved_state.Tx) {
    kept = tx.keeps_rule("only a held return leaves the backlog", only_held_leave(before, after))
    proved require kept

    kept_links =
      tx.keeps_rule("a return keeps its filers and its original", links_are_fixed(before, after))
    proved require kept_links

    kept_needs =
      tx.keeps_rule("a return keeps its reasons, and stays escalated", needs_last(before, after))
    proved require kept_needs

    kept_resolved = tx.keeps_rule("a resolved return stays resolved", only_new_join(before, after))
    proved require kept_resolved

    kept_suspensions = suspensions_last(before, after, tx.now)
    tx.guard_rule("a suspension lasts until its reply or its time", kept_suspensions)

    kept_corrections =
      tx.keeps_rule("only a held return is corrected, for good", corrections_last(before, after))
    proved require kept_corrections

    // The rest are proved, and never checked.
    if not tx.skips_proof {
      // A number is the same taxpayer's for good.
      proved require after.taxpayers.keeps(before.taxpayers)

      // No taxpayer is held twice, no amendment is held while its original is unresolved, and no
      // return while it's suspended. Every correction passes the check.
      proved require if before.is_valid() { after.is_valid() }
      proved require if before.is_valid() { kept_suspensions }

      // The ids and links that those rules rest on are true to the returns as they were submitted.
      proved require if before.is_valid() { after.follows_history(before) }
      proved require if before.is_valid() { after.keeps_last_corrections(before) }

      // A return is handed out in the change that frees it, and only ever in the right order.
      proved require if before.is_valid() { after.serves_its_line(before) }
    }
  }
}

fn only_held_leave(before: Desk, after: Desk) -> Bool {
  after.backlog.all_changes(before.backlog, (case, was, now) => {
    was is none or now is not none or before.holds.all().values().any(hold => hold.case == case)
  })
}

fn links_are_fixed(before: Desk, after: Desk) -> Bool {
  after.receipts.all_old_rows(before.receipts, _ => false)
    and after.backlog.all_changes(before.backlog, (_, was, now) => {
      was is none
        or now is none
        or (was?.waits_for == now?.waits_for
          and was?.amends == now?.amends
          and was?.as_filed == now?.as_filed)
    })
}

fn needs_last(before: Desk, after: Desk) -> Bool {
  after.backlog.all_changes(before.backlog, (_, was, now) => {
    if was is some(earlier) and now is some(later) {
      later.needs.reasons == earlier.needs.reasons
        and (later.needs.is_senior or not earlier.needs.is_senior)
    } else {
      true
    }
  })
}

fn only_new_join(before: Desk, after: Desk) -> Bool {
  after.backlog.all_changes(before.backlog, (case, was, _) => {
    was is not none or Int(case) > before.case_count()
  })
}

fn suspensions_last(before: Desk, after: Desk, time: Moment) -> Bool {
  after.backlog.all_changes(before.backlog, (case, was, now) => {
    if was is some(earlier) and earlier.suspended_until is some(until) and now is some(later) {
      has_reply = later.note_count > earlier.note_count
        and after.notes.get((case, earlier.note_count))?.kind is some(:reply)
      later.suspended_until == until
        or (later.suspended_until is none and (has_reply or until < time))
    } else {
      true
    }
  })
}

fn corrections_last(before: Desk, after: Desk) -> Bool {
  after.backlog.all_changes(before.backlog, (case, was, now) => {
    now is none
      or now?.corrected == was?.corrected
      or (now?.corrected is not none and before.holds.all().values().any(it => it.case == case))
  })
}
