// The supervisors' view of the backlog. It's made of counts alone.
import json { Json }
import ./clearance { Clearance, every_clearance }
import ./desk { Desk }
import ./reasons { Reason }

// The held and escalated returns are among the unresolved ones.
data Counts is Json { unresolved: Int, held: Int, escalated: Int }

// A return with several reasons counts under each, but only once under "all".
pub fn describe(desk: Desk) -> Text {
  var report = json.object().put("all", count(desk, every_clearance))
  for reason in Reason.all {
    queues = every_clearance.filter(needs => needs.reasons.has(reason))
    report = report.put(reason.name, count(desk, queues))
  }

  report.finish()
}

fn count(desk: Desk, queues: [Clearance]) -> Counts {
  Counts {
    unresolved: queues.sum(needs => desk.count_unresolved(needs)),
    held: desk.held_needs().count(needs => queues.has(needs)),
    escalated: queues.filter(needs => needs.is_senior).sum(needs => desk.count_unresolved(needs)),
  }
}
