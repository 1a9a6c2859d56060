// The supervisors' view of the backlog. It's made of counts alone.
import json { Json }
import ./clearance { Clearance, every_clearance }
import ./desk { Desk }
import ./reasons { Reason }

// The held, escalated and suspended returns are among the unresolved ones.
data Counts is Json { unresolved: Int, held: Int, escalated: Int, suspended: Int }

pub data Queue { needs: Clearance, unresolved: Int, suspended: Int }

// All that the report is made from.
pub data Tally { queues: List<Queue>, held: List<Clearance> }

pub fn tally(desk: Desk) -> Tally {
  claim result.queues.size == every_clearance.size
  claim every at, queue in result.queues {
    queue.needs == every_clearance[at]
      and queue.unresolved == desk.unsuspended_size(queue.needs) + queue.suspended
      and queue.suspended == desk.suspended_size(queue.needs)
  }

  var queues = List<Queue>()
  for needs in every_clearance {
    queues.push(Queue {
      needs,
      unresolved: desk.count_unresolved(needs),
      suspended: desk.count_suspended(needs),
    })
  }

  Tally { queues, held: desk.held_needs() }
}

// A return with several reasons counts under each, but only once under "all".
pub fn describe(counted: Tally) -> Text {
  Tally { queues, held } = counted
  var report = json.object().put("all", count(queues, held))
  for reason in Reason.all {
    with_reason = queues.filter(queue => queue.needs.reasons.has(reason))
    report = report.put(reason.name, count(with_reason, held))
  }

  report.finish()
}

fn count(queues: [Queue], held: [Clearance]) -> Counts {
  Counts {
    unresolved: queues.sum(queue => queue.unresolved),
    held: held.count(needs => queues.any(queue => queue.needs == needs)),
    escalated: queues.filter(queue => queue.needs.is_senior).sum(queue => queue.unresolved),
    suspended: queues.sum(queue => queue.suspended),
  }
}
