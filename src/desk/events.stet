// The events that changes leave for the log.
part of desk

pub fn Desk.add_event(edit self, entry: Entry) {
  claim identical(self, Desk { ..old self, events: @events })

  newest = @events.all().reversed().limit(1).keys().first() else 0
  @events.insert(newest + 1, entry)
}

pub fn Desk.events_after(self, number: Int) -> List<Entry> { @events.all().after(number).values() }

// The event with that number stays, so that the next is numbered after it.
pub fn Desk.forget_events_before(edit self, number: Int) {
  claim identical(self, Desk { ..old self, events: @events })

  for earlier in @events.all().before(number).keys() { @events.remove(earlier) }
}
