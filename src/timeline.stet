// One person's closed work in one week, across all projects. Statements are priced from here and
// nowhere else, and a Timeline can't hold a minute twice.
part proofs/timeline

import server/store
import ./minutes { canonical_form_is_unique, covers, MinuteSet, Span }
import ./names { Name }

pub data Booking { project: Name, span: Span }

pub type Timeline { pub readonly bookings: List<Booking> = [] }
  // **Charging once.** No minute is in two bookings, whether of one project or of two.
  claim every i in 1..@bookings.size { @bookings[i - 1].span.end <= @bookings[i].span.start }

pub Timeline is store.Row

pub fn Timeline.new() -> Timeline { Timeline {} }

pub spec fn Timeline.gives(self, minute: Int, project: Name) -> Bool {
  any booking in @bookings {
    booking.project == project and booking.span.start <= minute < booking.span.end
  }
}

pub spec fn Timeline.has(self, minute: Int) -> Bool {
  any booking in @bookings { booking.span.start <= minute < booking.span.end }
}

pub fn Timeline.work_on(self, project: Name) -> MinuteSet {
  claim every minute: Int { covers(result.spans, minute) == @gives(minute, project) }

  MinuteSet.of(@bookings.filter(booking => booking.project == project).map(booking => booking.span))
}

pub fn Timeline.all_work(self) -> MinuteSet {
  claim every minute: Int { result.has(minute) == @has(minute) }

  MinuteSet.of(@bookings.map(booking => booking.span))
}

pub fn Timeline.apart_from(self, project: Name) -> List<Booking> {
  @bookings.filter(booking => booking.project != project)
}

// Replaces a project's bookings. Returns none if another project has any of those minutes.
pub fn Timeline.rebooked(self, project: Name, work: MinuteSet) -> Timeline? {
  // The project gets just that work, and the others keep theirs.
  claim if result is some(after) {
    every minute: Int { after.gives(minute, project) == covers(work.spans, minute) }
  }

  claim if result is some(after) {
    every minute: Int, other: Name {
      other == project or after.gives(minute, other) == @gives(minute, other)
    }
  }

  var bookings = @apart_from(project)
  bookings.append(work.spans.map(span => Booking { project, span }))
  bookings.sort_by(booking => booking.span.start)
  for i in 1..bookings.size {
    if bookings[i - 1].span.end > bookings[i].span.start { return none }
  }

  Timeline { bookings }
}
