// The lemma about timelines that splitting.stet needs.
part of timeline

pub proof fn same_bookings_same_work(one: Timeline, other: Timeline, project: Name) {
  require every minute: Int, each: Name { one.gives(minute, each) == other.gives(minute, each) }
  claim one.work_on(project) == other.work_on(project) by {
    canonical_form_is_unique(one.work_on(project).spans, other.work_on(project).spans)
  }

  claim one.all_work() == other.all_work() by {
    prove every minute: Int {
      every booking in one.bookings {
        if booking.span.has(minute) { one.gives(minute, booking.project) and other.has(minute) }
      }
    }

    canonical_form_is_unique(one.all_work().spans, other.all_work().spans)
  }
}
