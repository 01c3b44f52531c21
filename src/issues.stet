// The overlaps and gaps that a lead has to resolve before a week can be closed or posted.
import ./minutes { Allowance, MinuteSet, Span }
import ./names { Name }
import ./sheet { Timecard }
import ./timeline { Booking }
import ./week { date_of, day_span, show_span }

pub type Problem =
  | overlap(entry: Int, other_entry: Int)
  | clash(entry: Int, project: Name)  // Another project has already closed this time.
  | gap

pub data Issue { person: Name, span: Span, problem: Problem }

pub fn Issue.line(self) -> Text {
  place = "{@person} {show_span(@span)}"
  match @problem {
    :overlap(entry, other) => "overlap {place} entry {entry} entry {other}"
    :clash(entry, project) => "overlap {place} entry {entry} project {project}"
    :gap => "gap {place}"
  }
}

// `elsewhere` is the person's closed work on other projects, in order.
pub fn find(
  person: Name,
  card: Timecard,
  elsewhere: [Booking],
  longest_break: Allowance,
) -> List<Issue> {
  found = overlaps(person, card)
    + clashes(person, card, elsewhere)
    + gaps(card, elsewhere, longest_break).map(span => Issue { person, span, problem: :gap })
  found.sorted_by(issue => issue.span.start)
}

// Each entry is only compared with the earlier one that ends last, so that a pile of copies doesn't
// make an issue for every pair.
fn overlaps(person: Name, card: Timecard) -> List<Issue> {
  entries = card.in_order()
  var found = List<Issue>(), ends_last = 0
  for index in 1..entries.size {
    entry = entries[index]
    earlier = entries[ends_last]
    if entry.span.overlap(earlier.span) is some(span) {
      found.push(Issue { person, span, problem: :overlap(entry.id, earlier.id) })
    }

    if entry.span.end > earlier.span.end { ends_last = index }
  }

  found
}

// Only an entry's first clash is reported, for the same reason.
fn clashes(person: Name, card: Timecard, elsewhere: [Booking]) -> List<Issue> {
  card.entries.filter_map(entry => {
    booking =
      try elsewhere.get(elsewhere.partition_point(each => each.span.end <= entry.span.start))
    span = try entry.span.overlap(booking.span)
    some(Issue { person, span, problem: :clash(entry.id, booking.project) })
  })
}

fn gaps(card: Timecard, elsewhere: [Booking], longest_break: Allowance) -> List<Span> {
  work = card.work()
  explained = MinuteSet.of(card.spans() + card.breaks + elsewhere.map(booking => booking.span))
  explained.holes().filter(hole => hole.size() > longest_break and interrupts_a_day(hole, work))
}

fn interrupts_a_day(hole: Span, work: MinuteSet) -> Bool {
  day = day_span(date_of(hole.start))
  work.count_between(day.start, hole.start) > 0 and work.count_between(hole.end, day.end) > 0
}
