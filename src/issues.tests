import ./samples { january }
import ./sheet { Entry }

// The entries are numbered from 1.
fn found(spans: [Span], elsewhere: [Span] = [], breaks: List<Span> = []) -> List<(Span, Problem)> {
  entries = List.filled_by(spans.size, i => Entry { id: i + 1, span: spans[i], note: "" })
  bookings = elsewhere.map(span => Booking { project: "app", span })
  find("lan", Timecard { entries, breaks }, bookings, 60).map(issue => (issue.span, issue.problem))
}

test "entries that only touch, and a break no longer than the longest, aren't issues" {
  expect found([january(4, 9, 12), january(4, 8, 9), january(4, 13, 17)], [january(4, 17, 18)])
    == []
}

test "an overlap is found even with other entries in between" {
  expect found([january(4, 8, 17), january(4, 9, 10), january(4, 16, 18)])
    == [(january(4, 9, 10), :overlap(2, 1)), (january(4, 16, 17), :overlap(3, 1))]
}

test "an entry clashes with time that another project has closed" {
  expect found([january(4, 8, 12)], [january(4, 6, 8), january(4, 11, 14)])
    == [(january(4, 11, 12), :clash(1, "app"))]
}

test "a gap is explained by other work or by a break" {
  day = [january(4, 8, 10), january(4, 15, 17)]
  expect found(day) == [(january(4, 10, 15), :gap)]
  expect found(day, [january(4, 10, 12)]) == [(january(4, 12, 15), :gap)]
  expect found(day, [january(4, 10, 12)], [january(4, 12, 14)]) == []
}

test "neither the night nor the time before other work is a gap" {
  expect found([january(4, 8, 17), january(5, 8, 10)], [january(5, 15, 17)]) == []
  expect found([january(4, 20, 24), january(5, 8, 10)]) == []
}
