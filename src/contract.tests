import ./minutes { between }

type Small = Int where 0 <= it <= 10

test "a cap goes to the earliest minutes, and then to the first in the list" (
  people: List<(List<(Small, Small)>, Small)>,
  allowance: Small,
) {
  day = Span { start: 2, end: 10 }
  sets = people.map(((ends, _)) => MinuteSet.of(ends.filter_map(((a, b)) => between(a, b))))
  var stints = List<Stint>()
  for i, set in sets {
    stints.push(Stint { person: "p{i}", work: set, end: max(people[i].1, 2) })
  }

  var expected = List.filled(stints.size, 0)
  for minute in day.start..day.end {
    for i, stint in stints {
      is_working = minute < stint.end and stint.work.spans.any(span => span.has(minute))
      if is_working and expected.sum() < allowance { expected[i] += 1 }
    }
  }

  expect share_allowance(stints, day, allowance).map(share => share.size(day)) == expected
}
