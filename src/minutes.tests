type Small = Int where 0 <= it <= 12

fn span(start: Minute, end: Minute) -> Span { Span { start, end } }

test "spans that touch or overlap are merged, in any order" {
  set = MinuteSet.of([span(8, 9), span(3, 5), span(0, 3), span(1, 2)])
  expect set.spans == [span(0, 5), span(8, 9)]
}

test "spans that only touch don't overlap" {
  expect span(0, 3).overlap(span(3, 5)) is none
  expect span(0, 4).overlap(span(3, 5)) == span(3, 4)
}

test "a set counts each of its minutes once" (ends: List<(Small, Small)>, limit: Small) {
  spans = ends.filter_map(((start, end)) => between(start, end))
  var count = 0
  for minute in 0..limit {
    if spans.any(each => each.has(minute)) { count += 1 }
  }

  expect MinuteSet.of(spans).count_before(limit) == count
}
