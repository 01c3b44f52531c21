import ./samples { clock, date, january, vietnam }

// The hours worked at each percentage, in the order they were worked.
fn hours(rules: Rules, spans: [Span], holidays: [time.Date] = []) -> Text {
  worked = MinuteSet.of(spans)
  rules.bands(date("2027-01-04"), holidays, worked)
    .filter_map(band => {
      count = worked.count_between(band.span.start, band.span.end)
      if count > 0 { some("{count / 60}h@{rules.percent(band)}") } else { none }
    })
    .join(" ")
}

test "overtime begins after a normal day's work, not counting breaks" {
  expect hours(vietnam(), [january(4, 8, 12), january(4, 13, 17)]) == "8h@100"
  expect hours(vietnam(), [january(4, 8, 12), january(4, 13, 23)]) == "8h@100 5h@150 1h@200"
}

test "a shift that passes midnight begins a new day there" {
  expect hours(vietnam(), [january(4, 13, 31)]) == "8h@100 1h@150 2h@200 6h@130 1h@100"
}

test "overtime begins after a normal week's work, not counting earlier overtime" {
  rules = Rules { ..vietnam(), normal_week: 10 * 60 }
  expect hours(rules, [january(4, 8, 17), january(5, 8, 13), january(6, 8, 9)])
    == "8h@100 1h@150 2h@100 3h@150 1h@150"
}

test "a day off has its own percentage, and uses none of the normal week" {
  rules = Rules { ..vietnam(), normal_week: 60, rest_days: [1, 2] }
  work = [january(4, 8, 23), january(5, 8, 23), january(6, 8, 9)]
  expect hours(rules, work, [date("2027-01-05")]) == "14h@200 1h@270 14h@300 1h@390 1h@100"
}

test "the night needn't pass midnight, and may be empty" {
  early = Rules { ..vietnam(), night_starts: clock("01:00"), night_ends: clock("03:00") }
  expect hours(early, [january(4, 0, 4)]) == "1h@100 2h@130 1h@100"
  expect hours(Rules { ..early, night_ends: clock("01:00") }, [january(4, 0, 4)]) == "1h@100 3h@100"
}
