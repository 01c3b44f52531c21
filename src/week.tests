import ./samples { date }

test "the firm's clock is seven hours ahead of UTC" {
  moment = time.parse("2027-01-03T17:30:00Z") else panic("that's a time")
  expect show_minute(minute_of(moment)) == "2027-01-04T00:30"
}

test "a week runs from one Monday's midnight to the next" {
  expect show_span(week_span(date("2026-12-28"))) == "2026-12-28T00:00 2027-01-04T00:00"
  expect show_span(week_span(date("2099-12-28"))) == "2099-12-28T00:00 2100-01-04T00:00"
  expect Week.of(date("2027-01-05")) is none
  expect Week.of(date("1999-12-27")) is none
}
