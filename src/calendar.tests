import ./samples { clock, date }
import ./week { date_of, show_span }

fn calendar(name: ZoneName, day_starts: Str, period_starts: DayOfMonth = 1) -> Calendar {
  Calendar { zone: name, day_starts: clock(day_starts), period_starts }
}

fn shown(day: ClientDay) -> Text { "{day.date} {day.period} {show_span(day.span)}" }

test "Monday morning in Vietnam is still Sunday, and last month, in New York" {
  days = calendar("America/New_York", "00:00").days_in(date("2027-02-01"))
  expect days.size == 8
  expect shown(days[0]) == "2027-01-31 2027-01 2027-02-01T00:00 2027-02-01T12:00"
  expect shown(days[1]) == "2027-02-01 2027-02 2027-02-01T12:00 2027-02-02T12:00"
}

test "a day is shorter or longer when the client's clocks change" {
  berlin = calendar("Europe/Berlin", "00:00")
  expect shown(berlin.days_in(date("2027-03-29"))[0])
    == "2027-03-28 2027-03 2027-03-29T00:00 2027-03-29T05:00"
  expect shown(berlin.days_in(date("2027-11-01"))[0])
    == "2027-10-31 2027-10 2027-11-01T00:00 2027-11-01T06:00"
}

test "a day begins the first time that the clocks show its start, or an hour on if they skip it" {
  berlin = calendar("Europe/Berlin", "02:30")
  expect shown(berlin.days_in(date("2027-03-22"))[7])
    == "2027-03-28 2027-03 2027-03-28T08:30 2027-03-29T00:00"
  expect shown(berlin.days_in(date("2027-10-25"))[7])
    == "2027-10-31 2027-10 2027-10-31T07:30 2027-11-01T00:00"
}

test "a period is named by the month in which it begins" {
  expect "{calendar("UTC", "00:00", 26).period_of(date("2027-01-25"))}" == "2026-12"
  expect "{calendar("UTC", "00:00", 26).period_of(date("2027-01-26"))}" == "2027-01"
  expect "{calendar("UTC", "00:00", 31).period_of(date("2027-02-27"))}" == "2027-01"
  expect "{calendar("UTC", "00:00", 31).period_of(date("2027-02-28"))}" == "2027-02"
}

// Samoa skipped 30 December 2011, and the others are the first and last weeks and two clock
// changes.
test "in every zone, each minute of a week is in exactly one of the client's days" {
  week: Week = date(each("2000-01-03", "2011-12-26", "2027-03-08", "2027-10-25", "2099-12-28"))
  day_starts = each("00:00", "02:30", "23:59")
  for name in tzdata.names() {
    var reached = week_span(week).start
    for day in calendar(name, day_starts, 31).days_in(week) {
      expect day.span.start == reached
      for (first, last) in [firm_dates_around_day(day.date), firm_dates_around(day.period)] {
        expect first <= date_of(day.span.start) and date_of(day.span.end - 1) <= last
      }

      reached = day.span.end
    }

    expect reached == week_span(week).end
  }
}
