// The firm's own calendar. Its clock is Vietnam's, which is 7 hours ahead of UTC all year. Its days
// begin at midnight, and its weeks on Monday.
import time
import ./minutes { Minute, Span }

pub const minutes_per_day = 24 * 60
const minutes_ahead_of_utc = 7 * 60

// A week is named by its Monday.
pub type Week = time.Date where is_supported(it) and it.weekday() == 1

// Requests may name dates from 2000 to 2099. That leaves room in a Minute for the weeks and billing
// periods around them.
pub fn is_supported(date: time.Date) -> Bool { 2000 <= date.year <= 2099 }

pub const last_date = time.Date { year: 2099, month: 12, day: 31 }

pub fn midnight(date: time.Date) -> Minute { date.day_number() * minutes_per_day }

pub fn minute_at(date: time.Date, clock: time.TimeOfDay) -> Minute {
  midnight(date) + since_midnight(clock)
}

pub fn since_midnight(clock: time.TimeOfDay) -> Int { clock.hour * 60 + clock.minute }

pub fn minute_of(moment: Moment) -> Minute { moment.seconds() / 60 + minutes_ahead_of_utc }

pub fn date_of(minute: Minute) -> time.Date { time.Date.from_day_number(minute / minutes_per_day) }

pub fn days_after(date: time.Date, days: Int) -> time.Date {
  date.plus_days(days) else panic("supported dates are far from the ends of a Date's range")
}

pub fn day_span(date: time.Date) -> Span {
  Span { start: midnight(date), end: midnight(date) + minutes_per_day }
}

pub fn week_span(week: Week) -> Span {
  Span { start: midnight(week), end: midnight(week) + 7 * minutes_per_day }
}

pub fn dates_in(week: Week) -> List<time.Date> { week.through(days_after(week, 6)) }

pub fn mondays(first: time.Date, last: time.Date) -> List<Week> {
  claim every monday: Week { result.has(monday) == (first <= monday <= last) }

  first.through(last).filter_map(date => Week.of(date))
}

// As in 2027-01-04T09:00.
pub fn show_minute(minute: Minute) -> Text {
  clock = minute % minutes_per_day
  "{date_of(minute)}T{(clock / 60).zero_pad(2)}:{(clock % 60).zero_pad(2)}"
}

pub fn show_span(span: Span) -> Text { "{show_minute(span.start)} {show_minute(span.end)}" }
