// A client's billing calendar: when its days and its billing periods begin.
import time
import tzdata
import zone { LocalTime, Zone }
import ./minutes { between, Minute, Span }
import ./week { days_after, minute_of, Week, week_span }

pub type ZoneName = Text where tzdata.load(it) is not none
pub type DayOfMonth = Int where 1 <= it <= 31

// A billing period is named by the month in which it begins.
pub type Period = time.YearMonth

// No week reaches into a later one.
pub const last_period = Period { year: 2100, month: 1 }

pub data Calendar { zone: ZoneName, day_starts: time.TimeOfDay, period_starts: DayOfMonth }

// The part of one of the client's days that falls in one of the firm's weeks.
pub data ClientDay { date: time.Date, period: Period, span: Span }

// Divides the whole week among the client's days, in order.
pub fn Calendar.days_in(self, week: Week) -> List<ClientDay> {
  clocks = tzdata.load(@zone) else panic("a ZoneName is in the database")

  // A client's day begins less than two days from the firm's day of the same date.
  days_after(week, -3).through(days_after(week, 8)).filter_map(date => {
    whole_day = try between(@start_of(date, clocks), @start_of(days_after(date, 1), clocks))
    some(ClientDay { date, period: @period_of(date), span: try whole_day.overlap(week_span(week)) })
  })
}

fn Calendar.start_of(self, date: time.Date, clocks: Zone) -> Minute {
  match clocks.to_moment(LocalTime { date, time: @day_starts }) {
    :unique(moment) | :ambiguous(moment, _) | :skipped(_, moment) => minute_of(moment)
  }
}

// In a month that's too short for `period_starts`, the period begins on the last day.
pub fn Calendar.period_of(self, date: time.Date) -> Period {
  if date >= date.with_day(@period_starts) { return date.year_month() }
  days_after(date.with_day(1), -1).year_month()
}

// The first and last of the firm's dates that any client's day of this date can touch.
pub fn firm_dates_around_day(date: time.Date) -> (time.Date, time.Date) {
  (days_after(date, -1), days_after(date, 2))
}

// The same for a billing period, which ends by the last day of the next month.
pub fn firm_dates_around(period: Period) -> (time.Date, time.Date) {
  (
    firm_dates_around_day(period.first_day()).0,
    firm_dates_around_day(days_after(period.last_day(), 31)).1,
  )
}
