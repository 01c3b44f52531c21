// A client's billing calendar: when its days and its billing periods begin.
import time
import tzdata
import zone { LocalTime, Zone }
import ./minutes { between, Minute, Span }
import ./week { days_after, minute_of, Week, week_span }

pub type ZoneName = Text where tzdata.load(it) is not none
pub type DayOfMonth = Int where 1 <= it <= 31

// A billing period is named by the month in which it begins.
pub type Period = time.YearMonth

// No week reaches into a later one.
pub const last_period = Period { year: 2100, month: 1 }

pub data Calendar { zone: ZoneName, day_starts: time.TimeOfDay, period_starts: DayOfMonth }

// The part of one of the client's days that falls in one of the firm's weeks.
pub data ClientDay { date: time.Date, period: Period, span: Span }

// The days are in order, and each minute of the week is in just one.
pub spec fn fill_week(days: [ClientDay], week: Week) -> Bool {
  days.size > 0
    and days[0].span.start == week_span(week).start
    and days[days.size - 1].span.end == week_span(week).end
    and every i in 1..days.size {
      days[i - 1].span.end == days[i].span.start and days[i - 1].date < days[i].date
    }
}

// Divides the whole week among the client's days, in order.
pub fn Calendar.days_in(self, week: Week) -> List<ClientDay> {
  claim fill_week(result, week)
  claim every day in result {
    @is_in_period(day.date, day.period) and -2 <= day.date.day_number() - week.day_number() <= 7
  }

  clocks = tzdata.load(@zone) else panic("a ZoneName is in the database")

  // These are the days that can touch the week, by `firm_dates_around_day`.
  days = days_after(week, -2).through(days_after(week, 7)).filter_map(date => {
    whole_day = try between(@start_of(date, clocks), @start_of(days_after(date, 1), clocks))
    some(ClientDay { date, period: @period_of(date), span: try whole_day.overlap(week_span(week)) })
  })

  // A proof knows nothing of the time zone database, so this much is checked.
  has_both_ends = days.first()?.span.start == week_span(week).start
    and days.last()?.span.end == week_span(week).end
  has_no_holes = every i in 1..days.size {
    days[i - 1].span.end == days[i].span.start and days[i - 1].date < days[i].date
  }

  if not (has_both_ends and has_no_holes) { panic("a zone's days fill the week") }
  days
}

fn Calendar.start_of(self, date: time.Date, clocks: Zone) -> Minute {
  match clocks.to_moment(LocalTime { date, time: @day_starts }) {
    :unique(moment) | :ambiguous(moment, _) | :skipped(_, moment) => minute_of(moment)
  }
}

// In a month that's too short for `period_starts`, the period begins on the last day.
pub spec fn Calendar.is_in_period(self, date: time.Date, period: Period) -> Bool {
  has_begun = date.day >= @period_starts or date == date.year_month().last_day()
  period.months_until(date.year_month()) == if has_begun { 0 } else { 1 }
}

pub fn Calendar.period_of(self, date: time.Date) -> Period {
  claim @is_in_period(date, result)

  if date >= date.with_day(@period_starts) { return date.year_month() }
  days_after(date.with_day(1), -1).year_month()
}

// The first and last of the firm's dates that any client's day of this date can touch.
pub fn firm_dates_around_day(date: time.Date) -> (time.Date, time.Date) {
  (days_after(date, -1), days_after(date, 2))
}

// The same for a billing period, which ends by the last day of the next month.
pub fn firm_dates_around(period: Period) -> (time.Date, time.Date) {
  (
    firm_dates_around_day(period.first_day()).0,
    firm_dates_around_day(days_after(period.last_day(), 31)).1,
  )
}
