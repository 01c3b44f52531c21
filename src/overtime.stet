// The firm's overtime rules, and how they divide one person's week.
import time
import ./minutes { Allowance, counts_each_minute_once, Minute, MinuteSet, Span }
import ./week { date_of, dates_in, day_span, minute_at, minutes_per_day, since_midnight, Week }

pub type Percent = Int where 0 <= it <= 1_000
pub type Weekday = Int where 1 <= it <= 7  // 1 is Monday.

pub type Kind = regular | overtime | rest_day | holiday

// What a kind of work costs, as a percentage of the person's rate.
pub data Percents { by_day: Percent, at_night: Percent }

pub data Rules {
  normal_day: Allowance,
  normal_week: Allowance,
  rest_days: List<Weekday>,
  night_starts: time.TimeOfDay,
  night_ends: time.TimeOfDay,
  longest_break: Allowance,
  regular: Percents,
  overtime: Percents,
  rest_day: Percents,
  holiday: Percents,
}

// A stretch of one day in which all of a person's work is of one kind.
pub data Band { span: Span, kind: Kind, is_night: Bool }

pub spec fn Rules.percent_for(self, kind: Kind, at_night: Bool) -> Percent {
  percents = [@regular, @overtime, @rest_day, @holiday][Int(kind)]
  if at_night { percents.at_night } else { percents.by_day }
}

pub fn Rules.percent(self, band: Band) -> Percent {
  claim result == @percent_for(band.kind, band.is_night)

  percents = match band.kind {
    :regular => @regular
    :overtime => @overtime
    :rest_day => @rest_day
    :holiday => @holiday
  }

  if band.is_night { percents.at_night } else { percents.by_day }
}

// **Overtime.** The kind of one minute of a person's work, as README.md defines it.
pub spec fn Rules.kind_of(
  self,
  week: Week,
  holidays: [time.Date],
  worked: MinuteSet,
  minute: Minute,
) -> Kind {
  date = date_of(minute)
  if holidays.has(date) { return :holiday }
  if @rest_days.has(date.weekday()) { return :rest_day }
  today = worked.minutes_between(minute - minute % minutes_per_day, minute)
  this_week = @normal_minutes(week, holidays, worked, date.day_number() - week.day_number()) + today
  if today < @normal_day and this_week < @normal_week { :regular } else { :overtime }
}

// The work in the week's first few days that was neither on a day off nor past a normal day.
pub spec fn Rules.normal_minutes(
  self,
  week: Week,
  holidays: [time.Date],
  worked: MinuteSet,
  days: Int,
) -> Int {
  if not 1 <= days <= 7 { return 0 }
  earlier = @normal_minutes(week, holidays, worked, days - 1)
  date = time.Date.from_day_number(week.day_number() + days - 1)
  if holidays.has(date) or @rest_days.has(date.weekday()) { return earlier }
  start = date.day_number() * minutes_per_day
  earlier + min(@normal_day, worked.minutes_between(start, start + minutes_per_day))
}

// Less time has passed since the night last began than the night lasts.
pub spec fn Rules.is_at_night(self, minute: Int) -> Bool {
  dusk = since_midnight(@night_starts)
  (minute - dusk).floor_mod(minutes_per_day)
    < (since_midnight(@night_ends) - dusk).floor_mod(minutes_per_day)
}

pub spec fn Rules.is_right(
  self,
  band: Band,
  week: Week,
  holidays: [time.Date],
  worked: MinuteSet,
) -> Bool {
  every minute: Minute {
    if band.span.has(minute) and worked.has(minute) {
      band.kind == @kind_of(week, holidays, worked, minute)
        and band.is_night == @is_at_night(minute)
        and date_of(band.span.start) == date_of(minute)
    }
  }
}

// Divides the whole week into bands, in order. `worked` is the person's work on every project.
pub fn Rules.bands(self, week: Week, holidays: [time.Date], worked: MinuteSet) -> List<Band> {
  claim every band in result { @is_right(band, week, holidays, worked) }

  var bands = List<Band>(), left_this_week = @normal_week
  for days, date in dates_in(week) {
    invariant left_this_week == max(@normal_week - @normal_minutes(week, holidays, worked, days), 0)

    prove days < 7 and date.day_number() == week.day_number() + days
    prove date == time.Date.from_day_number(week.day_number() + days)
    day = day_span(date)

    if @day_off(date, holidays) is some(kind) {
      bands.append(@split_at_night(day, kind))
      continue
    }

    overtime_starts = worked.end_of_allowance(day, min(@normal_day, left_this_week))

    // A count of minutes never falls, so all the work before that time is regular, and none after.
    proof counts_each_minute_once(worked, overtime_starts, overtime_starts + 1)
    prove if overtime_starts < day.end { worked.minutes_between(overtime_starts + 1, day.end) >= 0 }

    prove every minute: Minute {
      if day.has(minute) and worked.has(minute) {
        @kind_of(week, holidays, worked, minute)
          == if minute < overtime_starts { Kind.regular } else { :overtime }
      }
    } by {
      if minute < overtime_starts {
        counts_each_minute_once(worked, minute, minute + 1)
        counts_each_minute_once(worked, minute + 1, overtime_starts)
      } else {
        counts_each_minute_once(worked, overtime_starts, minute)
      }
    }

    left_this_week -= worked.count_between(day.start, overtime_starts)
    if minutes.between(day.start, overtime_starts) is some(span) {
      bands.append(@split_at_night(span, :regular))
    }

    if minutes.between(overtime_starts, day.end) is some(span) {
      bands.append(@split_at_night(span, :overtime))
    }
  }

  bands
}

fn Rules.day_off(self, date: time.Date, holidays: [time.Date]) -> Kind? {
  if holidays.has(date) { return :holiday }
  if @rest_days.has(date.weekday()) { :rest_day } else { none }
}

fn Rules.split_at_night(self, span: Span, kind: Kind) -> List<Band> {
  proved require span.start / minutes_per_day == (span.end - 1) / minutes_per_day

  claim every band in result {
    band.kind == kind and span.contains(band.span) and every minute: Minute {
      if band.span.has(minute) { band.is_night == @is_at_night(minute) }
    }
  }

  date = date_of(span.start)
  dusk = minute_at(date, @night_starts)
  dawn = minute_at(date, @night_ends)
  span.cut_at([dusk, dawn]).map(piece => {
    Band { span: piece, kind, is_night: is_night(piece.start, dusk, dawn) }
  })
}

fn is_night(minute: Minute, dusk: Minute, dawn: Minute) -> Bool {
  if dusk <= dawn { dusk <= minute < dawn } else { minute < dawn or minute >= dusk }
}
