// The firm's overtime rules, and how they divide one person's week.
import time
import ./minutes { Allowance, Minute, MinuteSet, Span }
import ./week { date_of, dates_in, day_span, minute_at, Week }

pub type Percent = Int where 0 <= it <= 1_000
pub type Weekday = Int where 1 <= it <= 7  // 1 is Monday.

pub type Kind = regular | overtime | rest_day | holiday

// What a kind of work costs, as a percentage of the person's rate.
pub data Percents { by_day: Percent, at_night: Percent }

pub data Rules {
  normal_day: Allowance,
  normal_week: Allowance,
  rest_days: List<Weekday>,
  night_starts: time.TimeOfDay,
  night_ends: time.TimeOfDay,
  longest_break: Allowance,
  regular: Percents,
  overtime: Percents,
  rest_day: Percents,
  holiday: Percents,
}

// A stretch of one day in which all of a person's work is of one kind.
pub data Band { span: Span, kind: Kind, is_night: Bool }

pub fn Rules.percent(self, band: Band) -> Percent {
  percents = match band.kind {
    :regular => @regular
    :overtime => @overtime
    :rest_day => @rest_day
    :holiday => @holiday
  }

  if band.is_night { percents.at_night } else { percents.by_day }
}

// Divides the whole week into bands, in order. `worked` is the person's work on every project.
pub fn Rules.bands(self, week: Week, holidays: [time.Date], worked: MinuteSet) -> List<Band> {
  var bands = List<Band>(), left_this_week = @normal_week
  for date in dates_in(week) {
    day = day_span(date)
    if @day_off(date, holidays) is some(kind) {
      bands.append(@split_at_night(day, kind))
      continue
    }

    overtime_starts = worked.end_of_allowance(day, min(@normal_day, left_this_week))
    left_this_week -= worked.count_between(day.start, overtime_starts)
    if minutes.between(day.start, overtime_starts) is some(span) {
      bands.append(@split_at_night(span, :regular))
    }

    if minutes.between(overtime_starts, day.end) is some(span) {
      bands.append(@split_at_night(span, :overtime))
    }
  }

  bands
}

fn Rules.day_off(self, date: time.Date, holidays: [time.Date]) -> Kind? {
  if holidays.has(date) { return :holiday }
  if @rest_days.has(date.weekday()) { :rest_day } else { none }
}

// The span is within one day.
fn Rules.split_at_night(self, span: Span, kind: Kind) -> List<Band> {
  date = date_of(span.start)
  dusk = minute_at(date, @night_starts)
  dawn = minute_at(date, @night_ends)
  span.cut_at([dusk, dawn]).map(piece => {
    Band { span: piece, kind, is_night: is_night(piece.start, dusk, dawn) }
  })
}

fn is_night(minute: Minute, dusk: Minute, dawn: Minute) -> Bool {
  if dusk <= dawn { dusk <= minute < dawn } else { minute < dawn or minute >= dusk }
}
