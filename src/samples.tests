// Values that several modules' tests use.
import random { Rng }
import time
import ./contract { Rate }
import ./lines { Label }
import ./minutes { Minute, Span }
import ./names { Name }
import ./overtime { Percents, Rules }
import ./week { minute_at }

pub fn one_of<T: Copy>(edit rng: Rng, choices: [T]) -> T { choices[rng.below(choices.size)] }

pub fn date(text: Str) -> time.Date { time.Date.read(text) else panic("{text} isn't a date") }

pub fn clock(text: Str) -> time.TimeOfDay {
  time.TimeOfDay.parse("{text}:00") else panic("{text} isn't a time of day")
}

pub fn minute(text: Str) -> Minute { minute_at(date(text[..10]), clock(text[11..])) }

// Part of a day in January 2027, whose first Monday is the 4th.
pub fn january(day: Int, from_hour: Int, to_hour: Int) -> Span {
  midnight = minute("2027-01-{day.zero_pad(2)}T00:00")
  Span { start: midnight + from_hour * 60, end: midnight + to_hour * 60 }
}

pub fn vietnam() -> Rules {
  Rules {
    normal_day: 8 * 60,
    normal_week: 48 * 60,
    rest_days: [7],
    night_starts: clock("22:00"),
    night_ends: clock("06:00"),
    longest_break: 90,
    regular: Percents { by_day: 100, at_night: 130 },
    overtime: Percents { by_day: 150, at_night: 200 },
    rest_day: Percents { by_day: 200, at_night: 270 },
    holiday: Percents { by_day: 300, at_night: 390 },
  }
}

pub const vietnam_text: Str = """
  normal-day 8:00
  normal-week 48:00
  longest-break 1:30
  rest-days sun
  night 22:00 06:00
  regular 100 130
  overtime 150 200
  rest-day 200 270
  holiday 300 390
  """

pub fn label(person: Name, rate: Rate = 6_000) -> Label {
  day = date("2027-01-04")
  Label {
    person,
    worked_on: day,
    billed_on: day,
    period: day.year_month(),
    kind: :regular,
    is_night: false,
    is_client_holiday: false,
    is_over_cap: false,
    rate,
    percent: 100,
  }
}
