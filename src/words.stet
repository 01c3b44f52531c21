// Parses single words of a request. A word is never echoed, since it could hold anything.
import time
import ./calendar { DayOfMonth, Period, ZoneName }
import ./contract { Rate }
import ./minutes { Allowance, between, Minute, Span }
import ./names { Currency, Name, Note }
import ./overtime { Percent, Weekday }
import ./refusal { Refusal }
import ./week { is_supported, minute_at, Week }

pub fn expected(what: Str) -> Refusal { Refusal(:syntax, "expected {what}") }

pub fn name(word: Str) -> Name {
  Name.of(word) else fail expected("a name of up to 64 of a-z 0-9 - _ .")
}

pub fn note(text: Str) -> Note {
  Note.of(text) else fail expected("text without control characters")
}

pub fn number(word: Str) -> Int { word.parse_digits(10) else fail expected("a whole number") }

pub fn yes_or_no(word: Str) -> Bool {
  if word is not "yes" | "no" { fail expected("yes or no") }
  word == "yes"
}

pub fn currency(word: Str) -> Currency {
  Currency.of(word) else fail expected("a currency such as USD")
}

pub fn zone_name(word: Str) -> ZoneName {
  ZoneName.of(word) else fail expected("a time zone such as Asia/Tokyo")
}

pub fn day_of_month(word: Str) -> DayOfMonth {
  DayOfMonth.of(number(word)) else fail expected("a day of the month")
}

pub fn time_of_day(word: Str) -> time.TimeOfDay {
  if word.size == 5 and time.TimeOfDay.parse("{word}:00") is some(parsed) { return parsed }
  fail expected("a time of day such as 06:00")
}

pub fn date(word: Str) -> time.Date {
  if time.Date.read(word) is some(parsed) and is_supported(parsed) { return parsed }
  fail expected("a date from 2000-01-01 to 2099-12-31")
}

pub fn monday(word: Str) -> Week { Week.of(date(word)) else fail expected("a Monday") }

// The year 2100 is allowed, since the last week ends in it.
pub fn minute(word: Str) -> Minute {
  if word.cut('T') is (day, some(clock))
      and time.Date.read(day) is some(parsed)
      and 2000 <= parsed.year <= 2100 {
    return minute_at(parsed, time_of_day(clock))
  }

  fail expected("a time such as 2027-01-04T09:00")
}

pub fn span(start: Str, end: Str) -> Span {
  between(minute(start), minute(end)) else fail expected("an end that's after the start")
}

// What follows a line's first few words.
pub fn after(line: Str, count: Size) -> Str {
  var rest = line.trim()
  for _ in 0..count {
    rest = rest.trim_prefix(rest.words().first() else "").trim_start()
  }

  rest
}

pub fn period(word: Str) -> Period {
  // The first week may be in a period that began in 1999, and the last in one that begins in 2100.
  if time.YearMonth.parse(word) is some(parsed) and 1999 <= parsed.year <= 2100 { return parsed }
  fail expected("a billing period such as 2027-01")
}

pub fn rate(word: Str) -> Rate {
  Rate.of(number(word)) else fail expected("a rate up to 1000000000")
}

pub fn weekday(word: Str) -> Weekday {
  index = ["mon", "tue", "wed", "thu", "fri", "sat", "sun"].find(word)
    else fail expected("a weekday such as sun")
  index + 1
}

pub fn percent(word: Str) -> Percent {
  Percent.of(number(word)) else fail expected("a percentage up to 1000")
}

pub fn hours(word: Str) -> Allowance {
  parse_hours(word) else fail expected("hours and minutes such as 8:00")
}

fn parse_hours(word: Str) -> Allowance? {
  (whole, rest) = word.cut(':')
  part = try rest
  extra = try part.parse_digits(10)
  if part.size != 2 or extra > 59 { return none }
  Allowance.of(try (try (try whole.parse_digits(10)).checked_mul(60)).checked_add(extra))
}
