// Parses single words of a request. A word is never echoed, since it could hold anything.
import time
import ./calendar { DayOfMonth, ZoneName }
import ./names { Name }
import ./refusal { Refusal }
import ./state { Currency }

pub fn expected(what: Str) -> Refusal { Refusal(:syntax, "expected {what}") }

pub fn name(word: Str) -> Name {
  Name.of(word) else fail expected("a name of up to 64 of a-z 0-9 - _ .")
}

pub fn number(word: Str) -> Int { word.parse_digits(10) else fail expected("a whole number") }

pub fn currency(word: Str) -> Currency {
  Currency.of(word) else fail expected("a currency such as USD")
}

pub fn zone_name(word: Str) -> ZoneName {
  ZoneName.of(word) else fail expected("a time zone such as Asia/Tokyo")
}

pub fn day_of_month(word: Str) -> DayOfMonth {
  DayOfMonth.of(number(word)) else fail expected("a day of the month")
}

pub fn time_of_day(word: Str) -> time.TimeOfDay {
  if word.size == 5 and time.TimeOfDay.parse("{word}:00") is some(parsed) { return parsed }
  fail expected("a time of day such as 06:00")
}
