// Parses the multi-line bodies of requests.
import time
import ./contract { Contract, Rate }
import ./minutes { Allowance, Span }
import ./names { Name, Note }
import ./overtime { Percent, Percents, Rules, Weekday }
import ./refusal { Refusal }
import ./words

pub type Body = List<List<u8>>

// Calls `read` with each line that isn't blank. A refusal says which line it's about.
fn each_line(body: Body, read: fn(Str) fails Refusal) {
  for index, line in body {
    {
      text = line.utf8() else fail words.expected("UTF-8")
      if not text.is_blank() { read(text) }
    } catch refusal {
      fail Refusal(refusal.code, "line {index + 1}: {refusal.explanation}")
    }
  }
}

fn set_once<T: Copy>(edit slot: T?, take value: T) {
  if slot is not none { fail repeated() }
  slot = some(value)
}

fn repeated() -> Refusal { Refusal(:syntax, "that was already given") }

fn missing(key: Str) -> Refusal { words.expected("a line for {key}") }

// Every line is required, since a default would quietly change what clients pay.
pub fn overtime_rules(body: Body) -> Rules {
  var normal_day: Allowance? = none
  var normal_week: Allowance? = none
  var longest_break: Allowance? = none
  var rest_days: List<Weekday>? = none, night: (time.TimeOfDay, time.TimeOfDay)? = none
  var regular: Percents? = none, overtime: Percents? = none
  var rest_day: Percents? = none, holiday: Percents? = none
  each_line(body, line => {
    parts = line.words().list()
    match parts[..] {
      ["normal-day", hours] => set_once(edit normal_day, words.hours(hours))
      ["normal-week", hours] => set_once(edit normal_week, words.hours(hours))
      ["longest-break", hours] => set_once(edit longest_break, words.hours(hours))
      ["rest-days", ..] => set_once(edit rest_days, parts[1..].map(day => words.weekday(day)))
      ["night", start, end] =>
        set_once(edit night, (words.time_of_day(start), words.time_of_day(end)))
      ["regular", by_day, at_night] => set_once(edit regular, percents(by_day, at_night))
      ["overtime", by_day, at_night] => set_once(edit overtime, percents(by_day, at_night))
      ["rest-day", by_day, at_night] => set_once(edit rest_day, percents(by_day, at_night))
      ["holiday", by_day, at_night] => set_once(edit holiday, percents(by_day, at_night))
      else => fail words.expected("an overtime rule, such as normal-day 8:00")
    }
  })

  (night_starts, night_ends) = night else fail missing("night")
  Rules {
    normal_day: normal_day else fail missing("normal-day"),
    normal_week: normal_week else fail missing("normal-week"),
    longest_break: longest_break else fail missing("longest-break"),
    rest_days: rest_days else fail missing("rest-days"),
    night_starts,
    night_ends,
    regular: regular else fail missing("regular"),
    overtime: overtime else fail missing("overtime"),
    rest_day: rest_day else fail missing("rest-day"),
    holiday: holiday else fail missing("holiday"),
  }
}

fn percents(by_day: Str, at_night: Str) -> Percents {
  Percents { by_day: words.percent(by_day), at_night: words.percent(at_night) }
}

pub fn contract_terms(body: Body) -> Contract {
  var rates = Map<Name, Rate>(), holiday_extra: Percent? = none
  var day_cap: Allowance? = none, period_cap: Allowance? = none
  each_line(body, line => {
    match line.words().list()[..] {
      ["rate", person, rate] => {
        name = words.name(person)
        if rates.has(name) { fail repeated() }
        rates[name] = words.rate(rate)
      }
      ["day-cap", hours] => set_once(edit day_cap, words.hours(hours))
      ["period-cap", hours] => set_once(edit period_cap, words.hours(hours))
      ["holiday-extra", percent] => set_once(edit holiday_extra, words.percent(percent))
      else => fail words.expected("a contract term, such as rate lan 2500")
    }
  })

  Contract { rates, day_cap, period_cap, holiday_extra: holiday_extra else 0 }
}

pub data Submission { person: Name, span: Span, note: Note }

pub fn submissions(body: Body) -> List<Submission> {
  var found = List<Submission>()
  each_line(body, line => {
    [person, start, end, ..] =
      line.words().list() else fail words.expected("person start end [note]")
    found.push(Submission {
      person: words.name(person),
      span: words.span(start, end),
      note: words.note(words.after(line, 3)),
    })
  })

  if found.is_empty() { fail words.expected("at least one entry") }
  found
}
