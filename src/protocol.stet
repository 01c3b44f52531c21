// Parses a request. README.md lists the commands.
import time
import ./bodies { Body, Submission }
import ./books { WeekKey }
import ./calendar { Calendar, Period }
import ./contract { Contract }
import ./minutes { Minute, Span }
import ./names { Name, Note }
import ./overtime { Rules }
import ./refusal { Refusal }
import ./state { Client, Project }
import ./week { Week }
import ./words

// A change to the terms that work is priced under.
pub type Setting =
  | client(name: Name, client: Client)
  | project(name: Name, project: Project)
  | prices(PriceChange)

// These terms may change after a week is closed, and so change what it comes to.
pub type PriceChange =
  | rules(from: Week, rules: Rules)
  | firm_holiday(date: time.Date, is_holiday: Bool)
  | client_holiday(client: Name, date: time.Date, is_holiday: Bool)
  | contract(project: Name, from: Period, contract: Contract)

// A change to the entries of the open week.
pub type Edit =
  | submit(List<Submission>)
  | drop(id: Int)
  | split(id: Int, at: Minute)
  | cut(id: Int, unwanted: Span)
  | confirm_break(person: Name, span: Span)

// Commands change the open week, and queries read it.
pub type Command = change(Edit) | discard | close | adjust | post(reason: Note)
pub type Query = entries | issues | preview | statement | adjustments | adjustment(number: Int)

// A query about a whole project, which needs no open week.
pub type Report = weeks | invoice(Period) | unbilled(Period) | reprint(number: Int) | bills

pub type Request =
  | set(Setting)
  | reference(project: Name, reference: Note?)
  | open(WeekKey)
  | command(Command)
  | query(Query)
  | bill(project: Name, period: Period)
  | void(project: Name, number: Int, reason: Note)
  | report(project: Name, report: Report)
  | quit

pub table Verb | has_body: Bool | arguments: Str {
  client       | false          | " name zone day-starts period-starts currency"
  rules        | true           | " monday"
  holiday      | false          | " [client] date yes|no"
  project      | false          | " name client lead"
  contract     | true           | " project period"
  open         | false          | " project monday"
  submit       | true           | ""
  drop         | false          | " entry"
  split        | false          | " entry time"
  cut          | false          | " entry start end"
  break        | false          | " person start end"
  discard      | false          | ""
  entries      | false          | ""
  issues       | false          | ""
  preview      | false          | ""
  close        | false          | ""
  statement    | false          | ""
  adjust       | false          | ""
  post         | false          | " reason"
  adjustments  | false          | ""
  adjustment   | false          | " number"
  weeks        | false          | " project"
  invoice      | false          | " project period"
  reference    | false          | " project text|none"
  unbilled     | false          | " project period"
  bill         | false          | " project period"
  reprint      | false          | " project number"
  void         | false          | " project number reason"
  bills        | false          | " project"
  quit         | false          | ""
}

// Commands may be written in either case.
pub fn verb_of(line: [u8]) -> Verb? {
  Verb.from_name(try (try line.words().first()).lower_ascii().utf8())
}

// Returns none if the line isn't a LOGIN.
pub fn token_in_login(line: [u8]) -> Str? {
  [verb, token] = (try line.utf8()).words().list() else return none
  if verb.equals_no_case_ascii("LOGIN") { token } else { none }
}

// This looks at the verb alone, so that a body is never run as commands because its first line had
// a mistake.
pub fn has_body(line: [u8]) -> Bool { verb_of(line)?.has_body == true }

pub fn parse(line: [u8], body: Body) -> Request {
  verb = verb_of(line) else fail Refusal(:unknown, "there's no such command")
  text = line.utf8() else fail words.expected("UTF-8")
  match (verb, text.words().list()[1..]) {
    (:client, [name, zone, day_starts, period_starts, currency]) => {
      calendar = Calendar {
        zone: words.zone_name(zone),
        day_starts: words.time_of_day(day_starts),
        period_starts: words.day_of_month(period_starts),
      }

      :set(:client(words.name(name), Client { calendar, currency: words.currency(currency) }))
    }
    (:rules, [monday]) => :set(:prices(:rules(words.monday(monday), bodies.overtime_rules(body))))
    (:holiday, [date, answer]) =>
      :set(:prices(:firm_holiday(words.date(date), words.yes_or_no(answer))))
    (:holiday, [client, date, answer]) =>
      :set(:prices(:client_holiday(words.name(client), words.date(date), words.yes_or_no(answer))))
    (:project, [name, client, lead]) => :set(:project(words.name(name), Project {
      client: words.name(client),
      lead: words.name(lead),
    }))
    (:contract, [project, period]) => :set(
      :prices(:contract(words.name(project), words.period(period), bodies.contract_terms(body)))
    )
    (:open, [project, monday]) => :open((words.name(project), words.monday(monday)))
    (:submit, []) => :command(:change(:submit(bodies.submissions(body))))
    (:drop, [id]) => :command(:change(:drop(words.number(id))))
    (:split, [id, at]) => :command(:change(:split(words.number(id), words.minute(at))))
    (:cut, [id, start, end]) => :command(:change(:cut(words.number(id), words.span(start, end))))
    (:break, [person, start, end]) =>
      :command(:change(:confirm_break(words.name(person), words.span(start, end))))
    (:discard, []) => :command(:discard)
    (:entries, []) => :query(:entries)
    (:issues, []) => :query(:issues)
    (:preview, []) => :query(:preview)
    (:close, []) => :command(:close)
    (:statement, []) => :query(:statement)
    (:adjust, []) => :command(:adjust)
    (:post, [_, ..]) => :command(:post(words.note(words.after(text, 1))))
    (:adjustments, []) => :query(:adjustments)
    (:adjustment, [number]) => :query(:adjustment(words.number(number)))
    (:weeks, [project]) => :report(words.name(project), :weeks)
    (:invoice, [project, period]) => :report(words.name(project), :invoice(words.period(period)))
    (:reference, [project, "none"]) => :reference(words.name(project), none)
    (:reference, [project, _, ..]) =>
      :reference(words.name(project), words.note(words.after(text, 2)))
    (:unbilled, [project, period]) => :report(words.name(project), :unbilled(words.period(period)))
    (:bill, [project, period]) => :bill(words.name(project), words.period(period))
    (:reprint, [project, number]) => :report(words.name(project), :reprint(words.number(number)))
    (:void, [project, number, _, ..]) =>
      :void(words.name(project), words.number(number), words.note(words.after(text, 3)))
    (:bills, [project]) => :report(words.name(project), :bills)
    (:quit, []) => :quit
    else => fail words.expected("{verb.name.upper_ascii()}{verb.arguments}")
  }
}
