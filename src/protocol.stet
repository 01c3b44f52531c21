// Parses a request. README.md lists the commands.
import time
import ./bodies { Body }
import ./calendar { Calendar, Period }
import ./contract { Contract }
import ./names { Name }
import ./overtime { Rules }
import ./refusal { Refusal }
import ./state { Client, Project }
import ./week { Week }
import ./words

// A change to the terms that work is billed under.
pub type Setting =
  | rules(from: Week, rules: Rules)
  | firm_holiday(date: time.Date, is_holiday: Bool)
  | client(name: Name, client: Client)
  | client_holiday(client: Name, date: time.Date, is_holiday: Bool)
  | project(name: Name, project: Project)
  | contract(project: Name, from: Period, contract: Contract)

pub type Request = set(Setting) | quit

table Verb | has_body: Bool | arguments: Str {
  client   | false          | " name zone day-starts period-starts currency"
  rules    | true           | " monday"
  holiday  | false          | " [client] date yes|no"
  project  | false          | " name client lead"
  contract | true           | " project period"
  quit     | false          | ""
}

// Commands may be written in either case.
fn verb_of(line: [u8]) -> Verb? {
  Verb.from_name(try (try line.words().first()).lower_ascii().utf8())
}

// Returns none if the line isn't a LOGIN.
pub fn token_in_login(line: [u8]) -> Str? {
  [verb, token] = (try line.utf8()).words().list() else return none
  if verb.equals_no_case_ascii("LOGIN") { token } else { none }
}

// This looks at the verb alone, so that a body is never run as commands because its first line had
// a mistake.
pub fn has_body(line: [u8]) -> Bool { verb_of(line)?.has_body == true }

pub fn parse(line: [u8], body: Body) -> Request {
  verb = verb_of(line) else fail Refusal(:unknown, "there's no such command")
  text = line.utf8() else fail words.expected("UTF-8")
  match (verb, text.words().list()[1..]) {
    (:client, [name, zone, day_starts, period_starts, currency]) => {
      calendar = Calendar {
        zone: words.zone_name(zone),
        day_starts: words.time_of_day(day_starts),
        period_starts: words.day_of_month(period_starts),
      }

      :set(:client(words.name(name), Client { calendar, currency: words.currency(currency) }))
    }
    (:rules, [monday]) => :set(:rules(words.monday(monday), bodies.overtime_rules(body)))
    (:holiday, [date, answer]) => :set(:firm_holiday(words.date(date), words.yes_or_no(answer)))
    (:holiday, [client, date, answer]) =>
      :set(:client_holiday(words.name(client), words.date(date), words.yes_or_no(answer)))
    (:project, [name, client, lead]) => :set(:project(words.name(name), Project {
      client: words.name(client),
      lead: words.name(lead),
    }))
    (:contract, [project, period]) =>
      :set(:contract(words.name(project), words.period(period), bodies.contract_terms(body)))
    (:quit, []) => :quit
    else => fail words.expected("{verb.name.upper_ascii()}{verb.arguments}")
  }
}
