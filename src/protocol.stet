// Parses a request. README.md lists the commands.
import ./calendar { Calendar }
import ./names { Name }
import ./refusal { Refusal }
import ./state { Client }
import ./words

// A change to the terms that work is billed under.
pub type Setting = client(name: Name, client: Client)

pub type Request = set(Setting) | quit

table Verb | arguments: Str {
  client   | " name zone day-starts period-starts currency"
  quit     | ""
}

// Commands may be written in either case.
fn verb_of(line: [u8]) -> Verb? {
  Verb.from_name(try (try line.words().first()).lower_ascii().utf8())
}

// Returns none if the line isn't a LOGIN.
pub fn token_in_login(line: [u8]) -> Str? {
  [verb, token] = (try line.utf8()).words().list() else return none
  if verb.equals_no_case_ascii("LOGIN") { token } else { none }
}

pub fn parse(line: [u8]) -> Request {
  verb = verb_of(line) else fail Refusal(:unknown, "there's no such command")
  text = line.utf8() else fail words.expected("UTF-8")
  match (verb, text.words().list()[1..]) {
    (:client, [name, zone, day_starts, period_starts, currency]) => {
      calendar = Calendar {
        zone: words.zone_name(zone),
        day_starts: words.time_of_day(day_starts),
        period_starts: words.day_of_month(period_starts),
      }

      :set(:client(words.name(name), Client { calendar, currency: words.currency(currency) }))
    }
    (:quit, []) => :quit
    else => fail words.expected("{verb.name.upper_ascii()}{verb.arguments}")
  }
}
