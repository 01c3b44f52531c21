// Limits how fast one user writes to the disk. A command saves its whole week again, and the lines
// of any week that it adjusts. The store clears out its log only about once a minute, so small
// requests could otherwise fill the disk.
import tasks
import server/rate
import ./books { WeekKey }
import ./lines { Lines }
import ./protocol { Command }
import ./refusal { Refusal }
import ./sheet { Sheet }
import ./state { State }
import ./timeline { Timeline }

const max_bytes_at_once = 50_000_000
const saves = rate.Rate { name: "saves", n: 10_000_000, per: 1s, burst: max_bytes_at_once }

// A little more than these take on the disk. pace.tests compares them with what the store writes.
const bytes_per_row = 150        // with its key, and nothing in it
const bytes_per_item = 22        // an entry, a break, a timecard or a booking, apart from its text
const bytes_per_line = 60        // apart from its person's name
const bytes_per_posting = 1_000  // apart from its lines

// What closing an ordinary entry adds: a booking, and a line or two that are each saved twice.
const usual_bytes_to_post = 250

// About what the command will save in its own week. Even a refused command uses up this much of the
// allowance, so that a flood of them doesn't keep other users waiting.
pub fn estimate(state: State, key: WeekKey, command: Command) -> Int {
  entries =
    state.drafts.read(key, sheet_bytes) else state.closed_sheets.read(key, sheet_bytes) else 0
  posting = (state.drafts.read(key, sheet => sheet.size()) else 0) * usual_bytes_to_post
  match command {
    :discard => 0
    :change(:submit(added)) => entries + added.sum(entry => 2 * bytes_per_item + entry.note.size)
    :change(_) | :adjust => entries
    :close | :post(_) => entries + max(posting, corrected_bytes(state, key))
  }
}

// What a command that has just been carried out will save, in all weeks. The store also writes a
// row that's put back unchanged, so comparing the tables wouldn't find them all.
pub fn measure(before: State, after: State, key: WeekKey, command: Command) -> Int {
  match command {
    :discard => 0
    :change(_) | :adjust => after.drafts.read(key, sheet_bytes) else panic("it saved a draft")
    :close | :post(_) => {
      entries = after.closed_sheets.read(key, sheet_bytes) else panic("the week is closed")
      people = Set.of(before.closed_people(key) + after.closed_people(key)).keys()
      timelines = people.sum(person => timeline_bytes(after.timeline(key.1, person)))
      charges = after.books.postings.total_change(before.books.postings, posting => {
        bytes_per_posting + lines_bytes(posting.lines) + corrected_bytes(after, posting.week)
      })

      entries + timelines + Int(charges)
    }
  }
}

// This copies nothing, since DISCARD has to work when there's no memory for a copy.
fn sheet_bytes(sheet: Sheet) -> Int {
  var bytes = bytes_per_row + (sheet.cards.size + sheet.size()) * bytes_per_item
  for person, card in sheet.cards {
    bytes += person.size + card.entries.sum(entry => entry.note.size)
  }

  bytes
}

fn timeline_bytes(timeline: Timeline) -> Int {
  bytes_per_row + timeline.bookings.sum(booking => bytes_per_item + booking.project.size)
}

fn lines_bytes(lines: Lines) -> Int {
  var bytes = bytes_per_row
  for label, _ in lines.charges { bytes += bytes_per_line + label.person.size }

  bytes
}

// A week that isn't closed has no lines yet.
fn corrected_bytes(state: State, key: WeekKey) -> Int {
  state.books.corrected.read(key, lines_bytes) else 0
}

// A user who is over the limit is delayed and not refused, so that a script of edits still works.
pub fn wait_to_save(user: Str, bytes: Int, has_gone: fn() -> Bool) {
  for spent in 0..bytes by max_bytes_at_once {
    while not rate.spend(saves, user, min(bytes - spent, max_bytes_at_once)) {
      pause(20ms, has_gone)
    }
  }
}

// Gives the command up if the server is stopping, or its caller has gone.
pub fn pause(time: Duration, has_gone: fn() -> Bool) {
  if tasks.sleep(time) is not :woke or has_gone() { fail Refusal(:busy, "try again later") }
}
