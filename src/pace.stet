// Limits how fast one user writes to the disk. A command saves its whole week again, and the store
// clears out its log only about once a minute, so small requests could otherwise fill the disk.
import tasks
import server/rate
import ./books { WeekKey }
import ./protocol { Command }
import ./refusal { Refusal }
import ./sheet { Sheet }
import ./state { State }

const max_bytes_at_once = 50_000_000
const saves = rate.Rate { name: "saves", n: 10_000_000, per: 1s, burst: max_bytes_at_once }

// Roughly what these take on the disk.
const bytes_per_item = 100  // an entry without its note, or a break
const bytes_per_line = 250

// About how much of what the week already holds the command would save again.
pub fn bytes_resaved(state: State, key: WeekKey, command: Command) -> Int {
  entries = state.drafts.read(key, bytes_in) else state.closed_sheets.read(key, bytes_in) else 0
  match command {
    :discard => 0
    :change(_) | :close | :adjust => entries
    :post(_) => entries + state.books.line_count(key) * bytes_per_line
  }
}

// This copies nothing, since DISCARD has to work when there's no memory for a copy.
fn bytes_in(sheet: Sheet) -> Int {
  var notes = 0
  for _, card in sheet.cards { notes += card.entries.sum(entry => entry.note.size) }

  notes + sheet.size() * bytes_per_item
}

// A user who is over the limit is delayed and not refused, so that a script of edits still works.
pub fn wait_to_save(user: Str, bytes: Int, has_gone: fn() -> Bool) {
  while not rate.spend(saves, user, min(bytes, max_bytes_at_once)) {
    if tasks.sleep(20ms) is not :woke or has_gone() { fail Refusal(:busy, "try again later") }
  }
}
