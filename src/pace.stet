// Saves the commands on a week, and limits how fast each user writes to the disk. A command saves
// its whole week again, and the lines of any week that it adjusts. The store clears out its log
// only about once a minute, so small requests could otherwise fill the disk.
import tasks
import server/rate
import server/rules
import ./books { WeekKey }
import ./lines { Lines }
import ./protocol { Command }
import ./refusal { Refusal }
import ./sheet { Sheet }
import ./state { database, State }
import ./timeline { Timeline }

const max_bytes_at_once = 50_000_000
const saves = rate.Rate { name: "saves", n: 10_000_000, per: 1s, burst: max_bytes_at_once }

const max_tries_in_full_memory = 100

// Makes a command's change at the given time, and returns its reply. It may be run more than once.
type CarryOut = pure fn(edit State, Moment) -> Text fails Refusal

// What a command saves.
type Saving =
  | draft(added_bytes: Int)
  | posting  // the closed entries, their people's timelines, and the lines of each week that moves

// A command would save this much more than its user has waited for.
type Shortfall { bytes: Int }

// Returns the reply. A command that has to wait is given up if its caller `has_gone` meanwhile.
pub fn save(
  user: Str,
  key: WeekKey,
  command: Command,
  has_gone: fn() -> Bool,
  carry_out: CarryOut,
) -> Text {
  saving: Saving = match command {
    :discard => return save_even_in_full_memory(has_gone, carry_out)
    :change(:submit(added)) => :draft(added.sum(entry => 2 * bytes_per_item + entry.note.size))
    :change(_) | :adjust => :draft(0)
    :close | :post(_) => :posting
  }

  save_at_pace(user, key, saving, has_gone, carry_out)
}

// Only carrying a command out shows what it saves. If that's more than its user has waited for,
// nothing is saved, and it's carried out afresh once they've waited for the rest.
fn save_at_pace(
  user: Str,
  key: WeekKey,
  saving: Saving,
  has_gone: fn() -> Bool,
  carry_out: CarryOut,
) -> Text {
  var allowed = 0, needed = estimate(database.state(), key, saving)
  loop {
    wait_to_save(user, needed, has_gone)
    allowed += needed
    return save_within(allowed, key, saving, carry_out) catch Shortfall(shortfall) {
      needed = shortfall.bytes
      continue
    }
  }
}

fn save_within(allowed: Int, key: WeekKey, saving: Saving, carry_out: CarryOut) -> Text {
  database.change(rules.no_caller(), (state, tx) => {
    before = copy state
    reply = carry_out(edit state, tx.now)
    bytes = measure(before, state, key, saving)
    if bytes > allowed { fail Shortfall { bytes: bytes - allowed } }
    reply
  })
}

// DISCARD writes next to nothing, so it isn't measured. But the store has each change do a share of
// rewriting its log, and in full memory a large row's share doesn't fit. DISCARD is the cure for
// full memory, so it waits for the rewrite to move on.
fn save_even_in_full_memory(has_gone: fn() -> Bool, carry_out: CarryOut) -> Text {
  for _ in 0..max_tries_in_full_memory {
    return tasks.isolated(() => save_unmeasured(carry_out)) catch tasks.StopReport(stop) {
      if stop.reason is not :memory { break }
      pause(100ms, has_gone)
      continue
    }
  }

  panic("DISCARD was stopped")
}

fn save_unmeasured(carry_out: CarryOut) -> Text {
  database.change(rules.no_caller(), (state, tx) => carry_out(edit state, tx.now))
}

// ## Waiting

// A user who is over the limit is delayed and not refused, so that a script of edits still works.
fn wait_to_save(user: Str, bytes: Int, has_gone: fn() -> Bool) {
  for spent in 0..bytes by max_bytes_at_once {
    while not rate.spend(saves, user, min(bytes - spent, max_bytes_at_once)) {
      pause(20ms, has_gone)
    }
  }
}

// Gives the command up if the server is stopping, or its caller has gone.
fn pause(time: Duration, has_gone: fn() -> Bool) {
  if tasks.sleep(time) is not :woke or has_gone() { fail Refusal(:busy, "try again later") }
}

// ## Measuring

// A little more than these take on the disk. pace.tests compares them with what the store writes.
const bytes_per_row = 150        // with its key, and nothing in it
const bytes_per_item = 22        // an entry, a break, a timecard or a booking, apart from its text
const bytes_per_line = 60        // apart from its person's name
const bytes_per_posting = 1_000  // apart from its lines

// What closing an ordinary entry adds: a booking, and a line or two that are each saved twice.
const usual_bytes_to_post = 250

// About what a command will save in its own week. Even a refused command uses up this much of the
// allowance, so that a flood of them doesn't keep other users waiting.
fn estimate(state: State, key: WeekKey, saving: Saving) -> Int {
  entries =
    state.drafts.read(key, sheet_bytes) else state.closed_sheets.read(key, sheet_bytes) else 0
  match saving {
    :draft(added_bytes) => entries + added_bytes
    :posting => {
      items = state.drafts.read(key, sheet => sheet.size()) else 0
      entries + max(items * usual_bytes_to_post, corrected_bytes(state, key))
    }
  }
}

// What a command that has just been carried out will save, in all weeks. The store also writes a
// row that's put back unchanged, so comparing the tables wouldn't find them all.
fn measure(before: State, after: State, key: WeekKey, saving: Saving) -> Int {
  match saving {
    :draft(_) => after.drafts.read(key, sheet_bytes) else panic("it saved a draft")
    :posting => {
      entries = after.closed_sheets.read(key, sheet_bytes) else panic("the week is closed")
      people = Set.of(before.closed_people(key) + after.closed_people(key)).keys()
      timelines = people.sum(person => timeline_bytes(after.timeline(key.1, person)))
      charges = after.books.postings.total_change(before.books.postings, posting => {
        bytes_per_posting + lines_bytes(posting.lines) + corrected_bytes(after, posting.week)
      })

      entries + timelines + Int(charges)
    }
  }
}

// This copies nothing, since it runs when memory is nearly full too.
fn sheet_bytes(sheet: Sheet) -> Int {
  var bytes = bytes_per_row + (sheet.cards.size + sheet.size()) * bytes_per_item
  for person, card in sheet.cards {
    bytes += person.size + card.entries.sum(entry => entry.note.size)
  }

  bytes
}

fn timeline_bytes(timeline: Timeline) -> Int {
  bytes_per_row + timeline.bookings.sum(booking => bytes_per_item + booking.project.size)
}

fn lines_bytes(lines: Lines) -> Int {
  var bytes = bytes_per_row
  for label, _ in lines.charges { bytes += bytes_per_line + label.person.size }

  bytes
}

// A week that isn't closed has no lines yet.
fn corrected_bytes(state: State, key: WeekKey) -> Int {
  state.books.corrected.read(key, lines_bytes) else 0
}
