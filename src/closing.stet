// Turns a draft into closed work, and keeps every closed week's total right as others change.
part proofs/closing, proofs/splitting

import time
import ./books { Books, Cause, WeekKey }
import ./calendar { Calendar, Period }
import ./drafts
import ./lines { Lines }
import ./names { Name }
import ./pricing { keep_caps, Terms, Usage }
import ./proofs/basis { order_of_lines_is_ignored, others_work_is_ignored }
import ./refusal { Refusal }
import ./sheet { Sheet, Timecard }
import ./state { State }
import ./timeline { same_bookings_same_work }
import ./week { days_after, Week }

// A billing period has at most 31 days, so two weeks that share one are at most five weeks apart.
const cap_reach_weeks = 5

// A user can't post to a week once they've caused this many of its adjustments. Each user has their
// own count, or another project's lead could use it up with knock-on adjustments.
const max_adjustments = 1_000

// Freezes the week's statement, and returns the reply.
pub fn close(edit state: State, key: WeekKey, user: Str, now: Moment) -> Text {
  if state.stage(key) is not :open { fail Refusal(:closed, "the week is already closed") }
  (_, amount) = post_draft(edit state, key, Cause { user, at: now, reason: "" })
  "OK closed {amount} {state.client_of(key.0).currency}"
}

// Posts the difference that the draft makes, and ends adjustment mode. Returns the reply.
pub fn post_adjustment(edit state: State, key: WeekKey, cause: Cause) -> Text {
  if state.stage(key) is not :adjusting { fail Refusal(:not_adjusting, "ADJUST the week first") }
  if state.books.count_adjustments_by(cause.user, key) >= max_adjustments {
    fail Refusal(:full, "you've already adjusted this week {max_adjustments} times")
  }

  (number, amount) = post_draft(edit state, key, cause)
  "OK adjustment {number} {amount} {state.client_of(key.0).currency}"
}

// The lines that CLOSE or POST would now make of the draft.
pub fn preview(state: State, key: WeekKey) -> Lines {
  var trial = copy state

  // allow(lost-edit): a preview is a dry run
  state.books.still_to_post(key, book_and_price(edit trial, key))
}

// Returns the posting's number and its amount.
fn post_draft(edit state: State, key: WeekKey, cause: Cause) -> (Int, Int) {
  claim state.books.follows(old state.books)
  claim state.edits_only(key, old state)
  claim if succeeds and (old state).is_consistent() { state.is_consistent() }

  people = people_affected(state, key)
  lines = book_and_price(edit state, key)

  // Only a week that has one of these people's minutes can have gone out of date.
  prove every other: WeekKey {
    if other != key
        and (old state).is_consistent()
        and not shares_people(state, key, people, other) {
      state.is_current(other)
    }
  } by {
    prove (old state).is_current(other)
    others_work_is_ignored((old state).basis(), state.basis(), other)
  }

  amount = state.books.still_to_post(key, lines).amount()
  number = post(edit state, key, cause, lines)

  // allow(slow-guard): the reason is one short line
  knock_on = Cause { ..cause, reason: "follows from {key.0} {key.1}" }
  reprice(edit state, dependent_weeks(state, key, people), knock_on)

  (number, amount)
}

// Everyone who is in the draft, or has been taken out of it.
fn people_affected(state: State, key: WeekKey) -> Set<Name> {
  claim if succeeds {
    every person: Name { result.has(person) == is_affected(state, key, person) }
  }

  Set.of(state.closed_people(key) + state.draft(key).people())
}

// The closed weeks whose charges depend on this one's work: the project's later weeks, which share
// its caps, and other projects' same week, which shares its people's overtime. Overtime has no
// effect on a cap, so it goes no further than these.
fn dependent_weeks(state: State, key: WeekKey, people: Set<Name>) -> List<WeekKey> {
  claim every other: WeekKey {
    if other != key and shares_people(state, key, people, other) { result.has(other) }
  }

  claim every later: Week {
    is_within_reach = 0 < later.day_number() - key.1.day_number() <= 7 * cap_reach_weeks
    if is_within_reach and state.books.corrected.row((key.0, later)) is not none {
      result.has((key.0, later))
    }
  }

  (project, monday) = key
  later = state.books.closed_weeks(
    project,
    days_after(monday, 7),
    days_after(monday, 7 * cap_reach_weeks),
  )
  var found = Set.of(later)
  for person in people {
    invariant every each in later { found.has(each) }
    invariant every name: Name, other: Name, minute: Int {
      if people.has(name)
          and not _rest.has(name)
          and other != project
          and state.basis().is_booked((other, monday), name, minute) {
        found.has((other, monday))
      }
    }

    elsewhere = state.timeline(monday, person).apart_from(project)
    found.extend(elsewhere.map(booking => (booking.project, monday)))
  }

  found.keys()
}

// Adds an adjustment to each of these closed weeks that no longer comes to what was posted. A
// project's weeks have to be in order, since each is given what the earlier ones left of a cap.
pub fn reprice(edit state: State, weeks: [WeekKey], cause: Cause) {
  claim state.books.follows(old state.books)
  claim if succeeds { has_repriced(old state, state, weeks) }

  for at, key in weeks {
    invariant has_repriced(old state, state, weeks[..at])

    lines = price(state, key)
    proof order_of_lines_is_ignored(state.basis(), key, lines)
    if state.books.corrected.get(key) != some(lines) { _ = post(edit state, key, cause, lines) }
  }
}

// Those weeks are now up to date, and so is each that was before.
pub spec fn has_repriced(before: State, after: State, weeks: [WeekKey]) -> Bool {
  not before.timelines_match_entries() or every key: WeekKey {
    if weeks.has(key) or before.is_current(key) { after.is_current(key) }
  }
}

// What the week comes to with its draft in place of its closed entries.
fn book_and_price(edit state: State, key: WeekKey) -> Lines {
  book_draft(edit state, key)
  price(state, key)
}

// Puts the draft's work in its people's timelines, in place of what the week had there.
fn book_draft(edit state: State, key: WeekKey) {
  claim if succeeds and (old state).has_entries_in_their_weeks() {
    state.has_entries_in_their_weeks()
  }

  claim if succeeds and (old state).timelines_match_entries() { state.timelines_match_entries() }
  claim state.edits_only(key, old state)
  claim if succeeds and (old state).drafts.row(key) is some(draft) {
    identical(state.closed_sheets.row(key), some(draft))
      and every each: WeekKey, person: Name, minute: Int {
        if draft.cards.has(person) {
          state.basis().is_booked(each, person, minute)
            == if each == key {
              draft.has(person, minute)
            } else {
              (old state).basis().is_booked(each, person, minute)
            }
        }
      }
  }

  claim if succeeds {
    every monday: Week, person: Name {
      (monday == key.1 and is_affected(old state, key, person))
        or state.timelines.row((monday, person)) == (old state).timelines.row((monday, person))
    }
  }

  (project, monday) = key
  sheet = state.draft(key)
  issues = drafts.issues_in(state, key, sheet)
  if not issues.is_empty() {
    fail Refusal(:unresolved, "ISSUES lists {issues.size} to resolve")
  }

  people = people_affected(state, key)
  for person in people {
    invariant every each: WeekKey, name: Name, minute: Int {
      state.basis().is_booked(each, name, minute)
        == if each == key and people.has(name) and not _rest.has(name) {
          sheet.has(name, minute)
        } else {
          (old state).basis().is_booked(each, name, minute)
        }
    }

    work = (sheet.cards.get(person) else Timecard {}).work()
    timeline = state.timeline(monday, person).rebooked(project, work)
      else panic("work that another project has is an issue")
    state.timelines.put((monday, person), timeline)
  }

  state.closed_sheets.put(key, sheet)
  state.drafts.remove(key)
}

// What the week's booked work comes to under the present terms.
fn price(state: State, key: WeekKey) -> Lines {
  claim if succeeds and state.timelines_match_entries() { state.basis().comes_to(key, result) }

  // **Caps.** The lines fit in what the earlier weeks have left of the caps that are in force.
  claim if succeeds {
    any terms: Terms, usage: Usage {
      state.basis().has_terms(key, terms)
        and is_usage_of(usage, state.books, key, cap_reach_weeks)
        and every billing in terms.days { keep_caps(result, billing, usage) }
    }
  }

  pricing.price(state.terms_for(key), state.workers(key), usage_before(state.books, key))
}

// What the project's earlier weeks have used of their caps.
fn usage_before(books: Books, key: WeekKey) -> Usage {
  claim is_usage_of(result, books, key, cap_reach_weeks)

  (project, monday) = key
  var usage = Usage {}
  for done in 0..cap_reach_weeks {
    invariant is_usage_of(usage, books, key, done)

    earlier = Week.of(days_after(monday, -7 * (done + 1))) else continue
    if books.corrected.get((project, earlier)) is some(lines) { usage.add_all(lines) }
  }

  usage
}

fn post(edit state: State, key: WeekKey, cause: Cause, corrected: Lines) -> Int {
  claim state.books.follows(old state.books)
  claim if succeeds {
    every each: WeekKey {
      if each == key {
        if (old state).basis().comes_to(key, corrected) { state.is_current(key) }
      } else if (old state).is_current(each) {
        state.is_current(each)
      }
    }
  }

  client = state.project(key.0).client
  currency = state.client(client).currency
  state.books.post(key, client, currency, cause, corrected)
}
