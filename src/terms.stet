// The admin's commands that set the terms. Work is priced under all of them but a project's
// reference, which its invoices only quote.
part proofs/terms

import time
import ./access
import ./books { Cause, WeekKey }
import ./calendar { firm_dates_around_day, Period }
import ./closing
import ./names { Name, Note }
import ./pricing { Terms }
import ./proofs/basis { others_terms_are_ignored, still_comes_to }
import ./protocol { PriceChange, Setting }
import ./refusal { Refusal }
import ./state { Client, Holiday, Project, State }
import ./week { days_after, Week }

// Other leads wait while closed weeks are repriced, so a change that could be made in stages may
// only reach this many.
const max_repriced_weeks = 2_000
const max_repriced_lines = 200_000

// Returns the reply.
pub fn set(edit state: State, user: Str, now: Moment, setting: Setting) -> Text {
  claim if succeeds { user == "admin" }
  claim if succeeds and (old state).is_consistent() { state.is_consistent() }
  claim identical(state.drafts, (old state).drafts)

  // Only a project that's given another client loses its reference or a contract.
  claim every name: Name {
    if state.projects.row(name)?.client == (old state).projects.row(name)?.client {
      state.references.row(name) == (old state).references.row(name) and every period: Period {
        if (old state).contracts.row((name, period)) is not none {
          state.contracts.row((name, period)) is not none
        }
      }
    }
  }

  // A closed week keeps its client, calendar and currency, so its adjustments can be added to it.
  claim if succeeds {
    every key: WeekKey {
      if (old state).books.corrected.row(key) is not none
          and (old state).projects.row(key.0) is some(project) {
        state.projects.row(key.0)?.client == some(project.client)
          and state.clients.row(project.client) == (old state).clients.row(project.client)
      }
    }
  }

  access.check_admin(user, "sets the terms")
  match setting {
    :client(name, client) => set_client(edit state, name, client)
    :project(name, project) => set_project(edit state, name, project)
    :prices(change) => change_prices(edit state, user, now, change)
  }
}

// Sets what the project's invoices quote from now on, or removes it. Returns the reply.
pub fn set_reference(edit state: State, user: Str, project: Name, reference: Note?) -> Text {
  claim succeeds == (user == "admin" and (old state).projects.row(project) is not none)
  claim if succeeds { state.references.row(project) == reference }
  claim state.references.differs_only_at((old state).references, project)
  claim if (old state).is_consistent() { state.is_consistent() }
  claim identical(state.drafts, (old state).drafts)

  // It changes no amount, now or later, and makes no adjustment.
  claim identical(state.books, (old state).books)
    and identical(state.invoices, (old state).invoices)
  claim identical(state.basis(), (old state).basis())

  access.check_admin(user, "sets references")
  _ = state.project(project)
  match reference {
    some(text) => state.references.put(project, text)
    none => state.references.remove(project)
  }

  "OK"
}

// ## Clients and projects

fn set_client(edit state: State, name: Name, client: Client) -> Text {
  claim if succeeds and (old state).is_consistent() { state.is_consistent() }

  if state.clients.get(name) != some(client) {
    check_no_closed_weeks(state, projects_of(state, name))
  }

  state.clients.put(name, client)
  proof closed_weeks_stay_current(old state, state)
  "OK"
}

// A project's reference and contracts were agreed with its client, so another client gets none.
fn set_project(edit state: State, name: Name, project: Project) -> Text {
  claim if succeeds and (old state).is_consistent() { state.is_consistent() }

  _ = state.client(project.client)
  is_new_client = state.projects.get(name)?.client != some(project.client)
  if is_new_client { check_no_closed_weeks(state, [name]) }
  state.projects.put(name, project)
  has_cleared = is_new_client and clear_terms(edit state, name)
  proof closed_weeks_stay_current(old state, state)
  if has_cleared { "OK cleared" } else { "OK" }
}

// Removes the project's reference and contracts, and returns whether it had any.
fn clear_terms(edit state: State, project: Name) -> Bool {
  had_reference = state.references.has(project)
  state.references.remove(project)
  removed = state.contracts.remove_range(:under(project))
  had_reference or not removed.is_empty()
}

// An adjustment has to be in the same currency and periods, and to the same client, as its
// statement.
fn check_no_closed_weeks(state: State, projects: [Name]) {
  claim if succeeds {
    every key: WeekKey {
      if projects.has(key.0) { state.books.corrected.row(key) is none }
    }
  }

  for project in projects {
    if state.books.corrected.count_under(project) > 0 {
      fail Refusal(
        :closed,
        "{project} has closed weeks, so its client, calendar and currency are fixed",
      )
    }
  }
}

fn projects_of(state: State, client: Name) -> List<Name> {
  claim every name: Name {
    result.has(name) == (state.projects.row(name)?.client == some(client))
  }

  state.projects.all().to_list().filter_map(((name, project)) => {
    if project.client == client { some(name) } else { none }
  })
}

// ## Rules, holidays and contracts

// The closed weeks that no longer come to what was posted get an adjustment in the same save.
fn change_prices(edit state: State, user: Str, now: Moment, change: PriceChange) -> Text {
  claim if succeeds and (old state).is_consistent() { state.is_consistent() }

  apply(edit state, change)
  prove every key: WeekKey {
    if (old state).is_current(key) and not may_affect(state, change, key) { state.is_current(key) }
  } by {
    if state.books.corrected.row(key) is not none {
      still_comes_to((old state).basis(), state.basis(), key)
    }
  }

  (weeks, reason) = reach(state, change)
  if can_be_divided(state, change) { check_quota(state, weeks) }
  postings_before = state.books.postings.size()

  // allow(slow-guard): the reason is one short line
  closing.reprice(edit state, weeks, Cause { user, at: now, reason })
  adjusted = state.books.postings.size() - postings_before
  if adjusted == 0 { "OK" } else { "OK adjusted {adjusted}" }
}

fn apply(edit state: State, change: PriceChange) {
  claim if succeeds {
    every key: WeekKey, terms: Terms {
      if state.books.corrected.row(key) is not none
          and not may_affect(state, change, key)
          and (old state).basis().has_terms(key, terms) {
        state.basis().has_terms(key, terms)
      }
    }
  }

  match change {
    :rules(from, rules) => state.overtime_rules.put(from, rules)
    :firm_holiday(date, true) => state.firm_holidays.put(date, Holiday {})
    :firm_holiday(date, false) => state.firm_holidays.remove(date)
    :client_holiday(client, date, is_holiday) => {
      _ = state.client(client)
      if is_holiday {
        state.client_holidays.put((client, date), Holiday {})
      } else {
        state.client_holidays.remove((client, date))
      }
    }
    :contract(project, from, contract) => {
      _ = state.project(project)
      state.contracts.put((project, from), contract)
    }
  }
}

// The closed weeks that a change may affect, in order, and the reason to give their adjustments.
fn reach(state: State, change: PriceChange) -> (List<WeekKey>, Text) {
  claim every key: WeekKey {
    if may_affect(state, change, key) { result.0.has(key) }
  }

  match change {
    :rules(from, _) => {
      next = state.overtime_rules.all().keys().first_where(monday => monday > from)
      last = next.map(monday => days_after(monday, -1)) else week.last_date
      (closed_weeks(state, state.projects.all().keys(), from, last), "overtime rules from {from}")
    }
    :firm_holiday(date, _) =>
      (closed_weeks(state, state.projects.all().keys(), date, date), "firm holiday {date}")
    :client_holiday(client, date, _) => {
      (first, last) = firm_dates_around_day(date)
      (closed_weeks(state, projects_of(state, client), first, last), "client holiday {date}")
    }
    :contract(project, from, _) => {
      next = state.contracts.all().under(project).keys().first_where(key => key.1 > from)
      first = firm_dates_around_day(from.first_day()).0
      last = next.map(key => firm_dates_around_day(key.1.last_day()).1) else week.last_date
      (closed_weeks(state, [project], first, last), "contract from {from}")
    }
  }
}

// The closed weeks that have any of the firm's days from `first` to `last`.
fn closed_weeks(
  state: State,
  projects: [Name],
  first: time.Date,
  last: time.Date,
) -> List<WeekKey> {
  claim every key: WeekKey {
    if state.books.corrected.row(key) is not none
        and projects.has(key.0)
        and first.day_number() - 6 <= key.1.day_number() <= last.day_number() {
      result.has(key)
    }
  }

  projects.flat_map(project => state.books.closed_weeks(project, first.monday(), last))
}

// Whether it holds for more than one week or period, so that a later part could be set first.
fn can_be_divided(state: State, change: PriceChange) -> Bool {
  match change {
    :rules(from, _) =>
      Week.of(days_after(from, 7)) is some(next) and not state.overtime_rules.has(next)
    :contract(project, from, _) =>
      from.plus_months(1) is some(next) and not state.contracts.has((project, next))
    :firm_holiday(_, _) | :client_holiday(_, _, _) => false
  }
}

fn check_quota(state: State, weeks: [WeekKey]) {
  if weeks.size > max_repriced_weeks
      or weeks.sum(key => state.books.line_count(key)) > max_repriced_lines {
    fail Refusal(:full, "that reaches too many closed weeks, so set a later stretch first")
  }
}
