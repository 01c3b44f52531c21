// The saved data, and the rules that every change to it has to follow.
part consistency

import time
import server/saved_state
import server/store
import ./basis { are_rules_in_force, Basis, is_contract_in_force }
import ./books { Books, WeekKey }
import ./calendar { Calendar, Period }
import ./cap_audit { CapAudit }
import ./contract { Contract }
import ./invoices { Invoices }
import ./lines { Label, Lines }
import ./names { Currency, Name, Note }
import ./overtime { Rules }
import ./pricing { are_valid_workers, BillingDay, Terms, Worker }
import ./refusal { Refusal }
import ./sheet { Sheet }
import ./timeline { Timeline }
import ./week { dates_in, minutes_per_day, mondays, Week, week_span }

pub data Client { calendar: Calendar, currency: Currency }
pub data Project { client: Name, lead: Name }
pub data Holiday {}

pub type State {
  pub clients: store.Table<Name, Client> = store.Table(),
  pub projects: store.Table<Name, Project> = store.Table(),
  pub firm_holidays: store.Table<time.Date, Holiday> = store.Table(),
  pub client_holidays: store.Table<(Name, time.Date), Holiday> = store.Table(),

  // Each set of rules, and each of a project's contracts, holds until the next one begins.
  pub overtime_rules: store.Table<Week, Rules> = store.Table(),
  pub contracts: store.Table<(Name, Period), Contract> = store.Table(),

  // What leads are working on. Nothing is priced from here.
  pub drafts: store.Table<WeekKey, Sheet> = store.Table(),

  // Closed work: the entries as they were last posted, each person's minutes, and the charges.
  pub closed_sheets: store.Table<WeekKey, Sheet> = store.Table(),
  pub timelines: store.Table<(Week, Name), Timeline> = store.Table(),
  pub books: Books = Books(),

  // What has been sent to the clients.
  pub invoices: Invoices = Invoices(),

  // The one term that prices nothing: what each project's next invoices will quote, such as the
  // client's purchase order number.
  pub references: store.Table<Name, Note> = store.Table(),
}

pub State is store.Tables

pub const database = saved_state.Database<State>.new()

pub State is saved_state.Stored {
  // This runs after every change, and nothing is saved if a rule is broken.
  fn rules(before: State, after: State, edit tx: saved_state.Tx) {
    are_frozen = after.books.postings.all_old_rows(before.books.postings, _ => false)
    tx.guard_rule("a statement or an adjustment is never changed or removed", are_frozen)

    add_up = after.books.postings.totals_match(
      before.books.postings,
      key: posting => posting.week,
      amount: posting => posting.lines.amount(),
      totals: after.books.corrected,
      totals_before: before.books.corrected,
      total: lines => lines.amount(),
    )
    tx.guard_rule("a statement and its adjustments add up to the corrected total", add_up)

    are_kept = after.invoices.issued.all_old_rows(before.invoices.issued, _ => false)
      and after.invoices.voided.all_old_rows(before.invoices.voided, _ => false)
    tx.guard_rule("an invoice never changes, except for being marked void", are_kept)

    // Those three are also proved of every command, along with some rules that aren't checked here.
    // The tests that break a rule skip the proof.
    if not tx.skips_proof {
      proved require after.books.follows(before.books)
      proved require if before.is_consistent() { after.is_consistent() }
      proved require after.invoices.follows(before.invoices)
      proved require if before.has_valid_invoices() { after.has_valid_invoices() }
      proved require after.passes_no_terms_on(before)
    }

    each_week_matches = after.books.corrected.all_changes(
      before.books.corrected,
      (key, _, lines) => {
        lines is some(corrected) and after.has_booked(key, corrected)
      },
    )
    booked = after.timelines.total_change(before.timelines, timeline => timeline.all_work().size())
    on_lines = after.books.corrected.total_change(before.books.corrected, lines => lines.minutes())
    tx.guard_rule(
      "the lines have just the minutes that are booked",
      each_week_matches and booked == on_lines,
    )

    keeps_caps = after.periods_changed_since(before)
      .all(((project, period)) => { after.keeps_caps(project, period) })
    tx.guard_rule("a period is charged for just the minutes that its caps allow", keeps_caps)
  }
}

// Whether each person has as many minutes on the lines as their timeline gives the project.
fn State.has_booked(self, key: WeekKey, lines: Lines) -> Bool {
  var on_lines = Map<Name, Int>()
  for label, charge in lines.charges { on_lines.get_or_insert(label.person, 0) += charge.minutes }

  on_lines.all((person, minutes) => @timeline(key.1, person).work_on(key.0).size() == minutes)
}

// Each project's billing periods in which a line or the contract has changed.
fn State.periods_changed_since(self, before: State) -> Set<(Name, Period)> {
  var changed = Set<(Name, Period)>()
  _ = @books.corrected.all_changes(before.books.corrected, ((project, _), was, now) => {
    if was is some(lines) {
      changed.extend(lines.periods().map(period => (project, period)))
    }

    if now is some(lines) {
      changed.extend(lines.periods().map(period => (project, period)))
    }

    true
  })

  _ = @contracts.all_changes(before.contracts, ((project, from), _, _) => {
    for period in from.through(calendar.last_period) {
      if period != from and @contracts.has((project, period)) { break }
      changed.add((project, period))
    }

    true
  })

  changed
}

fn State.keeps_caps(self, project: Name, period: Period) -> Bool {
  (first, last) = calendar.firm_dates_around(period)
  weeks = @books.closed_weeks(project, first.monday(), last)
  if weeks.is_empty() { return true }
  var audit = CapAudit(period, @contract_for(project, period) else return false)
  for key in weeks {
    if @books.corrected.read(key, lines => audit.passes(lines)) != true { return false }
  }

  true
}

// ## Terms

pub spec fn State.has_terms_of(self, other: State) -> Bool {
  identical(@clients, other.clients)
    and identical(@projects, other.projects)
    and identical(@firm_holidays, other.firm_holidays)
    and identical(@client_holidays, other.client_holidays)
    and identical(@overtime_rules, other.overtime_rules)
    and identical(@contracts, other.contracts)
    and identical(@references, other.references)
}

// **One client's terms.** A project that has just been given another client has no reference, and
// no contract for any period. So those that it has later were set for the client that it has then.
pub spec fn State.passes_no_terms_on(self, earlier: State) -> Bool {
  every project: Name {
    if @projects.row(project)?.client != earlier.projects.row(project)?.client {
      @references.row(project) is none
        and every period: Period { @contracts.row((project, period)) is none }
    }
  }
}

pub fn State.client(self, name: Name) -> Client {
  @clients.get(name) else fail Refusal(:missing, "there's no client {name}")
}

pub fn State.project(self, name: Name) -> Project {
  @projects.get(name) else fail Refusal(:missing, "there's no project {name}")
}

pub fn State.client_of(self, project: Name) -> Client { @client(@project(project).client) }

pub fn State.rules_for(self, week: Week) -> Rules {
  claim if succeeds { are_rules_in_force(@overtime_rules.contents(), week, result) }

  // A proof can't follow a walk that's narrowed by a date, and there are few sets of rules.
  for row in @overtime_rules.all().reversed() {
    if row.key() <= week { return row.value() }
  }

  fail Refusal(:no_terms, "there are no overtime rules for {week}")
}

fn State.contract_for(self, project: Name, period: Period) -> Contract? {
  claim is_contract_in_force(@contracts.contents(), project, period, result)

  for row in @contracts.all().under(project).reversed() {
    if row.key().1 <= period { return row.value() }
  }

  none
}

pub fn State.terms_for(self, key: WeekKey) -> Terms {
  claim if succeeds { result.are_valid() }
  claim if succeeds { @basis().has_terms(key, result) }

  (project, week) = key
  client = @project(project).client
  Terms {
    week,
    rules: @rules_for(week),
    firm_holidays: dates_in(week).filter(date => @firm_holidays.has(date)),
    days: @client(client).calendar.days_in(week).map(day => BillingDay {
      day,
      is_holiday: @client_holidays.has((client, day.date)),
      contract: @contract_for(project, day.period),
    }),
  }
}

// ## Work

// The terms, and every other week's entries, are as they were.
pub spec fn State.edits_only(self, key: WeekKey, earlier: State) -> Bool {
  @has_terms_of(earlier)
    and @drafts.differs_only_at(earlier.drafts, key)
    and @closed_sheets.differs_only_at(earlier.closed_sheets, key)
}

pub type Stage = open | closed | adjusting

pub fn State.stage(self, key: WeekKey) -> Stage {
  if not @books.is_closed(key) { return :open }
  if @drafts.has(key) { :adjusting } else { :closed }
}

// The project's weeks that are closed or have a draft, in order.
pub fn State.weeks_of(self, project: Name) -> List<WeekKey> {
  var keys = @books.corrected.all().under(project).keys() + @drafts.all().under(project).keys()
  keys.sort()
  keys.dedup()
  keys
}

// The weeks that have to be closed or posted before the period can be billed, in order.
pub fn State.weeks_holding_up(self, project: Name, period: Period) -> List<Week> {
  (_, earliest) = @weeks_of(project).first() else return []
  its_calendar = @client_of(project).calendar
  (first, last) = calendar.firm_dates_around(period)
  mondays(max(first.monday(), earliest), last).filter(monday => {
    @stage((project, monday)) is not :closed
      and its_calendar.days_in(monday).any(day => day.period == period)
  })
}

// A week that has nothing saved is open, with an empty draft.
pub fn State.draft(self, key: WeekKey) -> Sheet {
  if @stage(key) is :closed {
    fail Refusal(:closed, "the week is closed, so ADJUST it first")
  }

  @drafts.get(key) else Sheet {}
}

pub fn State.latest_sheet(self, key: WeekKey) -> Sheet {
  @drafts.get(key) else @closed_sheets.get(key) else Sheet {}
}

pub fn State.closed_people(self, key: WeekKey) -> List<Name> {
  @closed_sheets.read(key, sheet => sheet.people()) else []
}

pub fn State.timeline(self, week: Week, person: Name) -> Timeline {
  @timelines.get((week, person)) else Timeline()
}

pub fn State.workers(self, key: WeekKey) -> List<Worker> {
  claim are_valid_workers(result)
  claim if @books_closed_entries() { @basis().has_workers(key, result) }

  @closed_people(key).map(name => @worker(key, name))
}

pub fn State.worker(self, key: WeekKey, name: Name) -> Worker {
  (project, monday) = key
  timeline = @timeline(monday, name)
  Worker { name, on_project: timeline.work_on(project), overall: timeline.all_work() }
}
