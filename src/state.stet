// The saved data, and how to look things up in it.
part proofs/consistency, save_rules

import time
import server/saved_state
import server/store
import ./books { Books, WeekKey }
import ./calendar { Calendar, Period }
import ./cap_audit { CapAudit }
import ./contract { Contract }
import ./invoices { Invoices }
import ./lines { Label, Lines }
import ./names { Currency, Name, Note }
import ./overtime { Rules }
import ./pricing { are_valid_workers, BillingDay, Terms, Worker }
import ./proofs/basis { are_rules_in_force, Basis, is_contract_in_force }
import ./refusal { Refusal }
import ./sheet { Sheet }
import ./timeline { Timeline }
import ./week { dates_in, minutes_per_day, mondays, Week, week_span }

pub data Client { calendar: Calendar, currency: Currency }
pub data Project { client: Name, lead: Name }
pub data Holiday {}

pub type State {
  pub clients: store.Table<Name, Client> = store.Table(),
  pub projects: store.Table<Name, Project> = store.Table(),
  pub firm_holidays: store.Table<time.Date, Holiday> = store.Table(),
  pub client_holidays: store.Table<(Name, time.Date), Holiday> = store.Table(),

  // Each set of rules, and each of a project's contracts, holds until the next one begins.
  pub overtime_rules: store.Table<Week, Rules> = store.Table(),
  pub contracts: store.Table<(Name, Period), Contract> = store.Table(),

  // What leads are working on. Nothing is priced from here.
  pub drafts: store.Table<WeekKey, Sheet> = store.Table(),

  // Closed work: the entries as they were last posted, each person's minutes, and the charges.
  pub closed_sheets: store.Table<WeekKey, Sheet> = store.Table(),
  pub timelines: store.Table<(Week, Name), Timeline> = store.Table(),
  pub books: Books = Books(),

  // What has been sent to the clients.
  pub invoices: Invoices = Invoices(),

  // The one term that prices nothing: what each project's next invoices will quote, such as the
  // client's purchase order number.
  pub references: store.Table<Name, Note> = store.Table(),
}

pub State is store.Tables

pub const database = saved_state.Database<State>.new()

// ## Terms

pub spec fn State.has_terms_of(self, other: State) -> Bool {
  identical(@clients, other.clients)
    and identical(@projects, other.projects)
    and identical(@firm_holidays, other.firm_holidays)
    and identical(@client_holidays, other.client_holidays)
    and identical(@overtime_rules, other.overtime_rules)
    and identical(@contracts, other.contracts)
    and identical(@references, other.references)
}

pub fn State.client(self, name: Name) -> Client {
  @clients.get(name) else fail Refusal(:missing, "there's no client {name}")
}

pub fn State.project(self, name: Name) -> Project {
  @projects.get(name) else fail Refusal(:missing, "there's no project {name}")
}

pub fn State.client_of(self, project: Name) -> Client { @client(@project(project).client) }

pub fn State.rules_for(self, week: Week) -> Rules {
  claim if succeeds { are_rules_in_force(@overtime_rules.contents(), week, result) }

  // A proof can't follow a walk that's narrowed by a date, and there are few sets of rules.
  for row in @overtime_rules.all().reversed() {
    if row.key() <= week { return row.value() }
  }

  fail Refusal(:no_terms, "there are no overtime rules for {week}")
}

fn State.contract_for(self, project: Name, period: Period) -> Contract? {
  claim is_contract_in_force(@contracts.contents(), project, period, result)

  for row in @contracts.all().under(project).reversed() {
    if row.key().1 <= period { return row.value() }
  }

  none
}

pub fn State.terms_for(self, key: WeekKey) -> Terms {
  claim if succeeds { result.are_valid() }
  claim if succeeds { @basis().has_terms(key, result) }

  (project, week) = key
  client = @project(project).client
  Terms {
    week,
    rules: @rules_for(week),
    firm_holidays: dates_in(week).filter(date => @firm_holidays.has(date)),
    days: @client(client).calendar.days_in(week).map(day => BillingDay {
      day,
      is_holiday: @client_holidays.has((client, day.date)),
      contract: @contract_for(project, day.period),
    }),
  }
}

// ## Work

// The terms, and every other week's entries, are as they were.
pub spec fn State.edits_only(self, key: WeekKey, earlier: State) -> Bool {
  @has_terms_of(earlier)
    and @drafts.differs_only_at(earlier.drafts, key)
    and @closed_sheets.differs_only_at(earlier.closed_sheets, key)
}

pub type Stage = open | closed | adjusting

pub fn State.stage(self, key: WeekKey) -> Stage {
  if not @books.is_closed(key) { return :open }
  if @drafts.has(key) { :adjusting } else { :closed }
}

// The project's weeks that are closed or have a draft, in order.
pub fn State.weeks_of(self, project: Name) -> List<WeekKey> {
  var keys = @books.corrected.all().under(project).keys() + @drafts.all().under(project).keys()
  keys.sort()
  keys.dedup()
  keys
}

// The weeks that have to be closed or posted before the period can be billed, in order.
pub fn State.weeks_holding_up(self, project: Name, period: Period) -> List<Week> {
  (_, earliest) = @weeks_of(project).first() else return []
  its_calendar = @client_of(project).calendar
  (first, last) = calendar.firm_dates_around(period)
  mondays(max(first.monday(), earliest), last).filter(monday => {
    @stage((project, monday)) is not :closed
      and its_calendar.days_in(monday).any(day => day.period == period)
  })
}

// A week that has nothing saved is open, with an empty draft.
pub fn State.draft(self, key: WeekKey) -> Sheet {
  if @stage(key) is :closed {
    fail Refusal(:closed, "the week is closed, so ADJUST it first")
  }

  @drafts.get(key) else Sheet {}
}

pub fn State.latest_sheet(self, key: WeekKey) -> Sheet {
  @drafts.get(key) else @closed_sheets.get(key) else Sheet {}
}

pub fn State.closed_people(self, key: WeekKey) -> List<Name> {
  @closed_sheets.read(key, sheet => sheet.people()) else []
}

pub fn State.timeline(self, week: Week, person: Name) -> Timeline {
  @timelines.get((week, person)) else Timeline()
}

pub fn State.workers(self, key: WeekKey) -> List<Worker> {
  claim are_valid_workers(result)
  claim if @timelines_match_entries() { @basis().has_workers(key, result) }

  @closed_people(key).map(name => @worker(key, name))
}

pub fn State.worker(self, key: WeekKey, name: Name) -> Worker {
  (project, monday) = key
  timeline = @timeline(monday, name)
  Worker { name, on_project: timeline.work_on(project), overall: timeline.all_work() }
}
