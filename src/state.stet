// The saved data, and the rules that every change to it has to follow.
import time
import server/saved_state
import server/store
import ./calendar { Calendar, Period }
import ./contract { Contract }
import ./names { Name }
import ./overtime { Rules }
import ./refusal { Refusal }
import ./sheet { Sheet }
import ./timeline { Timeline }
import ./week { Week }

pub type Currency = Text where it.size == 3 and it.bytes.all(c => c is 'A'..='Z')
pub data Client { calendar: Calendar, currency: Currency }
pub data Project { client: Name, lead: Name }
pub data Holiday {}

// A project, and one of its weeks.
pub type WeekKey = (Name, Week)

pub type State {
  pub clients: store.Table<Name, Client> = store.Table(),
  pub projects: store.Table<Name, Project> = store.Table(),
  pub firm_holidays: store.Table<time.Date, Holiday> = store.Table(),
  pub client_holidays: store.Table<(Name, time.Date), Holiday> = store.Table(),

  // Each set of rules, and each of a project's contracts, holds until the next one begins.
  pub overtime_rules: store.Table<Week, Rules> = store.Table(),
  pub contracts: store.Table<(Name, Period), Contract> = store.Table(),

  // What leads are working on. Nothing is billed from here.
  pub drafts: store.Table<WeekKey, Sheet> = store.Table(),

  // Each person's closed work, by week.
  pub timelines: store.Table<(Week, Name), Timeline> = store.Table(),
}

pub State is store.Tables

pub const database = saved_state.Database<State>.new()

pub State is saved_state.Stored {
  fn rules(_before: State, _after: State, edit _tx: saved_state.Tx) {}
}

pub fn State.client(self, name: Name) -> Client {
  @clients.get(name) else fail Refusal(:missing, "there's no client {name}")
}

pub fn State.project(self, name: Name) -> Project {
  @projects.get(name) else fail Refusal(:missing, "there's no project {name}")
}

pub fn State.draft(self, key: WeekKey) -> Sheet { @drafts.get(key) else Sheet {} }

pub fn State.rules_for(self, week: Week) -> Rules {
  var earlier = @overtime_rules.all().through(week).reversed()
  latest = earlier.next() else fail Refusal(:no_terms, "there are no overtime rules for {week}")
  latest.value()
}

pub fn State.timeline(self, week: Week, person: Name) -> Timeline {
  @timelines.get((week, person)) else Timeline()
}
