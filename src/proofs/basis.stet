// Defines what a week comes to, from the saved terms and closed work. Only proofs use this.
import time
import ../books { WeekKey }
import ../calendar { Calendar, Period }
import ../contract { Contract }
import ../lines { Label, Lines }
import ../names { Name }
import ../overtime { Rules }
import ../pricing { BillingDay, is_priced, Terms, Worker }
import ../state { Client, Holiday, Project }
import ../timeline { Timeline }
import ../week { Week }

// The rows that a week is priced from. Entries and drafts aren't among them.
pub spec data Basis {
  clients: SpecMap<Name, Client>,
  projects: SpecMap<Name, Project>,
  firm_holidays: SpecMap<time.Date, Holiday>,
  client_holidays: SpecMap<(Name, time.Date), Holiday>,
  overtime_rules: SpecMap<Week, Rules>,
  contracts: SpecMap<(Name, Period), Contract>,
  timelines: SpecMap<(Week, Name), Timeline>,
}

// Whether the person's timeline gives the minute to this week of this project.
pub spec fn Basis.is_booked(self, key: WeekKey, person: Name, minute: Int) -> Bool {
  @timelines.get((key.1, person)) is some(timeline) and timeline.gives(minute, key.0)
}

pub spec fn Basis.comes_to(self, key: WeekKey, lines: Lines) -> Bool {
  opaque
  any terms: Terms, workers: List<Worker> {
    @has_terms(key, terms) and @has_workers(key, workers) and is_priced(lines, terms, workers)
  }
}

// Whether the minute counts toward one of the lines that the week comes to.
pub spec fn Basis.charges_for(self, key: WeekKey, person: Name, minute: Int) -> Bool {
  any terms: Terms, worker: Worker {
    @has_worker(key, worker)
      and terms.label_of(worker, minute) is some(label)
      and label.person == person
  }
}

// These are the terms that are in force for the week.
pub spec fn Basis.has_terms(self, key: WeekKey, terms: Terms) -> Bool {
  opaque
  (project, monday) = key
  client = @projects.get(project)?.client else return false
  its_calendar = @clients.get(client)?.calendar else return false
  terms.week == monday
    and terms.are_valid()
    and are_days_of(its_calendar, monday, terms.days)
    and are_rules_in_force(@overtime_rules, monday, terms.rules)
    and are_holidays_in(@firm_holidays, monday, terms.firm_holidays)
    and every billing in terms.days {
      billing.is_holiday == (@client_holidays.get((client, billing.day.date)) is not none)
        and is_contract_in_force(@contracts, project, billing.day.period, billing.contract)
    }
}

pub spec fn are_days_of(its_calendar: Calendar, monday: Week, days: [BillingDay]) -> Bool {
  is_same = if its_calendar.days_in(monday) returns expected {
    days.map(billing => billing.day) == expected
  }

  is_same and every billing in days {
    its_calendar.is_in_period(billing.day.date, billing.day.period)
      and -2 <= billing.day.date.day_number() - monday.day_number() <= 7
  }
}

pub spec fn are_rules_in_force(
  all_rules: SpecMap<Week, Rules>,
  monday: Week,
  rules: Rules,
) -> Bool {
  any from: Week {
    from <= monday and all_rules.get(from) == some(rules) and every later: Week {
      if from < later <= monday { all_rules.get(later) is none }
    }
  }
}

pub spec fn are_holidays_in(
  holidays: SpecMap<time.Date, Holiday>,
  monday: Week,
  dates: [time.Date],
) -> Bool {
  every date: time.Date {
    dates.has(date)
      == (holidays.get(date) is not none and 0 <= date.day_number() - monday.day_number() < 7)
  }
}

pub spec fn is_contract_in_force(
  contracts: SpecMap<(Name, Period), Contract>,
  project: Name,
  period: Period,
  contract: Contract?,
) -> Bool {
  if contract is some(agreed) {
    any from: Period {
      from <= period
        and contracts.get((project, from)) is some(row)
        and identical(row, agreed)
        and every later: Period {
          if from < later <= period { contracts.get((project, later)) is none }
        }
    }
  } else {
    every from: Period {
      if from <= period { contracts.get((project, from)) is none }
    }
  }
}

// These are all the people who have work booked to the week, with that work and their other work.
pub spec fn Basis.has_workers(self, key: WeekKey, workers: [Worker]) -> Bool {
  opaque
  has_everyone = every person: Name, minute: Int {
    if @is_booked(key, person, minute) {
      any worker in workers { worker.name == person }
    }
  }

  has_everyone and every worker in workers { @has_worker(key, worker) }
}

pub spec fn Basis.has_worker(self, key: WeekKey, worker: Worker) -> Bool {
  every minute: Int {
    worker.on_project.has(minute) == @is_booked(key, worker.name, minute)
      and if worker.on_project.has(minute) {
        @timelines.get((key.1, worker.name)) is some(timeline)
          and every other: Int { worker.overall.has(other) == timeline.has(other) }
      }
  }
}

// A week comes to the same lines for as long as its terms and its workers are the same.
pub proof fn still_comes_to(before: Basis, after: Basis, key: WeekKey) {
  require every terms: Terms {
    if before.has_terms(key, terms) { after.has_terms(key, terms) }
  }

  require every workers: List<Worker> {
    if before.has_workers(key, workers) { after.has_workers(key, workers) }
  }

  claim every lines: Lines {
    if before.comes_to(key, lines) { after.comes_to(key, lines) }
  }
}

pub proof fn order_of_lines_is_ignored(basis: Basis, key: WeekKey, lines: Lines) {
  claim every reordered: Lines {
    if basis.comes_to(key, lines) and reordered == lines { basis.comes_to(key, reordered) }
  } by {
    prove every label: Label { reordered.minutes_like(label) == lines.minutes_like(label) }
    prove every terms: Terms, workers: List<Worker> {
      if is_priced(lines, terms, workers) { is_priced(reordered, terms, workers) }
    }
  }
}

pub proof fn others_work_is_ignored(before: Basis, after: Basis, key: WeekKey) {
  require identical(after, Basis { ..before, timelines: after.timelines })
  require every person: Name, minute: Int {
    after.is_booked(key, person, minute) == before.is_booked(key, person, minute)
  }

  require every person: Name, minute: Int {
    if after.is_booked(key, person, minute) {
      after.timelines.get((key.1, person)) == before.timelines.get((key.1, person))
    }
  }

  claim every lines: Lines {
    if before.comes_to(key, lines) { after.comes_to(key, lines) }
  }

  still_comes_to(before, after, key)
}

// Just the project's lead, other projects and other clients may have changed.
pub spec fn Basis.differs_only_in_others_terms(self, before: Basis, project: Name) -> Bool {
  client = before.projects.get(project)?.client
  identical(self, Basis { ..before, clients: @clients, projects: @projects, contracts: @contracts })
    and @projects.get(project)?.client == client
    and (if client is some(name) { @clients.get(name) == before.clients.get(name) } else { true })
    and every period: Period {
      identical(@contracts.get((project, period)), before.contracts.get((project, period)))
    }
}

pub proof fn others_terms_are_ignored(before: Basis, after: Basis, key: WeekKey) {
  require after.differs_only_in_others_terms(before, key.0)
  claim every lines: Lines {
    if before.comes_to(key, lines) { after.comes_to(key, lines) }
  }

  // Without this step, the proof takes a long search.
  prove every period: Period, contract: Contract? {
    if is_contract_in_force(before.contracts, key.0, period, contract) {
      is_contract_in_force(after.contracts, key.0, period, contract)
    }
  }

  still_comes_to(before, after, key)
}
