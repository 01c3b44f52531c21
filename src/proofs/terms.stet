// What only the proofs inside terms.stet use.
part of terms

// A closed week whose terms the change might alter. `apply` is proved to alter no other's, and
// `reach` to find all of these.
spec fn may_affect(state: State, change: PriceChange, key: WeekKey) -> Bool {
  (project, monday) = key
  state.books.corrected.row(key) is not none
    and state.projects.row(project) is some(row)
    and match change {
      :rules(from, _) => from <= monday and every later: Week {
        if from < later <= monday { state.overtime_rules.row(later) is none }
      }
      :firm_holiday(date, _) => 0 <= date.day_number() - monday.day_number() < 7
      :client_holiday(client, date, _) =>
        row.client == client and -2 <= date.day_number() - monday.day_number() <= 7
      :contract(name, from, _) => name == project
        and from.first_day().day_number() <= monday.day_number() + 7
        and every later: Period {
          if from < later and state.contracts.row((project, later)) is not none {
            monday.day_number() - 2 <= later.last_day().day_number()
          }
        }
    }
}

// CLIENT and PROJECT only change the terms of projects that have no closed week.
proof fn closed_weeks_stay_current(before: State, after: State) {
  require identical(after.books, before.books), identical(after.closed_sheets, before.closed_sheets)
  require every key: WeekKey {
    if after.books.corrected.row(key) is not none {
      after.basis().differs_only_in_others_terms(before.basis(), key.0)
    }
  }

  claim every key: WeekKey {
    if before.is_current(key) { after.is_current(key) }
  } by {
    if after.books.corrected.row(key) is not none {
      others_terms_are_ignored(before.basis(), after.basis(), key)
    }
  }
}
