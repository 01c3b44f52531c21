// What's true of the saved data between any two commands. `State.rules` has every command prove
// that it keeps it so.
part of state

pub spec fn State.is_consistent(self) -> Bool {
  @has_entries_in_their_weeks() and @books_closed_entries() and @is_up_to_date()
}

pub proof fn a_new_server_is_consistent() { claim State {}.is_consistent() }

pub spec fn State.has_entries_in_their_weeks(self) -> Bool {
  are_in_their_weeks(@drafts) and are_in_their_weeks(@closed_sheets)
}

spec fn are_in_their_weeks(sheets: store.Table<WeekKey, Sheet>) -> Bool {
  every key: WeekKey {
    if sheets.row(key) is some(sheet) { sheet.is_inside(week_span(key.1)) }
  }
}

// The timelines have just the minutes of the entries that were last closed or posted.
pub spec fn State.books_closed_entries(self) -> Bool {
  every key: WeekKey, person: Name, minute: Int {
    @basis().is_booked(key, person, minute)
      == (@closed_sheets.row(key) is some(sheet) and sheet.has(person, minute))
  }
}

// **The corrected total.** Each closed week's lines are what its booked work comes to under the
// terms as they are now.
pub spec fn State.is_up_to_date(self) -> Bool {
  every key: WeekKey { @is_current(key) }
}

pub spec fn State.is_current(self, key: WeekKey) -> Bool {
  lines = @books.corrected.row(key) else return @closed_sheets.row(key) is none
  @basis().comes_to(key, lines)
}

pub spec fn State.basis(self) -> Basis {
  Basis {
    clients: @clients.contents(),
    projects: @projects.contents(),
    firm_holidays: @firm_holidays.contents(),
    client_holidays: @client_holidays.contents(),
    overtime_rules: @overtime_rules.contents(),
    contracts: @contracts.contents(),
    timelines: @timelines.contents(),
  }
}
