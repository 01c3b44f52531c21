// What's true of the saved data between any two commands. `State.rules` has every command prove
// that it keeps it so.
part of state

pub spec fn State.is_consistent(self) -> Bool {
  @has_entries_in_their_weeks() and @books_closed_entries()
}

pub proof fn a_new_server_is_consistent() { claim State {}.is_consistent() }

pub spec fn State.has_entries_in_their_weeks(self) -> Bool {
  are_in_their_weeks(@drafts) and are_in_their_weeks(@closed_sheets)
}

spec fn are_in_their_weeks(sheets: store.Table<WeekKey, Sheet>) -> Bool {
  every key: WeekKey {
    if sheets.row(key) is some(sheet) { sheet.is_inside(week_span(key.1)) }
  }
}

// Whether the person's timeline gives the minute to this week of this project.
pub spec fn State.is_booked(self, key: WeekKey, person: Name, minute: Int) -> Bool {
  @timelines.row((key.1, person)) is some(timeline) and timeline.gives(minute, key.0)
}

// The timelines have just the minutes of the entries that were last closed or posted.
pub spec fn State.books_closed_entries(self) -> Bool {
  every key: WeekKey, person: Name, minute: Int {
    @is_booked(key, person, minute)
      == (@closed_sheets.row(key) is some(sheet) and sheet.has(person, minute))
  }
}
