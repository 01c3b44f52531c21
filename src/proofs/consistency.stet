// What's true of the saved data between any two commands. save_rules.stet has every command prove
// that it keeps it so.
part of state

pub spec fn State.is_consistent(self) -> Bool {
  @has_entries_in_their_weeks() and @timelines_match_entries() and @is_up_to_date()
}

pub spec fn State.has_valid_invoices(self) -> Bool {
  @invoices.are_numbered()
    and @invoices.bill_once()
    and @invoices.match_books(@books)
    and every project: Name { @books.unposted_to(project) == 0 }
}

pub proof fn a_new_server_is_consistent() {
  claim State {}.is_consistent()
  claim State {}.has_valid_invoices()
}

pub spec fn State.has_entries_in_their_weeks(self) -> Bool {
  are_in_their_weeks(@drafts) and are_in_their_weeks(@closed_sheets)
}

spec fn are_in_their_weeks(sheets: store.Table<WeekKey, Sheet>) -> Bool {
  every key: WeekKey {
    if sheets.row(key) is some(sheet) { sheet.is_inside(week_span(key.1)) }
  }
}

// The timelines have just the minutes of the entries that were last closed or posted.
pub spec fn State.timelines_match_entries(self) -> Bool {
  every key: WeekKey, person: Name, minute: Int {
    @basis().is_booked(key, person, minute)
      == (@closed_sheets.row(key) is some(sheet) and sheet.has(person, minute))
  }
}

// **The corrected total.** Each closed week's lines are what its booked work comes to under the
// terms as they are now.
pub spec fn State.is_up_to_date(self) -> Bool {
  every key: WeekKey { @is_current(key) }
}

pub spec fn State.is_current(self, key: WeekKey) -> Bool {
  lines = @books.corrected.row(key) else return @closed_sheets.row(key) is none
  @basis().comes_to(key, lines)
}

pub spec fn State.basis(self) -> Basis {
  Basis {
    clients: @clients.contents(),
    projects: @projects.contents(),
    firm_holidays: @firm_holidays.contents(),
    client_holidays: @client_holidays.contents(),
    overtime_rules: @overtime_rules.contents(),
    contracts: @contracts.contents(),
    timelines: @timelines.contents(),
  }
}

// **Charging once.** A line counts the minutes that `label_of` gives its label, so within a week a
// minute is on one line. This says that it can't also count in another week or project.
pub proof fn no_minute_is_charged_twice(
  state: State,
  person: Name,
  minute: Int,
  one: WeekKey,
  other: WeekKey,
) {
  require state.is_consistent()
  require state.basis().charges_for(one, person, minute),
    state.basis().charges_for(other, person, minute)
  claim one == other

  prove state.basis().is_booked(one, person, minute)
    and state.basis().is_booked(other, person, minute)
  prove week_span(one.1).has(minute) and week_span(other.1).has(minute)
  prove one.1 == other.1
}

// No client pays for time that wasn't entered: a line has no more minutes than its person's closed
// entries cover on its day.
pub proof fn lines_come_from_entries(state: State, key: WeekKey, lines: Lines, label: Label) {
  require state.is_consistent(), identical(state.books.corrected.row(key), some(lines))
  require lines.charges.has(label)
  claim lines.minutes_like(label) <= state.minutes_entered(key, label.person, label.worked_on)

  prove state.is_current(key)
  prove every terms: Terms, worker: Worker {
    if terms.week == key.1 and state.basis().has_worker(key, worker) {
      terms.minutes_for(
        worker,
        Label { ..label, is_over_cap: false },
        week_span(key.1).start,
        week_span(key.1).end,
      ) <= state.minutes_entered(key, label.person, label.worked_on)
    }
  }
}

pub spec fn State.minutes_entered(self, key: WeekKey, person: Name, date: time.Date) -> Int {
  range_list(week_span(key.1).start, week_span(key.1).end).count(minute => {
    minute / minutes_per_day == date.day_number()
      and @closed_sheets.row(key) is some(sheet)
      and sheet.has(person, minute)
  })
}
