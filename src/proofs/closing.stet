// The definitions and the lemma that only the proofs inside closing.stet use.
part of closing

spec fn is_affected(state: State, key: WeekKey, person: Name) -> Bool {
  (state.closed_sheets.row(key) is some(closed) and closed.cards.has(person))
    or (state.drafts.row(key) is some(draft) and draft.cards.has(person))
}

spec fn shares_people(state: State, key: WeekKey, people: Set<Name>, other: WeekKey) -> Bool {
  other.1 == key.1 and any person: Name, minute: Int {
    people.has(person) and state.basis().is_booked(other, person, minute)
  }
}

// The usage is just what the project is charged for in this many weeks before `key`.
spec fn is_usage_of(usage: Usage, books: Books, key: WeekKey, weeks: Int) -> Bool {
  has_periods = every period: Period {
    usage.in_period(period)
      == range_list(0, weeks).sum(n => lines_before(books, key, n + 1).charged_in(period))
  }

  has_periods and every person: Name, date: time.Date {
    usage.on_day(person, date)
      == range_list(0, weeks).sum(n => lines_before(books, key, n + 1).charged_on(person, date))
  }
}

spec fn lines_before(books: Books, key: WeekKey, weeks: Int) -> Lines {
  monday = Week.of(time.date_of_epoch_day(key.1.day_number() - 7 * weeks)) else return Lines {}
  books.corrected.row((key.0, monday)) else Lines {}
}

// **Caps.** `usage_before` looks far enough back: two weeks with a day in one period are within
// reach.
pub proof fn a_period_is_within_reach(calendar: Calendar, earlier: Week, later: Week) {
  claim every one in calendar.days_in(earlier) {
    every other in calendar.days_in(later) {
      if one.period == other.period {
        later.day_number() - earlier.day_number() <= 7 * cap_reach_weeks
      }
    }
  }

  prove every one: time.Date, other: time.Date, period: Period {
    if calendar.is_in_period(one, period) and calendar.is_in_period(other, period) {
      other.day_number() - one.day_number() < 31
    }
  }
}
