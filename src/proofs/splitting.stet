// Proves that how a draft's work is cut into entries makes no difference to what's charged. Nothing
// calls this code.
part of closing

// **Splitting.** Two drafts that give each person the same minutes come to the very same lines,
// unless one of them is refused.
pub fn same_minutes_same_charge(state: State, key: WeekKey, one_way: Sheet, another: Sheet) -> Bool
    fails nothing {
  proved require every person: Name { one_way.cards.has(person) == another.cards.has(person) }
  proved require every person: Name, minute: Int {
    one_way.has(person, minute) == another.has(person, minute)
  }

  claim result

  var first = with_draft(copy state, key, one_way), second = with_draft(copy state, key, another)

  // allow(lost-edit): this is a dry run
  first_lines = book_and_price(edit first, key) catch _ { return true }

  // allow(lost-edit): so is this
  second_lines = book_and_price(edit second, key) catch _ { return true }

  proof same_members_sorted(one_way.people(), another.people(), (a, b) => a < b)
  prove first.closed_people(key) == second.closed_people(key)
  prove every person in first.closed_people(key) {
    first.worker(key, person) == second.worker(key, person)
  } by {
    same_bookings_same_worker(first, second, key, person)
  }

  // So pricing is given the same work.
  prove first.workers(key) == second.workers(key)

  // Neither draft has touched the terms.
  prove identical(first.terms_for(key), second.terms_for(key))
  first_lines == second_lines
}

fn with_draft(take state: State, key: WeekKey, draft: Sheet) -> State {
  state.drafts.put(key, draft)
  state
}

proof fn same_bookings_same_worker(first: State, second: State, key: WeekKey, person: Name) {
  require every minute: Int, project: Name {
    first.basis().is_booked((project, key.1), person, minute)
      == second.basis().is_booked((project, key.1), person, minute)
  }

  claim first.worker(key, person) == second.worker(key, person) by {
    same_bookings_same_work(first.timeline(key.1, person), second.timeline(key.1, person), key.0)
  }
}
