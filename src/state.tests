// These tests break the rules in `State.rules` on purpose, which the commands never do.
import ./books { Cause }
import ./bodies { Submission }
import ./closing
import ./drafts
import ./minutes { Allowance }
import ./samples { clock, date, january, vietnam }

// Whether a change passes the checks that the store runs at every save.
pub fn may_be_saved(before: State, after: State) -> Bool {
  var tx = saved_state.fake_tx("", Moment.epoch())
  saved_state.run_rules(before, after, edit tx)
  tx.broken_rule is none
}

fn web() -> WeekKey { ("web", date("2027-01-04")) }

fn post(edit state: State, lines: Lines) {
  _ = state.books.post(
    web(),
    "acme",
    "USD",
    Cause { user: "tuan", at: Moment.epoch(), reason: "" },
    lines,
  )
}

// Lan has one hour on a closed week.
fn closed_state() -> State {
  var state = State {}
  calendar = Calendar { zone: "UTC", day_starts: clock("00:00"), period_starts: 1 }
  state.overtime_rules.put(web().1, vietnam())
  state.clients.put("acme", Client { calendar, currency: "USD" })
  state.projects.put("web", Project { client: "acme", lead: "hoa" })
  state.contracts.put(("web", web().1.year_month()), Contract {
    rates: Map.of_pairs([("lan", 6_000)]),
  })

  entry = Submission { person: "lan", span: january(4, 8, 9), note: "" }
  _ = drafts.edit_draft(edit state, web(), :submit([entry]))
  _ = closing.close(edit state, web(), "hoa", Moment.epoch())
  state
}

fn is_allowed(make_edit: fn(edit State)) -> Bool { is_allowed_in(closed_state(), make_edit) }

fn is_allowed_in(before: State, make_edit: fn(edit State)) -> Bool {
  var after = copy before
  make_edit(edit after)
  may_be_saved(before, after)
}

fn relabeled(person: Name, minutes: Size) -> Lines {
  posted = closed_state().books.corrected.get(web()) else panic("the week is closed")
  label = lines.Label { ..posted.charges.keys()[0], person }
  Lines { charges: Map.of_pairs([(label, label.charge_for(minutes))]) }
}

test "the lines can't have more, fewer or other minutes than are booked" {
  expect is_allowed(state => post(edit state, relabeled("lan", 60)))
  expect not is_allowed(state => post(edit state, relabeled("lan", 120)))
  expect not is_allowed(state => post(edit state, relabeled("minh", 60)))
  expect not is_allowed(state => post(edit state, Lines {}))
}

test "closed minutes can't be freed for another project to charge for" {
  expect not is_allowed(state => state.timelines.remove((web().1, "lan")))
}

test "a statement can't be replaced, even by one with the same lines" {
  expect not is_allowed(state => {
    state.books = Books()
    post(edit state, relabeled("lan", 60))
  })
}

fn set_caps(edit state: State, day_cap: Allowance?, period_cap: Allowance?) {
  contract = Contract { rates: Map.of_pairs([("lan", 6_000)]), day_cap, period_cap }
  state.contracts.put(("web", web().1.year_month()), contract)
}

// Lan has two more hours on the client's 17 January, one on each side of the end of the firm's
// week.
fn three_weeks(day_cap: Allowance?, period_cap: Allowance?) -> State {
  var state = closed_state()
  set_caps(edit state, day_cap, period_cap)
  for span in [january(17, 23, 24), january(18, 0, 1)] {
    key: WeekKey = ("web", week.date_of(span.start).monday())
    _ = drafts.edit_draft(edit state, key, :submit([Submission { person: "lan", span, note: "" }]))
    _ = closing.close(edit state, key, "hoa", Moment.epoch())
  }

  state
}

test "weeks that each fit in a cap can't be over it together" {
  uncapped = three_weeks(none, none)
  expect is_allowed_in(uncapped, state => set_caps(edit state, 120, 180))
  expect not is_allowed_in(uncapped, state => set_caps(edit state, 119, none))
  expect not is_allowed_in(uncapped, state => set_caps(edit state, none, 179))
}

test "minutes can't be free while their caps have room" {
  expect not is_allowed_in(three_weeks(100, none), state => set_caps(edit state, 101, none))
  expect not is_allowed_in(three_weeks(none, 150), state => set_caps(edit state, none, 151))
}

test "a week can't be repriced as if the earlier ones had used none of a cap" {
  key: WeekKey = ("web", date("2027-01-18"))
  in_full = three_weeks(none, none).books.corrected.get(key) else panic("the week is closed")
  cause = Cause { user: "hoa", at: Moment.epoch(), reason: "" }
  for capped in [three_weeks(100, none), three_weeks(none, 150)] {
    expect not is_allowed_in(capped, state => {
      _ = state.books.post(key, "acme", "USD", cause, in_full)
    })
  }
}
