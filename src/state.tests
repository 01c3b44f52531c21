// These tests break the rules in `State.rules` on purpose, which the commands never do.
import ./books { Cause }
import ./bodies { Submission }
import ./closing
import ./drafts
import ./samples { clock, date, january, vietnam }

fn web() -> WeekKey { ("web", date("2027-01-04")) }

fn post(edit state: State, lines: Lines) {
  _ = state.books.post(
    web(),
    "acme",
    "USD",
    Cause { user: "tuan", at: Moment.epoch(), reason: "" },
    lines,
  )
}

// Lan has one hour on a closed week.
fn closed_state() -> State {
  var state = State {}
  calendar = Calendar { zone: "UTC", day_starts: clock("00:00"), period_starts: 1 }
  state.overtime_rules.put(web().1, vietnam())
  state.clients.put("acme", Client { calendar, currency: "USD" })
  state.projects.put("web", Project { client: "acme", lead: "hoa" })
  state.contracts.put(("web", web().1.year_month()), Contract {
    rates: Map.of_pairs([("lan", 6_000)]),
  })

  entry = Submission { person: "lan", span: january(4, 8, 9), note: "" }
  _ = drafts.edit_draft(edit state, web(), :submit([entry]))
  _ = closing.close(edit state, web(), "hoa", Moment.epoch())
  state
}

fn is_allowed(make_edit: fn(edit State)) -> Bool {
  before = closed_state()
  var after = copy before, tx = saved_state.fake_tx("", Moment.epoch())
  make_edit(edit after)
  saved_state.run_rules(before, after, edit tx)
  tx.broken_rule is none
}

fn relabeled(person: Name, minutes: Size) -> Lines {
  billed = closed_state().books.corrected.get(web()) else panic("the week is closed")
  label = lines.Label { ..billed.charges.keys()[0], person }
  Lines { charges: Map.of_pairs([(label, label.charge_for(minutes))]) }
}

test "the lines can't have more, fewer or other minutes than are booked" {
  expect is_allowed(state => post(edit state, relabeled("lan", 60)))
  expect not is_allowed(state => post(edit state, relabeled("lan", 120)))
  expect not is_allowed(state => post(edit state, relabeled("minh", 60)))
  expect not is_allowed(state => post(edit state, Lines {}))
}

test "billed minutes can't be freed for another project to bill" {
  expect not is_allowed(state => state.timelines.remove((web().1, "lan")))
}

test "a statement can't be replaced, even by one with the same lines" {
  expect not is_allowed(state => {
    state.books = Books()
    post(edit state, relabeled("lan", 60))
  })
}
