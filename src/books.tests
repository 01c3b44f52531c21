import server/saved_state
import ./lines { Charge }
import ./samples { date, label }
import ./state { State }

test "a corrected total can't move without a posting" {
  var after = State {}, tx = saved_state.fake_tx("", Moment.epoch())
  charges = Map.of_pairs([(label("lan"), Charge { amount: 5 })])
  after.books.corrected.put(("web", date("2027-01-04")), Lines { charges })
  saved_state.run_rules(State {}, after, edit tx)
  expect tx.broken_rule is not none
}
