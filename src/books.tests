import ./lines { Charge }
import ./samples { date, label }
import ./state { may_be_saved, State }

test "a corrected total can't move without a posting" {
  var after = State {}
  charges = Map.of_pairs([(label("lan"), Charge { amount: 5 })])
  after.books.corrected.put(("web", date("2027-01-04")), Lines { charges })
  expect not may_be_saved(State {}, after)
}
