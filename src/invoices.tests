import server/saved_state
import ./portions { Portion }
import ./samples { date }
import ./state { State }

fn cause() -> Cause { Cause { user: "admin", at: Moment.epoch(), reason: "" } }

fn invoice_for(amounts: [Int]) -> Invoice {
  monday = date("2027-01-04")
  period = monday.year_month()
  var taken = Portions {}
  for posting, amount in amounts { taken.amounts[Portion { monday, posting, period }] = amount }

  Invoice { period, currency: "USD", cause: cause(), portions: taken }
}

test "an invoice can't be changed or removed, or stop being void" {
  key: InvoiceKey = ("web", 1)
  var before = State {}
  _ = before.invoices.issue("web", invoice_for([5]))
  before.invoices.void(key, cause())

  var after = copy before, tx = saved_state.fake_tx("", Moment.epoch())
  match each(0..3) {
    0 => after.invoices.issued.put(key, invoice_for([6]))
    1 => after.invoices.issued.remove(key)
    else => after.invoices.voided.remove(key)
  }

  saved_state.run_rules(before, after, edit tx)
  expect tx.broken_rule is not none
}

test "a total may be too large for an Int" {
  var invoices = Invoices()
  _ = invoices.issue("web", invoice_for([Int.max_value(), 3]))
  expect "{invoices.billed("web")}" == "9223372036854775810"
}
