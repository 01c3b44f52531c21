import ./portions { Portion }
import ./samples { date }
import ./state { may_be_saved, State }

fn cause() -> Cause { Cause { user: "admin", at: Moment.epoch(), reason: "" } }

fn invoice_for(amounts: [Int]) -> Invoice {
  monday = date("2027-01-04")
  period = monday.year_month()
  var taken = Portions {}
  for posting, amount in amounts { taken.amounts[Portion { monday, posting, period }] = amount }

  Invoice { period, currency: "USD", cause: cause(), portions: taken }
}

test "an invoice can't be changed or removed, or stop being void" {
  key: InvoiceKey = ("web", 1)
  var before = State {}
  _ = before.invoices.issue("web", invoice_for([5]))
  before.invoices.void(key, cause())

  var after = copy before
  match each(0..3) {
    0 => after.invoices.issued.put(key, invoice_for([6]))
    1 => after.invoices.issued.remove(key)
    else => after.invoices.voided.remove(key)
  }

  expect not may_be_saved(before, after)
}

test "a total may be too large for an Int" {
  var invoices = Invoices()
  _ = invoices.issue("web", invoice_for([Int.max_value(), 3]))
  expect "{invoices.billed("web")}" == "9223372036854775810"
}
