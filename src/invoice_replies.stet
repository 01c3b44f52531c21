// The replies about numbered invoices.
part of queries

// What the lines on one `charge` row agree in: period, person, kind, rate and percent. The rows are
// sorted by this.
type ChargeKey = (Period, Name, Text, Int, Int)

fn unbilled(state: State, project: Name, period: Period) -> Text {
  waiting = state.weeks_holding_up(project, period)
    .map(monday => "waiting {monday} {state.stage((project, monday)).name}")
  due = state.invoices.unbilled(state.books, project).through(period)
  listing(
    waiting + invoice_rows(state.books, project, state.references.get(project), due),
    "{due.total()} {state.client_of(project).currency}",
  )
}

// This reads nothing but the invoice and its postings' lines, so only its mark can change. It goes
// to the client, so it mustn't show a posting's cause.
pub fn reprint(state: State, project: Name, number: Int) -> Text {
  issued = state.invoices.invoice((project, number))
  mark = if state.invoices.voided.has((project, number)) { " void" } else { "" }
  listing(
    invoice_rows(state.books, project, issued.reference, issued.portions),
    "invoice {number} {issued.portions.total()} {issued.currency}{mark}",
  )
}

fn bills(state: State, project: Name) -> Text {
  var items = List<Text>()
  for row in state.invoices.issued.all().under(project) {
    issued = row.value()
    var item = "invoice {row.key().1} period={issued.period} amount={issued.portions.total()}"
      + " {signature(issued.cause)}"
    if state.invoices.voided.get(row.key()) is some(cause) { item.add(" void {signature(cause)}") }
    items.push(item)
  }

  (billed, left) = billed_and_unbilled(state, project)
  listing(items, "billed={billed} unbilled={left} {state.client_of(project).currency}")
}

fn billed_and_unbilled(state: State, project: Name) -> (i128, i128) {
  // **Invoices add up.** No money is lost or made up between the books and the invoices.
  claim if state.has_valid_invoices() {
    result.0 + result.1 == state.books.corrected_total(project)
  }

  (state.invoices.billed(project), state.invoices.unbilled(state.books, project).total())
}

fn invoice_rows(books: Books, project: Name, reference: Note?, taken: Portions) -> List<Text> {
  var rows = List<Text>()
  if reference is some(text) { rows.push("reference {text}") }
  rows + posting_rows(taken) + charge_rows(books, project, taken)
}

fn posting_rows(taken: Portions) -> List<Text> {
  var sums = Map<(Week, Int), Int>()
  for portion, amount in taken.amounts {
    sums.get_or_insert((portion.monday, portion.posting), 0) += amount
  }

  sums.keys().sorted().map(key => "{title(key.1)} {key.0} amount={sums[key]}")
}

fn charge_rows(books: Books, project: Name, taken: Portions) -> List<Text> {
  var sums = Map<ChargeKey, Charge>()
  for portion, _ in taken.amounts {
    books.postings.read((project, portion.monday, portion.posting), posting => {
      for label, charge in posting.lines.charges {
        if label.period != portion.period { continue }
        key: ChargeKey = (label.period, label.person, label.tags(), label.rate, label.percent)
        edit sum = sums.get_or_insert(key, Charge {})
        sum.minutes += charge.minutes
        sum.amount += charge.amount
      }
    }) else panic("a posting is never removed")
  }

  sums.retain((_, sum) => sum != Charge {})
  sums.keys().sorted().map(key => {
    (period, person, kind, rate, percent) = key
    sum = sums[key]
    "charge {person} {kind} period={period} minutes={sum.minutes} rate={rate}"
      + " percent={percent} amount={sum.amount}"
  })
}
