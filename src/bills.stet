// The replies about numbered invoices.
part of queries

// What the lines on one `charge` row agree in: period, person, kind, rate and percent. The rows are
// sorted by this.
type ChargeKey = (Period, Name, Text, Int, Int)

fn unbilled(state: State, project: Name, period: Period) -> Text {
  waiting = state.weeks_holding_up(project, period)
    .map(monday => "waiting {monday} {state.stage((project, monday)).name}")
  due = portions.posted(state.books, project).through(period)
  listing(
    waiting + posting_rows(due) + charge_rows(state.books, project, due),
    "{due.total()} {state.client_of(project).currency}",
  )
}

fn posting_rows(taken: Portions) -> List<Text> {
  var sums = Map<(Week, Int), Int>()
  for portion, amount in taken.amounts {
    sums.get_or_insert((portion.monday, portion.posting), 0) += amount
  }

  sums.keys().sorted().map(key => "{title(key.1)} {key.0} amount={sums[key]}")
}

fn charge_rows(books: Books, project: Name, taken: Portions) -> List<Text> {
  var sums = Map<ChargeKey, Charge>()
  for portion, _ in taken.amounts {
    books.postings.read((project, portion.monday, portion.posting), posting => {
      for label, charge in posting.lines.charges {
        if label.period != portion.period { continue }
        key: ChargeKey = (label.period, label.person, label.tags(), label.rate, label.percent)
        edit sum = sums.get_or_insert(key, Charge {})
        sum.minutes += charge.minutes
        sum.amount += charge.amount
      }
    }) else panic("a posting is never removed")
  }

  sums.retain((_, sum) => sum != Charge {})
  sums.keys().sorted().map(key => {
    (period, person, kind, rate, percent) = key
    sum = sums[key]
    "charge {person} {kind} period={period} minutes={sum.minutes} rate={rate}"
      + " percent={percent} amount={sum.amount}"
  })
}
