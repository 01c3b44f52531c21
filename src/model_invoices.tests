// A slow, plain model of one project's invoices. It marks each line by itself with the invoice that
// it's on, and calls none of the server's code.
import time
import ./calendar { Calendar }
import ./lines { Charge, Label }
import ./model
import ./refusal { Code }

// A line of the statement or adjustment that has this week and number.
pub data PostedLine { monday: time.Date, number: Int, label: Label, charge: Charge }

pub data ModelInvoice { period: time.YearMonth, amount: Int, reply: Text, is_void: Bool = false }

pub data ModelInvoices {
  issued: List<ModelInvoice> = [],
  billed_on: Map<PostedLine, Int> = Map(),
  reference_row: Text = "",
}

pub fn ModelInvoices.set_reference(edit self, text: Str) {
  @reference_row = if text == "none" { "" } else { "* reference {text}\n" }
}

pub fn ModelInvoices.unbilled(self, posted: [PostedLine], period: time.YearMonth) -> Text {
  due = @due(posted, period)
  "{@reference_row}{rows(due)}OK {amount_of(due)} USD"
}

fn ModelInvoices.due(self, posted: [PostedLine], period: time.YearMonth) -> List<PostedLine> {
  posted.filter(line => line.label.period <= period and not @billed_on.has(line))
}

pub fn ModelInvoices.bill(edit self, posted: [PostedLine], period: time.YearMonth) -> Code? {
  due = @due(posted, period)
  if due.is_empty() { return :empty }
  (number, amount) = (@issued.size + 1, amount_of(due))
  @issued.push(ModelInvoice {
    period,
    amount,
    reply: "{@reference_row}{rows(due)}OK invoice {number} {amount} USD",
  })

  for line in due { @billed_on[line] = number }

  none
}

pub fn ModelInvoices.void(edit self, number: Int) -> Code? {
  edit invoice = @issued.get(number - 1) else return :missing
  if invoice.is_void { return :closed }
  invoice.is_void = true
  invoice.reply.add(" void")
  @billed_on.retain((_, on) => on != number)
  none
}

// Everything in these tests happens at the epoch.
const signature = "by=admin at=1970-01-01T07:00"

// The unbilled amount is whatever the invoices leave of the project's corrected totals.
pub fn ModelInvoices.bills(self, corrected_total: Int) -> Text {
  var reply = "", billed = 0
  for index, invoice in @issued {
    reply.add("* invoice {index + 1} period={invoice.period} amount={invoice.amount} {signature}")
    if invoice.is_void { reply.add(" void {signature} slip") } else { billed += invoice.amount }
    reply.add("\n")
  }

  "{reply}OK billed={billed} unbilled={corrected_total - billed} USD"
}

pub fn has_minute_in(monday: time.Date, period: time.YearMonth, calendar: Calendar) -> Bool {
  next = period.plus_months(1) else panic("that's a month")
  begins = model.day_start(calendar, model.period_start(calendar, period.last_day()))
  ends = model.day_start(calendar, model.period_start(calendar, next.last_day()))
  model.firm_date(begins).monday() <= monday <= model.firm_date(ends - 1)
}

fn amount_of(taken: [PostedLine]) -> Int { taken.sum(line => line.charge.amount) }

fn rows(taken: [PostedLine]) -> Text {
  var text = ""
  for (monday, number) in Set.of(taken.map(line => (line.monday, line.number))).keys().sorted() {
    amount = amount_of(taken.filter(line => line.monday == monday and line.number == number))
    title = if number == 0 { "statement" } else { "adjustment {number}" }
    text.add("* {title} {monday} amount={amount}\n")
  }

  groups = taken.group_by(line => group_of(line.label))
  for group in groups.keys().sorted() {
    (period, person, kind, rate, percent) = group
    (minutes, amount) = (groups[group].sum(line => line.charge.minutes), amount_of(groups[group]))
    if minutes == 0 and amount == 0 { continue }
    text.add("* charge {person} {kind} period={period} minutes={minutes} rate={rate}")
    text.add(" percent={percent} amount={amount}\n")
  }

  text
}

fn group_of(label: Label) -> (Text, Text, Text, Int, Int) {
  var marks: List<Str> = [["regular", "overtime", "rest-day", "holiday"][Int(label.kind)]]
  if label.is_night { marks.push("night") }
  if label.is_client_holiday { marks.push("client-holiday") }
  if label.is_over_cap { marks.push("over-cap") }
  ("{label.period}", label.person, marks.join(","), label.rate, label.percent)
}
