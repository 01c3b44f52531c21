// The lines of a statement or an adjustment.
import time
import ./calendar { Period }
import ./contract { Rate }
import ./names { Name }
import ./overtime { Kind }

// An overtime percentage, plus any extra for a client's holiday.
pub type TotalPercent = Int where 0 <= it <= 2_000

// All that the minutes on one line have in common.
pub data Label {
  person: Name,
  worked_on: time.Date,  // by the firm's calendar
  billed_on: time.Date,  // by the client's billing calendar, whenever it's invoiced
  period: Period,
  kind: Kind,
  is_night: Bool,
  is_client_holiday: Bool,
  is_over_cap: Bool,
  rate: Rate,
  percent: TotalPercent,
}

// The amount is in the currency's smallest unit. In an adjustment, either may be negative.
pub data Charge { minutes: Int = 0, amount: Int = 0 }

// A line is rounded once, when all its minutes have been counted, and a half is rounded up.
pub spec fn Label.has_right_amount(self, charge: Charge) -> Bool {
  exact = charge.minutes * @rate * @percent  // in 6,000ths of a unit
  if @is_over_cap { charge.amount == 0 } else { -3_000 < charge.amount * 6_000 - exact <= 3_000 }
}

pub fn Label.charge_for(self, minutes: Size) -> Charge {
  claim result.minutes == minutes
  claim @has_right_amount(result)

  if @is_over_cap { return Charge { minutes } }
  Charge { minutes, amount: (minutes * @rate * @percent + 3_000) / 6_000 }
}

pub data Lines { charges: Map<Label, Charge> = Map() }

pub fn Lines.charge(self, label: Label) -> Charge { @charges.get(label) else Charge {} }

// The minutes that have this label, whether or not they're over a cap.
pub spec fn Lines.minutes_like(self, label: Label) -> Int {
  @charge(Label { ..label, is_over_cap: false }).minutes
    + @charge(Label { ..label, is_over_cap: true }).minutes
}

// The minutes that count against a period's cap.
pub spec fn Lines.charged_in(self, period: Period) -> Int {
  @charges.entry_list().sum(line => minutes_in(line, period))
}

pub spec fn minutes_in(line: MapEntry<Label, Charge>, period: Period) -> Int {
  if line.key.period == period and not line.key.is_over_cap { line.value.minutes } else { 0 }
}

// The minutes that count against a person's cap on one of the client's days.
pub spec fn Lines.charged_on(self, person: Name, date: time.Date) -> Int {
  @charges.entry_list().sum(line => minutes_on(line, person, date))
}

pub spec fn minutes_on(line: MapEntry<Label, Charge>, person: Name, date: time.Date) -> Int {
  is_theirs = line.key.person == person and line.key.billed_on == date
  if is_theirs and not line.key.is_over_cap { line.value.minutes } else { 0 }
}

pub fn Lines.amount(self) -> Int {
  claim result == total(self)

  @charges.values().sum(charge => charge.amount)
}

pub fn Lines.minutes(self) -> Int { @charges.values().sum(charge => charge.minutes) }

pub fn Lines.periods(self) -> Set<Period> { Set.of(@charges.map((label, _) => label.period)) }

pub fn Lines.in_period(take self, period: Period) -> Lines {
  @charges.retain((label, _) => label.period == period)
  self
}

pub spec fn Lines.has_period(self, period: Period) -> Bool {
  any label, _ in @charges { label.period == period }
}

pub spec fn Lines.amount_in(self, period: Period) -> Int {
  @charges.entry_list().sum(line => amount_if_in(line, period))
}

pub spec fn amount_if_in(line: MapEntry<Label, Charge>, period: Period) -> Int {
  if line.key.period == period { line.value.amount } else { 0 }
}

pub spec fn total(lines: Lines) -> Int { lines.charges.values().sum(charge => charge.amount) }

// The lines that turn what was posted into what should have been.
pub fn difference(posted: Lines, corrected: Lines) -> Lines {
  // **Adjustments.** What was posted plus the difference is the corrected total, line by line.
  claim total(posted) + total(result) == total(corrected)
  claim every label: Label {
    posted.charge(label).amount + result.charge(label).amount == corrected.charge(label).amount
      and posted.charge(label).minutes + result.charge(label).minutes
        == corrected.charge(label).minutes
  }

  // A line that hasn't changed isn't repeated.
  claim every _, charge in result.charges { charge != Charge {} }

  var charges = copy corrected.charges
  for label, before in posted.charges {
    after = charges.get(label) else Charge {}
    charges[label] = Charge {
      minutes: after.minutes - before.minutes,
      amount: after.amount - before.amount,
    }
  }

  charges.retain((_, charge) => charge != Charge {})
  Lines { charges }
}

// As they appear in a reply, by person and then by day.
pub fn Lines.shown(self) -> List<Text> {
  labels = @charges.keys().sorted_by(label => {
    (
      label.person[..],
      label.worked_on,
      label.billed_on,
      Int(label.kind),
      label.tags(),
      label.rate,
      label.percent,
    )
  })

  labels.map(label => {
    charge = @charges[label]
    "line {label.person} {label.worked_on} {label.tags()} client-day={label.billed_on}"
      + " period={label.period} minutes={charge.minutes} rate={label.rate}"
      + " percent={label.percent} amount={charge.amount}"
  })
}

// The kind with its marks, as in "overtime,night".
pub fn Label.tags(self) -> Text {
  var tags = @kind.name.replace("_", "-")
  if @is_night { tags.add(",night") }
  if @is_client_holiday { tags.add(",client-holiday") }
  if @is_over_cap { tags.add(",over-cap") }
  tags
}
