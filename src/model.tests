// A slow, plain model of billing, written from README.md. It looks at one minute at a time, prices
// everything from the start, and calls none of the server's code.
import time
import tzdata
import ./calendar { Calendar }
import ./contract { Contract }
import ./lines { Label }
import ./overtime { Kind, Rules }

pub data Model {
  rules: Map<time.Date, Rules> = Map(),
  firm_holidays: Set<time.Date> = Set(),

  // These are by project, and each project has a client of its own.
  calendars: Map<Text, Calendar> = Map(),
  client_holidays: Set<(Text, time.Date)> = Set(),
  contracts: Map<(Text, time.YearMonth), Contract> = Map(),

  // The project that has each minute of each person's work.
  owners: Map<(Int, Text), Text> = Map(),
}

// A project, a Monday, and one line's label.
pub type LineKey = (Text, time.Date, Label)

pub fn firm_date(minute: Int) -> time.Date { time.date(Moment.from_seconds(minute * 60)) }

// Replaces a project's work in a week. Returns false if a minute would then be billed twice.
pub fn Model.bill(edit self, project: Str, monday: time.Date, work: [(Int, Text)]) -> Bool {
  var owners = copy @owners
  owners.retain((key, owner) => owner != project or firm_date(key.0).monday() != monday)
  for key in work {
    if owners.has(key) { return false }
    owners[key] = project
  }

  @owners = owners
  true
}

// The minutes and the amount of every line.
pub fn Model.lines(self) -> Map<LineKey, (Int, Int)> {
  zones = Map.of(@calendars.keys(), project => {
    (project, tzdata.load(@calendars[project].zone) else panic("that's a zone"))
  })

  var minutes = Map<LineKey, Int>(), counts = Map<Text, Int>()
  for (minute, person) in @owners.keys().sorted() {
    project = @owners[(minute, person)]
    date = firm_date(minute)
    rules = @rules[@rules.keys().filter(from => from <= date).max() else panic("there are rules")]

    var kind = Kind.overtime
    if @firm_holidays.has(date) {
      kind = :holiday
    } else if rules.rest_days.has(date.weekday()) {
      kind = :rest_day
    } else if fits(
      edit counts,
      "day {person} {date}",
      rules.normal_day,
      "week {person} {date.monday()}",
      rules.normal_week,
    ) {
      kind = :regular
    }

    dusk = clock_minutes(rules.night_starts)
    is_night = (minute - dusk) % 1440 < (clock_minutes(rules.night_ends) - dusk + 1440) % 1440
    percents = [rules.regular, rules.overtime, rules.rest_day, rules.holiday][Int(kind)]

    calendar = @calendars[project]
    wall = zones[project].to_local(Moment.from_seconds(minute * 60) - 7h)
    billed_on = if wall.time < calendar.day_starts { day_before(wall.date) } else { wall.date }
    var period_began = billed_on
    while period_began.day != calendar.period_starts { period_began = day_before(period_began) }

    period = period_began.year_month()
    latest = @contracts.keys().filter(key => key.0 == project and key.1 <= period).max()
    contract = @contracts[latest else panic("there's a contract")]
    is_client_holiday = @client_holidays.has((project, billed_on))
    is_billable = fits(
      edit counts,
      "day cap {project} {person} {billed_on}",
      contract.day_cap,
      "period cap {project} {period}",
      contract.period_cap,
    )

    base = if is_night { percents.at_night } else { percents.by_day }
    label = Label {
      person,
      worked_on: date,
      billed_on,
      period,
      kind,
      is_night,
      is_client_holiday,
      is_over_cap: not is_billable,
      rate: contract.rates[person],
      percent: base + if is_client_holiday { contract.holiday_extra } else { 0 },
    }

    minutes.increment((project, date.monday(), label))
  }

  Map.of_pairs(minutes.map((key, count) => (key, (count, amount(key.2, count)))))
}

// Counts one more minute against two limits, if it's within both.
fn fits(edit counts: Map<Text, Int>, one: Str, limit: Int?, other: Str, other_limit: Int?) -> Bool {
  if some(counts.get(one) else 0) == limit or some(counts.get(other) else 0) == other_limit {
    return false
  }

  counts.increment(one)
  counts.increment(other)
  true
}

fn amount(label: Label, minutes: Int) -> Int {
  if label.is_over_cap { return 0 }
  (minutes * label.rate).mul_div(label.percent, 60 * 100, :half_up) else panic("that fits")
}

fn clock_minutes(clock: time.TimeOfDay) -> Int { clock.ms_since_midnight() / 60_000 }

fn day_before(date: time.Date) -> time.Date { date.plus_days(-1) else panic("that's a date") }
