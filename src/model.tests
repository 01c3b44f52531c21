// A slow, plain model of pricing, written from README.md. It looks at one minute at a time, prices
// everything from the start, and calls none of the server's code.
import time
import tzdata
import ./calendar { Calendar }
import ./contract { Contract }
import ./lines { Label }
import ./overtime { Kind, Rules }

pub data Model {
  rules: Map<time.Date, Rules> = Map(),
  firm_holidays: Set<time.Date> = Set(),

  // These are by client.
  calendars: Map<Text, Calendar> = Map(),
  client_holidays: Set<(Text, time.Date)> = Set(),

  // These are by project.
  clients: Map<Text, Text> = Map(),
  contracts: Map<(Text, time.YearMonth), Contract> = Map(),

  // The project that has each minute of each person's work.
  owners: Map<(Int, Text), Text> = Map(),
}

// A project, a Monday, and one line's label.
pub type LineKey = (Text, time.Date, Label)

pub fn firm_date(minute: Int) -> time.Date { time.date(Moment.from_seconds(minute * 60)) }

// Replaces a project's work in a week. Returns false if a minute would then be booked twice.
pub fn Model.book(edit self, project: Str, monday: time.Date, work: [(Int, Text)]) -> Bool {
  var owners = copy @owners
  owners.retain((key, owner) => owner != project or firm_date(key.0).monday() != monday)
  for key in work {
    if owners.has(key) { return false }
    owners[key] = project
  }

  @owners = owners
  true
}

pub fn Model.rules_on(self, date: time.Date) -> Rules {
  @rules[@rules.keys().filter(from => from <= date).max() else panic("there are rules")]
}

// The minutes and the amount of every line.
pub fn Model.lines(self) -> Map<LineKey, (Int, Int)> {
  var minutes = Map<LineKey, Int>(), counts = Map<Text, Int>()
  var day_starts = Map<(Text, time.Date), Int>()
  for (minute, person) in @owners.keys().sorted() {
    project = @owners[(minute, person)]
    date = firm_date(minute)
    rules = @rules_on(date)

    var kind = Kind.overtime
    if @firm_holidays.has(date) {
      kind = :holiday
    } else if rules.rest_days.has(date.weekday()) {
      kind = :rest_day
    } else if fits(
      edit counts,
      "day {person} {date}",
      rules.normal_day,
      "week {person} {date.monday()}",
      rules.normal_week,
    ) {
      kind = :regular
    }

    dusk = clock_minutes(rules.night_starts)
    is_night = (minute - dusk) % 1440 < (clock_minutes(rules.night_ends) - dusk + 1440) % 1440
    percents = [rules.regular, rules.overtime, rules.rest_day, rules.holiday][Int(kind)]

    client = @clients[project]
    calendar = @calendars[client]
    var billed_on = firm_date(minute + 1440)
    while minute
        < day_starts.get_or_insert_by((client, billed_on), () => day_start(calendar, billed_on)) {
      billed_on = day_before(billed_on)
    }

    period = period_start(calendar, billed_on).year_month()
    latest = @contracts.keys().filter(key => key.0 == project and key.1 <= period).max()
    contract = @contracts[latest else panic("there's a contract")]
    is_client_holiday = @client_holidays.has((client, billed_on))
    is_chargeable = fits(
      edit counts,
      "day cap {project} {person} {billed_on}",
      contract.day_cap,
      "period cap {project} {period}",
      contract.period_cap,
    )

    base = if is_night { percents.at_night } else { percents.by_day }
    label = Label {
      person,
      worked_on: date,
      billed_on,
      period,
      kind,
      is_night,
      is_client_holiday,
      is_over_cap: not is_chargeable,
      rate: contract.rates[person],
      percent: base + if is_client_holiday { contract.holiday_extra } else { 0 },
    }

    minutes.increment((project, date.monday(), label))
  }

  Map.of_pairs(minutes.map((key, count) => (key, (count, amount(key.2, count)))))
}

// Watches the client's clocks until they first reach the day's start. Every zone is a whole number
// of quarter hours from the firm's, and at most seven hours ahead of it.
pub fn day_start(calendar: Calendar, date: time.Date) -> Int {
  clocks = tzdata.load(calendar.zone) else panic("that's a zone")
  awaited = date.day_number() * 1440 + clock_minutes(calendar.day_starts)
  var minute = awaited - 8 * 60, due = 0
  loop {
    wall = clocks.to_local(Moment.from_seconds(minute * 60) - 7h)
    still_to_go = awaited - (wall.date.day_number() * 1440 + clock_minutes(wall.time))
    if still_to_go == 0 { return minute }
    if still_to_go < 0 { return due }  // The clocks skipped it.
    due = minute + still_to_go
    minute += 15
  }
}

// The first day of the billing period that has this date.
pub fn period_start(calendar: Calendar, date: time.Date) -> time.Date {
  var day = date
  while day.day != min(calendar.period_starts, day.year_month().last_day().day) {
    day = day_before(day)
  }

  day
}

// Counts one more minute against two limits, if it's within both.
fn fits(edit counts: Map<Text, Int>, one: Str, limit: Int?, other: Str, other_limit: Int?) -> Bool {
  if some(counts.get(one) else 0) == limit or some(counts.get(other) else 0) == other_limit {
    return false
  }

  counts.increment(one)
  counts.increment(other)
  true
}

fn amount(label: Label, minutes: Int) -> Int {
  if label.is_over_cap { return 0 }
  (minutes * label.rate).mul_div(label.percent, 60 * 100, :half_up) else panic("that fits")
}

fn clock_minutes(clock: time.TimeOfDay) -> Int { clock.ms_since_midnight() / 60_000 }

fn day_before(date: time.Date) -> time.Date { date.plus_days(-1) else panic("that's a date") }
