// Compares the whole server with the models beside this file. It runs random histories on both:
// edits, closes, corrections, changes of terms and invoices.
import random { Rng }
import time
import ./bodies { Submission }
import ./books { Cause, WeekKey }
import ./calendar { Calendar, Period }
import ./closing
import ./contract { Contract }
import ./drafts
import ./invoice_commands
import ./minutes { Span }
import ./model { LineKey, Model }
import ./model_invoices { has_minute_in, ModelInvoices, PostedLine }
import ./model_sheet { each_minute, ModelSheet, PersonMinute }
import ./names { Name, Note }
import ./overtime { Rules }
import ./protocol { Edit, PriceChange, Setting }
import ./queries
import ./refusal { Code, Refusal }
import ./samples { clock, date, one_of, vietnam }
import ./state { Client, may_be_saved, Project, State }
import ./terms
import ./week { days_after, midnight, Week }

// A history keeps to the days around a few dates, so that its steps often affect each other.
pub type World {
  pub state: State = State {},
  model: Model = Model {},
  model_drafts: Map<WeekKey, ModelSheet> = Map(),
  model_closed: Map<WeekKey, ModelSheet> = Map(),
  model_invoices: Map<Text, ModelInvoices> = Map(),
  busy_dates: List<time.Date> = [],
  pub rng: Rng,
}

const clients: List<Text> = ["acme", "sakura"]
const projects: List<Text> = ["app", "shop", "web"]
const people: List<Text> = ["an", "lan"]

// Dates that a client's calendar could go wrong on, each with a zone in which it could.
const landmarks: List<(Text, Text)> = [
  ("2027-03-14", "America/New_York"),    // 02:00 becomes 03:00.
  ("2027-11-07", "America/New_York"),    // 02:00 becomes 01:00.
  ("2027-10-31", "Europe/Berlin"),       // 03:00 becomes 02:00, on a month's last day.
  ("2027-04-04", "America/Santiago"),    // Midnight becomes 23:00 on the day before.
  ("2011-12-30", "Pacific/Apia"),        // This whole day was skipped.
  ("2027-02-28", "Pacific/Pago_Pago"),   // A short month and a week end together.
  ("2028-02-29", "Pacific/Kiritimati"),  // It's a leap day.
  ("2027-01-01", "Pacific/Pago_Pago"),   // A year ends in the middle of a week.
  ("2029-01-01", "Pacific/Kiritimati"),  // A year and a week end together.
  ("2027-08-01", "America/New_York"),    // This month reaches into six weeks.
]

// ## Random terms and entries

fn World.day(edit self) -> time.Date {
  days_after(one_of(edit @rng, @busy_dates), @rng.below(3) - 1)
}

pub fn World.monday(edit self) -> Week { @day().monday() }

fn World.day_in(edit self, monday: Week) -> time.Date {
  day = @day()
  if day.monday() == monday { day } else { @day_in(monday) }
}

// The limits are a few minutes, so that short entries reach them.
fn World.rules(edit self) -> Rules {
  Rules {
    ..vietnam(),
    normal_day: @rng.below(30),
    normal_week: @rng.below(50),
    rest_days: [one_of(edit @rng, [2, 5, 7])],
    night_starts: clock(one_of(edit @rng, ["22:00", "00:00"])),
    longest_break: one_of(edit @rng, [0, 5, 50, 24 * 60]),
  }
}

fn World.contract(edit self) -> Contract {
  Contract {
    rates: Map.of(people, person => (person, @rng.below(5_000))),
    day_cap: if @rng.below(2) == 0 { some(@rng.below(30)) } else { none },
    period_cap: if @rng.below(4) > 0 { some(@rng.below(120)) } else { none },
    holiday_extra: @rng.below(50),
  }
}

fn World.set(edit self, setting: Setting) {
  @request(none, state => terms.set(edit state, "admin", Moment.epoch(), setting))
  match setting {
    :client(name, client) => @model.calendars[name] = client.calendar
    :project(name, project) => @model.clients[name] = project.client
    :prices(change) => @change_prices_in_model(change)
  }
}

fn World.change_prices(edit self, change: PriceChange) { @set(:prices(change)) }

fn World.change_prices_in_model(edit self, change: PriceChange) {
  match change {
    :rules(from, rules) => @model.rules[from] = rules
    :firm_holiday(day, true) => @model.firm_holidays.add(day)
    :firm_holiday(day, false) => @model.firm_holidays.swap_remove(day)
    :client_holiday(name, day, true) => @model.client_holidays.add((name, day))
    :client_holiday(name, day, false) => @model.client_holidays.swap_remove((name, day))
    :contract(project, from, contract) => @model.contracts[(project, from)] = contract
  }
}

// Acme has two of the projects, and its calendar decides which dates are busy.
pub fn World.new(seed: u64) -> World {
  var world = World { rng: random.new(seed) }
  (landmark, zone) = one_of(edit world.rng, landmarks)
  for client in clients {
    calendar = Calendar {
      zone: if client == "acme" { zone } else { one_of(edit world.rng, landmarks).1 },
      day_starts: clock(one_of(edit world.rng, [
        "00:00", "01:30", "02:30", "06:00", "18:00", "23:30",
      ])),
      period_starts: one_of(edit world.rng, [1, 1, 8, 14, 26, 29, 30, 31]),
    }

    world.set(:client(client, Client { calendar, currency: "USD" }))
  }

  day = date(landmark)
  this_period = model.period_start(world.model.calendars["acme"], day)
  next_period = model.period_start(world.model.calendars["acme"], days_after(this_period, 31))
  world.busy_dates = [day, days_after(day.monday(), 7), this_period, next_period]

  long_before = days_after(day, -90)
  world.change_prices(:rules(long_before.monday(), world.rules()))
  for index, project in projects {
    world.model_invoices[project] = ModelInvoices {}
    world.set(:project(project, Project { client: clients[index % 2], lead: "hoa" }))
    world.change_prices(:contract(project, long_before.year_month(), world.contract()))
  }

  world
}

// An entry near a time at which a night, the firm's day or one of the clients' days begins or ends.
fn World.entry(edit self, monday: Week) -> Submission {
  day = @day_in(monday)
  boundary = if @rng.below(2) == 0 {
    midnight(day) + one_of(edit @rng, [0, 6, 22, 24]) * 60
  } else {
    client = one_of(edit @rng, clients)
    model.day_start(@model.calendars[client], days_after(day, -@rng.below(2)))
  }

  start = boundary - @rng.below(20) + one_of(edit @rng, [0, 0, 0, -60, 60])
  span = Span { start, end: start + 1 + @rng.below(25) }
  Submission {
    person: one_of(edit @rng, people),
    span: span.overlap(week.week_span(monday)) else return @entry(monday),
    note: "",
  }
}

// ## Drafts, statements and adjustments

fn refusal_of(request: fn() -> Text fails Refusal) -> Code? {
  _ = request() catch refusal { return refusal.code }
  none
}

// Makes a request as the store would. It has to be refused just if the model says so.
pub fn World.request(edit self, expected: Code?, change: fn(edit State) -> Text fails Refusal) {
  var after = copy @state
  expect refusal_of(() => change(edit after)) == expected
  if expected is not none { return }

  expect may_be_saved(@state, after)
  @state = after
}

fn World.model_sheet(self, key: WeekKey) -> ModelSheet {
  @model_drafts.get(key) else @model_closed.get(key) else ModelSheet {}
}

fn World.edit_model(edit self, key: WeekKey, change: Edit) -> Code? {
  if @model_closed.has(key) and not @model_drafts.has(key) { return :closed }
  @model_drafts[key] = @model_sheet(key).edited(key.1, change) catch code { return code }
  none
}

fn World.edit_draft(edit self, key: WeekKey, change: Edit) {
  @request(@edit_model(key, change), state => drafts.edit_draft(edit state, key, change))
}

fn World.adjust(edit self, key: WeekKey) {
  is_closed = @model_closed.has(key)
  if is_closed { @model_drafts[key] = @model_sheet(key) }
  @request(if is_closed { none } else { :not_closed }, state => drafts.adjust(edit state, key))
}

fn World.discard(edit self, key: WeekKey) {
  _ = @model_drafts.swap_remove(key)
  @request(none, state => drafts.discard(edit state, key))
}

// An edit in or just beside one of the entries. It may name an entry that isn't there.
fn World.random_edit(edit self, key: WeekKey) -> Edit {
  sheet = @model_sheet(key)
  id = one_of(edit @rng, sheet.entries.keys() + [sheet.last_id])
  (minute, person) = one_of(edit @rng, sheet.entries.get(id) else [(midnight(key.1), "lan")])
  start = minute + @rng.below(5) - 2
  span = Span { start, end: start + 1 + @rng.below(one_of(edit @rng, [3, 30])) }
  match @rng.below(8) {
    0 => :drop(id)
    1 | 2 => :split(id, start)
    3 | 4 => :cut(id, span)
    5 => :confirm_break(person, span)
    6 => :submit([@entry(key.1), Submission { person, span, note: "" }])
    else => :submit([@entry(key.1)])
  }
}

fn World.model_gaps(self, key: WeekKey) -> List<PersonMinute> {
  elsewhere = @model.owners.keys().filter(each => @model.owners[each] != key.0)
  @model_sheet(key).gaps(elsewhere, @model.rules_on(key.1).longest_break)
}

// Confirms most of the gaps that the server lists as breaks.
fn World.confirm_gaps(edit self, key: WeekKey) {
  gaps =
    drafts.issues_in(@state, key, @state.latest_sheet(key)).filter(each => each.problem is :gap)
  expect gaps.flat_map(gap => each_minute(gap.person, gap.span.start, gap.span.end)).sorted()
    == @model_gaps(key)
  for gap in gaps {
    if @rng.below(20) > 0 { @edit_draft(key, :confirm_break(gap.person, gap.span)) }
  }
}

// Replaces all of a week's entries. Some of the new ones are submitted in two pieces.
fn World.rewrite(edit self, key: WeekKey) {
  for id in @model_sheet(key).entries.keys() { @edit_draft(key, :drop(id)) }

  for _ in 0..@rng.below(6) {
    entry = @entry(key.1)
    pieces = entry.span.cut_at([entry.span.start + @rng.below(25)]).reversed()
    @edit_draft(key, :submit(pieces.map(span => Submission { ..entry, span })))
  }
}

fn World.post_in_model(edit self, key: WeekKey) -> Code? {
  if @model_closed.has(key) and not @model_drafts.has(key) { return :not_adjusting }
  sheet = @model_sheet(key)
  if not @model_gaps(key).is_empty() or not @model.book(key.0, key.1, sheet.work()) {
    return :unresolved
  }

  @model_closed[key] = sheet
  _ = @model_drafts.swap_remove(key)
  none
}

// Closes a week, or posts its correction.
fn World.post_draft(edit self, key: WeekKey) {
  before = copy @state
  is_correction = @model_closed.has(key)
  refusal = @post_in_model(key)
  cause = Cause { user: "hoa", at: Moment.epoch(), reason: "corrected" }
  @request(refusal, state => {
    if is_correction { return closing.post_adjustment(edit state, key, cause) }
    closing.close(edit state, key, cause.user, cause.at)
  })

  if refusal is some(:unresolved) {
    expect closing.preview(before, key) fails Refusal { code: :unresolved, .. }
  } else if refusal is none {
    expect @state.books.postings.all().under(key).values().last()?.lines
      == some(closing.preview(before, key))
  }
}

// A lead's visit to one week. They may leave a draft behind, or forget to ADJUST first.
fn World.visit(edit self, key: WeekKey) {
  if @rng.below(10) > 0 { @adjust(key) }
  if @rng.below(4) > 0 { @rewrite(key) }
  for _ in 0..@rng.below(4) { @edit_draft(key, @random_edit(key)) }

  @confirm_gaps(key)
  match @rng.below(10) {
    0 => {}
    1 => @discard(key)
    else => @post_draft(key)
  }

  var entries = Map<Int, List<PersonMinute>>()
  for person, card in @state.latest_sheet(key).cards {
    for entry in card.entries {
      entries[entry.id] = each_minute(person, entry.span.start, entry.span.end)
    }
  }

  expect entries == @model_sheet(key).entries
}

fn World.step(edit self) {
  match @rng.below(10) {
    0 => @change_prices(:rules(@monday(), @rules()))
    1 => @change_prices(:firm_holiday(@day(), @rng.below(3) > 0))
    2 => @change_prices(
      :client_holiday(
        one_of(edit @rng, clients),
        days_after(@day(), -@rng.below(2)),
        @rng.below(3) > 0,
      )
    )
    3 => @change_prices(
      :contract(
        one_of(edit @rng, projects),
        days_after(@day(), -one_of(edit @rng, [0, 7])).year_month(),
        @contract(),
      )
    )
    else => @visit((one_of(edit @rng, projects), @monday()))
  }
}

// Adds up each week's statement and adjustments, line by line.
fn World.posted(self) -> Map<LineKey, (Int, Int)> {
  var sums = Map<LineKey, (Int, Int)>()
  for posting in @state.books.postings.all().values() {
    for label, charge in posting.lines.charges {
      edit sum = sums.get_or_insert((posting.week.0, posting.week.1, label), (0, 0))
      sum = (sum.0 + charge.minutes, sum.1 + charge.amount)
    }
  }

  sums.retain((_, sum) => sum != (0, 0))
  sums
}

// No proof reaches as far as a reply, so this reads each period's total from INVOICE's.
fn World.check_period_totals(self) {
  var totals = Map<(Text, time.YearMonth), Int>()
  for (project, _, label), (_, amount) in @model.lines() {
    totals.get_or_insert((project, label.period), 0) += amount
  }

  for (project, period), total in totals {
    expect queries.about_project(@state, project, :invoice(period)).ends_with("\nOK {total} USD")
  }
}

test "statements plus adjustments are what the model charges for all the work, from scratch" (
  seed: u64,
) {
  set_time_limit(120s)
  var world = World(seed)
  for _ in 0..60 {
    world.step()
    expect world.posted() == world.model.lines()
  }

  world.check_period_totals()
}

// ## Numbered invoices

// The test of statements and adjustments checks these against the model.
fn World.posted_lines(self, project: Name) -> List<PostedLine> {
  @state.books.postings.all()
    .under(project)
    .to_list()
    .flat_map((((_, monday, number), posting)) => {
      posting.lines.charges.map((label, charge) => PostedLine { monday, number, label, charge })
    })
}

fn World.period(edit self) -> Period {
  days_after(@day(), one_of(edit @rng, [-31, -7, 0, 0, 31])).year_month()
}

fn World.model_waiting(self, project: Name, period: Period) -> List<Week> {
  listed = (@model_closed.keys() + @model_drafts.keys()).filter(key => key.0 == project)
  (_, earliest) = listed.min() else return []
  var waiting = List<Week>()
  for days in 0..200 by 7 {
    key: WeekKey = (project, days_after(earliest, days))
    if @model_closed.has(key) and not @model_drafts.has(key) { continue }
    if has_minute_in(key.1, period, @model.calendars[@model.clients[project]]) {
      waiting.push(key.1)
    }
  }

  waiting
}

// The admin usually clears what holds an invoice up before asking for it.
fn World.issue_invoice(edit self, project: Name, period: Period) {
  for monday in @model_waiting(project, period) {
    if @rng.below(15) == 0 { continue }
    @discard((project, monday))
    @post_draft((project, monday))
  }

  var refusal: Code? = :unresolved
  if @model_waiting(project, period).is_empty() {
    refusal = @model_invoices[project].bill(@posted_lines(project), period)
  }

  expected = @model_invoices[project].issued.last()?.reply
  @request(refusal, state => {
    reply = invoice_commands.bill(edit state, "admin", Moment.epoch(), project, period)
    expect some(reply) == expected
    reply
  })
}

// It may name an invoice that's void already, or that isn't there.
fn World.void_invoice(edit self, project: Name) {
  number = @rng.below(@model_invoices[project].issued.size + 2)
  cause = Cause { user: "admin", at: Moment.epoch(), reason: "slip" }
  refusal = @model_invoices[project].void(number)
  @request(refusal, state => invoice_commands.void(edit state, project, number, cause))
}

fn World.set_reference(edit self, project: Name) {
  text = one_of(edit @rng, ["none", "PO-1", "PO-2", "Hợp đồng 3"])
  @model_invoices[project].set_reference(text)
  reference = if text == "none" { none } else { Note.of(text) }
  @request(none, state => terms.set_reference(edit state, "admin", project, reference))
}

fn World.check_numbered_invoices(self, project: Name, period: Period) {
  expected = @model_invoices[project]
  for index, invoice in expected.issued {
    expect queries.about_project(@state, project, :reprint(index + 1)) == invoice.reply
  }

  total = @model.lines().map((key, (_, amount)) => if key.0 == project { amount } else { 0 }).sum()
  expect queries.about_project(@state, project, :bills) == expected.bills(total)

  waiting = @model_waiting(project, period).map(monday => {
    "* waiting {monday} {if @model_closed.has((project, monday)) { "adjusting" } else { "open" }}\n"
  })

  expect queries.about_project(@state, project, :unbilled(period))
    == waiting.join("") + expected.unbilled(@posted_lines(project), period)
}

test "invoices are the model's, however they're mixed with corrections and voids" (seed: u64) {
  set_time_limit(120s)
  var world = World(seed)
  for _ in 0..60 {
    project = one_of(edit world.rng, projects)
    match world.rng.below(6) {
      0 | 1 => world.issue_invoice(project, world.period())
      2 => world.void_invoice(project)
      else => world.step()
    }

    if world.rng.below(4) == 0 { world.set_reference(one_of(edit world.rng, projects)) }
    world.check_numbered_invoices(project, world.period())
  }
}
