// Runs random closes, corrections and changes of terms on the server's state and on the model.
import random { Rng }
import time
import server/saved_state
import ./bodies { Submission }
import ./calendar { Calendar }
import ./contract { Contract }
import ./minutes { Span }
import ./model { LineKey, Model }
import ./overtime { Rules }
import ./protocol { Setting }
import ./samples { clock, date, vietnam }
import ./state { Client, Project }
import ./terms
import ./week { midnight, Week }

type World { state: State = State {}, model: Model = Model {}, rng: Rng }

const projects: List<Text> = ["app", "web"]
const people: List<Text> = ["an", "lan"]

fn World.one_of<T: Copy>(edit self, choices: [T]) -> T { choices[@rng.below(choices.size)] }

// New York's clocks change at the end of the second of these weeks.
fn World.monday(edit self) -> Week { days_after(date("2027-03-01"), 7 * @rng.below(3)) }

fn World.day_in(edit self, monday: Week) -> time.Date { days_after(monday, @one_of([0, 1, 6])) }

// The limits are a few minutes, so that short entries reach them.
fn World.rules(edit self) -> Rules {
  Rules {
    ..vietnam(),
    normal_day: @rng.below(30),
    normal_week: @rng.below(50),
    rest_days: [@one_of([2, 5, 7])],
    night_starts: clock(@one_of(["22:00", "00:00"])),
    longest_break: 24 * 60,
  }
}

fn World.contract(edit self) -> Contract {
  Contract {
    rates: Map.of(people, person => (person, @rng.below(5_000))),
    day_cap: if @rng.below(2) == 0 { some(@rng.below(30)) } else { none },
    period_cap: if @rng.below(4) > 0 { some(@rng.below(120)) } else { none },
    holiday_extra: @rng.below(50),
  }
}

fn World.set(edit self, setting: Setting) {
  _ = terms.set(edit @state, "admin", Moment.epoch(), setting)
  match setting {
    :rules(from, rules) => @model.rules[from] = rules
    :firm_holiday(day, true) => @model.firm_holidays.add(day)
    :firm_holiday(day, false) => @model.firm_holidays.swap_remove(day)
    :client(name, client) => @model.calendars[name] = client.calendar
    :client_holiday(name, day, true) => @model.client_holidays.add((name, day))
    :client_holiday(name, day, false) => @model.client_holidays.swap_remove((name, day))
    :project(_, _) => {}
    :contract(project, from, contract) => @model.contracts[(project, from)] = contract
  }
}

fn World.new(seed: u64) -> World {
  var world = World { rng: random.new(seed) }
  world.set(:rules(date("2027-02-22"), world.rules()))
  for project in projects {
    calendar = Calendar {
      zone: world.one_of(["America/New_York", "Pacific/Kiritimati", "Pacific/Pago_Pago"]),
      day_starts: clock(world.one_of(["00:00", "06:00", "18:00"])),
      period_starts: world.one_of([1, 8, 14, 26]),
    }

    world.set(:client(project, Client { calendar, currency: "USD" }))
    world.set(:project(project, Project { client: project, lead: "hoa" }))
    world.set(:contract(project, date("2027-01-01").year_month(), world.contract()))
  }

  world
}

// An entry near an hour at which a night or one of the clients' days may begin or end.
fn World.entry(edit self, monday: Week) -> Submission {
  hour = @one_of([0, 6, 11, 12, 17, 18, 22, 24])
  start = midnight(@day_in(monday)) + hour * 60 - @rng.below(20)
  span = Span { start, end: start + 1 + @rng.below(25) }
  Submission {
    person: @one_of(people),
    span: span.overlap(week.week_span(monday)) else return @entry(monday),
    note: "",
  }
}

// Closes a week or corrects it. The server gets some entries in two pieces, and the model doesn't.
fn World.bill(edit self) {
  key: WeekKey = (@one_of(projects), @monday())
  entries = List.filled_by(@rng.below(6), _ => @entry(key.1))
  var state = copy @state
  is_correction = state.stage(key) is :closed
  if is_correction { _ = drafts.adjust(edit state, key) }
  for entry in state.draft(key).cards.values().flat_map(card => card.entries) {
    _ = drafts.edit_draft(edit state, key, :drop(entry.id))
  }

  var work = List<(Int, Text)>()
  for entry in entries {
    for minute in entry.span.start..entry.span.end { work.push((minute, entry.person)) }

    pieces = entry.span.cut_at([entry.span.start + @rng.below(25)]).reversed()
    _ = drafts.edit_draft(edit state, key, :submit(pieces.map(span => Submission {
      ..entry,
      span,
    })))
  }

  if not @model.bill(key.0, key.1, work) {
    expect preview(state, key) fails Refusal { code: :unresolved, .. }
    return
  }

  previewed = preview(state, key)
  _ = if is_correction {
    post_adjustment(edit state, key, Cause { user: "hoa", at: Moment.epoch(), reason: "corrected" })
  } else {
    close(edit state, key, "hoa", Moment.epoch())
  }

  expect state.books.postings.all().under(key).values().last()?.lines == some(previewed)
  @state = state
}

fn World.step(edit self) {
  monday = @monday()
  match @rng.below(10) {
    0 => @set(:rules(monday, @rules()))
    1 => @set(:firm_holiday(@day_in(monday), @rng.below(3) > 0))
    2 => @set(:client_holiday(@one_of(projects), @day_in(monday), @rng.below(3) > 0))
    3 => @set(:contract(@one_of(projects), days_after(monday, -7).year_month(), @contract()))
    else => @bill()
  }
}

// Adds up each week's statement and adjustments, line by line.
fn World.posted(self) -> Map<LineKey, (Int, Int)> {
  var sums = Map<LineKey, (Int, Int)>()
  for posting in @state.books.postings.all().values() {
    for label, charge in posting.lines.charges {
      edit sum = sums.get_or_insert((posting.week.0, posting.week.1, label), (0, 0))
      sum = (sum.0 + charge.minutes, sum.1 + charge.amount)
    }
  }

  sums.retain((_, sum) => sum != (0, 0))
  sums
}

test "statements plus adjustments are what the model bills for all the work, from scratch" (
  seed: u64,
) {
  set_time_limit(120s)
  var world = World(seed)
  for _ in 0..40 {
    before = copy world.state
    world.step()
    expect world.posted() == world.model.lines()

    var tx = saved_state.fake_tx("", Moment.epoch())
    saved_state.run_rules(before, world.state, edit tx)
    expect tx.broken_rule is none
  }
}
