// Compares what commands take from a user's allowance with what the real store writes for them.
import random { Rng }
import system { FakeDisk, FakeEnv }
import server/saved_state
import ./bodies { Body }
import ./samples { date, one_of, vietnam_text }
import ./session { Session }
import ./state { database }
import ./week { midnight, show_minute, Week }

with Fs, Disk, FileInfo, FileControl = FakeDisk.new(), Env = FakeEnv.new()

// The store keeps zeros ready at the end of its log.
fn bytes_on_disk() -> Int {
  var total = 0
  for _, contents in Fs.files { total += contents.find_last_where(byte => byte != 0) else 0 }

  total
}

fn send(edit session: Session, request: Str) {
  lines = request.lines()
  var body = Body()
  for line in lines[1..] { body.push(copy line.bytes) }

  _ = session.respond(lines[0], body, () => false)
}

// DISCARD never waits, since it writes little more than the draft's key.
const bytes_to_discard = 130

data StoppedClock { at: MonotonicTime }

StoppedClock is Clock {
  fn now(self) -> Moment { Moment.epoch() }

  fn monotonic(self) -> MonotonicTime { @at }

  fn monotonic_micros(self) -> Int { 0 }
}

// It may be refused. The clock is stopped, so that none of the allowance comes back.
fn check_command(edit session: Session, request: Str) {
  with Clock = StoppedClock { at: Clock.monotonic() } {
    with rate.Rates = rate.Meter.new() {
      before = bytes_on_disk()
      send(edit session, request) catch Refusal(_) {}
      spent = max_bytes_at_once - rate.remaining(saves, session.user).n
      expect bytes_on_disk() - before <= if request == "DISCARD" { bytes_to_discard } else { spent }
    }
  }
}

// Entries of one minute. A project has every third minute, so it overlaps with no other.
fn submission(edit rng: Rng, people: [Text], project: Int, monday: Week) -> Text {
  var request = "SUBMIT", start = midnight(monday) + project
  (note, spacing) = ("x".repeat(one_of(edit rng, [0, 400])), one_of(edit rng, [1, 50]))
  for _ in 0..one_of(edit rng, [1, 1, 60]) {
    start += 3 * (1 + rng.below(spacing))
    request.add("\n{one_of(edit rng, people)} {show_minute(start)} {show_minute(start + 1)} {note}")
  }

  request
}

// The projects share their people's overtime, and a project's weeks share a cap.
test "a command uses up as much of its user's allowance as it saves, in any week" (seed: u64) {
  set_time_limit(120s)
  var rng = random.new(seed), admin = Session { user: "admin" }
  projects = ["a", "b", "c"].map(name => name.repeat(one_of(edit rng, [1, 64])))
  people = ["p", "q"].map(name => name.repeat(one_of(edit rng, [1, 64])))
  rates = people.map(person => "rate {person} 6000").join("\n")
  rules = vietnam_text.replace("day 8:00", "day 0:03").replace("1:30", "24:00")
  with saved_state.Store = database.open_in("data") {
    send(edit admin, "RULES 2027-01-04\n{rules}")
    send(edit admin, "CLIENT acme UTC 00:00 1 USD")
    for project in projects {
      send(edit admin, "PROJECT {project} acme hoa")
      send(edit admin, "CONTRACT {project} 2027-01\n{rates}\nperiod-cap 0:40")
    }

    for _ in 0..12 {
      project = rng.below(projects.size)
      monday: Week = date(one_of(edit rng, ["2027-01-04", "2027-01-11"]))
      send(edit admin, "OPEN {projects[project]} {monday}")
      for request in [
        "ADJUST",
        submission(edit rng, people, project, monday),
        "DROP {1 + rng.below(3)}",
        "BREAK {people[0]} {monday}T00:00 {monday}T01:00",
        "ADJUST",
        "CLOSE",
        "POST {"x".repeat(one_of(edit rng, [1, 500]))}",
        "DISCARD",
      ] {
        if rng.below(4) > 0 { check_command(edit admin, request) }
      }
    }
  }
}

fn time_to_save(user: Str, bytes: Int) -> Duration {
  began = Clock.monotonic()
  wait_to_save(user, bytes, () => false)
  Clock.monotonic() - began
}

test "a save of any size is waited for in full, and holds up no ordinary work" {
  saving: List<(Text, Int)> = [("hoa", 180_000_000), ("minh", 50_000_000), ("hoa", 10_000)]
  waits = tasks.map(saving, ((user, bytes)) => time_to_save(user, bytes))
  expect 13s <= waits[0] <= 14s
  expect waits[1] < 20ms and waits[2] < 50ms
}
