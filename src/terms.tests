import ./calendar { Calendar }
import ./contract { Contract }
import ./lines { Charge, Lines }
import ./samples { clock, date, label, vietnam }
import ./state { Client, Project }

fn set_as_admin(edit state: State, setting: Setting) {
  expect set(edit state, "admin", Moment.epoch(), setting).starts_with("OK")
}

// One client's projects have each closed this week. Its lines are only there to be counted.
fn firm(monday: Week, projects: Size, lines_each: Size) -> State {
  var state = State {}, posted = Lines {}
  for rate in 0..lines_each { posted.charges[label("lan", rate)] = Charge { minutes: 1 } }

  calendar = Calendar { zone: "UTC", day_starts: clock("00:00"), period_starts: 1 }
  set_as_admin(edit state, :prices(:rules(monday, vietnam())))
  set_as_admin(edit state, :client("acme", Client { calendar, currency: "USD" }))
  cause = Cause { user: "hoa", at: Moment.epoch(), reason: "" }
  for number in 0..projects {
    set_as_admin(edit state, :project("p{number}", Project { client: "acme", lead: "hoa" }))
    _ = state.books.post(("p{number}", monday), "acme", "USD", cause, posted)
  }

  state
}

test "however much a week holds, any of its terms can be set, if later ones are set first" {
  set_time_limit(120s)
  monday: Week = date(each("2027-01-11", "2099-12-28"))
  (projects, lines_each) = each((max_repriced_weeks + 1, 0), (1, max_repriced_lines + 1))
  busy = firm(monday, projects, lines_each)

  mondays = week.mondays(monday, days_after(monday, 14)).reversed()
  periods = monday.year_month().through(days_after(monday, 62).year_month()).reversed()
  changes: List<List<PriceChange>> = [
    mondays.map(from => :rules(from, vietnam())),
    periods.map(from => :contract("p0", from, Contract { rates: Map() })),
    [:firm_holiday(monday, true)],
    [:client_holiday("acme", monday, true)],
  ]
  for stages in changes {
    var state = copy busy
    for change in stages { set_as_admin(edit state, :prices(change)) }
  }
}
