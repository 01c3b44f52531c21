// The books that the scenes begin with.
import /src/main { with_server }
import /src/samples { date, vietnam_text }
import /src/week
import ./requests { close_week, lan, last_line, send, send_all, submit }

pub const acme = "CLIENT acme America/New_York 00:00 1 USD"

// Hoa leads web, and has the week of 25 January open. An hour of Lan's costs 3000.
pub fn with_one_project(scenario: fn()) {
  with_server(() => {
    send_all("admin", [
      "RULES 2000-01-03\n{vietnam_text}\n.",
      acme,
      "PROJECT web acme hoa",
      "CONTRACT web 2026-12\nrate lan 3000\n.",
    ])
    expect send("hoa", "OPEN web 2027-01-25") == "OK open"
    scenario()
  })
}

// Hoa leads web and Tuan leads app, and each has the week of 4 January open. Every rate makes a
// regular minute cost 100.
pub fn with_projects(scenario: fn()) {
  with_server(() => {
    for request in [
      "RULES 2026-12-28\n{vietnam_text}\n.",
      acme,
      "CLIENT sakura Asia/Tokyo 00:00 21 JPY",
      "PROJECT web acme hoa",
      "PROJECT app sakura tuan",
      "CONTRACT web 2026-12\nrate lan 6000\nrate minh 6000\n.",
      "CONTRACT app 2026-12\nrate lan 6000\nrate minh 6000\n.",
    ] {
      expect send("admin", request) == "OK"
    }

    expect send("hoa", "OPEN web 2027-01-04") == "OK open"
    expect send("tuan", "OPEN app 2027-01-04") == "OK open"
    scenario()
  })
}

pub fn close_empty_weeks(project: Str, first_monday: Str, last_monday: Str) {
  for monday in week.mondays(date(first_monday), date(last_monday)) {
    send_all("admin", ["OPEN {project} {monday}", "CLOSE"])
  }
}

// Closes the weeks after that of 4 January which hold up either client's period of 2027-01.
pub fn close_rest_of_january(project: Str) {
  close_empty_weeks(project, "2027-01-11", "2027-02-15")
}

// Web's first invoice has an hour of Lan's, and a second hour is still unbilled.
pub fn with_one_invoice(scenario: fn()) {
  with_projects(() => {
    expect close_week("hoa", [lan(4, 8, 9)]) == "OK closed 6000 USD"
    close_rest_of_january("web")
    expect last_line(send("admin", "BILL web 2027-01")) == "OK invoice 1 6000 USD"
    send_all("hoa", ["ADJUST", "SUBMIT\n{lan(5, 8, 9)}\n.", "POST forgotten"])
    scenario()
  })
}

// README.md's example, up to its invoice. Hoa has closed and corrected the week of 1 February, and
// still has it open. At 3000 an hour, Lan has four hours in New York's January and five in its
// February, of which the last is overtime.
pub fn with_readme_session(scenario: fn()) {
  with_server(() => {
    send_all("admin", [
      "RULES 2027-01-04\n{vietnam_text}\n.",
      acme,
      "PROJECT web acme hoa",
      "CONTRACT web 2027-01\nrate lan 3000\nperiod-cap 160:00\n.",
    ])
    expect send("hoa", "OPEN web 2027-02-01") == "OK open"
    expect submit("hoa", [
      "lan 2027-02-01T08:00 2027-02-01T12:00 login page",
      "lan 2027-02-01T11:30 2027-02-01T12:00 stand-up",
      "lan 2027-02-01T14:00 2027-02-01T20:00 release",
    ]) == "OK entries 1 to 3"
    send_all("hoa", [
      "CUT 1 2027-02-01T11:30 2027-02-01T12:00",
      "BREAK lan 2027-02-01T12:00 2027-02-01T14:00",
      "CLOSE",
      "ADJUST",
      "CUT 3 2027-02-01T19:00 2027-02-01T20:00",
      "POST Lan left at seven",
    ])
    scenario()
  })
}

// What BILL then gives for January.
pub const first_invoice: Str = """
  * statement 2027-02-01 amount=12000
  * charge lan regular period=2027-01 minutes=240 rate=3000 percent=100 amount=12000
  OK invoice 1 12000 USD
  """
