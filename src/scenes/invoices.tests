// INVOICE's live sums, and the numbered invoices that BILL issues.
import server/scenarios { power_loss }
import /src/main { start_again }
import /src/samples { vietnam_text }
import ./requests {
  close_week, lan, last_line, race_as_admin, send, send_all, sign_in_after_faults, submit, undated,
}
import ./setups {
  close_empty_weeks, close_rest_of_january, first_invoice, with_one_invoice, with_one_project,
  with_projects, with_readme_session,
}

with scenarios

test "a week that spans two billing periods is on both invoices" {
  with_projects(() => {
    expect close_week("hoa", [lan(4, 8, 9)]) == "OK closed 6000 USD"
    expect send("hoa", "OPEN web 2027-02-01") == "OK open"
    expect close_week("hoa", ["lan 2027-02-01T10:00 2027-02-01T15:00"]) == "OK closed 30000 USD"
    send_all("hoa", ["ADJUST", "CUT 1 2027-02-01T10:00 2027-02-01T10:30", "POST late"])
    expect send("hoa", "INVOICE web 2027-01") == """
      * statement 2027-01-04 amount=6000
      * statement 2027-02-01 amount=12000
      * adjustment 1 2027-02-01 amount=-3000
      OK 15000 USD
      """
    expect send("hoa", "INVOICE web 2027-02") == "* statement 2027-02-01 amount=18000\nOK 18000 USD"
    expect send("tuan", "INVOICE web 2027-02") == "ERR forbidden you don't lead web"
  })
}

// ## Billing a period

test "only the admin bills a period, and its lines are billed once" {
  with_readme_session(() => {
    expect send("hoa", "BILL web 2027-01") == "ERR forbidden only the admin issues invoices"
    expect send("admin", "BILL web 2027-01") == first_invoice
    expect send("admin", "BILL web 2027-01") == "ERR empty there's nothing to bill"
  })
}

// The morning of 1 March is still February in New York.
test "a period isn't billed until all its weeks are closed" {
  with_readme_session(() => {
    expect send("admin", "BILL web 2027-01") == first_invoice
    expect send("admin", "BILL web 2027-02")
      == "ERR unresolved UNBILLED lists 4 to close or post first"
    expect send("hoa", "UNBILLED web 2027-02") == """
      * waiting 2027-02-08 open
      * waiting 2027-02-15 open
      * waiting 2027-02-22 open
      * waiting 2027-03-01 open
      * statement 2027-02-01 amount=21000
      * adjustment 1 2027-02-01 amount=-4500
      * charge lan overtime period=2027-02 minutes=60 rate=3000 percent=150 amount=4500
      * charge lan regular period=2027-02 minutes=240 rate=3000 percent=100 amount=12000
      OK 16500 USD
      """
  })
}

test "a correction holds up BILL until it's posted, and then goes on the next period's invoice" {
  with_readme_session(() => {
    expect send("admin", "BILL web 2027-01") == first_invoice
    close_empty_weeks("web", "2027-02-08", "2027-03-01")

    // This takes an hour off January, so February's hour of overtime becomes regular.
    send_all("hoa", ["ADJUST", "CUT 1 2027-02-01T08:00 2027-02-01T09:00"])
    expect send("admin", "BILL web 2027-02").starts_with("ERR unresolved")
    expect send("admin", "UNBILLED web 2027-02")
      .starts_with("* waiting 2027-02-01 adjusting\n* statement")

    send_all("hoa", ["POST Lan came at nine"])
    expect send("admin", "BILL web 2027-02") == """
      * statement 2027-02-01 amount=21000
      * adjustment 1 2027-02-01 amount=-4500
      * adjustment 2 2027-02-01 amount=-4500
      * charge lan regular period=2027-01 minutes=-60 rate=3000 percent=100 amount=-3000
      * charge lan regular period=2027-02 minutes=300 rate=3000 percent=100 amount=15000
      OK invoice 2 12000 USD
      """
    expect send("admin", "REPRINT web 1") == first_invoice
    expect last_line(send("admin", "INVOICE web 2027-01")) == "OK 9000 USD"
  })
}

// Lan has worked at 3000 an hour, for one hour of New York's January and five of its February. All
// six are on web's first invoice.
fn with_two_periods_on_one_invoice(scenario: fn()) {
  with_projects(() => {
    send_all("admin", ["CONTRACT web 2027-01\nrate lan 3000\n."])
    send_all("hoa", ["OPEN web 2027-02-01"])
    expect close_week("hoa", ["lan 2027-02-01T11:00 2027-02-01T17:00"]) == "OK closed 18000 USD"
    close_empty_weeks("web", "2027-02-08", "2027-03-01")
    expect last_line(send("admin", "BILL web 2027-02")) == "OK invoice 1 18000 USD"
    scenario()
  })
}

test "a lower rate for hours that were invoiced gives a credit" {
  with_two_periods_on_one_invoice(() => {
    expect send("admin", "CONTRACT web 2027-02\nrate lan 2400\n.") == "OK adjusted 1"
    expect send("admin", "BILL web 2027-02") == """
      * adjustment 1 2027-02-01 amount=-3000
      * charge lan regular period=2027-02 minutes=300 rate=2400 percent=100 amount=12000
      * charge lan regular period=2027-02 minutes=-300 rate=3000 percent=100 amount=-15000
      OK invoice 2 -3000 USD
      """
  })
}

test "an invoiced hour that moves to another project is credited at the first one's next BILL" {
  with_one_project(() => {
    send_all("admin", ["PROJECT app acme tuan", "CONTRACT app 2026-12\nrate lan 3000\n."])
    for project in ["web", "app"] { send_all("admin", ["OPEN {project} 2027-02-01", "CLOSE"]) }

    expect close_week("hoa", [lan(26, 8, 9)]) == "OK closed 3000 USD"
    expect last_line(send("admin", "BILL web 2027-01")) == "OK invoice 1 3000 USD"

    send_all("hoa", ["ADJUST", "DROP 1", "POST wrong project"])
    send_all("tuan", ["OPEN app 2027-01-25"])
    expect close_week("tuan", [lan(26, 8, 9)]) == "OK closed 3000 USD"
    expect last_line(send("admin", "BILL app 2027-01")) == "OK invoice 1 3000 USD"

    expect last_line(send("admin", "BILLS web")) == "OK billed=3000 unbilled=-3000 USD"
    expect last_line(send("admin", "BILL web 2027-01")) == "OK invoice 2 -3000 USD"
  })
}

// ## Voiding

test "VOID needs the admin, a reason, and an invoice that isn't void yet" {
  with_one_invoice(() => {
    expect send("hoa", "VOID web 1 wrong address") == "ERR forbidden only the admin voids invoices"
    expect send("admin", "VOID web 1 ") == "ERR syntax expected VOID project number reason"
    expect send("admin", "VOID web 1 wrong\taddress").starts_with("ERR syntax")
    expect send("admin", "VOID shop 1 slip") == "ERR missing there's no project shop"
    expect send("admin", "VOID web 1 wrong address") == "OK void 1"
    expect send("admin", "VOID web 1 again") == "ERR closed invoice 1 is already void"
    expect send("admin", "VOID web 9 slip") == "ERR missing there's no invoice 9"
  })
}

test "a void invoice's lines can be billed again a period at a time, and a later one's can't" {
  with_two_periods_on_one_invoice(() => {
    first = send("admin", "REPRINT web 1")
    send_all("hoa", ["ADJUST", "CUT 1 2027-02-01T16:00 2027-02-01T17:00", "POST left early"])
    expect last_line(send("admin", "BILL web 2027-02")) == "OK invoice 2 -3000 USD"

    expect send("admin", "VOID web 1 wrong address") == "OK void 1"
    expect send("admin", "REPRINT web 1") == "{first} void"
    expect undated("admin", "BILLS web") == """
      * invoice 1 period=2027-02 amount=18000 by=admin void by=admin wrong address
      * invoice 2 period=2027-02 amount=-3000 by=admin
      OK billed=-3000 unbilled=18000 USD
      """
    expect last_line(send("admin", "BILL web 2027-01")) == "OK invoice 3 3000 USD"
    expect send("admin", "BILL web 2027-02") == """
      * statement 2027-02-01 amount=15000
      * charge lan regular period=2027-02 minutes=300 rate=3000 percent=100 amount=15000
      OK invoice 4 15000 USD
      """
    expect last_line(send("admin", "BILLS web")) == "OK billed=15000 unbilled=0 USD"
  })
}

// ## What goes on an invoice

test "weeks hold up a period only from the earliest that WEEKS lists, which may be a draft" {
  with_projects(() => {
    expect send("hoa", "UNBILLED web 2027-01") == "OK 0 USD"
    send_all("hoa", ["OPEN web 2027-01-25", "CLOSE", "OPEN web 2027-01-11"])
    expect send("hoa", "UNBILLED web 2027-01") == "* waiting 2027-02-01 open\nOK 0 USD"

    expect submit("hoa", [lan(11, 8, 9)]) == "OK entries 1 to 1"
    expect send("hoa", "UNBILLED web 2027-01") == """
      * waiting 2027-01-11 open
      * waiting 2027-01-18 open
      * waiting 2027-02-01 open
      OK 0 USD
      """
    for period in ["1999-01", "2026-12", "2100-12"] {
      expect send("hoa", "UNBILLED web {period}") == "OK 0 USD"
    }
  })
}

test "free lines and lines that cancel out are billed, but a posting with no lines isn't" {
  with_projects(() => {
    expect send("admin", "BILL shop 2027-01") == "ERR missing there's no project shop"
    expect send("admin", "BILL web 2027-01").starts_with("ERR empty")
    close_rest_of_january("web")
    expect send("admin", "BILL web 2027-01").starts_with("ERR empty")

    expect close_week("hoa", [lan(4, 8, 9)]) == "OK closed 6000 USD"
    send_all("hoa", ["ADJUST", "POST nothing", "ADJUST", "DROP 1", "POST ill"])
    expect send("admin", "BILL web 2027-01") == """
      * statement 2027-01-04 amount=6000
      * adjustment 2 2027-01-04 amount=-6000
      OK invoice 1 0 USD
      """

    send_all("admin", ["CONTRACT web 2027-01\nrate lan 6000\nday-cap 0:00\n."])
    send_all("hoa", ["ADJUST", "SUBMIT\n{lan(4, 8, 9)}\n.", "POST well"])
    expect send("admin", "BILL web 2027-01") == """
      * adjustment 3 2027-01-04 amount=0
      * charge lan regular,over-cap period=2027-01 minutes=60 rate=6000 percent=100 amount=0
      OK invoice 2 0 USD
      """
    for number in [0, 3, Int.max_value()] {
      expect send("hoa", "REPRINT web {number}") == "ERR missing there's no invoice {number}"
    }
  })
}

test "a knock-on adjustment is billed without naming the other project" {
  with_projects(() => {
    expect close_week("hoa", [lan(4, 14, 18)]) == "OK closed 24000 USD"
    close_rest_of_january("web")
    send_all("admin", ["BILL web 2027-01"])

    // Six earlier hours on app make two of web's four overtime.
    expect close_week("tuan", [lan(4, 7, 13)]) == "OK closed 36000 JPY"
    expect send("hoa", "UNBILLED web 2027-01") == """
      * adjustment 1 2027-01-04 amount=6000
      * charge lan overtime period=2027-01 minutes=120 rate=6000 percent=150 amount=18000
      * charge lan regular period=2027-01 minutes=-120 rate=6000 percent=100 amount=-12000
      OK 6000 USD
      """
  })
}

test "a client's second project numbers its own invoices, and a charge isn't rounded again" {
  with_one_invoice(() => {
    send_all("admin", [
      "PROJECT shop acme tuan",
      "CONTRACT shop 2027-01\nrate lan 4000\nrate tu 1000\n.",
    ])
    send_all("tuan", ["OPEN shop 2027-02-01"])
    expect close_week("tuan", ["lan 2027-02-01T07:00 2027-02-01T09:00"]) == "OK closed 8000 USD"

    // Each of these minutes is rounded up to 17, though three together would come to 50.
    send_all("tuan", ["OPEN shop 2027-01-25"])
    minutes = [25, 26, 27].map(day => "tu 2027-01-{day}T09:00 2027-01-{day}T09:01")
    expect close_week("tuan", minutes) == "OK closed 51 USD"
    expect send("admin", "BILL shop 2027-01") == """
      * statement 2027-01-25 amount=51
      * statement 2027-02-01 amount=8000
      * charge lan regular period=2027-01 minutes=120 rate=4000 percent=100 amount=8000
      * charge tu regular period=2027-01 minutes=3 rate=1000 percent=100 amount=51
      OK invoice 1 8051 USD
      """
  })
}

test "a charge with no minutes is kept if rounding leaves it an amount, and rates sort as numbers" {
  with_projects(() => {
    send_all("admin", ["CONTRACT web 2027-01\nrate lan 1000\n."])
    close_rest_of_january("web")
    expect close_week("hoa", ["lan 2027-01-04T09:00 2027-01-04T09:02"]) == "OK closed 33 USD"
    send_all("admin", ["BILL web 2027-01"])
    send_all("hoa", [
      "ADJUST",
      "CUT 1 2027-01-04T09:01 2027-01-04T09:02",
      "SUBMIT\nlan 2027-01-05T09:00 2027-01-05T09:01\n.",
      "POST wrong day",
    ])
    expect send("admin", "BILL web 2027-01") == """
      * adjustment 1 2027-01-04 amount=1
      * charge lan regular period=2027-01 minutes=0 rate=1000 percent=100 amount=1
      OK invoice 2 1 USD
      """

    send_all("admin", ["CONTRACT web 2027-01\nrate lan 900\n."])
    expect send("admin", "BILL web 2027-01") == """
      * adjustment 2 2027-01-04 amount=-4
      * charge lan regular period=2027-01 minutes=2 rate=900 percent=100 amount=30
      * charge lan regular period=2027-01 minutes=-2 rate=1000 percent=100 amount=-34
      OK invoice 3 -4 USD
      """
  })
}

test "charges are sorted by person and then by kind, as text, and free ones are shown" {
  with_projects(() => {
    send_all("admin", [
      "RULES 2027-01-04\n{vietnam_text.replace("regular 100", "regular 90")}\n.",
      "CONTRACT web 2027-01\nrate lan 600\nrate minh 60\nholiday-extra 10\nperiod-cap 6:00\n.",
      "HOLIDAY acme 2027-01-04 yes",
      "HOLIDAY 2027-01-07 yes",
    ])
    hours = [(4, 14), (5, 14), (6, 22), (7, 14), (8, 14), (10, 14)].map(
      ((day, hour)) => lan(day, hour, hour + 1)
    )
    expect close_week("hoa", hours + [lan(4, 8, 9).replace("lan", "minh")]) == "OK closed 4314 USD"
    expect send("hoa", "UNBILLED web 2027-01").ends_with("""
      * statement 2027-01-04 amount=4314
      * charge lan holiday period=2027-01 minutes=60 rate=600 percent=300 amount=1800
      * charge lan regular period=2027-01 minutes=120 rate=600 percent=90 amount=1080
      * charge lan regular,client-holiday period=2027-01 minutes=60 rate=600 percent=100 amount=600
      * charge lan regular,night period=2027-01 minutes=60 rate=600 percent=130 amount=780
      * charge lan rest-day,over-cap period=2027-01 minutes=60 rate=600 percent=200 amount=0
      * charge minh regular period=2027-01 minutes=60 rate=60 percent=90 amount=54
      OK 4314 USD
      """)
  })
}

// ## Failures and races

test "invoices outlive a power loss, and one of two BILLs at once then gets the next number" {
  with_one_invoice(() => {
    send_all("admin", ["VOID web 1 slip"])
    expect last_line(send("admin", "BILL web 2027-01")) == "OK invoice 2 12000 USD"
    send_all("hoa", ["ADJUST", "SUBMIT\n{lan(6, 8, 9)}\n.", "POST a third hour"])
    expect close_week("tuan", [lan(7, 8, 9)]) == "OK closed 6000 JPY"
    close_rest_of_january("app")
    send_all("admin", ["BILL app 2027-01"])
    reprints = ["REPRINT web 1", "REPRINT web 2", "REPRINT app 1"]
    before = reprints.map(request => send("admin", request))

    power_loss()
    start_again()
    expect reprints.map(request => send("admin", request)) == before
    expect last_line(send("admin", "BILLS web")) == "OK billed=12000 unbilled=6000 USD"
    replies = race_as_admin(["BILL web 2027-01", "BILL web 2027-01"])
    expect replies.map(reply => last_line(reply)).sorted()
      == ["ERR empty there's nothing to bill", "OK invoice 3 6000 USD"]
  })
}

test "whatever fails, an invoice is issued or voided whole, and no number is lost" {
  with_one_invoice(() => {
    (request, done) = each(
      ("BILL web 2027-01", "OK billed=12000 unbilled=0 USD"),
      ("VOID web 1 slip", "OK billed=0 unbilled=12000 USD"),
    )
    first = send("admin", "REPRINT web 1")
    reply = simulate(() => send("admin", request))
    is_confirmed = last_line(reply).starts_with("OK")

    sign_in_after_faults("admin", is_confirmed)
    totals = last_line(send("later", "BILLS web"))
    expect totals == done or (not is_confirmed and totals == "OK billed=6000 unbilled=6000 USD")

    is_void = totals.starts_with("OK billed=0")
    _ = send("later", "BILL web 2027-01")
    expect send("later", "REPRINT web 1") == first + if is_void { " void" } else { "" }
    expect last_line(send("later", "REPRINT web 2"))
      == "OK invoice 2 {if is_void { 12_000 } else { 6_000 }} USD"
    expect send("later", "REPRINT web 3").starts_with("ERR missing")
  })
}

test "BILLs, VOIDs and a change of rate at the same time bill each line once" {
  with_one_invoice(() => {
    (bill, void) = ("BILL web 2027-01", "VOID web 1 slip")
    requests = [bill, void, bill, "CONTRACT web 2027-01\nrate lan 5000\n.", void, bill]
    replies = race_as_admin(requests)
    expect replies.count(reply => reply == "OK void 1") == 1

    issued = (replies + [send("admin", bill)]).filter(reply => reply.contains("OK invoice"))
    for number in 2..issued.size + 2 { expect issued.has(send("admin", "REPRINT web {number}")) }

    expect last_line(send("admin", "BILLS web")) == "OK billed=10000 unbilled=0 USD"
  })
}
