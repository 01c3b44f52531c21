// Setting the terms, before and after weeks are closed.
import server/scenarios
import /src/main { with_server }
import /src/samples { vietnam_text }
import ./requests { close_week, lan, last_line, send, send_all }
import ./setups { acme, with_one_project, with_projects }

with scenarios

test "a client's calendar is checked, and a mistake leaves the connection open" {
  with_server(() => {
    expect send("admin", "CLIENT acme Mars/Olympus 00:00 1 USD")
      == "ERR syntax expected a time zone such as Asia/Tokyo"
    expect send("admin", "CLIENT acme UTC 24:00 1 USD")
      == "ERR syntax expected a time of day such as 06:00"
    expect send("admin", "CLIENT acme UTC 00:00 32 USD") == "ERR syntax expected a day of the month"
    expect send("admin", "client acme")
      == "ERR syntax expected CLIENT name zone day-starts period-starts currency"
    expect send("admin", "{acme}\r") == "OK"
  })
}

test "a project needs a client, and a contract needs a project" {
  with_server(() => {
    contract = "CONTRACT web 2027-01\nrate lan 6000\n."
    expect send("admin", "HOLIDAY acme 2027-01-18 yes") == "ERR missing there's no client acme"
    expect send("admin", "PROJECT web acme hoa") == "ERR missing there's no client acme"
    expect send("admin", contract) == "ERR missing there's no project web"
    for request in [acme, "HOLIDAY acme 2027-01-18 yes", "PROJECT web acme hoa", contract] {
      expect send("admin", request) == "OK"
    }
  })
}

test "a corrected rate or rule, or a forgotten holiday, makes an adjustment" {
  with_projects(() => {
    expect close_week("hoa", [lan(4, 8, 9)]) == "OK closed 6000 USD"
    statement = send("hoa", "STATEMENT")
    for (request, reply, total) in [
      ("CONTRACT web 2027-01\nrate lan 5000\nholiday-extra 10\n.", "OK adjusted 1", 5_000),
      ("CONTRACT web 2026-12\n.", "OK", 5_000),
      ("HOLIDAY acme 2027-01-04 yes", "OK", 5_000),
      ("HOLIDAY acme 2027-01-03 yes", "OK adjusted 1", 5_500),
      ("HOLIDAY 2027-01-04 yes", "OK adjusted 1", 15_500),
      ("RULES 2027-01-11\n{vietnam_text.replace("300", "400")}\n.", "OK", 15_500),
      ("RULES 2026-12-28\n{vietnam_text.replace("300", "350")}\n.", "OK adjusted 1", 18_000),
      ("HOLIDAY 2027-01-04 no", "OK adjusted 1", 5_500),
      ("HOLIDAY acme 2027-01-03 no", "OK adjusted 1", 5_000),
      (
        "CONTRACT web 2027-01\n.",
        "ERR no-terms the contract for 2027-01 has no rate for lan",
        5_000,
      ),
    ] {
      expect send("admin", request) == reply
      expect last_line(send("hoa", "ADJUSTMENTS")) == "OK {total} USD"
    }

    expect send("hoa", "STATEMENT") == statement
  })
}

test "the rules may have no rest day" {
  with_one_project(() => {
    expect close_week("hoa", [lan(31, 8, 10)]) == "OK closed 12000 USD"
    rules = vietnam_text.replace("rest-days sun", "rest-days")
    expect send("admin", "RULES 2027-01-25\n{rules}\n.") == "OK adjusted 1"
    expect last_line(send("hoa", "ADJUSTMENTS")) == "OK 6000 USD"
  })
}

test "CONTRACT removes a cap that it leaves out, and leaves a later contract in force" {
  with_one_project(() => {
    send_all("admin", [
      "CONTRACT web 2027-02\nrate lan 300\n.",
      "CONTRACT web 2027-01\nrate lan 3000\nperiod-cap 1:00\n.",
    ])
    expect close_week("hoa", [lan(25, 8, 12)]) == "OK closed 3000 USD"
    expect send("admin", "CONTRACT web 2027-01\nrate lan 3000\nrate tam 3000\n.") == "OK adjusted 1"
    expect last_line(send("hoa", "ADJUSTMENTS")) == "OK 12000 USD"

    send_all("hoa", ["OPEN web 2027-02-08", "SUBMIT\nlan 2027-02-08T08:00 2027-02-08T09:00\n."])
    expect last_line(send("hoa", "PREVIEW")) == "OK 300 USD"
  })
}

test "the first and the last week can be closed and repriced" {
  with_projects(() => {
    (monday, period, entry) = each(
      ("2000-01-03", "1999-12", "lan 2000-01-03T00:00 2000-01-03T01:00"),
      ("2099-12-28", "2099-12", "lan 2100-01-03T23:00 2100-01-04T00:00"),
    )
    expect send("admin", "CLIENT acme Pacific/Kiritimati 23:59 31 USD") == "OK"
    expect send("admin", "RULES {monday}\n{vietnam_text}\n.") == "OK"
    expect send("admin", "CONTRACT web {period}\nrate lan 6000\n.") == "OK"
    expect send("hoa", "OPEN web {monday}") == "OK open"
    expect close_week("hoa", [entry]).starts_with("OK closed")
    expect send("admin", "CONTRACT web {period}\nrate lan 5000\n.") == "OK adjusted 1"
    for date in ["2000-01-01", "2099-12-31"] { expect send("admin", "HOLIDAY {date} yes") == "OK" }
  })
}

test "a client's calendar and a project's client are fixed by the first close" {
  with_projects(() => {
    expect send("hoa", "CLOSE") == "OK closed 0 USD"
    for request in [acme.replace("USD", "EUR")[..], "PROJECT web sakura hoa"] {
      expect send("admin", request)
        == "ERR closed web has closed weeks, so its client, calendar and currency are fixed"
    }

    for request in [acme, "PROJECT web acme tuan", "CLIENT sakura UTC 00:00 1 EUR"] {
      expect send("admin", request) == "OK"
    }
  })
}
