// These tests run the real main on a simulated network, disk and clock.
import random { Rng }
import tasks
import server/scenarios {
  checkpoint, power_loss, send_sigterm, set_disk_fault, start, wait, write_bytes,
}
import ./protocol { Verb }
import ./samples { date, january, one_of, vietnam_text }
import ./week { show_span }

with scenarios

const users: List<Text> = ["admin", "hoa", "tuan"]

// Starts the server, and signs each user in on a connection that has their name.
fn with_server(scenario: fn()) {
  tokens = users.map(user => "{user}:{token_of(user)}").join(",")
  scenarios.run(main, settings: ["--listen", "127.0.0.1:8090", "TOKENS={tokens}"], () => {
    for user in users { sign_in(user, user) }

    scenario()
  })
}

fn token_of(user: Str) -> Text { "the-test-token-of-{user}" }

fn sign_in(connection: Str, user: Str) {
  expect send(connection, "LOGIN {token_of(user)}") == "OK {user}"
}

// Sends a request on the named connection, which stays open. Returns the reply, which is empty if
// there wasn't one.
fn send(connection: Str, request: Str) -> Text {
  write_bytes(connection, "{request}\n", 10s).bytes().utf8_lossy().trim_end()
}

const acme = "CLIENT acme America/New_York 00:00 1 USD"

test "nothing is run for a caller who hasn't signed in" {
  with_server(() => {
    (line, answer) = each(
      (acme, "ERR login begin with LOGIN token\n"),
      ("LOGIN guess", "ERR login that token isn't valid\n"),
    )
    reply = write_bytes("stranger", "{line}\n{acme}\n", 10s)
    expect reply.bytes() == answer
    expect reply.is_closed()
  })
}

test "a lead may pause or send a blank line, but a stranger isn't waited for" {
  with_server(() => {
    expect not write_bytes("stranger", "", 1s).is_closed()
    wait(2m, jumps: 4)
    expect write_bytes("stranger", "", 1s).is_closed()
    expect send("hoa", "\r\nQUIT") == "OK bye"
  })
}

test "a stranger can't get more than a minute by sending a byte at a time" {
  with_server(() => {
    for byte in ["L", "O"] {
      expect not write_bytes("stranger", byte, 1s).is_closed()
      wait(40s, jumps: 4)
    }

    expect write_bytes("stranger", "", 1s).is_closed()
  })
}

test "a lead can't set the terms" {
  with_server(() => {
    expect send("hoa", acme) == "ERR forbidden only the admin sets the terms"
  })
}

test "a client's calendar is checked, and a mistake leaves the connection open" {
  with_server(() => {
    expect send("admin", "CLIENT acme Mars/Olympus 00:00 1 USD")
      == "ERR syntax expected a time zone such as Asia/Tokyo"
    expect send("admin", "CLIENT acme UTC 24:00 1 USD")
      == "ERR syntax expected a time of day such as 06:00"
    expect send("admin", "CLIENT acme UTC 00:00 32 USD") == "ERR syntax expected a day of the month"
    expect send("admin", "client acme")
      == "ERR syntax expected CLIENT name zone day-starts period-starts currency"
    expect send("admin", "{acme}\r") == "OK"
  })
}

test "QUIT, a line that isn't a command and a line that's too long close the connection" {
  with_server(() => {
    (line, answer) = each(
      ("QUIT", "OK bye\n"),
      ("HELLO", "ERR unknown there's no such command\n"),
      ("x".repeat(600)[..], "ERR too-long the request is over the size limit\n"),
    )
    reply = write_bytes("admin", "{line}\n{acme}\n", 10s)
    expect reply.bytes() == answer
    expect reply.is_closed()
  })
}

test "a project needs a client, and a contract needs a project" {
  with_server(() => {
    contract = "CONTRACT web 2027-01\nrate lan 6000\n."
    expect send("admin", "HOLIDAY acme 2027-01-18 yes") == "ERR missing there's no client acme"
    expect send("admin", "PROJECT web acme hoa") == "ERR missing there's no client acme"
    expect send("admin", contract) == "ERR missing there's no project web"
    for request in [acme, "HOLIDAY acme 2027-01-18 yes", "PROJECT web acme hoa", contract] {
      expect send("admin", request) == "OK"
    }
  })
}

test "a body may arrive in pieces" {
  with_server(() => {
    expect send("admin", "RULES 2027-01-04") == ""
    expect send("admin", vietnam_text) == ""
    expect send("admin", ".\r") == "OK"
  })
}

test "the body of a refused request isn't run as commands" {
  with_server(() => {
    expect send("admin", "RULES 2027-01-05\nQUIT\n.") == "ERR syntax expected a Monday"
    expect send("admin", "RULES\nQUIT\n.") == "ERR syntax expected RULES monday"
    expect send("admin", acme) == "OK"
  })
}

test "a body that's too long closes the connection" {
  with_server(() => {
    reply = write_bytes("admin", "RULES 2027-01-04\n{"\n".repeat(10_001)}.\n", 10s)
    expect reply.bytes() == "ERR too-long the request is over the size limit\n"
    expect reply.is_closed()
  })
}

test "a change that can't be saved isn't confirmed" {
  with_server(() => {
    set_disk_fault(:full)
    expect send("admin", acme).starts_with("ERR not-saved")
  })
}

test "a shutdown doesn't wait for an idle client" {
  with_server(() => {
    expect send("admin", acme) == "OK"
    since = checkpoint()
    send_sigterm()
    expect since.exit_codes() == [0]
    expect checkpoint().at - since.at < 1000
  })
}

// ## Drafts

// Hoa leads web and Tuan leads app, and each has the week of 4 January open. Every rate makes a
// regular minute cost 100.
fn with_projects(scenario: fn()) {
  with_server(() => {
    for request in [
      "RULES 2026-12-28\n{vietnam_text}\n.",
      acme,
      "CLIENT sakura Asia/Tokyo 00:00 21 JPY",
      "PROJECT web acme hoa",
      "PROJECT app sakura tuan",
      "CONTRACT web 2026-12\nrate lan 6000\nrate minh 6000\n.",
      "CONTRACT app 2026-12\nrate lan 6000\nrate minh 6000\n.",
    ] {
      expect send("admin", request) == "OK"
    }

    expect send("hoa", "OPEN web 2027-01-04") == "OK open"
    expect send("tuan", "OPEN app 2027-01-04") == "OK open"
    scenario()
  })
}

// Some of Lan's hours on a day in January.
fn lan(day: Int, from_hour: Int, to_hour: Int) -> Text {
  "lan {show_span(january(day, from_hour, to_hour))}"
}

fn submit(connection: Str, entries: [Text]) -> Text {
  send(connection, "SUBMIT\n{entries.join("\n")}\n.")
}

test "a lead submits entries and edits them, and the draft outlives a power failure" {
  with_projects(() => {
    expect submit("hoa", ["{lan(4, 8, 18)} login page", lan(5, 8, 9)]) == "OK entries 1 to 2"
    expect send("hoa", "CUT 1 2027-01-04T12:00 2027-01-04T14:00") == "OK entry 3"
    expect send("hoa", "SPLIT 1 2027-01-04T09:00") == "OK entry 4"
    expect send("hoa", "DROP 2") == "OK"
    expect send("hoa", "BREAK {lan(4, 12, 14)}") == "OK"

    power_loss()
    start([])
    sign_in("later", "hoa")
    expect send("later", "OPEN web 2027-01-04") == "OK open"
    expect send("later", "ENTRIES") == """
      * entry 1 lan 2027-01-04T08:00 2027-01-04T09:00 login page
      * entry 4 lan 2027-01-04T09:00 2027-01-04T12:00 login page
      * entry 3 lan 2027-01-04T14:00 2027-01-04T18:00 login page
      * break lan 2027-01-04T12:00 2027-01-04T14:00
      OK 4
      """
    expect send("later", "DISCARD") == "OK open"
    expect send("later", "ENTRIES") == "OK 0"
  })
}

test "a lead resolves an overlap and a gap" {
  with_projects(() => {
    expect submit("hoa", [lan(4, 8, 11), lan(4, 10, 12), lan(4, 15, 17)]) == "OK entries 1 to 3"
    expect send("hoa", "ISSUES") == """
      * overlap lan 2027-01-04T10:00 2027-01-04T11:00 entry 2 entry 1
      * gap lan 2027-01-04T12:00 2027-01-04T15:00
      OK 2
      """
    expect send("hoa", "CUT 2 2027-01-04T10:00 2027-01-04T11:00") == "OK"
    expect send("hoa", "BREAK {lan(4, 12, 15)}") == "OK"
    expect send("hoa", "ISSUES") == "OK 0"
  })
}

test "a submission is taken whole or not at all" {
  with_projects(() => {
    expect submit("hoa", [lan(4, 8, 9), "lan"])
      == "ERR syntax line 2: expected person start end [note]"
    expect submit("hoa", [lan(4, 8, 9), lan(10, 23, 25)])
      == "ERR outside 2027-01-10T23:00 2027-01-11T01:00 isn't inside the week of 2027-01-04"
    _ = write_bytes("hoa", "SUBMIT\n{lan(4, 8, 9)}\n", 1s)
    scenarios.close("hoa")

    expect send("admin", "OPEN web 2027-01-04") == "OK open"
    expect send("admin", "ENTRIES") == "OK 0"
  })
}

test "a refused OPEN leaves no week open" {
  with_projects(() => {
    expect send("hoa", each("OPEN app 2027-01-04", "OPEN web 2027-01-12", "OPEN"))
      .starts_with("ERR")
    expect submit("hoa", [lan(4, 8, 9)]) == "ERR no-week OPEN a week first"
  })
}

test "a lead who loses a project can't use a week that they had open" {
  with_projects(() => {
    expect send("admin", "PROJECT web acme tuan") == "OK"
    for request in ["ENTRIES", "DISCARD", "OPEN web 2027-01-04"] {
      expect send("hoa", request) == "ERR forbidden you don't lead web"
    }
  })
}

// ## Closing

fn last_line(reply: Str) -> Text { reply.lines().last() else "" }

test "closing freezes the statement that the preview showed" {
  with_projects(() => {
    expect send("hoa", "STATEMENT") == "ERR not-closed the week isn't closed"
    expect submit("hoa", [lan(4, 8, 12), lan(4, 13, 19)]) == "OK entries 1 to 2"
    preview = send("hoa", "PREVIEW")
    expect preview == """
      * line lan 2027-01-04 regular client-day=2027-01-03 period=2027-01 minutes=240 rate=6000 percent=100 amount=24000
      * line lan 2027-01-04 regular client-day=2027-01-04 period=2027-01 minutes=240 rate=6000 percent=100 amount=24000
      * line lan 2027-01-04 overtime client-day=2027-01-04 period=2027-01 minutes=120 rate=6000 percent=150 amount=18000
      OK 66000 USD
      """
    expect send("hoa", "CLOSE") == "OK closed 66000 USD"

    statement = send("hoa", "STATEMENT")
    expect statement.starts_with("* statement web 2027-01-04 client=acme by=hoa at=")
    expect statement.cut('\n').1 == some(preview[..])
    for request in ["CLOSE", "DROP 1", "SUBMIT\n{lan(5, 8, 9)}\n."] {
      expect send("hoa", request).starts_with("ERR closed")
    }

    expect send("hoa", "OPEN web 2027-01-04") == "OK closed"
    expect last_line(send("hoa", "ENTRIES")) == "OK 2"
    expect send("hoa", "STATEMENT") == statement
  })
}

test "a week with an issue, or with no rate, isn't closed and books nothing" {
  with_projects(() => {
    (entry, refusal) = each(
      (lan(4, 8, 9), "ERR unresolved ISSUES lists 1 to resolve"),
      (lan(4, 15, 16), "ERR unresolved ISSUES lists 1 to resolve"),
      (
        lan(4, 8, 9).replace("lan", "thu"),
        "ERR no-terms the contract for 2027-01 has no rate for thu",
      ),
    )
    _ = submit("hoa", [lan(4, 8, 9), entry])
    expect send("hoa", "CLOSE") == refusal
    _ = submit("tuan", [lan(4, 8, 9)])
    expect send("tuan", "CLOSE") == "OK closed 6000 JPY"
  })
}

test "when two leads close the same hour at once, only one bills it" {
  with_projects(() => {
    leads = ["hoa", "tuan"]
    for lead in leads { expect submit(lead, [lan(4, 8, 9)]) == "OK entries 1 to 1" }

    replies = simulate(only: [], () => tasks.map(leads, lead => send(lead, "CLOSE")))
    expect replies.count(reply => reply.starts_with("OK closed 6000")) == 1
    expect replies.has("ERR unresolved ISSUES lists 1 to resolve")
  })
}

// ## Adjustments

fn close_week(lead: Str, entries: [Text]) -> Text {
  expect submit(lead, entries).starts_with("OK")
  send(lead, "CLOSE")
}

// Sends a request, and returns its reply without the times of the postings.
fn undated(connection: Str, request: Str) -> Text {
  send(connection, request)
    .lines()
    .map(line => line.words().filter(word => not word.starts_with("at=")).join(" "))
    .join("\n")
}

test "a correction makes separate difference lines, and leaves the statement alone" {
  with_projects(() => {
    expect close_week("hoa", [lan(4, 12, 21)]) == "OK closed 57000 USD"
    statement = send("hoa", "STATEMENT")

    expect send("hoa", "ADJUST") == "OK adjusting"
    expect send("hoa", "CUT 1 2027-01-04T19:30 2027-01-04T21:00") == "OK"
    expect send("hoa", "OPEN web 2027-01-04") == "OK adjusting"
    expect send("hoa", "ADJUST") == "OK adjusting"
    expect last_line(send("hoa", "PREVIEW")) == "OK -12000 USD"
    expect send("hoa", "POST Lan left early") == "OK adjustment 1 -12000 USD"

    expect undated("hoa", "ADJUSTMENT 1") == """
      * adjustment 1 web 2027-01-04 client=acme by=hoa Lan left early
      * line lan 2027-01-04 regular client-day=2027-01-04 period=2027-01 minutes=-30 rate=6000 percent=100 amount=-3000
      * line lan 2027-01-04 overtime client-day=2027-01-04 period=2027-01 minutes=-60 rate=6000 percent=150 amount=-9000
      OK -12000 USD
      """
    expect undated("hoa", "ADJUSTMENTS") == """
      * statement amount=57000 by=hoa
      * adjustment 1 amount=-12000 by=hoa Lan left early
      OK 45000 USD
      """
    expect send("hoa", "STATEMENT") == statement
  })
}

test "each command is refused at the wrong stage" {
  with_projects(() => {
    for request in ["ADJUST", "ADJUSTMENTS"] {
      expect send("hoa", request) == "ERR not-closed the week isn't closed"
    }

    expect send("hoa", "POST early") == "ERR not-adjusting ADJUST the week first"
    expect send("hoa", "CLOSE") == "OK closed 0 USD"
    expect send("hoa", "POST early") == "ERR not-adjusting ADJUST the week first"
    expect send("hoa", "ADJUST") == "OK adjusting"
    expect send("hoa", "CLOSE") == "ERR closed the week is already closed"
    expect send("hoa", "POST") == "ERR syntax expected POST reason"
    for number in 0..=1 {
      expect send("hoa", "ADJUSTMENT {number}") == "ERR missing there's no adjustment {number}"
    }
  })
}

test "an hour is free for another project only once its removal is posted" {
  with_projects(() => {
    expect close_week("hoa", [lan(4, 8, 9)]) == "OK closed 6000 USD"
    for request in ["ADJUST", "DROP 1"] { expect send("hoa", request).starts_with("OK") }

    expect close_week("tuan", [lan(4, 8, 9)]).starts_with("ERR unresolved")
    expect send("tuan", "ISSUES") == "* overlap {lan(4, 8, 9)} entry 1 project web\nOK 1"
    expect send("hoa", "DISCARD") == "OK closed"
    for request in ["ADJUST", "DROP 1"] { expect send("hoa", request).starts_with("OK") }

    expect send("hoa", "POST wrong project") == "OK adjustment 1 -6000 USD"
    expect send("tuan", "CLOSE") == "OK closed 6000 JPY"

    expect send("hoa", "ADJUST") == "OK adjusting"
    expect submit("hoa", [lan(4, 8, 9)]) == "OK entries 2 to 2"
    expect send("hoa", "POST ours after all").starts_with("ERR unresolved")
  })
}

test "splitting an entry changes no line, even where each piece would round down" {
  with_projects(() => {
    expect send("admin", "CONTRACT web 2026-12\nrate lan 20\n.") == "OK"
    expect close_week("hoa", ["lan 2027-01-04T08:00 2027-01-04T08:03"]) == "OK closed 1 USD"
    expect send("hoa", "ADJUST") == "OK adjusting"
    expect send("hoa", "SPLIT 1 2027-01-04T08:01") == "OK entry 2"
    expect send("hoa", "SPLIT 2 2027-01-04T08:02") == "OK entry 3"
    expect send("hoa", "PREVIEW") == "OK 0 USD"
  })
}

test "an adjustment that's posted twice at once is posted once" {
  with_projects(() => {
    expect close_week("hoa", [lan(4, 8, 9)]) == "OK closed 6000 USD"
    for request in ["OPEN web 2027-01-04", "ADJUST", "DROP 1"] { _ = send("admin", request) }

    replies = simulate(only: [], () => tasks.map(["hoa", "admin"], user => send(user, "POST ill")))
    expect replies.sorted()
      == ["ERR not-adjusting ADJUST the week first", "OK adjustment 1 -6000 USD"]
  })
}

// ## Weeks that depend on each other

test "closing another project's morning makes an afternoon that's already billed overtime" {
  with_projects(() => {
    expect close_week("hoa", [lan(4, 14, 18)]) == "OK closed 24000 USD"
    expect close_week("tuan", [lan(4, 7, 13)]) == "OK closed 36000 JPY"
    expect undated("hoa", "ADJUSTMENTS") == """
      * statement amount=24000 by=hoa
      * adjustment 1 amount=6000 by=tuan follows from app 2027-01-04
      OK 30000 USD
      """

    for request in ["ADJUST", "DROP 1", "POST ill"] {
      expect send("tuan", request).starts_with("OK")
    }

    expect last_line(send("hoa", "ADJUSTMENTS")) == "OK 24000 USD"
  })
}

test "however often another project is corrected, a lead can still correct their own week" {
  set_time_limit(120s)
  with_projects(() => {
    expect close_week("hoa", [lan(4, 14, 18)]) == "OK closed 24000 USD"
    expect close_week("tuan", [lan(4, 7, 13)]) == "OK closed 36000 JPY"
    for id in 1..=500 {
      expect last_line(send("tuan", "ADJUST\nDROP {id}\nPOST ill")).starts_with("OK adjustment")
      expect last_line(send("tuan", "ADJUST\nSUBMIT\n{lan(4, 7, 13)}\n.\nPOST well"))
        == "OK adjustment {2 * id} 36000 JPY"
    }

    expect last_line(send("tuan", "ADJUST\nPOST again")).starts_with("ERR full")

    expect last_line(send("hoa", "ADJUST\nDROP 1\nPOST ill")) == "OK adjustment 1002 -30000 USD"
  })
}

// In New York, August 2027 begins on a Sunday, so it reaches into six of the firm's weeks.
test "a cap is shared by weeks that are five apart, whichever is closed first" {
  with_projects(() => {
    expect send("admin", "CONTRACT web 2027-08\nrate lan 6000\nperiod-cap 1:30\n.") == "OK"
    expect send("hoa", "OPEN web 2027-08-30") == "OK open"
    expect close_week("hoa", ["lan 2027-08-31T08:00 2027-08-31T09:00"]) == "OK closed 6000 USD"
    expect send("hoa", "OPEN web 2027-07-26") == "OK open"
    expect close_week("hoa", ["lan 2027-08-01T15:00 2027-08-01T16:00"]) == "OK closed 12000 USD"

    expect send("hoa", "OPEN web 2027-08-30") == "OK closed"
    expect last_line(send("hoa", "ADJUSTMENTS")) == "OK 3000 USD"
  })
}

// `close` sends Tuan's CLOSE under some faults, and returns the reply.
fn check_saved_together(close: fn() -> Text) {
  with_projects(() => {
    expect close_week("hoa", [lan(4, 14, 18)]) == "OK closed 24000 USD"
    expect submit("tuan", [lan(4, 7, 13)]) == "OK entries 1 to 1"
    reply = close()

    // A save that wasn't confirmed may still be under way, and mustn't land between the two reads.
    if not reply.starts_with("OK") { wait(10s, jumps: 10) }
    sign_in("later", "admin")
    stage = send("later", "OPEN app 2027-01-04")
    expect send("later", "OPEN web 2027-01-04") == "OK closed"
    total = last_line(send("later", "ADJUSTMENTS"))
    if reply.starts_with("OK") { expect stage == "OK closed" }
    expect (stage, total) is ("OK closed", "OK 30000 USD") | ("OK open", "OK 24000 USD")
  })
}

// This runs many times, with a crash, a power loss or a bad disk at each write in turn.
test "whatever fails, a close and the adjustment that follows from it are saved together" {
  check_saved_together(() => simulate(() => send("tuan", "CLOSE")))
}

test "they're saved together when the connection is reset during a slow flush" {
  check_saved_together(() => {
    set_disk_fault(:slow(700ms))
    reply = simulate(
      replay: "random_fault(step, 1), random_fault(step, 7), order(3658945824), dice(646301)",
      () => send("tuan", "CLOSE"),
    )
    expect reply == ""
    reply
  })
}

// ## Terms that change after closing

test "a corrected rate or rule, or a forgotten holiday, makes an adjustment" {
  with_projects(() => {
    expect close_week("hoa", [lan(4, 8, 9)]) == "OK closed 6000 USD"
    statement = send("hoa", "STATEMENT")
    for (request, reply, total) in [
      ("CONTRACT web 2027-01\nrate lan 5000\nholiday-extra 10\n.", "OK adjusted 1", 5_000),
      ("CONTRACT web 2026-12\n.", "OK", 5_000),
      ("HOLIDAY acme 2027-01-04 yes", "OK", 5_000),
      ("HOLIDAY acme 2027-01-03 yes", "OK adjusted 1", 5_500),
      ("HOLIDAY 2027-01-04 yes", "OK adjusted 1", 15_500),
      ("RULES 2027-01-11\n{vietnam_text.replace("300", "400")}\n.", "OK", 15_500),
      ("RULES 2026-12-28\n{vietnam_text.replace("300", "350")}\n.", "OK adjusted 1", 18_000),
      ("HOLIDAY 2027-01-04 no", "OK adjusted 1", 5_500),
      ("HOLIDAY acme 2027-01-03 no", "OK adjusted 1", 5_000),
      (
        "CONTRACT web 2027-01\n.",
        "ERR no-terms the contract for 2027-01 has no rate for lan",
        5_000,
      ),
    ] {
      expect send("admin", request) == reply
      expect last_line(send("hoa", "ADJUSTMENTS")) == "OK {total} USD"
    }

    expect send("hoa", "STATEMENT") == statement
  })
}

test "a client's calendar and a project's client are fixed by the first close" {
  with_projects(() => {
    expect send("hoa", "CLOSE") == "OK closed 0 USD"
    for request in [acme.replace("USD", "EUR")[..], "PROJECT web sakura hoa"] {
      expect send("admin", request)
        == "ERR closed web has closed weeks, so its client, calendar and currency are fixed"
    }

    for request in [acme, "PROJECT web acme tuan", "CLIENT sakura UTC 00:00 1 EUR"] {
      expect send("admin", request) == "OK"
    }
  })
}

test "the first and the last week can be closed and repriced" {
  with_projects(() => {
    (monday, period, entry) = each(
      ("2000-01-03", "1999-12", "lan 2000-01-03T00:00 2000-01-03T01:00"),
      ("2099-12-28", "2099-12", "lan 2100-01-03T23:00 2100-01-04T00:00"),
    )
    expect send("admin", "CLIENT acme Pacific/Kiritimati 23:59 31 USD") == "OK"
    expect send("admin", "RULES {monday}\n{vietnam_text}\n.") == "OK"
    expect send("admin", "CONTRACT web {period}\nrate lan 6000\n.") == "OK"
    expect send("hoa", "OPEN web {monday}") == "OK open"
    expect close_week("hoa", [entry]).starts_with("OK closed")
    expect send("admin", "CONTRACT web {period}\nrate lan 5000\n.") == "OK adjusted 1"
    for date in ["2000-01-01", "2099-12-31"] { expect send("admin", "HOLIDAY {date} yes") == "OK" }
  })
}

// ## Reports

test "a week that spans two billing periods is on both invoices" {
  with_projects(() => {
    expect close_week("hoa", [lan(4, 8, 9)]) == "OK closed 6000 USD"
    expect send("hoa", "OPEN web 2027-02-01") == "OK open"
    expect close_week("hoa", ["lan 2027-02-01T10:00 2027-02-01T15:00"]) == "OK closed 30000 USD"
    for request in ["ADJUST", "CUT 1 2027-02-01T10:00 2027-02-01T10:30", "POST late"] {
      expect send("hoa", request).starts_with("OK")
    }

    expect send("hoa", "INVOICE web 2027-01") == """
      * statement 2027-01-04 amount=6000
      * statement 2027-02-01 amount=12000
      * adjustment 1 2027-02-01 amount=-3000
      OK 15000 USD
      """
    expect send("hoa", "INVOICE web 2027-02") == "* statement 2027-02-01 amount=18000\nOK 18000 USD"
    expect send("tuan", "INVOICE web 2027-02") == "ERR forbidden you don't lead web"
  })
}

test "a project's weeks are listed with their stages" {
  with_projects(() => {
    for request in ["CLOSE", "ADJUST", "OPEN web 2027-01-18", "CLOSE", "OPEN web 2027-01-11"] {
      expect send("hoa", request).starts_with("OK")
    }

    _ = submit("hoa", [lan(11, 8, 9)])
    expect send("hoa", "WEEKS web")
      == "* week 2027-01-04 adjusting\n* week 2027-01-11 open\n* week 2027-01-18 closed\nOK 3"
    expect send("tuan", "WEEKS app") == "OK 0"
  })
}

test "requests at the ends of their ranges are answered" {
  with_projects(() => {
    expect close_week("hoa", [lan(4, 8, 9)]) == "OK closed 6000 USD"
    for period in ["1999-01", "2100-12"] {
      expect send("admin", "CONTRACT web {period}\nday-cap 1000000:00\n.") == "OK"
      expect send("hoa", "INVOICE web {period}") == "OK 0 USD"
    }

    expect send("hoa", "ADJUST") == "OK adjusting"
    expect send("hoa", "SPLIT 1 2100-12-31T23:59").starts_with("ERR outside")
    expect send("hoa", "ADJUSTMENT 9223372036854775807").starts_with("ERR missing")
    expect send("hoa", "DROP 9223372036854775808").starts_with("ERR syntax")
    expect send("hoa", "CUT 1 2000-01-01T00:00 2100-12-31T23:59") == "OK"
    expect send("hoa", "OPEN web 2000-01-03") == "OK open"
    expect send("hoa", "CLOSE") == "ERR no-terms there are no overtime rules for 2000-01-03"
  })
}

// ## Numbered invoices

fn send_all(connection: Str, requests: [Str]) {
  for request in requests {
    expect last_line(send(connection, request)).starts_with("OK")
  }
}

// The session in README.md, which leaves Hoa with the week of 1 February open.
fn with_readme_session(scenario: fn()) {
  with_server(() => {
    send_all("admin", [
      "RULES 2027-01-04\n{vietnam_text}\n.",
      acme,
      "PROJECT web acme hoa",
      "CONTRACT web 2027-01\nrate lan 3000\nperiod-cap 160:00\n.",
    ])
    expect send("hoa", "OPEN web 2027-02-01") == "OK open"
    expect submit("hoa", [
      "lan 2027-02-01T08:00 2027-02-01T12:00 login page",
      "lan 2027-02-01T11:30 2027-02-01T12:00 stand-up",
      "lan 2027-02-01T14:00 2027-02-01T20:00 release",
    ]) == "OK entries 1 to 3"
    send_all("hoa", [
      "CUT 1 2027-02-01T11:30 2027-02-01T12:00",
      "BREAK lan 2027-02-01T12:00 2027-02-01T14:00",
      "CLOSE",
      "ADJUST",
      "CUT 3 2027-02-01T19:00 2027-02-01T20:00",
      "POST Lan left at seven",
    ])
    scenario()
  })
}

const first_invoice: Str = """
  * statement 2027-02-01 amount=12000
  * charge lan regular period=2027-01 minutes=240 rate=3000 percent=100 amount=12000
  OK invoice 1 12000 USD
  """

const second_invoice: Str = """
  * statement 2027-02-01 amount=21000
  * adjustment 1 2027-02-01 amount=-4500
  * adjustment 2 2027-02-01 amount=-4500
  * charge lan regular period=2027-01 minutes=-60 rate=3000 percent=100 amount=-3000
  * charge lan regular period=2027-02 minutes=300 rate=3000 percent=100 amount=15000
  OK invoice 2 12000 USD
  """

fn the_admin_bills_january_once() {
  expect send("hoa", "BILL web 2027-01") == "ERR forbidden only the admin issues invoices"
  expect send("admin", "BILL web 2027-01") == first_invoice
  expect send("admin", "BILL web 2027-01") == "ERR empty there's nothing to bill"
}

// The morning of 1 March is still February in New York.
fn february_waits_for_its_weeks() {
  expect send("admin", "BILL web 2027-02")
    == "ERR unresolved UNBILLED lists 4 to close or post first"
  expect send("hoa", "UNBILLED web 2027-02") == """
    * waiting 2027-02-08 open
    * waiting 2027-02-15 open
    * waiting 2027-02-22 open
    * waiting 2027-03-01 open
    * statement 2027-02-01 amount=21000
    * adjustment 1 2027-02-01 amount=-4500
    * charge lan overtime period=2027-02 minutes=60 rate=3000 percent=150 amount=4500
    * charge lan regular period=2027-02 minutes=240 rate=3000 percent=100 amount=12000
    OK 16500 USD
    """
}

fn a_late_correction_goes_on_februarys_invoice() {
  for monday in ["2027-02-08", "2027-02-15", "2027-02-22", "2027-03-01"] {
    send_all("hoa", ["OPEN web {monday}", "CLOSE"])
  }

  send_all("hoa", ["OPEN web 2027-02-01", "ADJUST", "CUT 1 2027-02-01T08:00 2027-02-01T09:00"])
  expect send("admin", "BILL web 2027-02").starts_with("ERR unresolved")
  expect send("admin", "UNBILLED web 2027-02")
    .starts_with("* waiting 2027-02-01 adjusting\n* statement")
  send_all("hoa", ["POST Lan came at nine"])
  expect send("admin", "BILL web 2027-02") == second_invoice
  expect send("admin", "REPRINT web 1") == first_invoice
  expect last_line(send("admin", "INVOICE web 2027-01")) == "OK 9000 USD"
}

fn a_lower_rate_gives_a_credit() {
  expect send("admin", "CONTRACT web 2027-02\nrate lan 2400\n.") == "OK adjusted 1"
  expect send("admin", "BILL web 2027-02") == """
    * adjustment 3 2027-02-01 amount=-3000
    * charge lan regular period=2027-02 minutes=300 rate=2400 percent=100 amount=12000
    * charge lan regular period=2027-02 minutes=-300 rate=3000 percent=100 amount=-15000
    OK invoice 3 -3000 USD
    """
}

fn a_void_invoices_lines_are_billed_again() {
  expect send("hoa", "VOID web 2 wrong address") == "ERR forbidden only the admin voids invoices"
  expect send("admin", "VOID web 2 ") == "ERR syntax expected VOID project number reason"
  expect send("admin", "VOID web 2 wrong\taddress").starts_with("ERR syntax")
  expect send("admin", "VOID shop 2 slip") == "ERR missing there's no project shop"
  expect send("admin", "VOID web 2 wrong address") == "OK void 2"
  expect send("admin", "VOID web 2 again") == "ERR closed invoice 2 is already void"
  expect send("admin", "VOID web 9 slip") == "ERR missing there's no invoice 9"
  expect send("admin", "REPRINT web 2") == "{second_invoice} void"
  expect undated("admin", "BILLS web") == """
    * invoice 1 period=2027-01 amount=12000 by=admin
    * invoice 2 period=2027-02 amount=12000 by=admin void by=admin wrong address
    * invoice 3 period=2027-02 amount=-3000 by=admin
    OK billed=9000 unbilled=12000 USD
    """
  expect last_line(send("admin", "BILL web 2027-01")) == "OK invoice 4 -3000 USD"
  expect send("admin", "BILL web 2027-02") == """
    * statement 2027-02-01 amount=21000
    * adjustment 1 2027-02-01 amount=-4500
    * adjustment 2 2027-02-01 amount=-1500
    * charge lan regular period=2027-02 minutes=300 rate=3000 percent=100 amount=15000
    OK invoice 5 15000 USD
    """
  expect last_line(send("admin", "BILLS web")) == "OK billed=21000 unbilled=0 USD"
}

fn a_knock_on_adjustment_names_no_other_project() {
  send_all("admin", [
    "PROJECT app acme tuan",
    "CONTRACT app 2027-01\nrate lan 4000\nrate tu 1000\n.",
  ])
  send_all("tuan", ["OPEN app 2027-02-01"])
  expect close_week("tuan", ["lan 2027-02-01T07:00 2027-02-01T09:00"]) == "OK closed 8000 USD"
  for request in ["BILLS web", "UNBILLED web 2027-02", "REPRINT web 1", "REPRINT web 9"] {
    expect send("tuan", request) == "ERR forbidden you don't lead web"
  }

  expect send("hoa", "UNBILLED web 2027-02") == """
    * adjustment 4 2027-02-01 amount=2400
    * charge lan overtime period=2027-02 minutes=120 rate=2400 percent=150 amount=7200
    * charge lan regular period=2027-02 minutes=-120 rate=2400 percent=100 amount=-4800
    OK 2400 USD
    """
}

fn a_charge_isnt_rounded_again() {
  send_all("tuan", ["OPEN app 2027-01-25"])
  minutes = [25, 26, 27].map(day => "tu 2027-01-{day}T09:00 2027-01-{day}T09:01")
  expect close_week("tuan", minutes) == "OK closed 51 USD"
  expect send("admin", "BILL app 2027-01") == """
    * statement 2027-01-25 amount=51
    * statement 2027-02-01 amount=8000
    * charge lan regular period=2027-01 minutes=120 rate=4000 percent=100 amount=8000
    * charge tu regular period=2027-01 minutes=3 rate=1000 percent=100 amount=51
    OK invoice 1 8051 USD
    """
}

fn reprints(connection: Str) -> List<Text> {
  ["web 1", "web 2", "web 3", "web 4", "web 5", "app 1"].map(
    each => send(connection, "REPRINT {each}")
  )
}

fn the_numbers_go_on_after_a_power_loss() {
  before = reprints("admin")
  power_loss()
  start([])
  connections = ["one", "other"]
  for connection in connections { sign_in(connection, "admin") }

  expect reprints("one") == before
  expect last_line(send("one", "BILLS web")) == "OK billed=21000 unbilled=2400 USD"
  replies = simulate(only: [], () => {
    tasks.map(connections, connection => last_line(send(connection, "BILL web 2027-02")))
  })

  expect replies.sorted() == ["ERR empty there's nothing to bill", "OK invoice 6 2400 USD"]
}

test "two months are billed, and late corrections are carried forward" {
  with_readme_session(() => {
    the_admin_bills_january_once()
    february_waits_for_its_weeks()
    a_late_correction_goes_on_februarys_invoice()
    a_lower_rate_gives_a_credit()
    a_void_invoices_lines_are_billed_again()
    a_knock_on_adjustment_names_no_other_project()
    a_charge_isnt_rounded_again()
    the_numbers_go_on_after_a_power_loss()
  })
}

// Closes the weeks after that of 4 January which hold up either client's period of 2027-01.
fn close_rest_of_january(project: Str) {
  for monday in week.mondays(date("2027-01-11"), date("2027-02-15")) {
    send_all("admin", ["OPEN {project} {monday}", "CLOSE"])
  }
}

test "free lines and lines that cancel out are billed, but a posting with no lines isn't" {
  with_projects(() => {
    expect send("admin", "BILL shop 2027-01") == "ERR missing there's no project shop"
    expect send("admin", "BILL web 2027-01").starts_with("ERR empty")
    close_rest_of_january("web")
    expect send("admin", "BILL web 2027-01").starts_with("ERR empty")

    expect close_week("hoa", [lan(4, 8, 9)]) == "OK closed 6000 USD"
    send_all("hoa", ["ADJUST", "POST nothing", "ADJUST", "DROP 1", "POST ill"])
    expect send("admin", "BILL web 2027-01") == """
      * statement 2027-01-04 amount=6000
      * adjustment 2 2027-01-04 amount=-6000
      OK invoice 1 0 USD
      """

    send_all("admin", ["CONTRACT web 2027-01\nrate lan 6000\nday-cap 0:00\n."])
    send_all("hoa", ["ADJUST", "SUBMIT\n{lan(4, 8, 9)}\n.", "POST well"])
    expect send("admin", "BILL web 2027-01") == """
      * adjustment 3 2027-01-04 amount=0
      * charge lan regular,over-cap period=2027-01 minutes=60 rate=6000 percent=100 amount=0
      OK invoice 2 0 USD
      """
    for number in [0, 3, Int.max_value()] {
      expect send("hoa", "REPRINT web {number}") == "ERR missing there's no invoice {number}"
    }
  })
}

test "a charge with no minutes is kept if rounding leaves it an amount, and rates sort as numbers" {
  with_projects(() => {
    send_all("admin", ["CONTRACT web 2027-01\nrate lan 1000\n."])
    close_rest_of_january("web")
    expect close_week("hoa", ["lan 2027-01-04T09:00 2027-01-04T09:02"]) == "OK closed 33 USD"
    send_all("admin", ["BILL web 2027-01"])
    send_all("hoa", [
      "ADJUST",
      "CUT 1 2027-01-04T09:01 2027-01-04T09:02",
      "SUBMIT\nlan 2027-01-05T09:00 2027-01-05T09:01\n.",
      "POST wrong day",
    ])
    expect send("admin", "BILL web 2027-01") == """
      * adjustment 1 2027-01-04 amount=1
      * charge lan regular period=2027-01 minutes=0 rate=1000 percent=100 amount=1
      OK invoice 2 1 USD
      """

    send_all("admin", ["CONTRACT web 2027-01\nrate lan 900\n."])
    expect send("admin", "BILL web 2027-01") == """
      * adjustment 2 2027-01-04 amount=-4
      * charge lan regular period=2027-01 minutes=2 rate=900 percent=100 amount=30
      * charge lan regular period=2027-01 minutes=-2 rate=1000 percent=100 amount=-34
      OK invoice 3 -4 USD
      """
  })
}

// Web's first invoice has an hour of Lan's, and a second hour is still unbilled.
fn with_one_invoice(scenario: fn()) {
  with_projects(() => {
    expect close_week("hoa", [lan(4, 8, 9)]) == "OK closed 6000 USD"
    close_rest_of_january("web")
    expect last_line(send("admin", "BILL web 2027-01")) == "OK invoice 1 6000 USD"
    send_all("hoa", ["ADJUST", "SUBMIT\n{lan(5, 8, 9)}\n.", "POST forgotten"])
    scenario()
  })
}

test "whatever fails, an invoice is issued or voided whole, and no number is lost" {
  with_one_invoice(() => {
    (request, done) = each(
      ("BILL web 2027-01", "OK billed=12000 unbilled=0 USD"),
      ("VOID web 1 slip", "OK billed=0 unbilled=12000 USD"),
    )
    first = send("admin", "REPRINT web 1")
    reply = simulate(() => send("admin", request))

    // A save that wasn't confirmed may still be under way.
    is_confirmed = last_line(reply).starts_with("OK")
    if not is_confirmed { wait(10s, jumps: 10) }
    sign_in("later", "admin")
    totals = last_line(send("later", "BILLS web"))
    expect totals == done or (not is_confirmed and totals == "OK billed=6000 unbilled=6000 USD")

    is_void = totals.starts_with("OK billed=0")
    _ = send("later", "BILL web 2027-01")
    expect send("later", "REPRINT web 1") == first + if is_void { " void" } else { "" }
    expect last_line(send("later", "REPRINT web 2"))
      == "OK invoice 2 {if is_void { 12_000 } else { 6_000 }} USD"
    expect send("later", "REPRINT web 3").starts_with("ERR missing")
  })
}

test "BILLs, VOIDs and a change of rate at the same time bill each line once" {
  with_one_invoice(() => {
    (bill, void) = ("BILL web 2027-01", "VOID web 1 slip")
    requests = [bill, void, bill, "CONTRACT web 2027-01\nrate lan 5000\n.", void, bill]
    for index in 0..requests.size { sign_in("admin{index}", "admin") }

    replies = simulate(only: [], () => {
      tasks.map_index(requests.size, index => send("admin{index}", requests[index]))
    })

    expect replies.count(reply => reply == "OK void 1") == 1

    issued = (replies + [send("admin", bill)]).filter(reply => reply.contains("OK invoice"))
    for number in 2..issued.size + 2 { expect issued.has(send("admin", "REPRINT web {number}")) }

    expect last_line(send("admin", "BILLS web")) == "OK billed=10000 unbilled=0 USD"
  })
}

test "weeks hold up a period only from the earliest that WEEKS lists, which may be a draft" {
  with_projects(() => {
    expect send("hoa", "UNBILLED web 2027-01") == "OK 0 USD"
    send_all("hoa", ["OPEN web 2027-01-25", "CLOSE", "OPEN web 2027-01-11"])
    expect send("hoa", "UNBILLED web 2027-01") == "* waiting 2027-02-01 open\nOK 0 USD"

    expect submit("hoa", [lan(11, 8, 9)]) == "OK entries 1 to 1"
    expect send("hoa", "UNBILLED web 2027-01") == """
      * waiting 2027-01-11 open
      * waiting 2027-01-18 open
      * waiting 2027-02-01 open
      OK 0 USD
      """
    for period in ["1999-01", "2026-12", "2100-12"] {
      expect send("hoa", "UNBILLED web {period}") == "OK 0 USD"
    }
  })
}

test "charges are sorted by person and then by kind, as text, and free ones are shown" {
  with_projects(() => {
    send_all("admin", [
      "RULES 2027-01-04\n{vietnam_text.replace("regular 100", "regular 90")}\n.",
      "CONTRACT web 2027-01\nrate lan 600\nrate minh 60\nholiday-extra 10\nperiod-cap 6:00\n.",
      "HOLIDAY acme 2027-01-04 yes",
      "HOLIDAY 2027-01-07 yes",
    ])
    hours = [(4, 14), (5, 14), (6, 22), (7, 14), (8, 14), (10, 14)].map(
      ((day, hour)) => lan(day, hour, hour + 1)
    )
    expect close_week("hoa", hours + [lan(4, 8, 9).replace("lan", "minh")]) == "OK closed 4314 USD"
    expect send("hoa", "UNBILLED web 2027-01").ends_with("""
      * statement 2027-01-04 amount=4314
      * charge lan holiday period=2027-01 minutes=60 rate=600 percent=300 amount=1800
      * charge lan regular period=2027-01 minutes=120 rate=600 percent=90 amount=1080
      * charge lan regular,client-holiday period=2027-01 minutes=60 rate=600 percent=100 amount=600
      * charge lan regular,night period=2027-01 minutes=60 rate=600 percent=130 amount=780
      * charge lan rest-day,over-cap period=2027-01 minutes=60 rate=600 percent=200 amount=0
      * charge minh regular period=2027-01 minutes=60 rate=60 percent=90 amount=54
      OK 4314 USD
      """)
  })
}

// ## References

const unbilled_january: Str = """
  * statement 2027-02-01 amount=12000
  * charge lan regular period=2027-01 minutes=240 rate=3000 percent=100 amount=12000
  OK 12000 USD
  """

const reference_row: Str = "* reference PO-4471 / Hợp đồng 12"

fn a_refused_reference_isnt_set() {
  for project in ["web", "nope"] {
    expect send("hoa", "REFERENCE {project} PO-4471")
      == "ERR forbidden only the admin sets references"
  }

  expect send("admin", "REFERENCE nope PO-4471") == "ERR missing there's no project nope"
  expect send("admin", "REFERENCE web") == "ERR syntax expected REFERENCE project text|none"
  expect send("admin", "REFERENCE web PO\t4471")
    == "ERR syntax expected text without control characters"
  expect send("admin", "UNBILLED web 2027-01") == unbilled_january
}

fn a_reference_is_set_and_removed() {
  expect send("admin", "REFERENCE web PO-4417") == "OK"
  expect send("admin", "UNBILLED web 2027-01") == "* reference PO-4417\n{unbilled_january}"
  expect send("admin", "REFERENCE web none") == "OK"
  expect send("admin", "UNBILLED web 2027-01") == unbilled_january
  expect send("admin", "REFERENCE web none") == "OK"
}

fn a_reference_is_replaced_and_adjusts_nothing() {
  adjustments = send("hoa", "ADJUSTMENTS")
  expect send("admin", "REFERENCE web PO-4417") == "OK"
  expect send("admin", "REFERENCE web PO-4471 / Hợp đồng 12") == "OK"
  expect send("hoa", "ADJUSTMENTS") == adjustments
  expect send("hoa", "UNBILLED web 2027-02") == """
    * waiting 2027-02-08 open
    * waiting 2027-02-15 open
    * waiting 2027-02-22 open
    * waiting 2027-03-01 open
    {reference_row}
    * statement 2027-02-01 amount=33000
    * adjustment 1 2027-02-01 amount=-4500
    * charge lan regular period=2027-01 minutes=240 rate=3000 percent=100 amount=12000
    * charge lan overtime period=2027-02 minutes=60 rate=3000 percent=150 amount=4500
    * charge lan regular period=2027-02 minutes=240 rate=3000 percent=100 amount=12000
    OK 28500 USD
    """
}

fn the_invoice_quotes_the_reference() {
  expect send("admin", "BILL web 2027-01") == "{reference_row}\n{first_invoice}"
  expect send("hoa", "REPRINT web 1") == "{reference_row}\n{first_invoice}"
}

fn a_reference_alone_isnt_billed() {
  expect send("admin", "BILL web 2027-01") == "ERR empty there's nothing to bill"
  expect undated("admin", "BILLS web") == """
    * invoice 1 period=2027-01 amount=12000 by=admin
    OK billed=12000 unbilled=16500 USD
    """
  expect send("admin", "UNBILLED web 2027-01") == "{reference_row}\nOK 0 USD"
}

fn each_project_has_its_own_reference() {
  expect send("admin", "PROJECT app acme hoa") == "OK"
  expect send("admin", "UNBILLED app 2027-01") == "OK 0 USD"
  expect send("admin", "REFERENCE app PO-9000") == "OK"
  expect send("admin", "UNBILLED app 2027-01") == "* reference PO-9000\nOK 0 USD"
  expect send("admin", "UNBILLED web 2027-01") == "{reference_row}\nOK 0 USD"
}

fn a_reference_outlives_its_lead_and_a_power_loss() {
  expect send("admin", "PROJECT web acme tuan") == "OK"
  power_loss()
  start([])
  sign_in("new lead", "tuan")
  expect send("new lead", "UNBILLED web 2027-01") == "{reference_row}\nOK 0 USD"
  expect send("new lead", "REPRINT web 1") == "{reference_row}\n{first_invoice}"

  sign_in("old lead", "hoa")
  for request in ["UNBILLED web 2027-01", "REPRINT web 1"] {
    expect send("old lead", request) == "ERR forbidden you don't lead web"
  }
}

test "a project's reference is set, checked and quoted" {
  with_readme_session(() => {
    a_refused_reference_isnt_set()
    a_reference_is_set_and_removed()
    a_reference_is_replaced_and_adjusts_nothing()
    the_invoice_quotes_the_reference()
    a_reference_alone_isnt_billed()
    each_project_has_its_own_reference()
    a_reference_outlives_its_lead_and_a_power_loss()
  })
}

test "an invoice keeps the reference that it was issued with, or its lack of one" {
  with_readme_session(() => {
    (first, row) = each(("none", ""), ("PO-1", "* reference PO-1\n"))
    (second, next_row) = each(("none", ""), ("PO-2", "* reference PO-2\n"))
    send_all("admin", ["REFERENCE web {first}", "BILL web 2027-01", "REFERENCE web {second}"])
    expect send("hoa", "REPRINT web 1") == "{row}{first_invoice}"

    expect send("admin", "VOID web 1 wrong order number") == "OK void 1"
    expect send("admin", "BILL web 2027-01")
      == next_row + first_invoice.replace("invoice 1", "invoice 2")
    expect send("hoa", "REPRINT web 1") == "{row}{first_invoice} void"
  })
}

test "a reference is the rest of the line, and only the admin's `none` removes it" {
  with_projects(() => {
    for text in ["None", "NONE", "none yet", "web  web", "."] {
      expect send("admin", "reference  web  {text} \r") == "OK"
      expect send("hoa", "REFERENCE web none").starts_with("ERR forbidden")
      expect send("admin", "REFERENCE web  \r").starts_with("ERR syntax")
      expect send("hoa", "UNBILLED web 2027-01") == "* reference {text}\nOK 0 USD"
    }

    expect send("admin", "REFERENCE nope none") == "ERR missing there's no project nope"
    expect send("admin", "REFERENCE web  none \r") == "OK"
    expect send("hoa", "UNBILLED web 2027-01") == "OK 0 USD"
  })
}

test "a new contract leaves a project's reference as it is, and a new client removes it" {
  with_projects(() => {
    send_all("admin", ["REFERENCE web PO-1", "CONTRACT web 2026-12\nrate lan 1\n."])
    expect send("hoa", "UNBILLED web 2027-01") == "* reference PO-1\nOK 0 USD"
    send_all("admin", ["PROJECT web sakura hoa"])
    expect send("hoa", "UNBILLED web 2027-01") == "OK 0 JPY"
  })
}

test "whatever fails, a reference that was confirmed is on the next invoice, and on no earlier one" {
  with_one_invoice(() => {
    (text, changed) =
      each(("PO-2", "* reference PO-2"), ("none", "* adjustment 1 2027-01-04 amount=6000"))
    first = send("admin", "REPRINT web 1")
    expect send("admin", "REFERENCE web PO-1") == "OK"
    is_confirmed = simulate(() => send("admin", "REFERENCE web {text}")) == "OK"

    // A save that wasn't confirmed may still be under way.
    if not is_confirmed { wait(10s, jumps: 10) }
    sign_in("later", "admin")
    (heading, _) = send("later", "BILL web 2027-01").cut('\n')
    expect heading == changed or (not is_confirmed and heading == "* reference PO-1")
    expect send("later", "REPRINT web 1") == first
  })
}

test "an invoice that's issued while its reference changes is reprinted as it was sent" {
  with_one_invoice(() => {
    expect send("admin", "REFERENCE web PO-1") == "OK"
    requests = ["REFERENCE web PO-2", "BILL web 2027-01", "REFERENCE web PO-3"]
    for index in 0..requests.size { sign_in("admin{index}", "admin") }

    replies = simulate(only: [], () => {
      tasks.map_index(requests.size, index => send("admin{index}", requests[index]))
    })

    expect replies[0] == "OK" and replies[2] == "OK"
    expect replies[1].starts_with("* reference PO-")
    expect send("hoa", "REPRINT web 2") == replies[1]
    expect send("hoa", "UNBILLED web 2027-01") is "* reference PO-2\nOK 0 USD"
      | "* reference PO-3\nOK 0 USD"
  })
}

// ## A project that's given another client

// Tuan has four hours in a draft of app's. It and app2 have acme's rates and order numbers.
fn with_app_for_acme(scenario: fn()) {
  with_server(() => {
    send_all("admin", [
      "RULES 2000-01-03\n{vietnam_text}\n.",
      acme,
      "CLIENT jp Asia/Tokyo 00:00 1 JPY",
      "PROJECT app acme tuan",
      "CONTRACT app 2027-01\nrate lan 3000\n.",
      "CONTRACT app 2027-02\nrate lan 3200\n.",
      "REFERENCE app ACME-PO-1",
      "PROJECT app2 acme hoa",
      "CONTRACT app2 2027-01\nrate lan 2000\n.",
      "REFERENCE app2 ACME-PO-2",
    ])
    send_all("tuan", ["OPEN app 2027-01-25", "SUBMIT\n{lan(25, 8, 12)}\n."])
    send_all("hoa", ["OPEN app2 2027-01-18", "SUBMIT\n{lan(18, 8, 12)}\n."])
    scenario()
  })
}

fn the_same_client_or_a_refusal_clears_nothing() {
  expect send("admin", "PROJECT app acme hoa") == "OK"
  expect send("admin", "PROJECT app acme tuan") == "OK"
  expect send("admin", "PROJECT app nope tuan") == "ERR missing there's no client nope"
  expect last_line(send("tuan", "PREVIEW")) == "OK 12000 USD"
  expect send("tuan", "UNBILLED app 2027-01").ends_with("* reference ACME-PO-1\nOK 0 USD")
}

fn another_client_clears_the_terms_and_leaves_the_draft() {
  expect send("admin", "PROJECT app jp tuan") == "OK cleared"
  scenarios.kill()
  start([])
  for user in users {
    scenarios.close(user)
    sign_in(user, user)
  }

  expect send("tuan", "OPEN app 2027-01-25") == "OK open"
  expect send("tuan", "ENTRIES") == "* entry 1 {lan(25, 8, 12)}\nOK 1"
  expect send("tuan", "CLOSE").starts_with("ERR no-terms")
  expect send("tuan", "UNBILLED app 2027-01") == "* waiting 2027-01-25 open\nOK 0 JPY"
}

fn going_back_brings_nothing_back() {
  expect send("admin", "PROJECT app acme tuan") == "OK"
  expect send("tuan", "CLOSE").starts_with("ERR no-terms")
  expect send("admin", "PROJECT app jp tuan") == "OK"
}

fn the_new_client_is_billed_on_its_own_terms() {
  expect send("admin", "CONTRACT app 2027-01\nrate lan 4500\n.") == "OK"
  expect send("tuan", "CLOSE") == "OK closed 18000 JPY"
  expect send("admin", "BILL app 2027-01") == """
    * statement 2027-01-25 amount=18000
    * charge lan regular period=2027-01 minutes=240 rate=4500 percent=100 amount=18000
    OK invoice 1 18000 JPY
    """

  expect send("admin", "REFERENCE app JP-7") == "OK"
  expect send("admin", "PROJECT app acme tuan").starts_with("ERR closed")
  expect send("admin", "UNBILLED app 2027-01") == "* reference JP-7\nOK 0 JPY"
  send_all("tuan", ["OPEN app 2027-02-08", "SUBMIT\nlan 2027-02-08T08:00 2027-02-08T09:00\n."])
  expect last_line(send("tuan", "PREVIEW")) == "OK 4500 JPY"
}

fn the_old_clients_other_project_keeps_its_terms() {
  expect last_line(send("hoa", "OPEN app2 2027-01-18\nPREVIEW")) == "OK 8000 USD"
  expect send("hoa", "UNBILLED app2 2027-01").ends_with("* reference ACME-PO-2\nOK 0 USD")
}

test "a client isn't invoiced at another client's rates, or with their order number" {
  with_app_for_acme(() => {
    the_same_client_or_a_refusal_clears_nothing()
    another_client_clears_the_terms_and_leaves_the_draft()
    going_back_brings_nothing_back()
    the_new_client_is_billed_on_its_own_terms()
    the_old_clients_other_project_keeps_its_terms()
  })
}

test "a reference or a contract of any period is cleared, even if it's all that there is" {
  with_projects(() => {
    expect send("admin", "PROJECT shop acme hoa") == "OK"
    send_all("admin", [
      each("REFERENCE shop PO-1", "CONTRACT shop 1999-01\n.", "CONTRACT shop 2100-12\n."),
    ])
    expect send("hoa", "PROJECT shop sakura hoa").starts_with("ERR forbidden")
    expect send("admin", "PROJECT shop sakura hoa") == "OK cleared"
    expect send("admin", "PROJECT shop acme hoa") == "OK"
  })
}

test "mending a client's currency clears nothing" {
  with_app_for_acme(() => {
    expect send("admin", acme.replace("USD", "EUR")) == "OK"
    expect last_line(send("tuan", "PREVIEW")) == "OK 12000 EUR"
    expect send("tuan", "UNBILLED app 2027-01").ends_with("* reference ACME-PO-1\nOK 0 EUR")
  })
}

test "whatever fails, a project's client and its terms change together" {
  with_app_for_acme(() => {
    is_confirmed = simulate(() => send("admin", "PROJECT app jp tuan")) == "OK cleared"

    // A save that wasn't confirmed may still be under way.
    if not is_confirmed { wait(10s, jumps: 10) }
    sign_in("later", "tuan")
    preview = last_line(send("later", "OPEN app 2027-01-25\nPREVIEW"))
    unbilled = send("later", "UNBILLED app 2026-12")
    if is_confirmed or unbilled.ends_with("JPY") {
      expect preview.starts_with("ERR no-terms") and unbilled == "OK 0 JPY"
    } else {
      expect preview == "OK 12000 USD" and unbilled == "* reference ACME-PO-1\nOK 0 USD"
    }
  })
}

test "of a CLOSE and a change of client at the same time, one is refused" {
  with_app_for_acme(() => {
    (closed, moved) = simulate(only: [], () => {
      tasks.all(() => send("tuan", "CLOSE"), () => send("admin", "PROJECT app jp tuan"))
    })

    expect (closed == "OK closed 12000 USD" and moved.starts_with("ERR closed"))
      or (closed.starts_with("ERR no-terms") and moved == "OK cleared")
  })
}

// ## Requests that are sent together

// Each save takes a second. Every request that saves adds a row to some table, so they can be
// counted.
test "each reply comes as its request is done, and a hang-up stops the rest" (seed: u64) {
  var rng = random.new(seed)
  requests = List.filled_by(12, i => one_of(edit rng, [
    "HOLIDAY 2027-03-{10 + i} yes",
    "CONTRACT web {2030 + i}-01\nrate lan 1\n.",
    "WEEKS web\nDROP 99\n\nPROJECT p{i} acme hoa",
    "OPEN web {week.days_after(date("2027-01-11"), 7 * i)}\nCLOSE",
  ]))
  with_projects(() => {
    before = rows_added()
    set_disk_fault(:slow(1s))
    saves = 1 + rng.below(8)
    heard = scenarios.write_bytes_until(
      "admin",
      "{requests.join("\n")}\n",
      1s * saves + 500ms,
      _ => false,
    )
    answered = heard.bytes().utf8_lossy().lines().count(line => line is "OK" | "OK closed 0 USD")
    expect answered >= saves

    // One request is under way. This network only refuses the reply after that one's.
    scenarios.close("admin")
    wait(20s, jumps: 20)
    expect answered <= rows_added() - before <= answered + 2
  })
}

fn rows_added() -> Int {
  scenarios.stored_rows()
    .count(row => row.table is "firm_holidays" | "contracts" | "projects" | "closed_sheets")
}

// ## Who may see and change what

// A well-formed request about a project, with the week of 4 January. A new verb has to be added
// here, and is then tried by the tests below.
fn sample_request(verb: Verb, project: Str) -> Text {
  match verb {
    :client => "CLIENT new UTC 00:00 1 EUR"
    :rules => "RULES 2027-01-04\n{vietnam_text.replace("100", "101")}\n."
    :holiday => "HOLIDAY 2027-01-04 yes"
    :project => "PROJECT {project} acme hoa"
    :contract => "CONTRACT {project} 2026-12\nrate lan 1\n."
    :open => "OPEN {project} 2027-01-04"
    :submit => "SUBMIT\n{lan(4, 15, 17)}\n."
    :drop => "DROP 1"
    :split => "SPLIT 1 2027-01-04T08:30"
    :cut => "CUT 1 2027-01-04T08:10 2027-01-04T08:20"
    :break => "BREAK {lan(4, 0, 48)}"
    :post => "POST corrected"
    :adjustment => "ADJUSTMENT 1"
    :weeks => "WEEKS {project}"
    :invoice => "INVOICE {project} 2027-01"
    :reference => "REFERENCE {project} PO-1"
    :unbilled => "UNBILLED {project} 2027-01"
    :bill => "BILL {project} 2027-01"
    :reprint => "REPRINT {project} 1"
    :void => "VOID {project} 1 wrong address"
    :bills => "BILLS {project}"
    :discard | :entries | :issues | :preview | :close | :statement | :adjust | :adjustments
      | :quit => verb.name
  }
}

fn all_about_web() -> List<Text> {
  [
    Verb.open,
    :entries,
    :preview,
    :statement,
    :adjustments,
    :weeks,
    :invoice,
    :unbilled,
    :bills,
  ].map(verb => { send("admin", sample_request(verb, "web")) })
}

test "at every stage, a former lead is refused every request, and changes nothing" {
  with_projects(() => {
    for verb in [Verb.submit, :close, :adjust, :post].first_items(each(1..=4)) {
      expect send("hoa", sample_request(verb, "web")).starts_with("OK")
    }

    expect send("admin", "PROJECT web acme tuan") == "OK"
    before = all_about_web()

    // OPEN comes last, since its refusal makes the connection forget the week.
    for verb in Verb.all.filter(each => each is not :open | :quit) + [Verb.open] {
      expect send("hoa", sample_request(verb, "web")) == match verb {
        :client | :rules | :holiday | :project | :contract =>
          "ERR forbidden only the admin sets the terms"
        :reference => "ERR forbidden only the admin sets references"
        :bill => "ERR forbidden only the admin issues invoices"
        :void => "ERR forbidden only the admin voids invoices"
        else => "ERR forbidden you don't lead web"
      }
    }

    expect all_about_web() == before
    expect send("tuan", "OPEN web 2027-01-04") == before[0]
  })
}

fn some_hours(edit rng: Rng) -> Text {
  from_hour = one_of(edit rng, [0, 4, 8, 10, 14, 19])
  lan(4 + rng.below(3), from_hour, from_hour + 1 + rng.below(6))
}

// Tuan replaces his week's closed work. Hoa may learn Lan's hours in it, and nothing that's drawn
// from `secrets`: the notes, the reason, and the hours of Thu, who never works for Hoa.
fn bill_app(lans_hours: Str, edit secrets: Rng) {
  for request in ["DISCARD", "ADJUST"] { _ = send("tuan", request) }

  for line in send("tuan", "ENTRIES").lines() {
    if line.words().list()[..] is ["*", "entry", id, ..] {
      expect send("tuan", "DROP {id}") == "OK"
    }
  }

  thus_hours = some_hours(edit secrets).replace("lan", "thu")
  entries = ["{lans_hours} note {secrets.below(1_000)}", thus_hours]
  expect submit("tuan", entries.first_items(1 + secrets.below(2))).starts_with("OK")
  for request in ["CLOSE", "POST reason {secrets.below(1_000)}"] { _ = send("tuan", request) }
}

fn change_secrets_of_app(edit secrets: Rng) {
  contract = """
    CONTRACT app 2026-12
    rate lan {secrets.below(9_000)}
    rate thu {secrets.below(9_000)}
    day-cap {secrets.below(9)}:00
    period-cap {secrets.below(9)}:00
    holiday-extra {secrets.below(90)}
    .
    """
  holiday = "HOLIDAY sakura 2027-01-04 {one_of(edit secrets, ["yes", "no"])}"
  reference = "REFERENCE app {one_of(edit secrets, ["none", "PO-1", "PO-2"])}"
  for request in [contract, holiday, reference] { expect send("admin", request).starts_with("OK") }

  for _ in 0..secrets.below(3) {
    _ = send("admin", "BILL app 2027-01\nVOID app {secrets.below(4)} slip {secrets.below(1_000)}")
  }

  _ = send("tuan", one_of(edit secrets, ["ADJUST", "DISCARD"]))
  _ = submit("tuan", ["{some_hours(edit secrets)} draft {secrets.below(1_000)}"])
}

// All of Hoa's requests and their replies, in a history that's drawn from `seed`.
fn seen_by_hoa(seed: u64, seed_of_secrets: u64) -> List<Text> {
  var rng = random.new(seed), secrets = random.new(seed_of_secrets), seen = List<Text>()
  with_projects(() => {
    (client, reply) = one_of(edit rng, [("acme", "OK cleared"), ("sakura", "OK")])
    expect send("admin", "PROJECT app {client} tuan") == reply
    expect send("admin", "RULES 2027-01-04\n{vietnam_text.replace("48:00", "2:00")}\n.") == "OK"
    expect send("admin", "CONTRACT web 2026-12\nrate lan 6000\nperiod-cap 6:00\n.") == "OK"
    for project in ["web", "app"] { close_rest_of_january(project) }

    for _ in 0..4 {
      change_secrets_of_app(edit secrets)
      if rng.below(4) > 0 { bill_app(some_hours(edit rng), edit secrets) }
      change_secrets_of_app(edit secrets)
      _ = send("admin", "BILL web 2027-01\nVOID web {rng.below(4)} slip")

      var requests =
        Verb.all.filter(verb => verb is not :quit).map(verb => sample_request(verb, "web"))
      for verb in [
        Verb.weeks,
        :invoice,
        :reference,
        :unbilled,
        :bill,
        :reprint,
        :void,
        :bills,
        :project,
        :contract,
      ] {
        requests.push(sample_request(verb, "app"))
      }

      requests.push("OPEN app 2027-01-04\nENTRIES\nOPEN web 2027-01-04")
      requests.push(
        "DISCARD\nADJUST\nSUBMIT\n{some_hours(edit rng)}\n.\nISSUES\nPREVIEW\nCLOSE\nPOST more"
      )
      rng.shuffle(edit requests)
      for request in requests { seen.push("{request}: {undated("hoa", request)}") }
    }
  })

  seen
}

test "another project's rates, amounts, notes, drafts, invoices and reference change no reply" (
  seed: u64,
) {
  set_time_limit(120s)
  (one_way, another) = (seen_by_hoa(seed, seed +% 1), seen_by_hoa(seed, seed +% 2))
  for index, reply in one_way { expect reply == another[index] }
}
