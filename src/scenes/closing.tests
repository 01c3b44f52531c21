// Closing and correcting weeks.
import tasks
import server/scenarios { set_disk_fault }
import ./requests {
  close_week, lan, last_line, send, send_all, sign_in_after_faults, submit, undated,
}
import ./setups { with_one_project, with_projects }

with scenarios

// ## Statements

test "closing freezes the statement that the preview showed" {
  with_projects(() => {
    expect send("hoa", "STATEMENT") == "ERR not-closed the week isn't closed"
    expect submit("hoa", [lan(4, 8, 12), lan(4, 13, 19)]) == "OK entries 1 to 2"
    preview = send("hoa", "PREVIEW")
    expect preview == """
      * line lan 2027-01-04 regular client-day=2027-01-03 period=2027-01 minutes=240 rate=6000 percent=100 amount=24000
      * line lan 2027-01-04 regular client-day=2027-01-04 period=2027-01 minutes=240 rate=6000 percent=100 amount=24000
      * line lan 2027-01-04 overtime client-day=2027-01-04 period=2027-01 minutes=120 rate=6000 percent=150 amount=18000
      OK 66000 USD
      """
    expect send("hoa", "CLOSE") == "OK closed 66000 USD"

    statement = send("hoa", "STATEMENT")
    expect statement.starts_with("* statement web 2027-01-04 client=acme by=hoa at=")
    expect statement.cut('\n').1 == some(preview[..])
    for request in ["CLOSE", "DROP 1", "SUBMIT\n{lan(5, 8, 9)}\n."] {
      expect send("hoa", request).starts_with("ERR closed")
    }

    expect send("hoa", "OPEN web 2027-01-04") == "OK closed"
    expect last_line(send("hoa", "ENTRIES")) == "OK 2"
    expect send("hoa", "STATEMENT") == statement
  })
}

test "a week with an issue, or with no rate, isn't closed and books nothing" {
  with_projects(() => {
    (entry, refusal) = each(
      (lan(4, 8, 9), "ERR unresolved ISSUES lists 1 to resolve"),
      (lan(4, 15, 16), "ERR unresolved ISSUES lists 1 to resolve"),
      (
        lan(4, 8, 9).replace("lan", "thu"),
        "ERR no-terms the contract for 2027-01 has no rate for thu",
      ),
    )
    _ = submit("hoa", [lan(4, 8, 9), entry])
    expect send("hoa", "CLOSE") == refusal
    _ = submit("tuan", [lan(4, 8, 9)])
    expect send("tuan", "CLOSE") == "OK closed 6000 JPY"
  })
}

test "a CLOSE that's sent with a refused SUBMIT freezes the week without its entries" {
  with_one_project(() => {
    expect send("hoa", "SUBMIT\nlan 2027-01-25T20:00 2027-01-25T24:00\n.\nCLOSE") == """
      ERR syntax line 1: expected a time of day such as 06:00
      OK closed 0 USD
      """
    send_all("hoa", ["ADJUST", "SUBMIT\nlan 2027-01-25T20:00 2027-01-26T00:00\n."])
    expect send("hoa", "POST late") == "OK adjustment 1 13800 USD"
  })
}

test "when two leads close the same hour at once, only one gets it" {
  with_projects(() => {
    leads = ["hoa", "tuan"]
    for lead in leads { expect submit(lead, [lan(4, 8, 9)]) == "OK entries 1 to 1" }

    replies = simulate(only: [], () => tasks.map(leads, lead => send(lead, "CLOSE")))
    expect replies.count(reply => reply.starts_with("OK closed 6000")) == 1
    expect replies.has("ERR unresolved ISSUES lists 1 to resolve")
  })
}

test "a project's weeks are listed with their stages" {
  with_projects(() => {
    send_all("hoa", ["CLOSE", "ADJUST", "OPEN web 2027-01-18", "CLOSE", "OPEN web 2027-01-11"])
    _ = submit("hoa", [lan(11, 8, 9)])
    expect send("hoa", "WEEKS web")
      == "* week 2027-01-04 adjusting\n* week 2027-01-11 open\n* week 2027-01-18 closed\nOK 3"
    expect send("tuan", "WEEKS app") == "OK 0"
  })
}

// ## Adjustments

test "a correction makes separate difference lines, and leaves the statement alone" {
  with_projects(() => {
    expect close_week("hoa", [lan(4, 12, 21)]) == "OK closed 57000 USD"
    statement = send("hoa", "STATEMENT")

    expect send("hoa", "ADJUST") == "OK adjusting"
    expect send("hoa", "CUT 1 2027-01-04T19:30 2027-01-04T21:00") == "OK"
    expect send("hoa", "OPEN web 2027-01-04") == "OK adjusting"
    expect send("hoa", "ADJUST") == "OK adjusting"
    expect last_line(send("hoa", "PREVIEW")) == "OK -12000 USD"
    expect send("hoa", "POST Lan left early") == "OK adjustment 1 -12000 USD"

    expect undated("hoa", "ADJUSTMENT 1") == """
      * adjustment 1 web 2027-01-04 client=acme by=hoa Lan left early
      * line lan 2027-01-04 regular client-day=2027-01-04 period=2027-01 minutes=-30 rate=6000 percent=100 amount=-3000
      * line lan 2027-01-04 overtime client-day=2027-01-04 period=2027-01 minutes=-60 rate=6000 percent=150 amount=-9000
      OK -12000 USD
      """
    expect undated("hoa", "ADJUSTMENTS") == """
      * statement amount=57000 by=hoa
      * adjustment 1 amount=-12000 by=hoa Lan left early
      OK 45000 USD
      """
    expect send("hoa", "STATEMENT") == statement
  })
}

test "each command is refused at the wrong stage" {
  with_projects(() => {
    for request in ["ADJUST", "ADJUSTMENTS"] {
      expect send("hoa", request) == "ERR not-closed the week isn't closed"
    }

    expect send("hoa", "POST early") == "ERR not-adjusting ADJUST the week first"
    expect send("hoa", "CLOSE") == "OK closed 0 USD"
    expect send("hoa", "POST early") == "ERR not-adjusting ADJUST the week first"
    expect send("hoa", "ADJUST") == "OK adjusting"
    expect send("hoa", "CLOSE") == "ERR closed the week is already closed"
    expect send("hoa", "POST") == "ERR syntax expected POST reason"
    for number in 0..=1 {
      expect send("hoa", "ADJUSTMENT {number}") == "ERR missing there's no adjustment {number}"
    }
  })
}

test "an hour is free for another project only once its removal is posted" {
  with_projects(() => {
    expect close_week("hoa", [lan(4, 8, 9)]) == "OK closed 6000 USD"
    send_all("hoa", ["ADJUST", "DROP 1"])
    expect close_week("tuan", [lan(4, 8, 9)]).starts_with("ERR unresolved")
    expect send("tuan", "ISSUES") == "* overlap {lan(4, 8, 9)} entry 1 project web\nOK 1"
    expect send("hoa", "DISCARD") == "OK closed"
    send_all("hoa", ["ADJUST", "DROP 1"])
    expect send("hoa", "POST wrong project") == "OK adjustment 1 -6000 USD"
    expect send("tuan", "CLOSE") == "OK closed 6000 JPY"

    expect send("hoa", "ADJUST") == "OK adjusting"
    expect submit("hoa", [lan(4, 8, 9)]) == "OK entries 2 to 2"
    expect send("hoa", "POST ours after all").starts_with("ERR unresolved")
  })
}

test "splitting an entry changes no line, even where each piece would round down" {
  with_projects(() => {
    expect send("admin", "CONTRACT web 2026-12\nrate lan 20\n.") == "OK"
    expect close_week("hoa", ["lan 2027-01-04T08:00 2027-01-04T08:03"]) == "OK closed 1 USD"
    expect send("hoa", "ADJUST") == "OK adjusting"
    expect send("hoa", "SPLIT 1 2027-01-04T08:01") == "OK entry 2"
    expect send("hoa", "SPLIT 2 2027-01-04T08:02") == "OK entry 3"
    expect send("hoa", "PREVIEW") == "OK 0 USD"
  })
}

test "an adjustment that's posted twice at once is posted once" {
  with_projects(() => {
    expect close_week("hoa", [lan(4, 8, 9)]) == "OK closed 6000 USD"
    for request in ["OPEN web 2027-01-04", "ADJUST", "DROP 1"] { _ = send("admin", request) }

    replies = simulate(only: [], () => tasks.map(["hoa", "admin"], user => send(user, "POST ill")))
    expect replies.sorted()
      == ["ERR not-adjusting ADJUST the week first", "OK adjustment 1 -6000 USD"]
  })
}

// ## Weeks that depend on each other

test "closing another project's morning makes an afternoon that's already closed overtime" {
  with_projects(() => {
    expect close_week("hoa", [lan(4, 14, 18)]) == "OK closed 24000 USD"
    expect close_week("tuan", [lan(4, 7, 13)]) == "OK closed 36000 JPY"
    expect undated("hoa", "ADJUSTMENTS") == """
      * statement amount=24000 by=hoa
      * adjustment 1 amount=6000 by=tuan follows from app 2027-01-04
      OK 30000 USD
      """

    send_all("tuan", ["ADJUST", "DROP 1", "POST ill"])
    expect last_line(send("hoa", "ADJUSTMENTS")) == "OK 24000 USD"
  })
}

test "however often another project is corrected, a lead can still correct their own week" {
  set_time_limit(120s)
  with_projects(() => {
    expect close_week("hoa", [lan(4, 14, 18)]) == "OK closed 24000 USD"
    expect close_week("tuan", [lan(4, 7, 13)]) == "OK closed 36000 JPY"
    for id in 1..=500 {
      expect last_line(send("tuan", "ADJUST\nDROP {id}\nPOST ill")).starts_with("OK adjustment")
      expect last_line(send("tuan", "ADJUST\nSUBMIT\n{lan(4, 7, 13)}\n.\nPOST well"))
        == "OK adjustment {2 * id} 36000 JPY"
    }

    expect last_line(send("tuan", "ADJUST\nPOST again")).starts_with("ERR full")

    expect last_line(send("hoa", "ADJUST\nDROP 1\nPOST ill")) == "OK adjustment 1002 -30000 USD"
  })
}

// In New York, August 2027 begins on a Sunday, so it reaches into six of the firm's weeks.
test "a cap is shared by weeks that are five apart, whichever is closed first" {
  with_projects(() => {
    expect send("admin", "CONTRACT web 2027-08\nrate lan 6000\nperiod-cap 1:30\n.") == "OK"
    expect send("hoa", "OPEN web 2027-08-30") == "OK open"
    expect close_week("hoa", ["lan 2027-08-31T08:00 2027-08-31T09:00"]) == "OK closed 6000 USD"
    expect send("hoa", "OPEN web 2027-07-26") == "OK open"
    expect close_week("hoa", ["lan 2027-08-01T15:00 2027-08-01T16:00"]) == "OK closed 12000 USD"

    expect send("hoa", "OPEN web 2027-08-30") == "OK closed"
    expect last_line(send("hoa", "ADJUSTMENTS")) == "OK 3000 USD"
  })
}

// `close` sends Tuan's CLOSE under some faults, and returns the reply.
fn check_saved_together(close: fn() -> Text) {
  with_projects(() => {
    expect close_week("hoa", [lan(4, 14, 18)]) == "OK closed 24000 USD"
    expect submit("tuan", [lan(4, 7, 13)]) == "OK entries 1 to 1"
    is_confirmed = close().starts_with("OK")

    sign_in_after_faults("admin", is_confirmed)
    stage = send("later", "OPEN app 2027-01-04")
    expect send("later", "OPEN web 2027-01-04") == "OK closed"
    total = last_line(send("later", "ADJUSTMENTS"))
    if is_confirmed { expect stage == "OK closed" }
    expect (stage, total) is ("OK closed", "OK 30000 USD") | ("OK open", "OK 24000 USD")
  })
}

// This runs many times, with a crash, a power loss or a bad disk at each write in turn.
test "whatever fails, a close and the adjustment that follows from it are saved together" {
  check_saved_together(() => simulate(() => send("tuan", "CLOSE")))
}

test "they're saved together when the connection is reset during a slow flush" {
  check_saved_together(() => {
    set_disk_fault(:slow(700ms))
    reply = simulate(
      replay: "random_fault(step, 1), random_fault(step, 7), order(3658945824), dice(646301)",
      () => send("tuan", "CLOSE"),
    )
    expect reply == ""
    reply
  })
}
