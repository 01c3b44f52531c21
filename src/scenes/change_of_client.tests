// A project that's given another client.
import tasks
import server/scenarios
import /src/main { start_again, with_server }
import /src/samples { vietnam_text }
import ./requests { lan, last_line, send, send_all, sign_in_after_faults }
import ./setups { acme, with_projects }

with scenarios

// Tuan's app and Hoa's app2 have acme's rates and order numbers, and four hours each in a draft.
fn with_app_for_acme(scenario: fn()) {
  with_server(() => {
    send_all("admin", [
      "RULES 2000-01-03\n{vietnam_text}\n.",
      acme,
      "CLIENT jp Asia/Tokyo 00:00 1 JPY",
      "PROJECT app acme tuan",
      "CONTRACT app 2027-01\nrate lan 3000\n.",
      "CONTRACT app 2027-02\nrate lan 3200\n.",
      "REFERENCE app ACME-PO-1",
      "PROJECT app2 acme hoa",
      "CONTRACT app2 2027-01\nrate lan 2000\n.",
      "REFERENCE app2 ACME-PO-2",
    ])
    send_all("tuan", ["OPEN app 2027-01-25", "SUBMIT\n{lan(25, 8, 12)}\n."])
    send_all("hoa", ["OPEN app2 2027-01-18", "SUBMIT\n{lan(18, 8, 12)}\n."])
    scenario()
  })
}

test "naming the same client, or one that doesn't exist, clears nothing" {
  with_app_for_acme(() => {
    expect send("admin", "PROJECT app acme hoa") == "OK"
    expect send("admin", "PROJECT app acme tuan") == "OK"
    expect send("admin", "PROJECT app nope tuan") == "ERR missing there's no client nope"
    expect last_line(send("tuan", "PREVIEW")) == "OK 12000 USD"
    expect send("tuan", "UNBILLED app 2027-01").ends_with("* reference ACME-PO-1\nOK 0 USD")
  })
}

test "another client clears the terms for good, and leaves the draft" {
  with_app_for_acme(() => {
    expect send("admin", "PROJECT app jp tuan") == "OK cleared"
    scenarios.kill()
    start_again()
    expect send("tuan", "OPEN app 2027-01-25") == "OK open"
    expect send("tuan", "ENTRIES") == "* entry 1 {lan(25, 8, 12)}\nOK 1"
    expect send("tuan", "CLOSE").starts_with("ERR no-terms")
    expect send("tuan", "UNBILLED app 2027-01") == "* waiting 2027-01-25 open\nOK 0 JPY"
  })
}

test "going back to the first client brings no terms back" {
  with_app_for_acme(() => {
    expect send("admin", "PROJECT app jp tuan") == "OK cleared"
    expect send("admin", "PROJECT app acme tuan") == "OK"
    expect send("tuan", "CLOSE").starts_with("ERR no-terms")
    expect send("admin", "PROJECT app jp tuan") == "OK"
  })
}

test "a client isn't invoiced at another client's rates, or with their order number" {
  with_app_for_acme(() => {
    expect send("admin", "PROJECT app jp tuan") == "OK cleared"
    expect send("admin", "CONTRACT app 2027-01\nrate lan 4500\n.") == "OK"
    expect send("tuan", "CLOSE") == "OK closed 18000 JPY"
    expect send("admin", "BILL app 2027-01") == """
      * statement 2027-01-25 amount=18000
      * charge lan regular period=2027-01 minutes=240 rate=4500 percent=100 amount=18000
      OK invoice 1 18000 JPY
      """

    expect send("admin", "REFERENCE app JP-7") == "OK"
    expect send("admin", "PROJECT app acme tuan").starts_with("ERR closed")
    expect send("admin", "UNBILLED app 2027-01") == "* reference JP-7\nOK 0 JPY"
    send_all("tuan", ["OPEN app 2027-02-08", "SUBMIT\nlan 2027-02-08T08:00 2027-02-08T09:00\n."])
    expect last_line(send("tuan", "PREVIEW")) == "OK 4500 JPY"
  })
}

test "the first client's other project keeps its terms" {
  with_app_for_acme(() => {
    expect send("admin", "PROJECT app jp tuan") == "OK cleared"
    expect last_line(send("hoa", "PREVIEW")) == "OK 8000 USD"
    expect send("hoa", "UNBILLED app2 2027-01").ends_with("* reference ACME-PO-2\nOK 0 USD")
  })
}

test "a reference or a contract of any period is cleared, even if it's all that there is" {
  with_projects(() => {
    expect send("admin", "PROJECT shop acme hoa") == "OK"
    send_all("admin", [
      each("REFERENCE shop PO-1", "CONTRACT shop 1999-01\n.", "CONTRACT shop 2100-12\n."),
    ])
    expect send("hoa", "PROJECT shop sakura hoa").starts_with("ERR forbidden")
    expect send("admin", "PROJECT shop sakura hoa") == "OK cleared"
    expect send("admin", "PROJECT shop acme hoa") == "OK"
  })
}

test "mending a client's currency clears nothing" {
  with_app_for_acme(() => {
    expect send("admin", acme.replace("USD", "EUR")) == "OK"
    expect last_line(send("tuan", "PREVIEW")) == "OK 12000 EUR"
    expect send("tuan", "UNBILLED app 2027-01").ends_with("* reference ACME-PO-1\nOK 0 EUR")
  })
}

test "whatever fails, a project's client and its terms change together" {
  with_app_for_acme(() => {
    is_confirmed = simulate(() => send("admin", "PROJECT app jp tuan")) == "OK cleared"

    sign_in_after_faults("tuan", is_confirmed)
    preview = last_line(send("later", "OPEN app 2027-01-25\nPREVIEW"))
    unbilled = send("later", "UNBILLED app 2026-12")
    if is_confirmed or unbilled.ends_with("JPY") {
      expect preview.starts_with("ERR no-terms") and unbilled == "OK 0 JPY"
    } else {
      expect preview == "OK 12000 USD" and unbilled == "* reference ACME-PO-1\nOK 0 USD"
    }
  })
}

test "of a CLOSE and a change of client at the same time, one is refused" {
  with_app_for_acme(() => {
    (closed, moved) = simulate(only: [], () => {
      tasks.all(() => send("tuan", "CLOSE"), () => send("admin", "PROJECT app jp tuan"))
    })

    expect (closed == "OK closed 12000 USD" and moved.starts_with("ERR closed"))
      or (closed.starts_with("ERR no-terms") and moved == "OK cleared")
  })
}
