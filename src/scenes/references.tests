// The reference that a project's invoices quote.
import server/scenarios { power_loss }
import /src/main { start_again }
import ./requests { race_as_admin, send, send_all, sign_in_after_faults, undated }
import ./setups { first_invoice, with_one_invoice, with_projects, with_readme_session }

with scenarios

const unbilled_january: Str = """
  * statement 2027-02-01 amount=12000
  * charge lan regular period=2027-01 minutes=240 rate=3000 percent=100 amount=12000
  OK 12000 USD
  """

const reference: Str = "PO-4471 / Hợp đồng 12"

test "a refused reference isn't set" {
  with_readme_session(() => {
    for project in ["web", "nope"] {
      expect send("hoa", "REFERENCE {project} PO-4471")
        == "ERR forbidden only the admin sets references"
    }

    expect send("admin", "REFERENCE nope PO-4471") == "ERR missing there's no project nope"
    expect send("admin", "REFERENCE web") == "ERR syntax expected REFERENCE project text|none"
    expect send("admin", "REFERENCE web PO\t4471")
      == "ERR syntax expected text without control characters"
    expect send("admin", "UNBILLED web 2027-01") == unbilled_january
  })
}

test "a reference is set and removed" {
  with_readme_session(() => {
    expect send("admin", "REFERENCE web PO-4417") == "OK"
    expect send("admin", "UNBILLED web 2027-01") == "* reference PO-4417\n{unbilled_january}"
    expect send("admin", "REFERENCE web none") == "OK"
    expect send("admin", "UNBILLED web 2027-01") == unbilled_january
    expect send("admin", "REFERENCE web none") == "OK"
  })
}

test "a reference is replaced, and adjusts nothing" {
  with_readme_session(() => {
    adjustments = send("hoa", "ADJUSTMENTS")
    expect send("admin", "REFERENCE web PO-4417") == "OK"
    expect send("admin", "REFERENCE web {reference}") == "OK"
    expect send("hoa", "ADJUSTMENTS") == adjustments
    expect send("hoa", "UNBILLED web 2027-02") == """
      * waiting 2027-02-08 open
      * waiting 2027-02-15 open
      * waiting 2027-02-22 open
      * waiting 2027-03-01 open
      * reference {reference}
      * statement 2027-02-01 amount=33000
      * adjustment 1 2027-02-01 amount=-4500
      * charge lan regular period=2027-01 minutes=240 rate=3000 percent=100 amount=12000
      * charge lan overtime period=2027-02 minutes=60 rate=3000 percent=150 amount=4500
      * charge lan regular period=2027-02 minutes=240 rate=3000 percent=100 amount=12000
      OK 28500 USD
      """
  })
}

test "an invoice quotes the reference" {
  with_readme_session(() => {
    send_all("admin", ["REFERENCE web {reference}"])
    expect send("admin", "BILL web 2027-01") == "* reference {reference}\n{first_invoice}"
    expect send("hoa", "REPRINT web 1") == "* reference {reference}\n{first_invoice}"
  })
}

test "a reference alone makes no invoice, and BILLS doesn't show it" {
  with_readme_session(() => {
    send_all("admin", ["REFERENCE web {reference}", "BILL web 2027-01"])
    expect send("admin", "BILL web 2027-01") == "ERR empty there's nothing to bill"
    expect undated("admin", "BILLS web") == """
      * invoice 1 period=2027-01 amount=12000 by=admin
      OK billed=12000 unbilled=16500 USD
      """
    expect send("admin", "UNBILLED web 2027-01") == "* reference {reference}\nOK 0 USD"
  })
}

test "each project has its own reference" {
  with_readme_session(() => {
    send_all("admin", ["REFERENCE web {reference}", "BILL web 2027-01"])
    expect send("admin", "PROJECT app acme hoa") == "OK"
    expect send("admin", "UNBILLED app 2027-01") == "OK 0 USD"
    expect send("admin", "REFERENCE app PO-9000") == "OK"
    expect send("admin", "UNBILLED app 2027-01") == "* reference PO-9000\nOK 0 USD"
    expect send("admin", "UNBILLED web 2027-01") == "* reference {reference}\nOK 0 USD"
  })
}

test "a reference outlives its project's lead, and a power loss" {
  with_readme_session(() => {
    send_all("admin", ["REFERENCE web {reference}", "BILL web 2027-01"])
    expect send("admin", "PROJECT web acme tuan") == "OK"
    power_loss()
    start_again()
    expect send("tuan", "UNBILLED web 2027-01") == "* reference {reference}\nOK 0 USD"
    expect send("tuan", "REPRINT web 1") == "* reference {reference}\n{first_invoice}"
    for request in ["UNBILLED web 2027-01", "REPRINT web 1"] {
      expect send("hoa", request) == "ERR forbidden you don't lead web"
    }
  })
}

test "an invoice keeps the reference that it was issued with, or its lack of one" {
  with_readme_session(() => {
    (first, row) = each(("none", ""), ("PO-1", "* reference PO-1\n"))
    (second, next_row) = each(("none", ""), ("PO-2", "* reference PO-2\n"))
    send_all("admin", ["REFERENCE web {first}", "BILL web 2027-01", "REFERENCE web {second}"])
    expect send("hoa", "REPRINT web 1") == "{row}{first_invoice}"

    expect send("admin", "VOID web 1 wrong order number") == "OK void 1"
    expect send("admin", "BILL web 2027-01")
      == next_row + first_invoice.replace("invoice 1", "invoice 2")
    expect send("hoa", "REPRINT web 1") == "{row}{first_invoice} void"
  })
}

test "a reference is the rest of the line, and only the admin's `none` removes it" {
  with_projects(() => {
    for text in ["None", "NONE", "none yet", "web  web", "."] {
      expect send("admin", "reference  web  {text} \r") == "OK"
      expect send("hoa", "REFERENCE web none").starts_with("ERR forbidden")
      expect send("admin", "REFERENCE web  \r").starts_with("ERR syntax")
      expect send("hoa", "UNBILLED web 2027-01") == "* reference {text}\nOK 0 USD"
    }

    expect send("admin", "REFERENCE nope none") == "ERR missing there's no project nope"
    expect send("admin", "REFERENCE web  none \r") == "OK"
    expect send("hoa", "UNBILLED web 2027-01") == "OK 0 USD"
  })
}

test "a new contract leaves a project's reference as it is, and a new client removes it" {
  with_projects(() => {
    send_all("admin", ["REFERENCE web PO-1", "CONTRACT web 2026-12\nrate lan 1\n."])
    expect send("hoa", "UNBILLED web 2027-01") == "* reference PO-1\nOK 0 USD"
    send_all("admin", ["PROJECT web sakura hoa"])
    expect send("hoa", "UNBILLED web 2027-01") == "OK 0 JPY"
  })
}

test "whatever fails, a reference that was confirmed is on the next invoice, and on no earlier one" {
  with_one_invoice(() => {
    (text, changed) =
      each(("PO-2", "* reference PO-2"), ("none", "* adjustment 1 2027-01-04 amount=6000"))
    first = send("admin", "REPRINT web 1")
    expect send("admin", "REFERENCE web PO-1") == "OK"
    is_confirmed = simulate(() => send("admin", "REFERENCE web {text}")) == "OK"

    sign_in_after_faults("admin", is_confirmed)
    (heading, _) = send("later", "BILL web 2027-01").cut('\n')
    expect heading == changed or (not is_confirmed and heading == "* reference PO-1")
    expect send("later", "REPRINT web 1") == first
  })
}

test "an invoice that's issued while its reference changes is reprinted as it was sent" {
  with_one_invoice(() => {
    expect send("admin", "REFERENCE web PO-1") == "OK"
    requests = ["REFERENCE web PO-2", "BILL web 2027-01", "REFERENCE web PO-3"]
    replies = race_as_admin(requests)
    expect replies[0] == "OK" and replies[2] == "OK"
    expect replies[1].starts_with("* reference PO-")
    expect send("hoa", "REPRINT web 2") == replies[1]
    expect send("hoa", "UNBILLED web 2027-01") is "* reference PO-2\nOK 0 USD"
      | "* reference PO-3\nOK 0 USD"
  })
}
