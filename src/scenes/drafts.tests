// Editing a week's entries, and resolving its overlaps and gaps.
import server/scenarios { power_loss, write_bytes }
import /src/main { start_again }
import ./requests { close_week, lan, send, submit }
import ./setups { with_one_project, with_projects }

with scenarios

test "a lead submits entries and edits them, and the draft outlives a power failure" {
  with_projects(() => {
    expect submit("hoa", ["{lan(4, 8, 18)} login page", lan(5, 8, 9)]) == "OK entries 1 to 2"
    expect send("hoa", "CUT 1 2027-01-04T12:00 2027-01-04T14:00") == "OK entry 3"
    expect send("hoa", "SPLIT 1 2027-01-04T09:00") == "OK entry 4"
    expect send("hoa", "DROP 2") == "OK"
    expect send("hoa", "BREAK {lan(4, 12, 14)}") == "OK"

    power_loss()
    start_again()
    expect send("hoa", "OPEN web 2027-01-04") == "OK open"
    expect send("hoa", "ENTRIES") == """
      * entry 1 lan 2027-01-04T08:00 2027-01-04T09:00 login page
      * entry 4 lan 2027-01-04T09:00 2027-01-04T12:00 login page
      * entry 3 lan 2027-01-04T14:00 2027-01-04T18:00 login page
      * break lan 2027-01-04T12:00 2027-01-04T14:00
      OK 4
      """
    expect send("hoa", "DISCARD") == "OK open"
    expect send("hoa", "ENTRIES") == "OK 0"
  })
}

test "a lead resolves an overlap and a gap" {
  with_projects(() => {
    expect submit("hoa", [lan(4, 8, 11), lan(4, 10, 12), lan(4, 15, 17)]) == "OK entries 1 to 3"
    expect send("hoa", "ISSUES") == """
      * overlap lan 2027-01-04T10:00 2027-01-04T11:00 entry 2 entry 1
      * gap lan 2027-01-04T12:00 2027-01-04T15:00
      OK 2
      """
    expect send("hoa", "CUT 2 2027-01-04T10:00 2027-01-04T11:00") == "OK"
    expect send("hoa", "BREAK {lan(4, 12, 15)}") == "OK"
    expect send("hoa", "ISSUES") == "OK 0"
  })
}

test "a break that's confirmed twice is listed once, and work during it is charged" {
  with_one_project(() => {
    expect submit("hoa", [lan(25, 8, 10), lan(25, 14, 16)]) == "OK entries 1 to 2"
    for _ in 0..2 { expect send("hoa", "BREAK {lan(25, 10, 14)}") == "OK" }

    expect send("hoa", "ENTRIES") == """
      * entry 1 {lan(25, 8, 10)}
      * entry 2 {lan(25, 14, 16)}
      * break {lan(25, 10, 14)}
      OK 3
      """
    expect close_week("hoa", [lan(25, 11, 12)]) == "OK closed 15000 USD"
    for request in ["ISSUES", "PREVIEW"] {
      expect send("hoa", request) == "ERR closed the week is closed, so ADJUST it first"
    }
  })
}

test "a submission is taken whole or not at all" {
  with_projects(() => {
    expect submit("hoa", [lan(4, 8, 9), "lan"])
      == "ERR syntax line 2: expected person start end [note]"
    expect submit("hoa", [lan(4, 8, 9), lan(10, 23, 25)])
      == "ERR outside 2027-01-10T23:00 2027-01-11T01:00 isn't inside the week of 2027-01-04"
    _ = write_bytes("hoa", "SUBMIT\n{lan(4, 8, 9)}\n", 1s)
    scenarios.close("hoa")

    expect send("admin", "OPEN web 2027-01-04") == "OK open"
    expect send("admin", "ENTRIES") == "OK 0"
  })
}
