import ./samples { january, vietnam, vietnam_text }

fn body(text: Str) -> Body { text.lines().map(line => copy line.bytes) }

fn rules_refusal(text: Str) -> Text {
  _ = overtime_rules(body(text)) catch refusal { return refusal.explanation }
  "accepted"
}

test "overtime rules are read in any order" {
  expect overtime_rules(body(vietnam_text)) == vietnam()
  expect overtime_rules(body(vietnam_text).reversed()) == vietnam()
}

test "no overtime rule may be left out or repeated" {
  lines = vietnam_text.lines()
  line = lines[each(0..9)]
  expect rules_refusal(lines.filter(other => other != line).join("\n"))
    == "expected a line for {line.cut(' ').0}"
  expect rules_refusal("{vietnam_text}\n\n{line}") == "line 11: that was already given"
}

test "a rule's values are checked" {
  hours = each("8", "8:60", "8:5", "-1:00", "1000001:00", "9223372036854775807:00")
  expect rules_refusal("normal-day {hours}") == "line 1: expected hours and minutes such as 8:00"
  expect rules_refusal("holiday 1001 0") == "line 1: expected a percentage up to 1000"
  expect rules_refusal("rest-days sunday") == "line 1: expected a weekday such as sun"
}

test "a contract has one rate for each person, and its caps are optional" {
  expect contract_terms(body("rate lan 2500\nperiod-cap 160:30\nrate minh 0"))
    == Contract { rates: Map.of_pairs([("lan", 2500), ("minh", 0)]), period_cap: 160 * 60 + 30 }
  expect contract_terms(body("rate lan 1\nrate lan 2")) fails Refusal { code: :syntax, .. }
  expect contract_terms(body("rate Lan 1")) fails Refusal { code: :syntax, .. }
  expect contract_terms(body("rate lan 1000000001")) fails Refusal { code: :syntax, .. }
}

test "an entry's note is the rest of its line" {
  found = submissions(body(" lan  2027-01-04T09:00\t2027-01-04T10:00  Sửa lỗi  đăng nhập "))
  expect found
    == [Submission { person: "lan", span: january(4, 9, 10), note: "Sửa lỗi  đăng nhập" }]
}

test "a malformed entry is refused" {
  line = each(
    "",
    "lan 2027-01-04T09:00",
    "lan 2027-01-04T09:00 2027-01-04T09:00",
    "lan 2027-01-04T10:00 2027-01-04T09:00",
    "lan 2027-02-30T09:00 2027-03-04T10:00",
    "lan 2027-01-04T09:00 9999-01-04T10:00",
    "lan 2027-01-04T09:00 2027-01-04T10:00:30",
    "lan 2027-01-04T09:00 2027-01-04T10:00 a\rOK",
  )
  expect submissions(body(line)) fails Refusal { code: :syntax, .. }
}
