fn span(start: Minute, end: Minute) -> Span { Span { start, end } }

fn one_entry() -> Sheet {
  var sheet = Sheet {}
  _ = sheet.add("lan", span(10, 20), "design")
  sheet
}

fn Sheet.listed(self) -> List<Text> {
  @cards.values().flat_map(card => card.entries).map(entry => {
    "{entry.id} {entry.span.start}-{entry.span.end} {entry.note}"
  })
}

test "an entry is split at a time inside it" {
  var sheet = one_entry()
  expect sheet.split(1, each(9, 10, 20, 21)) fails Refusal { code: :outside, .. }
  expect sheet.split(1, 13) == 2
  expect sheet.listed() == ["1 10-13 design", "2 13-20 design"]
}

test "a cut leaves two pieces, one or none" {
  (unwanted, second_id, left) = each<(Span, Int?, Str)>(
    (span(12, 15), some(2), "1 10-12 design, 2 15-20 design"),
    (span(5, 15), none, "1 15-20 design"),
    (span(15, 20), none, "1 10-15 design"),
    (span(10, 25), none, ""),
  )
  var sheet = one_entry()
  expect sheet.cut(1, span(20, 30)) fails Refusal { code: :outside, .. }
  expect sheet.cut(1, unwanted) == second_id
  expect sheet.listed().join(", ") == left
}

test "a dropped entry's id isn't used again, and a person without entries has no breaks" {
  var sheet = one_entry()
  sheet.add_break("lan", span(20, 30))
  sheet.drop(1)
  expect sheet.size() == 0
  expect sheet.drop(1) fails Refusal { code: :missing, .. }
  expect sheet.add_break("lan", span(20, 30)) fails Refusal { code: :missing, .. }
  expect sheet.add("lan", span(10, 20), "") == 2
}
