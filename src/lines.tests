import ./samples { label }

fn lines(minutes: [(Label, Size)]) -> Lines {
  Lines { charges: Map.of(minutes, ((each, count)) => (each, each.charge_for(count))) }
}

test "a line is rounded to the nearest unit, with a half going up" {
  expect [29, 30, 89, 90].map(count => label("lan", 1).charge_for(count).amount) == [0, 1, 1, 2]
}

test "a difference has only what was added, changed or removed" {
  posted = lines([(label("an"), 60), (label("lan"), 60), (label("minh"), 60)])
  corrected = lines([(label("an"), 60), (label("lan"), 45), (label("thu"), 5)])
  expect difference(posted, corrected).charges == Map.of_pairs([
    (label("lan"), Charge { minutes: -15, amount: -1_500 }),
    (label("minh"), Charge { minutes: -60, amount: -6_000 }),
    (label("thu"), Charge { minutes: 5, amount: 500 }),
  ])
}
