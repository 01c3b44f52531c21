import ./calendar { Calendar }
import ./minutes { Span }
import ./samples { clock, date, january, vietnam }

// The client's days begin at noon in Vietnam, and its periods on Tuesday the 5th, a holiday.
fn terms(contract: Contract?) -> Terms {
  week: Week = date("2027-01-04")
  calendar = Calendar { zone: "America/New_York", day_starts: clock("00:00"), period_starts: 5 }
  days =
    calendar.days_in(week).map(day => BillingDay { day, is_holiday: day.date.day == 5, contract })
  Terms { week, rules: vietnam(), firm_holidays: [], days }
}

fn plain() -> Contract {
  Contract { rates: Map.of_pairs([("an", 1_000), ("lan", 2_000)]) }
}

fn worker(name: Name, here: List<Span>, elsewhere: List<Span> = []) -> Worker {
  Worker { name, on_project: MinuteSet.of(here), overall: MinuteSet.of(here + elsewhere) }
}

// Each line is the person, the client's day of the month, the minutes and the amount.
fn priced(contract: Contract, workers: [Worker], usage: Usage = Usage {}) -> List<Text> {
  price(terms(contract), workers, usage).charges.map((label, charge) => {
    "{label.person} {label.billed_on.day} {charge.minutes} {charge.amount}"
  })
}

test "the same hours are divided by the firm's overtime and by the client's days" {
  expect priced(plain(), [worker("an", [january(4, 8, 18)])])
    == ["an 3 240 4000", "an 4 240 4000", "an 4 120 3000"]
}

test "earlier work for another client makes this work overtime, and later work doesn't" {
  expect priced(plain(), [worker("an", [january(4, 14, 16)], [january(4, 7, 14)])])
    == ["an 4 60 1000", "an 4 60 1500"]
  expect priced(plain(), [worker("an", [january(4, 7, 9)], [january(4, 9, 19)])])
    == ["an 3 120 2000"]
}

test "the client's holiday begins when its day does" {
  expect priced(Contract { ..plain(), holiday_extra: 25 }, [worker("an", [january(5, 11, 13)])])
    == ["an 4 60 1000", "an 5 60 1250"]
}

test "a period's cap is shared as the hours were worked, and begins again with the next period" {
  workers = [worker("an", [january(5, 9, 13)]), worker("lan", [january(5, 8, 10)])]
  expect priced(Contract { ..plain(), period_cap: 121 }, workers)
    == ["an 4 31 517", "an 4 149 0", "lan 4 90 3000", "lan 4 30 0", "an 5 60 1000"]
}

test "a day's cap counts the part of that day which was in the week before" {
  var usage = Usage {}
  usage.by_day[("an", date("2027-01-03"))] = 100
  expect priced(Contract { ..plain(), day_cap: 120 }, [worker("an", [january(4, 11, 13)])], usage)
    == ["an 3 20 333", "an 3 40 0", "an 4 60 1000"]
}

test "work without a contract or a rate is refused" {
  workers = [worker("thu", [january(4, 8, 9)])]
  expect price(terms(none), workers, Usage {}) fails Refusal {
    explanation: "there's no contract for 2026-12",
    ..,
  }

  expect price(terms(plain()), workers, Usage {}) fails Refusal {
    explanation: "the contract for 2026-12 has no rate for thu",
    ..,
  }

  expect price(terms(none), [], Usage {}) == Lines {}
}
