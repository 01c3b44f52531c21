// The definitions and lemmas that only the proofs inside pricing.stet use.
part of pricing

spec fn Terms.start_of(self, at: Int) -> Int {
  if 0 <= at < @days.size { @days[at].day.span.start } else { week_span(@week).end }
}

spec fn Terms.has_day(self, billing: BillingDay) -> Bool {
  week_span(@week).start <= billing.day.span.start
    and every minute in billing.day.span.start..billing.day.span.end {
      @days.first_where(each => each.day.span.start <= minute < each.day.span.end) is some(found)
        and identical(found, billing)
    }
}

proof fn days_are_in_order(terms: Terms) {
  require terms.are_valid()
  claim every billing in terms.days { terms.has_day(billing) }
  claim terms.start_of(0) == week_span(terms.week).start
  claim every at, billing in terms.days { terms.start_of(at + 1) == billing.day.span.end }
  claim every i in 0..terms.days.size {
    every j in 0..i { terms.days[j].day.date < terms.days[i].day.date }
  }

  prove every i in 1..terms.days.size {
    terms.days[i - 1].day.span.end == terms.days[i].day.span.start
  }

  prove every i in 0..terms.days.size {
    every j in 0..i { terms.days[j].day.span.end <= terms.days[i].day.span.start }
  }
}

spec fn Terms.are_bands_of(self, worker: Worker, bands: [Band]) -> Bool {
  worker.is_valid()
    and every band in bands { @rules.is_right(band, @week, @firm_holidays, worker.overall) }
}

spec fn count_like(counts: Map<Label, Int>, label: Label) -> Int {
  (counts.get(label) else 0) + (counts.get(Label { ..label, is_over_cap: true }) else 0)
}

spec fn are_counts_of(counts: Map<Label, Int>, person: Name, day: ClientDay) -> Bool {
  every label, minutes in counts {
    minutes > 0
      and label.person == person
      and label.billed_on == day.date
      and label.period == day.period
  }
}

proof fn one_label_throughout(
  terms: Terms,
  worker: Worker,
  only: Label,
  from: Int,
  start: Int,
  end: Int,
) {
  require from <= start <= end
  require every minute in start..end {
    if worker.on_project.has(minute) { terms.label_of(worker, minute) == some(only) }
  }

  claim every label: Label {
    terms.minutes_for(worker, label, from, end)
      == terms.minutes_for(worker, label, from, start)
        + if label == only { worker.on_project.minutes_between(start, end) } else { 0 }
  }

  decreases end - start

  if start < end {
    one_label_throughout(terms, worker, only, from, start, end - 1)
    counts_each_minute_once(worker.on_project, end - 1, end)
  }
}

proof fn no_work_adds_nothing(terms: Terms, worker: Worker, from: Int, start: Int, end: Int) {
  require from <= start <= end, worker.on_project.minutes_between(start, end) <= 0
  claim every minute in start..end { not worker.on_project.has(minute) }
  claim every label: Label {
    terms.minutes_for(worker, label, from, end) == terms.minutes_for(worker, label, from, start)
  }

  decreases end - start

  if start < end {
    counts_each_minute_once(worker.on_project, start, end - 1)
    counts_each_minute_once(worker.on_project, end - 1, end)
    no_work_adds_nothing(terms, worker, from, start, end - 1)
  }
}

proof fn idle_day(lines: Lines, terms: Terms, worker: Worker, start: Int, end: Int) {
  require week_span(terms.week).start <= start <= end
  require has_work_until(lines, terms, worker, start),
    worker.on_project.minutes_between(start, end) <= 0
  claim has_work_until(lines, terms, worker, end)

  no_work_adds_nothing(terms, worker, week_span(terms.week).start, start, end)
}

spec fn charged(counts: Map<Label, Int>) -> Int {
  counts.entry_list().sum(each => if each.key.is_over_cap { 0 } else { each.value })
}

// The usage has grown by just what the lines have.
pub spec fn usage_follows(before: Usage, lines_before: Lines, after: Usage, lines: Lines) -> Bool {
  follows_periods = every period: Period {
    after.in_period(period) - before.in_period(period)
      == lines.charged_in(period) - lines_before.charged_in(period)
  }

  follows_periods and every person: Name, date: time.Date {
    after.on_day(person, date) - before.on_day(person, date)
      == lines.charged_on(person, date) - lines_before.charged_on(person, date)
  }
}

spec fn grew_by(before: Usage, after: Usage, person: Name, day: ClientDay, minutes: Int) -> Bool {
  grew_only_in(before, after, day)
    and after.in_period(day.period) == before.in_period(day.period) + minutes
    and every name: Name {
      after.on_day(name, day.date)
        == before.on_day(name, day.date) + if name == person { minutes } else { 0 }
    }
}

spec fn grew_only_in(before: Usage, after: Usage, day: ClientDay) -> Bool {
  keeps_periods = every period: Period {
    period == day.period or after.in_period(period) == before.in_period(period)
  }

  keeps_periods and every person: Name, date: time.Date {
    date == day.date or after.on_day(person, date) == before.on_day(person, date)
  }
}

spec fn grew_within_caps(before: Usage, after: Usage, billing: BillingDay) -> Bool {
  contract = billing.contract else return true
  if not grew_within_day_cap(before, after, billing.day.date, contract.day_cap) { return false }
  cap = contract.period_cap else return true
  after.in_period(billing.day.period) <= max(cap, before.in_period(billing.day.period))
}

spec fn grew_within_day_cap(
  before: Usage,
  after: Usage,
  date: time.Date,
  day_cap: Allowance?,
) -> Bool {
  cap = day_cap else return true
  every person: Name {
    after.on_day(person, date) <= max(cap, before.on_day(person, date))
  }
}

spec fn has_line(lines: Lines, label: Label, minutes: Int) -> Bool {
  lines.charges.get(label) is some(charge)
    and charge.minutes == minutes
    and label.has_right_amount(charge)
}

spec fn are_added(counts: Map<Label, Int>, before: Lines, after: Lines) -> Bool {
  every label: Label {
    if counts.get(label) is some(minutes) {
      has_line(after, label, minutes)
    } else {
      after.charges.get(label) == before.charges.get(label)
    }
  }
}

// Adding one worker's counts takes their lines to the end of the day, and leaves the others' alone.
proof fn one_more_day(
  before: Lines,
  after: Lines,
  counts: Map<Label, Int>,
  terms: Terms,
  worker: Worker,
  billing: BillingDay,
) {
  require week_span(terms.week).start <= billing.day.span.start
  require are_added(counts, before, after),
    every label, _ in counts { not before.charges.has(label) }
  require are_counts_of(counts, worker.name, billing.day)
  require counts_work(counts, terms, worker, billing.day.span.start, billing.day.span.end)
  require has_work_until(before, terms, worker, billing.day.span.start)
  claim has_work_until(after, terms, worker, billing.day.span.end)
  claim every other: Worker, end: Int {
    if other.name != worker.name and has_work_until(before, terms, other, end) {
      has_work_until(after, terms, other, end)
    }
  }

  prove every label: Label {
    label.is_over_cap
      or after.minutes_like(label) == before.minutes_like(label) + count_like(counts, label)
  }
}

spec fn counts_work(
  counts: Map<Label, Int>,
  terms: Terms,
  worker: Worker,
  start: Int,
  end: Int,
) -> Bool {
  terms.has_labels(worker, start, end) and every label: Label {
    label.is_over_cap or count_like(counts, label) == terms.minutes_for(worker, label, start, end)
  }
}
