// The terms and lemmas that only the proofs inside pricing.stet use.
part of pricing

spec fn Terms.start_of(self, at: Int) -> Int {
  if 0 <= at < @days.size { @days[at].day.span.start } else { week_span(@week).end }
}

spec fn Terms.has_day(self, billing: BillingDay) -> Bool {
  week_span(@week).start <= billing.day.span.start
    and every minute in billing.day.span.start..billing.day.span.end {
      @days.first_where(each => each.day.span.start <= minute < each.day.span.end) is some(found)
        and identical(found, billing)
    }
}

proof fn days_are_in_order(terms: Terms) {
  require terms.are_valid()
  claim every billing in terms.days { terms.has_day(billing) }
  claim terms.start_of(0) == week_span(terms.week).start
  claim every at, billing in terms.days { terms.start_of(at + 1) == billing.day.span.end }
  claim every at in 1..terms.days.size { terms.days[at - 1].day.date < terms.days[at].day.date }

  prove every i in 1..terms.days.size {
    terms.days[i - 1].day.span.end == terms.days[i].day.span.start
  }

  prove every i in 0..terms.days.size {
    every j in 0..i { terms.days[j].day.span.end <= terms.days[i].day.span.start }
  }
}

spec fn Terms.are_bands_of(self, worker: Worker, bands: [Band]) -> Bool {
  worker.is_valid()
    and every band in bands { @rules.is_right(band, @week, @firm_holidays, worker.overall) }
}

spec fn count_like(counts: Map<Label, Int>, label: Label) -> Int {
  (counts.get(label) else 0) + (counts.get(Label { ..label, is_over_cap: true }) else 0)
}

spec fn are_counts_of(counts: Map<Label, Int>, person: Name, day: ClientDay) -> Bool {
  every label, minutes in counts {
    minutes > 0
      and label.person == person
      and label.billed_on == day.date
      and label.period == day.period
  }
}

proof fn one_label_throughout(
  terms: Terms,
  worker: Worker,
  only: Label,
  from: Int,
  start: Int,
  end: Int,
) {
  require from <= start <= end
  require every minute in start..end {
    if worker.on_project.has(minute) { terms.label_of(worker, minute) == some(only) }
  }

  claim every label: Label {
    terms.minutes_for(worker, label, from, end)
      == terms.minutes_for(worker, label, from, start)
        + if label == only { worker.on_project.minutes_between(start, end) } else { 0 }
  }

  decreases end - start

  if start < end {
    one_label_throughout(terms, worker, only, from, start, end - 1)
    counts_each_minute_once(worker.on_project, end - 1, end)
  }
}

proof fn no_work_adds_nothing(terms: Terms, worker: Worker, from: Int, start: Int, end: Int) {
  require from <= start <= end, worker.on_project.minutes_between(start, end) <= 0
  claim every minute in start..end { not worker.on_project.has(minute) }
  claim every label: Label {
    terms.minutes_for(worker, label, from, end) == terms.minutes_for(worker, label, from, start)
  }

  decreases end - start

  if start < end {
    counts_each_minute_once(worker.on_project, start, end - 1)
    counts_each_minute_once(worker.on_project, end - 1, end)
    no_work_adds_nothing(terms, worker, from, start, end - 1)
  }
}

proof fn idle_day(lines: Lines, terms: Terms, worker: Worker, start: Int, end: Int) {
  require week_span(terms.week).start <= start <= end
  require has_work_until(lines, terms, worker, start),
    worker.on_project.minutes_between(start, end) <= 0
  claim has_work_until(lines, terms, worker, end)

  no_work_adds_nothing(terms, worker, week_span(terms.week).start, start, end)
}
