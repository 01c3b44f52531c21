// Prices one project's week. It's given each person's work as a set of minutes and never sees the
// entries, so how they were cut up can't affect a charge.
part proofs/pricing

import time
import ./calendar { ClientDay, fill_week, Period }
import ./contract { chargeable, Contract, share_allowance, Stint }
import ./lines { Label, Lines, minutes_in, minutes_on }
import ./minutes { Allowance, counts_each_minute_once, Minute, MinuteSet }
import ./names { Name }
import ./overtime { Band, Rules }
import ./refusal { Refusal }
import ./week { date_of, Week, week_span }

// One of the client's days. It only needs a contract if somebody worked in it.
pub data BillingDay { day: ClientDay, is_holiday: Bool, contract: Contract? }

pub data Terms { week: Week, rules: Rules, firm_holidays: List<time.Date>, days: List<BillingDay> }

// Overtime depends on all of a person's work that week, whoever it was for.
pub data Worker { name: Name, on_project: MinuteSet, overall: MinuteSet }

// The minutes that have been counted against a project's caps.
pub data Usage { by_period: Map<Period, Int> = Map(), by_day: Map<(Name, time.Date), Int> = Map() }

pub spec fn Usage.in_period(self, period: Period) -> Int { @by_period.get(period) else 0 }

pub spec fn Usage.on_day(self, person: Name, date: time.Date) -> Int {
  @by_day.get((person, date)) else 0
}

pub fn Usage.add(edit self, label: Label, minutes: Int) {
  if label.is_over_cap { return }
  @by_period.get_or_insert(label.period, 0) += minutes
  @by_day.get_or_insert((label.person, label.billed_on), 0) += minutes
}

pub fn Usage.add_all(edit self, lines: Lines) {
  claim usage_follows(old self, Lines {}, self, lines)

  for label, charge in lines.charges {
    invariant every period: Period {
      @in_period(period) + _rest.entry_list().sum(line => minutes_in(line, period))
        == (old self).in_period(period) + lines.charged_in(period)
    }

    invariant every person: Name, date: time.Date {
      @on_day(person, date) + _rest.entry_list().sum(line => minutes_on(line, person, date))
        == (old self).on_day(person, date) + lines.charged_on(person, date)
    }

    @add(label, charge.minutes)
  }
}

// **A minute's line,** as README.md defines it, before any cap. It has none if it wasn't worked on
// this project in this week, or has no rate.
pub spec fn Terms.label_of(self, worker: Worker, minute: Int) -> Label? {
  opaque
  if not worker.on_project.has(minute) { return none }
  billing = try @days.first_where(each => each.day.span.start <= minute < each.day.span.end)
  contract = try billing.contract
  kind = @rules.kind_of(@week, @firm_holidays, worker.overall, minute)
  is_night = @rules.is_at_night(minute)
  extra = if billing.is_holiday { contract.holiday_extra } else { 0 }
  Label {
    person: worker.name,
    worked_on: date_of(minute),
    billed_on: billing.day.date,
    period: billing.day.period,
    kind,
    is_night,
    is_client_holiday: billing.is_holiday,
    is_over_cap: false,
    rate: try contract.rates.get(worker.name),
    percent: @rules.percent_for(kind, is_night) + extra,
  }
}

pub spec fn Terms.has_labels(self, worker: Worker, start: Int, end: Int) -> Bool {
  every minute in start..end {
    if worker.on_project.has(minute) { @label_of(worker, minute) is not none }
  }
}

// How many of the worker's minutes from `start` to `end` belong on this line.
pub spec fn Terms.minutes_for(self, worker: Worker, label: Label, start: Int, end: Int) -> Int {
  range_list(start, end).count(minute => @label_of(worker, minute) == some(label))
}

// **Pricing.** Each minute of work is on its own line, once, and the lines have nothing else.
pub spec fn is_priced(lines: Lines, terms: Terms, workers: [Worker]) -> Bool {
  opaque
  whole_week = week_span(terms.week)
  are_lines_of(lines, workers)
    and every worker in workers { has_work_until(lines, terms, worker, whole_week.end) }
}

pub spec fn are_lines_of(lines: Lines, workers: [Worker]) -> Bool {
  every label, charge in lines.charges {
    charge.minutes > 0
      and label.has_right_amount(charge)
      and any worker in workers { worker.name == label.person }
  }
}

pub spec fn has_work_until(lines: Lines, terms: Terms, worker: Worker, end: Int) -> Bool {
  opaque
  start = week_span(terms.week).start
  terms.has_labels(worker, start, end) and every label: Label {
    if label.person == worker.name and not label.is_over_cap {
      lines.minutes_like(label) == terms.minutes_for(worker, label, start, end)
    }
  }
}

// **Caps.** The lines charge for no more than `used` left of this day's cap and its period's.
pub spec fn keep_caps(lines: Lines, billing: BillingDay, used: Usage) -> Bool {
  contract = billing.contract else return true
  ClientDay { date, period, .. } = billing.day
  keeps_period_cap = if contract.period_cap is some(cap) {
    lines.charged_in(period) <= max(cap - used.in_period(period), 0)
  } else {
    true
  }

  keeps_period_cap and every person: Name {
    if contract.day_cap is some(cap) {
      lines.charged_on(person, date) <= max(cap - used.on_day(person, date), 0)
    }
  }
}

pub spec fn Terms.are_valid(self) -> Bool {
  fill_week(@days.map(each => each.day), @week) and every one in @days {
    every other in @days {
      if one.day.period == other.day.period {
        one.contract?.period_cap == other.contract?.period_cap
      }
    }
  }
}

pub spec fn Worker.is_valid(self) -> Bool {
  every minute: Int {
    if @on_project.has(minute) { @overall.has(minute) }
  }
}

// They're in the order of their names, and nobody is there twice.
pub spec fn are_valid_workers(workers: [Worker]) -> Bool {
  every i, worker in workers {
    worker.is_valid() and every j in 0..i { workers[j].name < worker.name }
  }
}

// `usage` is that of the project's earlier weeks, under the same terms.
pub fn price(terms: Terms, workers: [Worker], take usage: Usage) -> Lines {
  proved require terms.are_valid()
  proved require are_valid_workers(workers)

  claim if succeeds { is_priced(result, terms, workers) }
  claim if succeeds {
    every billing in terms.days { keep_caps(result, billing, old usage) }
  }

  bands = Map.of(workers, worker => {
    (worker.name, terms.rules.bands(terms.week, terms.firm_holidays, worker.overall))
  })

  proof days_are_in_order(terms)
  var lines = Lines {}
  for at, billing in terms.days {
    invariant usage_follows(old usage, Lines {}, usage, lines)
    invariant every each in terms.days { grew_within_caps(old usage, usage, each) }
    invariant every worker in workers { has_work_until(lines, terms, worker, terms.start_of(at)) }

    price_day(edit lines, edit usage, terms, billing, workers, bands)
  }

  lines
}

fn price_day(
  edit lines: Lines,
  edit usage: Usage,
  terms: Terms,
  billing: BillingDay,
  workers: [Worker],
  bands: Map<Name, List<Band>>,
) {
  proved require terms.has_day(billing)
  proved require every i in 0..workers.size {
    every j in 0..i { workers[j].name != workers[i].name }
  }

  proved require every worker in workers {
    bands.get(worker.name) is some(own) and terms.are_bands_of(worker, own)
  }

  proved require are_lines_of(lines, workers)
  proved require every worker in workers {
    has_work_until(lines, terms, worker, billing.day.span.start)
  }

  proved require every label, _ in lines.charges { label.billed_on < billing.day.date }

  claim if succeeds { usage_follows(old usage, old lines, usage, lines) }
  claim if succeeds { grew_within_caps(old usage, usage, billing) }
  claim if succeeds { grew_only_in(old usage, usage, billing.day) }
  claim if succeeds { are_lines_of(lines, workers) }
  claim if succeeds {
    every worker in workers { has_work_until(lines, terms, worker, billing.day.span.end) }
  }

  claim if succeeds {
    every label, _ in lines.charges { label.billed_on <= billing.day.date }
  }

  span = billing.day.span
  present = workers.filter(worker => worker.on_project.count_between(span.start, span.end) > 0)
  prove every worker in workers {
    if worker.on_project.minutes_between(span.start, span.end) <= 0 {
      has_work_until(lines, terms, worker, span.end)
    }
  } by {
    idle_day(lines, terms, worker, span.start, span.end)
  }

  if present.is_empty() { return }
  contract =
    billing.contract else fail Refusal(:no_terms, "there's no contract for {billing.day.period}")

  prove every i in 0..present.size {
    every j in 0..i { present[j].name != present[i].name }
  }

  stints = capped_stints(present, billing.day, contract, usage)
  for at, stint in stints {
    invariant usage_follows(old usage, old lines, usage, lines)
    invariant grew_only_in(old usage, usage, billing.day)
    invariant grew_within_day_cap(old usage, usage, billing.day.date, contract.day_cap)
    invariant usage.in_period(billing.day.period)
      == (old usage).in_period(billing.day.period)
        + stints[..at].sum(each => chargeable(each, span, each.end))
    invariant every i in at..present.size {
      usage.on_day(present[i].name, billing.day.date)
        == (old usage).on_day(present[i].name, billing.day.date)
    }

    invariant are_lines_of(lines, workers)
    invariant every i, worker in present {
      has_work_until(lines, terms, worker, if i < at { span.end } else { span.start })
    }

    invariant every worker in workers {
      if worker.on_project.minutes_between(span.start, span.end) <= 0 {
        has_work_until(lines, terms, worker, span.end)
      }
    }

    invariant every label, _ in lines.charges { label.billed_on <= billing.day.date }
    invariant every label, _ in lines.charges {
      every i in at..present.size {
        label.billed_on != billing.day.date or label.person != present[i].name
      }
    }

    spec earlier = lines
    counts = divide(present[at], stint.end, bands[stint.person], billing, contract, terms)
    add_lines(edit lines, edit usage, counts, proof_only(stint.person), proof_only(billing.day))
    proof one_more_day(earlier, lines, counts, terms, present[at], billing)
  }
}

fn add_lines(
  edit lines: Lines,
  edit usage: Usage,
  counts: Map<Label, Int>,
  person: ProofOnly<Name>,
  day: ProofOnly<ClientDay>,
) {
  proved require are_counts_of(counts, person, day)
  proved require every label, _ in counts { not lines.charges.has(label) }

  claim usage_follows(old usage, old lines, usage, lines)
  claim grew_by(old usage, usage, person, day, charged(counts))
  claim are_added(counts, old lines, lines)

  for label, minutes in counts {
    invariant every each: Label {
      if counts.get(each) is some(count) and not _rest.has(each) {
        has_line(lines, each, count)
      } else {
        lines.charges.get(each) == (old lines).charges.get(each)
      }
    }

    invariant usage_follows(old usage, old lines, usage, lines)
    invariant grew_by(
      old usage,
      usage,
      person,
      day,
      charged(counts)
        - _rest.entry_list().sum(each => if each.key.is_over_cap { 0 } else { each.value }),
    )

    lines.charges[label] = label.charge_for(minutes)
    usage.add(label, minutes)
  }
}

// The day's cap comes first, so minutes that are over it use none of the period's.
fn capped_stints(
  workers: [Worker],
  day: ClientDay,
  contract: Contract,
  usage: Usage,
) -> List<Stint> {
  claim if contract.period_cap is some(cap) {
    usage.in_period(day.period) + result.sum(each => chargeable(each, day.span, each.end)) <= cap
  }

  claim every stint in result {
    if contract.day_cap is some(cap) {
      usage.on_day(stint.person, day.date) + chargeable(stint, day.span, stint.end) <= cap
    }
  }

  claim every stint in result { day.span.start <= stint.end <= day.span.end }
  claim result.size == workers.size
  claim every i, stint in result {
    stint.person == workers[i].name and stint.work == workers[i].on_project
  }

  var stints = List<Stint>()
  for worker in workers {
    end = match remaining(contract.day_cap, usage.by_day.get((worker.name, day.date))) {
      some(allowance) => worker.on_project.end_of_allowance(day.span, allowance)
      none => day.span.end
    }

    stints.push(Stint { person: worker.name, work: worker.on_project, end })
  }

  allowance = remaining(contract.period_cap, usage.by_period.get(day.period)) else return stints
  share_allowance(stints, day.span, allowance)
}

fn remaining(cap: Allowance?, used: Int?) -> Allowance? {
  some(
    Allowance.of(try cap - (used else 0)) else panic("earlier work was kept within the same cap")
  )
}

// Counts one person's minutes in one of the client's days, under the label that each belongs to.
// Those from `cutoff` on are over a cap.
fn divide(
  worker: Worker,
  cutoff: Minute,
  bands: [Band],
  billing: BillingDay,
  contract: Contract,
  terms: Terms,
) -> Map<Label, Int> {
  spec span = billing.day.span

  proved require terms.has_day(billing) and terms.are_bands_of(worker, bands)
  proved require billing.contract is some(agreed) and identical(agreed, contract)
  proved require span.start <= cutoff <= span.end

  // **Dividing.** No minute is lost or counted twice.
  claim if succeeds {
    result.values().sum() == worker.on_project.minutes_between(span.start, span.end)
  }

  claim if succeeds { counts_work(result, terms, worker, span.start, span.end) }
  claim if succeeds {
    charged(result) == worker.on_project.minutes_between(span.start, cutoff)
  }

  claim if succeeds { are_counts_of(result, worker.name, billing.day) }

  day = billing.day
  rate = contract.rates.get(worker.name)
    else fail Refusal(:no_terms, "the contract for {day.period} has no rate for {worker.name}")
  extra = if billing.is_holiday { contract.holiday_extra } else { 0 }

  var counts = Map<Label, Int>(), start = day.span.start
  while start < day.span.end {
    invariant span.start <= start <= span.end
    invariant counts.values().sum() == worker.on_project.minutes_between(span.start, start)
    invariant charged(counts) == worker.on_project.minutes_between(span.start, min(start, cutoff))
    invariant are_counts_of(counts, worker.name, day)
    invariant every label: Label {
      label.is_over_cap
        or count_like(counts, label) == terms.minutes_for(worker, label, span.start, start)
    }

    band = bands.first_where(each => each.span.has(start)) else panic("the bands cover the week")
    is_over_cap = start >= cutoff
    end = min(min(band.span.end, day.span.end), if is_over_cap { day.span.end } else { cutoff })
    minutes = worker.on_project.count_between(start, end)
    proof counts_each_minute_once(worker.on_project, start, end)
    if minutes != 0 {
      label = Label {
        person: worker.name,
        worked_on: date_of(start),
        billed_on: day.date,
        period: day.period,
        kind: band.kind,
        is_night: band.is_night,
        is_client_holiday: billing.is_holiday,
        is_over_cap,
        rate,
        percent: terms.rules.percent(band) + extra,
      }

      proof one_label_throughout(
        terms,
        worker,
        Label { ..label, is_over_cap: false },
        span.start,
        start,
        end,
      )
      counts.get_or_insert(label, 0) += minutes
    } else {
      proof no_work_adds_nothing(terms, worker, span.start, start, end)
    }

    start = end
  }

  counts
}
