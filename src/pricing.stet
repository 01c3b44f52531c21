// Prices one project's week. It's given each person's work as a set of minutes and never sees the
// entries, so how they were cut up can't affect a charge.
import time
import ./calendar { ClientDay, Period }
import ./contract { Contract, share_allowance, Stint }
import ./lines { Label, Lines }
import ./minutes { Allowance, MinuteSet }
import ./names { Name }
import ./overtime { Band, Rules }
import ./refusal { Refusal }
import ./week { date_of, Week }

// One of the client's days. It only needs a contract if somebody worked in it.
pub data BillingDay { day: ClientDay, is_holiday: Bool, contract: Contract? }

pub data Terms { week: Week, rules: Rules, firm_holidays: List<time.Date>, days: List<BillingDay> }

// Overtime depends on all of a person's work that week, whoever it was for.
pub data Worker { name: Name, on_project: MinuteSet, overall: MinuteSet }

// The minutes that have been counted against a project's caps.
pub data Usage { by_period: Map<Period, Int> = Map(), by_day: Map<(Name, time.Date), Int> = Map() }

pub fn Usage.add(edit self, label: Label, minutes: Int) {
  if label.is_over_cap { return }
  @by_period.get_or_insert(label.period, 0) += minutes
  @by_day.get_or_insert((label.person, label.billed_on), 0) += minutes
}

// `usage` is that of the project's earlier weeks, under the same terms. The workers are in the
// order of their names.
pub fn price(terms: Terms, workers: [Worker], take usage: Usage) -> Lines {
  bands = Map.of(workers, worker => {
    (worker.name, terms.rules.bands(terms.week, terms.firm_holidays, worker.overall))
  })

  var lines = Lines {}
  for billing in terms.days {
    span = billing.day.span
    present = workers.filter(worker => worker.on_project.count_between(span.start, span.end) > 0)
    if present.is_empty() { continue }
    contract =
      billing.contract else fail Refusal(:no_terms, "there's no contract for {billing.day.period}")

    for stint in capped_stints(present, billing.day, contract, usage) {
      for label, minutes in divide(stint, bands[stint.person], billing, contract, terms.rules) {
        lines.charges[label] = label.charge_for(minutes)
        usage.add(label, minutes)
      }
    }
  }

  lines
}

// The day's cap comes first, so minutes that are over it use none of the period's.
fn capped_stints(
  workers: [Worker],
  day: ClientDay,
  contract: Contract,
  usage: Usage,
) -> List<Stint> {
  var stints = List<Stint>()
  for worker in workers {
    end = match remaining(contract.day_cap, usage.by_day.get((worker.name, day.date))) {
      some(allowance) => worker.on_project.end_of_allowance(day.span, allowance)
      none => day.span.end
    }

    stints.push(Stint { person: worker.name, work: worker.on_project, end })
  }

  allowance = remaining(contract.period_cap, usage.by_period.get(day.period)) else return stints
  share_allowance(stints, day.span, allowance)
}

fn remaining(cap: Allowance?, used: Int?) -> Allowance? {
  some(
    Allowance.of(try cap - (used else 0)) else panic("earlier work was kept within the same cap")
  )
}

// Counts one person's minutes in one of the client's days, under the label that each belongs to.
fn divide(
  stint: Stint,
  bands: [Band],
  billing: BillingDay,
  contract: Contract,
  rules: Rules,
) -> Map<Label, Int> {
  // **Dividing.** No minute is lost or counted twice.
  claim if succeeds {
    result.values().sum()
      == stint.work.minutes_before(billing.day.span.end)
        - stint.work.minutes_before(billing.day.span.start)
  }

  day = billing.day
  rate = contract.rates.get(stint.person)
    else fail Refusal(:no_terms, "the contract for {day.period} has no rate for {stint.person}")
  extra = if billing.is_holiday { contract.holiday_extra } else { 0 }

  var counts = Map<Label, Int>(), start = day.span.start
  while start < day.span.end {
    invariant start <= day.span.end
    invariant counts.values().sum()
      == stint.work.minutes_before(start) - stint.work.minutes_before(day.span.start)

    band = bands.first_where(each => each.span.has(start)) else panic("the bands cover the week")
    is_over_cap = start >= stint.end
    end = min(min(band.span.end, day.span.end), if is_over_cap { day.span.end } else { stint.end })
    minutes = stint.work.count_between(start, end)
    if minutes != 0 {
      label = Label {
        person: stint.person,
        worked_on: date_of(start),
        billed_on: day.date,
        period: day.period,
        kind: band.kind,
        is_night: band.is_night,
        is_client_holiday: billing.is_holiday,
        is_over_cap,
        rate,
        percent: rules.percent(band) + extra,
      }

      counts.get_or_insert(label, 0) += minutes
    }

    start = end
  }

  counts
}
