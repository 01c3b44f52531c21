// Checks a whole billing period's lines against its caps. It shares no code with pricing, so that
// one mistake can't be in both.
import time
import ./calendar { Period }
import ./contract { Contract }
import ./lines { Lines }
import ./minutes { Allowance }
import ./names { Name }

// One person's minutes on one of the client's days.
data Tally { worked: Int = 0, charged: Int = 0 }

pub type CapAudit {
  period: Period,
  day_cap: Allowance?,
  period_cap: Allowance?,
  days: Map<(Name, time.Date), Tally> = Map(),
}

pub fn CapAudit.new(period: Period, contract: Contract) -> CapAudit {
  CapAudit { period, day_cap: contract.day_cap, period_cap: contract.period_cap }
}

// Takes the project's weeks in order. Returns whether those so far are charged for just as many
// minutes as the caps allow.
pub fn CapAudit.passes(edit self, week: Lines) -> Bool {
  for label, charge in week.charges {
    if label.period != @period { continue }
    edit day = @days.get_or_insert((label.person, label.billed_on), Tally {})
    day.worked += charge.minutes
    if not label.is_over_cap { day.charged += charge.minutes }
  }

  var allowed = 0, charged = 0
  for _, day in @days {
    if day.charged > up_to(@day_cap, day.worked) { return false }
    allowed += up_to(@day_cap, day.worked)
    charged += day.charged
  }

  charged == up_to(@period_cap, allowed)
}

fn up_to(cap: Allowance?, minutes: Int) -> Int { min(cap else minutes, minutes) }
