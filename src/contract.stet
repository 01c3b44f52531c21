// What a client has agreed to pay for a project, and how its caps limit the hours.
import ./minutes { Allowance, Minute, MinuteSet, Span }
import ./names { Name }
import ./overtime { Percent }

// For an hour, in the currency's smallest unit, such as cents.
pub type Rate = Int where 0 <= it <= 1_000_000_000

pub data Contract {
  rates: Map<Name, Rate>,
  day_cap: Allowance? = none,     // for each person, on each of the client's days
  period_cap: Allowance? = none,  // for everyone together, in each billing period
  holiday_extra: Percent = 0,     // added to the percentage on the client's holidays
}

// One person's work on one of the client's days. It's chargeable from the day's start until `end`.
pub data Stint { person: Name, work: MinuteSet, end: Minute }

pub fn Stint.size(self, day: Span) -> Int { @work.count_between(day.start, @end) }

fn Stint.ended_by(self, time: Minute) -> Stint { Stint { ..self, end: min(@end, time) } }

// How many of the stint's minutes are chargeable, and earlier than `time`.
pub spec fn chargeable(stint: Stint, day: Span, time: Int) -> Int {
  stint.work.minutes_before(min(stint.end, time)) - stint.work.minutes_before(day.start)
}

// Ends the stints early, so that together they fit in the allowance. Minutes are taken in the order
// that they were worked, and if the last few were worked at once, in the order of the list.
pub fn share_allowance(stints: [Stint], day: Span, allowance: Allowance) -> List<Stint> {
  // **Caps.** What's left of a cap is never exceeded.
  claim result.sum(stint => chargeable(stint, day, stint.end)) <= allowance

  // Nobody is left out, or gets minutes that an earlier cap had cut off.
  claim result.size == stints.size
  claim every i, share in result {
    share.person == stints[i].person and share.work == stints[i].work and share.end <= stints[i].end
  }

  claim every i, share in result { share.end >= min(stints[i].end, day.start) }

  cutoff = day.last_time(time => size_by(stints, day, time) <= allowance)
  var spare = allowance - size_by(stints, day, cutoff), shares = List<Stint>()
  for at, stint in stints {
    invariant spare >= 0
    invariant shares.sum(share => chargeable(share, day, share.end)) + spare
      == allowance - stints[at..].sum(each => chargeable(each, day, cutoff))

    shorter = stint.ended_by(cutoff)
    longer = stint.ended_by(cutoff + 1)
    extra = longer.size(day) - shorter.size(day)
    if extra <= spare {
      spare -= extra
      shares.push(longer)
    } else {
      shares.push(shorter)
    }
  }

  shares
}

fn size_by(stints: [Stint], day: Span, time: Minute) -> Int {
  claim result == stints.sum(stint => chargeable(stint, day, time))

  stints.sum(stint => stint.work.count_between(day.start, min(stint.end, time)))
}
