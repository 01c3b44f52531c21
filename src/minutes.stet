// Stretches of time, and sets of minutes. Work is priced as a set of minutes, which doesn't
// remember how it was entered.
part proofs/minutes

// Minutes since the start of 1970 on the firm's clock. The range ends in the year 2103.
pub type Minute = Int where 0 <= it <= 70_000_000

// A number of minutes that a rule or a contract allows, up to a million hours.
pub type Allowance = Int where 0 <= it <= 60_000_000

// A span has its first minute and not its last, so 09:00-12:00 and 12:00-13:00 don't overlap.
pub data Span { start: Minute, end: Minute } where start < end

pub fn Span.size(self) -> Int { @end - @start }

pub fn Span.has(self, minute: Int) -> Bool { @start <= minute < @end }

pub fn Span.contains(self, other: Span) -> Bool { @start <= other.start and other.end <= @end }

// Returns none if there's no minute between them.
pub fn between(start: Minute, end: Minute) -> Span? {
  if start < end { Span { start, end } } else { none }
}

pub fn Span.overlap(self, other: Span) -> Span? {
  between(max(@start, other.start), min(@end, other.end))
}

// Cuts the span at each of those points that's inside it.
pub fn Span.cut_at(self, points: [Minute]) -> List<Span> {
  claim every piece in result {
    @contains(piece) and every point in points { not piece.start < point < piece.end }
  }

  sorted = points.sorted()
  var pieces = List<Span>(), start = @start
  for at, point in sorted {
    invariant @start <= start < @end
    invariant every i in 0..at { sorted[i] <= start or sorted[i] >= @end }

    if start < point < @end {
      pieces.push(Span { start, end: point })
      start = point
    }
  }

  pieces.push(Span { start, end: @end })
  pieces
}

// The latest time from the span's start to its end at which `holds` is true. It has to be true at
// the start, and to stay false once it's false.
pub fn Span.last_time(self, holds: fn(Minute) -> Bool) -> Minute {
  var low = @start, high = @end
  while low < high {
    middle = (low + high + 1) / 2
    if holds(middle) { low = middle } else { high = middle - 1 }
  }

  low
}

pub spec fn covers(spans: [Span], minute: Int) -> Bool {
  any span in spans { span.start <= minute < span.end }
}

// In order, and with at least a minute between any two. Each set can be written so in just one way.
pub spec fn is_canonical(spans: [Span]) -> Bool {
  every i in 0..spans.size {
    every j in i + 1..spans.size { spans[i].end < spans[j].start }
  }
}

pub type MinuteSet { pub readonly spans: List<Span> }
  claim is_canonical(@spans)

// The spans may be in any order, and may touch or overlap.
pub fn MinuteSet.of(spans: [Span]) -> MinuteSet {
  claim every minute: Int { covers(result.spans, minute) == covers(spans, minute) }

  sorted = spans.sorted_by(span => span.start)
  var merged = List<Span>()
  for at, span in sorted {
    invariant every minute: Int { covers(merged, minute) == covers(sorted[..at], minute) }
    invariant every done in merged {
      every i in at..sorted.size { done.start <= sorted[i].start }
    }

    if merged.last() is some(last) and span.start <= last.end {
      merged[merged.size - 1] = Span { start: last.start, end: max(last.end, span.end) }
    } else {
      merged.push(span)
    }
  }

  MinuteSet { spans: merged }
}

pub spec fn MinuteSet.has(self, minute: Int) -> Bool { covers(@spans, minute) }

pub fn MinuteSet.size(self) -> Int { @spans.sum(span => span.size()) }

// The stretches between one of the set's spans and the next.
pub fn MinuteSet.holes(self) -> List<Span> {
  var holes = List<Span>()
  for i in 1..@spans.size {
    holes.push(Span { start: @spans[i - 1].end, end: @spans[i].start })
  }

  holes
}

// How many of the set's minutes are earlier than `limit`.
pub spec fn MinuteSet.minutes_before(self, limit: Int) -> Int {
  @spans.sum(span => min(span.end, limit) - min(span.start, limit))
}

pub fn MinuteSet.count_before(self, limit: Minute) -> Int {
  claim result == @minutes_before(limit)

  @spans.sum(span => min(span.end, limit) - min(span.start, limit))
}

pub spec fn MinuteSet.minutes_between(self, start: Int, end: Int) -> Int {
  @minutes_before(end) - @minutes_before(start)
}

pub fn MinuteSet.count_between(self, start: Minute, end: Minute) -> Int {
  claim result == @minutes_between(start, end)

  @count_before(end) - @count_before(start)
}

// The first minute of work in `window` that's over the allowance, or else the window's end.
pub fn MinuteSet.end_of_allowance(self, window: Span, allowance: Allowance) -> Minute {
  claim window.start <= result <= window.end
  claim @minutes_between(window.start, result) <= allowance
  claim result == window.end or @minutes_between(window.start, result + 1) > allowance

  window.last_time(time => @count_between(window.start, time) <= allowance)
}
