// The lemmas about sets of minutes.
part of minutes

// `minutes_between` is the same as counting the minutes one at a time.
pub proof fn counts_each_minute_once(set: MinuteSet, start: Int, end: Int) {
  require start <= end
  claim set.minutes_between(start, end) == range_list(start, end).count(minute => set.has(minute))
  decreases end - start

  if start < end {
    counts_each_minute_once(set, start, end - 1)
    one_more_minute(set.spans, end - 1)
  }
}

proof fn one_more_minute(spans: [Span], minute: Int) {
  require is_canonical(spans)
  claim spans.sum(span => min(span.end, minute + 1) - min(span.start, minute + 1))
    == spans.sum(span => min(span.end, minute) - min(span.start, minute))
      + if covers(spans, minute) { 1 } else { 0 }
  decreases spans.size

  if spans.size > 0 { one_more_minute(spans[..spans.size - 1], minute) }
}

// **Splitting.** However the same minutes are cut into pieces, they make the very same set.
pub proof fn same_minutes_make_the_same_set(one_way: [Span], another: [Span]) {
  require every minute: Int { covers(one_way, minute) == covers(another, minute) }
  claim MinuteSet.of(one_way).spans == MinuteSet.of(another).spans by {
    canonical_form_is_unique(MinuteSet.of(one_way).spans, MinuteSet.of(another).spans)
  }
}

pub proof fn canonical_form_is_unique(a: [Span], b: [Span]) {
  require is_canonical(a), is_canonical(b)
  require every minute: Int { covers(a, minute) == covers(b, minute) }
  claim a == b
  decreases a.size

  // The first spans begin and end at the same minutes, and the rest follow by induction.
  if a.size > 0 { prove covers(a, a[0].start) and not covers(a, a[0].end) }
  if b.size > 0 { prove covers(b, b[0].start) and not covers(b, b[0].end) }
  if a.size > 0 and b.size > 0 { canonical_form_is_unique(a[1..], b[1..]) }
}
