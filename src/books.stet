// The statements and adjustments. Other modules can add to them only through `post`.
import time
import server/store
import ./lines { difference, Label, Lines, total }
import ./names { Currency, Name, Note }
import ./proofs/sums { sum_after_put }
import ./week { mondays, Week }

// A project, and one of its weeks.
pub type WeekKey = (Name, Week)

// Who caused a posting, when and why.
pub data Cause { user: Text, at: Moment, reason: Note }

// A week's posting number 0 is its statement, and the later ones are its adjustments.
pub data Posting { week: WeekKey, client: Name, currency: Currency, cause: Cause, lines: Lines }

pub type Books {
  pub readonly postings: store.Table<(Name, Week, Int), Posting> = store.Table(),

  // What each closed week comes to now.
  pub readonly corrected: store.Table<WeekKey, Lines> = store.Table(),
}

pub Books is store.Tables

pub fn Books.new() -> Books { Books {} }

pub fn Books.is_closed(self, key: WeekKey) -> Bool { @corrected.has(key) }

// A project's closed weeks whose Mondays are from `first` to `last`, in order.
pub fn Books.closed_weeks(self, project: Name, first: time.Date, last: time.Date) -> List<WeekKey> {
  claim every key: WeekKey {
    result.has(key)
      == (@corrected.row(key) is not none and key.0 == project and first <= key.1 <= last)
  }

  // This looks up each Monday, since a proof can't follow a walk from one date to another.
  (earliest, latest) = @first_and_last_weeks(project) else return []
  mondays(max(first, earliest), min(last, latest))
    .filter(monday => @is_closed((project, monday)))
    .map(monday => (project, monday))
}

fn Books.first_and_last_weeks(self, project: Name) -> (Week, Week)? {
  claim every monday: Week {
    if @corrected.row((project, monday)) is not none {
      result is some((earliest, latest)) and earliest <= monday <= latest
    }
  }

  (_, earliest) = try @corrected.all().under(project).limit(1).keys().first()
  (_, latest) = try @corrected.all().under(project).reversed().limit(1).keys().first()
  (earliest, latest)
}

pub fn Books.line_count(self, key: WeekKey) -> Int {
  @corrected.read(key, lines => lines.charges.size) else 0
}

pub fn Books.count_adjustments_by(self, user: Str, key: WeekKey) -> Int {
  var count = 0
  for number in 1..@postings.count_under(key) {
    if @postings.read((key.0, key.1, number), posting => posting.cause.user == user) == true {
      count += 1
    }
  }

  count
}

// What would have to be posted for the week to come to `corrected`.
pub fn Books.still_to_post(self, key: WeekKey, corrected: Lines) -> Lines {
  difference(@corrected.get(key) else Lines {}, corrected)
}

// Brings a week to `corrected`, with its statement if it has none, or else with an adjustment.
// Returns the posting's number.
pub fn Books.post(
  edit self,
  key: WeekKey,
  client: Name,
  currency: Currency,
  cause: Cause,
  corrected: Lines,
) -> Int {
  claim @follows(old self)

  // The week gets the posting and ends at the corrected total, and no other week moves.
  claim @corrected.row(key) is some(now) and identical(now, corrected)
  claim @postings.row((key.0, key.1, result)) is some(posting) and posting.week == key
  claim @corrected.differs_only_at((old self).corrected, key)

  number = @postings.count_under(key)
  lines = @still_to_post(key, corrected)
  @postings.insert((key.0, key.1, number), Posting { week: key, client, currency, cause, lines })
  @corrected.put(key, corrected)
  prove every project: Name { @unposted_to(project) == (old self).unposted_to(project) } by {
    sum_after_put(
      (old @postings).contents(),
      @postings.contents(),
      (key.0, key.1, number),
      row => if row.key.0 == project { total(row.value.lines) } else { 0 },
    )
    sum_after_put(
      (old @corrected).contents(),
      @corrected.contents(),
      key,
      row => if row.key.0 == project { total(row.value) } else { 0 },
    )
  }

  number
}

// **The books.** This is all that any change may do to them.
pub spec fn Books.follows(self, earlier: Books) -> Bool {
  @keeps_postings_of(earlier)
    and @adds_up_like(earlier)
    and @adds_up_by_line_like(earlier)
    and @adds_up_by_project_like(earlier)
}

// Every earlier posting is still there, unchanged.
pub spec fn Books.keeps_postings_of(self, earlier: Books) -> Bool {
  every id: (Name, Week, Int) {
    if earlier.postings.row(id) is some(posting) {
      @postings.row(id) is some(now) and identical(now, posting)
    }
  }
}

// Each week's corrected total has moved by exactly what has been posted to it since.
pub spec fn Books.adds_up_like(self, earlier: Books) -> Bool {
  every key: WeekKey { @unposted(key) == earlier.unposted(key) }
}

pub spec fn Books.unposted(self, key: WeekKey) -> Int {
  corrected = if @corrected.row(key) is some(lines) { total(lines) } else { 0 }
  corrected - @postings.sum(posting => if posting.week == key { total(posting.lines) } else { 0 })
}

// So have the minutes and the amount of each of its lines.
pub spec fn Books.adds_up_by_line_like(self, earlier: Books) -> Bool {
  every key: WeekKey, label: Label {
    @unposted_minutes(key, label) == earlier.unposted_minutes(key, label)
      and @unposted_amount(key, label) == earlier.unposted_amount(key, label)
  }
}

pub spec fn Books.unposted_minutes(self, key: WeekKey, label: Label) -> Int {
  corrected = if @corrected.row(key) is some(lines) { lines.charge(label).minutes } else { 0 }
  corrected - @postings.sum(posting => if posting.week == key {
    posting.lines.charge(label).minutes
  } else {
    0
  })
}

pub spec fn Books.unposted_amount(self, key: WeekKey, label: Label) -> Int {
  corrected = if @corrected.row(key) is some(lines) { lines.charge(label).amount } else { 0 }
  corrected - @postings.sum(posting => if posting.week == key {
    posting.lines.charge(label).amount
  } else {
    0
  })
}

// So has the sum of each project's.
pub spec fn Books.adds_up_by_project_like(self, earlier: Books) -> Bool {
  every project: Name { @unposted_to(project) == earlier.unposted_to(project) }
}

pub spec fn Books.unposted_to(self, project: Name) -> Int {
  @corrected_total(project) - @posted_total(project)
}

pub spec fn Books.corrected_total(self, project: Name) -> Int {
  @corrected.contents()
    .entry_list()
    .sum(row => if row.key.0 == project { total(row.value) } else { 0 })
}

pub spec fn Books.posted_total(self, project: Name) -> Int {
  posted_to(project, @postings.contents())
}

pub spec fn posted_to(project: Name, rows: SpecMap<(Name, Week, Int), Posting>) -> Int {
  rows.entry_list().sum(row => if row.key.0 == project { total(row.value.lines) } else { 0 })
}
