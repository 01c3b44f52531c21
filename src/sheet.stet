// One project's entries for one week, and the edits that a lead can make to them.
import ./minutes { between, Minute, MinuteSet, Span }
import ./names { Name, Note }
import ./refusal { Refusal }

pub data Entry { id: Int, span: Span, note: Note }

// One person's part of a sheet. A break is time that the lead has confirmed wasn't worked.
pub data Timecard { entries: List<Entry> = [], breaks: List<Span> = [] }

pub fn Timecard.spans(self) -> List<Span> { @entries.map(entry => entry.span) }

pub fn Timecard.in_order(self) -> List<Entry> {
  @entries.sorted_by(entry => (entry.span.start, entry.id))
}

// All that pricing is told about a timecard.
pub fn Timecard.work(self) -> MinuteSet {
  claim every minute: Int {
    result.has(minute) == any entry in @entries { entry.span.start <= minute < entry.span.end }
  }

  MinuteSet.of(@spans())
}

fn Timecard.split(edit self, index: Size, at: Minute, new_id: Int) {
  require index < @entries.size and @entries[index].span.start < at < @entries[index].span.end

  claim @work().spans == (old self).work().spans

  spec before = @spans()
  entry = @entries[index]
  @entries[index].span = Span { start: entry.span.start, end: at }
  @entries.push(Entry { ..entry, id: new_id, span: Span { start: at, end: entry.span.end } })
  proof minutes.same_minutes_make_the_same_set(before, @spans())
}

pub data Sheet { cards: Map<Name, Timecard> = Map(), last_id: Int = 0 }

pub spec fn Sheet.has(self, person: Name, minute: Int) -> Bool {
  @cards.get(person) is some(card)
    and any entry in card.entries { entry.span.start <= minute < entry.span.end }
}

pub spec fn Sheet.is_inside(self, week: Span) -> Bool {
  every _, card in @cards {
    every entry in card.entries { week.contains(entry.span) }
  }
}

pub fn Sheet.people(self) -> List<Name> {
  claim every name: Name { result.has(name) == @cards.has(name) }
  claim every i in 0..result.size {
    every j in 0..i { result[j] < result[i] }
  }

  @cards.keys().sorted()
}

// The number of entries and breaks. Summing `@cards.values()` would copy the whole sheet, and
// pacing calls this when there may be no memory for that.
pub fn Sheet.size(self) -> Int {
  var size = 0
  for _, card in @cards { size += card.entries.size + card.breaks.size }

  size
}

fn Sheet.new_id(edit self) -> Int {
  @last_id += 1
  @last_id
}

fn Sheet.find(self, id: Int) -> (Name, Size) {
  for person, card in @cards {
    if card.entries.find_where(entry => entry.id == id) is some(index) { return (person, index) }
  }

  fail Refusal(:missing, "there's no entry {id}")
}

// Returns the entry's id.
pub fn Sheet.add(edit self, person: Name, span: Span, note: Note) -> Int {
  id = @new_id()
  @cards.get_or_insert(person, Timecard {}).entries.push(Entry { id, span, note })
  id
}

pub fn Sheet.add_break(edit self, person: Name, span: Span) {
  edit card = @cards.get(person) else fail Refusal(:missing, "there's no entry for {person}")
  card.breaks.push_unique(span)
}

// A person's breaks go with their last entry.
pub fn Sheet.drop(edit self, id: Int) {
  (person, index) = @find(id)
  _ = @cards[person].entries.remove(index)
  if @cards[person].entries.is_empty() { _ = @cards.swap_remove(person) }
}

// Returns the id of the second piece.
pub fn Sheet.split(edit self, id: Int, at: Minute) -> Int {
  // **Splitting.** A split leaves everyone's work exactly as it was.
  claim every name: Name {
    @cards.get(name).map(card => card.work()) == (old self).cards.get(name).map(card => card.work())
  }

  (person, index) = @find(id)
  span = @cards[person].entries[index].span
  if not span.start < at < span.end { fail Refusal(:outside, "that time isn't inside entry {id}") }
  new_id = @new_id()
  @cards[person].split(index, at, new_id)
  new_id
}

// Takes some time out of an entry. If that leaves two pieces, it returns the id of the second.
pub fn Sheet.cut(edit self, id: Int, unwanted: Span) -> Int? {
  (person, index) = @find(id)
  span = @cards[person].entries[index].span
  if span.overlap(unwanted) is none { fail Refusal(:outside, "that time isn't inside entry {id}") }
  match (between(span.start, unwanted.start), between(unwanted.end, span.end)) {
    (none, none) => @drop(id)
    (some(rest), none) | (none, some(rest)) => @cards[person].entries[index].span = rest
    (some(before), some(_)) => {
      second_id = @split(id, unwanted.end)
      @cards[person].entries[index].span = before
      return second_id
    }
  }

  none
}
