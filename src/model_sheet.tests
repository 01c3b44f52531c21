// A plain model of one week's entries, written from README.md and NOTES.md. An entry is just the
// list of its minutes.
import time
import ./model
import ./protocol { Edit }
import ./refusal { Code }

// A minute, and the person who spent it.
pub type PersonMinute = (Int, Text)

pub data ModelSheet {
  entries: Map<Int, List<PersonMinute>> = Map(),
  breaks: Set<PersonMinute> = Set(),
  last_id: Int = 0,
}

pub fn each_minute(person: Str, start: Int, end: Int) -> List<PersonMinute> {
  List.filled_by(end - start, i => (start + i, copy person))
}

pub fn ModelSheet.work(self) -> List<PersonMinute> { @entries.values().flat_map(entry => entry) }

pub fn ModelSheet.edited(take self, monday: time.Date, change: Edit) -> ModelSheet {
  match change {
    :submit(submissions) => for each in submissions {
      @add(in_week(monday, each_minute(each.person, each.span.start, each.span.end)))
    }
    :drop(id) => {
      _ = @entry(id)
      @divide(id, [], [])
    }
    :split(id, at) => {
      (before, after) =
        (@entry(id).filter(each => each.0 < at), @entry(id).filter(each => each.0 >= at))
      if before.is_empty() or after.is_empty() { fail Code.outside }
      @divide(id, before, after)
    }
    :cut(id, unwanted) => {
      before = @entry(id).filter(each => each.0 < unwanted.start)
      after = @entry(id).filter(each => each.0 >= unwanted.end)
      if before.size + after.size == @entry(id).size { fail Code.outside }
      if before.is_empty() { @divide(id, after, []) } else { @divide(id, before, after) }
    }
    :confirm_break(person, span) => {
      minutes = in_week(monday, each_minute(person, span.start, span.end))
      if not @work().any(each => each.1 == person) { fail Code.missing }
      @breaks.extend(minutes)
    }
  }

  self
}

fn in_week(monday: time.Date, take minutes: List<PersonMinute>) -> List<PersonMinute> {
  if minutes.any(each => model.firm_date(each.0).monday() != monday) { fail Code.outside }
  minutes
}

fn ModelSheet.entry(self, id: Int) -> List<PersonMinute> { @entries.get(id) else fail Code.missing }

fn ModelSheet.add(edit self, entry: List<PersonMinute>) {
  @last_id += 1
  @entries[@last_id] = entry
}

// Replaces an entry by a piece that keeps its id and a new one. Either may be empty.
fn ModelSheet.divide(edit self, id: Int, kept: List<PersonMinute>, added: List<PersonMinute>) {
  @entries[id] = kept
  if not added.is_empty() { @add(added) }
  @entries.retain((_, entry) => not entry.is_empty())
  people = Set.of(@work().map(each => each.1))
  @breaks.retain(each => people.has(each.1))
}

// The minutes that are in gaps, in order. `elsewhere` is the closed work on other projects.
pub fn ModelSheet.gaps(self, elsewhere: [PersonMinute], longest_break: Int) -> List<PersonMinute> {
  explained = Set.of(@work() + elsewhere).union(@breaks)
  var found = List<PersonMinute>()
  for (_, person), day in @work().sorted().group_by(each => (each.0 / 1440, each.1)) {
    var idle_since = day[0].0
    for minute in day[0].0..=day[day.size - 1].0 {
      if not explained.has((minute, person)) { continue }
      if minute - idle_since > longest_break {
        found.append(each_minute(person, idle_since, minute))
      }

      idle_since = minute + 1
    }
  }

  found.sorted()
}
