// The commands that edit a week's draft. Each edits a copy of the State, which is discarded if the
// command is refused, so none has to undo its earlier edits.
import ./books { WeekKey }
import ./issues { Issue }
import ./minutes { Span }
import ./protocol { Edit }
import ./refusal { Refusal }
import ./sheet { Sheet }
import ./state { State }
import ./week { Week, week_span }

const max_items = 10_000  // entries and breaks in one week of one project
const max_people = 1_000  // in one week of one project
const max_drafts = 100    // weeks of one project that are in progress at once

// Returns the reply.
pub fn edit_draft(edit state: State, key: WeekKey, change: Edit) -> Text {
  claim if succeeds and (old state).is_consistent() { state.is_consistent() }

  var sheet = state.draft(key)
  reply = apply(edit sheet, key.1, change)
  if sheet.size() > max_items {
    fail Refusal(:full, "a week holds at most {max_items} entries and breaks")
  }

  if sheet.cards.size > max_people {
    fail Refusal(:full, "a week holds at most {max_people} people")
  }

  save(edit state, key, sheet)
  reply
}

// Enters adjustment mode, in which the draft begins as the week's closed entries.
pub fn adjust(edit state: State, key: WeekKey) -> Text {
  claim if succeeds and (old state).is_consistent() { state.is_consistent() }

  if state.stage(key) is :open { fail Refusal(:not_closed, "the week isn't closed") }
  save(edit state, key, state.latest_sheet(key))
  "OK adjusting"
}

pub fn discard(edit state: State, key: WeekKey) -> Text {
  claim if (old state).is_consistent() { state.is_consistent() }

  state.drafts.remove(key)
  "OK {state.stage(key).name}"
}

pub fn issues_in(state: State, key: WeekKey, sheet: Sheet) -> List<Issue> {
  (project, monday) = key
  longest_break = state.rules_for(monday).longest_break
  sheet.people().flat_map(person => {
    elsewhere = state.timeline(monday, person).apart_from(project)
    issues.find(person, sheet.cards[person], elsewhere, longest_break)
  })
}

fn save(edit state: State, key: WeekKey, take sheet: Sheet) {
  state.drafts.put(key, sheet)
  if state.drafts.count_under(key.0) > max_drafts {
    fail Refusal(:full, "a project has at most {max_drafts} weeks in progress")
  }
}

fn apply(edit sheet: Sheet, week: Week, change: Edit) -> Text {
  claim if succeeds and (old sheet).is_inside(week_span(week)) { sheet.is_inside(week_span(week)) }

  match change {
    :submit(submissions) => {
      first_id = sheet.last_id + 1
      for each in submissions {
        check_inside(week, each.span)
        _ = sheet.add(each.person, each.span, each.note)
      }

      return "OK entries {first_id} to {sheet.last_id}"
    }
    :drop(id) => sheet.drop(id)
    :split(id, at) => return "OK entry {sheet.split(id, at)}"
    :cut(id, unwanted) => if sheet.cut(id, unwanted) is some(second) { return "OK entry {second}" }
    :confirm_break(person, span) => {
      check_inside(week, span)
      sheet.add_break(person, span)
    }
  }

  "OK"
}

fn check_inside(monday: Week, span: Span) {
  if not week_span(monday).contains(span) {
    fail Refusal(:outside, "{week.show_span(span)} isn't inside the week of {monday}")
  }
}
