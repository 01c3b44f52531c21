// The commands that only read. A reply's lines each begin with "* ", until the last.
import ./drafts
import ./protocol { Query }
import ./sheet { Sheet }
import ./state { State, WeekKey }
import ./week { show_span }

pub fn about_week(state: State, key: WeekKey, query: Query) -> Text {
  match query {
    :entries => entries(state.draft(key))
    :issues => {
      found = drafts.issues_in(state, key, state.draft(key))
      listing(found.map(issue => issue.line()), "{found.size}")
    }
  }
}

fn listing(items: [Text], summary: Str) -> Text {
  var reply = ""
  for item in items { reply.add("* {item}\n") }

  reply + "OK {summary}"
}

fn entries(sheet: Sheet) -> Text {
  var items = List<Text>()
  for person in sheet.people() {
    card = sheet.cards[person]
    for entry in card.in_order() {
      items.push("entry {entry.id} {person} {show_span(entry.span)} {entry.note}".trim_end())
    }

    for span in card.breaks { items.push("break {person} {show_span(span)}") }
  }

  listing(items, "{items.size}")
}
