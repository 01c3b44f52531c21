// The commands that only read. A reply's lines each begin with "* ", until the last.
part invoice_replies

import ./books { Books, Cause, Posting, WeekKey }
import ./calendar { Period }
import ./closing
import ./drafts
import ./lines { Charge }
import ./names { Name, Note }
import ./portions { Portions }
import ./protocol { Query, Report }
import ./refusal { Refusal }
import ./sheet { Sheet }
import ./state { State }
import ./week { minute_of, show_minute, show_span, Week }

pub fn about_week(state: State, key: WeekKey, query: Query) -> Text {
  match query {
    :entries => entries(state.latest_sheet(key))
    :issues => {
      found = drafts.issues_in(state, key, state.draft(key))
      listing(found.map(issue => issue.line()), "{found.size}")
    }
    :preview => {
      lines = closing.preview(state, key)
      listing(lines.shown(), "{lines.amount()} {state.client_of(key.0).currency}")
    }
    :statement => {
      posting = state.books.postings.get((key.0, key.1, 0))
        else fail Refusal(:not_closed, "the week isn't closed")
      document(0, posting)
    }
    :adjustments => adjustments(state, key)
    :adjustment(number) => {
      if number > 0 and state.books.postings.get((key.0, key.1, number)) is some(posting) {
        return document(number, posting)
      }

      fail Refusal(:missing, "there's no adjustment {number}")
    }
  }
}

pub fn about_project(state: State, project: Name, report: Report) -> Text {
  match report {
    :weeks => weeks(state, project)
    :invoice(period) => period_total(state, project, period)
    :unbilled(period) => unbilled(state, project, period)
    :reprint(number) => reprint(state, project, number)
    :bills => bills(state, project)
  }
}

fn listing(items: [Text], summary: Str) -> Text {
  var reply = ""
  for item in items { reply.add("* {item}\n") }

  reply + "OK {summary}"
}

fn entries(sheet: Sheet) -> Text {
  var items = List<Text>()
  for person in sheet.people() {
    card = sheet.cards[person]
    for entry in card.in_order() {
      items.push("entry {entry.id} {person} {show_span(entry.span)} {entry.note}".trim_end())
    }

    for span in card.breaks { items.push("break {person} {show_span(span)}") }
  }

  listing(items, "{items.size}")
}

// The statement and each adjustment, and then the corrected total.
fn adjustments(state: State, key: WeekKey) -> Text {
  corrected = state.books.corrected.get(key) else fail Refusal(:not_closed, "the week isn't closed")
  var items = List<Text>()
  for row in state.books.postings.all().under(key) {
    posting = row.value()
    items.push("{title(row.key().2)} amount={posting.lines.amount()} {signature(posting.cause)}")
  }

  listing(items, "{corrected.amount()} {state.client_of(key.0).currency}")
}

fn weeks(state: State, project: Name) -> Text {
  keys = state.weeks_of(project)
  listing(keys.map(key => "week {key.1} {state.stage(key).name}"), "{keys.size}")
}

// INVOICE's reply: what each statement and adjustment charges in one of the client's periods.
fn period_total(state: State, project: Name, period: Period) -> Text {
  var items = List<Text>(), total = 0
  (first, last) = calendar.firm_dates_around(period)
  for key in state.books.closed_weeks(project, first.monday(), last) {
    for row in state.books.postings.all().under(key) {
      lines = row.value().lines.in_period(period)
      if lines.charges.is_empty() { continue }
      items.push("{title(row.key().2)} {key.1} amount={lines.amount()}")
      total += lines.amount()
    }
  }

  listing(items, "{total} {state.client_of(project).currency}")
}

// This reads nothing but the posting, so it never changes.
fn document(number: Int, posting: Posting) -> Text {
  (project, monday) = posting.week
  heading = "{title(number)} {project} {monday} client={posting.client} {signature(posting.cause)}"
  var items: List<Text> = [heading]
  items.append(posting.lines.shown())
  listing(items, "{posting.lines.amount()} {posting.currency}")
}

fn title(number: Int) -> Text {
  if number == 0 { "statement" } else { "adjustment {number}" }
}

fn signature(cause: Cause) -> Text {
  "by={cause.user} at={show_minute(minute_of(cause.at))} {cause.reason}".trim_end()
}
