// What a signed-in connection remembers, and how it carries out a request.
import cores
import tasks
import server/rules
import ./access { may_use }
import ./bodies { Body }
import ./books { Cause, WeekKey }
import ./closing
import ./drafts
import ./invoice_commands
import ./invoices { Invoices }
import ./pace
import ./protocol { Command }
import ./queries
import ./refusal { Refusal }
import ./state { database, State }
import ./terms

pub data Session { user: Text, open_week: WeekKey? = none }

pub data Reply { text: Text, is_last: Bool = false }

// A command that has to wait is given up if its caller `has_gone` meanwhile.
pub fn Session.respond(edit self, line: [u8], body: Body, has_gone: fn() -> Bool) -> Reply {
  // **Access.** A query is only answered from a state in which this user may use the project.
  claim before queries.about_week(state, key, _) { may_use(state, old @user, key.0) }
  claim before queries.about_project(state, project, _) { may_use(state, old @user, project) }
  claim before queries.reprint(state, project, _) { may_use(state, old @user, project) }
  claim before terms.set(_, user, _, _) { user == old @user }
  claim before terms.set_reference(_, user, _, _) { user == old @user }
  claim @user == old @user

  // The same goes for each command, whether or not it comes through `carry_out`.
  claim before drafts.edit_draft(state, key, _) { may_use(state, old @user, key.0) }
  claim before drafts.discard(state, key) { may_use(state, old @user, key.0) }
  claim before drafts.adjust(state, key) { may_use(state, old @user, key.0) }
  claim before closing.close(state, key, _, _) { may_use(state, old @user, key.0) }
  claim before closing.post_adjustment(state, key, _) { may_use(state, old @user, key.0) }

  // Only the admin issues or voids an invoice, by any route.
  claim before Invoices.issue(_, _, _) { old @user == "admin" }
  claim before Invoices.void(_, _, _) { old @user == "admin" }

  // If an OPEN is refused, the requests that were sent after it mustn't reach another week.
  if protocol.verb_of(line) is some(:open) { @open_week = none }

  text = match protocol.parse(line, body) {
    :set(setting) => database.change(
      rules.no_caller(),
      (state, tx) => terms.set(edit state, @user, tx.now, setting),
    )
    :reference(project, reference) => database.change(
      rules.no_caller(),
      (state, _) => terms.set_reference(edit state, @user, project, reference),
    )
    :open(key) => {
      state = database.state()
      access.check_lead(state, @user, key.0)
      @open_week = key
      "OK {state.stage(key).name}"
    }
    :command(command) => {
      key = @permitted_week(database.state())
      pace.save(@user, key, command, has_gone, (state, now) => @carry_out(edit state, command, now))
    }
    :query(query) => {
      state = database.state()
      key = @permitted_week(state)
      in_slices(() => queries.about_week(state, key, query))
    }
    :bill(project, period) => database.change(
      rules.no_caller(),
      (state, tx) => invoice_commands.bill(edit state, @user, tx.now, project, period),
    )
    :void(project, number, reason) => database.change(rules.no_caller(), (state, tx) => {
      invoice_commands.void(edit state, project, number, Cause { user: @user, at: tx.now, reason })
    })
    :report(project, report) => {
      state = database.state()
      access.check_lead(state, @user, project)
      in_slices(() => queries.about_project(state, project, report))
    }
    :quit => return Reply { text: "OK bye", is_last: true }
  }

  Reply { text }
}

fn Session.carry_out(self, edit state: State, command: Command, now: Moment) -> Text {
  // **Access.** A command needs the project's lead or the admin. It changes none of the terms, and
  // no other week's entries.
  claim if succeeds {
    @open_week is some(key)
      and may_use(old state, @user, key.0)
      and state.edits_only(key, old state)
  }

  key = @permitted_week(state)
  match command {
    :change(change) => drafts.edit_draft(edit state, key, change)
    :close => closing.close(edit state, key, @user, now)
    :discard => drafts.discard(edit state, key)
    :adjust => drafts.adjust(edit state, key)
    :post(reason) =>
      closing.post_adjustment(edit state, key, Cause { user: @user, at: now, reason })
  }
}

// The project may have been given to another lead since its week was opened.
fn Session.permitted_week(self, state: State) -> WeekKey {
  key = @open_week else fail Refusal(:no_week, "OPEN a week first")
  access.check_lead(state, @user, key.0)
  key
}

// Runs a query with regular pauses, so that a long statement doesn't hold up other leads.
fn in_slices(query: pure fn() -> Text fails Refusal allowing tasks.Pauses) -> Text {
  cores.compute(query) else fail Refusal(:busy, "try again later")
}
