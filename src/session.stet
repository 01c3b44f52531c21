// What a signed-in connection remembers, and how it carries out a request.
import cores
import tasks
import server/rules
import ./access { may_use }
import ./invoice_commands
import ./bodies { Body }
import ./books { Cause, WeekKey }
import ./closing
import ./drafts
import ./invoices { Invoices }
import ./pace
import ./protocol { Command }
import ./queries
import ./refusal { Refusal }
import ./state { database, State }
import ./terms

const max_tries_to_discard = 100

pub data Session { user: Text, open_week: WeekKey? = none }

pub data Reply { text: Text, is_last: Bool = false }

// A command would save this much more than its user has waited for.
type Shortfall { bytes: Int }

// A command that has to wait is given up if its caller `has_gone` meanwhile.
pub fn Session.respond(edit self, line: [u8], body: Body, has_gone: fn() -> Bool) -> Reply {
  // **Access.** A query is only answered from a state in which this user may use the project.
  claim before queries.about_week(state, key, _) { may_use(state, old @user, key.0) }
  claim before queries.about_project(state, project, _) { may_use(state, old @user, project) }
  claim before queries.reprint(state, project, _) { may_use(state, old @user, project) }
  claim before terms.set(_, user, _, _) { user == old @user }
  claim before invoice_commands.set_reference(_, user, _, _) { user == old @user }
  claim @user == old @user

  // The same goes for each command, whether or not it comes through `carry_out`.
  claim before drafts.edit_draft(state, key, _) { may_use(state, old @user, key.0) }
  claim before drafts.discard(state, key) { may_use(state, old @user, key.0) }
  claim before drafts.adjust(state, key) { may_use(state, old @user, key.0) }
  claim before closing.close(state, key, _, _) { may_use(state, old @user, key.0) }
  claim before closing.post_adjustment(state, key, _) { may_use(state, old @user, key.0) }

  // Only the admin issues or voids an invoice, by any route.
  claim before Invoices.issue(_, _, _) { old @user == "admin" }
  claim before Invoices.void(_, _, _) { old @user == "admin" }

  // If an OPEN is refused, the requests that were sent after it mustn't reach another week.
  if protocol.verb_of(line) is some(:open) { @open_week = none }

  text = match protocol.parse(line, body) {
    :set(setting) => database.change(
      rules.no_caller(),
      (state, tx) => terms.set(edit state, @user, tx.now, setting),
    )
    :open(key) => {
      state = database.state()
      access.check_lead(state, @user, key.0)
      @open_week = key
      "OK {state.stage(key).name}"
    }
    :command(:discard) => @discard(has_gone)
    :command(command) => @save_at_pace(command, has_gone)
    :query(query) => {
      state = database.state()
      key = @permitted_week(state)
      in_slices(() => queries.about_week(state, key, query))
    }
    :reference(project, reference) => database.change(
      rules.no_caller(),
      (state, _) => invoice_commands.set_reference(edit state, @user, project, reference),
    )
    :bill(project, period) => database.change(
      rules.no_caller(),
      (state, tx) => invoice_commands.bill(edit state, @user, tx.now, project, period),
    )
    :void(project, number, reason) => database.change(rules.no_caller(), (state, tx) => {
      invoice_commands.void(edit state, project, number, Cause { user: @user, at: tx.now, reason })
    })
    :report(project, report) => {
      state = database.state()
      access.check_lead(state, @user, project)
      in_slices(() => queries.about_project(state, project, report))
    }
    :quit => return Reply { text: "OK bye", is_last: true }
  }

  Reply { text }
}

// Only carrying a command out shows what it saves. If that's more than its user has waited for,
// nothing is saved, and it's carried out afresh once they've waited for the rest.
fn Session.save_at_pace(self, command: Command, has_gone: fn() -> Bool) -> Text {
  var allowed = 0, needed = @estimate(command)
  loop {
    pace.wait_to_save(@user, needed, has_gone)
    allowed += needed
    return @save_within(allowed, command) catch Shortfall(shortfall) {
      needed = shortfall.bytes
      continue
    }
  }
}

// The store has each change do a share of rewriting its log, and in full memory a large row's share
// doesn't fit. DISCARD is the cure for full memory, so it waits for the rewrite to move on.
fn Session.discard(self, has_gone: fn() -> Bool) -> Text {
  for _ in 0..max_tries_to_discard {
    return tasks.isolated(() => @save_at_pace(:discard, has_gone)) catch tasks.StopReport(stop) {
      if stop.reason is not :memory { break }
      pace.pause(100ms, has_gone)
      continue
    }
  }

  panic("DISCARD was stopped")
}

fn Session.save_within(self, allowed: Int, command: Command) -> Text {
  database.change(rules.no_caller(), (state, tx) => {
    before = copy state
    reply = @carry_out(edit state, command, tx.now)
    bytes = pace.measure(before, state, @permitted_week(state), command)
    if bytes > allowed { fail Shortfall { bytes: bytes - allowed } }
    reply
  })
}

fn Session.carry_out(self, edit state: State, command: Command, now: Moment) -> Text {
  // **Access.** A command needs the project's lead or the admin. It changes none of the terms, no
  // reference, and no other week's entries.
  claim if succeeds {
    @open_week is some(key)
      and may_use(old state, @user, key.0)
      and state.edits_only(key, old state)
      and identical(state.references, (old state).references)
  }

  key = @permitted_week(state)
  match command {
    :change(change) => drafts.edit_draft(edit state, key, change)
    :close => closing.close(edit state, key, @user, now)
    :discard => drafts.discard(edit state, key)
    :adjust => drafts.adjust(edit state, key)
    :post(reason) =>
      closing.post_adjustment(edit state, key, Cause { user: @user, at: now, reason })
  }
}

fn Session.estimate(self, command: Command) -> Int {
  state = database.state()
  pace.estimate(state, @permitted_week(state), command)
}

// The project may have been given to another lead since its week was opened.
fn Session.permitted_week(self, state: State) -> WeekKey {
  key = @open_week else fail Refusal(:no_week, "OPEN a week first")
  access.check_lead(state, @user, key.0)
  key
}

// Runs a query with regular pauses, so that a long statement doesn't hold up other leads.
fn in_slices(query: pure fn() -> Text fails Refusal allowing tasks.Pauses) -> Text {
  cores.compute(query) else fail Refusal(:busy, "try again later")
}
