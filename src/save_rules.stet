// The rules that every change to the saved data has to follow.
part of state

pub State is saved_state.Stored {
  fn rules(before: State, after: State, edit tx: saved_state.Tx) {
    // These are proved of every command, and never run. The tests that break a rule skip the proof.
    if not tx.skips_proof {
      proved require after.books.follows(before.books)
      proved require if before.is_consistent() { after.is_consistent() }
      proved require after.invoices.follows(before.invoices)
      proved require if before.has_valid_invoices() { after.has_valid_invoices() }
      proved require after.passes_no_terms_on(before)
    }

    // These are checked after every change, and nothing is saved if one is broken.
    tx.guard_rule(
      "a statement or an adjustment is never changed or removed",
      postings_are_kept(before, after),
    )
    tx.guard_rule(
      "a statement and its adjustments add up to the corrected total",
      postings_add_up(before, after),
    )
    tx.guard_rule(
      "an invoice never changes, except for being marked void",
      invoices_are_kept(before, after),
    )
    tx.guard_rule(
      "the lines have just the minutes that are booked",
      lines_match_bookings(before, after),
    )
    tx.guard_rule(
      "a period is charged for just the minutes that its caps allow",
      charges_match_caps(before, after),
    )
  }
}

// **One client's terms.** A project that has just been given another client has no reference, and
// no contract for any period. So those that it has later were set for the client that it has then.
pub spec fn State.passes_no_terms_on(self, earlier: State) -> Bool {
  every project: Name {
    if @projects.row(project)?.client != earlier.projects.row(project)?.client {
      @references.row(project) is none
        and every period: Period { @contracts.row((project, period)) is none }
    }
  }
}

// ## Checks of rules that are also proved

fn postings_are_kept(before: State, after: State) -> Bool {
  after.books.postings.all_old_rows(before.books.postings, _ => false)
}

fn postings_add_up(before: State, after: State) -> Bool {
  after.books.postings.totals_match(
    before.books.postings,
    key: posting => posting.week,
    amount: posting => posting.lines.amount(),
    totals: after.books.corrected,
    totals_before: before.books.corrected,
    total: lines => lines.amount(),
  )
}

fn invoices_are_kept(before: State, after: State) -> Bool {
  after.invoices.issued.all_old_rows(before.invoices.issued, _ => false)
    and after.invoices.voided.all_old_rows(before.invoices.voided, _ => false)
}

// ## Minutes

fn lines_match_bookings(before: State, after: State) -> Bool {
  each_week_matches = after.books.corrected.all_changes(before.books.corrected, (key, _, lines) => {
    lines is some(corrected) and after.has_booked(key, corrected)
  })

  booked = after.timelines.total_change(before.timelines, timeline => timeline.all_work().size())
  on_lines = after.books.corrected.total_change(before.books.corrected, lines => lines.minutes())
  each_week_matches and booked == on_lines
}

// Whether each person has as many minutes on the lines as their timeline gives the project.
fn State.has_booked(self, key: WeekKey, lines: Lines) -> Bool {
  var on_lines = Map<Name, Int>()
  for label, charge in lines.charges { on_lines.get_or_insert(label.person, 0) += charge.minutes }

  on_lines.all((person, minutes) => @timeline(key.1, person).work_on(key.0).size() == minutes)
}

// ## Caps

fn charges_match_caps(before: State, after: State) -> Bool {
  after.periods_changed_since(before).all(((project, period)) => after.keeps_caps(project, period))
}

// Each project's billing periods in which a line or the contract has changed.
fn State.periods_changed_since(self, before: State) -> Set<(Name, Period)> {
  var changed = Set<(Name, Period)>()
  _ = @books.corrected.all_changes(before.books.corrected, ((project, _), was, now) => {
    if was is some(lines) {
      changed.extend(lines.periods().map(period => (project, period)))
    }

    if now is some(lines) {
      changed.extend(lines.periods().map(period => (project, period)))
    }

    true
  })

  _ = @contracts.all_changes(before.contracts, ((project, from), _, _) => {
    for period in from.through(calendar.last_period) {
      if period != from and @contracts.has((project, period)) { break }
      changed.add((project, period))
    }

    true
  })

  changed
}

fn State.keeps_caps(self, project: Name, period: Period) -> Bool {
  (first, last) = calendar.firm_dates_around(period)
  weeks = @books.closed_weeks(project, first.monday(), last)
  if weeks.is_empty() { return true }
  var audit = CapAudit(period, @contract_for(project, period) else return false)
  for key in weeks {
    if @books.corrected.read(key, lines => audit.passes(lines)) != true { return false }
  }

  true
}
