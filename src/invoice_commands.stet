// BILL and VOID, the admin's commands on invoices.
import ./access
import ./books { Cause }
import ./calendar { Period }
import ./invoices { Invoice }
import ./names { Name }
import ./portions { Portion }
import ./queries
import ./refusal { Refusal }
import ./state { State }

// Issues an invoice of the unbilled lines of this period or earlier. Returns the reply.
pub fn bill(edit state: State, user: Str, now: Moment, project: Name, period: Period) -> Text {
  claim if succeeds { user == "admin" }
  claim if (old state).is_consistent() { state.is_consistent() }
  claim if (old state).has_valid_invoices() { state.has_valid_invoices() }

  // The next invoice has all of those lines, and no others.
  claim if succeeds {
    number = (old state).invoices.issued.count_in(:under(project)) + 1
    state.invoices.issued.row((project, number)) is some(invoice) and every portion: Portion {
      invoice.portions.amounts.has(portion)
        == (portion.period <= period
          and (old state).invoices.is_unbilled(state.books, project, portion))
    }
  }

  // It quotes this project's reference, which stays for the invoices after it.
  claim if succeeds {
    number = (old state).invoices.issued.count_in(:under(project)) + 1
    state.invoices.issued.row((project, number)) is some(invoice)
      and invoice.reference == (old state).references.row(project)
  }

  claim identical(state.references, (old state).references)

  access.check_admin(user, "issues invoices")
  currency = state.client_of(project).currency
  waiting = state.weeks_holding_up(project, period)
  if not waiting.is_empty() {
    fail Refusal(:unresolved, "UNBILLED lists {waiting.size} to close or post first")
  }

  due = state.invoices.unbilled(state.books, project).through(period)
  if due.amounts.is_empty() { fail Refusal(:empty, "there's nothing to bill") }
  cause = Cause { user, at: now, reason: "" }
  reference = state.references.get(project)
  number =
    state.invoices.issue(project, Invoice { period, currency, cause, portions: due, reference })
  queries.reprint(state, project, number)
}

// Cancels an invoice, which makes its lines unbilled again. Returns the reply.
pub fn void(edit state: State, project: Name, number: Int, cause: Cause) -> Text {
  claim if succeeds { cause.user == "admin" }
  claim if (old state).is_consistent() { state.is_consistent() }
  claim identical(state.references, (old state).references)

  access.check_admin(cause.user, "voids invoices")
  _ = state.project(project)
  state.invoices.void((project, number), cause)
  "OK void {number}"
}
