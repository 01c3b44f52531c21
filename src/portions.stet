// Divides the books into the portions that invoices are made of.
import ./books { Books }
import ./calendar { Period }
import ./lines { Lines }
import ./names { Name }
import ./week { Week }

// The lines that one of a project's statements or adjustments has in one period. A posting never
// changes, and BILL chooses lines by their period, so these are always billed together.
pub data Portion { monday: Week, posting: Int, period: Period }

// Some portions of one project, and what the lines of each come to.
pub data Portions { amounts: Map<Portion, Int> = Map() }

// A century at the highest rates wouldn't fit in an Int.
pub fn Portions.total(self) -> i128 { @amounts.values().sum(amount => i128(amount)) }

// Those of this period or an earlier one.
pub fn Portions.through(take self, period: Period) -> Portions {
  @amounts.retain((portion, _) => portion.period <= period)
  self
}

pub fn Portions.remove_all(edit self, others: Portions) {
  for portion, _ in others.amounts { _ = @amounts.swap_remove(portion) }
}

// All that has been posted to the project.
pub fn posted(books: Books, project: Name) -> Portions {
  var found = Portions {}
  for row in books.postings.all().under(project) {
    (_, monday, number) = row.key()
    found.add(monday, number, row.value().lines)
  }

  found
}

fn Portions.add(edit self, monday: Week, posting: Int, lines: Lines) {
  for label, charge in lines.charges {
    @amounts.get_or_insert(Portion { monday, posting, period: label.period }, 0) += charge.amount
  }
}
