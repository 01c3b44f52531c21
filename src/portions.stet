// Divides the books into the portions that invoices are made of.
import ./books { Books, posted_to }
import ./calendar { Period }
import ./lines { amount_if_in, Lines, total }
import ./names { Name }
import ./week { Week }

// The lines that one of a project's statements or adjustments has in one period. A posting never
// changes, and BILL chooses lines by their period, so these are always billed together.
pub data Portion { monday: Week, posting: Int, period: Period }

// Some portions of one project, and what the lines of each come to.
pub data Portions { amounts: Map<Portion, Int> = Map() }

// A century at the highest rates wouldn't fit in an Int.
pub fn Portions.total(self) -> i128 {
  claim result == @sum()

  @amounts.values().sum(amount => i128(amount))
}

pub spec fn Portions.sum(self) -> Int { @amounts.values().sum() }

// Those of this period or an earlier one.
pub fn Portions.through(take self, period: Period) -> Portions {
  claim every portion: Portion {
    result.amounts.get(portion)
      == if portion.period <= period { (old @amounts).get(portion) } else { none }
  }

  @amounts.retain((portion, _) => portion.period <= period)
  self
}

pub fn Portions.remove_all(edit self, others: Portions) {
  claim every portion: Portion {
    @amounts.get(portion)
      == if others.amounts.has(portion) { none } else { (old @amounts).get(portion) }
  }

  spec has_them = every portion, amount in others.amounts {
    (old @amounts).get(portion) == some(amount)
  }

  claim if has_them { @sum() == (old self).sum() - others.sum() }

  for portion, _ in others.amounts {
    invariant every each: Portion {
      is_done = others.amounts.has(each) and not _rest.has(each)
      @amounts.get(each) == if is_done { none } else { (old @amounts).get(each) }
    }

    invariant if has_them {
      @sum() - _rest.entry_list().sum(each => each.value) == (old self).sum() - others.sum()
    }

    _ = @amounts.swap_remove(portion)
  }
}

// Whether the books have any line in it.
pub spec fn Portion.is_posted(self, books: Books, project: Name) -> Bool {
  books.postings.row((project, @monday, @posting)) is some(row) and row.lines.has_period(@period)
}

// Each of them has lines in the books, and its amount is theirs.
pub spec fn Portions.match_books(self, books: Books, project: Name) -> Bool {
  every portion, amount in @amounts {
    books.postings.row((project, portion.monday, portion.posting)) is some(row)
      and row.lines.has_period(portion.period)
      and amount == row.lines.amount_in(portion.period)
  }
}

// All that has been posted to the project.
pub fn posted(books: Books, project: Name) -> Portions {
  claim every portion: Portion {
    result.amounts.has(portion) == portion.is_posted(books, project)
  }

  claim result.match_books(books, project)
  claim result.sum() == books.posted_total(project)

  var found = Portions {}
  spec var unread = books.postings.contents()
  for row in books.postings.all().under(project) {
    invariant every portion: Portion {
      is_done = not _rest.rows_left().has((project, portion.monday, portion.posting))
      found.amounts.has(portion) == (is_done and portion.is_posted(books, project))
    }

    invariant found.match_books(books, project)
    invariant every key: (Name, Week, Int) {
      if key.0 == project { identical(unread.get(key), _rest.rows_left().get(key)) }
    }

    invariant found.sum() + posted_to(project, unread) == books.posted_total(project)

    (_, monday, number) = row.key()
    found.add(monday, number, row.value().lines)
    spec unread = unread.without(row.key())
  }

  found
}

fn Portions.add(edit self, monday: Week, posting: Int, lines: Lines) {
  claim every portion: Portion {
    before = (old @amounts).get(portion)
    if portion.monday == monday
        and portion.posting == posting
        and lines.has_period(portion.period) {
      @amounts.get(portion) is some(amount)
        and amount == (before else 0) + lines.amount_in(portion.period)
    } else {
      @amounts.get(portion) == before
    }
  }

  claim @sum() == (old self).sum() + total(lines)

  for label, charge in lines.charges {
    invariant @sum() + _rest.entry_list().sum(line => line.value.amount)
      == (old self).sum() + total(lines)
    invariant every portion: Portion {
      before = (old @amounts).get(portion)
      if portion.monday == monday and portion.posting == posting {
        has_begun = any done, _ in lines.charges {
          done.period == portion.period and not _rest.has(done)
        }

        to_come = _rest.entry_list().sum(line => amount_if_in(line, portion.period))
        @amounts.has(portion) == (before is not none or has_begun)
          and (@amounts.get(portion) else 0) + to_come
            == (before else 0) + lines.amount_in(portion.period)
      } else {
        @amounts.get(portion) == before
      }
    }

    @amounts.get_or_insert(Portion { monday, posting, period: label.period }, 0) += charge.amount
  }
}
