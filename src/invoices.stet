// The invoices that have been issued. Other modules can add to them only through `issue` and
// `void`.
import server/store
import ./books { Books, Cause }
import ./calendar { Period }
import ./names { Currency, Name, Note }
import ./portions { Portion, Portions }
import ./refusal { Refusal }

// A project, and the number of one of its invoices.
pub type InvoiceKey = (Name, Int)

// It needs no copy of its lines, since a posting never changes.
pub data Invoice {
  period: Period,
  currency: Currency,
  cause: Cause,
  portions: Portions,
  reference: Note? = none,  // the project's, when this was issued
}

pub type Invoices {
  pub readonly issued: store.Table<InvoiceKey, Invoice> = store.Table(),

  // Voiding adds a row here, so that no row of either table ever changes.
  pub readonly voided: store.Table<InvoiceKey, Cause> = store.Table(),
}

pub Invoices is store.Tables

pub fn Invoices.new() -> Invoices { Invoices {} }

pub fn Invoices.invoice(self, key: InvoiceKey) -> Invoice {
  @issued.get(key) else fail Refusal(:missing, "there's no invoice {key.1}")
}

// What the project's invoices come to, apart from the void ones.
pub fn Invoices.billed(self, project: Name) -> i128 {
  claim result == @billed_total(project)

  var total: i128 = 0
  spec var unread = @issued.contents()
  for row in @issued.all().under(project) {
    invariant every number: Int {
      identical(unread.get((project, number)), _rest.rows_left().get((project, number)))
    }

    invariant total + @billed_by(project, unread) == @billed_total(project)

    if not @voided.has(row.key()) { total += row.value().portions.total() }
    spec unread = unread.without(row.key())
  }

  total
}

// This is worked out from the invoices each time, so it can't come to disagree with them.
pub fn Invoices.unbilled(self, books: Books, project: Name) -> Portions {
  claim every portion: Portion {
    result.amounts.has(portion) == @is_unbilled(books, project, portion)
  }

  claim result.match_books(books, project)
  claim if @bill_once() and @match_books(books) {
    @billed_total(project) + result.sum() == books.posted_total(project)
  }

  var left = portions.posted(books, project)
  spec var unread = @issued.contents()
  for row in @issued.all().under(project) {
    invariant every number: Int {
      identical(unread.get((project, number)), _rest.rows_left().get((project, number)))
    }

    invariant left.match_books(books, project)
    invariant if @bill_once() and @match_books(books) {
      @billed_total(project) - @billed_by(project, unread) + left.sum()
        == books.posted_total(project)
    }

    invariant every portion: Portion {
      left.amounts.has(portion)
        == (portion.is_posted(books, project) and every number: Int {
          _rest.rows_left().has((project, number)) or not @bills((project, number), portion)
        })
    }

    if not @voided.has(row.key()) {
      taken = row.value().portions
      prove every portion: Portion {
        taken.amounts.has(portion) == @bills((project, row.key().1), portion)
      }

      prove if @bill_once() and @match_books(books) {
        every portion, amount in taken.amounts { left.amounts.get(portion) == some(amount) }
      } by {
        prove taken.match_books(books, project)
        prove every portion: Portion, number: Int {
          if taken.amounts.has(portion) and @bills((project, number), portion) {
            number == row.key().1
          }
        }

        prove every portion, _ in taken.amounts { portion.is_posted(books, project) }
        prove every portion, _ in taken.amounts { left.amounts.has(portion) }
      }

      left.remove_all(taken)
    }

    spec unread = unread.without(row.key())
  }

  left
}

// Returns its number.
pub fn Invoices.issue(edit self, project: Name, take invoice: Invoice) -> Int {
  claim @follows(old self)
  claim if (old self).are_numbered() { @are_numbered() }

  number = @issued.count_under(project) + 1
  @issued.insert((project, number), invoice)
  number
}

pub fn Invoices.void(edit self, key: InvoiceKey, cause: Cause) {
  claim @follows(old self)
  claim if (old self).are_numbered() { @are_numbered() }

  // Any invoice can be voided once, and no other is voided with it.
  claim succeeds == ((old @issued).row(key) is not none and (old @voided).row(key) is none)
  claim if succeeds { @voided.row(key) is not none }
  claim @voided.differs_only_at(old @voided, key) and identical(@issued, old @issued)

  _ = @invoice(key)
  if @voided.has(key) { fail Refusal(:closed, "invoice {key.1} is already void") }
  @voided.insert(key, cause)
}

// **Invoices never change.** Every earlier one is still there, and is still void if it was.
pub spec fn Invoices.follows(self, earlier: Invoices) -> Bool {
  every key: InvoiceKey {
    (earlier.issued.row(key) is none or identical(@issued.row(key), earlier.issued.row(key)))
      and (earlier.voided.row(key) is none or identical(@voided.row(key), earlier.voided.row(key)))
  }
}

// **Numbers.** A project's run from 1 with no holes, and none is void before it's issued.
pub spec fn Invoices.are_numbered(self) -> Bool {
  every project: Name, number: Int {
    if 1 <= number <= @issued.count_in(:under(project)) {
      @issued.row((project, number)) is not none
    } else {
      @issued.row((project, number)) is none and @voided.row((project, number)) is none
    }
  }
}

// Whether the portion's lines are on this invoice, and it isn't void.
pub spec fn Invoices.bills(self, key: InvoiceKey, portion: Portion) -> Bool {
  @issued.row(key) is some(invoice)
    and invoice.portions.amounts.has(portion)
    and @voided.row(key) is none
}

pub spec fn Invoices.is_unbilled(self, books: Books, project: Name, portion: Portion) -> Bool {
  portion.is_posted(books, project) and every number: Int { not @bills((project, number), portion) }
}

// **Invoicing once.** No client is asked to pay for a line twice.
pub spec fn Invoices.bill_once(self) -> Bool {
  every project: Name, one: Int, other: Int, portion: Portion {
    if @bills((project, one), portion) and @bills((project, other), portion) { one == other }
  }
}

// Nor for anything but the lines of that project's statements and adjustments.
pub spec fn Invoices.match_books(self, books: Books) -> Bool {
  every key: InvoiceKey {
    if @issued.row(key) is some(invoice) { invoice.portions.match_books(books, key.0) }
  }
}

pub spec fn Invoices.billed_total(self, project: Name) -> Int {
  @billed_by(project, @issued.contents())
}

spec fn Invoices.billed_by(self, project: Name, rows: SpecMap<InvoiceKey, Invoice>) -> Int {
  rows.entry_list().sum(row => {
    if row.key.0 == project and @voided.row(row.key) is none { row.value.portions.sum() } else { 0 }
  })
}
