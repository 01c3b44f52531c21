// The invoices that have been issued. Other modules can add to them only through `issue` and
// `void`.
import server/store
import ./books { Books, Cause }
import ./calendar { Period }
import ./names { Currency, Name }
import ./portions { Portions }
import ./refusal { Refusal }

// A project, and the number of one of its invoices.
pub type InvoiceKey = (Name, Int)

// It needs no copy of its lines, since a posting never changes.
pub data Invoice { period: Period, currency: Currency, cause: Cause, portions: Portions }

pub type Invoices {
  pub readonly issued: store.Table<InvoiceKey, Invoice> = store.Table(),

  // Voiding adds a row here, so that no row of either table ever changes.
  pub readonly voided: store.Table<InvoiceKey, Cause> = store.Table(),
}

pub Invoices is store.Tables

pub fn Invoices.new() -> Invoices { Invoices {} }

pub fn Invoices.invoice(self, key: InvoiceKey) -> Invoice {
  @issued.get(key) else fail Refusal(:missing, "there's no invoice {key.1}")
}

// What the project's invoices come to, apart from the void ones.
pub fn Invoices.billed(self, project: Name) -> i128 {
  var total: i128 = 0
  for row in @issued.all().under(project) {
    if not @voided.has(row.key()) { total += row.value().portions.total() }
  }

  total
}

// This is worked out from the invoices each time, so it can't come to disagree with them.
pub fn Invoices.unbilled(self, books: Books, project: Name) -> Portions {
  var left = portions.posted(books, project)
  for row in @issued.all().under(project) {
    if not @voided.has(row.key()) { left.remove_all(row.value().portions) }
  }

  left
}

// Returns its number.
pub fn Invoices.issue(edit self, project: Name, take invoice: Invoice) -> Int {
  number = @issued.count_under(project) + 1
  @issued.insert((project, number), invoice)
  number
}

pub fn Invoices.void(edit self, key: InvoiceKey, cause: Cause) {
  _ = @invoice(key)
  if @voided.has(key) { fail Refusal(:closed, "invoice {key.1} is already void") }
  @voided.insert(key, cause)
}
