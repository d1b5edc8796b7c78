// The year's own covers and loans, which each book hands on to the next.
import ./stocks { Account, Haul, Name, Stock }
import ./units { Kg, Money, Price, Quota, Rate, TooLarge }

// `kg` of a boat's catch of `stock`, covered by quota of the stock `from`. Only a loan has the last
// three fields.
pub data Entry {
  boat: Name,
  stock: Stock,
  accidental: Bool = false,
  kg: Kg,
  from: Stock,
  rate: Rate,
  lender: Name? = none,
  price: Price? = none,
  fee: Money? = none,
}

pub fn Entry.haul(self) -> Haul { Haul { boat: @boat, stock: @stock, accidental: @accidental } }

// The boat whose quota it was.
pub fn Entry.holder(self) -> Name { @lender else @boat }

pub fn Entry.account(self) -> Account { Account { boat: @holder(), stock: @from } }

internal fn Entry.quota(self) -> Quota {
  Quota.units(@kg.units.checked_mul(@rate.units) else fail TooLarge {})
}

// An own cover costs nothing.
internal fn Entry.paid(self) -> Money { @fee else 0 }

// Today's conversions and highest prices don't come into it, since the row may be older than they.
pub spec fn Entry.is_sound(self) -> Bool {
  @kg > 0
    and (@lender is none) == (@price is none)
    and (@lender is none) == (@fee is none)
    and if @from == @stock { @rate == 1 }
}

pub table Fault  | message: Str {
  no_weight      | "has no weight"
  part_of_a_loan | "must have all of lender, price and fee, or none of them"
  own_rate       | "covers a stock by itself at a rate other than 1"
}

internal fn Entry.fault(self) -> Fault? {
  claim (result is none) == @is_sound()

  if @kg == 0 { return :no_weight }
  if (@lender is none) != (@price is none) or (@lender is none) != (@fee is none) {
    return :part_of_a_loan
  }

  if @from == @stock and @rate != 1 { return :own_rate }
  none
}

// All of a row but its amounts. A haul's own covers sort before its loans.
pub data Terms { haul: Haul, is_loan: Bool, holder: Name, from: Stock, rate: Rate, price: Price }

pub Terms is Ordered

internal fn Entry.terms(self) -> Terms {
  Terms {
    haul: @haul(),
    is_loan: @lender is not none,
    holder: @holder(),
    from: @from,
    rate: @rate,
    price: @price else 0,
  }
}

data Total { kg: Kg = 0, fee: Money = 0 }

// One row for each set of terms, in their order.
pub fn add_up(rows: [Entry]) -> List<Entry> {
  var totals = Map<Terms, Total>()
  add_rows(edit totals, rows)
  list_rows(totals)
}

// The same for a record with some parts undone and some rows added. A row with no weight goes.
pub fn update(rows: [Entry], undone: [Entry], added: [Entry]) -> List<Entry> {
  var totals = Map<Terms, Total>()
  add_rows(edit totals, rows)
  subtract_rows(edit totals, undone)
  add_rows(edit totals, added)
  list_rows(totals)
}

fn add_rows(edit totals: Map<Terms, Total>, rows: [Entry]) {
  for row in rows {
    edit total = totals.get_or_insert(row.terms(), Total {})
    total.kg = total.kg.checked_add(row.kg) else fail TooLarge {}
    total.fee = total.fee.checked_add(row.paid()) else fail TooLarge {}
  }
}

// Only another book's settlement can undo more than was recorded.
fn subtract_rows(edit totals: Map<Terms, Total>, rows: [Entry]) {
  for row in rows {
    edit total = totals.get_or_insert(row.terms(), Total {})
    if row.kg > total.kg or row.paid() > total.fee { fail TooLarge {} }
    total.kg -= row.kg
    total.fee -= row.paid()
  }
}

fn list_rows(totals: Map<Terms, Total>) -> List<Entry> {
  var rows = List<Entry>()
  for entry in totals.entry_list().sorted_by(each => each.key) {
    if entry.value.kg > 0 { rows.push(entry.key.row(entry.value)) }
  }

  rows
}

fn Terms.row(self, total: Total) -> Entry {
  Haul { boat, stock, accidental } = @haul
  cover = Entry { boat, stock, accidental, kg: total.kg, from: @from, rate: @rate }
  if @is_loan {
    Entry { ..cover, lender: @holder, price: @price, fee: total.fee }
  } else {
    cover
  }
}
