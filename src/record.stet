// The year's own covers and loans, which each book hands on to the next.
part proofs/record

import ./stocks { Account, Haul, Lot, Name, Stock }
import ./units { Kg, Money, Price, Quota, Rate, TooLarge }

// `kg` of a boat's catch of `stock`, covered by quota of the stock `from`. Only a loan has the last
// three fields.
pub data Entry {
  boat: Name,
  stock: Stock,
  accidental: Bool = false,
  kg: Kg,
  from: Stock,
  rate: Rate,
  lender: Name? = none,
  price: Price? = none,
  fee: Money? = none,
}

pub fn Entry.haul(self) -> Haul { Haul { boat: @boat, stock: @stock, accidental: @accidental } }

// The boat whose quota it was.
pub fn Entry.holder(self) -> Name { @lender else @boat }

pub fn Entry.account(self) -> Account { Account { boat: @holder(), stock: @from } }

internal fn Entry.quota(self) -> Quota {
  Quota.units(@kg.units.checked_mul(@rate.units) else fail TooLarge {})
}

// An own cover costs nothing.
internal fn Entry.paid(self) -> Money {
  if @lender is none { 0 } else { @fee else 0 }
}

// It has all of a loan's fields, or none.
pub spec fn Entry.has_whole_loan(self) -> Bool {
  (@lender is none) == (@price is none) and (@lender is none) == (@fee is none)
}

// Today's conversions and highest prices don't come into it, since the row may be older than they.
pub spec fn Entry.is_sound(self) -> Bool {
  @kg > 0 and @has_whole_loan() and if @from == @stock { @rate == 1 }
}

pub table Fault  | message: Str {
  no_weight      | "has no weight"
  part_of_a_loan | "must have all of lender, price and fee, or none of them"
  own_rate       | "covers a stock by itself at a rate other than 1"
}

internal fn Entry.fault(self) -> Fault? {
  claim (result is none) == @is_sound()

  if @kg == 0 { return :no_weight }
  if (@lender is none) != (@price is none) or (@lender is none) != (@fee is none) {
    return :part_of_a_loan
  }

  if @from == @stock and @rate != 1 { return :own_rate }
  none
}

// All of a row but its amounts. A haul's own covers sort before its loans.
pub data Terms { haul: Haul, is_loan: Bool, holder: Name, from: Stock, rate: Rate, price: Price }
  where is_loan or (holder == haul.boat and price == 0)

pub Terms is Ordered

internal fn Entry.terms(self) -> Terms {
  own = Terms { haul: @haul(), is_loan: false, holder: @boat, from: @from, rate: @rate, price: 0 }
  lender = @lender else return own
  Terms { ..own, is_loan: true, holder: lender, price: @price else 0 }
}

pub spec fn grams_under(rows: [Entry], terms: Terms) -> Int {
  rows.sum(row => if row.terms() == terms { row.kg.units } else { 0 })
}

pub spec fn cents_under(rows: [Entry], terms: Terms) -> Int {
  rows.sum(row => if row.terms() == terms { row.paid().units } else { 0 })
}

pub spec fn grams_recorded(rows: [Entry], haul: Haul) -> Int {
  rows.sum(row => if row.haul() == haul { row.kg.units } else { 0 })
}

// What the account's holder used or lent.
pub spec fn quota_recorded(rows: [Entry], account: Account) -> Int {
  rows.sum(row => if row.account() == account { row.kg.units * row.rate.units } else { 0 })
}

// What was lent from the lot.
pub spec fn lent_in(rows: [Entry], lot: Lot) -> Int {
  rows.sum(row => {
    is_same = row.lender == lot.boat and row.from == lot.stock and row.price == lot.price
    if is_same { row.kg.units * row.rate.units } else { 0 }
  })
}

pub spec fn cents_earned(rows: [Entry], boat: Name) -> Int {
  rows.sum(row => if row.lender == boat { row.paid().units } else { 0 })
}

pub spec fn cents_charged(rows: [Entry], boat: Name) -> Int {
  rows.sum(row => if row.boat == boat { row.paid().units } else { 0 })
}

pub spec fn total_quota(rows: [Entry]) -> Int { rows.sum(row => row.kg.units * row.rate.units) }

// Each row's total fits in 64 bits.
pub spec fn can_add_up(rows: [Entry]) -> Bool {
  every terms: Terms {
    grams_under(rows, terms) <= Int.max_value() and cents_under(rows, terms) <= Int.max_value()
  }
}

// No more is undone or refunded than was recorded, and a row that's all undone is all refunded.
pub spec fn is_part_of(undone: [Entry], rows: [Entry]) -> Bool {
  every terms: Terms {
    grams_under(undone, terms) <= grams_under(rows, terms)
      and cents_under(undone, terms) <= cents_under(rows, terms)
      and if grams_under(undone, terms) == grams_under(rows, terms) {
        cents_under(undone, terms) == cents_under(rows, terms)
      }
  }
}

data Total { kg: Kg = 0, fee: Money = 0 }

spec fn grams_at(totals: Map<Terms, Total>, terms: Terms) -> Int {
  if totals.get(terms) is some(total) { total.kg.units } else { 0 }
}

spec fn cents_at(totals: Map<Terms, Total>, terms: Terms) -> Int {
  if totals.get(terms) is some(total) { total.fee.units } else { 0 }
}

// One row for each set of terms, in their order.
pub fn add_up(rows: [Entry]) -> List<Entry> {
  claim if can_add_up(rows) { succeeds }
  claim if succeeds {
    every terms: Terms {
      grams_under(result, terms) == grams_under(rows, terms)
        and cents_under(result, terms)
          == if grams_under(rows, terms) > 0 { cents_under(rows, terms) } else { 0 }
    }
  }

  claim if succeeds {
    every row in result {
      row.kg > 0
        and row.has_whole_loan()
        and row.kg.units == grams_under(rows, row.terms())
        and row.paid().units == cents_under(rows, row.terms())
    }
  }

  var totals = Map<Terms, Total>()
  add_rows(edit totals, rows)
  list_rows(totals)
}

// The same for a record with some parts undone and some rows added. A row with no weight goes.
pub fn update(rows: [Entry], undone: [Entry], added: [Entry]) -> List<Entry> {
  claim if is_part_of(undone, rows) and can_add_up(rows + added) { succeeds }
  claim if succeeds {
    every terms: Terms {
      grams_under(result, terms) + grams_under(undone, terms)
        == grams_under(rows, terms) + grams_under(added, terms)
    }
  }

  claim if succeeds and is_part_of(undone, rows) and every row in added { row.kg > 0 } {
    every terms: Terms {
      cents_under(result, terms) + cents_under(undone, terms)
        == cents_under(rows, terms) + cents_under(added, terms)
    }
  }

  claim if succeeds
      and (every row in rows { row.is_sound() })
      and every row in added { row.is_sound() } {
    every row in result { row.is_sound() }
  }

  var totals = Map<Terms, Total>()
  add_rows(edit totals, rows)
  subtract_rows(edit totals, undone)
  add_rows(edit totals, added)
  list_rows(totals)
}

fn add_rows(edit totals: Map<Terms, Total>, rows: [Entry]) {
  claim if every terms: Terms {
    grams_at(old totals, terms) + grams_under(rows, terms) <= Int.max_value()
      and cents_at(old totals, terms) + cents_under(rows, terms) <= Int.max_value()
  } {
    succeeds
  }

  claim if succeeds {
    every terms: Terms {
      grams_at(totals, terms) == grams_at(old totals, terms) + grams_under(rows, terms)
        and cents_at(totals, terms) == cents_at(old totals, terms) + cents_under(rows, terms)
    }
  }

  for at, row in rows {
    invariant every terms: Terms {
      grams_at(totals, terms) == grams_at(old totals, terms) + grams_under(rows[..at], terms)
        and cents_at(totals, terms) == cents_at(old totals, terms) + cents_under(rows[..at], terms)
    }

    edit total = totals.get_or_insert(row.terms(), Total {})
    total.kg = total.kg.checked_add(row.kg) else fail TooLarge {}
    total.fee = total.fee.checked_add(row.paid()) else fail TooLarge {}
  }
}

// Only another book's settlement can undo more than was recorded.
fn subtract_rows(edit totals: Map<Terms, Total>, rows: [Entry]) {
  claim if every terms: Terms {
    grams_under(rows, terms) <= grams_at(old totals, terms)
      and cents_under(rows, terms) <= cents_at(old totals, terms)
  } {
    succeeds
  }

  claim if succeeds {
    every terms: Terms {
      grams_at(totals, terms) == grams_at(old totals, terms) - grams_under(rows, terms)
        and cents_at(totals, terms) == cents_at(old totals, terms) - cents_under(rows, terms)
    }
  }

  for at, row in rows {
    invariant every terms: Terms {
      grams_at(totals, terms) == grams_at(old totals, terms) - grams_under(rows[..at], terms)
        and cents_at(totals, terms) == cents_at(old totals, terms) - cents_under(rows[..at], terms)
    }

    edit total = totals.get_or_insert(row.terms(), Total {})
    if row.kg > total.kg or row.paid() > total.fee { fail TooLarge {} }
    total.kg -= row.kg
    total.fee -= row.paid()
  }
}

fn list_rows(totals: Map<Terms, Total>) -> List<Entry> {
  claim every terms: Terms { grams_under(result, terms) == grams_at(totals, terms) }
  claim every terms: Terms {
    cents_under(result, terms)
      == if terms.is_loan and grams_at(totals, terms) > 0 { cents_at(totals, terms) } else { 0 }
  }

  claim every row in result {
    row.kg > 0
      and row.has_whole_loan()
      and row.kg.units == grams_at(totals, row.terms())
      and if row.lender is not none { row.paid().units == cents_at(totals, row.terms()) }
  }

  var rows = List<Entry>()
  for terms, total in totals {
    if total.kg > 0 { rows.push(terms.row(total)) }
  }

  rows.sort_by(row => row.terms())
  rows
}

fn Terms.row(self, total: Total) -> Entry {
  Haul { boat, stock, accidental } = @haul
  cover = Entry { boat, stock, accidental, kg: total.kg, from: @from, rate: @rate }
  if @is_loan {
    Entry { ..cover, lender: @holder, price: @price, fee: total.fee }
  } else {
    cover
  }
}
