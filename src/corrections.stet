// Takes corrected weight off the catch, before the morning is settled.
import ./book { Book, Catch, Holding, Offer, Problem }
import ./ledger { total_catches }
import ./record { Entry }
import ./stocks { Haul }
import ./units { Kg, Money }

// What the morning starts from, once its corrections are made.
pub data Corrected {
  catches: List<Catch>,
  holdings: List<Holding>,
  offers: List<Offer>,
  undone: List<Entry>,
}

pub fn apply(book: Book) -> Corrected {
  var catches = book.catches()
  corrected = total_catches(book.corrections.map(row => book.weigh(row)))
  var excess = copy corrected
  for edit each in catches { each.kg -= take_up_to(edit excess, each.haul(), each.kg) }

  undone = undo(book.record, edit excess)
  for haul, kg in excess {
    if kg > 0 {
      fail Problem.more_than_caught(haul, corrected[haul], corrected[haul] - kg)
    }
  }

  returned = undone.map(row => Holding { boat: row.holder(), stock: row.from, kg: row.quota() })
  Corrected {
    catches,
    holdings: book.holdings + returned,
    offers: book.offers + undone.filter_map(row => offer_again(book, row)),
    undone,
  }
}

// Takes up to `most` off a haul's excess, and returns how much that was.
fn take_up_to(edit excess: Map<Haul, Kg>, haul: Haul, most: Kg) -> Kg {
  edit left = excess.get(haul) else return 0
  kg: Kg = min(left, most)
  left -= kg
  kg
}

// Takes what it can of each haul's excess off its recorded rows, and returns the parts undone.
fn undo(recorded: [Entry], edit excess: Map<Haul, Kg>) -> List<Entry> {
  var rows = record.add_up(recorded.filter(row => excess.has(row.haul())))
  rows.sort_with(is_undone_before)

  var undone = List<Entry>()
  for row in rows {
    kg = take_up_to(edit excess, row.haul(), row.kg)
    if kg > 0 {
      undone.push(Entry { ..row, kg, fee: row.fee.map(fee => refund(fee, kg, row.kg)) })
    }
  }

  undone
}

fn is_undone_before(row: Entry, other: Entry) -> Bool {
  if row.haul() != other.haul() { return row.haul() < other.haul() }
  if stage(row) != stage(other) { return stage(row) < stage(other) }
  if dearness(row) != dearness(other) { return dearness(row) > dearness(other) }

  (row.from, row.holder(), row.rate) < (other.from, other.holder(), other.rate)
}

// Loans go first, then converted own covers, and the stock's own quota last.
fn stage(row: Entry) -> Int {
  if row.lender is not none { 0 } else if row.from != row.stock { 1 } else { 2 }
}

// What a kilogram of catch cost: money for a loan, and quota for an own cover.
fn dearness(row: Entry) -> i128 {
  if row.price is some(price) { i128(price.units) * i128(row.rate.units) } else { row.rate.units }
}

// The share of a fee for `undone` of a row's weight. Half a cent goes to the even cent.
fn refund(fee: Money, undone: Kg, whole: Kg) -> Money {
  proved require 0 < undone <= whole

  Money.units(fee.units.mul_div(undone.units, whole.units, :half_even) else never)
}

// An offer above today's highest price would get the next book refused.
fn offer_again(book: Book, row: Entry) -> Offer? {
  price = try row.price
  if book.max_prices.get(row.from) is some(highest) and price > highest { return none }

  Offer { boat: row.holder(), stock: row.from, kg: row.quota(), price }
}
