// Takes corrected weight off the catch, before the morning is settled.
import ./book {
  Book, Catch, Holding, Offer, Problem, are_safe_holdings, are_safe_offers, grams_in, offer_in,
  quota_in,
}
import ./record {
  Entry, Terms, can_add_up, cents_under, grams_recorded, grams_under, is_part_of, lent_in,
  quota_recorded, total_quota,
}
import ./stocks { Account, Haul, Lot }
import ./totals { grams_at, total_catches }
import ./units { Kg, Money, safe_catch }

// What the morning starts from, once its corrections are made.
pub data Corrected {
  catches: List<Catch>,
  holdings: List<Holding>,
  offers: List<Offer>,
  undone: List<Entry>,
}

// The quota that goes back on offer in a lot.
pub spec fn offered_again(book: Book, undone: [Entry], lot: Lot) -> Int {
  if book.allows_price(lot.stock, lot.price) { lent_in(undone, lot) } else { 0 }
}

// The row's refund is within half a cent of its share of the recorded fee.
pub spec fn is_fair_refund(row: Entry, recorded: [Entry]) -> Bool {
  is_share(
    row.paid().units,
    cents_under(recorded, row.terms()),
    row.kg.units,
    grams_under(recorded, row.terms()),
  )
}

spec fn is_share(cents: Int, fee: Int, grams: Int, whole: Int) -> Bool {
  -whole <= 2 * (cents * whole - fee * grams) <= whole
}

pub fn apply(book: Book) -> Corrected {
  proved require every row in book.record { row.is_sound() }
  claim if book.has_clear_weights() { never fails Problem } else { fails }
  claim if book.has_clear_weights() and book.has_safe_amounts() {
    succeeds
      and result.catches.sum(each => each.kg.units) <= safe_catch.units
      and are_safe_holdings(result.holdings)
      and are_safe_offers(result.offers)
  }

  claim if succeeds {
    every haul: Haul {
      grams_in(result.catches, haul) == book.grams_to_cover(haul)
        and grams_recorded(result.undone, haul) == book.grams_undone(haul)
    }
  }

  claim if succeeds {
    every account: Account {
      quota_in(result.holdings, account)
        == quota_in(book.holdings, account) + quota_recorded(result.undone, account)
    }
  }

  claim if succeeds {
    every lot: Lot {
      offer_in(result.offers, lot)
        == offer_in(book.offers, lot) + offered_again(book, result.undone, lot)
    }
  }

  claim if succeeds { is_part_of(result.undone, book.record) }
  claim if succeeds {
    every row in result.undone { row.kg > 0 and is_fair_refund(row, book.record) }
  }

  var landed = book.weigh_all(book.landings), uncovered = copy book.uncovered
  corrected = total_catches(book.weigh_all(book.corrections))
  var excess = copy corrected
  take_off(edit uncovered, edit excess)
  undone = undo(book.record, edit excess)
  take_off(edit landed, edit excess)
  for haul, kg in corrected {
    left = excess.get(haul) else 0
    if left > 0 { fail Problem.more_than_caught(haul, kg, kg - left) }
  }

  proof record.part_is_within(undone, book.record)
  Corrected {
    catches: landed + uncovered,
    holdings: book.holdings + returned_quota(undone),
    offers: book.offers + renewed_offers(book, undone),
    undone,
  }
}

// Takes what it can of each haul's excess off the catches.
fn take_off(edit catches: List<Catch>, edit excess: Map<Haul, Kg>) {
  claim catches.sum(each => each.kg.units) <= (old catches).sum(each => each.kg.units)
  claim every haul: Haul {
    grams_in(catches, haul) == max(grams_in(old catches, haul) - grams_at(old excess, haul), 0)
      and grams_at(excess, haul) == max(grams_at(old excess, haul) - grams_in(old catches, haul), 0)
  }

  for at, edit each in catches {
    invariant every haul: Haul {
      grams_in(catches[..at], haul)
          == max(grams_in((old catches)[..at], haul) - grams_at(old excess, haul), 0)
        and grams_at(excess, haul)
          == max(grams_at(old excess, haul) - grams_in((old catches)[..at], haul), 0)
    }

    each.kg -= take_up_to(edit excess, each.haul(), each.kg)
  }
}

// Takes up to `most` off a haul's excess, and returns how much that was.
fn take_up_to(edit excess: Map<Haul, Kg>, haul: Haul, most: Kg) -> Kg {
  edit left = excess.get(haul) else return 0
  kg: Kg = min(left, most)
  left -= kg
  kg
}

// Takes what it can of each haul's excess off its recorded rows, and returns the parts undone.
fn undo(recorded: [Entry], edit excess: Map<Haul, Kg>) -> List<Entry> {
  proved require every row in recorded { row.is_sound() }
  claim if can_add_up(recorded) { succeeds }
  claim if succeeds {
    every haul: Haul {
      grams_recorded(result, haul)
          == min(grams_at(old excess, haul), grams_recorded(recorded, haul))
        and grams_at(excess, haul) == grams_at(old excess, haul) - grams_recorded(result, haul)
    }
  }

  claim if succeeds { is_part_of(result, recorded) }
  claim if succeeds {
    every row in result {
      row.kg > 0 and row.has_whole_loan() and is_fair_refund(row, recorded)
    }
  }

  reached = recorded.filter(row => excess.has(row.haul()))
  prove every terms: Terms {
    if excess.has(terms.haul) {
      grams_under(reached, terms) == grams_under(recorded, terms)
        and cents_under(reached, terms) == cents_under(recorded, terms)
    } else {
      grams_under(reached, terms) == 0 and cents_under(reached, terms) == 0
    }
  }

  prove every terms: Terms {
    if grams_under(recorded, terms) == 0 { cents_under(recorded, terms) == 0 }
  }

  var rows = record.add_up(reached)
  rows.sort_with(is_undone_before)
  proof record.totals_follow_terms(rows, reached)
  prove every haul: Haul {
    if excess.has(haul) { grams_recorded(rows, haul) == grams_recorded(recorded, haul) }
  }

  prove every row in rows {
    row.kg > 0
      and row.has_whole_loan()
      and row.kg.units == grams_under(recorded, row.terms())
      and row.paid().units == cents_under(recorded, row.terms())
  }

  var undone = List<Entry>()
  for at, row in rows {
    invariant every haul: Haul {
      grams_recorded(undone, haul)
          == min(grams_at(old excess, haul), grams_recorded(rows[..at], haul))
        and grams_at(excess, haul) == grams_at(old excess, haul) - grams_recorded(undone, haul)
    }

    invariant is_part_of(undone, rows[..at])
    invariant every each in undone {
      each.kg > 0 and each.has_whole_loan() and is_fair_refund(each, recorded)
    }

    kg = take_up_to(edit excess, row.haul(), row.kg)
    if kg > 0 { undone.push(part_of(row, kg)) }
  }

  undone
}

fn is_undone_before(row: Entry, other: Entry) -> Bool {
  if row.haul() != other.haul() { return row.haul() < other.haul() }
  if stage(row) != stage(other) { return stage(row) < stage(other) }
  if dearness(row) != dearness(other) { return dearness(row) > dearness(other) }

  (row.from, row.holder(), row.rate) < (other.from, other.holder(), other.rate)
}

// Loans go first, then converted own covers, and the stock's own quota last.
fn stage(row: Entry) -> Int {
  if row.lender is not none { 0 } else if row.from != row.stock { 1 } else { 2 }
}

// What a kilogram of catch cost: money for a loan, and quota for an own cover.
fn dearness(row: Entry) -> i128 {
  if row.price is some(price) { i128(price.units) * i128(row.rate.units) } else { row.rate.units }
}

// Some of a row's weight, with its share of the fee. Half a cent goes to the even cent.
fn part_of(row: Entry, kg: Kg) -> Entry {
  proved require 0 < kg <= row.kg
  claim result.terms() == row.terms() and result.kg == kg
  claim result.has_whole_loan() == row.has_whole_loan()
  claim is_share(result.paid().units, row.paid().units, kg.units, row.kg.units)
  claim result.paid() <= row.paid() and if kg == row.kg { result.paid() == row.paid() }

  fee = row.fee else return Entry { ..row, kg }
  Entry {
    ..row,
    kg,
    fee: Money.units(fee.units.mul_div(kg.units, row.kg.units, :half_even) else never),
  }
}

fn returned_quota(undone: [Entry]) -> List<Holding> {
  claim if total_quota(undone) <= Int.max_value() { succeeds }
  claim if succeeds { result.sum(each => each.kg.units) == total_quota(undone) }
  claim if succeeds {
    every account: Account { quota_in(result, account) == quota_recorded(undone, account) }
  }

  undone.map(row => Holding { boat: row.holder(), stock: row.from, kg: row.quota() })
}

// An offer above today's highest price would get the next book refused.
fn renewed_offers(book: Book, undone: [Entry]) -> List<Offer> {
  claim if total_quota(undone) <= Int.max_value() { succeeds }
  claim if succeeds { result.sum(each => each.kg.units) <= total_quota(undone) }
  claim if succeeds {
    every offer in result {
      any row in undone { row.lender is not none and row.price == offer.price }
    }
  }

  claim if succeeds {
    every lot: Lot { offer_in(result, lot) == offered_again(book, undone, lot) }
  }

  var offers = List<Offer>()
  for at, row in undone {
    invariant offers.sum(each => each.kg.units) <= total_quota(undone[..at])
    invariant every lot: Lot {
      offer_in(offers, lot) == offered_again(book, undone[..at], lot)
    }

    (some(lender), some(price)) = (row.lender, row.price) else continue
    if book.max_prices.get(row.from) is some(highest) and price > highest { continue }
    offers.push(Offer { boat: lender, stock: row.from, kg: row.quota(), price })
  }

  offers
}
