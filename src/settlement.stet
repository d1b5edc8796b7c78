// Settles one morning: `settle` takes a book through each step, and its claims say what the result
// keeps to.
import json { Json }
import ./book {
  Book, Catch, Conversion, Handover, Holding, Offer, Problem, allows, borrowings, grams_in,
  has_single_rates, net_handed, offer_in, quota_in,
}
import ./bounds
import ./corrections { is_fair_refund, offered_again }
import ./covers {
  Cover, Loan, grams_borrowed, grams_covered, is_lawful, lent_from, quota_lent, quota_used,
}
import ./handovers { are_within }
import ./ledger { Ledger, grams_drawn, quota_drawn }
import ./own_catch
import ./payments { Payment, cents_in }
import ./pool
import ./record { Entry, grams_recorded, is_part_of, quota_recorded }
import ./rounds { Round, is_better_offer, is_favored, is_sliver }
import ./shares { is_fair }
import ./stocks { Account, Haul, Lot, Name, Stock }
import ./totals { grams_at, offer_at, quota_at }
import ./units { Kg, Quota, Rate, is_fee_for }

pub data Settlement {
  own: List<Cover>,  // catch that a boat's own quota covered
  loans: List<Loan>,  // catch that the pool covered
  uncovered: List<Catch>,  // catch that nothing covered
  remaining: List<Holding>,  // quota that's left
  open_offers: List<Offer>,  // what's left of the offers
  earnings: List<Payment>,  // for each lender
  charges: List<Payment>,  // for each borrower
  undone: List<Entry> = [],  // what corrections took off the record, with each refund as its fee
  handed_over: List<Handover> = [],  // each of the book's handovers, with what it moved
}

pub Settlement is Json

pub fn settle(book: Book) -> Settlement {
  claim never panics
  claim terminates

  // A book that's unclear is refused, and no other is said to be.
  claim if book.is_clear() { never fails Problem } else { fails }

  // A clear book is accepted, unless its amounts are far beyond any harbor's.
  claim if book.is_clear() and book.has_safe_amounts() { succeeds }

  // Every gram is either covered once or reported as uncovered.
  claim if succeeds {
    every haul: Haul {
      book.net_grams(haul) + grams_recorded(result.undone, haul)
        == grams_covered(result.own, haul)
          + grams_borrowed(result.loans, haul)
          + grams_in(result.uncovered, haul)
    }
  }

  // A correction only undoes covers of its own catch, and only once what earlier mornings left
  // uncovered is cleared.
  claim if succeeds {
    every haul: Haul {
      grams_recorded(result.undone, haul) == book.grams_undone(haul)
    }
  }

  // This morning's landings all count, unless nothing is left of that catch from earlier mornings.
  claim if succeeds {
    every haul: Haul {
      if grams_covered(result.own, haul)
            + grams_borrowed(result.loans, haul)
            + grams_in(result.uncovered, haul)
          < book.grams_landed(haul) {
        grams_recorded(result.undone, haul) == grams_recorded(book.record, haul)
          and book.grams_corrected(haul)
            > grams_in(book.uncovered, haul) + grams_recorded(book.record, haul)
      }
    }
  }

  // Nothing is undone or refunded beyond what was recorded, and each refund is in proportion.
  claim if succeeds { is_part_of(result.undone, book.record) }
  claim if succeeds {
    every row in result.undone { row.kg > 0 and is_fair_refund(row, book.record) }
  }

  // No quota is spent twice, or lost.
  claim if succeeds {
    every account: Account {
      quota_in(book.holdings, account)
          + quota_recorded(result.undone, account)
          + net_handed(result.handed_over, account)
        == quota_used(result.own, account)
          + quota_lent(result.loans, account)
          + quota_in(result.remaining, account)
    }
  }

  // Each handover has its row, and moves no more than its `kg`.
  claim if succeeds { are_within(result.handed_over, book.handovers) }

  // A lender with no catch to cover gives all that's asked, or all that it holds by then.
  claim if succeeds {
    every at, row in result.handed_over {
      if every haul: Haul {
        if haul.boat == row.lender { book.grams_to_cover(haul) == 0 }
      } {
        row.kg.units == min(
          book.handovers[at].kg.units,
          quota_in(book.holdings, row.source())
            + quota_recorded(result.undone, row.source())
            + net_handed(result.handed_over[..at], row.source()),
        )
      }
    }
  }

  // Quota covers another species or area only by a supplied rule, and at its rate.
  claim if succeeds {
    every cover in result.own { is_lawful(cover, book.conversions) }
  }

  claim if succeeds {
    every loan in result.loans { is_lawful(loan.cover, book.conversions) }
  }

  // Nobody lends more than they offered, or at another price.
  claim if succeeds {
    every lot: Lot {
      offer_in(book.offers, lot) + offered_again(book, result.undone, lot)
        == lent_from(result.loans, lot) + offer_in(result.open_offers, lot)
    }
  }

  // Lenders earn what borrowers are charged, which is the quota times its price.
  claim if succeeds {
    every loan in result.loans { is_fee_for(loan.fee, loan.cover.quota, loan.price) }
  }

  claim if succeeds {
    result.earnings == payments.earnings(result.loans)
      and result.charges == payments.charges(result.loans)
      and cents_in(result.earnings) == cents_in(result.charges)
  }

  // What a boat has to lend, after its own catch, couldn't cover another gram of that catch.
  claim if succeeds {
    every route: Conversion {
      every haul: Haul {
        if allows(book.conversions, route) and haul.stock == route.to {
          grams_covered(result.own, haul) == book.grams_to_cover(haul)
            or unused(book, result, Account { boat: haul.boat, stock: route.from })
              < route.rate.units
        }
      }
    }
  }

  // So no boat lends quota that could have covered a gram that it had to borrow or leave uncovered.
  claim if succeeds {
    every loan in result.loans {
      every haul: Haul {
        if haul.boat == loan.lender
            and grams_borrowed(result.loans, haul) + grams_in(result.uncovered, haul) > 0 {
          not could_cover(book, loan.cover.from, loan.cover.quota.units, haul)
        }
      }
    }
  }

  // Nor does it hand such quota over.
  claim if succeeds {
    every row in result.handed_over {
      every haul: Haul {
        if haul.boat == row.lender
            and grams_borrowed(result.loans, haul) + grams_in(result.uncovered, haul) > 0 {
          not could_cover(book, row.stock, row.kg.units, haul)
        }
      }
    }
  }

  // No quota goes to targeted catch that could have covered a gram of uncovered accidental catch.
  claim if succeeds {
    every loan in result.loans {
      every haul: Haul {
        if haul.accidental and not loan.cover.accidental and grams_in(result.uncovered, haul) > 0 {
          not could_cover(book, loan.cover.from, loan.cover.quota.units, haul)
        }
      }
    }
  }

  // No catch is left uncovered while quota that could cover it is still on offer.
  claim if succeeds {
    every lot: Lot {
      every haul: Haul {
        if grams_in(result.uncovered, haul) > 0 {
          not could_cover(book, lot.stock, on_offer(result, lot), haul)
        }
      }
    }
  }

  // Nobody borrows while the same stock is on offer for less, or one that's to be tried first.
  // - The pool's swaps may leave a sliver of an earlier stock, which this claim and the next let
  //   off.
  claim if succeeds {
    every loan in result.loans {
      every lot: Lot {
        not is_better_offer(lot, on_offer(result, lot), loan, book.conversions)
          or (balance(book).has_pool_swaps
            and lot.stock != loan.cover.from
            and is_sliver(lot.stock, on_offer(result, lot), book.conversions))
      }
    }
  }

  // Nor does such an offer go to targeted catch, while accidental catch takes the worse one.
  claim if succeeds {
    every loan in result.loans {
      every other in result.loans {
        if loan.cover.accidental and not other.cover.accidental {
          not is_better_offer(other.lot(), other.cover.quota.units, loan, book.conversions)
            or (balance(book).has_pool_swaps
              and other.cover.from != loan.cover.from
              and is_sliver(other.cover.from, other.cover.quota.units, book.conversions))
        }
      }
    }
  }

  // A boat that a round leaves short got its full part of it: 1/(n + 1) of a share, after n
  // borrowings.
  claim if succeeds {
    every round: Round {
      every haul: Haul {
        every other: Haul {
          if round.left_short(
            haul,
            grams_in(result.uncovered, haul),
            result.loans,
            book.conversions,
          ) {
            is_fair(
              round.grams_for(result.loans, haul),
              borrowings(book.times_borrowed, haul.boat),
              round.grams_for(result.loans, other),
              borrowings(book.times_borrowed, other.boat),
            )
          }
        }
      }
    }
  }

  // However many rounds there are, no boat is left uncovered while a more frequent borrower gets
  // more.
  claim if succeeds {
    every haul: Haul {
      every other: Haul {
        if grams_in(result.uncovered, haul) > 0 and is_favored(book.times_borrowed, haul, other) {
          grams_borrowed(result.loans, other) <= grams_borrowed(result.loans, haul)
        }
      }
    }
  }

  // These let `next_book` record the morning.
  claim if succeeds {
    has_single_rates(book.conversions) and has_small_totals(result)
  }

  Balanced { books, undone, handed_over, .. } = balance(book)
  prove if books.has_safe_amounts() {
    books.loans.sum(loan => loan.fee.units) <= Int.max_value()
  } by {
    bounds.fees_fit(books)
  }

  Settlement {
    own: list_covers(books),
    loans: books.loans,
    uncovered: list_catches(books.uncovered),
    remaining: list_holdings(books.spare),
    open_offers: list_offers(books.unlent),
    earnings: payments.earnings(books.loans),
    charges: payments.charges(books.loans),
    undone,
    handed_over,
  }
}

data Balanced {
  books: Ledger,
  undone: List<Entry>,
  handed_over: List<Handover>,
  has_pool_swaps: Bool,
}

fn balance(book: Book) -> Balanced {
  claim never panics
  claim terminates

  book.check()
  opening = corrections.apply(book)
  var books = Ledger.new(opening.catches, opening.holdings, opening.offers, book.conversions)
  handed_over = handovers.make(edit books, book.handovers)
  own_catch.cover(edit books)
  has_pool_swaps = pool.lend_out(edit books, book.times_borrowed)
  Balanced { books, undone: opening.undone, handed_over, has_pool_swaps }
}

// Nothing is settled under a name that the book's lists rule out.
pub proof fn settles_listed_names(book: Book, settled: Settlement, haul: Haul, account: Account) {
  require settle(book) returns answer and identical(answer, settled)

  claim if not book.lists(haul.boat, haul.stock) {
    grams_covered(settled.own, haul) == 0
      and grams_borrowed(settled.loans, haul) == 0
      and grams_in(settled.uncovered, haul) == 0
  }

  claim if not book.lists(account.boat, account.stock) {
    quota_used(settled.own, account) == 0
      and quota_lent(settled.loans, account) == 0
      and quota_in(settled.remaining, account) == 0
  }

  record.part_is_within(settled.undone, book.record)
  prove every row in settled.handed_over {
    book.lists(row.lender, row.stock) and book.lists(row.boat, row.stock)
  }
}

// No factor is accepted that could never be used.
pub proof fn accepts_usable_factors(book: Book, name: Name) {
  require settle(book) returns _, book.factors.has(name)

  claim any stock: Stock { stock.species == name }

  spec example = Stock { species: name, area: name }
  prove example.species == name
}

// Nobody is charged more for a kilogram than its stock's highest price.
pub proof fn charges_allowed_prices(book: Book, settled: Settlement) {
  require settle(book) returns answer and identical(answer, settled)

  claim every loan in settled.loans { book.allows_price(loan.cover.from, loan.price) }

  prove every loan in settled.loans { lent_from(settled.loans, loan.lot()) > 0 }
}

// What the morning covered of each catch, and charged each boat, fits in 64 bits.
pub spec fn has_small_totals(settled: Settlement) -> Bool {
  (every haul: Haul {
    grams_covered(settled.own, haul) + grams_borrowed(settled.loans, haul) <= Int.max_value()
  })
    and every boat: Name {
      settled.loans.sum(loan => if loan.cover.boat == boat { loan.fee.units } else { 0 })
        <= Int.max_value()
    }
}

// Whether this much of the stock `from` is enough for a gram of the haul, by the book's rules.
spec fn could_cover(book: Book, from: Stock, quota: Int, haul: Haul) -> Bool {
  any rate: Rate {
    allows(book.conversions, Conversion { from, to: haul.stock, rate }) and quota >= rate.units
  }
}

// The quota that's both offered and held, once the settlement is done.
spec fn on_offer(settlement: Settlement, lot: Lot) -> Int {
  min(offer_in(settlement.open_offers, lot), quota_in(settlement.remaining, lot.account()))
}

// What a boat didn't spend on its own catch.
spec fn unused(book: Book, settlement: Settlement, account: Account) -> Int {
  quota_in(book.holdings, account)
    + quota_recorded(settlement.undone, account)
    + net_handed(settlement.handed_over, account)
    - quota_used(settlement.own, account)
}

fn list_covers(books: Ledger) -> List<Cover> {
  claim every haul: Haul { grams_covered(result, haul) == grams_drawn(books.own, haul) }

  claim every account: Account {
    quota_used(result, account) == quota_drawn(books.own, account)
  }

  claim every cover in result { is_lawful(cover, books.conversions) }

  var rows = List<Cover>()
  for draw, kg in books.own {
    if kg > 0 { rows.push(Cover.new(draw.haul(), draw.route, kg)) }
  }

  rows
}

fn list_catches(weights: Map<Haul, Kg>) -> List<Catch> {
  claim every haul: Haul { grams_in(result, haul) == grams_at(weights, haul) }

  var rows = List<Catch>()
  for haul, kg in weights {
    if kg > 0 {
      rows.push(Catch { boat: haul.boat, stock: haul.stock, kg, accidental: haul.accidental })
    }
  }

  rows
}

fn list_holdings(balances: Map<Account, Quota>) -> List<Holding> {
  claim every account: Account { quota_in(result, account) == quota_at(balances, account) }

  var rows = List<Holding>()
  for account, kg in balances {
    if kg > 0 {
      rows.push(Holding { boat: account.boat, stock: account.stock, kg })
    }
  }

  // An account that a handover opened is last in the map.
  rows.sort_by(row => row.account())
  rows
}

fn list_offers(balances: Map<Lot, Quota>) -> List<Offer> {
  claim every lot: Lot { offer_in(result, lot) == offer_at(balances, lot) }

  var rows = List<Offer>()
  for lot, kg in balances {
    if kg > 0 {
      rows.push(Offer { boat: lot.boat, stock: lot.stock, kg, price: lot.price })
    }
  }

  rows
}
