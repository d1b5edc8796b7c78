// Quota is yearly and auctions are daily, so each settlement opens the next morning's book.
part proofs/season

import ./book {
  Book, Conversion, Holding, Offer, borrowings, grams_in, has_single_rates, net_handed, offer_in,
  quota_in,
}
import ./corrections { offered_again }
import ./covers { grams_borrowed, grams_covered, is_lawful, lent_from, quota_lent, quota_used }
import ./payments { rows_for, times_in }
import ./record {
  Entry, Terms, can_add_up, cents_charged, cents_earned, cents_under, grams_recorded, grams_under,
  quota_recorded,
}
import ./settlement { Settlement, has_small_totals, settle }
import ./stocks { Account, Haul, Lot, Name }
import ./units { TooLarge }

pub spec fn is_settlement_of(book: Book, settled: Settlement) -> Bool {
  settle(book) returns answer and identical(answer, settled)
}

// `settled` is the settlement of `book`. The result lacks only the next landings.
pub fn next_book(book: Book, settled: Settlement) -> Book {
  claim never panics
  claim terminates

  // Uncovered catch stays on the books, so quota that its boat gets later can't be lent instead.
  claim if succeeds {
    result.uncovered == settled.uncovered
      and result.landings.is_empty()
      and result.corrections.is_empty()
      and result.handovers.is_empty()
  }

  claim if succeeds {
    result.holdings == settled.remaining and result.offers == settled.open_offers
  }

  claim if succeeds {
    identical(result.factors, book.factors) and result.conversions == book.conversions
  }

  claim if succeeds {
    result.boats == book.boats
      and result.stocks == book.stocks
      and identical(result.max_prices, book.max_prices)
  }

  claim if succeeds and is_settlement_of(book, settled) {
    is_record_after(result.record, book, settled)
  }

  // Each boat that borrowed has borrowed once more, and nobody else's history changes.
  claim if succeeds and is_settlement_of(book, settled) {
    every boat: Name {
      borrowings(result.times_borrowed, boat)
        == borrowings(book.times_borrowed, boat) + times_in(settled.loans, boat)
    }
  }

  claim if is_settlement_of(book, settled)
      and book.times_borrowed.all((_, times) => times < Int.max_value())
      and has_room(book, settled) {
    succeeds
  }

  // A morning counts once, however many loans it took. Every borrower has a charge, even of 0.
  var times_borrowed = book.times_borrowed
  for at, charge in settled.charges {
    invariant every boat: Name {
      borrowings(times_borrowed, boat)
        == borrowings(book.times_borrowed, boat) + rows_for(settled.charges[..at], boat)
    }

    // A boat has one charge, so its count only goes up once.
    prove rows_for(settled.charges[..at], charge.boat) < rows_for(settled.charges, charge.boat)
    prove if is_settlement_of(book, settled) { rows_for(settled.charges, charge.boat) <= 1 }
    edit times = times_borrowed.get_or_insert(charge.boat, 0)
    times = times.checked_add(1) else fail TooLarge {}
  }

  Book {
    ..book,
    holdings: settled.remaining,
    landings: [],
    uncovered: settled.uncovered,
    offers: settled.open_offers,
    times_borrowed,
    record: record_after(book, settled),
    corrections: [],
    handovers: [],
  }
}

// The year's covers and loans, including this morning's.
pub fn record_after(book: Book, settled: Settlement) -> List<Entry> {
  claim if is_settlement_of(book, settled) and has_room(book, settled) { succeeds }
  claim if succeeds and is_settlement_of(book, settled) { is_record_after(result, book, settled) }

  added = settled.own.map(cover => cover.entry()) + settled.loans.map(loan => loan.entry())
  prove if has_lawful_covers(settled, book.conversions) {
    (every row in added { row.is_sound() }) and if has_small_totals(settled) { can_add_up(added) }
  } by {
    new_rows_match(settled, book.conversions)
    if has_small_totals(settled) { rows_fit(added) }
  }

  record.update(book.record, settled.undone, added)
}

// The rows are the book's, less what was undone and with the morning's added. The next morning
// won't refuse any of them.
pub spec fn is_record_after(rows: [Entry], book: Book, settled: Settlement) -> Bool {
  (every row in rows { row.is_sound() }) and every terms: Terms {
    grams_under(rows, terms) + grams_under(settled.undone, terms)
        == grams_under(book.record, terms) + grams_under(new_rows(settled), terms)
      and cents_under(rows, terms) + cents_under(settled.undone, terms)
        == cents_under(book.record, terms) + cents_under(new_rows(settled), terms)
  }
}

spec fn new_rows(settled: Settlement) -> [Entry] {
  settled.own.map(cover => cover.entry()) + settled.loans.map(loan => loan.entry())
}

// No row of the record outgrows 64 bits, which one morning alone can't make it do.
spec fn has_room(book: Book, settled: Settlement) -> Bool {
  book.record.is_empty() or can_add_up(book.record + new_rows(settled))
}

// One morning of a season, for `season_adds_up`.
pub spec data Morning {
  new_holdings: List<Holding>,
  new_offers: List<Offer>,
  book: Book,
  settled: Settlement,
  next: Book,
}

// The morning's book is `last` with its new rows added anywhere. Its landings, corrections,
// handovers, factors, conversions and highest prices may be anything. `returns _` rules out a call
// that ran out of memory.
pub spec fn Morning.follows(self, last: Book) -> Bool {
  is_permutation(@book.holdings, last.holdings + @new_holdings)
    and is_permutation(@book.offers, last.offers + @new_offers)
    and is_permutation(@book.uncovered, last.uncovered)
    and is_permutation(@book.record, last.record)
    and @book.times_borrowed == last.times_borrowed
    and settle(@book) returns _
    and is_settlement_of(@book, @settled)
    and next_book(@book, @settled) returns _
    and next_book(@book, @settled) returns next
    and identical(next, @next)
}

pub spec fn book_after(opening: Book, mornings: [Morning]) -> Book {
  if mornings.last() is some(last) { last.next } else { opening }
}

// Over any run of mornings, nothing is lost or counted twice on the way from one book to the next.
pub proof fn season_adds_up(opening: Book, mornings: [Morning]) {
  require every at in 0..mornings.size { mornings[at].follows(book_after(opening, mornings[..at])) }

  spec closing = book_after(opening, mornings)

  claim every haul: Haul {
    grams_in(opening.uncovered, haul) + mornings.sum(
      each => each.book.grams_landed(haul)
        - each.book.grams_corrected(haul)
        + grams_recorded(each.settled.undone, haul)
    )
      == mornings.sum(
        each => grams_covered(each.settled.own, haul) + grams_borrowed(each.settled.loans, haul)
      ) + grams_in(closing.uncovered, haul)
  }

  claim every account: Account {
    quota_in(opening.holdings, account) + mornings.sum(
      each => quota_in(each.new_holdings, account)
        + quota_recorded(each.settled.undone, account)
        + net_handed(each.settled.handed_over, account)
    )
      == mornings.sum(
        each => quota_used(each.settled.own, account) + quota_lent(each.settled.loans, account)
      ) + quota_in(closing.holdings, account)
  }

  claim every lot: Lot {
    offer_in(opening.offers, lot) + mornings.sum(
      each => offer_in(each.new_offers, lot) + offered_again(each.book, each.settled.undone, lot)
    ) == mornings.sum(each => lent_from(each.settled.loans, lot)) + offer_in(closing.offers, lot)
  }

  claim every boat: Name {
    borrowings(closing.times_borrowed, boat)
      == borrowings(opening.times_borrowed, boat)
        + mornings.sum(each => times_in(each.settled.loans, boat))
  }

  if mornings.last() is some(last) {
    earlier = mornings[..mornings.size - 1]
    season_adds_up(opening, earlier)
    morning_adds_up(book_after(opening, earlier), last)
  }
}

// Over any run of mornings and corrections, the last book alone accounts for the year.
pub proof fn record_adds_up(opening: Book, mornings: [Morning]) {
  require every at in 0..mornings.size { mornings[at].follows(book_after(opening, mornings[..at])) }

  spec closing = book_after(opening, mornings)

  // Every gram that still counts as landed is recorded once or uncovered.
  claim every haul: Haul {
    grams_recorded(opening.record, haul)
        + grams_in(opening.uncovered, haul)
        + mornings.sum(each => each.book.grams_landed(haul) - each.book.grams_corrected(haul))
      == grams_recorded(closing.record, haul) + grams_in(closing.uncovered, haul)
  }

  // The quota that a boat has used, lent and has left adds up to what it held, after handovers.
  claim every account: Account {
    quota_recorded(opening.record, account)
        + quota_in(opening.holdings, account)
        + mornings.sum(
          each => quota_in(each.new_holdings, account)
            + net_handed(each.settled.handed_over, account)
        )
      == quota_recorded(closing.record, account) + quota_in(closing.holdings, account)
  }

  // What was paid is either refunded or still recorded, so refunds never exceed it.
  claim every terms: Terms {
    cents_under(opening.record, terms)
        + mornings.sum(each => cents_under(new_rows(each.settled), terms))
      == mornings.sum(each => cents_under(each.settled.undone, terms))
        + cents_under(closing.record, terms)
  }

  if mornings.last() is some(last) {
    earlier = mornings[..mornings.size - 1]
    record_adds_up(opening, earlier)
    morning_adds_up(book_after(opening, earlier), last)
    morning_is_recorded(book_after(opening, earlier), last)
  }
}
