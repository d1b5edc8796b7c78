// Quota is yearly and auctions are daily, so each settlement opens the next morning's book.
import ./book { Book, borrowings }
import ./payments { rows_for, times_in }
import ./settlement { Settlement, settle }
import ./stocks { Name }
import ./units { TooLarge }

pub spec fn is_settlement_of(book: Book, settled: Settlement) -> Bool {
  settle(book) returns answer and identical(answer, settled)
}

// `settled` is the settlement of `book`. The result lacks only the next landings.
pub fn next_book(book: Book, settled: Settlement) -> Book {
  claim never panics
  claim terminates

  // Uncovered catch stays on the books, so quota that its boat gets later can't be lent instead.
  claim if succeeds {
    result.uncovered == settled.uncovered and result.landings.is_empty()
  }

  claim if succeeds {
    result.holdings == settled.remaining and result.offers == settled.open_offers
  }

  claim if succeeds {
    identical(result.factors, book.factors) and result.conversions == book.conversions
  }

  // Each boat that borrowed has borrowed once more, and nobody else's history changes.
  claim if succeeds and is_settlement_of(book, settled) {
    every boat: Name {
      borrowings(result.times_borrowed, boat)
        == borrowings(book.times_borrowed, boat) + times_in(settled.loans, boat)
    }
  }

  claim if is_settlement_of(book, settled)
      and book.times_borrowed.all((_, times) => times < Int.max_value()) {
    succeeds
  }

  // A morning counts once, however many loans it took. Every borrower has a charge, even of 0.
  var times_borrowed = book.times_borrowed
  for at, charge in settled.charges {
    invariant every boat: Name {
      borrowings(times_borrowed, boat)
        == borrowings(book.times_borrowed, boat) + rows_for(settled.charges[..at], boat)
    }

    edit times = times_borrowed.get_or_insert(charge.boat, 0)
    times = times.checked_add(1) else fail TooLarge {}
  }

  Book {
    ..book,
    holdings: settled.remaining,
    landings: [],
    uncovered: settled.uncovered,
    offers: settled.open_offers,
    times_borrowed,
  }
}
