// Quota is yearly and auctions are daily, so each settlement opens the next morning's book.
import ./book { Book }
import ./settlement { Settlement }
import ./units { TooLarge }

// `settled` is the settlement of `book`. The result lacks only the next landings.
pub fn next_book(book: Book, settled: Settlement) -> Book {
  claim never panics
  claim terminates

  // Uncovered catch stays on the books, so quota that its boat gets later can't be lent instead.
  claim if succeeds {
    result.uncovered == settled.uncovered and result.landings.is_empty()
  }

  claim if succeeds {
    result.holdings == settled.remaining and result.offers == settled.open_offers
  }

  // A morning counts once, however many loans it took. Every borrower has a charge, even of 0.
  var times_borrowed = book.times_borrowed
  for charge in settled.charges {
    edit times = times_borrowed.get_or_insert(charge.boat, 0)
    times = times.checked_add(1) else fail TooLarge {}
  }

  Book {
    ..book,
    holdings: settled.remaining,
    landings: [],
    uncovered: settled.uncovered,
    offers: settled.open_offers,
    times_borrowed,
  }
}
