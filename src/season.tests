import ./fixtures { cod, converts, holds, lands, lands_by_accident, ling, loans, offers, uncovered }
import ./settlement { settle }

fn after(book: Book) -> Book { next_book(book, settle(book)) }

test "holdings and offers run down, and a morning of free loans counts once" {
  tuesday = after(Book {
    holdings: [holds("Pia", cod, 100), holds("Una", cod, 5)],
    offers: [offers("Pia", cod, 50, 0), offers("Una", cod, 5, 0)],
    landings: [lands("Ada", cod, 25)],
  })

  expect tuesday.holdings == [holds("Pia", cod, 80)]
    and tuesday.offers == [offers("Pia", cod, 30, 0)]
  expect tuesday.times_borrowed.get("Ada") == 1 and tuesday.times_borrowed.size == 1

  settled = settle(Book { ..tuesday, landings: [lands("Ada", cod, 40), lands("Bea", cod, 40)] })
  expect loans(settled) == ["Pia lends Ada 10 cod/4a at 0", "Pia lends Bea 20 cod/4a at 0"]
}

test "uncovered catch is covered by later quota before that is lent" {
  tuesday = after(Book { landings: [lands_by_accident("Ada", cod, 25)] })
  expect uncovered(settle(tuesday)) == ["Ada 25 cod/4a by accident"]

  settled = settle(Book {
    ..tuesday,
    holdings: [holds("Ada", cod, 30)],
    offers: [offers("Ada", cod, 30, 1)],
    landings: [lands("Bea", cod, 30)],
  })

  expect loans(settled) == ["Ada lends Bea 5 cod/4a at 1"]
  expect uncovered(settled) == ["Bea 25 cod/4a"]
}

test "factors, conversions, lists, highest prices and the history of boats that didn't borrow are kept" {
  monday = Book {
    factors: Map.of_pairs([("cod", units.Factor(1.17))]),
    conversions: [converts(ling, cod, 2)],
    times_borrowed: Map.of_pairs([("Ada", 3)]),
    boats: ["Ada", "Bea", "Ada"],
    stocks: [ling, cod],
    max_prices: Map.of_pairs([(cod, units.Price(5))]),
  }

  expect after(monday) == monday
}

test "a history that can't count another borrowing is refused" {
  expect after(Book {
    holdings: [holds("Pia", cod, 1)],
    offers: [offers("Pia", cod, 1, 1)],
    landings: [lands("Ada", cod, 1)],
    times_borrowed: Map.of_pairs([("Ada", Int.max_value())]),
  }) fails TooLarge {}
}
