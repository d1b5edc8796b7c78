import ./fixtures {
  after, cod, converted, converts, covered, holds, lands, lands_by_accident, lent, ling, loans,
  offers, uncovered,
}
import ./settlement { settle }

test "holdings and offers run down, and a morning of free loans counts once" {
  tuesday = after(Book {
    holdings: [holds("Pia", cod, 100), holds("Una", cod, 5)],
    offers: [offers("Pia", cod, 50, 0), offers("Una", cod, 5, 0)],
    landings: [lands("Ada", cod, 25)],
  })

  expect tuesday.holdings == [holds("Pia", cod, 80)]
    and tuesday.offers == [offers("Pia", cod, 30, 0)]
  expect tuesday.times_borrowed.get("Ada") == 1 and tuesday.times_borrowed.size == 1

  settled = settle(Book { ..tuesday, landings: [lands("Ada", cod, 40), lands("Bea", cod, 40)] })
  expect loans(settled) == ["Pia lends Ada 10 cod/4a at 0", "Pia lends Bea 20 cod/4a at 0"]
}

test "uncovered catch is covered by later quota before that is lent" {
  tuesday = after(Book { landings: [lands_by_accident("Ada", cod, 25)] })
  expect uncovered(settle(tuesday)) == ["Ada 25 cod/4a by accident"]

  settled = settle(Book {
    ..tuesday,
    holdings: [holds("Ada", cod, 30)],
    offers: [offers("Ada", cod, 30, 1)],
    landings: [lands("Bea", cod, 30)],
  })

  expect loans(settled) == ["Ada lends Bea 5 cod/4a at 1"]
  expect uncovered(settled) == ["Bea 25 cod/4a"]
}

test "factors, conversions, lists, highest prices and the history of boats that didn't borrow are kept" {
  monday = Book {
    factors: Map.of_pairs([("cod", units.Factor(1.17))]),
    conversions: [converts(ling, cod, 2)],
    times_borrowed: Map.of_pairs([("Ada", 3)]),
    boats: ["Ada", "Bea", "Ada"],
    stocks: [ling, cod],
    max_prices: Map.of_pairs([(cod, units.Price(5))]),
  }

  expect after(monday) == monday
}

test "a history that can't count another borrowing is refused" {
  expect after(Book {
    holdings: [holds("Pia", cod, 1)],
    offers: [offers("Pia", cod, 1, 1)],
    landings: [lands("Ada", cod, 1)],
    times_borrowed: Map.of_pairs([("Ada", Int.max_value())]),
  }) fails TooLarge {}
}

test "the next book records the morning's own covers and loans" {
  tuesday = after(Book {
    holdings: [holds("Ada", cod, 300), holds("Pia", cod, 1000)],
    offers: [offers("Pia", cod, 1000, 2)],
    landings: [lands("Ada", cod, 2000), lands("Bea", cod, 700)],
  })

  expect tuesday.record == [
    covered("Ada", cod, 300),
    lent(covered("Ada", cod, 500), "Pia", 2, 1000),
    lent(covered("Bea", cod, 500), "Pia", 2, 1000),
  ]
}

test "rows that differ only in weight and fee are added together, with each fee as it was charged" {
  var book = Book { holdings: [holds("Pia", cod, 10)], offers: [offers("Pia", cod, 10, 0.015)] }
  for _ in 0..3 {
    book = after(Book { ..book, landings: [lands("Ada", cod, 1)] })
  }

  expect book.record == [lent(covered("Ada", cod, 3), "Pia", 0.015, 0.06)]
}

test "rows that differ in anything else are kept apart" {
  row = lent(converted("Ada", cod, 1, ling, 2), "Pia", 3, 6)
  other = each(
    Entry { ..row, boat: "Bea" },
    Entry { ..row, stock: fixtures.hake },
    Entry { ..row, accidental: true },
    Entry { ..row, from: fixtures.saithe },
    Entry { ..row, rate: 2.001 },
    Entry { ..row, lender: "Una" },
    Entry { ..row, price: 3.0001 },
  )

  expect after(Book { record: [other, row, row] }).record
    == [Entry { ..row, kg: 2, fee: 12 }, other]
}

test "a record that can't be added up is refused" {
  row = each(
    covered("Ada", cod, 9_000_000_000_000_000),
    lent(covered("Ada", cod, 1), "Pia", 1, 90_000_000_000_000_000),
  )

  expect after(Book { record: [row, row] }) fails TooLarge {}
}

test "a settlement that undoes more than the book recorded is refused" {
  settled = settle(Book { record: [covered("Ada", cod, 2)], corrections: [lands("Ada", cod, 2)] })
  expect next_book(Book { record: [covered("Ada", cod, 1)] }, settled) fails TooLarge {}
}
