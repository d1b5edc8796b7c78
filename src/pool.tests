// How the pool is shared out in the listed order. pool_swaps.tests has its swaps.
import ./book { Book, Landing }
import ./fixtures {
  charges, cod, converts, hake, holds, lands, lands_by_accident, ling, loans, offers, saithe,
  southern_cod, uncovered,
}
import ./settlement { settle }
import ./units { Price, Quota }

// Pia holds 90 kg of cod, and offers it all.
fn scarce_cod() -> Book {
  Book { holdings: [holds("Pia", cod, 90)], offers: [offers("Pia", cod, 90, 2)] }
}

test "equal borrowers get equal shares, and the rest is uncovered" {
  settled =
    settle(Book { ..scarce_cod(), landings: [lands("Bea", cod, 500), lands("Ada", cod, 50)] })
  expect loans(settled) == ["Pia lends Ada 45 cod/4a at 2", "Pia lends Bea 45 cod/4a at 2"]
  expect uncovered(settled) == ["Ada 5 cod/4a", "Bea 455 cod/4a"]
}

test "an infrequent borrower gets the larger share" {
  settled = settle(Book {
    ..scarce_cod(),
    landings: [lands("Ada", cod, 100), lands("Bea", cod, 100)],
    times_borrowed: Map.of_pairs([("Ada", 1)]),
  })

  expect loans(settled) == ["Pia lends Ada 30 cod/4a at 2", "Pia lends Bea 60 cod/4a at 2"]
}

test "accidental catch comes first, even a frequent borrower's" {
  settled = settle(Book {
    ..scarce_cod(),
    landings: [lands("Ada", cod, 100), lands_by_accident("Bea", cod, 80)],
    times_borrowed: Map.of_pairs([("Bea", 40)]),
  })

  expect loans(settled) == ["Pia lends Bea 80 cod/4a at 2", "Pia lends Ada 10 cod/4a at 2"]
}

test "accidental catch comes first, even by a conversion" {
  settled = settle(Book {
    ..scarce_cod(),
    landings: [lands("Ada", cod, 100), lands_by_accident("Bea", ling, 100)],
    conversions: [converts(cod, ling, 0.5)],
  })

  expect loans(settled) == ["Pia lends Bea 50 cod/4a at 2", "Pia lends Ada 40 cod/4a at 2"]
  expect uncovered(settled) == ["Ada 60 cod/4a"]
}

test "a lender's own catch comes before its offer, even by a conversion" {
  settled = settle(Book {
    ..scarce_cod(),
    landings: [lands_by_accident("Ada", cod, 100), lands("Pia", cod, 50), lands("Pia", ling, 15)],
    conversions: [converts(cod, ling, 2)],
  })

  expect loans(settled) == ["Pia lends Ada 10 cod/4a at 2"]
  expect uncovered(settled) == ["Ada 90 cod/4a by accident"]
}

test "a boat that's short of one stock still lends quota that can't cover it" {
  settled =
    settle(Book { ..scarce_cod(), landings: [lands("Ada", cod, 5), lands("Pia", ling, 15)] })
  expect loans(settled) == ["Pia lends Ada 5 cod/4a at 2"]
  expect uncovered(settled) == ["Pia 15 ling/4a"]
}

test "quota that wasn't offered isn't lent, and nor is an offer with nothing behind it" {
  settled = settle(Book {
    holdings: [holds("Pia", cod, 90)],
    offers: [offers("Una", cod, 90, 1)],
    landings: [lands("Ada", cod, 5)],
  })

  expect settled.loans.is_empty() and uncovered(settled) == ["Ada 5 cod/4a"]
}

test "the cheapest quota goes first, and borrowers share each price" {
  settled = settle(Book {
    holdings: [holds("Pia", cod, 30), holds("Una", cod, 90)],
    offers: [offers("Pia", cod, 90, 3), offers("Pia", cod, 20, 1), offers("Una", cod, 90, 4)],
    landings: [lands("Ada", cod, 15), lands("Bea", cod, 17)],
  })

  expect loans(settled) == [
    "Pia lends Ada 10 cod/4a at 1",
    "Pia lends Bea 10 cod/4a at 1",
    "Pia lends Ada 5 cod/4a at 3",
    "Pia lends Bea 5 cod/4a at 3",
    "Una lends Bea 2 cod/4a at 4",
  ]
}

test "lenders at one price lend equal amounts" {
  settled = settle(Book {
    holdings: [holds("Pia", cod, 30), holds("Una", cod, 900)],
    offers: [offers("Pia", cod, 30, 1), offers("Una", cod, 900, 1)],
    landings: [lands("Ada", cod, 20)],
  })

  expect loans(settled) == ["Pia lends Ada 10 cod/4a at 1", "Una lends Ada 10 cod/4a at 1"]
}

test "accidental catch gets the cheap quota, even when there's enough for everyone" {
  settled = settle(Book {
    holdings: [holds("Pia", cod, 10), holds("Una", cod, 10)],
    offers: [offers("Pia", cod, 10, 10), offers("Una", cod, 10, 9.5)],
    landings: [lands("Ada", cod, 10), lands_by_accident("Bea", cod, 10)],
  })

  expect loans(settled) == ["Una lends Bea 10 cod/4a at 9.5", "Pia lends Ada 10 cod/4a at 10"]
}

test "a stock's own quota is borrowed before a conversion, even a cheaper one" {
  settled = settle(Book {
    holdings: [holds("Pia", cod, 10), holds("Una", ling, 10)],
    offers: [offers("Pia", cod, 10, 5), offers("Una", ling, 10, 1)],
    landings: [lands("Ada", cod, 12)],
    conversions: [converts(ling, cod, 1)],
  })

  expect loans(settled) == ["Pia lends Ada 10 cod/4a at 5", "Una lends Ada 2 ling/4a at 1"]
}

test "a highest price limits a kg of that stock's quota, and not what a kg of its catch costs" {
  settled = settle(Book {
    holdings: [holds("Pia", ling, 400)],
    offers: [offers("Pia", ling, 400, 5)],
    landings: [lands("Ada", cod, 100)],
    conversions: [converts(ling, cod, 4)],
    max_prices: Map.of_pairs([(cod, Price(2))]),
  })

  expect loans(settled) == ["Pia lends Ada 400 ling/4a at 5"]
    and charges(settled) == ["Ada 2000.00"]
}

test "history divides the cheap quota, even when there's enough for everyone" {
  settled = settle(Book {
    holdings: [holds("Pia", cod, 90)],
    offers: [offers("Pia", cod, 30, 1), offers("Pia", cod, 60, 2)],
    landings: [lands("Ada", cod, 40), lands("Bea", cod, 40)],
    times_borrowed: Map.of_pairs([("Ada", 1)]),
  })

  expect loans(settled) == [
    "Pia lends Ada 10 cod/4a at 1",
    "Pia lends Bea 20 cod/4a at 1",
    "Pia lends Ada 30 cod/4a at 2",
    "Pia lends Bea 20 cod/4a at 2",
  ]
}

test "history isn't compared across stocks, so the earlier route takes the quota" {
  settled = settle(Book {
    ..scarce_cod(),
    landings: [lands("Ada", cod, 100), lands("Bea", ling, 100)],
    conversions: [converts(cod, ling, 1)],
    times_borrowed: Map.of_pairs([("Ada", 40)]),
  })

  expect loans(settled) == ["Pia lends Ada 90 cod/4a at 2"]
}
