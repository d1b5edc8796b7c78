import ./book { Book, Landing }
import ./drawn { Fish, Thousandths, Tonnes, ordinary_rules, useful_quota }
import ./fixtures {
  charges, cod, converts, hake, holds, lands, lands_by_accident, ling, loans, offers, saithe,
  southern_cod, uncovered,
}
import ./settlement { Settlement, settle }
import ./stocks { Stock }
import ./units { Price, Quota }

// Pia holds 90 kg of cod, and offers it all.
fn scarce_cod() -> Book {
  Book { holdings: [holds("Pia", cod, 90)], offers: [offers("Pia", cod, 90, 2)] }
}

test "equal borrowers get equal shares, and the rest is uncovered" {
  settled =
    settle(Book { ..scarce_cod(), landings: [lands("Bea", cod, 500), lands("Ada", cod, 50)] })
  expect loans(settled) == ["Pia lends Ada 45 cod/4a at 2", "Pia lends Bea 45 cod/4a at 2"]
  expect uncovered(settled) == ["Ada 5 cod/4a", "Bea 455 cod/4a"]
}

test "an infrequent borrower gets the larger share" {
  settled = settle(Book {
    ..scarce_cod(),
    landings: [lands("Ada", cod, 100), lands("Bea", cod, 100)],
    times_borrowed: Map.of_pairs([("Ada", 1)]),
  })

  expect loans(settled) == ["Pia lends Ada 30 cod/4a at 2", "Pia lends Bea 60 cod/4a at 2"]
}

test "accidental catch comes first, even a frequent borrower's" {
  settled = settle(Book {
    ..scarce_cod(),
    landings: [lands("Ada", cod, 100), lands_by_accident("Bea", cod, 80)],
    times_borrowed: Map.of_pairs([("Bea", 40)]),
  })

  expect loans(settled) == ["Pia lends Bea 80 cod/4a at 2", "Pia lends Ada 10 cod/4a at 2"]
}

test "accidental catch comes first, even by a conversion" {
  settled = settle(Book {
    ..scarce_cod(),
    landings: [lands("Ada", cod, 100), lands_by_accident("Bea", ling, 100)],
    conversions: [converts(cod, ling, 0.5)],
  })

  expect loans(settled) == ["Pia lends Bea 50 cod/4a at 2", "Pia lends Ada 40 cod/4a at 2"]
  expect uncovered(settled) == ["Ada 60 cod/4a"]
}

test "a lender's own catch comes before its offer, even by a conversion" {
  settled = settle(Book {
    ..scarce_cod(),
    landings: [lands_by_accident("Ada", cod, 100), lands("Pia", cod, 50), lands("Pia", ling, 15)],
    conversions: [converts(cod, ling, 2)],
  })

  expect loans(settled) == ["Pia lends Ada 10 cod/4a at 2"]
  expect uncovered(settled) == ["Ada 90 cod/4a by accident"]
}

test "a boat that's short of one stock still lends quota that can't cover it" {
  settled =
    settle(Book { ..scarce_cod(), landings: [lands("Ada", cod, 5), lands("Pia", ling, 15)] })
  expect loans(settled) == ["Pia lends Ada 5 cod/4a at 2"]
  expect uncovered(settled) == ["Pia 15 ling/4a"]
}

test "quota that wasn't offered isn't lent, and nor is an offer with nothing behind it" {
  settled = settle(Book {
    holdings: [holds("Pia", cod, 90)],
    offers: [offers("Una", cod, 90, 1)],
    landings: [lands("Ada", cod, 5)],
  })

  expect settled.loans.is_empty() and uncovered(settled) == ["Ada 5 cod/4a"]
}

test "the cheapest quota goes first, and borrowers share each price" {
  settled = settle(Book {
    holdings: [holds("Pia", cod, 30), holds("Una", cod, 90)],
    offers: [offers("Pia", cod, 90, 3), offers("Pia", cod, 20, 1), offers("Una", cod, 90, 4)],
    landings: [lands("Ada", cod, 15), lands("Bea", cod, 17)],
  })

  expect loans(settled) == [
    "Pia lends Ada 10 cod/4a at 1",
    "Pia lends Bea 10 cod/4a at 1",
    "Pia lends Ada 5 cod/4a at 3",
    "Pia lends Bea 5 cod/4a at 3",
    "Una lends Bea 2 cod/4a at 4",
  ]
}

test "lenders at one price lend equal amounts" {
  settled = settle(Book {
    holdings: [holds("Pia", cod, 30), holds("Una", cod, 900)],
    offers: [offers("Pia", cod, 30, 1), offers("Una", cod, 900, 1)],
    landings: [lands("Ada", cod, 20)],
  })

  expect loans(settled) == ["Pia lends Ada 10 cod/4a at 1", "Una lends Ada 10 cod/4a at 1"]
}

test "accidental catch gets the cheap quota, even when there's enough for everyone" {
  settled = settle(Book {
    holdings: [holds("Pia", cod, 10), holds("Una", cod, 10)],
    offers: [offers("Pia", cod, 10, 10), offers("Una", cod, 10, 9.5)],
    landings: [lands("Ada", cod, 10), lands_by_accident("Bea", cod, 10)],
  })

  expect loans(settled) == ["Una lends Bea 10 cod/4a at 9.5", "Pia lends Ada 10 cod/4a at 10"]
}

test "a stock's own quota is borrowed before a conversion, even a cheaper one" {
  settled = settle(Book {
    holdings: [holds("Pia", cod, 10), holds("Una", ling, 10)],
    offers: [offers("Pia", cod, 10, 5), offers("Una", ling, 10, 1)],
    landings: [lands("Ada", cod, 12)],
    conversions: [converts(ling, cod, 1)],
  })

  expect loans(settled) == ["Pia lends Ada 10 cod/4a at 5", "Una lends Ada 2 ling/4a at 1"]
}

test "a highest price limits a kg of that stock's quota, and not what a kg of its catch costs" {
  settled = settle(Book {
    holdings: [holds("Pia", ling, 400)],
    offers: [offers("Pia", ling, 400, 5)],
    landings: [lands("Ada", cod, 100)],
    conversions: [converts(ling, cod, 4)],
    max_prices: Map.of_pairs([(cod, Price(2))]),
  })

  expect loans(settled) == ["Pia lends Ada 400 ling/4a at 5"]
    and charges(settled) == ["Ada 2000.00"]
}

test "history divides the cheap quota, even when there's enough for everyone" {
  settled = settle(Book {
    holdings: [holds("Pia", cod, 90)],
    offers: [offers("Pia", cod, 30, 1), offers("Pia", cod, 60, 2)],
    landings: [lands("Ada", cod, 40), lands("Bea", cod, 40)],
    times_borrowed: Map.of_pairs([("Ada", 1)]),
  })

  expect loans(settled) == [
    "Pia lends Ada 10 cod/4a at 1",
    "Pia lends Bea 20 cod/4a at 1",
    "Pia lends Ada 30 cod/4a at 2",
    "Pia lends Bea 20 cod/4a at 2",
  ]
}

test "history isn't compared across stocks, so the earlier route takes the quota" {
  settled = settle(Book {
    ..scarce_cod(),
    landings: [lands("Ada", cod, 100), lands("Bea", ling, 100)],
    conversions: [converts(cod, ling, 1)],
    times_borrowed: Map.of_pairs([("Ada", 40)]),
  })

  expect loans(settled) == ["Pia lends Ada 90 cod/4a at 2"]
}

test "a boat doesn't lend quota that its own catch needs, whatever the order of conversions" {
  rules: List<Conversion> = [
    converts(ling, cod, 1),
    converts(ling, hake, 1),
    converts(southern_cod, cod, 1),
  ]
  settled = settle(Book {
    holdings: [holds("Pia", ling, 10), holds("Pia", southern_cod, 10), holds("Una", hake, 10)],
    offers: [offers("Pia", southern_cod, 10, 1), offers("Una", hake, 10, 50)],
    landings: [lands("Pia", cod, 10), lands("Pia", hake, 10), lands("Ada", southern_cod, 10)],
    conversions: each(rules, rules.reversed()),
  })

  expect loans(settled) == [] and uncovered(settled) == ["Ada 10 cod/7d"]
}

// Pia's cod can cover her ling, if her southern cod covers her cod.
test "a boat doesn't lend quota that would free its other quota for its own catch" {
  rules: List<Conversion> = [converts(cod, ling, 1), converts(southern_cod, cod, 1)]
  settled = settle(Book {
    holdings: [holds("Pia", cod, 10), holds("Pia", southern_cod, 10)],
    offers: [offers("Pia", southern_cod, 10, 1)],
    landings: [lands("Pia", cod, 10), lands("Pia", ling, 10), lands("Ada", southern_cod, 10)],
    conversions: each(rules, rules.reversed()),
  })

  expect loans(settled) == [] and uncovered(settled) == ["Ada 10 cod/7d"]
}

// Pia's cod can cover hake, and her saithe cod. The rules are listed in either order.
fn cod_and_saithe(saithe_price: Price = 1, saithe_rate: Rate = 1) -> Book {
  rules: List<Conversion> = [converts(cod, hake, 1), converts(saithe, cod, saithe_rate)]
  Book {
    holdings: [holds("Pia", cod, 100), holds("Pia", saithe, 100)],
    offers: [offers("Pia", cod, 100, 1), offers("Pia", saithe, 100, saithe_price)],
    conversions: each(rules, rules.reversed()),
  }
}

test "quota that would go to targeted catch frees quota for accidental catch" {
  settled = settle(Book {
    ..cod_and_saithe(),
    landings: [
      lands_by_accident("Ada", cod, 100),
      lands_by_accident("Bea", hake, 100),
      lands("Cleo", saithe, 100),
    ],
  })

  expect loans(settled).sorted()
    == ["Pia lends Ada 100 saithe/4a at 1", "Pia lends Bea 100 cod/4a at 1"]
  expect charges(settled) == ["Ada 100.00", "Bea 100.00"]
  expect uncovered(settled) == ["Cleo 100 saithe/4a"]
}

test "the pool moves no more than is needed, and a borrower pays for the quota that it ends up with" {
  settled = settle(Book {
    ..cod_and_saithe(saithe_price: 3, saithe_rate: 2),
    landings: [
      lands_by_accident("Ada", cod, 100),
      lands_by_accident("Bea", hake, 30),
      lands("Cleo", saithe, 100),
    ],
  })

  expect loans(settled).sorted() == [
    "Pia lends Ada 60 saithe/4a at 3",
    "Pia lends Ada 70 cod/4a at 1",
    "Pia lends Bea 30 cod/4a at 1",
    "Pia lends Cleo 40 saithe/4a at 3",
  ]

  expect charges(settled) == ["Ada 250.00", "Bea 30.00", "Cleo 120.00"]
  expect settled.earnings.map(each => "{each.boat} {each.amount}") == ["Pia 400.00"]
  expect uncovered(settled) == ["Cleo 60 saithe/4a"]
}

test "borrowers share each round by history after a swap too" {
  settled = settle(Book {
    ..cod_and_saithe(),
    holdings: [holds("Pia", cod, 120), holds("Pia", saithe, 60)],
    offers: [offers("Pia", cod, 120, 1), offers("Pia", saithe, 60, 2)],
    landings: [
      lands_by_accident("Ada", cod, 60),
      lands_by_accident("Una", cod, 60),
      lands_by_accident("Bea", hake, 80),
    ],
    times_borrowed: Map.of_pairs([("Ada", 2)]),
  })

  expect loans(settled).sorted() == [
    "Pia lends Ada 15 cod/4a at 1",
    "Pia lends Ada 45 saithe/4a at 2",
    "Pia lends Bea 60 cod/4a at 1",
    "Pia lends Una 15 saithe/4a at 2",
    "Pia lends Una 45 cod/4a at 1",
  ]

  expect charges(settled) == ["Ada 105.00", "Bea 60.00", "Una 75.00"]
  expect uncovered(settled) == ["Bea 20 hake/4a by accident"]
}

test "the pool swaps for targeted catch too" {
  settled =
    settle(Book { ..cod_and_saithe(), landings: [lands("Ada", cod, 100), lands("Bea", hake, 100)] })
  expect loans(settled).sorted()
    == ["Pia lends Ada 100 saithe/4a at 1", "Pia lends Bea 100 cod/4a at 1"]
  expect uncovered(settled) == []
}

test "targeted catch never moves a loan for accidental catch" {
  settled = settle(Book {
    ..cod_and_saithe(),
    landings: [lands_by_accident("Ada", cod, 100), lands("Bea", hake, 100)],
  })

  expect loans(settled) == ["Pia lends Ada 100 cod/4a at 1"]
  expect uncovered(settled) == ["Bea 100 hake/4a"]
}

test "a swap leaves a sliver on offer, rather than move a loan that it needn't" {
  settled = settle(Book {
    holdings: [holds("Pia", cod, 3), holds("Pia", saithe, 2)],
    offers: [offers("Pia", cod, 3, 1), offers("Pia", saithe, 2, 1)],
    landings: [lands("Ada", hake, 1), lands("Bea", ling, 1), lands("Cleo", southern_cod, 0.001)],
    conversions: [
      converts(cod, hake, 3),
      converts(cod, ling, 0.5),
      converts(cod, southern_cod, 0.5),
      converts(saithe, hake, 1),
      converts(saithe, ling, 1),
    ],
  })

  expect loans(settled) == [
    "Pia lends Ada 2.997 cod/4a at 1",
    "Pia lends Cleo 0.0005 cod/4a at 1",
    "Pia lends Ada 0.001 saithe/4a at 1",
    "Pia lends Bea 1 saithe/4a at 1",
  ]

  expect settled.open_offers == [offers("Pia", cod, 0.0025, 1), offers("Pia", saithe, 0.999, 1)]
}

// A swap only moves loans for the same kind of catch. At these rates, 100 kg is plenty to move a
// gram along any chain.
fn useful_for_kind(book: Book, settled: Settlement, accidental: Bool) -> Set<Stock> {
  shortages =
    settled.uncovered.filter(each => each.accidental == accidental).map(each => each.stock)
  covers = settled.loans.map(loan => loan.cover).filter(cover => cover.accidental == accidental)
  useful_quota(book, shortages, covers, enough: 100)
}

// Odd rates and shared prices leave slivers in each offer. Lenders offer more than they hold, so
// all that they have left is on offer.
test "no catch is left uncovered while quota that any arrangement could use for it goes elsewhere" (
  offered: [(Fish, Tonnes, Bool); 14],
  landed: [(Fish, Tonnes, Bool, Bool); 10],
  rules: [(Fish, Fish, Thousandths); 8],
) {
  var book = Book { conversions: ordinary_rules(rules) }
  for at, (fish, tonnes, is_dear) in offered {
    lender = ["Pia", "Una", "Vera"][at % 3]
    book.offers.push(offers(lender, fish.stock, Quota(1000 * tonnes), if is_dear { 2 } else { 1 }))
    book.holdings.push(holds(lender, fish.stock, Quota(700 * tonnes)))
  }

  for (fish, tonnes, accidental, is_adas) in landed {
    boat = if is_adas { "Ada" } else { "Bea" }
    book.landings.push(Landing { ..lands(boat, fish.stock, Kg(1000 * tonnes)), accidental })
  }

  settled = settle(book)
  for_accidental = useful_for_kind(book, settled, accidental: true)
  expect settled.loans.filter(
    loan => not loan.cover.accidental
      and for_accidental.has(loan.cover.from)
      and loan.cover.quota >= 100
  ) == []

  useful = for_accidental.union(useful_for_kind(book, settled, accidental: false))
  expect settled.remaining.filter(left => useful.has(left.stock) and left.kg >= 100) == []
}
