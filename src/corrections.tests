// What a correction undoes and refunds. corrections_model.tests has a model of that.
import ./book { Landing }
import ./fixtures {
  after, charges, cod, converted, converts, covered, haddock, hake, holds, lands, lands_by_accident,
  lent, ling, loans, offers, saithe, uncovered,
}
import ./settlement { settle }
import ./statements { Balance, statement }
import ./units { Factor, Price, TooLarge }

fn correcting(book: Book, kg: Kg) -> Book { Book { ..book, corrections: [lands("Ada", cod, kg)] } }

// Ada's 200 kg were typed as 2,000.
fn after_a_typo() -> Book {
  after(Book {
    holdings: [holds("Ada", cod, 300), holds("Pia", cod, 1000)],
    offers: [offers("Pia", cod, 1000, 2)],
    landings: [lands("Ada", cod, 2000), lands("Bea", cod, 700)],
  })
}

test "a correction clears uncovered catch, then a loan, then own cover, and the quota is lent again" {
  tuesday = correcting(after_a_typo(), 1800)
  settled = settle(tuesday)
  expect settled.undone
    == [lent(covered("Ada", cod, 500), "Pia", 2, 1000), covered("Ada", cod, 100)]
  expect loans(settled) == ["Pia lends Bea 200 cod/4a at 2"] and settled.uncovered.is_empty()
  expect settled.earnings.map(each => "{each.boat} {each.amount}") == ["Pia 400.00"]
  expect charges(settled) == ["Bea 400.00"]

  expect after(tuesday) == Book {
    holdings: [holds("Ada", cod, 100), holds("Pia", cod, 300)],
    offers: [offers("Pia", cod, 300, 2)],
    times_borrowed: Map.of_pairs([("Ada", 1), ("Bea", 2)]),
    record: [covered("Ada", cod, 200), lent(covered("Bea", cod, 700), "Pia", 2, 1400)],
  }
}

test "corrections are added together" {
  tuesday = after_a_typo()
  expect settle(Book { ..tuesday, corrections: [lands("Ada", cod, 900), lands("Ada", cod, 900)] })
    == settle(correcting(tuesday, 1800))
}

test "a landing that's all corrected and entered again is undone, and covered that morning" {
  tuesday = Book { ..correcting(after_a_typo(), 2000), landings: [lands("Ada", cod, 200)] }
  settled = settle(tuesday)
  expect settled.undone
    == [lent(covered("Ada", cod, 500), "Pia", 2, 1000), covered("Ada", cod, 300)]
  expect settled.own.map(cover => cover.entry()) == [covered("Ada", cod, 200)]
  expect after(tuesday) == after(correcting(after_a_typo(), 1800))
}

test "a correction undoes the loan that the mistake caused, and leaves this morning's landing" {
  next = after(Book {
    holdings: [holds("Ada", cod, 200), holds("Pia", cod, 1800)],
    offers: [offers("Pia", cod, 1800, 5)],
    landings: [lands("Ada", cod, 2000)],
  })

  tuesday = Book {
    ..correcting(next, 1800),
    holdings: next.holdings + [holds("Ada", cod, 1800)],
    landings: [lands("Ada", cod, 1800)],
  }

  settled = settle(tuesday)
  expect settled.undone == [lent(covered("Ada", cod, 1800), "Pia", 5, 9000)]
  expect settled.own.map(cover => cover.entry()) == [covered("Ada", cod, 1800)]
  expect settled.remaining == [holds("Pia", cod, 1800)]
  expect settled.open_offers == [offers("Pia", cod, 1800, 5)]
  expect statement(tuesday, settled).balances == [Balance { boat: "Ada" }, Balance { boat: "Pia" }]
}

// Monday left Ada with 100 kg on her own quota, 50 borrowed and 30 uncovered. She lands 60 more.
fn landing_again() -> Book {
  next = after(Book {
    holdings: [holds("Ada", cod, 100), holds("Pia", cod, 50)],
    offers: [offers("Pia", cod, 50, 2)],
    landings: [lands("Ada", cod, 180)],
  })

  Book { ..next, landings: [lands("Ada", cod, 60)] }
}

test "a correction clears earlier uncovered catch and then a loan, which another boat may get" {
  var tuesday = correcting(landing_again(), 70)
  tuesday.landings.push(lands_by_accident("Bea", cod, 40))
  settled = settle(tuesday)
  expect settled.undone == [lent(covered("Ada", cod, 40), "Pia", 2, 80)]
  expect loans(settled) == ["Pia lends Bea 40 cod/4a at 2"] and settled.loans[0].fee == 80
  expect uncovered(settled) == ["Ada 60 cod/4a"]
}

test "a correction comes off this morning's landings last" {
  undone = [lent(covered("Ada", cod, 50), "Pia", 2, 100), covered("Ada", cod, 100)]
  some_left = settle(correcting(landing_again(), 200))
  expect some_left.undone == undone and some_left.uncovered.is_empty()
  expect some_left.own.map(cover => cover.entry()) == [covered("Ada", cod, 40)]
  expect some_left.remaining == [holds("Ada", cod, 60), holds("Pia", cod, 50)]

  none_left = settle(correcting(landing_again(), 240))
  expect none_left.undone == undone and none_left.own.is_empty() and none_left.uncovered.is_empty()
  expect none_left.remaining == [holds("Ada", cod, 100), holds("Pia", cod, 50)]

  expect settle(correcting(landing_again(), 240.001)) fails Problem.more_than_caught(
    Haul { boat: "Ada", stock: cod, accidental: false },
    240.001,
    240,
  )
}

test "corrections may take off all of a catch, but not a gram more" {
  expect settle(correcting(after_a_typo(), 2000)) succeeds
  expect settle(correcting(after_a_typo(), 2000.001)) fails Problem.more_than_caught(
    Haul { boat: "Ada", stock: cod, accidental: false },
    2000.001,
    2000,
  )
}

test "the dearest loan is undone first, at its recorded rate, though the conversion has gone" {
  next = after(Book {
    holdings: [
      holds("Ada", cod, 50),
      holds("Ada", haddock, 40),
      holds("Pia", cod, 30),
      holds("Una", haddock, 60),
    ],
    offers: [offers("Pia", cod, 30, 3), offers("Una", haddock, 60, 2)],
    landings: [lands("Ada", cod, 130)],
    conversions: [converts(haddock, cod, 2)],
  })

  tuesday = Book { ..next, conversions: [] }
  unas = lent(converted("Ada", cod, 30, haddock, 2), "Una", 2, 120)
  less = settle(correcting(tuesday, 40))
  expect less.undone == [unas, lent(covered("Ada", cod, 10), "Pia", 3, 30)]
  expect less.remaining == [holds("Pia", cod, 10), holds("Una", haddock, 60)]
  expect less.open_offers == [offers("Pia", cod, 10, 3), offers("Una", haddock, 60, 2)]

  more = after(correcting(tuesday, 70))
  expect more.holdings
    == [holds("Ada", haddock, 20), holds("Pia", cod, 30), holds("Una", haddock, 60)]
  expect more.record == [covered("Ada", cod, 50), converted("Ada", cod, 10, haddock, 2)]
}

test "returned quota covers its holder's catch first, and isn't offered above the highest price" {
  tuesday = after(Book {
    holdings: [holds("Pia", cod, 100)],
    offers: [offers("Pia", cod, 100, 1)],
    landings: [lands("Ada", cod, 100)],
  })

  wednesday = correcting(
    after(Book { ..tuesday, landings: [lands("Pia", cod, 60), lands_by_accident("Bea", cod, 70)] }),
    100,
  )
  settled = settle(Book { ..wednesday, max_prices: each(Map(), Map.of_pairs([(cod, Price(1))])) })
  expect settled.undone == [lent(covered("Ada", cod, 100), "Pia", 1, 100)]
  expect settled.own.map(cover => cover.entry()) == [covered("Pia", cod, 60)]
  expect loans(settled) == ["Pia lends Bea 40 cod/4a at 1"] and settled.loans[0].fee == 40
  expect uncovered(settled) == ["Bea 30 cod/4a by accident"]

  thursday = after(Book { ..wednesday, max_prices: Map.of_pairs([(cod, Price(0.5))]) })
  expect thursday.record == [covered("Pia", cod, 60)]
    and thursday.holdings == [holds("Pia", cod, 40)]
  expect thursday.offers.is_empty() and uncovered(settle(thursday)) == ["Bea 70 cod/4a by accident"]
}

test "returned quota goes back on offer at its old price, though its lender now asks more" {
  next = after(Book {
    holdings: [holds("Pia", cod, 150)],
    offers: [offers("Pia", cod, 100, 1)],
    landings: [lands("Ada", cod, 100)],
  })

  settled = settle(Book {
    ..correcting(next, 100),
    offers: next.offers + [offers("Pia", cod, 50, 4)],
    landings: [lands("Bea", cod, 120)],
  })

  expect settled.undone == [lent(covered("Ada", cod, 100), "Pia", 1, 100)]
  expect loans(settled) == ["Pia lends Bea 100 cod/4a at 1", "Pia lends Bea 20 cod/4a at 4"]
  expect charges(settled) == ["Bea 180.00"] and settled.remaining == [holds("Pia", cod, 30)]
}

test "a refund is a share of the fees that were charged, and half a cent goes to the even cent" {
  row = lent(covered("Ada", cod, 1), "Pia", 0.015, 0.02)
  book = Book { record: each([Entry { ..row, kg: 3, fee: 0.06 }], [row, row, row]) }
  (kg, refunded) = each((Kg(3), Money(0.06)), (Kg(1.25), Money(0.02)), (Kg(1.75), Money(0.04)))
  expect settle(correcting(book, kg)).undone == [Entry { ..row, kg, fee: refunded }]
  expect after(correcting(book, 1.25)).record == [Entry { ..row, kg: 1.75, fee: 0.04 }]
}

test "a landing that went to the wrong boat is weighed the same when it's taken off" {
  landing = Landing { ..lands("Ada", cod, 100.001), form: :gutted }
  next = after(Book {
    holdings: [holds("Ada", cod, 200)],
    landings: [landing],
    factors: Map.of_pairs([("cod", Factor(1.17))]),
  })

  tuesday = Book { ..next, corrections: [landing], landings: [Landing { ..landing, boat: "Bea" }] }
  expect after(tuesday).holdings == [holds("Ada", cod, 200)] and after(tuesday).record.is_empty()
  expect uncovered(settle(tuesday)) == ["Bea 117.002 cod/4a"]
  expect settle(Book {
    ..tuesday,
    corrections: [Landing { ..landing, accidental: true }],
  }) fails Problem.more_than_caught(Haul { boat: "Ada", stock: cod, accidental: true }, 117.002, 0)

  expect settle(Book { ..next, corrections: [landing], factors: Map() }) fails Problem.no_factor(
    "cod"
  )
}

fn with_cod_factor(book: Book, factor: Factor) -> Book {
  Book { ..book, factors: Map.of_pairs([("cod", factor)]) }
}

test "a gutted correction is weighed by today's factor, and a whole one is live weight" {
  landing = Landing { ..lands("Ada", cod, 100), form: :gutted }
  monday = Book { holdings: [holds("Ada", cod, 200)], landings: [landing] }
  tuesday = Book { ..after(with_cod_factor(monday, 1.17)), corrections: [landing] }

  lighter = after(with_cod_factor(tuesday, 1.15))
  expect lighter.record == [covered("Ada", cod, 2)] and lighter.holdings == [holds("Ada", cod, 198)]

  heavier = with_cod_factor(tuesday, 1.2)
  expect settle(heavier) fails Problem.more_than_caught(
    Haul { boat: "Ada", stock: cod, accidental: false },
    120,
    117,
  )

  whole = after(correcting(heavier, 117))
  expect whole.record.is_empty() and whole.uncovered.is_empty()
  expect whole.holdings == [holds("Ada", cod, 200)]
}

test "a loan for another catch stands, though the boat now has quota for it" {
  tuesday = after(Book {
    holdings: [holds("Ada", cod, 100), holds("Pia", cod, 50)],
    offers: [offers("Pia", cod, 50, 1)],
    landings: [lands("Ada", cod, 100), lands_by_accident("Ada", cod, 50)],
  })

  next = after(correcting(tuesday, 100))
  expect next.holdings == [holds("Ada", cod, 100)]
  expect next.record == [Entry { ..lent(covered("Ada", cod, 50), "Pia", 1, 50), accidental: true }]
}

test "ties go by the quota's stock, the lender and the lower rate, and a free loan before own cover" {
  rows: List<Entry> = [
    lent(converted("Ada", cod, 1, saithe, 2), "Una", 3, 6),
    lent(converted("Ada", cod, 1, hake, 2), "Una", 2, 4),
    lent(converted("Ada", cod, 1, ling, 1), "Pia", 4, 4),
    lent(converted("Ada", cod, 1, ling, 4), "Pia", 1, 4),
    lent(converted("Ada", cod, 1, ling, 0.5), "Una", 8, 4),
    lent(covered("Ada", cod, 1), "Pia", 0, 0),
    converted("Ada", cod, 1, saithe, 3),
    converted("Ada", cod, 1, hake, 0.5),
    converted("Ada", cod, 1, ling, 0.5),
    covered("Ada", cod, 1),
  ]

  count = each(0..=10)
  expect settle(correcting(Book { record: rows.reversed() }, Kg(count))).undone == rows[..count]
}

test "the largest fee is refunded exactly, and quota too large to return is refused" {
  most = Int.max_value()
  row = lent(covered("Ada", cod, 1_000_000), "Pia", Price.units(most), Money.units(most))
  expect settle(correcting(Book { record: [row, lent(row, "Una", 1, 1)] }, row.kg)).undone == [row]

  steep = converted("Ada", cod, 1_000_000_000, ling, 1_000_000)
  expect settle(correcting(Book { record: [steep] }, steep.kg)) fails TooLarge {}
}
