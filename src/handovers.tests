// What a handover moves, and how its boat then spends it. hand_edits.tests has a model of that.
import ./book { Book, Handover, Landing, Problem }
import ./drawn { Traders, useful_quota }
import ./fixtures {
  after, cod, converted, converts, covered, haddock, hake, hands, holds, lands, lands_by_accident,
  ling, loans, offers, saithe, uncovered,
}
import ./settlement { Settlement, settle }
import ./statements { Balance, StockLine, statement }
import ./stocks { Stock }
import ./units { Kg, Quota, TooLarge }

const sole = Stock { species: "sole", area: "4a" }
const tusk = Stock { species: "tusk", area: "4a" }

fn moved(settled: Settlement) -> List<Quota> { settled.handed_over.map(row => row.kg) }

test "handed quota is the boat's own, and is no loan in the record, the history or the statement" {
  book = Book {
    holdings: [holds("Pia", cod, 500)],
    handovers: [hands("Pia", "Ada", cod, 200)],
    landings: [lands("Ada", cod, 150)],
  }

  settled = settle(book)
  expect settled.handed_over == book.handovers and settled.uncovered.is_empty()
  expect after(book) == Book {
    holdings: [holds("Ada", cod, 50), holds("Pia", cod, 300)],
    record: [covered("Ada", cod, 150)],
  }

  year = statement(book, settled)
  expect year.lines == [
    StockLine { boat: "Ada", stock: cod, caught: 150, own: 150, left: 50 },
    StockLine { boat: "Pia", stock: cod, lent: 0, left: 300 },
  ]

  expect year.balances == [Balance { boat: "Ada" }, Balance { boat: "Pia" }]
}

test "each handover moves what the earlier ones left, and has a row even if that's nothing" {
  settled = settle(Book {
    holdings: [holds("Pia", cod, 100)],
    handovers: [
      hands("Pia", "Ada", cod, 70),
      hands("Pia", "Bea", cod, 70),
      hands("Pia", "Cleo", cod, 10),
    ],
    landings: [lands("Bea", cod, 50)],
  })

  expect settled.handed_over
    == [hands("Pia", "Ada", cod, 70), hands("Pia", "Bea", cod, 30), hands("Pia", "Cleo", cod, 0)]
  expect settled.own.map(cover => cover.entry()) == [covered("Bea", cod, 30)]
  expect uncovered(settled) == ["Bea 20 cod/4a"] and settled.remaining == [holds("Ada", cod, 70)]
}

test "quota can be handed on, but not before it has come" {
  book = Book {
    holdings: [holds("Pia", cod, 100)],
    handovers: [hands("Pia", "Ada", cod, 100), hands("Ada", "Bea", cod, 60)],
  }

  expect settle(book).remaining == [holds("Ada", cod, 40), holds("Bea", cod, 60)]

  backward = settle(Book { ..book, handovers: book.handovers.reversed() })
  expect moved(backward) == [0, 100] and backward.remaining == [holds("Ada", cod, 100)]
}

test "a trade can go through on one side only, unless what the short boat is to get comes first" {
  book = Book {
    holdings: [holds("Ada", haddock, 100), holds("Pia", cod, 50)],
    handovers: [hands("Ada", "Pia", haddock, 100), hands("Pia", "Ada", cod, 50)],
    landings: [lands("Ada", cod, 50)],
    conversions: [converts(haddock, cod, 2)],
  }

  one_side = settle(book)
  expect moved(one_side) == [0, 50] and one_side.uncovered.is_empty()
  expect one_side.remaining == [holds("Ada", haddock, 100)]

  both_sides = settle(Book { ..book, handovers: book.handovers.reversed() })
  expect moved(both_sides) == [50, 100] and both_sides.uncovered.is_empty()
  expect both_sides.remaining == [holds("Pia", haddock, 100)]
}

test "a misspelt handover gives quota to a new boat, unless the book lists its boats" {
  book = Book {
    holdings: [holds("Pia", cod, 100)],
    handovers: [hands("Pia", "ada", cod, 100)],
    landings: [lands("Ada", cod, 100)],
  }

  settled = settle(book)
  expect settled.remaining == [holds("ada", cod, 100)] and uncovered(settled) == ["Ada 100 cod/4a"]
  expect settle(Book { ..book, boats: ["Ada", "Pia"] }) fails Problem.unlisted_boat(
    "ada",
    :handovers,
  )
}

test "a lender's offer stays open, with less to meet it" {
  settled = settle(Book {
    holdings: [holds("Pia", cod, 100)],
    offers: [offers("Pia", cod, 100, 2)],
    handovers: [hands("Pia", "Ada", cod, 80)],
    landings: [lands("Ada", cod, 90), lands("Bea", cod, 30)],
  })

  expect settled.own.map(cover => cover.entry()) == [covered("Ada", cod, 80)]
  expect loans(settled) == ["Pia lends Ada 10 cod/4a at 2", "Pia lends Bea 10 cod/4a at 2"]
  expect settled.loans.all(loan => loan.fee == 20) and uncovered(settled) == ["Bea 20 cod/4a"]
  expect settled.remaining.is_empty() and settled.open_offers == [offers("Pia", cod, 80, 2)]
}

test "handed quota converts, and a correction returns it to the boat that was handed it" {
  tuesday = after(Book {
    holdings: [holds("Pia", haddock, 100)],
    handovers: [hands("Pia", "Ada", haddock, 100)],
    landings: [lands("Ada", cod, 30)],
    conversions: [converts(haddock, cod, 2)],
  })

  expect tuesday.record == [converted("Ada", cod, 30, haddock, 2)]
  expect tuesday.holdings == [holds("Ada", haddock, 40)]
  expect settle(Book { ..tuesday, corrections: [lands("Ada", cod, 30)] }).remaining
    == [holds("Ada", haddock, 100)]
}

test "quota that a correction returns can be handed over that morning" {
  tuesday = after(Book { holdings: [holds("Pia", cod, 100)], landings: [lands("Pia", cod, 100)] })
  settled = settle(Book {
    ..tuesday,
    corrections: [lands("Pia", cod, 40)],
    handovers: [hands("Pia", "Ada", cod, 50)],
  })

  expect moved(settled) == [40] and settled.remaining == [holds("Ada", cod, 40)]
}

test "a lender gives only what its own catch leaves, of either kind and from any morning" {
  catch_of_70 = each(
    Book { landings: [lands("Pia", cod, 70)] },
    Book { landings: [lands_by_accident("Pia", cod, 70)] },
    after(Book { landings: [lands("Pia", cod, 70)] }),
    Book { landings: [lands("Pia", hake, 35)], conversions: [converts(cod, hake, 2)] },
  )

  settled = settle(Book {
    ..catch_of_70,
    holdings: [holds("Pia", cod, 100)],
    handovers: [hands("Pia", "Ada", cod, 100)],
  })

  expect moved(settled) == [30] and settled.uncovered.is_empty()
}

test "a lender keeps quota that frees its other quota for a shortage" {
  settled = settle(Book {
    holdings: [holds("Pia", cod, 100), holds("Pia", saithe, 100)],
    handovers: [hands("Pia", "Ada", saithe, 100)],
    landings: [lands("Pia", cod, 100), lands("Pia", hake, 40)],
    conversions: [converts(cod, hake, 1), converts(saithe, cod, 1)],
  })

  expect moved(settled) == [60] and settled.uncovered.is_empty()
}

test "giving away the sliver that a swap freed doesn't move the lender's covers" {
  book = Book {
    holdings: [holds("Pia", ling, 8000), holds("Pia", saithe, 1000)],
    landings: [
      lands("Pia", ling, 7000),
      lands_by_accident("Pia", ling, 1000),
      lands("Pia", cod, 2000),
    ],
    conversions: [converts(saithe, ling, 0.855), converts(ling, cod, 0.585)],
  }

  settled = settle(Book { ..book, handovers: [hands("Pia", "Una", ling, 1000)] })
  expect moved(settled) == [0.000085] and settled.own == settle(book).own
}

test "a short lender gives quota that's no use for its shortage, and doesn't convert to give more" {
  settled = settle(Book {
    holdings: [holds("Pia", cod, 100), holds("Pia", haddock, 500)],
    handovers: [hands("Pia", "Ada", cod, 100)],
    landings: [lands("Pia", cod, 70), lands("Pia", ling, 5)],
    conversions: [converts(haddock, cod, 2)],
  })

  expect moved(settled) == [30] and uncovered(settled) == ["Pia 5 ling/4a"]
}

test "a boat covers its own catch before it hands quota on, or lends it to the pool" {
  book = Book {
    holdings: [holds("Pia", cod, 100)],
    handovers: [hands("Pia", "Ada", cod, 100)],
    landings: [lands("Ada", cod, 70), lands("Bea", cod, 60)],
  }

  expect moved(settle(Book { ..book, handovers: book.handovers + [hands("Ada", "Bea", cod, 60)] }))
    == [100, 30]
  expect loans(settle(Book { ..book, offers: [offers("Ada", cod, 60, 1)] }))
    == ["Ada lends Bea 30 cod/4a at 1"]
}

test "handed quota covers its own stock before the boat converts any other" {
  settled = settle(Book {
    holdings: [holds("Ada", haddock, 100), holds("Pia", cod, 100)],
    handovers: [hands("Pia", "Ada", cod, 100)],
    landings: [lands("Ada", cod, 30)],
    conversions: [converts(haddock, cod, 2)],
  })

  expect settled.remaining == [holds("Ada", cod, 70), holds("Ada", haddock, 100)]
}

test "a lender that's then handed quota stops converting, and can give what that frees" {
  settled = settle(Book {
    holdings: [holds("Ada", haddock, 100), holds("Pia", cod, 100)],
    handovers: [
      hands("Ada", "Pia", haddock, 20),
      hands("Pia", "Ada", cod, 100),
      hands("Ada", "Bea", haddock, 100),
    ],
    landings: [lands("Ada", cod, 30)],
    conversions: [converts(haddock, cod, 2)],
  })

  expect moved(settled) == [20, 100, 80]
  expect settled.own.map(cover => cover.entry()) == [covered("Ada", cod, 30)]
}

// When Ada first lends, her cod quota goes to her hake, and her saithe to her cod.
fn freed_twice() -> Book {
  Book {
    holdings: [
      holds("Ada", cod, 100),
      holds("Ada", saithe, 200),
      holds("Ada", tusk, 10),
      holds("Pia", hake, 100),
    ],
    handovers: [
      hands("Ada", "Bea", tusk, 10),
      hands("Pia", "Ada", hake, 100),
      hands("Ada", "Bea", saithe, 200),
    ],
    landings: [lands("Ada", cod, 100), lands("Ada", hake, 100), lands("Bea", saithe, 200)],
    conversions: [converts(cod, hake, 1), converts(saithe, cod, 2)],
  }
}

test "quota that a handover frees goes back to its own stock, and what that frees can be given" {
  settled = settle(freed_twice())
  expect moved(settled) == [10, 100, 200] and settled.uncovered.is_empty()
  expect settled.own.map(cover => cover.entry())
    == [covered("Ada", cod, 100), covered("Ada", hake, 100), covered("Bea", saithe, 200)]
  expect settled.remaining == [holds("Bea", tusk, 10)]
}

test "quota that a handover frees isn't lent to the pool while its own stock is converted" {
  var book = freed_twice()
  book.offers.push(offers("Ada", cod, 100, 1))
  book.landings.push(lands("Cleo", cod, 100))
  settled = settle(book)
  expect settled.loans.is_empty() and uncovered(settled) == ["Cleo 100 cod/4a"]
}

// When Ada first lends, her ling goes to her hake, and her saithe to her cod.
test "quota that a handover frees also goes back to an earlier conversion" {
  settled = settle(Book {
    ..freed_twice(),
    holdings: [
      holds("Ada", ling, 100),
      holds("Ada", saithe, 200),
      holds("Ada", tusk, 10),
      holds("Pia", sole, 100),
    ],
    handovers: [
      hands("Ada", "Bea", tusk, 10),
      hands("Pia", "Ada", sole, 100),
      hands("Ada", "Bea", saithe, 200),
    ],
    conversions: [
      converts(ling, cod, 1),
      converts(saithe, cod, 2),
      converts(sole, hake, 1),
      converts(ling, hake, 1),
    ],
  })

  expect moved(settled) == [10, 100, 200] and settled.uncovered.is_empty()
}

// The swaps for g and h leave a and b covering each other's catch. A gram of a then frees a gram of
// b, which frees a again, billions of times.
test "two stocks that cover each other both go back to their own, however little is handed" {
  [a, b, c, f, g, h, x] =
    "abcfghx".char_list().map(letter => Stock { species: "{letter}", area: "4a" }) else never
  lot = 10_000_000
  held = [(a, 7 * lot), (b, 6 * lot), (c, 3 * lot), (x, 3 * lot), (tusk, 10)]
  accidental = each(false, true)
  caught = [a, b, g, h, x].map(stock => (stock, 3 * lot)) + [(f, 4 * lot)]
  rules = [(b, a), (a, b), (a, f), (c, f), (a, g), (x, h), (b, x)]
  settled = settle(Book {
    holdings: held[..].map(((stock, kg)) => holds("Ada", stock, Quota(kg))) + [holds("Pia", a, 1)],
    handovers: [hands("Ada", "Bea", tusk, 10), hands("Pia", "Ada", a, 0.001)],
    landings: caught.map(((stock, kg)) => Landing { ..lands("Ada", stock, Kg(kg)), accidental }),
    conversions: rules[..].map(((from, to)) => converts(from, to, 1)),
  })

  expect settled.uncovered.is_empty()
  expect settled.own.all(cover => cover.from == cover.stock or cover.stock > b)
}

test "a handover that moves nothing doesn't change how its lender's catch is covered" {
  book = Book {
    holdings: [holds("Ada", ling, 200), holds("Ada", saithe, 100), holds("Pia", hake, 100)],
    handovers: [hands("Pia", "Ada", hake, 100)],
    landings: [lands("Ada", cod, 100), lands("Ada", hake, 200), lands("Ada", sole, 200)],
    conversions: [
      converts(saithe, sole, 1),
      converts(saithe, hake, 1),
      converts(ling, sole, 0.5),
      converts(hake, cod, 0.5),
    ],
  }

  without = settle(book)
  expect uncovered(without) == ["Ada 50 hake/4a"] and without.remaining == [holds("Ada", ling, 100)]

  // She holds no tusk, and her catch takes all of her saithe.
  row = each(hands("Ada", "Bea", ling, 0), hands("Ada", "Bea", each(tusk, saithe), 10))
  expect settle(Book { ..book, handovers: [row] + book.handovers })
    == Settlement { ..without, handed_over: [Handover { ..row, kg: 0 }] + without.handed_over }
}

// Covered afresh, all of Ada's ling would go to a gram of hake, with no saithe left for her cod.
test "quota that comes after a boat has lent doesn't uncover any of its catch" {
  settled = settle(Book {
    holdings: [holds("Ada", ling, 90), holds("Ada", saithe, 50), holds("Pia", ling, 10)],
    handovers: [hands("Ada", "Bea", saithe, 50), hands("Pia", "Ada", ling, 10)],
    landings: [lands("Ada", cod, 90), lands("Ada", hake, 1)],
    conversions: [converts(ling, hake, 100_000), converts(ling, cod, 1), converts(saithe, cod, 1)],
  })

  expect moved(settled) == [50, 10] and uncovered(settled) == ["Ada 1 hake/4a"]
}

test "the smallest and largest amounts move exactly, and a holding that can't fit is refused" {
  most = Quota.units(Int.max_value())
  kg = each(Quota.units(1), most)
  book = Book { holdings: [holds("Pia", cod, kg)], handovers: [hands("Pia", "Ada", cod, most)] }
  expect settle(book).remaining == [holds("Ada", cod, kg)]
  expect settle(Book {
    ..book,
    holdings: book.holdings + [holds("Ada", cod, most)],
  }) fails TooLarge {}
}

test "a short boat hands over only quota that no arrangement could use for its shortage" (
  harbor: Traders,
) {
  book = Book { ..harbor.book(), offers: [] }
  settled = settle(book)
  for row in settled.handed_over {
    shortages = settled.uncovered.filter(each => each.boat == row.lender).map(each => each.stock)
    covers = settled.own.filter(cover => cover.boat == row.lender)
    expect row.kg < 10 or not useful_quota(book, shortages, covers, enough: 10).has(row.stock)
  }
}

test "leaving out the handovers that move nothing changes only their rows" (harbor: Traders) {
  book = harbor.book()
  settled = settle(book)
  var moving = List<Handover>()
  for at, row in settled.handed_over {
    if row.kg > 0 { moving.push(book.handovers[at]) }
  }

  expect settle(Book { ..book, handovers: moving })
    == Settlement { ..settled, handed_over: settled.handed_over.filter(row => row.kg > 0) }
}
