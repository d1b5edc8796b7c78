// A boat's own catch comes before its lending, however its quota has to be arranged.
import ./book { Book, Conversion, Landing }
import ./drawn {
  Fish, Thousandths, Tonnes, Traders, Worth, ordinary_rules, rule_by_worth, usable, useful_quota,
}
import ./fixtures {
  after, charges, cod, converts, hake, holds, lands, lands_by_accident, ling, loans, offers, saithe,
  southern_cod, uncovered,
}
import ./settlement { Settlement, settle }
import ./stocks { Stock }
import ./units { Kg, Quota, Rate }

test "an earlier rule makes room for a later one, if that covers more" {
  book = Book {
    holdings: [holds("Ada", ling, 10), holds("Ada", southern_cod, 10)],
    landings: [lands("Ada", cod, 10), lands("Ada", hake, 10)],
    conversions: [converts(ling, cod, 1), converts(ling, hake, 1), converts(southern_cod, cod, 1)],
  }

  expect uncovered(settle(book)) == []
  expect settle(Book { ..book, conversions: book.conversions.reversed() }).uncovered.is_empty()
}

test "a boat doesn't lend quota that its own catch needs, whatever the order of conversions" {
  rules: List<Conversion> = [
    converts(ling, cod, 1),
    converts(ling, hake, 1),
    converts(southern_cod, cod, 1),
  ]
  settled = settle(Book {
    holdings: [holds("Pia", ling, 10), holds("Pia", southern_cod, 10), holds("Una", hake, 10)],
    offers: [offers("Pia", southern_cod, 10, 1), offers("Una", hake, 10, 50)],
    landings: [lands("Pia", cod, 10), lands("Pia", hake, 10), lands("Ada", southern_cod, 10)],
    conversions: each(rules, rules.reversed()),
  })

  expect loans(settled) == [] and uncovered(settled) == ["Ada 10 cod/7d"]
}

// Pia's cod can cover her ling, if her southern cod covers her cod.
test "a boat doesn't lend quota that would free its other quota for its own catch" {
  rules: List<Conversion> = [converts(cod, ling, 1), converts(southern_cod, cod, 1)]
  settled = settle(Book {
    holdings: [holds("Pia", cod, 10), holds("Pia", southern_cod, 10)],
    offers: [offers("Pia", southern_cod, 10, 1)],
    landings: [lands("Pia", cod, 10), lands("Pia", ling, 10), lands("Ada", southern_cod, 10)],
    conversions: each(rules, rules.reversed()),
  })

  expect loans(settled) == [] and uncovered(settled) == ["Ada 10 cod/7d"]
}

// Pia offers all that she holds, and Ada would borrow all of it.
fn hungry_harbor() -> Book {
  Book {
    offers: Fish.all.map(fish => offers("Pia", fish.stock, 1_000_000, 1)),
    landings: Fish.all.map(fish => lands("Ada", fish.stock, 1_000_000)),
  }
}

// The stocks that Pia's own quota didn't cover.
fn shortages(settled: Settlement) -> List<Stock> {
  settled.uncovered.filter(each => each.boat == "Pia").map(each => each.stock)
    + settled.loans.filter(loan => loan.cover.boat == "Pia").map(loan => loan.cover.stock)
}

data Planned { from: Fish, to: Fish, tonnes: Tonnes, accidental: Bool }

// The book is built from a way to cover all of Pia's catch.
test "a boat that holds enough for all of its catch is never short" (
  worths: [Worth; 5],
  plan: [Planned; 10],
) {
  var book = hungry_harbor()
  for each in plan {
    rule = rule_by_worth(each.from, each.to, worths)
    kg = Kg(1000 * each.tonnes)
    book.conversions = usable(book.conversions + [rule])
    book.holdings.push(holds("Pia", each.from.stock, kg.costs(rule.rate)))
    book.landings.push(Landing { ..lands("Pia", each.to.stock, kg), accidental: each.accidental })
  }

  expect shortages(settle(book)) == []
}

// At these rates, four swaps take less than 4 kg to cover a gram.
test "a short boat lends only quota that no arrangement could use for its shortage" (
  held: [Tonnes; 5],
  landed: [(Fish, Tonnes, Bool); 5],
  rules: [(Fish, Fish, Thousandths); 8],
) {
  var book = hungry_harbor()
  book.holdings = Fish.all.map(fish => holds("Pia", fish.stock, Quota(1000 * held[Int(fish)])))
  book.conversions = ordinary_rules(rules)
  for (fish, tonnes, accidental) in landed {
    book.landings.push(Landing { ..lands("Pia", fish.stock, Kg(1000 * tonnes)), accidental })
  }

  settled = settle(book)
  useful = useful_quota(book, shortages(settled), settled.own, enough: 10)
  expect settled.loans.filter(loan => useful.has(loan.cover.from) and loan.cover.quota >= 10) == []
}

fn covers(settled: Settlement) -> List<Text> {
  settled.own.map(cover => {
    "{cover.kg.text().without_trailing_zeros()} {cover.stock.species} by {cover.from.species}"
  })
}

// Saithe can cover cod, cod ling, and ling hake. Pia has used all of her cod and her ling.
fn chain_of(saithe_kg: Quota, hake_kg: Kg) -> Book {
  Book {
    holdings: [holds("Pia", saithe, saithe_kg), holds("Pia", cod, 100), holds("Pia", ling, 100)],
    landings: [lands("Pia", cod, 100), lands("Pia", ling, 100), lands("Pia", hake, hake_kg)],
    conversions: [converts(saithe, cod, 0.5), converts(cod, ling, 3), converts(ling, hake, 2)],
  }
}

test "a chain swaps no more than the shortage takes" {
  settled = settle(chain_of(saithe_kg: 500, hake_kg: 5))
  expect covers(settled)
    == ["70 cod by cod", "90 ling by ling", "30 cod by saithe", "10 ling by cod", "5 hake by ling"]
  expect settled.remaining == [holds("Pia", saithe, 485)]
}

test "a chain covers what its spare quota allows" {
  expect settle(chain_of(saithe_kg: 15, hake_kg: 80)).own
    == settle(chain_of(saithe_kg: 500, hake_kg: 5)).own
}

test "nothing is swapped unless that covers another gram" {
  expect covers(settle(chain_of(saithe_kg: 0.002999, hake_kg: 5)))
    == ["100 cod by cod", "100 ling by ling"]
  expect covers(settle(chain_of(saithe_kg: 0.003, hake_kg: 5))).has("0.001 hake by ling")
}

// By way of her cod catch, a gram of hake would take 100 kg of saithe, which is more than she has.
test "a chain that's too steep to move a gram doesn't hide another to the boat's spare quota" {
  settled = settle(Book {
    holdings: [holds("Pia", cod, 200), holds("Pia", saithe, 90)],
    offers: [offers("Pia", saithe, 90, 1)],
    landings: [
      lands("Pia", cod, 100),
      lands("Pia", ling, 100),
      lands("Pia", hake, 50),
      lands("Ada", saithe, 90),
    ],
    conversions: [
      converts(cod, ling, 1),
      converts(cod, hake, 1),
      converts(saithe, cod, 100_000),
      converts(saithe, ling, 1),
    ],
  })

  expect shortages(settled) == [] and uncovered(settled) == ["Ada 50 saithe/4a"]
}

// All of her saithe would free 150 kg of cod, and a gram of hake takes 100.
test "quota that a steep chain frees but can't use goes back to its own stock" {
  settled = settle(Book {
    holdings: [holds("Pia", cod, 200), holds("Pia", saithe, 150)],
    landings: [lands("Pia", cod, 200), lands("Pia", hake, 1)],
    conversions: [converts(cod, hake, 100_000), converts(saithe, cod, 1)],
  })

  expect covers(settled) == ["100 cod by cod", "100 cod by saithe", "0.001 hake by cod"]
  expect settled.remaining == [holds("Pia", saithe, 50)]
}

test "less than 10 g that a steep chain frees stays spare, and 10 g goes back to its own stock" {
  book = Book {
    landings: [lands("Pia", cod, 200), lands("Pia", hake, 1)],
    conversions: [converts(cod, hake, 100_000), converts(saithe, cod, 1)],
  }

  nine = settle(Book { ..book, holdings: [holds("Pia", cod, 200), holds("Pia", saithe, 100.009)] })
  expect covers(nine) == ["99.991 cod by cod", "100.009 cod by saithe", "0.001 hake by cod"]
  expect nine.remaining == [holds("Pia", cod, 0.009)] and uncovered(nine) == ["Pia 0.999 hake/4a"]

  ten = settle(Book { ..book, holdings: [holds("Pia", cod, 200), holds("Pia", saithe, 100.01)] })
  expect covers(ten) == ["100 cod by cod", "100 cod by saithe", "0.001 hake by cod"]
  expect ten.remaining == [holds("Pia", saithe, 0.01)] and uncovered(ten) == ["Pia 0.999 hake/4a"]
}

test "a swap never moves an earlier morning's covers" {
  monday = Book {
    holdings: [holds("Ada", ling, 100), holds("Ada", saithe, 100)],
    offers: [offers("Ada", saithe, 100, 1)],
    landings: [lands("Ada", cod, 100)],
    conversions: [converts(ling, cod, 1), converts(saithe, cod, 1), converts(ling, hake, 1)],
  }

  later: List<Landing> = [lands("Ada", hake, 100), lands("Bea", saithe, 100)]
  apart = settle(Book { ..after(monday), landings: later })
  expect loans(apart) == ["Ada lends Bea 100 saithe/4a at 1"] and charges(apart) == ["Bea 100.00"]
  expect uncovered(apart) == ["Ada 100 hake/4a"]

  together = settle(Book { ..monday, landings: monday.landings + later })
  expect covers(together) == ["100 cod by saithe", "100 hake by ling"]
  expect together.loans.is_empty() and uncovered(together) == ["Bea 100 saithe/4a"]
}

test "a chain copes with the largest amounts" {
  most = Kg.units(Int.max_value())
  settled = settle(chain_of(saithe_kg: Quota.units(Int.max_value()), hake_kg: most))
  expect covers(settled).has("16.666 hake by ling")
}

test "shortages are taken in order of stock, and targeted catch first, whatever the rules' order" {
  settled = settle(Book {
    holdings: [holds("Pia", cod, 100), holds("Pia", saithe, 40)],
    landings: [
      lands("Pia", cod, 100),
      lands("Pia", hake, 30),
      lands("Pia", ling, 30),
      lands_by_accident("Pia", hake, 30),
    ],
    conversions: [converts(cod, ling, 1), converts(cod, hake, 1), converts(saithe, cod, 1)],
  })

  expect covers(settled)
    == ["60 cod by cod", "40 cod by saithe", "30 hake by cod", "10 hake by cod"]
  expect uncovered(settled) == ["Pia 20 hake/4a by accident", "Pia 30 ling/4a"]
}

test "a boat with nothing to spare doesn't swap just for better rates" {
  book = Book {
    holdings: [holds("Pia", ling, 30), holds("Pia", saithe, 30)],
    landings: [lands("Pia", cod, 30), lands("Pia", hake, 30)],
    conversions: [
      converts(ling, cod, 3),
      converts(saithe, hake, 3),
      converts(ling, hake, 1),
      converts(saithe, cod, 1),
    ],
  }

  expect covers(settle(book)) == ["10 cod by ling", "10 hake by saithe"]
  expect shortages(settle(Book { ..book, conversions: book.conversions.reversed() })) == []
}

// A milligram of cod frees 2 g of hake, and a gram of saithe leaves a milligram of that, and so on.
test "slivers don't lead a boat to swap for better rates, a gram at a time" {
  pollack = Stock { species: "pollack", area: "4a" }
  settled = settle(Book {
    holdings: [holds("Pia", cod, 2_000_000.000001), holds("Pia", hake, 2_000_000)],
    landings: [ling, pollack, saithe].map(stock => lands("Pia", stock, 1_000_000)),
    conversions: [
      converts(cod, ling, 2),
      converts(hake, pollack, 2),
      converts(hake, ling, 0.001),
      converts(cod, pollack, 0.001),
      converts(cod, saithe, 1.999),
      converts(hake, saithe, 1.999),
    ],
  })

  expect shortages(settled) == [saithe] and settled.uncovered[0].kg >= 999_999.9
}

// At these rates, too little for a gram of catch can be kilograms of quota.
fn steepened(take book: Book, steep: [Bool]) -> Book {
  for at, edit rule in book.conversions {
    if steep[at] { rule.rate = Rate.units(10_001 * rule.rate.units) }
  }

  book
}

test "no catch is on converted quota while its boat has that stock left, or lends it to the pool" (
  harbor: Traders,
  steep: [Bool; 6],
) {
  var book = each(harbor.book(), steepened(harbor.book(), steep))
  book.handovers.truncate(each(0, 9))
  settled = settle(book)
  for cover in settled.own.filter(each => each.from != each.stock) {
    left = settled.remaining.filter(row => row.boat == cover.boat and row.stock == cover.stock)
    lent =
      settled.loans.filter(loan => loan.lender == cover.boat and loan.cover.from == cover.stock)
    unused = Quota.units(left.sum(row => row.kg.units) + lent.sum(loan => loan.cover.quota.units))
    expect unused < 0.01
  }
}
