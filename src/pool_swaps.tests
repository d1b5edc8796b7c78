// The pool's swaps: what they cover and cost, among several lenders, along long chains and at the
// largest amounts.
import ./book { Book, Holding, Landing }
import ./drawn { Fish, Thousandths, Tonnes, ordinary_rules, usable, useful_quota }
import ./fixtures {
  charges, cod, converts, hake, holds, lands, lands_by_accident, ling, loans, offers, pool_of,
  saithe, southern_cod, uncovered,
}
import ./settlement { Settlement, settle }
import ./stocks { Name }
import ./units { Price, Quota, Rate, TooLarge }

// Pia's cod can cover hake, and her saithe cod. The rules are listed in either order.
fn cod_and_saithe(saithe_price: Price = 1, saithe_rate: Rate = 1) -> Book {
  rules: List<Conversion> = [converts(cod, hake, 1), converts(saithe, cod, saithe_rate)]
  Book {
    holdings: [holds("Pia", cod, 100), holds("Pia", saithe, 100)],
    offers: [offers("Pia", cod, 100, 1), offers("Pia", saithe, 100, saithe_price)],
    conversions: each(rules, rules.reversed()),
  }
}

test "quota that would go to targeted catch frees quota for accidental catch" {
  settled = settle(Book {
    ..cod_and_saithe(),
    landings: [
      lands_by_accident("Ada", cod, 100),
      lands_by_accident("Bea", hake, 100),
      lands("Cleo", saithe, 100),
    ],
  })

  expect loans(settled).sorted()
    == ["Pia lends Ada 100 saithe/4a at 1", "Pia lends Bea 100 cod/4a at 1"]
  expect charges(settled) == ["Ada 100.00", "Bea 100.00"]
  expect uncovered(settled) == ["Cleo 100 saithe/4a"]
}

test "the pool moves no more than is needed, and a borrower pays for the quota that it ends up with" {
  settled = settle(Book {
    ..cod_and_saithe(saithe_price: 3, saithe_rate: 2),
    landings: [
      lands_by_accident("Ada", cod, 100),
      lands_by_accident("Bea", hake, 30),
      lands("Cleo", saithe, 100),
    ],
  })

  expect loans(settled).sorted() == [
    "Pia lends Ada 60 saithe/4a at 3",
    "Pia lends Ada 70 cod/4a at 1",
    "Pia lends Bea 30 cod/4a at 1",
    "Pia lends Cleo 40 saithe/4a at 3",
  ]

  expect charges(settled) == ["Ada 250.00", "Bea 30.00", "Cleo 120.00"]
  expect settled.earnings.map(each => "{each.boat} {each.amount}") == ["Pia 400.00"]
  expect uncovered(settled) == ["Cleo 60 saithe/4a"]
}

test "borrowers share each round by history after a swap too" {
  settled = settle(Book {
    ..cod_and_saithe(),
    holdings: [holds("Pia", cod, 120), holds("Pia", saithe, 60)],
    offers: [offers("Pia", cod, 120, 1), offers("Pia", saithe, 60, 2)],
    landings: [
      lands_by_accident("Ada", cod, 60),
      lands_by_accident("Una", cod, 60),
      lands_by_accident("Bea", hake, 80),
    ],
    times_borrowed: Map.of_pairs([("Ada", 2)]),
  })

  expect loans(settled).sorted() == [
    "Pia lends Ada 15 cod/4a at 1",
    "Pia lends Ada 45 saithe/4a at 2",
    "Pia lends Bea 60 cod/4a at 1",
    "Pia lends Una 15 saithe/4a at 2",
    "Pia lends Una 45 cod/4a at 1",
  ]

  expect charges(settled) == ["Ada 105.00", "Bea 60.00", "Una 75.00"]
  expect uncovered(settled) == ["Bea 20 hake/4a by accident"]
}

test "the pool swaps for targeted catch too" {
  settled =
    settle(Book { ..cod_and_saithe(), landings: [lands("Ada", cod, 100), lands("Bea", hake, 100)] })
  expect loans(settled).sorted()
    == ["Pia lends Ada 100 saithe/4a at 1", "Pia lends Bea 100 cod/4a at 1"]
  expect uncovered(settled) == []
}

test "targeted catch never moves a loan for accidental catch" {
  settled = settle(Book {
    ..cod_and_saithe(),
    landings: [lands_by_accident("Ada", cod, 100), lands("Bea", hake, 100)],
  })

  expect loans(settled) == ["Pia lends Ada 100 cod/4a at 1"]
  expect uncovered(settled) == ["Bea 100 hake/4a"]
}

test "a swap leaves a sliver on offer, rather than move a loan that it needn't" {
  settled = settle(Book {
    holdings: [holds("Pia", cod, 3), holds("Pia", saithe, 2)],
    offers: [offers("Pia", cod, 3, 1), offers("Pia", saithe, 2, 1)],
    landings: [lands("Ada", hake, 1), lands("Bea", ling, 1), lands("Cleo", southern_cod, 0.001)],
    conversions: [
      converts(cod, hake, 3),
      converts(cod, ling, 0.5),
      converts(cod, southern_cod, 0.5),
      converts(saithe, hake, 1),
      converts(saithe, ling, 1),
    ],
  })

  expect loans(settled) == [
    "Pia lends Ada 2.997 cod/4a at 1",
    "Pia lends Cleo 0.0005 cod/4a at 1",
    "Pia lends Ada 0.001 saithe/4a at 1",
    "Pia lends Bea 1 saithe/4a at 1",
  ]

  expect settled.open_offers == [offers("Pia", cod, 0.0025, 1), offers("Pia", saithe, 0.999, 1)]
}

test "after a swap, the cheapest offers go to the earlier rule, and lenders at one price lend equally" {
  settled = settle(Book {
    ..pool_of([
      (holds("Pia", cod, 10), 1),
      (holds("Una", cod, 10), 2),
      (holds("Pia", saithe, 8), 1),
      (holds("Una", saithe, 80), 1),
      (holds("Vera", saithe, 80), 5),
    ]),
    landings: [lands("Ada", cod, 10), lands("Bea", ling, 10), lands("Cleo", hake, 10)],
    conversions: [converts(cod, ling, 1), converts(cod, hake, 1), converts(saithe, cod, 1)],
  })

  expect loans(settled) == [
    "Pia lends Bea 10 cod/4a at 1",
    "Una lends Cleo 10 cod/4a at 2",
    "Pia lends Ada 5 saithe/4a at 1",
    "Una lends Ada 5 saithe/4a at 1",
  ]
}

// Three grams would do if they were one lender's, but the lenders get their cod back in turn.
test "a swap frees enough for the last gram, though each lender keeps a sliver" {
  settled = settle(Book {
    ..pool_of([(holds("Pia", cod, 5), 1), (holds("Una", cod, 5), 1), (holds("Pia", saithe, 9), 1)]),
    landings: [lands("Ada", cod, 10), lands("Bea", hake, 0.001)],
    conversions: [converts(cod, hake, 3), converts(saithe, cod, 1)],
  })

  expect uncovered(settled) == [] and loans(settled).has("Pia lends Ada 0.005 saithe/4a at 1")
}

test "a sliver that a swap frees covers what it can, before targeted catch gets any" {
  settled = settle(Book {
    ..pool_of([
      (holds("Pia", cod, 0.005), 1),
      (holds("Una", cod, 0.005), 1),
      (holds("Pia", saithe, 0.005), 1),
    ]),
    landings: [
      lands_by_accident("Ada", cod, 0.01),
      lands_by_accident("Bea", hake, 0.001),
      lands_by_accident("Cleo", ling, 1),
      lands("Dina", ling, 1),
    ],
    conversions: [converts(cod, ling, 1), converts(cod, hake, 3), converts(saithe, cod, 1)],
  })

  expect uncovered(settled) == ["Cleo 0.998 ling/4a by accident", "Dina 1 ling/4a"]
}

// By way of the cod catch, a gram of hake would take 100 kg of saithe, which is more than there is.
test "a chain that's too steep to move a gram doesn't hide another to the same quota" {
  settled = settle(Book {
    ..pool_of([(holds("Pia", cod, 200), 1), (holds("Pia", saithe, 90), 1)]),
    landings: [lands("Ada", cod, 100), lands("Ada", ling, 100), lands("Bea", hake, 50)],
    conversions: [
      converts(cod, ling, 1),
      converts(cod, hake, 1),
      converts(saithe, cod, 100_000),
      converts(saithe, ling, 1),
    ],
  })

  expect uncovered(settled) == []
}

test "a chain may have any length" {
  stocks = List.filled_by(60, at => Stock { species: "fish {at}", area: "4a" })
  settled = settle(Book {
    ..pool_of(stocks[..59].map(stock => (holds("Pia", stock, 10), Price(1)))),
    landings: stocks[1..].map(stock => lands("Ada", stock, 10)),
    conversions: List.filled_by(59, at => converts(stocks[at], stocks[at + 1], 1)),
  })

  expect uncovered(settled) == []
  expect settled.loans.size == 59 and settled.loans.all(loan => loan.cover.from != loan.cover.stock)
}

test "the pool doesn't swap just for better rates" {
  settled = settle(Book {
    ..pool_of([(holds("Pia", ling, 30), 1), (holds("Pia", saithe, 30), 1)]),
    landings: [lands("Ada", cod, 30), lands("Ada", hake, 30)],
    conversions: [
      converts(ling, cod, 3),
      converts(saithe, hake, 3),
      converts(ling, hake, 1),
      converts(saithe, cod, 1),
    ],
  })

  expect uncovered(settled) == ["Ada 20 cod/4a", "Ada 20 hake/4a"]
}

// Cod and saithe cover each other at generous rates. The listed order leaves a gram of ling.
fn generous_both_ways(scale: Int) -> Book {
  held = [(ling, 1000), (cod, 8000), (saithe, 200)]
  caught = [(cod, 8300), (hake, 5000), (saithe, 5000)]
  Book {
    ..pool_of(held.map(((stock, kg)) => (holds("Pia", stock, Quota(scale * kg)), Price(1)))),
    landings: caught.map(((stock, kg)) => lands("Ada", stock, Kg(scale * kg))),
    conversions: [
      converts(ling, cod, 1),
      converts(ling, hake, 3),
      converts(cod, saithe, 0.2),
      converts(saithe, cod, 0.25),
      converts(cod, hake, 0.8),
    ],
  }
}

fn is_within_100_g(kg: Kg, grams: Int) -> Bool { (kg.units - grams).abs() <= 100 }

test "slivers don't lead the pool to swap for better rates, a few grams at a time" {
  scale = each(1, 1000)
  settled = settle(generous_both_ways(scale))
  tonne = scale * 1_000_000
  listed = Map.of_pairs([
    ((cod, cod), 8 * tonne),
    ((saithe, saithe), tonne / 5),
    ((ling, cod), 3 * tonne / 10),
    ((ling, hake), 7 * tonne / 30),
  ])

  lent = Map.of(settled.loans, loan => ((loan.cover.from, loan.cover.stock), loan.cover.kg))
  expect listed.all((route, _) => lent.has(route))
  expect lent.all((route, kg) => is_within_100_g(kg, listed.get(route) else 0))
  expect settled.uncovered.map(each => each.stock) == [hake, saithe]
  expect is_within_100_g(settled.uncovered[0].kg, 143 * tonne / 30)
  expect is_within_100_g(settled.uncovered[1].kg, 24 * tonne / 5)
}

// The slivers are nearer to the hake than the spare quota is.
test "slivers don't hide a longer chain to spare quota" {
  stocks = List.filled_by(6, at => Stock { species: "fish {at}", area: "4a" })
  spare = each(Kg(0.05), 700)
  var book = generous_both_ways(1)
  for at, stock in stocks {
    quota = if at == 0 { spare.costs(1) } else { 1000 }
    book.holdings.push(holds("Una", stock, quota))
    book.offers.push(offers("Una", stock, quota, 1))
    book.conversions.push(converts(stock, stocks.get(at + 1) else hake, 1))
    if at > 0 { book.landings.push(lands("Bea", stock, 1000)) }
  }

  expect settle(book).loans.first_where(loan => loan.cover.from == stocks[0])?.cover.kg == spare
}

test "a swap copes with the largest amounts" {
  (quota, most) = (Quota.units(Int.max_value()), Kg.units(Int.max_value()))
  book = Book {
    ..pool_of([
      (holds("Pia", cod, 100), 0),
      (holds("Pia", saithe, quota), 0),
      (holds("Una", saithe, quota), 0),
    ]),
    landings: [
      lands("Ada", cod, 100),
      lands("Bea", hake, most),
      lands("Ada", ling, most),
      lands("Bea", ling, most),
    ],
    conversions: [converts(cod, hake, 1), converts(saithe, cod, 1)],
  }

  expect loans(settle(book)).has("Pia lends Bea 100 cod/4a at 0")

  // The ling is only added up if there's an offer for it.
  expect settle(Book {
    ..book,
    offers: book.offers + [offers("Una", ling, 1, 0)],
  }) fails TooLarge {}
}

// A gram of hake takes 100 kg of cod, so the swap passes over saithe that can't replace so much.
fn steep_hake(saithe_kg: Quota, ling_kg: Quota, hake_kg: Kg) -> Book {
  Book {
    ..pool_of([
      (holds("Pia", cod, 200), 1),
      (holds("Pia", saithe, saithe_kg), 1),
      (holds("Pia", ling, ling_kg), 1),
    ]),
    landings: [lands_by_accident("Ada", cod, 200), lands_by_accident("Bea", hake, hake_kg)],
    conversions: [converts(cod, hake, 100_000), converts(saithe, cod, 1), converts(ling, cod, 1)],
  }
}

test "after a swap, an earlier stock neither stays on offer nor goes to targeted catch" {
  book = steep_hake(saithe_kg: 90, ling_kg: 500, hake_kg: 0.001)
  targeted = lands("Cleo", saithe, each(0, 90))
  expect loans(settle(Book { ..book, landings: book.landings + [targeted] })) == [
    "Pia lends Ada 100 cod/4a at 1",
    "Pia lends Bea 100 cod/4a at 1",
    "Pia lends Ada 90 saithe/4a at 1",
    "Pia lends Ada 10 ling/4a at 1",
  ]
}

test "less than 100 g is a sliver, and stays on offer" {
  expect settle(steep_hake(0.099, 100, 0.001)).remaining == [holds("Pia", saithe, 0.099)]
  expect settle(steep_hake(0.1, 100, 0.001)).remaining == [holds("Pia", ling, 0.1)]
}

test "quota that's freed by moving a loan back is swapped for what's still short" {
  settled = settle(steep_hake(saithe_kg: 90, ling_kg: 110, hake_kg: 0.002))
  expect uncovered(settled) == [] and settled.remaining == []
}

// The swap for i passes over 1 kg of d. Using that frees 1 kg of a, which frees 1 kg of c.
test "loans are moved back for as long as that frees an earlier stock" {
  [a, b, c, d, e, f, g, h, i] =
    "abcdefghi".char_list().map(letter => Stock { species: "{letter}", area: "4a" }) else never
  held = [(a, 700), (b, 600), (c, 400), (d, 1), (e, 100)]
  caught = [(a, 300), (b, 300), (e, 100), (f, 400), (g, 300), (h, 300)]
  rules = [(b, a), (a, b), (a, f), (c, f), (a, g), (b, h), (d, e), (a, e)]
  settled = settle(Book {
    ..pool_of(held.map(((stock, kg)) => (holds("Pia", stock, Quota(kg)), Price(1)))),
    landings: caught.map(((stock, kg)) => lands("Ada", stock, Kg(kg))) + [lands("Ada", i, 0.001)],
    conversions: rules.map(((from, to)) => converts(from, to, 1)) + [converts(e, i, 100_000)],
  })

  expect uncovered(settled) == [] and settled.remaining == [holds("Pia", c, 1)]
  expect settled.loans.all(loan => loan.cover.from == loan.cover.stock or loan.cover.stock > b)
}

// The swaps for g and h leave a and b covering each other's catch. The one for i passes over 1 kg
// of d. Using that frees 1 kg of a, which frees 1 kg of b, which frees a again, millions of times.
test "loans that would go back a kilogram at a time go back at once" {
  [a, b, c, d, e, f, g, h, i, x] =
    "abcdefghix".char_list().map(letter => Stock { species: "{letter}", area: "4a" }) else never
  lot = 10_000_000
  held = [(a, 7 * lot), (b, 6 * lot), (c, 3 * lot + 100), (d, 1), (e, 100), (x, 3 * lot)]
  caught = [a, b, g, h, x].map(stock => (stock, 3 * lot)) + [(e, 100), (f, 4 * lot)]
  rules = [(a, f), (c, f), (a, g), (x, h), (b, x), (d, e), (a, e)]
  settled = settle(Book {
    ..pool_of(held.map(((stock, kg)) => (holds("Pia", stock, Quota(kg)), Price(1)))),
    landings: caught.map(((stock, kg)) => lands("Ada", stock, Kg(kg))) + [lands("Ada", i, 0.001)],
    conversions: [converts(b, a, 1), converts(a, b, 1)]
      + rules.map(((from, to)) => converts(from, to, 1))
      + [converts(e, i, 100_000)],
  })

  expect uncovered(settled) == [] and settled.remaining == [holds("Pia", c, 1)]
  expect settled.loans.all(loan => loan.cover.from == loan.cover.stock or loan.cover.stock > b)
}

// A swap only moves loans for the same kind of catch. At these rates, 100 kg is plenty to move a
// gram along any chain.
fn useful_for_kind(book: Book, settled: Settlement, accidental: Bool) -> Set<Stock> {
  shortages =
    settled.uncovered.filter(each => each.accidental == accidental).map(each => each.stock)
  covers = settled.loans.map(loan => loan.cover).filter(cover => cover.accidental == accidental)
  useful_quota(book, shortages, covers, enough: 100)
}

// Odd rates and shared prices leave slivers in each offer. Lenders offer more than they hold, so
// all that they have left is on offer.
test "no catch is left uncovered while quota that any arrangement could use for it goes elsewhere" (
  offered: [(Fish, Tonnes, Bool); 14],
  landed: [(Fish, Tonnes, Bool, Bool); 10],
  rules: [(Fish, Fish, Thousandths); 8],
) {
  var book = Book { conversions: ordinary_rules(rules) }
  for at, (fish, tonnes, is_dear) in offered {
    lender = ["Pia", "Una", "Vera"][at % 3]
    book.offers.push(offers(lender, fish.stock, Quota(1000 * tonnes), if is_dear { 2 } else { 1 }))
    book.holdings.push(holds(lender, fish.stock, Quota(700 * tonnes)))
  }

  for (fish, tonnes, accidental, is_adas) in landed {
    boat = if is_adas { "Ada" } else { "Bea" }
    book.landings.push(Landing { ..lands(boat, fish.stock, Kg(1000 * tonnes)), accidental })
  }

  settled = settle(book)
  for_accidental = useful_for_kind(book, settled, accidental: true)
  expect settled.loans.filter(
    loan => not loan.cover.accidental
      and for_accidental.has(loan.cover.from)
      and loan.cover.quota >= 100
  ) == []

  useful = for_accidental.union(useful_for_kind(book, settled, accidental: false))
  expect settled.remaining.filter(left => useful.has(left.stock) and left.kg >= 100) == []
}

table Ratio | rate: Rate {
  shallow   | 0.01
  half      | 0.5
  even      | 1
  odd       | 1.333
  triple    | 3
}

type Kilos = Int where 0 <= it <= 40

// Lenders offer all that they hold, so all that they have left is on offer.
test "no catch borrows by a later rule while more than a sliver of an earlier stock goes elsewhere" (
  offered: [(Fish, Kilos, Bool); 7],
  landed: [(Fish, Kilos, Bool); 7],
  rules: [(Fish, Fish, Ratio); 14],
) {
  (plentiful, steep_from) = (each(Fish.all).stock, each(Fish.all).stock)
  lenders: List<Name> = ["Pia", "Una"]
  var book = Book {
    ..pool_of(offered[..].map(((fish, kg, is_dear)) => {
      (holds(lenders[kg % 2], fish.stock, Quota(kg)), if is_dear { Price(2) } else { 1 })
    })),
    landings: landed[..].map(((fish, kg, accidental)) => Landing {
      ..lands("Ada", fish.stock, Kg(kg)),
      accidental,
    }),
    conversions: usable(
      rules.map(((from, to, ratio)) => converts(from.stock, to.stock, ratio.rate))
    ),
  }

  // One stock is there to swap with, and a gram of eel takes 10 kg of another.
  eel = Stock { species: "eel", area: "4a" }
  book.holdings.push(holds("Vera", plentiful, 500))
  book.offers.push(offers("Vera", plentiful, 500, 1))
  book.conversions.push(converts(steep_from, eel, 10_000))
  book.landings.push(Landing { ..lands("Ada", eel, 0.001), accidental: landed[0].2 })

  settled = settle(book)
  covers = settled.loans.map(loan => loan.cover)
  for cover in covers {
    order =
      [cover.stock] + book.conversions.filter(rule => rule.to == cover.stock).map(rule => rule.from)
    for earlier in order[..order.find(cover.from) else panic("a loan has a rule")] {
      rates =
        [Rate(1)] + book.conversions.filter(rule => rule.from == earlier).map(rule => rule.rate)
      sliver = Kg(0.1).costs(rates.max() else never)
      expect settled.open_offers.filter(left => left.stock == earlier and left.kg >= sliver) == []
      if cover.accidental {
        expect covers.filter(
          other => not other.accidental and other.from == earlier and other.quota >= sliver
        ) == []
      }
    }
  }
}
