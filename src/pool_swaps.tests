// The pool's swaps among several lenders, along long chains and at the largest amounts.
import ./book { Book, Holding, Landing }
import ./drawn { Fish, usable }
import ./fixtures {
  cod, converts, hake, holds, lands, lands_by_accident, ling, loans, offers, saithe, southern_cod,
  uncovered,
}
import ./settlement { settle }
import ./stocks { Name }
import ./units { Price, Quota, Rate, TooLarge }

// Each holding is offered in full at its price.
fn pool_of(rows: [(Holding, Price)]) -> Book {
  Book {
    holdings: rows.map(((held, _)) => held),
    offers: rows.map(((held, price)) => offers(held.boat, held.stock, held.kg, price)),
  }
}

test "after a swap, the cheapest offers go to the earlier rule, and lenders at one price lend equally" {
  settled = settle(Book {
    ..pool_of([
      (holds("Pia", cod, 10), 1),
      (holds("Una", cod, 10), 2),
      (holds("Pia", saithe, 8), 1),
      (holds("Una", saithe, 80), 1),
      (holds("Vera", saithe, 80), 5),
    ]),
    landings: [lands("Ada", cod, 10), lands("Bea", ling, 10), lands("Cleo", hake, 10)],
    conversions: [converts(cod, ling, 1), converts(cod, hake, 1), converts(saithe, cod, 1)],
  })

  expect loans(settled) == [
    "Pia lends Bea 10 cod/4a at 1",
    "Una lends Cleo 10 cod/4a at 2",
    "Pia lends Ada 5 saithe/4a at 1",
    "Una lends Ada 5 saithe/4a at 1",
  ]
}

// Three grams would do if they were one lender's, but the lenders get their cod back in turn.
test "a swap frees enough for the last gram, though each lender keeps a sliver" {
  settled = settle(Book {
    ..pool_of([(holds("Pia", cod, 5), 1), (holds("Una", cod, 5), 1), (holds("Pia", saithe, 9), 1)]),
    landings: [lands("Ada", cod, 10), lands("Bea", hake, 0.001)],
    conversions: [converts(cod, hake, 3), converts(saithe, cod, 1)],
  })

  expect uncovered(settled) == [] and loans(settled).has("Pia lends Ada 0.005 saithe/4a at 1")
}

test "a sliver that a swap frees covers what it can, before targeted catch gets any" {
  settled = settle(Book {
    ..pool_of([
      (holds("Pia", cod, 0.005), 1),
      (holds("Una", cod, 0.005), 1),
      (holds("Pia", saithe, 0.005), 1),
    ]),
    landings: [
      lands_by_accident("Ada", cod, 0.01),
      lands_by_accident("Bea", hake, 0.001),
      lands_by_accident("Cleo", ling, 1),
      lands("Dina", ling, 1),
    ],
    conversions: [converts(cod, ling, 1), converts(cod, hake, 3), converts(saithe, cod, 1)],
  })

  expect uncovered(settled) == ["Cleo 0.998 ling/4a by accident", "Dina 1 ling/4a"]
}

// By way of the cod catch, a gram of hake would take 100 kg of saithe, which is more than there is.
test "a chain that's too steep to move a gram doesn't hide another to the same quota" {
  settled = settle(Book {
    ..pool_of([(holds("Pia", cod, 200), 1), (holds("Pia", saithe, 90), 1)]),
    landings: [lands("Ada", cod, 100), lands("Ada", ling, 100), lands("Bea", hake, 50)],
    conversions: [
      converts(cod, ling, 1),
      converts(cod, hake, 1),
      converts(saithe, cod, 100_000),
      converts(saithe, ling, 1),
    ],
  })

  expect uncovered(settled) == []
}

test "a chain may have any length" {
  stocks = List.filled_by(60, at => Stock { species: "fish {at}", area: "4a" })
  settled = settle(Book {
    ..pool_of(stocks[..59].map(stock => (holds("Pia", stock, 10), Price(1)))),
    landings: stocks[1..].map(stock => lands("Ada", stock, 10)),
    conversions: List.filled_by(59, at => converts(stocks[at], stocks[at + 1], 1)),
  })

  expect uncovered(settled) == []
  expect settled.loans.size == 59 and settled.loans.all(loan => loan.cover.from != loan.cover.stock)
}

test "the pool doesn't swap just for better rates" {
  settled = settle(Book {
    ..pool_of([(holds("Pia", ling, 30), 1), (holds("Pia", saithe, 30), 1)]),
    landings: [lands("Ada", cod, 30), lands("Ada", hake, 30)],
    conversions: [
      converts(ling, cod, 3),
      converts(saithe, hake, 3),
      converts(ling, hake, 1),
      converts(saithe, cod, 1),
    ],
  })

  expect uncovered(settled) == ["Ada 20 cod/4a", "Ada 20 hake/4a"]
}

// Cod and saithe cover each other at generous rates. The listed order leaves a gram of ling.
fn generous_both_ways(scale: Int) -> Book {
  held = [(ling, 1000), (cod, 8000), (saithe, 200)]
  caught = [(cod, 8300), (hake, 5000), (saithe, 5000)]
  Book {
    ..pool_of(held.map(((stock, kg)) => (holds("Pia", stock, Quota(scale * kg)), Price(1)))),
    landings: caught.map(((stock, kg)) => lands("Ada", stock, Kg(scale * kg))),
    conversions: [
      converts(ling, cod, 1),
      converts(ling, hake, 3),
      converts(cod, saithe, 0.2),
      converts(saithe, cod, 0.25),
      converts(cod, hake, 0.8),
    ],
  }
}

fn is_within_100_g(kg: Kg, grams: Int) -> Bool { (kg.units - grams).abs() <= 100 }

test "slivers don't lead the pool to swap for better rates, a few grams at a time" {
  scale = each(1, 1000)
  settled = settle(generous_both_ways(scale))
  tonne = scale * 1_000_000
  listed = Map.of_pairs([
    ((cod, cod), 8 * tonne),
    ((saithe, saithe), tonne / 5),
    ((ling, cod), 3 * tonne / 10),
    ((ling, hake), 7 * tonne / 30),
  ])

  lent = Map.of(settled.loans, loan => ((loan.cover.from, loan.cover.stock), loan.cover.kg))
  expect listed.all((route, _) => lent.has(route))
  expect lent.all((route, kg) => is_within_100_g(kg, listed.get(route) else 0))
  expect settled.uncovered.map(each => each.stock) == [hake, saithe]
  expect is_within_100_g(settled.uncovered[0].kg, 143 * tonne / 30)
  expect is_within_100_g(settled.uncovered[1].kg, 24 * tonne / 5)
}

// The slivers are nearer to the hake than the spare quota is.
test "slivers don't hide a longer chain to spare quota" {
  stocks = List.filled_by(6, at => Stock { species: "fish {at}", area: "4a" })
  spare = each(Kg(0.05), 700)
  var book = generous_both_ways(1)
  for at, stock in stocks {
    quota = if at == 0 { spare.costs(1) } else { 1000 }
    book.holdings.push(holds("Una", stock, quota))
    book.offers.push(offers("Una", stock, quota, 1))
    book.conversions.push(converts(stock, stocks.get(at + 1) else hake, 1))
    if at > 0 { book.landings.push(lands("Bea", stock, 1000)) }
  }

  expect settle(book).loans.first_where(loan => loan.cover.from == stocks[0])?.cover.kg == spare
}

test "a swap copes with the largest amounts" {
  (quota, most) = (Quota.units(Int.max_value()), Kg.units(Int.max_value()))
  book = Book {
    ..pool_of([
      (holds("Pia", cod, 100), 0),
      (holds("Pia", saithe, quota), 0),
      (holds("Una", saithe, quota), 0),
    ]),
    landings: [
      lands("Ada", cod, 100),
      lands("Bea", hake, most),
      lands("Ada", ling, most),
      lands("Bea", ling, most),
    ],
    conversions: [converts(cod, hake, 1), converts(saithe, cod, 1)],
  }

  expect loans(settle(book)).has("Pia lends Bea 100 cod/4a at 0")

  // The ling is only added up if there's an offer for it.
  expect settle(Book {
    ..book,
    offers: book.offers + [offers("Una", ling, 1, 0)],
  }) fails TooLarge {}
}

// A gram of hake takes 100 kg of cod, so the swap passes over saithe that can't replace so much.
fn steep_hake(saithe_kg: Quota, ling_kg: Quota, hake_kg: Kg) -> Book {
  Book {
    ..pool_of([
      (holds("Pia", cod, 200), 1),
      (holds("Pia", saithe, saithe_kg), 1),
      (holds("Pia", ling, ling_kg), 1),
    ]),
    landings: [lands_by_accident("Ada", cod, 200), lands_by_accident("Bea", hake, hake_kg)],
    conversions: [converts(cod, hake, 100_000), converts(saithe, cod, 1), converts(ling, cod, 1)],
  }
}

test "after a swap, an earlier stock neither stays on offer nor goes to targeted catch" {
  book = steep_hake(saithe_kg: 90, ling_kg: 500, hake_kg: 0.001)
  targeted = lands("Cleo", saithe, each(0, 90))
  expect loans(settle(Book { ..book, landings: book.landings + [targeted] })) == [
    "Pia lends Ada 100 cod/4a at 1",
    "Pia lends Bea 100 cod/4a at 1",
    "Pia lends Ada 90 saithe/4a at 1",
    "Pia lends Ada 10 ling/4a at 1",
  ]
}

test "less than 100 g is a sliver, and stays on offer" {
  expect settle(steep_hake(0.099, 100, 0.001)).remaining == [holds("Pia", saithe, 0.099)]
  expect settle(steep_hake(0.1, 100, 0.001)).remaining == [holds("Pia", ling, 0.1)]
}

test "quota that's freed by moving a loan back is swapped for what's still short" {
  settled = settle(steep_hake(saithe_kg: 90, ling_kg: 110, hake_kg: 0.002))
  expect uncovered(settled) == [] and settled.remaining == []
}

// The swap for i passes over 1 kg of d. Using that frees 1 kg of a, which frees 1 kg of c.
test "loans are moved back for as long as that frees an earlier stock" {
  [a, b, c, d, e, f, g, h, i] =
    "abcdefghi".char_list().map(letter => Stock { species: "{letter}", area: "4a" }) else never
  held = [(a, 700), (b, 600), (c, 400), (d, 1), (e, 100)]
  caught = [(a, 300), (b, 300), (e, 100), (f, 400), (g, 300), (h, 300)]
  rules = [(b, a), (a, b), (a, f), (c, f), (a, g), (b, h), (d, e), (a, e)]
  settled = settle(Book {
    ..pool_of(held.map(((stock, kg)) => (holds("Pia", stock, Quota(kg)), Price(1)))),
    landings: caught.map(((stock, kg)) => lands("Ada", stock, Kg(kg))) + [lands("Ada", i, 0.001)],
    conversions: rules.map(((from, to)) => converts(from, to, 1)) + [converts(e, i, 100_000)],
  })

  expect uncovered(settled) == [] and settled.remaining == [holds("Pia", c, 1)]
  expect settled.loans.all(loan => loan.cover.from == loan.cover.stock or loan.cover.stock > b)
}

// The swaps for g and h leave a and b covering each other's catch. The one for i passes over 1 kg
// of d. Using that frees 1 kg of a, which frees 1 kg of b, which frees a again, millions of times.
test "loans that would go back a kilogram at a time go back at once" {
  [a, b, c, d, e, f, g, h, i, x] =
    "abcdefghix".char_list().map(letter => Stock { species: "{letter}", area: "4a" }) else never
  lot = 10_000_000
  held = [(a, 7 * lot), (b, 6 * lot), (c, 3 * lot + 100), (d, 1), (e, 100), (x, 3 * lot)]
  caught = [a, b, g, h, x].map(stock => (stock, 3 * lot)) + [(e, 100), (f, 4 * lot)]
  rules = [(a, f), (c, f), (a, g), (x, h), (b, x), (d, e), (a, e)]
  settled = settle(Book {
    ..pool_of(held.map(((stock, kg)) => (holds("Pia", stock, Quota(kg)), Price(1)))),
    landings: caught.map(((stock, kg)) => lands("Ada", stock, Kg(kg))) + [lands("Ada", i, 0.001)],
    conversions: [converts(b, a, 1), converts(a, b, 1)]
      + rules.map(((from, to)) => converts(from, to, 1))
      + [converts(e, i, 100_000)],
  })

  expect uncovered(settled) == [] and settled.remaining == [holds("Pia", c, 1)]
  expect settled.loans.all(loan => loan.cover.from == loan.cover.stock or loan.cover.stock > b)
}

table Ratio | rate: Rate {
  shallow   | 0.01
  half      | 0.5
  even      | 1
  odd       | 1.333
  triple    | 3
}

type Kilos = Int where 0 <= it <= 40

// Lenders offer all that they hold, so all that they have left is on offer.
test "no catch borrows by a later rule while more than a sliver of an earlier stock goes elsewhere" (
  offered: [(Fish, Kilos, Bool); 7],
  landed: [(Fish, Kilos, Bool); 7],
  rules: [(Fish, Fish, Ratio); 14],
) {
  (plentiful, steep_from) = (each(Fish.all).stock, each(Fish.all).stock)
  lenders: List<Name> = ["Pia", "Una"]
  var book = Book {
    ..pool_of(offered[..].map(((fish, kg, is_dear)) => {
      (holds(lenders[kg % 2], fish.stock, Quota(kg)), if is_dear { Price(2) } else { 1 })
    })),
    landings: landed[..].map(((fish, kg, accidental)) => Landing {
      ..lands("Ada", fish.stock, Kg(kg)),
      accidental,
    }),
    conversions: usable(
      rules.map(((from, to, ratio)) => converts(from.stock, to.stock, ratio.rate))
    ),
  }

  // One stock is there to swap with, and a gram of eel takes 10 kg of another.
  eel = Stock { species: "eel", area: "4a" }
  book.holdings.push(holds("Vera", plentiful, 500))
  book.offers.push(offers("Vera", plentiful, 500, 1))
  book.conversions.push(converts(steep_from, eel, 10_000))
  book.landings.push(Landing { ..lands("Ada", eel, 0.001), accidental: landed[0].2 })

  settled = settle(book)
  covers = settled.loans.map(loan => loan.cover)
  for cover in covers {
    order =
      [cover.stock] + book.conversions.filter(rule => rule.to == cover.stock).map(rule => rule.from)
    for earlier in order[..order.find(cover.from) else panic("a loan has a rule")] {
      rates =
        [Rate(1)] + book.conversions.filter(rule => rule.from == earlier).map(rule => rule.rate)
      sliver = Kg(0.1).costs(rates.max() else never)
      expect settled.open_offers.filter(left => left.stock == earlier and left.kg >= sliver) == []
      if cover.accidental {
        expect covers.filter(
          other => not other.accidental and other.from == earlier and other.quota >= sliver
        ) == []
      }
    }
  }
}

table Bargain | rate: Rate {
  fifth       | 0.2
  quarter     | 0.25
  most        | 0.8
}

type Tenths = Int where 0 <= it <= 9

// Each stock's quota just covers its own catch, with some tenths of a gram over. Nobody holds eel.
test "with only slivers to spare, tonnes of catch stay on their own stocks' quota" (
  over: [Tenths; 3],
  rates: [[Bargain; 4]; 3],
) {
  holder = each("Ada", "Pia")
  stocks = [cod, ling, saithe, Stock { species: "eel", area: "4a" }]
  var book = pool_of(List.filled_by(3, at => {
    (holds(holder, stocks[at], Quota.units(1_000_000_000_000 + 100 * over[at])), Price(1))
  }))

  book.landings = stocks[..].map(stock => lands("Ada", stock, 1_000_000))
  for from, row in rates {
    for to, bargain in row {
      if from != to {
        book.conversions.push(converts(stocks[from], stocks[to], bargain.rate))
      }
    }
  }

  settled = settle(book)
  covers = settled.own + settled.loans.map(loan => loan.cover)
  expect covers.filter(cover => cover.from != cover.stock and cover.kg >= 1) == []
}
