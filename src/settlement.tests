import ./book { Landing, Part, Problem }
import ./fixtures {
  cod, converted, converts, hands, holds, lands, lands_by_accident, lent, ling, offers,
  southern_cod, uncovered,
}
import ./stocks { Name }
import ./units { TooLarge }

test "an empty book settles to nothing" {
  settled = settle(Book {})
  expect settled.own.is_empty() and settled.uncovered.is_empty() and settled.remaining.is_empty()
}

test "a boat's rows are added up, and its quota covers its catch" {
  settled = settle(Book {
    holdings: [holds("Ada", cod, 60), holds("Ada", cod, 40)],
    landings: [lands("Ada", cod, 30), lands("Ada", cod, 45.5)],
  })

  expect settled.own.map(cover => cover.kg) == [Kg(75.5)]
  expect settled.uncovered.is_empty() and settled.remaining == [holds("Ada", cod, 24.5)]
}

test "quota doesn't cover another species, area or boat" {
  holdings = [holds("Ada", ling, 9), holds("Ada", southern_cod, 9), holds("Bea", cod, 9)]
  settled = settle(Book { holdings, landings: [lands("Ada", cod, 5)] })
  expect uncovered(settled) == ["Ada 5 cod/4a"] and settled.remaining.size == 3
}

test "own quota goes to targeted catch first, whichever was landed first" {
  settled = settle(Book {
    holdings: [holds("Ada", cod, 100)],
    landings: [lands_by_accident("Ada", cod, 50), lands("Ada", cod, 90)],
  })

  expect uncovered(settled) == ["Ada 40 cod/4a by accident"]
}

test "totals that don't fit are refused" {
  landing = lands("Ada", cod, 9_000_000_000_000_000)
  holding = holds("Ada", cod, 9_000_000_000_000)
  expect settle(Book { landings: [landing, landing] }) fails TooLarge {}
  expect settle(Book { holdings: [holding, holding] }) fails TooLarge {}
}

test "a rule converts quota at its rate, after the quota has covered its own stock" {
  settled = settle(Book {
    holdings: [holds("Ada", ling, 30)],
    landings: [lands("Ada", cod, 50), lands("Ada", ling, 20)],
    conversions: [converts(ling, cod, 3)],
  })

  expect uncovered(settled) == ["Ada 46.667 cod/4a"]
  expect settled.remaining == [holds("Ada", ling, 0.001)]
}

test "rules aren't reversed or chained" {
  settled = settle(Book {
    holdings: [holds("Ada", ling, 30)],
    landings: [lands("Ada", cod, 5)],
    conversions: [
      converts(cod, ling, 1),
      converts(ling, southern_cod, 1),
      converts(southern_cod, cod, 1),
    ],
  })

  expect uncovered(settled) == ["Ada 5 cod/4a"]
}

test "rules are tried in the order that they're listed" {
  settled = settle(Book {
    holdings: [holds("Ada", ling, 30), holds("Ada", southern_cod, 30)],
    landings: [lands("Ada", cod, 20)],
    conversions: [converts(ling, cod, 2), converts(southern_cod, cod, 1)],
  })

  expect settled.remaining == [holds("Ada", southern_cod, 25)]
}

test "a pair of stocks can't have two rates" {
  expect settle(Book { conversions: [converts(cod, cod, 2)] }) fails Problem.converts_to_itself(cod)
  expect settle(Book {
    conversions: [converts(ling, cod, 2), converts(ling, cod, 3)],
  }) fails Problem.two_rules(ling, cod)
}

// A book that names the boat and the stock in just one part.
fn naming(boat: Name, stock: Stock, place: Part) -> Book {
  var book = Book { boats: ["Ada", "Bea", "Ada"], stocks: [cod, ling, cod] }
  match place {
    :holdings => book.holdings.push(holds(boat, stock, 0))
    :landings => book.landings.push(lands(boat, stock, 0))
    :uncovered => book.uncovered.push(Catch { boat, stock, kg: 0 })
    :offers => book.offers.push(offers(boat, stock, 0, 1))
    :conversions => book.conversions.push(each(converts(stock, ling, 1), converts(ling, stock, 1)))
    :times_borrowed => book.times_borrowed[boat] = 0
    :max_prices => book.max_prices[stock] = 1
    :corrections => book.corrections.push(lands(boat, stock, 0))
    :handovers =>
      book.handovers.push(each(hands(boat, "Bea", stock, 0), hands("Bea", boat, stock, 0)))
    :record => book.record.push(
      each(
        lent(converted(boat, stock, 1, ling, 2), "Bea", 1, 2),
        lent(converted("Bea", ling, 1, stock, 2), boat, 1, 2),
      )
    )
  }

  book
}

test "a name may be listed twice, or never used" {
  expect settle(naming("Ada", cod, each(Part.all))) succeeds
}

test "a refusal gives the unlisted boat and its part" {
  place = each(
    Part.holdings, :landings, :uncovered, :offers, :times_borrowed, :record, :corrections,
    :handovers,
  )
  expect settle(naming("ada", cod, place)) fails Problem.unlisted_boat("ada", place)
}

test "a refusal gives the unlisted stock and its part" {
  place = each(
    Part.holdings, :landings, :uncovered, :offers, :conversions, :max_prices, :record, :corrections,
    :handovers,
  )
  expect settle(naming("Ada", southern_cod, place)) fails Problem.unlisted_stock(
    southern_cod, place,
  )
}

test "a misspelt stock is refused as that, and a factor's species needn't be listed" {
  misspelt = Stock { ..cod, species: "Cod" }
  book = Book { stocks: [cod], factors: Map.of_pairs([("eel", units.Factor(1.1))]) }
  expect settle(book) succeeds
  expect settle(Book {
    ..book,
    landings: [Landing { ..lands("Ada", misspelt, 5), form: :gutted }],
  }) fails Problem.unlisted_stock(misspelt, :landings)
}

test "a factor's name can't have a slash anywhere" {
  name: Name = each("cod/4b", "cod/", "/")
  factors = Map.of_pairs([(name, units.Factor(1.5))])
  expect settle(Book { factors }) fails Problem.not_a_species(name)
}

test "an offer above the highest price is refused, even with no quota behind it" {
  dear = offers("Pia", cod, 0, 0.0001)
  expect settle(Book {
    offers: [offers("Una", cod, 5, 0), dear],
    max_prices: Map.of_pairs([(cod, units.Price(0))]),
  }) fails Problem.too_dear(dear, 0)
}

test "of several faults, the message gives the first in a fixed order" {
  dear = offers("Pia", cod, 1, 2)
  var book = Book {
    boats: ["Ada"],
    offers: [dear],
    max_prices: Map.of_pairs([(cod, units.Price(1))]),
    factors: Map.of_pairs([("cod/4a", units.Factor(1))]),
    conversions: [converts(cod, cod, 1)],
    record: [converted("Ada", cod, 0, ling, 1)],
    handovers: [hands("Ada", "Ada", cod, 1)],
    landings: [Landing { ..lands("Ada", cod, 1), form: :gutted }],
    corrections: [lands("Ada", cod, 1)],
  }

  expect settle(book) fails Problem.unlisted_boat("Pia", :offers)
  book.boats.clear()
  expect settle(book) fails Problem.too_dear(dear, 1)
  book.offers.clear()
  expect settle(book) fails Problem.not_a_species("cod/4a")
  book.factors.clear()
  expect settle(book) fails Problem.converts_to_itself(cod)
  book.conversions.clear()
  expect settle(book) fails Problem.bad_entry(0, :no_weight)
  book.record.clear()
  expect settle(book) fails Problem.hands_to_itself("Ada")
  book.handovers.clear()
  expect settle(book) fails Problem.no_factor("cod")
  book.landings.clear()
  expect settle(book) fails Problem.more_than_caught(_, 1, 0)
}

test "a book at every safe limit is accepted" {
  half = Kg.units(units.safe_catch.units / 2)
  settled = settle(Book {
    holdings: [holds("Pia", cod, units.safe_quota)],
    offers: [offers("Pia", cod, units.safe_quota, units.safe_price)],
    landings: [lands("Ada", cod, half), lands("Bea", ling, half)],
    conversions: [converts(cod, ling, 1)],
  })

  expect settled.uncovered.is_empty()
  expect settled.earnings == [Payment { boat: "Pia", amount: 10_000_000_000_000_000 }]
}

test "a recorded rate and price stand, whatever today's rules are" {
  expect settle(Book {
    record: [lent(converted("Ada", cod, 1, ling, 2), "Pia", 9, 18)],
    conversions: each([], [converts(ling, cod, 3)]),
    max_prices: Map.of_pairs([(ling, units.Price(1))]),
  }) succeeds
}
