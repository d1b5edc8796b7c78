// The pool's swaps among several lenders, along long chains and at the largest amounts.
import ./book { Book, Holding }
import ./fixtures {
  cod, converts, hake, holds, lands, lands_by_accident, ling, loans, offers, saithe, uncovered,
}
import ./settlement { settle }
import ./units { Price, Quota, TooLarge }

// Each holding is offered in full at its price.
fn pool_of(rows: [(Holding, Price)]) -> Book {
  Book {
    holdings: rows.map(((held, _)) => held),
    offers: rows.map(((held, price)) => offers(held.boat, held.stock, held.kg, price)),
  }
}

test "after a swap, the cheapest offers go to the earlier rule, and lenders at one price lend equally" {
  settled = settle(Book {
    ..pool_of([
      (holds("Pia", cod, 10), 1),
      (holds("Una", cod, 10), 2),
      (holds("Pia", saithe, 8), 1),
      (holds("Una", saithe, 80), 1),
      (holds("Vera", saithe, 80), 5),
    ]),
    landings: [lands("Ada", cod, 10), lands("Bea", ling, 10), lands("Cleo", hake, 10)],
    conversions: [converts(cod, ling, 1), converts(cod, hake, 1), converts(saithe, cod, 1)],
  })

  expect loans(settled) == [
    "Pia lends Bea 10 cod/4a at 1",
    "Una lends Cleo 10 cod/4a at 2",
    "Pia lends Ada 5 saithe/4a at 1",
    "Una lends Ada 5 saithe/4a at 1",
  ]
}

// Three grams would do if they were one lender's, but the lenders get their cod back in turn.
test "a swap frees enough for the last gram, though each lender keeps a sliver" {
  settled = settle(Book {
    ..pool_of([(holds("Pia", cod, 5), 1), (holds("Una", cod, 5), 1), (holds("Pia", saithe, 9), 1)]),
    landings: [lands("Ada", cod, 10), lands("Bea", hake, 0.001)],
    conversions: [converts(cod, hake, 3), converts(saithe, cod, 1)],
  })

  expect uncovered(settled) == [] and loans(settled).has("Pia lends Ada 0.005 saithe/4a at 1")
}

test "a sliver that a swap frees covers what it can, before targeted catch gets any" {
  settled = settle(Book {
    ..pool_of([
      (holds("Pia", cod, 0.005), 1),
      (holds("Una", cod, 0.005), 1),
      (holds("Pia", saithe, 0.005), 1),
    ]),
    landings: [
      lands_by_accident("Ada", cod, 0.01),
      lands_by_accident("Bea", hake, 0.001),
      lands_by_accident("Cleo", ling, 1),
      lands("Dina", ling, 1),
    ],
    conversions: [converts(cod, ling, 1), converts(cod, hake, 3), converts(saithe, cod, 1)],
  })

  expect uncovered(settled) == ["Cleo 0.998 ling/4a by accident", "Dina 1 ling/4a"]
}

// By way of the cod catch, a gram of hake would take 100 kg of saithe, which is more than there is.
test "a chain that's too steep to move a gram doesn't hide another to the same quota" {
  settled = settle(Book {
    ..pool_of([(holds("Pia", cod, 200), 1), (holds("Pia", saithe, 90), 1)]),
    landings: [lands("Ada", cod, 100), lands("Ada", ling, 100), lands("Bea", hake, 50)],
    conversions: [
      converts(cod, ling, 1),
      converts(cod, hake, 1),
      converts(saithe, cod, 100_000),
      converts(saithe, ling, 1),
    ],
  })

  expect uncovered(settled) == []
}

test "a chain may have any length" {
  stocks = List.filled_by(60, at => Stock { species: "fish {at}", area: "4a" })
  settled = settle(Book {
    ..pool_of(stocks[..59].map(stock => (holds("Pia", stock, 10), Price(1)))),
    landings: stocks[1..].map(stock => lands("Ada", stock, 10)),
    conversions: List.filled_by(59, at => converts(stocks[at], stocks[at + 1], 1)),
  })

  expect uncovered(settled) == []
  expect settled.loans.size == 59 and settled.loans.all(loan => loan.cover.from != loan.cover.stock)
}

test "the pool doesn't swap just for better rates" {
  settled = settle(Book {
    ..pool_of([(holds("Pia", ling, 30), 1), (holds("Pia", saithe, 30), 1)]),
    landings: [lands("Ada", cod, 30), lands("Ada", hake, 30)],
    conversions: [
      converts(ling, cod, 3),
      converts(saithe, hake, 3),
      converts(ling, hake, 1),
      converts(saithe, cod, 1),
    ],
  })

  expect uncovered(settled) == ["Ada 20 cod/4a", "Ada 20 hake/4a"]
}

test "a swap copes with the largest amounts" {
  (quota, most) = (Quota.units(Int.max_value()), Kg.units(Int.max_value()))
  book = Book {
    ..pool_of([
      (holds("Pia", cod, 100), 0),
      (holds("Pia", saithe, quota), 0),
      (holds("Una", saithe, quota), 0),
    ]),
    landings: [
      lands("Ada", cod, 100),
      lands("Bea", hake, most),
      lands("Ada", ling, most),
      lands("Bea", ling, most),
    ],
    conversions: [converts(cod, hake, 1), converts(saithe, cod, 1)],
  }

  expect loans(settle(book)).has("Pia lends Bea 100 cod/4a at 0")

  // The ling is only added up if there's an offer for it.
  expect settle(Book {
    ..book,
    offers: book.offers + [offers("Una", ling, 1, 0)],
  }) fails TooLarge {}
}
