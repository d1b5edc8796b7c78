import ./book { Book }
import ./fixtures { cod, converts, holds, lands, ling, offers }
import ./settlement { settle }

test "a boat's fees are added up, and are for the quota spent and not the fish" {
  settled = settle(Book {
    holdings: [holds("Una", cod, 100), holds("Pia", cod, 10)],
    offers: [offers("Una", cod, 100, 2.5), offers("Pia", cod, 10, 1)],
    landings: [lands("Bea", cod, 20), lands("Ada", ling, 4)],
    conversions: [converts(cod, ling, 2)],
  })

  expect settled.earnings
    == [Payment { boat: "Pia", amount: 10 }, Payment { boat: "Una", amount: 45 }]
  expect settled.charges
    == [Payment { boat: "Ada", amount: 20 }, Payment { boat: "Bea", amount: 35 }]
}

test "fees that don't fit are refused, one by one or in total" {
  book = Book {
    holdings: [holds("Pia", cod, 2_000_000_000)],
    offers: [offers("Pia", cod, 2_000_000_000, each(units.Price(60_000_000), 900_000_000))],
    landings: [lands("Ada", cod, 1_000_000_000), lands("Bea", cod, 1_000_000_000)],
  }

  expect settle(book) fails TooLarge {}
}
