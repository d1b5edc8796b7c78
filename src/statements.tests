import ./fixtures {
  cod, converted, converts, covered, hake, holds, lands, lands_by_accident, lent, ling, offers,
}
import ./settlement { settle }

fn statement_of(book: Book) -> Statement { statement(book, settle(book)) }

test "catch is counted under its own stock, and lent quota under the quota's" {
  year = statement_of(Book {
    record: [
      lent(converted("Ada", cod, 4, ling, 1.5), "Pia", 2, 12),
      converted("Ada", cod, 1, hake, 2),
    ],
    holdings: [holds("Pia", ling, 20), holds("Bea", hake, 0)],
    offers: [offers("Pia", ling, 6, 1)],
    landings: [lands("Ada", cod, 7), lands_by_accident("Ada", cod, 3)],
    conversions: [converts(ling, cod, 3)],
    boats: ["Ada", "Bea", "Pia"],
  })

  expect year.lines == [
    StockLine { boat: "Ada", stock: cod, caught: 15, own: 1, borrowed: 6, uncovered: 8 },
    StockLine { boat: "Pia", stock: ling, lent: 12, left: 14 },
  ]

  expect year.balances == [
    Balance { boat: "Ada", charges: 18, balance: -18 },
    Balance { boat: "Pia", earnings: 18, balance: 18 },
  ]
}

test "a boat that both lends and borrows has one balance, net of refunds" {
  year = statement_of(Book {
    record: [
      lent(covered("Pia", cod, 10), "Ada", 1, 10),
      lent(covered("Ada", ling, 10), "Pia", 3, 30),
    ],
    corrections: [lands("Ada", ling, 4)],
  })

  expect year.balances == [
    Balance { boat: "Ada", earnings: 10, charges: 18, balance: -8 },
    Balance { boat: "Pia", earnings: 18, charges: 10, balance: 8 },
  ]
}

test "a year that's too large to total is refused" {
  dear = lent(covered("Ada", cod, 1), "Pia", 1, 90_000_000_000_000_000)
  heavy = covered("Ada", cod, 9_000_000_000_000_000)
  row = each(dear, heavy, lent(covered("Ada", cod, 9_000_000_000_000), "Pia", 0, 0))
  expect statement_of(Book { record: [row] }) succeeds
  expect statement_of(Book { record: [row, Entry { ..row, accidental: true }] }) fails TooLarge {}
}
