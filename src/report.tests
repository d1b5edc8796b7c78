import ./book { Book }
import ./fixtures {
  after, cod, converted, converts, covered, hands, holds, lands, lands_by_accident, lent, ling,
  offers,
}
import ./settlement { settle }

// No two columns of a row are alike, so that printing one in place of another shows.
test "every table shows the right amounts, down to parts of a gram" {
  settled = settle(Book {
    holdings: [holds("Ada", ling, 4.0001), holds("Pia", ling, 20)],
    offers: [offers("Pia", ling, 10, 2.1234)],
    landings: [lands_by_accident("Ada", cod, 30), lands("Pia", ling, 1)],
    conversions: [converts(ling, cod, 1.5)],
  })

  expect render(settled) == """
    Covered by own quota
    Boat  Catch                Live kg  Quota    Quota kg
    Pia   ling/4a                1.000  ling/4a     1.000
    Ada   cod/4a (accidental)    2.666  ling/4a     3.999

    Loans
    Borrower  Catch                Live kg  Quota    Quota kg  Lender   Price    Fee
    Ada       cod/4a (accidental)    6.666  ling/4a     9.999  Pia     2.1234  21.23

    Uncovered
    Boat  Catch                Live kg
    Ada   cod/4a (accidental)   20.668

    Lenders earn
    Boat  Amount
    Pia    21.23

    Borrowers owe
    Boat  Amount
    Ada    21.23

    Quota left
    Boat  Quota    Quota kg
    Ada   ling/4a  0.001100
    Pia   ling/4a     9.001

    """
}

test "what corrections undid comes first, with each refund" {
  loan = lent(converted("Ada", cod, 4, ling, 1.5), "Pia", 2.5, 15)
  settled = settle(Book {
    record: [Entry { ..loan, accidental: true }, covered("Bea", cod, 9)],
    corrections: [lands_by_accident("Ada", cod, 3), lands("Bea", cod, 7)],
  })

  expect render(settled).lines()[..5] == [
    "Undone by corrections",
    "Boat  Catch                Live kg  Quota    Quota kg  Lender  Price  Refund",
    "Ada   cod/4a (accidental)    3.000  ling/4a     4.500  Pia      2.50   11.25",
    "Bea   cod/4a                 7.000  cod/4a      7.000",
    "",
  ]
}

test "a correction that only clears uncovered catch isn't listed" {
  tuesday = after(Book { landings: [lands("Ada", cod, 2000)] })
  settled =
    settle(Book { ..tuesday, corrections: [lands("Ada", cod, 900), lands("Ada", cod, 900)] })
  expect settled.undone.is_empty()
  expect render(settled) == """
    Covered by own quota: none

    Loans: none

    Uncovered
    Boat  Catch   Live kg
    Ada   cod/4a  200.000

    Lenders earn: none

    Borrowers owe: none

    Quota left: none

    """
}

test "handovers come after corrections, with what each one moved" {
  settled = settle(Book {
    holdings: [holds("Pia", cod, 0.0005)],
    record: [covered("Pia", cod, 9)],
    corrections: [lands("Pia", cod, 7)],
    handovers: [hands("Pia", "Ada", cod, 8), hands("Pia", "Bea", ling, 1)],
  })

  expect render(settled).lines()[4..10] == [
    "Handed over",
    "Lender  Boat  Quota    Quota kg",
    "Pia     Ada   cod/4a   7.000500",
    "Pia     Bea   ling/4a     0.000",
    "",
    "Covered by own quota: none",
  ]
}

test "each of a statement's amounts is under its own heading" {
  year = Statement {
    lines: [
      StockLine {
        boat: "Ada",
        stock: cod,
        caught: 6,
        own: 1,
        borrowed: 2,
        uncovered: 3,
        lent: 4.0005,
        left: 5,
      },
    ],
    balances: [Balance { boat: "Ada", earnings: 7, charges: 7.05, balance: -0.05 }],
  }

  expect render_statement(year) == """
    Catch and quota so far this year
    Boat  Stock   Live kg  Own quota  Borrowed  Uncovered  Quota lent  Quota left
    Ada   cod/4a    6.000      1.000     2.000      3.000    4.000500       5.000

    Balances
    Boat  Earnings  Charges  Balance
    Ada       7.00     7.05    -0.05

    """
}
