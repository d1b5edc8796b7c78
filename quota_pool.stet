// Covers a harbor's landings from the boats' own quota and the common pool. This is all that other
// projects see. The rules and their claims are in src/.
pub module

import ./src/book as books
import ./src/covers
import ./src/payments
import ./src/record
import ./src/season
import ./src/settlement
import ./src/shares
import ./src/statements
import ./src/stocks
import ./src/units

// What the cooperative supplies.
pub type Book = books.Book
pub type Holding = books.Holding
pub type Landing = books.Landing
pub type Form = books.Form
pub type Catch = books.Catch
pub type Offer = books.Offer
pub type Handover = books.Handover
pub type Conversion = books.Conversion
pub type Handicap = shares.Handicap
pub type Entry = record.Entry

// What it gets back.
pub type Settlement = settlement.Settlement
pub type Cover = covers.Cover
pub type Loan = covers.Loan
pub type Payment = payments.Payment
pub type Statement = statements.Statement
pub type StockLine = statements.StockLine
pub type Balance = statements.Balance
pub type Problem = books.Problem
pub type Part = books.Part
pub type Fault = record.Fault
pub type TooLarge = units.TooLarge

// What quota and catch are counted by.
pub type Name = stocks.Name
pub type Stock = stocks.Stock
pub type Haul = stocks.Haul
pub type Account = stocks.Account
pub type Lot = stocks.Lot

// Exact amounts.
pub type Kg = units.Kg
pub type Quota = units.Quota
pub type Rate = units.Rate
pub type Factor = units.Factor
pub type Price = units.Price
pub type Money = units.Money
pub type SignedMoney = units.SignedMoney

// Settles one morning. It does no input or output.
pub fn settle(book: Book) -> Settlement fails Problem | TooLarge {
  claim same as settlement.settle

  settlement.settle(book)
}

// `settled` is the settlement of `book`. The result lacks only the next landings.
pub fn next_book(book: Book, settled: Settlement) -> Book fails TooLarge {
  claim same as season.next_book

  season.next_book(book, settled)
}

// Each member's year so far. `settled` is the settlement of `book`, and is included.
pub fn statement(book: Book, settled: Settlement) -> Statement fails TooLarge {
  claim same as statements.statement

  statements.statement(book, settled)
}
