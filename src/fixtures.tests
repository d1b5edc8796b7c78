// Short ways to write a book and to read a settlement.
import ./book { Book, Conversion, Handover, Holding, Landing, Offer }
import ./record { Entry }
import ./season { next_book }
import ./settlement { Settlement, settle }
import ./stocks { Name, Stock }
import ./units { Kg, Money, Price, Quota, Rate }

pub const cod = Stock { species: "cod", area: "4a" }
pub const southern_cod = Stock { species: "cod", area: "7d" }
pub const ling = Stock { species: "ling", area: "4a" }
pub const haddock = Stock { species: "haddock", area: "4a" }
pub const hake = Stock { species: "hake", area: "4a" }
pub const saithe = Stock { species: "saithe", area: "4a" }

pub fn holds(boat: Name, stock: Stock, kg: Quota) -> Holding { Holding { boat, stock, kg } }

pub fn lands(boat: Name, stock: Stock, kg: Kg) -> Landing {
  Landing { boat, stock, kg, form: :whole }
}

pub fn lands_by_accident(boat: Name, stock: Stock, kg: Kg) -> Landing {
  Landing { ..lands(boat, stock, kg), accidental: true }
}

pub fn offers(boat: Name, stock: Stock, kg: Quota, price: Price) -> Offer {
  Offer { boat, stock, kg, price }
}

// Each holding is offered in full at its price.
pub fn pool_of(rows: [(Holding, Price)]) -> Book {
  Book {
    holdings: rows.map(((held, _)) => held),
    offers: rows.map(((held, price)) => offers(held.boat, held.stock, held.kg, price)),
  }
}

pub fn hands(lender: Name, boat: Name, stock: Stock, kg: Quota) -> Handover {
  Handover { lender, boat, stock, kg }
}

pub fn converts(from: Stock, to: Stock, rate: Rate) -> Conversion { Conversion { from, to, rate } }

// A recorded cover of targeted catch, by the boat's own quota for that stock.
pub fn covered(boat: Name, stock: Stock, kg: Kg) -> Entry {
  Entry { boat, stock, kg, from: stock, rate: 1 }
}

pub fn converted(boat: Name, stock: Stock, kg: Kg, from: Stock, rate: Rate) -> Entry {
  Entry { boat, stock, kg, from, rate }
}

pub fn lent(cover: Entry, lender: Name, price: Price, fee: Money) -> Entry {
  Entry { ..cover, lender, price, fee }
}

// The next morning's book.
pub fn after(book: Book) -> Book { next_book(book, settle(book)) }

pub fn uncovered(settlement: Settlement) -> List<Text> {
  settlement.uncovered.map(each => {
    kind = if each.accidental { " by accident" } else { "" }
    "{each.boat} {each.kg.text().without_trailing_zeros()} {each.stock}{kind}"
  })
}

pub fn loans(settlement: Settlement) -> List<Text> {
  settlement.loans.map(loan => {
    quota = loan.cover.quota.text().without_trailing_zeros()
    price = loan.price.text().without_trailing_zeros()
    "{loan.lender} lends {loan.cover.boat} {quota} {loan.cover.from} at {price}"
  })
}

pub fn charges(settled: Settlement) -> List<Text> {
  settled.charges.map(each => "{each.boat} {each.amount}")
}
