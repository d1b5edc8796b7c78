// The rows of a settlement that say what covered each catch.
import ./book { Conversion, allows }
import ./record { Entry }
import ./stocks { Account, Haul, Lot, Name, Stock }
import ./units { Kg, Money, Price, Quota, Rate }

// `kg` of a boat's catch of `stock`, covered by `quota` of the stock `from`.
pub data Cover {
  boat: Name,
  stock: Stock,
  accidental: Bool,
  kg: Kg,
  from: Stock,
  rate: Rate,
  quota: Quota,
}

pub fn Cover.new(haul: Haul, route: Conversion, kg: Kg) -> Cover {
  Haul { boat, stock, accidental } = haul
  Cover {
    boat,
    stock,
    accidental,
    kg,
    from: route.from,
    rate: route.rate,
    quota: kg.costs(route.rate),
  }
}

pub fn Cover.haul(self) -> Haul { Haul { boat: @boat, stock: @stock, accidental: @accidental } }

internal fn Cover.entry(self) -> Entry {
  Entry { boat: @boat, stock: @stock, accidental: @accidental, kg: @kg, from: @from, rate: @rate }
}

// A cover whose quota came from another boat.
pub data Loan { lender: Name, price: Price, fee: Money, cover: Cover }

pub fn Loan.lot(self) -> Lot { Lot { stock: @cover.from, price: @price, boat: @lender } }

internal fn Loan.entry(self) -> Entry {
  Entry { ..@cover.entry(), lender: @lender, price: @price, fee: @fee }
}

pub spec fn is_lawful(cover: Cover, conversions: [Conversion]) -> Bool {
  allows(conversions, Conversion { from: cover.from, to: cover.stock, rate: cover.rate })
    and cover.quota.units == cover.kg.units * cover.rate.units
    and cover.kg > 0
}

pub spec fn grams_covered(covers: [Cover], haul: Haul) -> Int {
  covers.sum(cover => if cover.haul() == haul { cover.kg.units } else { 0 })
}

pub spec fn quota_used(covers: [Cover], account: Account) -> Int {
  covers.sum(cover => {
    if cover.boat == account.boat and cover.from == account.stock { cover.quota.units } else { 0 }
  })
}

pub spec fn grams_borrowed(loans: [Loan], haul: Haul) -> Int {
  loans.sum(loan => if loan.cover.haul() == haul { loan.cover.kg.units } else { 0 })
}

pub spec fn quota_lent(loans: [Loan], account: Account) -> Int {
  loans.sum(loan => if loan.lot().account() == account { loan.cover.quota.units } else { 0 })
}

pub spec fn lent_from(loans: [Loan], lot: Lot) -> Int {
  loans.sum(loan => if loan.lot() == lot { loan.cover.quota.units } else { 0 })
}
