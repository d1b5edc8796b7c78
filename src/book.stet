// What the cooperative supplies for one settlement.
part refusals, weighing

import json { Json }
import ./record { Entry, Fault, grams_recorded, total_quota }
import ./shares { Handicap }
import ./stocks { Account, Haul, Lot, Name, Stock }
import ./units { Factor, Kg, Price, Quota, Rate, safe_catch, safe_price, safe_quota }

pub data Book {
  holdings: List<Holding> = [],
  landings: List<Landing> = [],
  uncovered: List<Catch> = [],         // left over from earlier mornings
  factors: Map<Name, Factor> = Map(),  // by species
  offers: List<Offer> = [],
  conversions: List<Conversion> = [],  // in the order to try them
  times_borrowed: Map<Name, Handicap> = Map(),  // by boat: the settlements in which it has borrowed
  boats: List<Name> = [],  // the only boats that it may name, unless this is empty
  stocks: List<Stock> = [],  // the same, for stocks
  max_prices: Map<Stock, Price> = Map(),  // the most that an offer of each stock may ask
  record: List<Entry> = [],  // what was covered on earlier mornings
  corrections: List<Landing> = [],  // weight to take off the catch
  handovers: List<Handover> = [],  // in the order to make them
}

pub Book is Json

pub spec fn borrowings(times_borrowed: Map<Name, Handicap>, boat: Name) -> Int {
  if times_borrowed.get(boat) is some(times) { times } else { 0 }
}

// Quota that a boat has left for the year, in live weight.
pub data Holding { boat: Name, stock: Stock, kg: Quota }

pub fn Holding.account(self) -> Account { Account { boat: @boat, stock: @stock } }

pub spec fn quota_in(holdings: [Holding], account: Account) -> Int {
  holdings.sum(each => if each.account() == account { each.kg.units } else { 0 })
}

// A member's offer to lend up to `kg` of quota, if their own catch leaves that much.
pub data Offer { boat: Name, stock: Stock, kg: Quota, price: Price }

pub fn Offer.lot(self) -> Lot { Lot { stock: @stock, price: @price, boat: @boat } }

pub spec fn offer_in(offers: [Offer], lot: Lot) -> Int {
  offers.sum(each => if each.lot() == lot { each.kg.units } else { 0 })
}

// Quota that `lender` lends straight to `boat` for the rest of the year, outside the pool.
pub data Handover { lender: Name, boat: Name, stock: Stock, kg: Quota }

pub fn Handover.source(self) -> Account { Account { boat: @lender, stock: @stock } }

pub fn Handover.target(self) -> Account { Account { boat: @boat, stock: @stock } }

// What these handovers bring an account, less what they take from it.
pub spec fn net_handed(rows: [Handover], account: Account) -> Int {
  Account { boat, stock } = account
  rows.sum(row => if row.boat == boat and row.stock == stock { row.kg.units } else { 0 })
    - rows.sum(row => if row.lender == boat and row.stock == stock { row.kg.units } else { 0 })
}

// A rule that lets quota for one stock cover catch of another. A route is either such a rule, or a
// stock's cover of its own catch, which is written as a conversion to itself at a rate of 1.
pub data Conversion { from: Stock, to: Stock, rate: Rate }

// Each pair of stocks has at most one rate. A stock's rate for itself is always 1.
pub spec fn has_single_rates(conversions: [Conversion]) -> Bool {
  conversions.all(rule => rule.from != rule.to)
    and conversions.all_distinct(rule => (rule.from, rule.to))
}

// A stock covers itself kilogram for kilogram. Anything else takes a rule.
pub spec fn allows(conversions: [Conversion], route: Conversion) -> Bool {
  (route.from == route.to and route.rate == 1) or conversions.has(route)
}

// A stock's own quota is tried first, and then the rules in their listed order.
pub spec fn rank(conversions: [Conversion], route: Conversion) -> Int {
  if conversions.find(route) is some(at) { at + 1 } else { 0 }
}

pub type Form = whole | gutted

// Fish as it was weighed at the auction.
pub data Landing { boat: Name, stock: Stock, kg: Kg, form: Form, accidental: Bool = false }

// Live weight that needs covering.
pub data Catch { boat: Name, stock: Stock, kg: Kg, accidental: Bool = false }

pub fn Catch.haul(self) -> Haul { Haul { boat: @boat, stock: @stock, accidental: @accidental } }

pub spec fn grams_in(catches: [Catch], haul: Haul) -> Int {
  catches.sum(each => if each.haul() == haul { each.kg.units } else { 0 })
}
