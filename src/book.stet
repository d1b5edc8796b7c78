// What the cooperative supplies for one settlement.
import json { Json }
import ./record { Entry, Fault, grams_recorded, total_quota }
import ./shares { Handicap }
import ./stocks { Account, Haul, Lot, Name, Stock }
import ./units { Factor, Kg, Price, Quota, Rate, safe_catch, safe_price, safe_quota }

pub data Book {
  holdings: List<Holding> = [],
  landings: List<Landing> = [],
  uncovered: List<Catch> = [],         // left over from earlier mornings
  factors: Map<Name, Factor> = Map(),  // by species
  offers: List<Offer> = [],
  conversions: List<Conversion> = [],  // in the order to try them
  times_borrowed: Map<Name, Handicap> = Map(),  // by boat: the settlements in which it has borrowed
  boats: List<Name> = [],  // the only boats that it may name, unless this is empty
  stocks: List<Stock> = [],  // the same, for stocks
  max_prices: Map<Stock, Price> = Map(),  // the most that an offer of each stock may ask
  record: List<Entry> = [],  // what was covered on earlier mornings
  corrections: List<Landing> = [],  // weight to take off the catch
  handovers: List<Handover> = [],  // in the order to make them
}

pub Book is Json

// Quota that a boat has left for the year, in live weight.
pub data Holding { boat: Name, stock: Stock, kg: Quota }

pub fn Holding.account(self) -> Account { Account { boat: @boat, stock: @stock } }

pub spec fn quota_in(holdings: [Holding], account: Account) -> Int {
  holdings.sum(each => if each.account() == account { each.kg.units } else { 0 })
}

// A member's offer to lend up to `kg` of quota, if their own catch leaves that much.
pub data Offer { boat: Name, stock: Stock, kg: Quota, price: Price }

pub fn Offer.lot(self) -> Lot { Lot { stock: @stock, price: @price, boat: @boat } }

pub spec fn offer_in(offers: [Offer], lot: Lot) -> Int {
  offers.sum(each => if each.lot() == lot { each.kg.units } else { 0 })
}

// Quota that `lender` lends straight to `boat` for the rest of the year, outside the pool.
pub data Handover { lender: Name, boat: Name, stock: Stock, kg: Quota }

pub fn Handover.source(self) -> Account { Account { boat: @lender, stock: @stock } }

pub fn Handover.target(self) -> Account { Account { boat: @boat, stock: @stock } }

// What these handovers bring an account, less what they take from it.
pub spec fn net_handed(rows: [Handover], account: Account) -> Int {
  Account { boat, stock } = account
  rows.sum(row => if row.boat == boat and row.stock == stock { row.kg.units } else { 0 })
    - rows.sum(row => if row.lender == boat and row.stock == stock { row.kg.units } else { 0 })
}

// A rule that lets quota for one stock cover catch of another. A route is either such a rule, or a
// stock's cover of its own catch, which is written as a conversion to itself at a rate of 1.
pub data Conversion { from: Stock, to: Stock, rate: Rate }

// Each pair of stocks has at most one rate. A stock's rate for itself is always 1.
pub spec fn has_single_rates(conversions: [Conversion]) -> Bool {
  conversions.all(rule => rule.from != rule.to)
    and conversions.all_distinct(rule => (rule.from, rule.to))
}

// A stock covers itself kilogram for kilogram. Anything else takes a rule.
pub spec fn allows(conversions: [Conversion], route: Conversion) -> Bool {
  (route.from == route.to and route.rate == 1) or conversions.has(route)
}

// A stock's own quota is tried first, and then the rules in their listed order.
pub spec fn rank(conversions: [Conversion], route: Conversion) -> Int {
  if conversions.find(route) is some(at) { at + 1 } else { 0 }
}

pub type Form = whole | gutted

// Fish as it was weighed at the auction.
pub data Landing { boat: Name, stock: Stock, kg: Kg, form: Form, accidental: Bool = false }

// Live weight that needs covering.
pub data Catch { boat: Name, stock: Stock, kg: Kg, accidental: Bool = false }

pub fn Catch.haul(self) -> Haul { Haul { boat: @boat, stock: @stock, accidental: @accidental } }

pub spec fn grams_in(catches: [Catch], haul: Haul) -> Int {
  catches.sum(each => if each.haul() == haul { each.kg.units } else { 0 })
}

// The parts of a book that name boats or stocks.
pub type Part =
  | holdings
  | landings
  | uncovered
  | offers
  | conversions
  | times_borrowed
  | max_prices
  | record
  | corrections
  | handovers

pub type Problem =
  | unlisted_boat(Name, Part)
  | unlisted_stock(Stock, Part)
  | too_dear(Offer, highest: Price)
  | no_factor(species: Text)
  | not_a_species(Name)
  | converts_to_itself(Stock)
  | two_rules(from: Stock, to: Stock)
  | bad_entry(at: Int, Fault)
  | more_than_caught(Haul, corrected: Kg, caught: Kg)
  | hands_to_itself(Name)

Problem is Shown {
  fn text(self) -> Text {
    match self {
      :unlisted_boat(boat, place) => "the boat \"{boat}\" in {place.name} isn't listed in boats"
      :unlisted_stock(stock, place) =>
        "the stock \"{stock}\" in {place.name} isn't listed in stocks"
      :too_dear(offer, highest) =>
        "{offer.boat} offers {offer.stock} at {offer.price}, above its highest price of {highest}"
      :no_factor(species) => "{species} was landed gutted, but has no factor"
      :not_a_species(name) =>
        "the name \"{name}\" in factors has a slash, but a factor is for a species"
      :converts_to_itself(stock) => "a conversion turns {stock} into itself"
      :two_rules(from, to) => "there are two conversions from {from} to {to}"
      :bad_entry(at, fault) => "record[{at}] {fault.message}"
      :more_than_caught(haul, corrected, caught) => {
        kind = if haul.accidental { "accidental" } else { "targeted" }
        "corrections take {corrected} kg off {haul.boat}'s {kind} catch of {haul.stock}, which is only {caught} kg"
      }
      :hands_to_itself(boat) => "a handover goes from {boat} to itself"
    }
  }
}

pub spec fn Book.can_weigh(self, landing: Landing) -> Bool {
  landing.form == :whole or @factors.has(landing.stock.species)
}

// An empty list rules nothing out.
pub spec fn is_listed<T: Equal + Exact>(listed: [T], name: T) -> Bool {
  listed.is_empty() or listed.has(name)
}

pub spec fn Book.lists(self, boat: Name, stock: Stock) -> Bool {
  is_listed(@boats, boat) and is_listed(@stocks, stock)
}

pub spec fn Book.keeps_to_lists(self) -> Bool {
  (every row in @holdings { @lists(row.boat, row.stock) })
    and (every row in @landings { @lists(row.boat, row.stock) })
    and (every row in @corrections { @lists(row.boat, row.stock) })
    and (every row in @uncovered { @lists(row.boat, row.stock) })
    and (every row in @offers { @lists(row.boat, row.stock) })
    and (every row in @handovers {
      @lists(row.lender, row.stock) and @lists(row.boat, row.stock)
    })
    and (every rule in @conversions {
      is_listed(@stocks, rule.from) and is_listed(@stocks, rule.to)
    })
    and (every boat, _ in @times_borrowed { is_listed(@boats, boat) })
    and (every stock, _ in @max_prices { is_listed(@stocks, stock) })
    and every row in @record {
      @lists(row.boat, row.stock) and @lists(row.holder(), row.from)
    }
}

// A stock that's left out has no ceiling.
pub spec fn Book.allows_price(self, stock: Stock, price: Price) -> Bool {
  if @max_prices.get(stock) is some(highest) { price <= highest }
}

pub spec fn Book.keeps_to_prices(self) -> Bool {
  every offer in @offers { @allows_price(offer.stock, offer.price) }
}

// The book can be settled without guessing at a name, a rate or a factor, or charging too much.
pub spec fn Book.is_clear(self) -> Bool {
  @keeps_to_lists()
    and @keeps_to_prices()
    and (every name, _ in @factors { not name.has('/') })
    and has_single_rates(@conversions)
    and (every row in @record { row.is_sound() })
    and (every row in @handovers { row.lender != row.boat })
    and @has_clear_weights()
}

pub spec fn borrowings(times_borrowed: Map<Name, Handicap>, boat: Name) -> Int {
  if times_borrowed.get(boat) is some(times) { times } else { 0 }
}

// A landing's live weight, rounded up to the gram.
pub spec fn Book.live_grams(self, landing: Landing) -> Int {
  if landing.form == :gutted and @factors.get(landing.stock.species) is some(factor) {
    (landing.kg.units * factor.units + 9_999) / 10_000
  } else {
    landing.kg.units
  }
}

// The live weight that these landings or corrections give for one haul.
pub spec fn Book.grams_weighed(self, rows: [Landing], haul: Haul) -> Int {
  rows.sum(row => {
    is_same =
      row.boat == haul.boat and row.stock == haul.stock and row.accidental == haul.accidental
    if is_same { @live_grams(row) } else { 0 }
  })
}

pub spec fn Book.grams_landed(self, haul: Haul) -> Int { @grams_weighed(@landings, haul) }

pub spec fn Book.grams_corrected(self, haul: Haul) -> Int { @grams_weighed(@corrections, haul) }

// The catch that isn't yet covered, less all of its corrections, even those that reach the record.
pub spec fn Book.net_grams(self, haul: Haul) -> Int {
  @grams_landed(haul) + grams_in(@uncovered, haul) - @grams_corrected(haul)
}

// Corrections come off the record once they've cleared what earlier mornings left uncovered.
pub spec fn Book.grams_undone(self, haul: Haul) -> Int {
  min(max(@grams_corrected(haul) - grams_in(@uncovered, haul), 0), grams_recorded(@record, haul))
}

// What the morning has to cover, once its corrections are made.
pub spec fn Book.grams_to_cover(self, haul: Haul) -> Int { @net_grams(haul) + @grams_undone(haul) }

// Every row can be weighed, and no correction is of more than was caught.
pub spec fn Book.has_clear_weights(self) -> Bool {
  (every landing in @landings { @can_weigh(landing) })
    and (every row in @corrections { @can_weigh(row) })
    and every haul: Haul { @net_grams(haul) + grams_recorded(@record, haul) >= 0 }
}

pub spec fn Book.total_grams(self) -> Int {
  @landings.sum(landing => @live_grams(landing)) + @uncovered.sum(each => each.kg.units)
}

pub spec fn are_safe_holdings(holdings: [Holding]) -> Bool {
  holdings.sum(each => each.kg.units) <= safe_quota.units
}

pub spec fn are_safe_offers(offers: [Offer]) -> Bool {
  offers.sum(each => each.kg.units) <= safe_quota.units
    and every each in offers { each.price <= safe_price }
}

// Corrections could return all of the recorded quota, so it counts as held and as offered.
pub spec fn Book.has_safe_amounts(self) -> Bool {
  @total_grams() <= safe_catch.units
    and @corrections.sum(row => @live_grams(row)) <= safe_catch.units
    and @holdings.sum(each => each.kg.units) + total_quota(@record) <= safe_quota.units
    and @offers.sum(each => each.kg.units) + total_quota(@record) <= safe_quota.units
    and (every each in @offers { each.price <= safe_price })
    and (every row in @record { (row.price else 0) <= safe_price })
    and @record.sum(row => row.paid().units) <= Int.max_value()
}

internal fn Book.check_names(self) {
  claim succeeds == @keeps_to_lists()

  lists = Lists { boats: Set.of(@boats), stocks: Set.of(@stocks) }
  for row in @holdings { lists.check_row(row.boat, row.stock, :holdings) }
  prove every row in @holdings { @lists(row.boat, row.stock) }
  for row in @landings { lists.check_row(row.boat, row.stock, :landings) }
  prove every row in @landings { @lists(row.boat, row.stock) }
  for row in @uncovered { lists.check_row(row.boat, row.stock, :uncovered) }
  prove every row in @uncovered { @lists(row.boat, row.stock) }
  for row in @offers { lists.check_row(row.boat, row.stock, :offers) }
  prove every row in @offers { @lists(row.boat, row.stock) }
  for rule in @conversions {
    lists.check_stock(rule.from, :conversions)
    lists.check_stock(rule.to, :conversions)
  }

  prove every rule in @conversions {
    is_listed(@stocks, rule.from) and is_listed(@stocks, rule.to)
  }

  for boat, _ in @times_borrowed { lists.check_boat(boat, :times_borrowed) }
  prove every boat, _ in @times_borrowed { is_listed(@boats, boat) }
  for stock, _ in @max_prices { lists.check_stock(stock, :max_prices) }
  prove every stock, _ in @max_prices { is_listed(@stocks, stock) }
  for row in @record {
    lists.check_row(row.boat, row.stock, :record)
    lists.check_row(row.holder(), row.from, :record)
  }

  prove every row in @record {
    @lists(row.boat, row.stock) and @lists(row.holder(), row.from)
  }

  for row in @corrections { lists.check_row(row.boat, row.stock, :corrections) }
  prove every row in @corrections { @lists(row.boat, row.stock) }
  for row in @handovers {
    lists.check_boat(row.lender, :handovers)
    lists.check_row(row.boat, row.stock, :handovers)
  }

  prove every row in @handovers {
    @lists(row.lender, row.stock) and @lists(row.boat, row.stock)
  }
}

data Lists { boats: Set<Name>, stocks: Set<Stock> }

fn Lists.check_boat(self, boat: Name, place: Part) {
  if not @boats.is_empty() and not @boats.has(boat) { fail Problem.unlisted_boat(boat, place) }
}

fn Lists.check_stock(self, stock: Stock, place: Part) {
  if not @stocks.is_empty() and not @stocks.has(stock) { fail Problem.unlisted_stock(stock, place) }
}

fn Lists.check_row(self, boat: Name, stock: Stock, place: Part) {
  @check_boat(boat, place)
  @check_stock(stock, place)
}

internal fn Book.check_prices(self) {
  claim succeeds == @keeps_to_prices()

  for offer in @offers {
    if @max_prices.get(offer.stock) is some(highest) and offer.price > highest {
      fail Problem.too_dear(offer, highest)
    }
  }
}

internal fn Book.check_factors(self) {
  claim succeeds == every name, _ in @factors { not name.has('/') }

  for name, _ in @factors {
    if name.has('/') { fail Problem.not_a_species(name) }
  }
}

internal fn Book.check_conversions(self) {
  claim succeeds == has_single_rates(@conversions)

  var seen = Set<(Stock, Stock)>()
  for at, rule in @conversions {
    invariant has_single_rates(@conversions[..at])
    invariant every pair: (Stock, Stock) {
      seen.has(pair) == any i in 0..at { (@conversions[i].from, @conversions[i].to) == pair }
    }

    if rule.from == rule.to { fail Problem.converts_to_itself(rule.from) }
    if seen.has((rule.from, rule.to)) { fail Problem.two_rules(rule.from, rule.to) }
    seen.add((rule.from, rule.to))
  }
}

internal fn Book.check_record(self) {
  claim succeeds == every row in @record { row.is_sound() }

  for at, row in @record {
    if row.fault() is some(fault) { fail Problem.bad_entry(at, fault) }
  }
}

internal fn Book.check_handovers(self) {
  claim succeeds == every row in @handovers { row.lender != row.boat }

  for row in @handovers {
    if row.lender == row.boat { fail Problem.hands_to_itself(row.boat) }
  }
}

// A missing factor is refused, since any guess would miscount the catch.
internal fn Book.weigh(self, landing: Landing) -> Catch {
  claim if succeeds {
    result.boat == landing.boat
      and result.stock == landing.stock
      and result.accidental == landing.accidental
      and result.kg >= landing.kg
  }

  claim (fails Problem) == not @can_weigh(landing)
  claim if @can_weigh(landing) and @live_grams(landing) <= safe_catch.units { succeeds }
  claim if succeeds { result.kg.units == @live_grams(landing) }
  claim if landing.form == :whole { succeeds and result.kg == landing.kg }
  claim if succeeds and landing.form == :gutted {
    @factors.get(landing.stock.species) is some(factor)
      and result.kg == units.live_weight(landing.kg, factor)
  }

  species = landing.stock.species
  kg = match landing.form {
    :whole => landing.kg
    :gutted => {
      factor = @factors.get(species) else fail Problem.no_factor(species)
      units.live_weight(landing.kg, factor)
    }
  }

  Catch { boat: landing.boat, stock: landing.stock, kg, accidental: landing.accidental }
}

// Landings or corrections, in live weight.
internal fn Book.weigh_all(self, rows: [Landing]) -> List<Catch> {
  spec total = rows.sum(row => @live_grams(row))

  claim if every row in rows { @can_weigh(row) } { never fails Problem } else { fails }
  claim if (every row in rows { @can_weigh(row) }) and total <= safe_catch.units { succeeds }
  claim if succeeds { result.sum(each => each.kg.units) == total }
  claim if succeeds {
    every haul: Haul { grams_in(result, haul) == @grams_weighed(rows, haul) }
  }

  claim if succeeds { result.size == rows.size }
  claim if succeeds {
    every i in 0..rows.size { result[i] == @weigh(rows[i]) }
  }

  rows.map(row => @weigh(row))
}
