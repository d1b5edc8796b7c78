// Which books are accepted, and what's said of one that isn't.
part of book

// The parts of a book that name boats or stocks.
pub type Part =
  | holdings
  | landings
  | uncovered
  | offers
  | conversions
  | times_borrowed
  | max_prices
  | record
  | corrections
  | handovers

pub type Problem =
  | unlisted_boat(Name, Part)
  | unlisted_stock(Stock, Part)
  | too_dear(Offer, highest: Price)
  | no_factor(species: Text)
  | not_a_species(Name)
  | converts_to_itself(Stock)
  | two_rules(from: Stock, to: Stock)
  | bad_entry(at: Int, Fault)
  | more_than_caught(Haul, corrected: Kg, caught: Kg)
  | hands_to_itself(Name)

Problem is Shown {
  fn text(self) -> Text {
    match self {
      :unlisted_boat(boat, place) => "the boat \"{boat}\" in {place.name} isn't listed in boats"
      :unlisted_stock(stock, place) =>
        "the stock \"{stock}\" in {place.name} isn't listed in stocks"
      :too_dear(offer, highest) =>
        "{offer.boat} offers {offer.stock} at {offer.price}, above its highest price of {highest}"
      :no_factor(species) => "{species} was landed gutted, but has no factor"
      :not_a_species(name) =>
        "the name \"{name}\" in factors has a slash, but a factor is for a species"
      :converts_to_itself(stock) => "a conversion turns {stock} into itself"
      :two_rules(from, to) => "there are two conversions from {from} to {to}"
      :bad_entry(at, fault) => "record[{at}] {fault.message}"
      :more_than_caught(haul, corrected, caught) => {
        kind = if haul.accidental { "accidental" } else { "targeted" }
        "corrections take {corrected} kg off {haul.boat}'s {kind} catch of {haul.stock}, which is only {caught} kg"
      }
      :hands_to_itself(boat) => "a handover goes from {boat} to itself"
    }
  }
}

// An empty list rules nothing out.
pub spec fn is_listed<T: Equal + Exact>(listed: [T], name: T) -> Bool {
  listed.is_empty() or listed.has(name)
}

pub spec fn Book.lists(self, boat: Name, stock: Stock) -> Bool {
  is_listed(@boats, boat) and is_listed(@stocks, stock)
}

pub spec fn Book.keeps_to_lists(self) -> Bool {
  (every row in @holdings { @lists(row.boat, row.stock) })
    and (every row in @landings { @lists(row.boat, row.stock) })
    and (every row in @corrections { @lists(row.boat, row.stock) })
    and (every row in @uncovered { @lists(row.boat, row.stock) })
    and (every row in @offers { @lists(row.boat, row.stock) })
    and (every row in @handovers {
      @lists(row.lender, row.stock) and @lists(row.boat, row.stock)
    })
    and (every rule in @conversions {
      is_listed(@stocks, rule.from) and is_listed(@stocks, rule.to)
    })
    and (every boat, _ in @times_borrowed { is_listed(@boats, boat) })
    and (every stock, _ in @max_prices { is_listed(@stocks, stock) })
    and every row in @record {
      @lists(row.boat, row.stock) and @lists(row.holder(), row.from)
    }
}

// A stock that's left out has no ceiling.
pub spec fn Book.allows_price(self, stock: Stock, price: Price) -> Bool {
  if @max_prices.get(stock) is some(highest) { price <= highest }
}

pub spec fn Book.keeps_to_prices(self) -> Bool {
  every offer in @offers { @allows_price(offer.stock, offer.price) }
}

// The book can be settled without guessing at a name, a rate or a factor, or charging too much.
pub spec fn Book.is_clear(self) -> Bool {
  @keeps_to_lists()
    and @keeps_to_prices()
    and (every name, _ in @factors { not name.has('/') })
    and has_single_rates(@conversions)
    and (every row in @record { row.is_sound() })
    and (every row in @handovers { row.lender != row.boat })
    and @has_clear_weights()
}

pub spec fn are_safe_holdings(holdings: [Holding]) -> Bool {
  holdings.sum(each => each.kg.units) <= safe_quota.units
}

pub spec fn are_safe_offers(offers: [Offer]) -> Bool {
  offers.sum(each => each.kg.units) <= safe_quota.units
    and every each in offers { each.price <= safe_price }
}

// Corrections could return all of the recorded quota, so it counts as held and as offered.
pub spec fn Book.has_safe_amounts(self) -> Bool {
  @total_grams() <= safe_catch.units
    and @corrections.sum(row => @live_grams(row)) <= safe_catch.units
    and @holdings.sum(each => each.kg.units) + total_quota(@record) <= safe_quota.units
    and @offers.sum(each => each.kg.units) + total_quota(@record) <= safe_quota.units
    and (every each in @offers { each.price <= safe_price })
    and (every row in @record { (row.price else 0) <= safe_price })
    and @record.sum(row => row.paid().units) <= Int.max_value()
}

// Refuses the book for the first fault that's found, in this order. Faults in its weights are found
// afterward, as its corrections are made.
internal fn Book.check(self) {
  @check_names()
  @check_prices()
  @check_factors()
  @check_conversions()
  @check_record()
  @check_handovers()
}

fn Book.check_names(self) {
  claim succeeds == @keeps_to_lists()

  lists = Lists { boats: Set.of(@boats), stocks: Set.of(@stocks) }
  for row in @holdings { lists.check_row(row.boat, row.stock, :holdings) }
  prove every row in @holdings { @lists(row.boat, row.stock) }
  for row in @landings { lists.check_row(row.boat, row.stock, :landings) }
  prove every row in @landings { @lists(row.boat, row.stock) }
  for row in @uncovered { lists.check_row(row.boat, row.stock, :uncovered) }
  prove every row in @uncovered { @lists(row.boat, row.stock) }
  for row in @offers { lists.check_row(row.boat, row.stock, :offers) }
  prove every row in @offers { @lists(row.boat, row.stock) }
  for rule in @conversions {
    lists.check_stock(rule.from, :conversions)
    lists.check_stock(rule.to, :conversions)
  }

  prove every rule in @conversions {
    is_listed(@stocks, rule.from) and is_listed(@stocks, rule.to)
  }

  for boat, _ in @times_borrowed { lists.check_boat(boat, :times_borrowed) }
  prove every boat, _ in @times_borrowed { is_listed(@boats, boat) }
  for stock, _ in @max_prices { lists.check_stock(stock, :max_prices) }
  prove every stock, _ in @max_prices { is_listed(@stocks, stock) }
  for row in @record {
    lists.check_row(row.boat, row.stock, :record)
    lists.check_row(row.holder(), row.from, :record)
  }

  prove every row in @record {
    @lists(row.boat, row.stock) and @lists(row.holder(), row.from)
  }

  for row in @corrections { lists.check_row(row.boat, row.stock, :corrections) }
  prove every row in @corrections { @lists(row.boat, row.stock) }
  for row in @handovers {
    lists.check_boat(row.lender, :handovers)
    lists.check_row(row.boat, row.stock, :handovers)
  }

  prove every row in @handovers {
    @lists(row.lender, row.stock) and @lists(row.boat, row.stock)
  }
}

data Lists { boats: Set<Name>, stocks: Set<Stock> }

fn Lists.check_boat(self, boat: Name, place: Part) {
  if not @boats.is_empty() and not @boats.has(boat) { fail Problem.unlisted_boat(boat, place) }
}

fn Lists.check_stock(self, stock: Stock, place: Part) {
  if not @stocks.is_empty() and not @stocks.has(stock) { fail Problem.unlisted_stock(stock, place) }
}

fn Lists.check_row(self, boat: Name, stock: Stock, place: Part) {
  @check_boat(boat, place)
  @check_stock(stock, place)
}

fn Book.check_prices(self) {
  claim succeeds == @keeps_to_prices()

  for offer in @offers {
    if @max_prices.get(offer.stock) is some(highest) and offer.price > highest {
      fail Problem.too_dear(offer, highest)
    }
  }
}

fn Book.check_factors(self) {
  claim succeeds == every name, _ in @factors { not name.has('/') }

  for name, _ in @factors {
    if name.has('/') { fail Problem.not_a_species(name) }
  }
}

fn Book.check_conversions(self) {
  claim succeeds == has_single_rates(@conversions)

  var seen = Set<(Stock, Stock)>()
  for at, rule in @conversions {
    invariant has_single_rates(@conversions[..at])
    invariant every pair: (Stock, Stock) {
      seen.has(pair) == any i in 0..at { (@conversions[i].from, @conversions[i].to) == pair }
    }

    if rule.from == rule.to { fail Problem.converts_to_itself(rule.from) }
    if seen.has((rule.from, rule.to)) { fail Problem.two_rules(rule.from, rule.to) }
    seen.add((rule.from, rule.to))
  }
}

fn Book.check_record(self) {
  claim succeeds == every row in @record { row.is_sound() }

  for at, row in @record {
    if row.fault() is some(fault) { fail Problem.bad_entry(at, fault) }
  }
}

fn Book.check_handovers(self) {
  claim succeeds == every row in @handovers { row.lender != row.boat }

  for row in @handovers {
    if row.lender == row.boat { fail Problem.hands_to_itself(row.boat) }
  }
}
