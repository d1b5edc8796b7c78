// The balances of one settlement. Only this module can move weight or quota, and its claims say
// that neither is lost or made, whatever the rest of the program asks for.
import ./book {
  Catch, Conversion, Handover, Holding, Offer, allows, are_safe_holdings, are_safe_offers, grams_in,
  has_single_rates, offer_in, quota_in, rank,
}
import ./covers { Cover, Loan, grams_borrowed, is_lawful, lent_from, quota_lent }
import ./stocks { Account, Haul, Lot, Name, Stock, targeted_first }
import ./totals {
  grams_at, offer_at, quota_at, total_catches, total_caught, total_held, total_holdings,
  total_offered, total_offers,
}
import ./units { Kg, Quota, Rate, TooLarge, is_fee_for, safe_catch, safe_price, safe_quota }

// A boat's use of its own quota, by one route, for its accidental or its targeted catch.
pub data Draw { boat: Name, route: Conversion, accidental: Bool }

pub fn Draw.new(haul: Haul, route: Conversion) -> Draw {
  Draw { boat: haul.boat, route, accidental: haul.accidental }
}

pub fn Draw.haul(self) -> Haul {
  Haul { boat: @boat, stock: @route.to, accidental: @accidental }
}

pub fn Draw.account(self) -> Account { Account { boat: @boat, stock: @route.from } }

pub type Ledger {
  pub readonly conversions: List<Conversion>,
  pub readonly caught: Map<Haul, Kg>,
  pub readonly held: Map<Account, Quota>,
  pub readonly offered: Map<Lot, Quota>,
  pub readonly uncovered: Map<Haul, Kg>,
  pub readonly spare: Map<Account, Quota>,
  pub readonly unlent: Map<Lot, Quota>,
  pub readonly own: Map<Draw, Kg> = Map(),
  pub readonly loans: List<Loan> = [],
}
  claim every haul: Haul {
    grams_at(@caught, haul)
      == grams_drawn(@own, haul) + grams_borrowed(@loans, haul) + grams_at(@uncovered, haul)
  }
  claim every account: Account {
    quota_at(@held, account)
      == quota_drawn(@own, account) + quota_lent(@loans, account) + quota_at(@spare, account)
  }
  claim every lot: Lot {
    offer_at(@offered, lot) == lent_from(@loans, lot) + offer_at(@unlent, lot)
  }
  claim @loans.sum(loan => loan.cover.quota.units) + total_offered(@unlent)
    == total_offered(@offered)
  claim has_single_rates(@conversions)
  claim every draw, _ in @own { allows(@conversions, draw.route) }
  claim every draw, kg in @own {
    kg.units * draw.route.rate.units <= quota_at(@held, draw.account())
  }
  claim every loan in @loans { is_lawful(loan.cover, @conversions) }
  claim every loan in @loans { is_fee_for(loan.fee, loan.cover.quota, loan.price) }

pub spec fn grams_drawn(draws: Map<Draw, Kg>, haul: Haul) -> Int {
  draws.entry_list().sum(entry => if entry.key.haul() == haul { entry.value.units } else { 0 })
}

pub spec fn quota_drawn(draws: Map<Draw, Kg>, account: Account) -> Int {
  draws.entry_list().sum(entry => quota_of(entry, account))
}

spec fn quota_of(entry: MapEntry<Draw, Kg>, account: Account) -> Int {
  if entry.key.account() == account { entry.value.units * entry.key.route.rate.units } else { 0 }
}

// No sum of these weights, and no fee, is too large.
pub spec fn Ledger.has_safe_amounts(self) -> Bool {
  total_caught(@caught) <= safe_catch.units
    and total_offered(@offered) <= safe_quota.units
    and every lot: Lot {
      if offer_at(@offered, lot) > 0 { lot.price <= safe_price }
    }
}

pub fn Ledger.new(
  catches: [Catch],
  holdings: [Holding],
  offers: [Offer],
  conversions: [Conversion],
) -> Ledger {
  proved require has_single_rates(conversions)
  claim if catches.sum(each => each.kg.units) <= safe_catch.units
      and are_safe_holdings(holdings)
      and are_safe_offers(offers) {
    succeeds and result.has_safe_amounts() and total_held(result.held) <= safe_quota.units
  }

  claim if succeeds {
    every lot: Lot { offer_at(result.offered, lot) == offer_in(offers, lot) }
  }

  claim if succeeds { result.conversions == conversions }
  claim if succeeds {
    every haul: Haul { grams_at(result.caught, haul) == grams_in(catches, haul) }
  }

  claim if succeeds {
    every account: Account {
      quota_at(result.held, account) == quota_in(holdings, account)
    }
  }

  // The rows are sorted so that their order in the book can't change anyone's share.
  caught = total_catches(catches.sorted_by(each => each.haul()))
  held = total_holdings(holdings.sorted_by(each => each.account()))
  offered = total_offers(offers.sorted_by(each => each.lot()))
  Ledger { conversions, caught, held, offered, uncovered: caught, spare: held, unlent: offered }
}

pub fn Ledger.shortfall(self, haul: Haul) -> Kg { @uncovered.get(haul) else 0 }

pub fn Ledger.spare_in(self, account: Account) -> Quota { @spare.get(account) else 0 }

pub fn Ledger.covered_by(self, draw: Draw) -> Kg { @own.get(draw) else 0 }

// The stocks that any boat has caught, in order.
fn Ledger.stocks(self) -> List<Stock> {
  Set.of(@caught.keys().map(haul => haul.stock)).keys().sorted()
}

// The ways to cover catch, in the order to try them: each stock by itself, and then the rules.
pub fn Ledger.routes(self) -> List<Conversion> {
  claim every route in result { allows(@conversions, route) }
  claim every route in @conversions { result.has(route) }
  claim every haul, _ in @caught {
    result.has(Conversion { from: haul.stock, to: haul.stock, rate: 1 })
  }

  claim every j in 0..result.size {
    every i in 0..j {
      if result[i].to == result[j].to {
        rank(@conversions, result[i]) < rank(@conversions, result[j])
      }
    }
  }

  @stocks().map(stock => Conversion { from: stock, to: stock, rate: 1 }) + @conversions
}

// In order of boat, with each boat's targeted catch before its accidental catch.
pub fn Ledger.hauls_of(self, stock: Stock) -> List<Haul> {
  claim every haul: Haul {
    result.has(haul) == (@caught.has(haul) and haul.stock == stock)
  }

  claim result.all_distinct(haul => haul)

  @caught.filter_map((haul, _) => if haul.stock == stock { haul } else { none })
}

// The haul is covered, or its boat has too little left to cover another gram by this route.
pub spec fn Ledger.is_exhausted(self, haul: Haul, route: Conversion) -> Bool {
  grams_at(@uncovered, haul) == 0
    or quota_at(@spare, Account { boat: haul.boat, stock: route.from }) < route.rate.units
}

// None of the boat's spare quota could cover another gram of its catch.
pub spec fn Ledger.has_spent(self, boat: Name) -> Bool {
  every route: Conversion {
    every haul: Haul {
      if allows(@conversions, route) and haul.stock == route.to and haul.boat == boat {
        @is_exhausted(haul, route)
      }
    }
  }
}

pub spec fn Ledger.uncovers_nothing_since(self, before: Ledger) -> Bool {
  every haul: Haul {
    grams_at(@uncovered, haul) <= grams_at(before.uncovered, haul)
  }
}

// Covers as much of the haul as its boat's spare quota can by this route, up to any `most`.
pub fn Ledger.cover_own(edit self, haul: Haul, route: Conversion, most: Kg? = none) {
  proved require allows(@conversions, route), haul.stock == route.to
  claim if most is none { @is_exhausted(haul, route) }
  claim every other: Haul {
    grams_at(@uncovered, other) <= grams_at(old @uncovered, other)
  }

  claim every other: Account { quota_at(@spare, other) <= quota_at(old @spare, other) }

  account = Account { boat: haul.boat, stock: route.from }
  var kg: Kg = min(@shortfall(haul), @spare_in(account).covers(route.rate))
  if most is some(limit) { kg = min(kg, limit) }
  if kg == 0 { return }

  draw = Draw.new(haul, route)
  @uncovered[haul] -= kg
  @spare[account] -= kg.costs(route.rate)
  set_draw(edit @own, draw, (@own.get(draw) else 0) + kg)
}

// Covers up to `most` of a draw's catch by another route, and gives back the quota that it took.
pub fn Ledger.swap(edit self, draw: Draw, route: Conversion, most: Kg) {
  proved require allows(@conversions, route), route.to == draw.route.to

  other = Draw { ..draw, route }
  kg: Kg = min(most, min(@covered_by(draw), @spare_in(other.account()).covers(route.rate)))
  if kg == 0 { return }

  prove kg.units * draw.route.rate.units <= @covered_by(draw).units * draw.route.rate.units
  prove @covered_by(draw).units * draw.route.rate.units <= quota_drawn(@own, draw.account())
  prove kg.units * draw.route.rate.units + quota_at(@spare, draw.account())
    <= quota_at(@held, draw.account())
  prove @covered_by(other).units + kg.units
    <= @covered_by(other).units * route.rate.units + kg.units * route.rate.units
  prove @covered_by(other).units * route.rate.units <= quota_drawn(@own, other.account())
  prove @covered_by(other).units + kg.units <= quota_at(@held, other.account())
  @spare[other.account()] -= kg.costs(route.rate)
  set_draw(edit @own, draw, (@own.get(draw) else 0) - kg)
  @spare.get_or_insert(draw.account(), 0) += kg.costs(draw.route.rate)
  set_draw(edit @own, other, (@own.get(other) else 0) + kg)
}

// Uncovers up to `most` of a draw's catch, and gives back the quota that it took.
pub fn Ledger.release(edit self, draw: Draw, most: Kg) {
  claim every haul: Haul {
    if haul != draw.haul() { grams_at(@uncovered, haul) == grams_at(old @uncovered, haul) }
  }

  kg: Kg = min(most, @covered_by(draw))
  if kg == 0 { return }

  set_draw(edit @own, draw, @covered_by(draw) - kg)
  @spare.get_or_insert(draw.account(), 0) += kg.costs(draw.route.rate)
  @uncovered.get_or_insert(draw.haul(), 0) += kg
}

// The claims say how the ledger's sums change, which the prover can't work out for a product.
fn set_draw(edit draws: Map<Draw, Kg>, draw: Draw, kg: Kg) {
  spec added = kg.units - ((old draws).get(draw) else 0).units

  claim every haul: Haul {
    grams_drawn(draws, haul)
      == grams_drawn(old draws, haul) + if haul == draw.haul() { added } else { 0 }
  }

  claim every account: Account {
    quota_drawn(draws, account)
      == quota_drawn(old draws, account)
        + if account == draw.account() { added * draw.route.rate.units } else { 0 }
  }

  draws[draw] = kg
}

// A ledger of just one boat's hauls, with its quota and own covers by these routes, for trying
// things out on.
pub fn Ledger.excerpt(self, boat: Name, hauls: [Haul], routes: [Conversion]) -> Ledger {
  proved require every route in routes { allows(@conversions, route) }
  claim result.conversions == @conversions
  claim every haul, _ in result.caught { @caught.has(haul) }

  var caught = Map<Haul, Kg>(), held = Map<Account, Quota>()
  for haul in hauls {
    if @caught.get(haul) is some(kg) { caught[haul] = kg }
  }

  for route in routes {
    account = Account { boat, stock: route.from }
    if @held.get(account) is some(quota) { held[account] = quota }
  }

  var alone = Ledger {
    conversions: @conversions,
    caught,
    held,
    offered: Map(),
    uncovered: caught,
    spare: held,
    unlent: Map(),
  }

  for route in routes {
    for accidental in targeted_first {
      draw = Draw { boat, route, accidental }
      if @own.get(draw) is some(kg) { alone.cover_own(draw.haul(), route, most: kg) }
    }
  }

  alone
}

// Both started from the same book, and have the same handovers and loans.
pub spec fn Ledger.differs_only_in_own_covers(self, other: Ledger) -> Bool {
  @conversions == other.conversions
    and identical(@caught, other.caught)
    and identical(@held, other.held)
    and identical(@offered, other.offered)
    and identical(@unlent, other.unlent)
    and identical(@loans, other.loans)
}

// Keeps the own covers that were tried out on a copy.
pub fn Ledger.adopt_own_covers(edit self, take other: Ledger) {
  proved require other.differs_only_in_own_covers(self)

  @uncovered = take other.uncovered
  @spare = take other.spare
  @own = take other.own
}

// Moves as much of a handover as its lender has to spare, and returns how much that was.
pub fn Ledger.hand_over(edit self, row: Handover) -> Quota {
  proved require row.lender != row.boat
  claim if total_held(old @held) <= safe_quota.units { succeeds }
  claim total_held(@held) == total_held(old @held)
  claim if succeeds {
    result.units == min(row.kg.units, quota_at(old @spare, row.source()))
  }

  claim if succeeds {
    every account: Account {
      quota_at(@held, account)
        == quota_at(old @held, account)
          + (if account == row.target() { result.units } else { 0 })
          - (if account == row.source() { result.units } else { 0 })
    }
  }

  (source, target) = (row.source(), row.target())
  kg: Quota = min(row.kg, @spare_in(source))
  if kg == 0 { return 0 }

  prove every draw, grams in @own {
    grams.units * draw.route.rate.units <= quota_drawn(@own, draw.account())
  }

  prove quota_at(@held, source) + quota_at(@held, target) <= total_held(@held)
  @held[target] = (@held.get(target) else 0).checked_add(kg) else fail TooLarge {}
  @spare.get_or_insert(target, 0) += kg
  @held[source] -= kg
  @spare[source] -= kg
  kg
}

// An offer doesn't promise that the quota is there.
pub spec fn Ledger.available(self, lot: Lot) -> Int {
  min(offer_at(@unlent, lot), quota_at(@spare, lot.account()))
}

// Since `before`, nothing has happened but loans for one kind of catch.
pub spec fn Ledger.only_lent_since(self, before: Ledger, accidental: Bool) -> Bool {
  (every haul: Haul {
    grams_at(@uncovered, haul) <= grams_at(before.uncovered, haul)
  })
    and (every lot: Lot { @available(lot) <= before.available(lot) })
    and every loan in @loans {
      before.loans.has(loan)
        or (loan.cover.accidental == accidental
          and loan.cover.quota.units <= before.available(loan.lot()))
    }
}

// Both started from the same book, and have the same own covers.
pub spec fn Ledger.differs_only_in_loans(self, other: Ledger) -> Bool {
  @conversions == other.conversions
    and identical(@caught, other.caught)
    and identical(@held, other.held)
    and identical(@offered, other.offered)
    and identical(@own, other.own)
}

// The weight that a lot can still cover.
pub fn Ledger.lendable(self, lot: Lot, rate: Rate) -> Kg {
  claim result.units == @available(lot) / rate.units

  quota: Quota = min(@unlent.get(lot) else 0, @spare_in(lot.account()))
  quota.covers(rate)
}

pub fn Ledger.lend(edit self, lot: Lot, haul: Haul, rate: Rate, kg: Kg) {
  proved require allows(@conversions, Conversion { from: lot.stock, to: haul.stock, rate })
  proved require 0 < kg <= @shortfall(haul), kg <= @lendable(lot, rate)
  claim if (old self).has_safe_amounts() { succeeds }
  claim @only_lent_since(old self, haul.accidental)
  claim if succeeds {
    every other: Haul {
      grams_at(@uncovered, other)
        == grams_at(old @uncovered, other) - if other == haul { kg.units } else { 0 }
    }
  }

  claim if succeeds {
    @available(lot) == (old self).available(lot) - kg.units * rate.units
  }

  claim every other: Lot {
    if other.boat != lot.boat { @available(other) == (old self).available(other) }
  }

  cover = Cover.new(haul, Conversion { from: lot.stock, to: haul.stock, rate }, kg)
  fee = units.fee(cover.quota, lot.price)
  @uncovered[haul] -= kg
  @spare[lot.account()] -= cover.quota
  @unlent[lot] -= cover.quota
  @loans.push(Loan { lender: lot.boat, price: lot.price, fee, cover })
}
