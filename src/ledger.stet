// The balances of one settlement. Only this module can move weight or quota, and its claims say
// that neither is lost or made, whatever the rest of the program asks for.
import ./book { Catch, Conversion, Holding }
import ./stocks { Account, Haul, Name, Stock }
import ./units { Kg, Quota, Rate, TooLarge }

// `kg` of a boat's catch of `stock`, covered by `quota` of the stock `from`.
pub data Cover {
  boat: Name,
  stock: Stock,
  accidental: Bool,
  kg: Kg,
  from: Stock,
  rate: Rate,
  quota: Quota,
}

pub fn Cover.haul(self) -> Haul { Haul { boat: @boat, stock: @stock, accidental: @accidental } }

pub type Ledger {
  pub readonly caught: Map<Haul, Kg>,
  pub readonly held: Map<Account, Quota>,
  pub readonly uncovered: Map<Haul, Kg>,
  pub readonly spare: Map<Account, Quota>,
  pub readonly own: List<Cover> = [],
}
  claim every haul: Haul {
    grams_at(@caught, haul) == grams_covered(@own, haul) + grams_at(@uncovered, haul)
  }
  claim every account: Account {
    quota_at(@held, account) == quota_used(@own, account) + quota_at(@spare, account)
  }

pub spec fn grams_at(weights: Map<Haul, Kg>, haul: Haul) -> Int {
  if weights.get(haul) is some(kg) { kg.units } else { 0 }
}

pub spec fn quota_at(balances: Map<Account, Quota>, account: Account) -> Int {
  if balances.get(account) is some(quota) { quota.units } else { 0 }
}

pub spec fn grams_in(catches: [Catch], haul: Haul) -> Int {
  catches.sum(each => if each.haul() == haul { each.kg.units } else { 0 })
}

pub spec fn quota_in(holdings: [Holding], account: Account) -> Int {
  holdings.sum(each => if each.account() == account { each.kg.units } else { 0 })
}

pub spec fn grams_covered(covers: [Cover], haul: Haul) -> Int {
  covers.sum(cover => if cover.haul() == haul { cover.kg.units } else { 0 })
}

pub spec fn quota_used(covers: [Cover], account: Account) -> Int {
  covers.sum(cover => {
    if cover.boat == account.boat and cover.from == account.stock { cover.quota.units } else { 0 }
  })
}

pub fn Ledger.new(catches: [Catch], holdings: [Holding]) -> Ledger {
  claim if succeeds {
    every haul: Haul { grams_at(result.caught, haul) == grams_in(catches, haul) }
  }

  claim if succeeds {
    every account: Account {
      quota_at(result.held, account) == quota_in(holdings, account)
    }
  }

  // The rows are sorted so that their order in the book can't change anyone's share.
  caught = total_catches(catches.sorted_by(each => each.haul()))
  held = total_holdings(holdings.sorted_by(each => each.account()))
  Ledger { caught, held, uncovered: caught, spare: held }
}

fn total_catches(catches: [Catch]) -> Map<Haul, Kg> {
  claim if succeeds {
    every haul: Haul { grams_at(result, haul) == grams_in(catches, haul) }
  }

  var totals = Map<Haul, Kg>()
  for at, each in catches {
    invariant every haul: Haul { grams_at(totals, haul) == grams_in(catches[..at], haul) }

    edit total = totals.get_or_insert(each.haul(), 0)
    total = total.checked_add(each.kg) else fail TooLarge {}
  }

  totals
}

fn total_holdings(holdings: [Holding]) -> Map<Account, Quota> {
  claim if succeeds {
    every account: Account { quota_at(result, account) == quota_in(holdings, account) }
  }

  var totals = Map<Account, Quota>()
  for at, each in holdings {
    invariant every account: Account {
      quota_at(totals, account) == quota_in(holdings[..at], account)
    }

    edit total = totals.get_or_insert(each.account(), 0)
    total = total.checked_add(each.kg) else fail TooLarge {}
  }

  totals
}

pub fn Ledger.shortfall(self, haul: Haul) -> Kg { @uncovered.get(haul) else 0 }

pub fn Ledger.spare_in(self, account: Account) -> Quota { @spare.get(account) else 0 }

// Covers as much of one boat's catch as its own quota can by this route.
pub fn Ledger.cover_own(edit self, boat: Name, accidental: Bool, route: Conversion) {
  haul = Haul { boat, stock: route.to, accidental }
  account = Account { boat, stock: route.from }
  kg: Kg = min(@shortfall(haul), @spare_in(account).covers(route.rate))
  if kg == 0 { return }

  quota = kg.costs(route.rate)
  @uncovered[haul] -= kg
  @spare[account] -= quota
  @own.push(Cover {
    boat,
    stock: route.to,
    accidental,
    kg,
    from: route.from,
    rate: route.rate,
    quota,
  })
}
