// Adds up a book's rows, by haul, by account and by lot.
import ./book { Catch, Holding, Offer, are_safe_holdings, grams_in, offer_in, quota_in }
import ./stocks { Account, Haul, Lot }
import ./units { Kg, Quota, TooLarge, safe_catch, safe_quota }

pub spec fn grams_at(weights: Map<Haul, Kg>, haul: Haul) -> Int {
  if weights.get(haul) is some(kg) { kg.units } else { 0 }
}

pub spec fn quota_at(balances: Map<Account, Quota>, account: Account) -> Int {
  if balances.get(account) is some(quota) { quota.units } else { 0 }
}

pub spec fn offer_at(balances: Map<Lot, Quota>, lot: Lot) -> Int {
  if balances.get(lot) is some(quota) { quota.units } else { 0 }
}

pub spec fn total_caught(weights: Map<Haul, Kg>) -> Int {
  weights.entry_list().sum(entry => entry.value.units)
}

pub spec fn total_held(balances: Map<Account, Quota>) -> Int {
  balances.entry_list().sum(entry => entry.value.units)
}

pub spec fn total_offered(balances: Map<Lot, Quota>) -> Int {
  balances.entry_list().sum(entry => entry.value.units)
}

pub fn total_catches(catches: [Catch]) -> Map<Haul, Kg> {
  claim if catches.sum(each => each.kg.units) <= safe_catch.units { succeeds }
  claim if succeeds { total_caught(result) == catches.sum(each => each.kg.units) }
  claim if succeeds {
    every haul: Haul { grams_at(result, haul) == grams_in(catches, haul) }
  }

  var totals = Map<Haul, Kg>()
  for at, each in catches {
    invariant every haul: Haul { grams_at(totals, haul) == grams_in(catches[..at], haul) }

    edit total = totals.get_or_insert(each.haul(), 0)
    total = total.checked_add(each.kg) else fail TooLarge {}
  }

  totals
}

pub fn total_holdings(holdings: [Holding]) -> Map<Account, Quota> {
  claim if are_safe_holdings(holdings) { succeeds }
  claim if succeeds { total_held(result) == holdings.sum(each => each.kg.units) }
  claim if succeeds {
    every account: Account { quota_at(result, account) == quota_in(holdings, account) }
  }

  var totals = Map<Account, Quota>()
  for at, each in holdings {
    invariant every account: Account {
      quota_at(totals, account) == quota_in(holdings[..at], account)
    }

    edit total = totals.get_or_insert(each.account(), 0)
    total = total.checked_add(each.kg) else fail TooLarge {}
  }

  totals
}

pub fn total_offers(offers: [Offer]) -> Map<Lot, Quota> {
  claim if offers.sum(each => each.kg.units) <= safe_quota.units { succeeds }
  claim if succeeds { total_offered(result) == offers.sum(each => each.kg.units) }
  claim if succeeds {
    every lot: Lot { offer_at(result, lot) == offer_in(offers, lot) }
  }

  var totals = Map<Lot, Quota>()
  for each in offers {
    edit total = totals.get_or_insert(each.lot(), 0)
    total = total.checked_add(each.kg) else fail TooLarge {}
  }

  totals
}
