// Decides who lends to whom, once every boat's own quota has done what it can.
part proofs/pool

import ./book { Conversion, allows, borrowings, rank }
import ./bounds
import ./covers { Loan, grams_borrowed }
import ./ledger { Ledger }
import ./market { Plan }
import ./pool_swaps
import ./rounds { Round, exceeds_sliver, is_better_offer, is_favored, is_sliver, round_of }
import ./shares { Handicap, Want, is_fair, share_out }
import ./stocks { Haul, Lot, Name }
import ./totals { grams_at }
import ./units { Kg, Rate }

// The haul is covered, or the lot has too little left to cover another gram of it.
pub spec fn cant_help(books: Ledger, lot: Lot, haul: Haul, rate: Rate) -> Bool {
  grams_at(books.uncovered, haul) == 0 or books.available(lot) < rate.units
}

pub spec fn is_used_up(books: Ledger, route: Conversion, accidental: Bool) -> Bool {
  every haul: Haul {
    every lot: Lot {
      if haul.stock == route.to and haul.accidental == accidental and lot.stock == route.from {
        cant_help(books, lot, haul, route.rate)
      }
    }
  }
}

// No lot of an earlier round could cover a gram of this round's catch.
spec fn is_next(books: Ledger, round: Round) -> Bool {
  every earlier: Round {
    every lot: Lot {
      if earlier.is_before(round, books.conversions) and earlier.draws_on(lot) {
        books.available(lot) < earlier.route.rate.units
      }
    }
  }
}

spec fn is_in_order(books: Ledger, accidental: Bool) -> Bool {
  every loan in books.loans {
    if loan.cover.accidental == accidental { is_next(books, round_of(loan)) }
  }
}

// No cheaper lot of the same stock could cover a gram of the loan's catch.
spec fn is_cheapest(books: Ledger, loan: Loan) -> Bool {
  every lot: Lot {
    if lot.stock == loan.cover.from and lot.price < loan.price {
      books.available(lot) < loan.cover.rate.units
    }
  }
}

spec fn is_cheapest_first(books: Ledger, accidental: Bool) -> Bool {
  every loan in books.loans {
    if loan.cover.accidental == accidental { is_cheapest(books, loan) }
  }
}

// No lot of an earlier route to this round's catch has more than a sliver left.
spec fn is_next_but_for_slivers(books: Ledger, round: Round) -> Bool {
  every earlier: Conversion {
    every lot: Lot {
      if allows(books.conversions, earlier)
          and earlier.to == round.route.to
          and rank(books.conversions, earlier) < rank(books.conversions, round.route)
          and lot.stock == earlier.from {
        is_sliver(lot.stock, books.available(lot), books.conversions)
      }
    }
  }
}

spec fn is_in_order_but_for_slivers(books: Ledger, accidental: Bool) -> Bool {
  every loan in books.loans {
    if loan.cover.accidental == accidental { is_next_but_for_slivers(books, round_of(loan)) }
  }
}

// `settle`'s two claims on borrowing history, for the loans made so far.
pub spec fn is_fairly_shared(books: Ledger, times_borrowed: Map<Name, Handicap>) -> Bool {
  (every round: Round {
    every haul: Haul {
      every other: Haul {
        if round.left_short(haul, grams_at(books.uncovered, haul), books.loans, books.conversions) {
          is_fair(
            round.grams_for(books.loans, haul),
            borrowings(times_borrowed, haul.boat),
            round.grams_for(books.loans, other),
            borrowings(times_borrowed, other.boat),
          )
        }
      }
    }
  })
    and every haul: Haul {
      every other: Haul {
        if grams_at(books.uncovered, haul) > 0 and is_favored(times_borrowed, haul, other) {
          grams_borrowed(books.loans, other) <= grams_borrowed(books.loans, haul)
        }
      }
    }
}

// Accidental catch has the whole pool to itself first, conversions and swaps included. Returns
// whether there were any swaps.
pub fn lend_out(edit books: Ledger, times_borrowed: Map<Name, Handicap>) -> Bool {
  proved require books.loans.is_empty()
  claim books.differs_only_in_loans(old books)
  claim if (old books).has_safe_amounts() { succeeds }
  claim if succeeds {
    every loan in books.loans { loan.cover.quota.units <= (old books).available(loan.lot()) }
  }

  claim if succeeds {
    every route: Conversion {
      if allows(books.conversions, route) {
        is_used_up(books, route, true) and is_used_up(books, route, false)
      }
    }
  }

  claim if succeeds {
    every loan in books.loans {
      every haul: Haul {
        every rate: Rate {
          if haul.accidental
              and not loan.cover.accidental
              and grams_at(books.uncovered, haul) > 0
              and allows(books.conversions, Conversion {
                from: loan.cover.from,
                to: haul.stock,
                rate,
              }) {
            loan.cover.quota.units < rate.units
          }
        }
      }
    }
  }

  claim if succeeds {
    every loan in books.loans {
      every lot: Lot {
        not is_better_offer(lot, books.available(lot), loan, books.conversions)
          or (result
            and lot.stock != loan.cover.from
            and is_sliver(lot.stock, books.available(lot), books.conversions))
      }
    }
  }

  claim if succeeds {
    every loan in books.loans {
      every other in books.loans {
        if loan.cover.accidental and not other.cover.accidental {
          not is_better_offer(other.lot(), other.cover.quota.units, loan, books.conversions)
            or (result
              and other.cover.from != loan.cover.from
              and is_sliver(other.cover.from, other.cover.quota.units, books.conversions))
        }
      }
    }
  }

  claim if succeeds { is_fairly_shared(books, times_borrowed) }

  swapped_accidental = serve(edit books, accidental: true, times_borrowed)
  swapped_targeted = serve(edit books, accidental: false, times_borrowed)
  swapped_accidental or swapped_targeted
}

// Lends for one kind of catch, and returns whether that took swaps.
fn serve(edit books: Ledger, accidental: Bool, times_borrowed: Map<Name, Handicap>) -> Bool {
  proved require is_fairly_shared(books, times_borrowed)
  proved require every loan in books.loans { loan.cover.accidental != accidental }
  claim if succeeds { is_fairly_shared(books, times_borrowed) }
  claim books.differs_only_in_loans(old books)
  claim if succeeds { is_cheapest_first(books, accidental) }
  claim if succeeds { result or is_in_order(books, accidental) }
  claim if succeeds and result { is_in_order_but_for_slivers(books, accidental) }
  claim if (old books).has_safe_amounts() { succeeds }
  claim if succeeds { books.only_lent_since(old books, accidental) }
  claim if succeeds {
    every route: Conversion {
      if allows(books.conversions, route) { is_used_up(books, route, accidental) }
    }
  }

  if pool_swaps.plan(books, accidental) is some(plan) {
    var swapped = copy books
    serve_in_order(edit swapped, accidental, times_borrowed, plan)

    // Every plan should pass this check. That's only tested, so the claims rest on the check.
    if is_well_served(swapped, accidental) {
      books = swapped
      return true
    }
  }

  serve_in_order(edit books, accidental, times_borrowed, plan: none)
  proof order_is_cheapest_first(books, accidental)
  false
}

fn is_well_served(books: Ledger, accidental: Bool) -> Bool {
  claim if result { is_cheapest_first(books, accidental) }
  claim if result { is_in_order_but_for_slivers(books, accidental) }
  claim if result {
    every route: Conversion {
      if allows(books.conversions, route) { is_used_up(books, route, accidental) }
    }
  }

  routes = books.routes()
  if not routes.all(route => is_well_used(books, route, accidental)) { return false }
  prove every route in routes { is_well_used(books, route, accidental) }
  prove every route in routes { is_used_up(books, route, accidental) }
  prove every loan in books.loans { grams_at(books.caught, loan.cover.haul()) > 0 }
  prove every loan in books.loans { routes.has(round_of(loan).route) }
  prove every loan in books.loans {
    every route: Conversion {
      if allows(books.conversions, route) and route.to == loan.cover.stock { routes.has(route) }
    }
  }

  if routes.any(route => is_passed_over(books, route, accidental)) { return false }
  prove every route in routes { not is_passed_over(books, route, accidental) }
  true
}

// If a lot could cover another gram by this route, then none of the route's catch is uncovered, or
// borrowed at a higher price.
fn is_well_used(books: Ledger, route: Conversion, accidental: Bool) -> Bool {
  claim if result { is_used_up(books, route, accidental) }
  claim if result {
    every loan in books.loans {
      if round_of(loan).route == route and loan.cover.accidental == accidental {
        is_cheapest(books, loan)
      }
    }
  }

  left = books.unlent.filter_map((lot, _) => {
    if lot.stock == route.from and books.lendable(lot, route.rate) > 0 { lot } else { none }
  })

  cheapest = left.min_by(lot => lot.price) else return true
  is_short = books.hauls_of(route.to)
    .any(haul => haul.accidental == accidental and books.shortfall(haul) > 0)
  is_overcharged = books.loans.any(loan => {
    loan.price > cheapest.price
      and loan.cover.accidental == accidental
      and loan.cover.from == route.from
      and loan.cover.stock == route.to
  })

  not is_short and not is_overcharged
}

// A lot has more than a sliver left for this route, and some of its catch borrowed by a later one.
fn is_passed_over(books: Ledger, route: Conversion, accidental: Bool) -> Bool {
  claim if not result {
    every loan in books.loans {
      every lot: Lot {
        if loan.cover.accidental == accidental
            and loan.cover.stock == route.to
            and rank(books.conversions, route) < rank(books.conversions, round_of(loan).route)
            and lot.stock == route.from {
          is_sliver(lot.stock, books.available(lot), books.conversions)
        }
      }
    }
  }

  later = if books.conversions.find(route) is some(at) {
    books.conversions[at + 1..]
  } else {
    books.conversions[..]
  }

  is_skipped = books.loans.any(loan => {
    loan.cover.accidental == accidental
      and loan.cover.stock == route.to
      and later.has(Conversion { from: loan.cover.from, to: route.to, rate: loan.cover.rate })
  })

  is_skipped and books.unlent.any((lot, offered) => {
    lot.stock == route.from
      and exceeds_sliver(lot.stock, min(offered, books.spare_in(lot.account())), books.conversions)
  })
}

// Each route in turn lends what the plan gives it, or with no plan, all that it can.
fn serve_in_order(
  edit books: Ledger,
  accidental: Bool,
  times_borrowed: Map<Name, Handicap>,
  plan: Plan?,
) {
  proved require is_fairly_shared(books, times_borrowed)
  proved require every loan in books.loans { loan.cover.accidental != accidental }
  claim if succeeds { is_fairly_shared(books, times_borrowed) }
  claim if succeeds and plan is none { is_in_order(books, accidental) }
  claim if (old books).has_safe_amounts() { succeeds }
  claim if succeeds { books.only_lent_since(old books, accidental) }
  claim if succeeds and plan is none {
    every route: Conversion {
      if allows(books.conversions, route) { is_used_up(books, route, accidental) }
    }
  }

  routes = books.routes()
  for done, route in routes {
    invariant if plan is none {
      every earlier in routes[..done] { is_used_up(books, earlier, accidental) }
    }

    invariant if plan is none { is_in_order(books, accidental) }
    invariant is_fairly_shared(books, times_borrowed)
    invariant every loan in books.loans {
      if loan.cover.accidental == accidental { routes[..done].has(round_of(loan).route) }
    }

    serve_by(edit books, route, accidental, times_borrowed, plan)
  }
}

// Each price is shared out by itself, so that no borrower gets all of the cheap quota.
fn serve_by(
  edit books: Ledger,
  route: Conversion,
  accidental: Bool,
  times_borrowed: Map<Name, Handicap>,
  plan: Plan?,
) {
  proved require allows(books.conversions, route), is_fairly_shared(books, times_borrowed)
  proved require if plan is none { is_in_order(books, accidental) }
  proved require every loan in books.loans {
    if loan.cover.stock == route.to and loan.cover.accidental == accidental {
      rank(books.conversions, round_of(loan).route) < rank(books.conversions, route)
    }
  }

  proved require every earlier: Conversion {
    if plan is none
        and allows(books.conversions, earlier)
        and earlier.to == route.to
        and rank(books.conversions, earlier) < rank(books.conversions, route) {
      is_used_up(books, earlier, accidental)
    }
  }

  claim if succeeds { is_fairly_shared(books, times_borrowed) }
  claim if succeeds and plan is none { is_in_order(books, accidental) }

  claim if succeeds {
    every loan in books.loans { (old books).loans.has(loan) or round_of(loan).route == route }
  }

  claim if (old books).has_safe_amounts() { succeeds }
  claim if succeeds { books.only_lent_since(old books, accidental) }
  claim if succeeds and plan is none { is_used_up(books, route, accidental) }

  hauls = books.hauls_of(route.to)
    .filter(haul => haul.accidental == accidental and books.shortfall(haul) > 0)
  lots = books.unlent.filter_map((lot, _) => if lot.stock == route.from { lot } else { none })
  prove lots.all_distinct(lot => lot)
  by_price = lots.group_by(lot => lot.price)
  prices = by_price.keys().sorted()
  prove every lot in lots { prices.has(lot.price) }
  prove every lot: Lot {
    if lot.stock == route.from and books.available(lot) > 0 { lots.has(lot) }
  }

  prove every haul: Haul {
    if haul.stock == route.to
        and haul.accidental == accidental
        and grams_at(books.uncovered, haul) > 0 {
      hauls.has(haul)
    }
  }

  for done, price in prices {
    invariant books.only_lent_since(old books, accidental)
    invariant if plan is none { is_in_order(books, accidental) }

    // A plan only limits what lots supply, so the borrowers' shares are fair with or without one.
    invariant is_fairly_shared(books, times_borrowed)
    invariant every loan in books.loans {
      (old books).loans.has(loan)
        or (round_of(loan).route == route and prices[..done].has(loan.price))
    }

    invariant every lot in lots {
      if plan is none and prices[..done].has(lot.price) {
        every haul in hauls { cant_help(books, lot, haul, route.rate) }
      }
    }

    if hauls.all(haul => books.shortfall(haul) == 0) { return }
    same_price = by_price[price]
    prove same_price == lots.filter(lot => lot.price == price)
    prove same_price.all_distinct(lot => lot)
    prove every lot in same_price { lot.stock == route.from and lot.price == price }
    round = Round { route, accidental, price }
    prove every lot in lots {
      if lot.price < price { prices[..done].has(lot.price) }
    }

    prove if plan is none { is_next(books, round) }
    prove every earlier in prices[..done] { earlier < price }
    spec before = books
    lend_round(edit books, round, same_price, hauls, times_borrowed, plan)
    proof stays_fair(before, books, round, times_borrowed)
  }
}

// Lends until the lots have given their supply or the hauls are covered. Whichever side has more is
// rationed.
fn lend_round(
  edit books: Ledger,
  round: Round,
  lots: [Lot],
  hauls: [Haul],
  times_borrowed: Map<Name, Handicap>,
  plan: Plan?,
) {
  proved require can_pair(books, round, lots, hauls)
  proved require every haul: Haul {
    if round.serves(haul) and grams_at(books.uncovered, haul) > 0 { hauls.has(haul) }
  }

  claim if succeeds { is_fair_round(books, old books, round, times_borrowed) }
  claim if (old books).has_safe_amounts() { succeeds }
  claim if succeeds { only_lent_in(books, old books, round) }
  claim if succeeds and plan is none {
    every lot in lots {
      every haul in hauls { cant_help(books, lot, haul, round.route.rate) }
    }
  }

  supply = lots.map(lot => Want { kg: supply_of(books, lot, round.route, plan) })
  demand = hauls.map(haul => {
    Want { kg: books.shortfall(haul), handicap: times_borrowed.get(haul.boat) else 0 }
  })

  prove supply.sum(want => want.kg.units)
    <= lots.sum(lot => books.available(lot) / round.route.rate.units)
  prove demand.sum(want => want.kg.units) == hauls.sum(haul => grams_at(books.uncovered, haul))
  proof bounds.supply_is_within_offers(books, lots, round.route.rate)
  proof bounds.demand_is_within_catch(books, hauls)
  total: Kg = min(shares.total_wanted(supply), shares.total_wanted(demand))
  pair_off(edit books, round, lots, share_out(total, supply), hauls, share_out(total, demand))
}

fn supply_of(books: Ledger, lot: Lot, route: Conversion, plan: Plan?) -> Kg {
  lendable = books.lendable(lot, route.rate)
  if plan is some(parts) { min(lendable, parts.get((route, lot)) else 0) } else { lendable }
}

spec fn can_pair(books: Ledger, round: Round, lots: [Lot], hauls: [Haul]) -> Bool {
  allows(books.conversions, round.route)
    and lots.all(lot => round.draws_on(lot))
    and hauls.all(haul => round.serves(haul))
    and lots.all_distinct(lot => lot.boat)
    and hauls.all_distinct(haul => haul)
}

// Turns each lot's part and each haul's share into loans.
fn pair_off(
  edit books: Ledger,
  round: Round,
  lots: [Lot],
  parts: [Kg],
  hauls: [Haul],
  portions: [Kg],
) {
  proved require can_pair(books, round, lots, hauls)
  proved require parts.size == lots.size, portions.size == hauls.size
  proved require parts.sum(kg => kg.units) == portions.sum(kg => kg.units)
  proved require every i in 0..lots.size {
    parts[i].units * round.route.rate.units <= books.available(lots[i])
  }

  proved require every i in 0..hauls.size {
    portions[i].units <= grams_at(books.uncovered, hauls[i])
  }

  claim if (old books).has_safe_amounts() { succeeds }
  claim if succeeds { only_lent_in(books, old books, round) }
  claim if succeeds {
    every i in 0..lots.size {
      books.available(lots[i])
        == (old books).available(lots[i]) - parts[i].units * round.route.rate.units
    }
  }

  claim if succeeds {
    every i in 0..hauls.size {
      grams_at(books.uncovered, hauls[i])
        == grams_at(old books.uncovered, hauls[i]) - portions[i].units
    }
  }

  var to_lend = copy parts, to_borrow = copy portions
  var lender = 0, borrower = 0
  while lender < lots.size and borrower < hauls.size {
    invariant only_lent_in(books, old books, round)
    invariant to_lend.sum(kg => kg.units) == to_borrow.sum(kg => kg.units)
    invariant every i in 0..lender { to_lend[i] == 0 }
    invariant every i in 0..borrower { to_borrow[i] == 0 }
    invariant every i in 0..lots.size {
      books.available(lots[i])
        == (old books).available(lots[i])
          - (parts[i].units - to_lend[i].units) * round.route.rate.units
    }

    invariant every i in 0..hauls.size {
      grams_at(books.uncovered, hauls[i])
        == grams_at(old books.uncovered, hauls[i]) - portions[i].units + to_borrow[i].units
    }

    kg: Kg = min(to_lend[lender], to_borrow[borrower])
    if kg > 0 {
      spec before = books
      books.lend(lots[lender], hauls[borrower], round.route.rate, kg)

      // Taking one loan at a time keeps this proof well within the prover's limits.
      proof stays_in_round(old books, before, books, round)
    }

    to_lend[lender] -= kg
    to_borrow[borrower] -= kg
    if to_lend[lender] == 0 { lender += 1 } else { borrower += 1 }
  }
}
