// Covers each boat's catch from its own quota, before the pool lends any of that.
//
// Spending quota in the listed order can leave a boat short when it holds enough. Its ling may have
// gone to cod, which its saithe could have covered, when only ling can cover its hake. So a short
// boat looks for a chain of swaps that ends at quota it can spare.
import ./book { Conversion }
import ./ledger { Draw, Ledger, allows }
import ./own_order
import ./routes { Routes, SomeKg, Stride, Tried, gram }
import ./stocks { Account, Haul, Name, Stock, targeted_first }
import ./units { Kg, Quota }

// Moves a draw's catch to another route, which frees the draw's quota.
data Swap { draw: Draw, route: Conversion }

// A way to cover more of a haul by `route`. The first swap frees quota for that, and each later one
// frees quota for the swap before it.
data Chain { route: Conversion, swaps: List<Swap> = [] }

spec fn Chain.is_lawful(self, haul: Haul, conversions: [Conversion]) -> Bool {
  allows(conversions, @route) and @route.to == haul.stock and every swap in @swaps {
    allows(conversions, swap.route) and swap.route.to == swap.draw.route.to
  }
}

fn Chain.draws_on(self, stock: Stock) -> Bool {
  @route.from == stock or @swaps.any(swap => swap.route.from == stock)
}

// A chain that would cover enough, if its `last` draw had the quota for `kg` more catch.
data Lead { chain: Chain, last: Draw, kg: Kg }

pub fn cover(edit books: Ledger) {
  claim books.uncovers_nothing_since(old books)
  claim every route: Conversion {
    every haul: Haul {
      if allows(books.conversions, route) and haul.stock == route.to {
        books.is_exhausted(haul, route)
      }
    }
  }

  books.spend_spare_quota()

  routes = Routes.new(books)
  for haul in books.caught.keys() { swap_for(edit books, routes, haul, gram) }
  for boat in Set.of(books.caught.keys().map(haul => haul.boat)) {
    drop_needless_conversions(edit books, routes, boat)
  }

  // Swaps are in whole grams, so one can free a little more quota than its chain uses.
  books.spend_spare_quota()
}

// The same for one boat, without going through the others' catch.
pub fn cover_boat(edit books: Ledger, routes: Routes, boat: Name) {
  proved require routes.are_lawful(books.conversions), routes.are_all_for(books)
  claim books.uncovers_nothing_since(old books)
  claim books.has_spent(boat)

  spend(edit books, routes, boat)
  swap_for_boat(edit books, routes, boat, gram)
  drop_needless_conversions(edit books, routes, boat)
  spend(edit books, routes, boat)
}

// A steep chain can free kilograms that are too few for another gram of the shortage. If that
// stock's catch is on converted quota, it's moved back, and what that frees is swapped for in turn.
// As with a Stride, those chains have to cover twice as much each time.
fn drop_needless_conversions(edit books: Ledger, routes: Routes, boat: Name) {
  proved require routes.are_lawful(books.conversions)
  claim books.uncovers_nothing_since(old books)

  for doublings in 0..63 {
    if not converts_needlessly(books, boat) { return }

    own_order.restore(edit books, routes, boat)
    swap_for_boat(edit books, routes, boat, Kg.units(1 << doublings))
  }
}

// A boat's covers aren't rearranged for less than this, which swaps at ordinary rates often leave.
const few_grams: Quota = 0.01

// Some of the boat's catch is on converted quota, while that stock's own quota is spare.
fn converts_needlessly(books: Ledger, boat: Name) -> Bool {
  books.conversions.any(route => {
    books.spare_in(Account { boat, stock: route.to }) >= few_grams
      and targeted_first.any(accidental => books.covered_by(Draw { boat, route, accidental }) > 0)
  })
}

// Swaps for each of the boat's shortages, by chains that cover at least `least` or all of it.
fn swap_for_boat(edit books: Ledger, routes: Routes, boat: Name, least: SomeKg) {
  proved require routes.are_lawful(books.conversions)
  claim books.uncovers_nothing_since(old books)

  for route in routes.all {
    if route.from != route.to { continue }

    for accidental in targeted_first {
      swap_for(edit books, routes, Haul { boat, stock: route.to, accidental }, least)
    }
  }
}

// Whether the boat's catch, once it's covered, would leave none of this quota. That's tried on a
// copy.
pub fn would_leave_none(books: Ledger, routes: Routes, account: Account) -> Bool {
  proved require routes.are_lawful(books.conversions), routes.are_all_for(books)

  if books.spare_in(account) == 0 { return true }
  if not routes.from.has(account.stock) or not is_short(books, routes, account.boat) {
    return false
  }

  var trial = books.excerpt(account.boat, routes.all)
  cover_boat(edit trial, routes, account.boat)
  trial.spare_in(account) == 0
}

fn is_short(books: Ledger, routes: Routes, boat: Name) -> Bool {
  routes.to.any((stock, _) => {
    targeted_first.any(accidental => books.shortfall(Haul { boat, stock, accidental }) > 0)
  })
}

fn spend(edit books: Ledger, routes: Routes, boat: Name) {
  proved require routes.are_lawful(books.conversions), routes.are_all_for(books)
  claim books.uncovers_nothing_since(old books)
  claim books.has_spent(boat)

  for done, route in routes.all {
    invariant every earlier in routes.all[..done] {
      every haul: Haul {
        if haul.boat == boat and haul.stock == earlier.to { books.is_exhausted(haul, earlier) }
      }
    }

    books.cover_own(Haul { boat, stock: route.to, accidental: false }, route)
    books.cover_own(Haul { boat, stock: route.to, accidental: true }, route)
  }
}

// Covers what it can of the haul's shortfall by chains of swaps.
fn swap_for(edit books: Ledger, routes: Routes, haul: Haul, least: SomeKg) {
  proved require routes.are_lawful(books.conversions)
  claim books.uncovers_nothing_since(old books)

  var stride = Stride<Chain>(least)
  while books.shortfall(haul) > 0 {
    decreases books.shortfall(haul).units

    before = books.shortfall(haul)
    chain = find_chain(books, routes, haul, stride.least_of(before)) else return
    stride.note(chain)
    follow(edit books, haul, chain)

    // A chain always covers a gram. That's only tested, so the proof that this ends rests here.
    if books.shortfall(haul) >= before { break }
  }
}

// A chain that covers `least` more, trying the nearest quota first.
fn find_chain(books: Ledger, routes: Routes, haul: Haul, least: Kg) -> Chain? {
  proved require routes.are_lawful(books.conversions)
  claim if result is some(chain) { chain.is_lawful(haul, books.conversions) }

  // A boat's covers aren't rearranged for the few grams that a smaller saving could find. When a
  // chain has to cover more than a gram, those could be kilograms.
  var leads = List<Lead>(), tried = Tried { saving: if least == gram { 1000 } else { 2 } }
  for route in routes.to.get(haul.stock) else [] {
    invariant every each in leads { each.chain.is_lawful(haul, books.conversions) }

    if tried.add(route, least) {
      leads.push(Lead { chain: Chain { route }, last: Draw.new(haul, route), kg: least })
    }
  }

  // The leads are a queue.
  for at in 0..routes.most_leads() {
    invariant every each in leads { each.chain.is_lawful(haul, books.conversions) }

    Lead { chain, last, kg } = copy (try leads.get(at))
    if books.spare_in(last.account()).covers(last.route.rate) >= kg { return chain }

    for spent in routes.from.get(last.route.from) else [] {
      for accidental in targeted_first {
        draw = Draw { boat: haul.boat, route: spent, accidental }
        grams = grams_to_move(books, draw, last.route, kg)
        if grams > books.covered_by(draw).units { continue }

        moved = Kg.units(Int(grams))
        for route in routes.to.get(spent.to) else [] {
          invariant every each in leads { each.chain.is_lawful(haul, books.conversions) }

          if not chain.draws_on(route.from) and tried.add(route, moved) {
            leads.push(Lead {
              chain: Chain { ..chain, swaps: chain.swaps + [Swap { draw, route }] },
              last: Draw { ..draw, route },
              kg: moved,
            })
          }
        }
      }
    }
  }

  none
}

// How much catch has to leave a draw, for its quota to cover `kg` more by `route`.
fn grams_to_move(books: Ledger, draw: Draw, route: Conversion, kg: Kg) -> i128 {
  lack = i128(kg.units) * i128(route.rate.units) - i128(books.spare_in(draw.account()).units)
  rate = i128(draw.route.rate.units)
  (max(lack, 0) + rate - 1) / rate
}

// Covers as much as the chain can, and swaps no more than that takes.
fn follow(edit books: Ledger, haul: Haul, chain: Chain) {
  proved require chain.is_lawful(haul, books.conversions)
  claim books.uncovers_nothing_since(old books)

  var wanted = List<Kg>(), route = chain.route, kg = books.shortfall(haul)
  for swap in chain.swaps {
    grams = grams_to_move(books, swap.draw, route, kg)
    kg = Kg.units(Int(min(grams, i128(books.covered_by(swap.draw).units))))
    route = swap.route
    wanted.push(kg)
  }

  for at, swap in reverse chain.swaps { books.swap(swap.draw, swap.route, wanted[at]) }
  books.cover_own(haul, chain.route)
}
