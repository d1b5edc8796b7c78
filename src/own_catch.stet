// Covers each boat's catch from its own quota, before the pool lends any of that.
// A short boat swaps, as swaps.stet describes.
import ./book { Conversion, allows }
import ./ledger { Draw, Ledger }
import ./own_order
import ./routes { Routes }
import ./stocks { Account, Haul, Name, Stock, targeted_first }
import ./swaps { Chain, Saving, Stride, Swapper, find_chain, gram }
import ./units { Kg, Quota }

pub fn cover(edit books: Ledger) {
  claim books.uncovers_nothing_since(old books)
  claim every route: Conversion {
    every haul: Haul {
      if allows(books.conversions, route) and haul.stock == route.to {
        books.is_exhausted(haul, route)
      }
    }
  }

  cover_hauls(edit books, Routes.new(books), books.caught.keys())
}

// The same for one boat, without going through the others' catch.
pub fn cover_boat(edit books: Ledger, routes: Routes, boat: Name) {
  proved require routes.are_lawful(books.conversions), routes.are_all_for(books)
  claim books.uncovers_nothing_since(old books)
  claim books.has_spent(boat)

  cover_hauls(edit books, routes, routes.hauls_of(boat))
}

// The hauls are all of some boats' catch, in order of boat and stock, with targeted catch first.
fn cover_hauls(edit books: Ledger, routes: Routes, hauls: [Haul]) {
  proved require routes.are_lawful(books.conversions)
  claim books.uncovers_nothing_since(old books)
  claim are_exhausted(books, hauls, routes.all)

  short = hauls.filter(haul => books.shortfall(haul) > 0)
  spend(edit books, routes, short)
  for haul in short { swap_for_haul(edit books, routes, haul, Stride()) }
  for of_boat in hauls.chunks_by(haul => haul.boat[..]) {
    drop_needless_conversions(edit books, routes, of_boat[0].boat)
  }

  // Swaps are in whole grams, so one can free a little more quota than its chain uses.
  spend(edit books, routes, short)
}

spec fn are_exhausted(books: Ledger, hauls: [Haul], routes: [Conversion]) -> Bool {
  every route in routes {
    every haul in hauls {
      if haul.stock == route.to { books.is_exhausted(haul, route) }
    }
  }
}

// Each route in turn covers what it can of the hauls, from their boats' spare quota.
fn spend(edit books: Ledger, routes: Routes, hauls: [Haul]) {
  proved require routes.are_lawful(books.conversions)
  claim books.uncovers_nothing_since(old books)
  claim are_exhausted(books, hauls, routes.all)

  by_stock = hauls.group_by(haul => haul.stock)
  for done, route in routes.all {
    of_stock = by_stock.get(route.to) else []
    for at, haul in of_stock {
      invariant are_exhausted(books, hauls, routes.all[..done])
      invariant every other in of_stock[..at] { books.is_exhausted(other, route) }

      books.cover_own(haul, route)
    }
  }
}

// A steep chain can free kilograms that are too few for another gram of the shortage. If that
// stock's catch is on converted quota, it's moved back, and what that frees is swapped for in turn.
// That can leave the same again, so each round's chains have to cover twice as much.
fn drop_needless_conversions(edit books: Ledger, routes: Routes, boat: Name) {
  proved require routes.are_lawful(books.conversions)
  claim books.uncovers_nothing_since(old books)

  var stride = Stride()
  while stride.can_double() and converts_needlessly(books, boat) {
    own_order.restore(edit books, routes, boat)
    for haul in routes.hauls_of(boat) { swap_for_haul(edit books, routes, haul, stride) }
    stride.double()
  }
}

// A boat's covers aren't rearranged for less than this, which swaps at ordinary rates often leave.
const few_grams: Quota = 0.01

// Some of the boat's catch is on converted quota, while that stock's own quota is spare.
fn converts_needlessly(books: Ledger, boat: Name) -> Bool {
  books.conversions.any(route => {
    books.spare_in(Account { boat, stock: route.to }) >= few_grams
      and targeted_first.any(accidental => books.covered_by(Draw { boat, route, accidental }) > 0)
  })
}

// Whether the boat's catch, once it's covered, would leave none of this quota. That's tried on a
// copy.
pub fn would_leave_none(books: Ledger, routes: Routes, account: Account) -> Bool {
  proved require routes.are_lawful(books.conversions)
  claim if every haul in routes.hauls_of(account.boat) { books.shortfall(haul) == 0 } {
    result == (books.spare_in(account) == 0)
  }

  if books.spare_in(account) == 0 { return true }
  if not routes.from.has(account.stock) { return false }

  hauls = routes.hauls_of(account.boat)
  if hauls.all(haul => books.shortfall(haul) == 0) { return false }

  var trial = books.excerpt(account.boat, hauls, routes.all)
  cover_hauls(edit trial, routes, hauls)
  trial.spare_in(account) == 0
}

// Covers what it can of the haul's shortfall by chains of swaps.
fn swap_for_haul(edit books: Ledger, routes: Routes, haul: Haul, take stride: Stride) {
  proved require routes.are_lawful(books.conversions)
  claim books.uncovers_nothing_since(old books)

  while books.shortfall(haul) > 0 {
    decreases books.shortfall(haul).units

    before = books.shortfall(haul)
    boat = Boat { books, name: haul.boat }
    chain = find_chain(boat, routes, haul.stock, stride.least_of(before)) else return
    stride.note(chain)
    follow(edit books, haul, chain)

    // A chain always covers a gram. That's only tested, so the proof that this ends rests here.
    if books.shortfall(haul) >= before { break }
  }
}

// One boat's part of the ledger, as the search for swaps sees it.
data Boat { books: read Ledger, name: read Name }

Boat is Swapper {
  fn can_move(self, off: Conversion, accidental: Bool) -> Bool {
    @books.covered_by(Draw { boat: @name, route: off, accidental }) > 0
  }

  fn has_room(self, route: Conversion, kg: Kg) -> Bool {
    @books.spare_in(Account { boat: @name, stock: route.from }).covers(route.rate) >= kg
  }

  fn kg_to_move(self, off: Conversion, accidental: Bool, route: Conversion, kg: Kg) -> Kg? {
    draw = Draw { boat: @name, route: off, accidental }
    grams = grams_to_move(@books, draw, route, kg)
    if grams <= @books.covered_by(draw).units { Kg.units(Int(grams)) } else { none }
  }

  // swaps.stet says why, under "Second tries".
  fn saving(self, least: Kg) -> Saving {
    if least > gram { 2 } else { 1000 }
  }
}

// How much catch has to leave a draw, for its quota to cover `kg` more by `route`.
fn grams_to_move(books: Ledger, draw: Draw, route: Conversion, kg: Kg) -> i128 {
  lack = i128(kg.units) * i128(route.rate.units) - i128(books.spare_in(draw.account()).units)
  rate = i128(draw.route.rate.units)
  (max(lack, 0) + rate - 1) / rate
}

// Covers as much as the chain can, and swaps no more than that takes.
fn follow(edit books: Ledger, haul: Haul, chain: Chain) {
  proved require chain.is_lawful(haul.stock, books.conversions)
  claim books.uncovers_nothing_since(old books)

  var wanted = List<Kg>(), route = chain.route, kg = books.shortfall(haul)
  for swap in chain.swaps {
    draw = swap.draw_of(haul.boat)
    kg = Kg.units(
      Int(min(grams_to_move(books, draw, route, kg), i128(books.covered_by(draw).units)))
    )
    route = swap.onto
    wanted.push(kg)
  }

  for at, swap in reverse chain.swaps { books.swap(swap.draw_of(haul.boat), swap.onto, wanted[at]) }
  books.cover_own(haul, chain.route)
}
