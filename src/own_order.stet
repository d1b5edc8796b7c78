// Puts a boat's covers back in the usual order, once it has quota that an earlier route could use.
//
// Starting afresh could uncover catch that the boat no longer has the quota for, so the earlier
// routes take catch over from the later ones.
import ./ledger { Draw, Ledger }
import ./rings { last_ring }
import ./routes { Routes }
import ./stocks { Account, Haul, Name, targeted_first }
import ./swaps { Swap, most_possible }
import ./units { Kg }

// Each swap frees quota that an earlier route may want, so the routes are then tried from the top.
pub fn restore(edit books: Ledger, routes: Routes, boat: Name) {
  proved require routes.are_lawful(books.conversions)
  claim books.uncovers_nothing_since(old books)

  var made = List<Swap>()
  for _ in 0..most_tries(books, routes, boat) {
    made.push(cover_until_swap(edit books, routes, boat) else return)
    turn_ring(edit books, routes, boat, last_ring(made))
  }
}

// Every try but the last moves a gram or more to an earlier route.
fn most_tries(books: Ledger, routes: Routes, boat: Name) -> Int {
  var grams = 0
  for haul in routes.hauls_of(boat) {
    grams = grams.saturating_add((books.caught.get(haul) else 0).units)
  }

  grams.saturating_mul(routes.all.size)
}

// Each route in turn covers what it can, until one takes over catch from a later one, last first.
fn cover_until_swap(edit books: Ledger, routes: Routes, boat: Name) -> Swap? {
  proved require routes.are_lawful(books.conversions)
  claim books.uncovers_nothing_since(old books)
  claim if result is some(swap) { swap.is_lawful(books.conversions) }

  for onto in routes.all {
    if books.spare_in(Account { boat, stock: onto.from }).covers(onto.rate) == 0 { continue }

    for accidental in targeted_first {
      haul = Haul { boat, stock: onto.to, accidental }
      books.cover_own(haul, onto)
      for off in reverse (routes.to.get(onto.to) else []) {
        if off == onto { break }

        draw = Draw.new(haul, off)
        before = books.covered_by(draw)
        books.swap(draw, onto, before)
        if books.covered_by(draw) < before { return Swap { off, onto, accidental } }
      }
    }
  }

  none
}

// A ring's swaps move both kinds of catch. Amounts are tried on copies, since a failure leaves
// catch uncovered.
fn turn_ring(edit books: Ledger, routes: Routes, boat: Name, ring: [Swap]) {
  proved require routes.are_lawful(books.conversions)
  proved require every swap in ring { swap.is_lawful(books.conversions) }
  claim books.uncovers_nothing_since(old books)

  [opener, ..] = ring else return
  for accidental in targeted_first {
    first = Swap { ..opener, accidental }
    covered = books.covered_by(first.draw_of(boat))
    if covered == 0 { continue }

    alone = books.excerpt(boat, routes.hauls_of(boat), routes.all)
    most = most_possible(covered, kg => {
      var trial = copy alone
      go_round(edit trial, boat, first, kg, ring[1..])
    })

    if most == 0 { continue }

    var turned = copy books
    if go_round(edit turned, boat, first, most, ring[1..]) { books.adopt_own_covers(turned) }
  }
}

// Makes the first swap for `kg`, and returns whether the others freed enough quota for it.
fn go_round(edit books: Ledger, boat: Name, first: Swap, kg: Kg, others: [Swap]) -> Bool {
  proved require first.is_lawful(books.conversions)
  proved require every swap in others { swap.is_lawful(books.conversions) }
  claim books.differs_only_in_own_covers(old books)
  claim if result { books.uncovers_nothing_since(old books) }

  draw = first.draw_of(boat)
  before = books.shortfall(draw.haul())
  books.release(draw, kg)
  for swap in others {
    for accidental in targeted_first {
      other = Draw { boat, route: swap.off, accidental }
      books.swap(other, swap.onto, books.covered_by(other))
    }
  }

  books.cover_own(draw.haul(), first.onto)
  books.shortfall(draw.haul()) <= before
}
