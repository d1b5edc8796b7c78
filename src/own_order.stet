// Puts a boat's covers back in the usual order, once it has quota that an earlier route could use.
//
// Starting afresh could uncover catch that the boat no longer has the quota for, so the earlier
// routes take catch over from the later ones.
import ./ledger { Draw, Ledger }
import ./rings { last_ring }
import ./routes { Routes }
import ./stocks { Account, Haul, Name, targeted_first }
import ./swaps { Swap }
import ./units { Kg }

// Each swap frees quota that an earlier route may want, so the routes are then tried from the top.
pub fn restore(edit books: Ledger, routes: Routes, boat: Name) {
  proved require routes.are_lawful(books.conversions)
  claim books.uncovers_nothing_since(old books)

  var made = List<Swap>()
  for _ in 0..most_tries(books, routes, boat) {
    made.push(cover_until_swap(edit books, routes, boat) else return)
    turn(edit books, routes, boat, last_ring(made))
  }
}

// Every try but the last moves a gram or more to an earlier route.
fn most_tries(books: Ledger, routes: Routes, boat: Name) -> Int {
  var grams = 0
  for stock, _ in routes.to {
    for accidental in targeted_first {
      grams =
        grams.saturating_add((books.caught.get(Haul { boat, stock, accidental }) else 0).units)
    }
  }

  grams.saturating_mul(routes.all.size)
}

// Each route in turn covers what it can, until one takes over catch from a later one, last first.
fn cover_until_swap(edit books: Ledger, routes: Routes, boat: Name) -> Swap? {
  proved require routes.are_lawful(books.conversions)
  claim books.uncovers_nothing_since(old books)
  claim if result is some(swap) { swap.is_lawful(books.conversions) }

  for onto in routes.all {
    if books.spare_in(Account { boat, stock: onto.from }).covers(onto.rate) == 0 { continue }

    for accidental in targeted_first {
      haul = Haul { boat, stock: onto.to, accidental }
      books.cover_own(haul, onto)
      for off in reverse (routes.to.get(onto.to) else []) {
        if off == onto { break }

        draw = Draw.new(haul, off)
        before = books.covered_by(draw)
        books.swap(draw, onto, before)
        if books.covered_by(draw) < before { return Swap { off, onto, accidental } }
      }
    }
  }

  none
}

// Makes the ring's first swap for as much catch as the others then free the quota for.
fn turn(edit books: Ledger, routes: Routes, boat: Name, ring: [Swap]) {
  proved require routes.are_lawful(books.conversions)
  proved require every swap in ring { swap.is_lawful(books.conversions) }
  claim books.uncovers_nothing_since(old books)

  [first, ..] = ring else return
  for accidental in targeted_first {
    draw = Draw { boat, route: first.off, accidental }
    if books.covered_by(draw) == 0 { continue }

    alone = books.excerpt(boat, routes.all)
    most = books.covered_by(draw).units.partition_point(grams => {
      gone_round(copy alone, draw, Kg.units(grams + 1), ring) is not none
    })

    if most > 0 and gone_round(copy books, draw, Kg.units(most), ring) is some(turned) {
      books.adopt_own_covers(turned)
    }
  }
}

// Takes `kg` off the draw of the ring's first swap, and covers it again once the others are made.
// Returns none if they don't free enough quota for that.
fn gone_round(take books: Ledger, draw: Draw, kg: Kg, ring: [Swap]) -> Ledger? {
  proved require every swap in ring { swap.is_lawful(books.conversions) }
  proved require ring.size > 0 and ring[0].off == draw.route
  claim if result is some(turned) {
    turned.uncovers_nothing_since(old books) and turned.differs_only_in_own_covers(old books)
  }

  before = books.shortfall(draw.haul())
  books.release(draw, kg)
  for swap in ring[1..] {
    for accidental in targeted_first {
      other = Draw { boat: draw.boat, route: swap.off, accidental }
      books.swap(other, swap.onto, books.covered_by(other))
    }
  }

  books.cover_own(draw.haul(), ring[0].onto)
  if books.shortfall(draw.haul()) <= before { books } else { none }
}
