// The search for swaps, which a boat and the pool share.
//
// Spending quota in the listed order can leave catch uncovered when there's enough for it. Ling may
// have gone to cod, which saithe could have covered, when only ling can cover hake. So whoever is
// short looks for a chain of swaps that ends at spare quota.
//
// own_catch.stet and own_order.stet swap for a boat, and pool_swaps.stet for the pool. They differ
// in these ways:
// - Amounts. A boat has one balance of each stock, so it calculates how much to move, and moves it
//   in the ledger. Each of the pool's lots can be left with too little for a gram, so a stock's
//   total won't do. The pool finds its amounts by trying them on a Shelf, and only drafts them,
//   since borrowers share the loans afterward. So each has its own `follow` and `turn_ring`.
// - Kinds of catch. A boat swaps for one haul, and may move its catch of either kind. The pool
//   swaps for all of a stock's shortage, and only moves the kind that it's serving, since
//   accidental catch keeps its loans.
// - Second tries. The pool tries a stock again if a chain needs half as much of it. While a gram is
//   all that a chain has to cover, that could only find a few grams, which a boat's covers aren't
//   rearranged for. So there a boat's chain has to need a thousandth as much.
// - Moving catch back to an earlier route. A boat does so if 10 g of a stock is spare while that
//   stock's catch is converted, or if it's handed quota after it has handed some over. The pool
//   does so for any earlier stock of which an offer has more than a sliver left.
import ./book { Conversion, allows }
import ./ledger { Draw }
import ./routes { Routes }
import ./stocks { Name, Stock, targeted_first }
import ./units { Kg }

// Moves one kind of catch off one route and onto another, which frees the first one's quota.
pub data Swap { off: Conversion, onto: Conversion, accidental: Bool }

// The boat's own cover that the swap moves catch off.
pub fn Swap.draw_of(self, boat: Name) -> Draw {
  Draw { boat, route: @off, accidental: @accidental }
}

pub spec fn Swap.is_lawful(self, conversions: [Conversion]) -> Bool {
  allows(conversions, @onto) and @onto.to == @off.to
}

// A way to cover more catch by `route`. The first swap frees quota for that, and each later one
// frees quota for the swap before it.
pub data Chain { route: Conversion, swaps: List<Swap> = [] }

pub spec fn Chain.is_lawful(self, stock: Stock, conversions: [Conversion]) -> Bool {
  allows(conversions, @route)
    and @route.to == stock
    and every swap in @swaps { swap.is_lawful(conversions) }
}

pub spec fn Chain.keeps_to(self, routes: Routes, stock: Stock) -> Bool {
  routes.has_route_to(stock, @route)
    and every swap in @swaps { routes.has_route_to(swap.off.to, swap.onto) }
}

fn Chain.draws_on(self, stock: Stock) -> Bool {
  @route.from == stock or @swaps.any(swap => swap.onto.from == stock)
}

// The route whose quota has to be spare.
fn Chain.last_route(self) -> read Conversion {
  if @swaps.last() is some(swap) { swap.onto } else { @route }
}

// What the search asks of a boat or the pool.
pub trait Swapper {
  // Whether the route covers any of this kind of catch that a swap may move.
  can_move(self, off: Conversion, accidental: Bool) -> Bool

  // Whether there's spare quota to cover `kg` more by the route.
  has_room(self, route: Conversion, kg: Kg) -> Bool

  // How much catch has to leave `off` to make that room, or none if all of it wouldn't.
  kg_to_move(self, off: Conversion, accidental: Bool, route: Conversion, kg: Kg) -> Kg?

  // How many times less of a stock a second try has to need, when a chain is to cover `least`.
  saving(self, least: Kg) -> Saving
}

pub type Saving = Int where it >= 2

// A chain that would cover enough, if its last route had room for `kg` more catch.
data Lead { chain: Chain, kg: Kg }

// A chain that covers `least` more of a stock's catch, trying the nearest quota first.
pub fn find_chain(swapper: any Swapper, routes: Routes, stock: Stock, least: Kg) -> Chain? {
  claim if result is some(chain) { chain.keeps_to(routes, stock) }

  var leads = List<Lead>(), tried = Tried { saving: swapper.saving(least) }
  for route in routes.to.get(stock) else [] {
    invariant every each in leads { each.chain.keeps_to(routes, stock) }

    if tried.add(route, least) { leads.push(Lead { chain: Chain { route }, kg: least }) }
  }

  // The leads are a queue.
  for at in 0..most_leads(routes) {
    invariant every each in leads { each.chain.keeps_to(routes, stock) }

    Lead { chain, kg } = copy (try leads.get(at))
    last = chain.last_route()
    if swapper.has_room(last, kg) { return chain }

    for off in routes.from.get(last.from) else [] {
      for accidental in targeted_first {
        if not swapper.can_move(off, accidental) { continue }

        // The pool is slow to find an amount, so that waits until there's a route to move it onto.
        others = routes.to.get(off.to) else []
        if not others.any(onto => not chain.draws_on(onto.from) and tried.is_open(onto, gram)) {
          continue
        }

        moved = swapper.kg_to_move(off, accidental, last, kg) else continue
        for onto in others {
          invariant every each in leads { each.chain.keeps_to(routes, stock) }

          if not chain.draws_on(onto.from) and tried.add(onto, moved) {
            swaps = chain.swaps + [Swap { off, onto, accidental }]
            leads.push(Lead { chain: Chain { route: chain.route, swaps }, kg: moved })
          }
        }
      }
    }
  }

  none
}

// The least quota of each stock that a search's leads have needed. A stock is only tried again by a
// lead that needs `saving` times less. If it never were, a chain that's too steep to move a gram
// would hide one that can move tonnes.
data Tried { saving: Saving, least: Map<Stock, i128> = Map() }

// Whether a lead that needs to cover `kg` by this route is worth trying.
fn Tried.is_open(self, route: Conversion, kg: Kg) -> Bool {
  least = @least.get(route.from) else return true
  quota_for(route, kg) <= least / i128(@saving)
}

// The same, but it also notes the lead if so.
fn Tried.add(edit self, route: Conversion, kg: Kg) -> Bool {
  if not @is_open(route, kg) { return false }

  @least[route.from] = quota_for(route, kg)
  true
}

fn quota_for(route: Conversion, kg: Kg) -> i128 { i128(kg.units) * i128(route.rate.units) }

// Each of a stock's leads needs at most half as much as the last, which an i128 only allows so
// often.
fn most_leads(routes: Routes) -> Int { 128 * routes.from.size }

pub const gram: Kg = 0.001

// How much the next chain for one shortage has to cover. Swaps are in whole grams, so they leave
// slivers of quota. At generous rates, a chain that uses one sliver leaves the next, and would go
// on a few grams at a time. So each time that a chain is followed again, later ones have to cover
// twice as much. Slivers soon can't, and spare quota still can.
pub type Stride { pub readonly least: SomeKg = gram, followed: Set<Chain> = Set() }

pub type SomeKg = Kg where it > 0

pub fn Stride.new() -> Stride { Stride {} }

pub fn Stride.least_of(self, shortage: Kg) -> Kg { min(@least, shortage) }

pub fn Stride.note(edit self, chain: Chain) {
  if not @followed.add(chain) { @double() }
}

// It stops at the largest weight, which asks for all of any shortage.
pub fn Stride.double(edit self) { @least = Kg.units(@least.units.saturating_mul(2)) }

pub fn Stride.can_double(self) -> Bool { @least.units < Int.max_value() }

// The most whole grams, up to `limit`, that can be moved. Any less has to be possible too.
pub fn most_possible(limit: Kg, is_possible: fn(Kg) -> Bool) -> Kg {
  Kg.units(limit.units.partition_point(grams => is_possible(Kg.units(grams + 1))))
}

expect most_possible(5, kg => kg <= 1.234) == 1.234
expect most_possible(5, _ => true) == 5 and most_possible(5, _ => false) == 0
