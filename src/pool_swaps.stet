// Works out how much each lot should lend by each route, where the listed order leaves catch
// uncovered that other loans would cover. It only proposes, and pool.stet makes the loans.
// swaps.stet describes the swaps, and how the pool's differ from a boat's.
import ./book { Conversion }
import ./ledger { Ledger }
import ./market { Market, Plan, any_weight }
import ./rings { last_ring }
import ./rounds { exceeds_sliver }
import ./routes { Routes }
import ./stocks { Stock }
import ./swaps { Chain, Saving, Stride, Swap, Swapper, find_chain, most_possible }
import ./units { Kg }

// Returns none if no swap covers more of this kind of catch than the listed order does.
pub fn plan(books: Ledger, accidental: Bool) -> Plan? {
  order = books.routes()
  var draft = Draft {
    routes: Routes.new(books),
    accidental,
    opening: Market.new(books, accidental),
  }

  var listed = copy draft.opening
  for route in order { draft.loads[route] = listed.lend(route, any_weight) }

  unswapped = copy draft.loads
  draft.swap_for_all(listed.needs)
  if draft.loads == unswapped { return none }

  // Moving loans back frees quota, which more swaps may use, or which is itself an earlier stock.
  var swapped = draft.outcome(order), cost = draft.cost(order)
  while draft.move_back(swapped, books.conversions) {
    decreases (cost.0, cost.1)

    draft.swap_for_all(draft.loaded(order).needs)
    swapped = draft.outcome(order)

    // Each pass lowers the cost. That's only tested, so the proof that this ends rests here.
    before = replace(edit cost, draft.cost(order))
    if cost >= before { break }
  }

  swapped.lent
}

// The catch that each route is to cover. The opening offers are always enough for these loads.
data Draft {
  routes: Routes,
  accidental: Bool,
  opening: Market,
  loads: Map<Conversion, Kg> = Map(),
  strides: Map<Stock, Stride> = Map(),  // by shortage
  moved_back: List<Swap> = [],
}

data Load { route: Conversion, kg: Kg }

fn Draft.load(self, route: Conversion) -> Kg { @loads.get(route) else 0 }

fn Draft.raised(self, route: Conversion, kg: Kg) -> Load? {
  Load { route, kg: try @load(route).checked_add(kg) }
}

// The market once each route has lent its load.
fn Draft.loaded(self, order: [Conversion]) -> Market {
  var market = copy @opening
  for route in order { _ = market.lend(route, @load(route)) }
  market
}

// A sliver that one route leaves may be enough for a gram by another.
fn Draft.outcome(self, order: [Conversion]) -> Market {
  var market = @loaded(order)
  for route in order { _ = market.lend(route, any_weight) }
  market
}

// Falls as more catch is covered, or else as it moves to earlier routes. It's only there to end a
// loop, so a total beyond 64 bits needn't be exact.
fn Draft.cost(self, order: [Conversion]) -> (Int, Int) {
  claim result.0 >= 0 and result.1 >= 0

  var covered = 0, lateness = 0
  for at, route in order {
    covered = covered.saturating_add(@load(route).units)
    lateness = lateness.saturating_add(@load(route).units.saturating_mul(at))
  }

  (Int.max_value() - covered, lateness)
}

// A steep chain passes over a stock that has too little to cover a gram of the shortage. If that
// leaves more than a sliver, it takes over catch from later routes. Returns whether any moved.
fn Draft.move_back(edit self, outcome: Market, conversions: [Conversion]) -> Bool {
  var has_moved = false
  for routes in @routes.to.values() {
    for at, onto in routes {
      shelf = outcome.shelves.get(onto.from) else continue
      if not exceeds_sliver(onto.from, shelf.largest_offer(), conversions) { continue }

      for off in reverse routes[at + 1..] {
        swap = Swap { off, onto, accidental: @accidental }
        if @take_over(swap) {
          @moved_back.push(swap)
          @turn_ring(last_ring(@moved_back))
          has_moved = true
        }
      }
    }
  }

  has_moved
}

// Moves as much catch as there's quota for, and returns whether that was any.
fn Draft.take_over(edit self, swap: Swap) -> Bool {
  kg = most_possible(@load(swap.off), more => @has_room(swap.onto, more))
  kg > 0 and @shift(swap, kg)
}

// Moves catch whether or not there's quota for it. Returns false if the amounts rule that out.
fn Draft.shift(edit self, swap: Swap, kg: Kg) -> Bool {
  if kg > @load(swap.off) { return false }
  load = @raised(swap.onto, kg) else return false
  @loads[swap.off] = @load(swap.off) - kg
  @loads[swap.onto] = load.kg
  true
}

fn Draft.turn_ring(edit self, ring: [Swap]) {
  [first, ..] = ring else return
  before = copy @loads
  most = most_possible(@load(first.off), kg => {
    is_freed = @go_round(first, kg, ring[1..])
    @loads = before
    is_freed
  })

  if most > 0 { _ = @go_round(first, most, ring[1..]) }
}

// Makes the first swap for `kg`, and returns whether the others freed enough quota for it.
fn Draft.go_round(edit self, first: Swap, kg: Kg, others: [Swap]) -> Bool {
  if not @shift(first, kg) { return false }
  for swap in others { _ = @take_over(swap) }
  @fits(Load { route: first.onto, kg: @load(first.onto) }, none)
}

fn Draft.swap_for_all(edit self, needs: Map<Stock, Kg>) {
  for need in needs.entry_list().sorted_by(each => each.key) {
    @swap_for_stock(need.key, need.value)
  }
}

// Covers as much of a stock's shortage as swaps can.
fn Draft.swap_for_stock(edit self, stock: Stock, shortage: Kg) {
  var short = shortage
  while short > 0 {
    decreases short.units

    least = @strides.get_or_insert(stock, Stride()).least_of(short)
    chain = find_chain(self, @routes, stock, least) else return
    @strides[stock].note(chain)

    // The chain covers the least. This finds how much more, up to the shortage.
    kg = least + most_possible(short - least, extra => @follow(chain, least + extra) is not none)
    for load in @follow(chain, kg) else return { @loads[load.route] = load.kg }
    short -= kg
  }
}

Draft is Swapper {
  fn can_move(self, off: Conversion, accidental: Bool) -> Bool {
    accidental == @accidental and @load(off) > 0
  }

  fn has_room(self, route: Conversion, kg: Kg) -> Bool {
    @raised(route, kg) is some(load) and @fits(load, none)
  }

  fn kg_to_move(self, off: Conversion, _accidental: Bool, route: Conversion, kg: Kg) -> Kg? {
    @kg_in_the_way(off, try @raised(route, kg))
  }

  fn saving(self, _least: Kg) -> Saving { 2 }
}

// The loads that change if the chain covers `kg` more, and swaps no more than that takes. Returns
// none if it can't cover so much.
fn Draft.follow(self, chain: Chain, kg: Kg) -> List<Load>? {
  var changed = List<Load>(), last = try @raised(chain.route, kg)
  for swap in chain.swaps {
    moved = try @kg_in_the_way(swap.off, last)
    changed.push(last)
    changed.push(Load { route: swap.off, kg: @load(swap.off) - moved })
    last = try @raised(swap.onto, moved)
  }

  if @fits(last, none) { changed + [last] } else { none }
}

// How much catch has to leave a route, to make room for another load on the same quota.
fn Draft.kg_in_the_way(self, off: Conversion, load: Load) -> Kg? {
  if off == load.route or not @fits(load, Load { route: off, kg: 0 }) { return none }

  all = @load(off).units
  Kg.units(all.partition_point(grams => not @fits(load, Load {
    route: off,
    kg: Kg.units(all - grams),
  })))
}

// Whether a stock's offers are enough for all of its routes' loads, with one or two of them
// changed.
fn Draft.fits(self, raised: Load, lowered: Load?) -> Bool {
  var shelf = copy @opening.shelves.get(raised.route.from) else return false
  for route in @routes.from.get(raised.route.from) else [] {
    kg = if route == raised.route {
      raised.kg
    } else if lowered is some(load) and route == load.route {
      load.kg
    } else {
      @load(route)
    }

    if kg > 0 and shelf.lend(route.rate, kg).sum(part => part.units) < kg.units { return false }
  }

  true
}
