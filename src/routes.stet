// The ways to cover catch, arranged for a search along chains of swaps.
import ./book { Conversion }
import ./ledger { Ledger, allows }
import ./stocks { Stock }
import ./units { Kg }

// The ledger's routes, in their order, and by the stock at each end.
pub data Routes {
  all: List<Conversion>,
  from: Map<Stock, List<Conversion>>,
  to: Map<Stock, List<Conversion>>,
}

pub fn Routes.new(books: Ledger) -> Routes {
  claim result.are_lawful(books.conversions) and result.are_all_for(books)

  all = books.routes()
  Routes { from: all.group_by(route => route.from), to: all.group_by(route => route.to), all }
}

pub spec fn Routes.are_lawful(self, conversions: [Conversion]) -> Bool {
  (every route in @all { allows(conversions, route) }) and every stock: Stock {
    if @to.get(stock) is some(routes) {
      every route in routes { allows(conversions, route) and route.to == stock }
    }
  }
}

// No way to cover any of the ledger's catch is missing.
pub spec fn Routes.are_all_for(self, books: Ledger) -> Bool {
  (every route in books.conversions { @all.has(route) }) and every haul, _ in books.caught {
    @all.has(Conversion { from: haul.stock, to: haul.stock, rate: 1 })
  }
}

// The least quota of each stock that a search's leads have needed. A stock is only tried again by a
// lead that needs `saving` times less. If it never were, a chain that's too steep to move a gram
// would hide one that can move tonnes.
pub data Tried { saving: Saving, least: Map<Stock, i128> = Map() }

pub type Saving = Int where it >= 2

// Whether a lead that needs to cover `kg` by this route is worth trying.
pub fn Tried.is_open(self, route: Conversion, kg: Kg) -> Bool {
  least = @least.get(route.from) else return true
  quota_for(route, kg) <= least / i128(@saving)
}

// The same, but it also notes the lead if so.
pub fn Tried.add(edit self, route: Conversion, kg: Kg) -> Bool {
  if not @is_open(route, kg) { return false }

  @least[route.from] = quota_for(route, kg)
  true
}

fn quota_for(route: Conversion, kg: Kg) -> i128 { i128(kg.units) * i128(route.rate.units) }

// Each of a stock's leads needs at most half as much as the last, which an i128 only allows so
// often.
pub fn Routes.most_leads(self) -> Int { 128 * @from.size }

pub const gram: Kg = 0.001

// How much the next chain for one shortage has to cover. Swaps are in whole grams, so they leave
// slivers of quota. At generous rates, a chain that uses one sliver leaves the next, and would go
// on a few grams at a time. So each time that a chain is followed again, later ones have to cover
// twice as much. Slivers soon can't, and spare quota still can.
pub type Stride<C: Key + Copy> { least: SomeKg, followed: Set<C> }

pub type SomeKg = Kg where it > 0

pub fn Stride.new(least: SomeKg) -> Stride<C> { Stride { least, followed: Set() } }

pub fn Stride.least_of(self, shortage: Kg) -> Kg { min(@least, shortage) }

pub fn Stride.note(edit self, chain: C) {
  from chain

  if not @followed.add(chain) { @least = Kg.units(@least.units.saturating_mul(2)) }
}
