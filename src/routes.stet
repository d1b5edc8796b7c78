// The ways to cover catch, arranged for a search along chains of swaps.
import ./book { Conversion, allows }
import ./ledger { Ledger }
import ./stocks { Haul, Name, Stock }

// The ledger's routes, in their order, and by the stock at each end. It also has each boat's hauls,
// so that a handover needn't go through the other boats' catch.
pub data Routes {
  all: List<Conversion>,
  from: Map<Stock, List<Conversion>>,
  to: Map<Stock, List<Conversion>>,
  hauls: Map<Name, List<Haul>>,
}

pub fn Routes.new(books: Ledger) -> Routes {
  claim result.are_lawful(books.conversions) and result.are_all_for(books)

  all = books.routes()
  Routes {
    from: all.group_by(route => route.from),
    to: all.group_by(route => route.to),
    all,
    hauls: books.caught.keys().group_by(haul => haul.boat),
  }
}

// In order of stock, with targeted catch first.
pub fn Routes.hauls_of(self, boat: Name) -> [Haul] {
  from self

  @hauls.get(boat) else []
}

pub spec fn Routes.are_lawful(self, conversions: [Conversion]) -> Bool {
  (every route in @all { allows(conversions, route) }) and every stock: Stock {
    if @to.get(stock) is some(routes) {
      every route in routes { allows(conversions, route) and route.to == stock }
    }
  }
}

pub spec fn Routes.has_route_to(self, stock: Stock, route: Conversion) -> Bool {
  @to.get(stock) is some(routes) and routes.has(route)
}

// No way to cover any of the ledger's catch is missing, and each haul is under its own boat.
pub spec fn Routes.are_all_for(self, books: Ledger) -> Bool {
  (every route in books.conversions { @all.has(route) })
    and (every boat: Name {
      every haul in @hauls_of(boat) { haul.boat == boat }
    })
    and every haul, _ in books.caught {
      @hauls_of(haul.boat).has(haul)
        and @all.has(Conversion { from: haul.stock, to: haul.stock, rate: 1 })
    }
}
