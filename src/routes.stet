// The ways to cover catch, arranged for a search along chains of swaps.
import ./book { Conversion, allows }
import ./ledger { Ledger }
import ./stocks { Haul, Name, Stock, targeted_first }

// The ledger's routes, in their order, and by the stock at each end.
pub data Routes {
  all: List<Conversion>,
  from: Map<Stock, List<Conversion>>,
  to: Map<Stock, List<Conversion>>,
  stocks: List<Stock>,  // those that any boat has caught, in order
}

pub fn Routes.new(books: Ledger) -> Routes {
  claim result.are_lawful(books.conversions) and result.are_all_for(books)

  all = books.routes()
  Routes {
    from: all.group_by(route => route.from),
    to: all.group_by(route => route.to),
    all,
    stocks: books.stocks(),
  }
}

// Each haul that the boat could have, in the order to cover them. The ledger has all the boats'
// catch, so looking these up is quicker than going through it.
pub fn Routes.hauls_of(self, boat: Name) -> List<Haul> {
  claim every haul: Haul {
    result.has(haul) == (haul.boat == boat and @stocks.has(haul.stock))
  }

  var hauls = List<Haul>()
  for stock in @stocks {
    for accidental in targeted_first { hauls.push(Haul { boat, stock, accidental }) }
  }

  hauls
}

pub spec fn Routes.are_lawful(self, conversions: [Conversion]) -> Bool {
  (every route in @all { allows(conversions, route) }) and every stock: Stock {
    if @to.get(stock) is some(routes) {
      every route in routes { allows(conversions, route) and route.to == stock }
    }
  }
}

pub spec fn Routes.has_route_to(self, stock: Stock, route: Conversion) -> Bool {
  @to.get(stock) is some(routes) and routes.has(route)
}

// No way to cover any of the ledger's catch is missing.
pub spec fn Routes.are_all_for(self, books: Ledger) -> Bool {
  (every route in books.conversions { @all.has(route) }) and every haul, _ in books.caught {
    @stocks.has(haul.stock) and @all.has(Conversion { from: haul.stock, to: haul.stock, rate: 1 })
  }
}
