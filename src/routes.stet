// The ways to cover catch, arranged for a search along chains of swaps.
import ./book { Conversion }
import ./ledger { Ledger, allows }
import ./stocks { Stock }

// The ledger's routes, in their order, by the stock at each end.
pub data Routes { from: Map<Stock, List<Conversion>>, to: Map<Stock, List<Conversion>> }

pub fn Routes.new(books: Ledger) -> Routes {
  claim result.are_lawful(books.conversions)

  all = books.routes()
  Routes { from: all.group_by(route => route.from), to: all.group_by(route => route.to) }
}

pub spec fn Routes.are_lawful(self, conversions: [Conversion]) -> Bool {
  every stock: Stock {
    if @to.get(stock) is some(routes) {
      every route in routes { allows(conversions, route) and route.to == stock }
    }
  }
}
