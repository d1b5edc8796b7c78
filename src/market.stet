// A dry run of the pool for one kind of catch. It counts catch by stock, whoever landed it.
import ./book { Conversion }
import ./ledger { Ledger }
import ./shelf { Shelf }
import ./stocks { Lot, Stock }
import ./units { Kg }

// The catch that each lot is to cover by each route.
pub type Plan = Map<(Conversion, Lot), Kg>

pub const any_weight: Kg = Kg.units(Int.max_value())

pub type Market {
  pub readonly needs: Map<Stock, Kg>,
  pub readonly shelves: Map<Stock, Shelf>,
  pub readonly lent: Plan = Map(),
  lots: Map<Stock, List<Lot>>,
}
  claim every stock, shelf in @shelves {
    @lots.get(stock) is some(lots) and lots.size == shelf.size()
  }
  claim every key, kg in @lent {
    kg.units + (@needs.get(key.0.to) else 0).units <= any_weight.units
  }

pub fn Market.new(books: Ledger, accidental: Bool) -> Market {
  var needs = Map<Stock, Kg>()
  for haul, kg in books.uncovered {
    if haul.accidental == accidental {
      // A total that doesn't fit is never lent for: if it has offers, the pool refuses the book.
      edit need = needs.get_or_insert(haul.stock, 0)
      need = need.checked_add(kg) else any_weight
    }
  }

  all = books.unlent.keys()
  lots = all.group_by(lot => lot.stock)
  var shelves = Map<Stock, Shelf>()
  for stock, of_stock in lots {
    invariant every each, shelf in shelves {
      lots.get(each) is some(listed) and listed.size == shelf.size()
    }

    prove of_stock == all.filter(lot => lot.stock == stock)
    prove of_stock.all_distinct(lot => lot)
    prove every lot in of_stock { lot.stock == stock }
    shelves[stock] = Shelf.new(books, of_stock)
  }

  Market { needs, shelves, lots }
}

// Covers up to `most` by the route, and returns how much that was.
pub fn Market.lend(edit self, route: Conversion, most: Kg) -> Kg {
  need = @needs.get(route.to) else return 0
  edit shelf = @shelves.get(route.from) else return 0
  parts = shelf.lend(route.rate, min(most, need))
  for at, part in parts {
    invariant @needs.get(route.to) is some(left)
      and left.units + parts[..at].sum(each => each.units) == need.units
    invariant every key, kg in @lent {
      kg.units + (@needs.get(key.0.to) else 0).units <= any_weight.units
    }

    if part > 0 {
      @lent.get_or_insert((route, @lots[route.from][at]), 0) += part
      @needs[route.to] -= part
    }
  }

  need - @needs[route.to]
}
