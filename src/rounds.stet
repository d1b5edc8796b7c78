// The pool lends in rounds. This says what order they come in, and what each haul got in them.
import ./book { Conversion, allows, borrowings, rank }
import ./covers { Loan }
import ./shares { Handicap }
import ./stocks { Haul, Lot, Name, Stock }
import ./units { Kg, Price, Quota }

// The lending of one stock's quota, at one price, for one stock's accidental or targeted catch.
pub data Round { route: Conversion, accidental: Bool, price: Price }

pub spec fn round_of(loan: Loan) -> Round {
  Round {
    route: Conversion { from: loan.cover.from, to: loan.cover.stock, rate: loan.cover.rate },
    accidental: loan.cover.accidental,
    price: loan.price,
  }
}

pub spec fn Round.draws_on(self, lot: Lot) -> Bool {
  lot.stock == @route.from and lot.price == @price
}

pub spec fn Round.serves(self, haul: Haul) -> Bool {
  haul.stock == @route.to and haul.accidental == @accidental
}

// Both are for the same catch, and this one has the earlier route, or the same at a lower price.
pub spec fn Round.is_before(self, later: Round, conversions: [Conversion]) -> Bool {
  allows(conversions, @route)
    and @route.to == later.route.to
    and @accidental == later.accidental
    and (rank(conversions, @route) < rank(conversions, later.route)
      or (@route == later.route and @price < later.price))
}

// The lot is cheaper than the loan, or has an earlier route to its catch, and `quota` of it would
// cover a gram.
pub spec fn is_better_offer(lot: Lot, quota: Int, loan: Loan, conversions: [Conversion]) -> Bool {
  any round: Round {
    round.is_before(round_of(loan), conversions)
      and round.draws_on(lot)
      and quota >= round.route.rate.units
  }
}

// Swaps are in whole grams, so they can leave a little of an offer unused. A sliver is too little
// to cover 100 g at the steepest rate of its stock.
pub spec fn is_sliver(stock: Stock, quota: Int, conversions: [Conversion]) -> Bool {
  quota < 100 * 1000
    or any rule in conversions { rule.from == stock and quota < 100 * rule.rate.units }
}

const sliver_weight: Kg = 0.1

pub fn exceeds_sliver(stock: Stock, quota: Quota, conversions: [Conversion]) -> Bool {
  claim result == not is_sliver(stock, quota.units, conversions)

  quota.covers(1) >= sliver_weight
    and conversions.all(rule => rule.from != stock or quota.covers(rule.rate) >= sliver_weight)
}

pub spec fn Round.grams_for(self, loans: [Loan], haul: Haul) -> Int {
  loans.sum(loan => if round_of(loan) == self and loan.cover.haul() == haul {
    loan.cover.kg.units
  } else {
    0
  })
}

// The haul still needed quota after this round: it's partly uncovered, or it borrowed in a later
// one.
pub spec fn Round.left_short(
  self,
  haul: Haul,
  uncovered_grams: Int,
  loans: [Loan],
  conversions: [Conversion],
) -> Bool {
  @serves(haul)
    and (uncovered_grams > 0 or any loan in loans {
      loan.cover.haul() == haul and @is_before(round_of(loan), conversions)
    })
}

// The two hauls compete in the same rounds, and the first one's boat has borrowed less often.
pub spec fn is_favored(times_borrowed: Map<Name, Handicap>, haul: Haul, other: Haul) -> Bool {
  haul.stock == other.stock
    and haul.accidental == other.accidental
    and borrowings(times_borrowed, haul.boat) < borrowings(times_borrowed, other.boat)
}
