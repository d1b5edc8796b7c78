// Why a series of rounds, each fair and in its turn, makes a fair settlement.
part of pool

spec fn grams_since(books: Ledger, before: Ledger, haul: Haul) -> Int {
  grams_at(before.uncovered, haul) - grams_at(books.uncovered, haul)
}

// Since `before`, nothing has happened but loans in this round.
spec fn only_lent_in(books: Ledger, before: Ledger, round: Round) -> Bool {
  books.only_lent_since(before, round.accidental)
    and (every loan in books.loans {
      before.loans.has(loan)
        or (round_of(loan) == round and grams_at(before.uncovered, loan.cover.haul()) > 0)
    })
    and (every haul: Haul {
      grams_borrowed(books.loans, haul)
          == grams_borrowed(before.loans, haul) + grams_since(books, before, haul)
        and (round.serves(haul) or grams_since(books, before, haul) == 0)
    })
    and every other: Round {
      every haul: Haul {
        other.grams_for(books.loans, haul)
          == other.grams_for(before.loans, haul)
            + if other == round { grams_since(books, before, haul) } else { 0 }
      }
    }
}

proof fn stays_in_round(first: Ledger, second: Ledger, third: Ledger, round: Round) {
  require only_lent_in(second, first, round), only_lent_in(third, second, round)
  claim only_lent_in(third, first, round)
}

spec fn is_fair_round(
  books: Ledger,
  before: Ledger,
  round: Round,
  times_borrowed: Map<Name, Handicap>,
) -> Bool {
  every haul: Haul {
    every other: Haul {
      if round.serves(haul) and grams_at(books.uncovered, haul) > 0 {
        is_fair(
          grams_since(books, before, haul),
          borrowings(times_borrowed, haul.boat),
          grams_since(books, before, other),
          borrowings(times_borrowed, other.boat),
        )
      }
    }
  }
}

// Rounds come in order, so a new one leaves the earlier ones' shares as they were.
proof fn stays_fair(
  before: Ledger,
  books: Ledger,
  round: Round,
  times_borrowed: Map<Name, Handicap>,
) {
  require is_fairly_shared(before, times_borrowed), books.conversions == before.conversions
  require every loan in before.loans {
    if round.serves(loan.cover.haul()) { round_of(loan).is_before(round, before.conversions) }
  }

  require only_lent_in(books, before, round), is_fair_round(books, before, round, times_borrowed)
  claim is_fairly_shared(books, times_borrowed)

  prove every haul: Haul { round.grams_for(before.loans, haul) == 0 }
  prove every other: Round {
    every haul: Haul {
      if other.left_short(haul, grams_at(books.uncovered, haul), books.loans, books.conversions) {
        other.left_short(haul, grams_at(before.uncovered, haul), before.loans, before.conversions)
          and (other != round or grams_at(books.uncovered, haul) > 0)
      }
    }
  }
}

proof fn order_is_cheapest_first(books: Ledger, accidental: Bool) {
  require is_in_order(books, accidental)
  claim is_cheapest_first(books, accidental)

  prove every loan in books.loans {
    every lot: Lot {
      if loan.cover.accidental == accidental
          and lot.stock == loan.cover.from
          and lot.price < loan.price {
        Round { ..round_of(loan), price: lot.price }.is_before(round_of(loan), books.conversions)
          and Round { ..round_of(loan), price: lot.price }.draws_on(lot)
      }
    }
  }
}
