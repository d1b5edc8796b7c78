// The step from one morning to the next, for `season_adds_up`.
part of season

proof fn morning_adds_up(last: Book, morning: Morning) {
  require morning.follows(last)

  spec settled = morning.settled

  claim every haul: Haul {
    grams_in(last.uncovered, haul) + morning.book.grams_landed(haul)
      == grams_covered(settled.own, haul)
        + grams_borrowed(settled.loans, haul)
        + grams_in(morning.next.uncovered, haul)
  }

  claim every account: Account {
    quota_in(last.holdings, account) + quota_in(morning.new_holdings, account)
      == quota_used(settled.own, account)
        + quota_lent(settled.loans, account)
        + quota_in(morning.next.holdings, account)
  }

  claim every lot: Lot {
    offer_in(last.offers, lot) + offer_in(morning.new_offers, lot)
      == lent_from(settled.loans, lot) + offer_in(morning.next.offers, lot)
  }

  claim every boat: Name {
    borrowings(morning.next.times_borrowed, boat)
      == borrowings(last.times_borrowed, boat) + times_in(settled.loans, boat)
  }

  prove every account: Account {
    quota_in(morning.book.holdings, account)
      == quota_in(last.holdings + morning.new_holdings, account)
  }
}
