// The step from one morning to the next, for `season_adds_up` and `record_adds_up`.
part of season

proof fn morning_adds_up(last: Book, morning: Morning) {
  require morning.follows(last)

  spec settled = morning.settled

  claim every haul: Haul {
    grams_in(last.uncovered, haul)
        + morning.book.grams_landed(haul)
        - morning.book.grams_corrected(haul)
        + grams_recorded(settled.undone, haul)
      == grams_covered(settled.own, haul)
        + grams_borrowed(settled.loans, haul)
        + grams_in(morning.next.uncovered, haul)
  }

  claim every account: Account {
    quota_in(last.holdings, account)
        + quota_in(morning.new_holdings, account)
        + quota_recorded(settled.undone, account)
        + net_handed(settled.handed_over, account)
      == quota_used(settled.own, account)
        + quota_lent(settled.loans, account)
        + quota_in(morning.next.holdings, account)
  }

  claim every lot: Lot {
    offer_in(last.offers, lot)
        + offer_in(morning.new_offers, lot)
        + offered_again(morning.book, settled.undone, lot)
      == lent_from(settled.loans, lot) + offer_in(morning.next.offers, lot)
  }

  claim every boat: Name {
    borrowings(morning.next.times_borrowed, boat)
      == borrowings(last.times_borrowed, boat) + times_in(settled.loans, boat)
  }

  prove every account: Account {
    quota_in(morning.book.holdings, account)
      == quota_in(last.holdings + morning.new_holdings, account)
  }
}

proof fn morning_is_recorded(last: Book, morning: Morning) {
  require morning.follows(last)

  spec settled = morning.settled

  claim every haul: Haul {
    grams_recorded(morning.next.record, haul) + grams_recorded(settled.undone, haul)
      == grams_recorded(last.record, haul)
        + grams_covered(settled.own, haul)
        + grams_borrowed(settled.loans, haul)
  }

  claim every account: Account {
    quota_recorded(morning.next.record, account) + quota_recorded(settled.undone, account)
      == quota_recorded(last.record, account)
        + quota_used(settled.own, account)
        + quota_lent(settled.loans, account)
  }

  claim every terms: Terms {
    cents_under(morning.next.record, terms) + cents_under(settled.undone, terms)
      == cents_under(last.record, terms) + cents_under(new_rows(settled), terms)
  }

  prove every terms: Terms {
    grams_under(morning.book.record, terms) == grams_under(last.record, terms)
      and cents_under(morning.book.record, terms) == cents_under(last.record, terms)
  }

  prove every terms: Terms {
    grams_under(morning.next.record, terms) + grams_under(settled.undone, terms)
      == grams_under(last.record, terms) + grams_under(new_rows(settled), terms)
  }

  record.totals_follow_terms(morning.next.record + settled.undone, last.record + new_rows(settled))
  new_rows_match(settled, morning.book.conversions)
}

spec fn has_lawful_covers(settled: Settlement, conversions: [Conversion]) -> Bool {
  has_single_rates(conversions)
    and (every cover in settled.own { is_lawful(cover, conversions) })
    and every loan in settled.loans { is_lawful(loan.cover, conversions) }
}

// The morning's rows have its settlement's weights, quota and fees.
proof fn new_rows_match(settled: Settlement, conversions: [Conversion]) {
  require has_lawful_covers(settled, conversions)

  spec rows = new_rows(settled)

  claim every haul: Haul {
    grams_recorded(rows, haul)
      == grams_covered(settled.own, haul) + grams_borrowed(settled.loans, haul)
  }

  claim every account: Account {
    quota_recorded(rows, account)
      == quota_used(settled.own, account) + quota_lent(settled.loans, account)
  }

  claim every boat: Name {
    cents_earned(rows, boat)
      == settled.loans.sum(loan => if loan.lender == boat { loan.fee.units } else { 0 })
  }

  claim every boat: Name {
    cents_charged(rows, boat)
      == settled.loans.sum(loan => if loan.cover.boat == boat { loan.fee.units } else { 0 })
  }

  claim every row in rows { row.is_sound() }

  prove every account: Account {
    quota_recorded(settled.own.map(cover => cover.entry()), account)
      == quota_used(settled.own, account)
  }

  prove every account: Account {
    quota_recorded(settled.loans.map(loan => loan.entry()), account)
      == quota_lent(settled.loans, account)
  }
}

proof fn rows_fit(rows: [Entry]) {
  require every haul: Haul { grams_recorded(rows, haul) <= Int.max_value() }
  require every boat: Name { cents_charged(rows, boat) <= Int.max_value() }
  claim can_add_up(rows)
}
