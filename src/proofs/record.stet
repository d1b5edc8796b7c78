// Rows that have the same weight under all terms have the same totals by catch and by quota.
part of record

pub proof fn totals_follow_terms(rows: [Entry], others: [Entry]) {
  require every terms: Terms { grams_under(rows, terms) == grams_under(others, terms) }
  claim every haul: Haul { grams_recorded(rows, haul) == grams_recorded(others, haul) }
  claim every account: Account {
    quota_recorded(rows, account) == quota_recorded(others, account)
  }

  part_is_within(rows, others)
  part_is_within(others, rows)
}

pub proof fn part_is_within(rows: [Entry], others: [Entry]) {
  require every terms: Terms { grams_under(rows, terms) <= grams_under(others, terms) }
  claim every haul: Haul { grams_recorded(rows, haul) <= grams_recorded(others, haul) } by {
    weighted_totals(rows, others, terms => if terms.haul == haul { 1 } else { 0 })
  }

  claim every account: Account {
    quota_recorded(rows, account) <= quota_recorded(others, account)
  } by {
    weighted_totals(rows, others, terms => {
      if terms.holder == account.boat and terms.from == account.stock {
        terms.rate.units
      } else {
        0
      }
    })
  }

  claim total_quota(rows) <= total_quota(others) by {
    weighted_totals(rows, others, terms => terms.rate.units)
  }

  claim every row in rows {
    if row.kg > 0 {
      any other in others { other.terms() == row.terms() }
    }
  }
}

proof fn weighted_totals(rows: [Entry], others: [Entry], weight: fn(Terms) -> Int) {
  require every terms: Terms { grams_under(rows, terms) <= grams_under(others, terms) }
  require every terms: Terms { weight(terms) >= 0 }
  claim rows.sum(row => row.kg.units * weight(row.terms()))
    <= others.sum(row => row.kg.units * weight(row.terms()))
  decreases rows.size + others.size

  if (rows + others).first() is some(first) {
    terms = first.terms()
    split_off(rows, terms, weight)
    split_off(others, terms, weight)
    weighted_totals(
      rows.filter(row => row.terms() != terms),
      others.filter(row => row.terms() != terms),
      weight,
    )
  }
}

proof fn split_off(rows: [Entry], terms: Terms, weight: fn(Terms) -> Int) {
  spec rest = rows.filter(row => row.terms() != terms)

  claim rows.sum(row => row.kg.units * weight(row.terms()))
    == rest.sum(row => row.kg.units * weight(row.terms()))
      + grams_under(rows, terms) * weight(terms)
  claim every other: Terms {
    grams_under(rest, other) == if other == terms { 0 } else { grams_under(rows, other) }
  }
}
