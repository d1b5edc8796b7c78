// The live weight of a book's landings and corrections, and the catch that they leave to cover.
part of book

pub spec fn Book.can_weigh(self, landing: Landing) -> Bool {
  landing.form == :whole or @factors.has(landing.stock.species)
}

// A landing's live weight, rounded up to the gram.
pub spec fn Book.live_grams(self, landing: Landing) -> Int {
  if landing.form == :gutted and @factors.get(landing.stock.species) is some(factor) {
    (landing.kg.units * factor.units + 9_999) / 10_000
  } else {
    landing.kg.units
  }
}

// The live weight that these landings or corrections give for one haul.
pub spec fn Book.grams_weighed(self, rows: [Landing], haul: Haul) -> Int {
  rows.sum(row => {
    is_same =
      row.boat == haul.boat and row.stock == haul.stock and row.accidental == haul.accidental
    if is_same { @live_grams(row) } else { 0 }
  })
}

pub spec fn Book.grams_landed(self, haul: Haul) -> Int { @grams_weighed(@landings, haul) }

pub spec fn Book.grams_corrected(self, haul: Haul) -> Int { @grams_weighed(@corrections, haul) }

// The catch that isn't yet covered, less all of its corrections, even those that reach the record.
pub spec fn Book.net_grams(self, haul: Haul) -> Int {
  @grams_landed(haul) + grams_in(@uncovered, haul) - @grams_corrected(haul)
}

// Corrections come off the record once they've cleared what earlier mornings left uncovered.
pub spec fn Book.grams_undone(self, haul: Haul) -> Int {
  min(max(@grams_corrected(haul) - grams_in(@uncovered, haul), 0), grams_recorded(@record, haul))
}

// What the morning has to cover, once its corrections are made.
pub spec fn Book.grams_to_cover(self, haul: Haul) -> Int { @net_grams(haul) + @grams_undone(haul) }

// Every row can be weighed, and no correction is of more than was caught.
pub spec fn Book.has_clear_weights(self) -> Bool {
  (every landing in @landings { @can_weigh(landing) })
    and (every row in @corrections { @can_weigh(row) })
    and every haul: Haul { @net_grams(haul) + grams_recorded(@record, haul) >= 0 }
}

pub spec fn Book.total_grams(self) -> Int {
  @landings.sum(landing => @live_grams(landing)) + @uncovered.sum(each => each.kg.units)
}

// A missing factor is refused, since any guess would miscount the catch.
internal fn Book.weigh(self, landing: Landing) -> Catch {
  claim if succeeds {
    result.boat == landing.boat
      and result.stock == landing.stock
      and result.accidental == landing.accidental
      and result.kg >= landing.kg
  }

  claim (fails Problem) == not @can_weigh(landing)
  claim if @can_weigh(landing) and @live_grams(landing) <= safe_catch.units { succeeds }
  claim if succeeds { result.kg.units == @live_grams(landing) }
  claim if landing.form == :whole { succeeds and result.kg == landing.kg }
  claim if succeeds and landing.form == :gutted {
    @factors.get(landing.stock.species) is some(factor)
      and result.kg == units.live_weight(landing.kg, factor)
  }

  species = landing.stock.species
  kg = match landing.form {
    :whole => landing.kg
    :gutted => {
      factor = @factors.get(species) else fail Problem.no_factor(species)
      units.live_weight(landing.kg, factor)
    }
  }

  Catch { boat: landing.boat, stock: landing.stock, kg, accidental: landing.accidental }
}

// Landings or corrections, in live weight.
internal fn Book.weigh_all(self, rows: [Landing]) -> List<Catch> {
  spec total = rows.sum(row => @live_grams(row))

  claim if every row in rows { @can_weigh(row) } { never fails Problem } else { fails }
  claim if (every row in rows { @can_weigh(row) }) and total <= safe_catch.units { succeeds }
  claim if succeeds { result.sum(each => each.kg.units) == total }
  claim if succeeds {
    every haul: Haul { grams_in(result, haul) == @grams_weighed(rows, haul) }
  }

  claim if succeeds { result.size == rows.size }
  claim if succeeds {
    every i in 0..rows.size { result[i] == @weigh(rows[i]) }
  }

  rows.map(row => @weigh(row))
}
