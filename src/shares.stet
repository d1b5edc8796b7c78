// Divides a weight among those who want it, to the gram.
import ./units { Kg, TooLarge }

// Someone who wants up to `kg`. With a handicap of n, their share is 1/(n + 1) of a full one.
pub data Want { kg: Kg, handicap: Handicap = 0 }

pub type Handicap = Int where it >= 0, "can't be negative"

pub fn total_wanted(wants: [Want]) -> Kg {
  claim succeeds == (wants.sum(want => want.kg.units) <= Int.max_value())
  claim if succeeds { result.units == wants.sum(want => i128(want.kg.units)) }

  Kg.units(Int.of(wants.sum(want => i128(want.kg.units))) else fail TooLarge {})
}

// Whoever is left short with `grams` is within a gram of being as well off as the other, after
// handicaps. That odd gram never puts a larger handicap ahead.
pub spec fn is_fair(grams: Int, handicap: Int, other_grams: Int, other_handicap: Int) -> Bool {
  other_grams * (other_handicap + 1) <= (grams + 1) * (handicap + 1)
    and if handicap < other_handicap { other_grams <= grams }
}

// Everyone's share rises together, each at its own pace, and stops once it meets that want. So
// wanting more never wins a larger part of what's scarce. Odd grams go to the earlier wants.
pub fn share_out(total: Kg, wants: [Want]) -> List<Kg> {
  proved require total.units <= wants.sum(want => i128(want.kg.units))
  claim result.size == wants.size and result.sum(share => share.units) == total.units
  claim every i in 0..wants.size { result[i] <= wants[i].kg }
  claim if total.units == wants.sum(want => i128(want.kg.units)) {
    every i in 0..wants.size { result[i] == wants[i].kg }
  }

  claim every i in 0..wants.size {
    every j in 0..wants.size {
      if result[i] < wants[i].kg {
        is_fair(result[i].units, wants[i].handicap, result[j].units, wants[j].handicap)
      }
    }
  }

  level = find_level(total, wants)
  var shares = List<Kg>(), odd_grams = total.units - grams_taken(wants, level)
  for at, want in wants {
    invariant shares.size == at
    invariant every i in 0..at {
      wants[i].grams_at(level) <= shares[i].units <= wants[i].grams_at(level + 1)
    }

    invariant shares.sum(share => share.units) + odd_grams + grams_taken(wants[at..], level)
      == total.units
    invariant 0
      <= odd_grams
      <= grams_taken(wants[at..], level + 1) - grams_taken(wants[at..], level)

    least = want.grams_at(level)
    extra = min(odd_grams, want.grams_at(level + 1) - least)
    shares.push(Kg.units(Int(least + extra)))
    odd_grams -= extra
  }

  shares
}

// The size of a full share, in grams. It can pass 64 bits, since handicaps divide it.
type Level = i128 where it >= 0

fn Want.grams_at(self, level: Level) -> i128 { min(i128(@kg.units), level / (i128(@handicap) + 1)) }

fn Want.level_when_met(self) -> Level { i128(@kg.units) * (i128(@handicap) + 1) }

fn grams_taken(wants: [Want], level: Level) -> i128 { wants.sum(want => want.grams_at(level)) }

fn find_level(total: Kg, wants: [Want]) -> Level {
  proved require total.units <= wants.sum(want => i128(want.kg.units))
  claim grams_taken(wants, result) <= total.units <= grams_taken(wants, result + 1)

  var low: Level = 0, high: Level = 1
  for at, want in wants {
    invariant high >= 1 and every earlier in wants[..at] { earlier.level_when_met() <= high }

    high = max(high, want.level_when_met())
  }

  while high - low > 1 {
    invariant low < high and grams_taken(wants, low) <= total.units <= grams_taken(wants, high)

    middle = low + (high - low) / 2
    if grams_taken(wants, middle) <= total.units { low = middle } else { high = middle }
  }

  low
}
