// Moving catch back to an earlier route frees the later one's quota, which may take over other
// catch in turn. If that comes round to the first stock, the same swaps can be made again, and a
// little quota could take millions of turns to move it all. So such a ring is turned in one go.
//
// A boat and the pool each have a `turn_ring`, for the reason in swaps.stet. It makes the ring's
// first swap for the most catch that can `go_round`: that is, for which the other swaps then free
// enough quota.
import ./swaps { Swap }

// The ring that the last of these swaps has closed, or else nothing. Each swap in it frees quota
// for the next, and the last for the first.
pub fn last_ring(made: [Swap]) -> List<Swap> {
  claim every swap in result { made.has(swap) }

  last = made.last() else return []
  var ring = List<Swap>(), needed = copy last.off.from
  for swap in reverse made {
    if swap.off.from != needed { continue }

    ring.insert(0, swap)
    needed = swap.onto.from
    if needed == last.off.from { return ring }
  }

  []
}
