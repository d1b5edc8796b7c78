// A working copy of one stock's offers, for trying out loans without making them. The pool's swaps
// try thousands, so it has no names to copy.
import ./ledger { Ledger }
import ./shares { Want, share_out }
import ./stocks { Lot, Name }
import ./units { Kg, Price, Quota, Rate }

// A lot. A boat's lots at different prices all draw on `spare[lender]`.
data Slot { price: Price, lender: Size, unlent: Quota }

pub type Shelf { slots: List<Slot>, spare: List<Quota> }
  claim every slot in @slots { slot.lender < @spare.size }
  claim @slots.all_distinct(slot => (slot.price, slot.lender))

pub spec fn Shelf.size(self) -> Int { @slots.size }

// The lots are one stock's, cheapest first.
pub fn Shelf.new(books: Ledger, lots: [Lot]) -> Shelf {
  proved require lots.all_distinct(lot => (lot.price, lot.boat))
  claim result.size() == lots.size

  var slots = List<Slot>(), first_lots = Map<Name, Size>()
  for at, lot in lots {
    invariant every boat, first in first_lots { first < at and lots[first].boat == boat }
    invariant every i in 0..at {
      slots[i].price == lots[i].price
        and slots[i].lender < at
        and lots[slots[i].lender].boat == lots[i].boat
    }

    lender = first_lots.get_or_insert(lot.boat, at)
    slots.push(Slot { price: lot.price, lender, unlent: books.unlent.get(lot) else 0 })
  }

  Shelf { slots, spare: lots.map(lot => books.spare_in(lot.account())) }
}

// Covers up to `most`, and returns what each lot covered, up to the last that was needed. As in the
// pool, the cheapest lots go first.
pub fn Shelf.lend(edit self, rate: Rate, most: Kg) -> List<Kg> {
  claim @size() == (old self).size() and result.size <= @size()
  claim result.sum(part => part.units) <= most.units

  var parts = List<Kg>(), wanted = most
  while wanted > 0 and parts.size < @slots.size {
    invariant parts.sum(part => part.units) + wanted.units == most.units
    decreases @slots.size - parts.size

    parts.append(@lend_at_one_price(parts.size, rate, edit wanted))
  }

  parts
}

// The lot at `first`, and those after it at its price, lend equal amounts.
fn Shelf.lend_at_one_price(edit self, first: Size, rate: Rate, edit wanted: Kg) -> List<Kg> {
  proved require first < @slots.size
  claim @slots.size == old @slots.size and 0 < result.size <= @slots.size - first
  claim result.sum(part => part.units) + wanted.units == old wanted.units

  price = @slots[first].price
  count = @slots[first..].find_where(slot => slot.price != price) else (@slots.size - first)
  supply = @slots[first..first + count].map(slot => Want { kg: @available(slot).covers(rate) })
  total = Kg.units(Int(min(i128(wanted.units), supply.sum(want => i128(want.kg.units)))))
  wanted -= total
  parts = share_out(total, supply)
  for at, part in parts {
    invariant every i in at..parts.size {
      parts[i].units * rate.units <= @available(@slots[first + i]).units
    }

    lender = @slots[first + at].lender
    @slots[first + at].unlent -= part.costs(rate)
    @spare[lender] -= part.costs(rate)
  }

  parts
}

// The most that any one lot has left.
pub fn Shelf.largest_offer(self) -> Quota { @slots.map(slot => @available(slot)).max() else 0 }

fn Shelf.available(self, slot: Slot) -> Quota { min(slot.unlent, @spare[slot.lender]) }
