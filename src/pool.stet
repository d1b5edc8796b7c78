// Decides who lends to whom, once every boat's own quota has done what it can.
import ./book { Conversion }
import ./ledger { Ledger, allows }
import ./shares { Handicap, Want, share_out }
import ./stocks { Haul, Lot }
import ./units { Kg }

// Accidental catch has the whole pool to itself first, conversions included.
pub fn lend_out(edit books: Ledger, times_borrowed: Map<Text, Handicap>) {
  serve(edit books, accidental: true, times_borrowed)
  serve(edit books, accidental: false, times_borrowed)
}

fn serve(edit books: Ledger, accidental: Bool, times_borrowed: Map<Text, Handicap>) {
  for route in books.routes() {
    var hauls = books.hauls_of(route.to).filter(haul => haul.accidental == accidental)
    lots = books.unlent.keys().filter(lot => lot.stock == route.from)

    // Each price is shared out by itself, so that no borrower gets all of the cheap quota.
    for same_price in lots.chunks_by(lot => lot.price) {
      hauls.retain(haul => books.shortfall(haul) > 0)
      if hauls.is_empty() { break }
      lend_round(edit books, same_price, hauls, route, times_borrowed)
    }
  }
}

// Lends until the lots are empty or the hauls are covered. Whichever side has more is rationed.
fn lend_round(
  edit books: Ledger,
  lots: [Lot],
  hauls: [Haul],
  route: Conversion,
  times_borrowed: Map<Text, Handicap>,
) {
  proved require allows(books.conversions, route)
  proved require every lot in lots { lot.stock == route.from }
  proved require every haul in hauls { haul.stock == route.to }

  supply = lots.map(lot => Want { kg: books.lendable(lot, route.rate) })
  demand = hauls.map(haul => {
    Want { kg: books.shortfall(haul), handicap: times_borrowed.get(haul.boat) else 0 }
  })

  total: Kg = min(shares.total_wanted(supply), shares.total_wanted(demand))
  var to_lend = share_out(total, supply), to_borrow = share_out(total, demand)
  var lender = 0, borrower = 0
  while lender < lots.size and borrower < hauls.size {
    kg: Kg = min(to_lend[lender], to_borrow[borrower])
    if kg > 0 { books.lend(lots[lender], hauls[borrower], route.rate, kg) }
    to_lend[lender] -= kg
    to_borrow[borrower] -= kg
    if to_lend[lender] == 0 { lender += 1 } else { borrower += 1 }
  }
}
