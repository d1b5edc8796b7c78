// Compares handovers with what the cooperative did before: editing two holdings by hand.
//
// The model only gives `settle` books with no handovers. model.tests checks how those are settled.
import ./book { Book, Handover }
import ./covers { Cover }
import ./drawn { Traders }
import ./fixtures { cod, converts, hake, holds, ling, saithe }
import ./settlement { Settlement, settle }
import ./units { Quota }

// What the lender would have left if the pool lent nothing is what it can give. If it gives any,
// its covers then stand, or else are made afresh after each edit.
fn settle_by_hand(book: Book, covers_stand: Bool) -> Settlement {
  var edited = Book { ..book, handovers: [] }, handed_over = List<Handover>(), own = List<Cover>()
  for row in book.handovers {
    alone = settle(Book { ..edited, offers: [] })
    left = alone.remaining.filter(each => each.boat == row.lender)
    kg: Quota = min(row.kg, left.first_where(each => each.stock == row.stock)?.kg else 0)
    if covers_stand and kg > 0 {
      own += alone.own.filter(each => each.boat == row.lender)
      edited.holdings = edited.holdings.filter(each => each.boat != row.lender) + left
      edited.landings.retain(each => each.boat != row.lender)
      edited.uncovered.retain(each => each.boat != row.lender)
      edited.uncovered += alone.uncovered.filter(each => each.boat == row.lender)
    }

    var owed = kg
    for edit each in edited.holdings {
      if each.boat == row.lender and each.stock == row.stock {
        taken: Quota = min(owed, each.kg)
        each.kg -= taken
        owed -= taken
      }
    }

    edited.holdings.push(holds(row.boat, row.stock, kg))
    handed_over.push(Handover { ..row, kg })
  }

  rest = settle(edited)
  Settlement { ..rest, own: own + rest.own, handed_over }
}

// Own covers are listed as they're made, which is the lenders' first.
fn sorted(settled: Settlement) -> Settlement {
  Settlement { ..settled, own: settled.own.sorted_by(cover => (cover.haul(), cover.from)) }
}

test "handovers match the edits, if no boat is handed quota after it has lent" (harbor: Traders) {
  var book = harbor.book()
  book.handovers.retain(row => row.lender < row.boat)
  book.handovers.sort_by(row => row.lender[..])
  expect sorted(settle(book)) == sorted(settle_by_hand(book, covers_stand: true))
}

// Every rule covers cod, so nothing needs a swap, and these rates leave nothing to round.
test "handovers in any order match the edits, if they take no swaps or rounding" (harbor: Traders) {
  book = Book {
    ..harbor.book(),
    conversions: [converts(ling, cod, 2), converts(saithe, cod, 0.5), converts(hake, cod, 1)],
  }

  expect sorted(settle(book)) == sorted(settle_by_hand(book, covers_stand: false))
}
