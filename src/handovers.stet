// Moves quota straight from one boat to another, before the pool lends any.
//
// A handover is lending, so the lender's own catch is covered first. The other boats' catch waits
// until the handovers are done, so that they spend what they get in the usual order.
import ./book { Handover }
import ./ledger { Ledger }
import ./own_catch
import ./routes { Routes }
import ./stocks { Name }

// Returns the same rows, each with the quota that it moved.
pub fn make(edit books: Ledger, rows: [Handover]) -> List<Handover> {
  proved require every row in rows { row.lender != row.boat }

  routes = Routes.new(books)
  var made = List<Handover>(), lenders = Set<Name>()
  for row in rows {
    own_catch.cover_boat(edit books, routes, row.lender)
    lenders.add(row.lender)
    kg = books.hand_over(row)
    if kg > 0 and lenders.has(row.boat) { own_catch.cover_again(edit books, routes, row.boat) }
    made.push(Handover { ..row, kg })
  }

  made
}
