// Moves quota straight from one boat to another, before the pool lends any.
//
// A handover is lending, so the lender's own catch is covered first. The other boats' catch waits
// until the handovers are done, so that they spend what they get in the usual order.
import ./book { Conversion, Handover, allows, net_handed }
import ./ledger { Ledger, grams_drawn }
import ./own_catch
import ./own_order
import ./routes { Routes }
import ./stocks { Account, Haul, Name }
import ./totals { grams_at, quota_at, total_held }
import ./units { safe_quota }

// There's one row for each that was asked for, in order, and none moved more than that.
pub spec fn are_within(made: [Handover], asked: [Handover]) -> Bool {
  made.size == asked.size and every at in 0..made.size {
    made[at].lender == asked[at].lender
      and made[at].boat == asked[at].boat
      and made[at].stock == asked[at].stock
      and made[at].kg <= asked[at].kg
  }
}

// What the row moved couldn't cover a gram of the catch that its lender has uncovered.
pub spec fn was_spare(row: Handover, books: Ledger) -> Bool {
  every route: Conversion {
    every haul: Haul {
      if allows(books.conversions, route)
          and route.from == row.stock
          and route.to == haul.stock
          and haul.boat == row.lender {
        grams_at(books.uncovered, haul) == 0 or row.kg.units < route.rate.units
      }
    }
  }
}

spec fn has_no_catch(books: Ledger, boat: Name) -> Bool {
  every haul: Haul {
    if haul.boat == boat { grams_at(books.caught, haul) == 0 }
  }
}

proof fn is_all_spare(books: Ledger, account: Account) {
  require books.loans.is_empty()
  claim if has_no_catch(books, account.boat) {
    quota_at(books.spare, account) == quota_at(books.held, account)
  }

  prove every draw, kg in books.own { kg.units <= grams_drawn(books.own, draw.haul()) }
}

// Returns the same rows, each with the quota that it moved.
pub fn make(edit books: Ledger, rows: [Handover]) -> List<Handover> {
  proved require every row in rows { row.lender != row.boat }
  proved require books.loans.is_empty()
  claim if total_held(old books.held) <= safe_quota.units { succeeds }
  claim if rows.is_empty() { succeeds and identical(books, old books) }
  claim if succeeds { are_within(result, rows) }
  claim if succeeds {
    every row in result { was_spare(row, books) }
  }

  claim if succeeds {
    every account: Account {
      quota_at(books.held, account)
        == quota_at(old books.held, account) + net_handed(result, account)
    }
  }

  claim if succeeds {
    every at in 0..rows.size {
      if has_no_catch(books, rows[at].lender) {
        result[at].kg.units == min(
          rows[at].kg.units,
          quota_at(old books.held, rows[at].source()) + net_handed(result[..at], rows[at].source()),
        )
      }
    }
  }

  routes = Routes.new(books)
  var made = List<Handover>(), lenders = Set<Name>()
  for at, row in rows {
    invariant total_held(books.held) == total_held(old books.held)
    invariant are_within(made, rows[..at])
    invariant every each in made { was_spare(each, books) }
    invariant every account: Account {
      quota_at(books.held, account) == quota_at(old books.held, account) + net_handed(made, account)
    }

    invariant every done in 0..at {
      if has_no_catch(books, rows[done].lender) {
        made[done].kg.units == min(
          rows[done].kg.units,
          quota_at(old books.held, rows[done].source())
            + net_handed(made[..done], rows[done].source()),
        )
      }
    }

    // Covering a lender early can change how it ends up covered, so that's only done if it lends.
    proof is_all_spare(books, row.source())
    if row.kg == 0 or own_catch.would_leave_none(books, routes, row.source()) {
      made.push(Handover { ..row, kg: 0 })
      continue
    }

    own_catch.cover_boat(edit books, routes, row.lender)
    proof is_all_spare(books, row.source())
    lenders.add(row.lender)
    kg = books.hand_over(row)
    if lenders.has(row.boat) { own_order.restore(edit books, routes, row.boat) }
    made.push(Handover { ..row, kg })
  }

  made
}
