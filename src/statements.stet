// Totals each member's year so far.
part proofs/statements

import ./book { Book, Catch, Holding, quota_in }
import ./record { Entry, cents_charged, cents_earned }
import ./season { record_after }
import ./settlement { Settlement }
import ./stocks { Account, Name, Stock }
import ./units { Kg, Money, Quota, SignedMoney, TooLarge }

// Both lists are in order of boat, and a boat's lines are in order of stock.
pub data Statement { lines: List<StockLine>, balances: List<Balance> }

// One boat's year in one stock. Accidental and targeted catch are added together.
pub data StockLine {
  boat: Name,
  stock: Stock,
  caught: Kg = 0,  // live weight, which the next three divide up
  own: Kg = 0,
  borrowed: Kg = 0,
  uncovered: Kg = 0,
  lent: Quota = 0,
  left: Quota = 0,
}

pub fn StockLine.account(self) -> Account { Account { boat: @boat, stock: @stock } }

// Earnings and charges are net of refunds.
pub data Balance { boat: Name, earnings: Money = 0, charges: Money = 0, balance: SignedMoney = 0 }

// `settled` is the settlement of `book`, and is included.
pub fn statement(book: Book, settled: Settlement) -> Statement {
  claim never panics
  claim terminates
  claim if succeeds { result.balances.sum(each => each.balance.units) == 0 }
  claim if succeeds {
    if record_after(book, settled) returns rows {
      has_right_lines(result.lines, rows, settled) and has_right_balances(result.balances, rows)
    }
  }

  rows = record_after(book, settled)
  lines = list_lines(rows, settled)
  Statement { lines, balances: list_balances(rows, lines) }
}

fn list_lines(rows: [Entry], settled: Settlement) -> List<StockLine> {
  claim if succeeds { has_right_lines(result, rows, settled) }

  var lines = Map<Account, StockLine>()
  for at, row in rows {
    invariant every account, line in lines { line.account() == account }
    invariant every account: Account {
      amounts_at(lines, account) == amounts_in(rows[..at], [], [], account)
    }

    caught = StockLine { boat: row.boat, stock: row.stock, caught: row.kg }
    if row.lender is some(lender) {
      add_line(edit lines, StockLine { ..caught, borrowed: row.kg })
      add_line(edit lines, StockLine { boat: lender, stock: row.from, lent: row.quota() })
    } else {
      add_line(edit lines, StockLine { ..caught, own: row.kg })
    }
  }

  for at, row in settled.uncovered {
    invariant every account, line in lines { line.account() == account }
    invariant every account: Account {
      amounts_at(lines, account) == amounts_in(rows, settled.uncovered[..at], [], account)
    }

    add_line(edit lines, StockLine {
      boat: row.boat,
      stock: row.stock,
      caught: row.kg,
      uncovered: row.kg,
    })
  }

  for at, row in settled.remaining {
    invariant every account, line in lines { line.account() == account }
    invariant every account: Account {
      amounts_at(lines, account)
        == amounts_in(rows, settled.uncovered, settled.remaining[..at], account)
    }

    add_line(edit lines, StockLine { boat: row.boat, stock: row.stock, left: row.kg })
  }

  lines.values().sorted_by(line => line.account())
}

fn add_line(edit lines: Map<Account, StockLine>, more: StockLine) {
  edit line = lines.get_or_insert(more.account(), StockLine { boat: more.boat, stock: more.stock })
  line.caught = line.caught.checked_add(more.caught) else fail TooLarge {}
  line.own = line.own.checked_add(more.own) else fail TooLarge {}
  line.borrowed = line.borrowed.checked_add(more.borrowed) else fail TooLarge {}
  line.uncovered = line.uncovered.checked_add(more.uncovered) else fail TooLarge {}
  line.lent = line.lent.checked_add(more.lent) else fail TooLarge {}
  line.left = line.left.checked_add(more.left) else fail TooLarge {}
}

// Each boat that has a line has a balance, even of 0.
fn list_balances(rows: [Entry], lines: [StockLine]) -> List<Balance> {
  claim if succeeds {
    has_right_balances(result, rows) and result.sum(each => each.balance.units) == 0
  }

  var balances = Map<Name, Balance>()
  for line in lines {
    invariant are_balances_for(balances, [])

    add_money(edit balances, line.boat, earned: 0, charged: 0)
  }

  for at, row in rows {
    invariant are_balances_for(balances, rows[..at])

    if row.lender is some(lender) {
      add_money(edit balances, lender, earned: row.paid(), charged: 0)
      add_money(edit balances, row.boat, earned: 0, charged: row.paid())
    }
  }

  balances.values().sorted_by(each => each.boat[..])
}

fn add_money(edit balances: Map<Name, Balance>, boat: Name, earned: Money, charged: Money) {
  had = balances.get(boat) else Balance { boat }
  earnings: Money = had.earnings.checked_add(earned) else fail TooLarge {}
  charges: Money = had.charges.checked_add(charged) else fail TooLarge {}
  balance = SignedMoney.units(earnings.units - charges.units)
  balances[boat] = Balance { boat, earnings, charges, balance }
}
