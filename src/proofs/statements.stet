// What a statement's amounts should be, for its claims.
part of statements

// A line's amounts, in grams of catch and milligrams of quota.
spec data Amounts { caught: Int, own: Int, borrowed: Int, uncovered: Int, lent: Int, left: Int }

spec fn StockLine.amounts(self) -> Amounts {
  Amounts {
    caught: @caught.units,
    own: @own.units,
    borrowed: @borrowed.units,
    uncovered: @uncovered.units,
    lent: @lent.units,
    left: @left.units,
  }
}

spec fn amounts_in(
  rows: [Entry],
  uncovered: [Catch],
  left: [Holding],
  account: Account,
) -> Amounts {
  own = rows.sum(
    row => if row.boat == account.boat and row.stock == account.stock and row.lender is none {
      row.kg.units
    } else {
      0
    }
  )
  borrowed = rows.sum(
    row => if row.boat == account.boat and row.stock == account.stock and row.lender is not none {
      row.kg.units
    } else {
      0
    }
  )
  short = uncovered.sum(row => if row.boat == account.boat and row.stock == account.stock {
    row.kg.units
  } else {
    0
  })

  lent = rows.sum(row => if row.lender == account.boat and row.from == account.stock {
    row.kg.units * row.rate.units
  } else {
    0
  })

  Amounts {
    caught: own + borrowed + short,
    own,
    borrowed,
    uncovered: short,
    lent,
    left: quota_in(left, account),
  }
}

// Each line has its totals, and an account with no line has nothing to show.
spec fn has_right_lines(lines: [StockLine], rows: [Entry], settled: Settlement) -> Bool {
  (every line in lines {
    line.amounts() == amounts_in(rows, settled.uncovered, settled.remaining, line.account())
  })
    and every account: Account {
      lines.any(line => line.account() == account)
        or amounts_in(rows, settled.uncovered, settled.remaining, account)
          == amounts_in([], [], [], account)
    }
}

spec fn has_right_balances(balances: [Balance], rows: [Entry]) -> Bool {
  (every each in balances {
    each.earnings.units == cents_earned(rows, each.boat)
      and each.charges.units == cents_charged(rows, each.boat)
      and each.balance.units == each.earnings.units - each.charges.units
  })
    and every boat: Name {
      balances.any(each => each.boat == boat)
        or cents_earned(rows, boat) + cents_charged(rows, boat) == 0
    }
}

spec fn amounts_at(lines: Map<Account, StockLine>, account: Account) -> Amounts {
  if lines.get(account) is some(line) { line.amounts() } else { amounts_in([], [], [], account) }
}

spec fn are_balances_for(balances: Map<Name, Balance>, rows: [Entry]) -> Bool {
  balances.values().sum(each => each.balance.units) == 0 and every boat: Name {
    if balances.get(boat) is some(each) {
      each.boat == boat
        and each.earnings.units == cents_earned(rows, boat)
        and each.charges.units == cents_charged(rows, boat)
        and each.balance.units == each.earnings.units - each.charges.units
    } else {
      cents_earned(rows, boat) == 0 and cents_charged(rows, boat) == 0
    }
  }
}
