// Adds up the fees of a settlement's loans.
import ./covers { Loan }
import ./stocks { Name }
import ./units { Money, TooLarge }

pub data Payment { boat: Name, amount: Money }

// What each lender earns, in order of name.
pub fn earnings(loans: [Loan]) -> List<Payment> {
  claim if loans.sum(loan => loan.fee.units) <= Int.max_value() { succeeds }
  claim if succeeds {
    every boat: Name {
      cents_for(result, boat)
        == loans.sum(loan => if loan.lender == boat { loan.fee.units } else { 0 })
    }
  }

  claim if succeeds { cents_in(result) == loans.sum(loan => loan.fee.units) }

  by_boat(loans.map(loan => Payment { boat: loan.lender, amount: loan.fee }))
}

// What each borrower owes, in order of name.
pub fn charges(loans: [Loan]) -> List<Payment> {
  claim if loans.sum(loan => loan.fee.units) <= Int.max_value() { succeeds }
  claim if succeeds {
    every boat: Name {
      cents_for(result, boat)
        == loans.sum(loan => if loan.cover.boat == boat { loan.fee.units } else { 0 })
    }
  }

  claim if succeeds { cents_in(result) == loans.sum(loan => loan.fee.units) }

  claim if succeeds {
    every boat: Name { cents_for(result, boat) <= Int.max_value() }
  } by {
    rows_fit(result)
  }

  // Each borrower has one row, even if it owes nothing. `next_book` counts these rows.
  claim if succeeds {
    every boat: Name { rows_for(result, boat) == times_in(loans, boat) }
  }

  by_boat(loans.map(loan => Payment { boat: loan.cover.boat, amount: loan.fee }))
}

pub spec fn cents_in(payments: [Payment]) -> Int { payments.sum(each => each.amount.units) }

pub spec fn cents_for(payments: [Payment], boat: Name) -> Int {
  payments.sum(each => if each.boat == boat { each.amount.units } else { 0 })
}

proof fn rows_fit(payments: [Payment]) {
  claim every boat: Name {
    cents_for(payments, boat) <= rows_for(payments, boat) * Int.max_value()
  }
}

pub spec fn rows_for(payments: [Payment], boat: Name) -> Int {
  payments.count(each => each.boat == boat)
}

// A settlement counts as one borrowing, however many loans the boat took.
pub spec fn times_in(loans: [Loan], boat: Name) -> Int {
  if loans.any(loan => loan.cover.boat == boat) { 1 } else { 0 }
}

fn by_boat(payments: [Payment]) -> List<Payment> {
  claim if cents_in(payments) <= Int.max_value() { succeeds }
  claim if succeeds {
    every boat: Name { cents_for(result, boat) == cents_for(payments, boat) }
  }

  claim if succeeds { cents_in(result) == cents_in(payments) }
  claim if succeeds {
    every boat: Name { rows_for(result, boat) == min(rows_for(payments, boat), 1) }
  }

  var totals = List<Payment>()
  sorted = payments.sorted_by(each => each.boat[..])
  for at, payment in sorted {
    invariant every boat: Name { cents_for(totals, boat) == cents_for(sorted[..at], boat) }
    invariant every boat: Name {
      rows_for(totals, boat) == min(rows_for(sorted[..at], boat), 1)
    }

    invariant if at > 0 {
      totals.size > 0 and totals[totals.size - 1].boat == sorted[at - 1].boat
    } else {
      totals.is_empty()
    }

    if edit totals.last() is some(total) and total.boat == payment.boat {
      total.amount = total.amount.checked_add(payment.amount) else fail TooLarge {}
    } else {
      totals.push(payment)
    }
  }

  totals
}
