// Adds up the fees of a settlement's loans.
import ./ledger { Loan }
import ./stocks { Name }
import ./units { Money, TooLarge }

pub data Payment { boat: Name, amount: Money }

// What each lender earns, in order of name.
pub fn earnings(loans: [Loan]) -> List<Payment> {
  claim if loans.sum(loan => loan.fee.units) <= Int.max_value() { succeeds }
  claim if succeeds {
    every boat: Name {
      cents_for(result, boat)
        == loans.sum(loan => if loan.lender == boat { loan.fee.units } else { 0 })
    }
  }

  claim if succeeds { cents_in(result) == loans.sum(loan => loan.fee.units) }

  by_boat(loans.map(loan => Payment { boat: loan.lender, amount: loan.fee }))
}

// What each borrower owes, in order of name.
pub fn charges(loans: [Loan]) -> List<Payment> {
  claim if loans.sum(loan => loan.fee.units) <= Int.max_value() { succeeds }
  claim if succeeds {
    every boat: Name {
      cents_for(result, boat)
        == loans.sum(loan => if loan.cover.boat == boat { loan.fee.units } else { 0 })
    }
  }

  claim if succeeds { cents_in(result) == loans.sum(loan => loan.fee.units) }

  by_boat(loans.map(loan => Payment { boat: loan.cover.boat, amount: loan.fee }))
}

pub spec fn cents_in(payments: [Payment]) -> Int { payments.sum(each => each.amount.units) }

pub spec fn cents_for(payments: [Payment], boat: Name) -> Int {
  payments.sum(each => if each.boat == boat { each.amount.units } else { 0 })
}

fn by_boat(payments: [Payment]) -> List<Payment> {
  claim if cents_in(payments) <= Int.max_value() { succeeds }
  claim if succeeds {
    every boat: Name { cents_for(result, boat) == cents_for(payments, boat) }
  }

  claim if succeeds { cents_in(result) == cents_in(payments) }

  var totals = List<Payment>()
  sorted = payments.sorted_by(each => each.boat[..])
  for at, payment in sorted {
    invariant every boat: Name { cents_for(totals, boat) == cents_for(sorted[..at], boat) }

    if edit totals.last() is some(total) and total.boat == payment.boat {
      total.amount = total.amount.checked_add(payment.amount) else fail TooLarge {}
    } else {
      totals.push(payment)
    }
  }

  totals
}
