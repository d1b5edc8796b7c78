import ./fixtures { cod, holds, offers }

const ada = Haul { boat: "Ada", stock: cod }
const lot = Lot { stock: cod, price: 2, boat: "Bea" }

fn ledger_with(held: Quota, offered: Quota) -> Ledger {
  catches = [Catch { boat: "Ada", stock: cod, kg: 50 }]
  Ledger.new(catches, [holds("Bea", cod, held)], [offers("Bea", cod, offered, 2)], [])
}

test "a lot lends the less of what was offered and what is held" {
  expect ledger_with(held: 30, offered: 20).lendable(lot, 1) == 20
  expect ledger_with(held: 10, offered: 20).lendable(lot, 4) == 2.5
}

test "a loan comes off the shortfall, the holding and the offer" {
  var books = ledger_with(held: 30, offered: 20)
  books.lend(lot, ada, 1, 15)
  expect books.shortfall(ada) == 35 and books.spare_in(lot.account()) == 15
  expect books.lendable(lot, 1) == 5 and books.loans.size == 1
}
