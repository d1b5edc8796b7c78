// Calls the library directly: Pia's spare cod covers most of Ada's catch, which is corrected the
// next morning. Pia then hands Bea what came back.
import quota_pool { Book, Handover, Holding, Landing, Offer, Stock, next_book, settle, statement }

fn main() {
  cod = Stock { species: "cod", area: "4a" }
  monday = Book {
    holdings: [Holding { boat: "Pia", stock: cod, kg: 80 }],
    offers: [Offer { boat: "Pia", stock: cod, kg: 80, price: 1.5 }],
    landings: [Landing { boat: "Ada", stock: cod, kg: 100, form: :whole }],
  }

  settled = settle(monday)
  for each in settled.earnings { Console.print("{each.boat} earns {each.amount}") }
  for each in settled.uncovered { Console.print("{each.boat} has {each.kg} kg uncovered") }

  tuesday = Book {
    ..next_book(monday, settled),
    corrections: [Landing { boat: "Ada", stock: cod, kg: 30, form: :whole }],
    handovers: [Handover { lender: "Pia", boat: "Bea", stock: cod, kg: 25 }],
  }

  corrected = settle(tuesday)
  for each in corrected.handed_over {
    Console.print("{each.lender} hands {each.boat} {each.kg} kg")
  }

  for each in statement(tuesday, corrected).balances {
    Console.print("{each.boat}'s balance is {each.balance}")
  }
}
