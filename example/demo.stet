// Calls the library directly: Pia's spare cod covers most of Ada's catch.
import quota_pool { Book, Holding, Landing, Offer, Stock, settle }

fn main() {
  cod = Stock { species: "cod", area: "4a" }
  settled = settle(Book {
    holdings: [Holding { boat: "Pia", stock: cod, kg: 80 }],
    offers: [Offer { boat: "Pia", stock: cod, kg: 80, price: 1.5 }],
    landings: [Landing { boat: "Ada", stock: cod, kg: 100, form: :whole }],
  })

  for each in settled.earnings { Console.print("{each.boat} earns {each.amount}") }
  for each in settled.uncovered { Console.print("{each.boat} has {each.kg} kg uncovered") }
}
