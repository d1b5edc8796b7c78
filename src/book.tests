import json
import ./fixtures { cod }

fn landed(form: Form) -> List<Landing> {
  [Landing { boat: "Ada", stock: cod, kg: 200, form, accidental: true }]
}

test "gutted weight is converted by its species' factor, and whole weight isn't" {
  book = Book { factors: Map.of_pairs([("ling", Factor(1.14)), ("cod", Factor(1.17))]) }
  expect book.weigh_all(landed(:gutted))
    == [Catch { boat: "Ada", stock: cod, kg: 234, accidental: true }]
  expect book.weigh_all(landed(:whole))[0].kg == 200
}

test "only a gutted landing needs a factor" {
  book = Book {}
  expect book.weigh_all(landed(:whole)).size == 1
  expect book.weigh_all(landed(:gutted)) fails Problem.no_factor("cod")
}

test "any book reads back from its JSON" (book: Book) {
  expect json.decode_strict<Book>(json.pretty(json.encode(book))) == book
}

test "the largest and smallest amounts read back exactly" {
  amount = each(1, Int.max_value())
  book = Book {
    holdings: [Holding { boat: "Ada", stock: cod, kg: Quota.units(amount) }],
    uncovered: [Catch { boat: "Ada", stock: cod, kg: Kg.units(amount) }],
    offers: [
      Offer { boat: "Ada", stock: cod, kg: Quota.units(amount), price: Price.units(amount) },
    ],
    times_borrowed: Map.of_pairs([("Ada", amount)]),
  }

  expect json.decode_strict<Book>(json.pretty(json.encode(book))) == book
}
