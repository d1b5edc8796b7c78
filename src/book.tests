import json
import ./fixtures { cod }

fn landed(form: Form) -> Book {
  Book { landings: [Landing { boat: "Ada", stock: cod, kg: 200, form, accidental: true }] }
}

fn Book.catches(self) -> List<Catch> { @weigh_all(@landings) }

test "gutted weight is converted by its species' factor, and whole weight isn't" {
  factors: Map<Name, Factor> = Map.of_pairs([("ling", Factor(1.14)), ("cod", Factor(1.17))])
  expect Book { ..landed(:gutted), factors }.catches()
    == [Catch { boat: "Ada", stock: cod, kg: 234, accidental: true }]
  expect Book { ..landed(:whole), factors }.catches()[0].kg == 200
}

test "only a gutted landing needs a factor" {
  expect landed(:whole).catches().size == 1
  expect landed(:gutted).catches() fails Problem.no_factor("cod")
}

test "any book reads back from its JSON" (book: Book) {
  expect json.decode_strict<Book>(json.pretty(json.encode(book))) == book
}

test "the largest and smallest amounts read back exactly" {
  amount = each(1, Int.max_value())
  book = Book {
    holdings: [Holding { boat: "Ada", stock: cod, kg: Quota.units(amount) }],
    uncovered: [Catch { boat: "Ada", stock: cod, kg: Kg.units(amount) }],
    offers: [
      Offer { boat: "Ada", stock: cod, kg: Quota.units(amount), price: Price.units(amount) },
    ],
    times_borrowed: Map.of_pairs([("Ada", amount)]),
  }

  expect json.decode_strict<Book>(json.pretty(json.encode(book))) == book
}
