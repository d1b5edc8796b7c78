import ./fixtures { cod }

fn landed(form: Form) -> Book {
  Book { landings: [Landing { boat: "Ada", stock: cod, kg: 200, form, accidental: true }] }
}

test "gutted weight is converted by its species' factor, and whole weight isn't" {
  factors: Map<Name, Factor> = Map.of_pairs([("ling", Factor(1.14)), ("cod", Factor(1.17))])
  expect Book { ..landed(:gutted), factors }.catches()
    == [Catch { boat: "Ada", stock: cod, kg: 234, accidental: true }]
  expect Book { ..landed(:whole), factors }.catches()[0].kg == 200
}

test "only a gutted landing needs a factor" {
  expect landed(:whole).catches().size == 1
  expect landed(:gutted).catches() fails Problem.no_factor("cod")
}
