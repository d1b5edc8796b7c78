test "equals share equally, however much they want" {
  expect share_out(90, [Want { kg: 1000 }, Want { kg: 50 }]) == [Kg(45), 45]
}

test "what a small want leaves goes to the others" {
  expect share_out(90, [Want { kg: 10 }, Want { kg: 50 }, Want { kg: 50 }]) == [Kg(10), 40, 40]
}

test "a handicap shrinks a share" {
  wants = [Want { kg: 500, handicap: 2 }, Want { kg: 500 }, Want { kg: 500, handicap: 1 }]
  expect share_out(110, wants) == [Kg(20), 60, 30]
}

test "an odd gram goes to the earlier of two equals, but not past a lower handicap" {
  expect share_out(0.003, [Want { kg: 1 }, Want { kg: 1 }]) == [Kg(0.002), 0.001]
  expect share_out(0.001, [Want { kg: 1, handicap: 1 }, Want { kg: 1 }]) == [Kg(0), 0.001]
}

test "nothing can be shared among nobody" { expect share_out(0, []).is_empty() }

test "the largest weights and handicaps fit" {
  most = Kg.units(Int.max_value())
  want = Want { kg: most, handicap: Int.max_value() }
  expect share_out(most, [want, want]) == [Kg.units(1 << 62), Kg.units((1 << 62) - 1)]
}
