const three: Chain = Chain { vanes: [:n, :e, :se] }

test "a vane that's two points clear of the others hangs at the bottom" {
  expect Chain {}.with_vane(:n).vanes == [:n]
  expect three.with_vane(:s).vanes == [:n, :e, :se, :s]
}

test "a tangle drops both vanes and all between, and keeps those above" {
  expect three.with_vane(:se).vanes == [:n, :e]
  expect three.with_vane(:ene).vanes == [:n]
  expect three.with_vane(:nnw).vanes == []
}

test "a vane that touches two tangles with the higher" {
  expect three.with_vane(:ese).vanes == [:n]
}

test "each vane is worth one more than the one above" {
  expect Chain {}.score() == 0
  expect Chain { vanes: [:w] }.score() == 1
  expect three.score() == 6
}
