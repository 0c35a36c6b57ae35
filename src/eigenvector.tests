import ./constraint { Bits, Limits, Run }

fn weights_for(shortest: Run, longest: Run, data_bits: Bits, word_bits: Bits) -> List<Size>? {
  lightest(Power.new(Limits { shortest, longest }, word_bits), 1 << data_bits, 16)
}

test "the published eigenvectors" {
  expect weights_for(0, 1, 2, 3) == [2, 1]
  expect weights_for(1, 3, 1, 2) == [1, 1, 1, 0]
  expect weights_for(1, 7, 2, 3) == [2, 3, 3, 3, 2, 2, 2, 1]

  // Books give state 6 a weight of 1, but its targets weigh 2 + 3, which is enough for 2.
  expect weights_for(2, 7, 1, 2) == [2, 3, 4, 4, 3, 3, 2, 1]
}

test "there's none above capacity" {
  expect weights_for(2, 7, 2, 3) is none
  expect weights_for(0, 40, 4, 4) is none
}

test "a variation is an approximate eigenvector too" (seed: Int) {
  raised = Power.new(Limits { shortest: 2, longest: 10 }, 2)
  var rng = random.new(seed)
  weights = vary(raised, 2, lightest(raised, 2, 16) else panic("it has one"), edit rng)
  expect weights.sum() > 0
  for state, row in raised.rows {
    expect row.sum(bundle => bundle.count * weights[bundle.target]) >= 2 * weights[state]
  }
}
