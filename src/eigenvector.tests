import ./constraint { Bits, Limits, Run }
import ./plain_steps

fn weights_for(shortest: Run, longest: Run, data_bits: Bits, word_bits: Bits) -> List<Size>? {
  lightest(Power.new(Limits { shortest, longest }, word_bits), 1 << data_bits, 16)
}

test "the published eigenvectors" {
  expect weights_for(0, 1, 2, 3) == [2, 1]
  expect weights_for(1, 3, 1, 2) == [1, 1, 1, 0]
  expect weights_for(1, 7, 2, 3) == [2, 3, 3, 3, 2, 2, 2, 1]

  // Books give state 6 a weight of 1, but its targets weigh 2 + 3, which is enough for 2.
  expect weights_for(2, 7, 1, 2) == [2, 3, 4, 4, 3, 3, 2, 1]
}

test "there's none above capacity" {
  expect weights_for(2, 7, 2, 3) is none
  expect weights_for(0, 40, 4, 4) is none
}

test "a variation is an approximate eigenvector too" (seed: Int) {
  raised = Power.new(Limits { shortest: 2, longest: 10 }, 2)
  var rng = random.new(seed)
  var variations = Variations.new(raised, 2, lightest(raised, 2, 16) else panic("it has one"))
  weights = variations.next(edit rng)
  expect weights.sum() > 0
  for state, row in raised.rows {
    expect row.sum(bundle => bundle.count * weights[bundle.target]) >= 2 * weights[state]
  }
}

test "variations that are kept are those that the plain version finds" (seed: Int) {
  raised = Power.new(Limits { shortest: 1, longest: 6 }, 3)
  first = lightest(raised, 4, 32) else panic("it has one")
  var rng = random.new(seed), plain_rng = copy rng, variations = Variations.new(raised, 4, first)
  for _ in 0..40 {
    expect variations.next(edit rng) == plain_steps.vary(raised, 4, first, edit plain_rng)
  }
}
