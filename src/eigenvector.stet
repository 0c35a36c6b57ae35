// Approximate eigenvectors. One gives each state a weight, so that the targets of a state's edges
// weigh at least `degree` times as much as it does. A state of weight w will be split into w states
// that have `degree` edges each, and one of weight 0 is left out.
import random { Rng }
import ./graph { indexes }
import ./power { Bundle, Power }

const max_lowerings = 12

// Returns the one whose heaviest state is lightest, or none if that would be over `max_weight`.
pub fn lightest(power: Power, degree: Size, max_weight: Size) -> List<Size>? {
  require degree > 0

  for ceiling in 1..=max_weight {
    weights = largest_within(power, degree, List.filled(power.rows.size, ceiling))
    if weights is not none { return weights }
  }

  none
}

// Returns one near the lightest, at random. The lightest doesn't always give the best code: heavier
// states can leave more edges to spare, and lighter ones need fewer parts.
pub fn vary(power: Power, degree: Size, lightest: [Size], edit rng: Rng) -> List<Size> {
  require degree > 0

  heaviest = lightest.max() else panic("a graph has a state")
  ceiling = heaviest + rng.below(2) * rng.below(heaviest / 2 + 3)
  var weights = largest_within(power, degree, List.filled(lightest.size, ceiling))
    else panic("the lightest is within the ceiling")
  for _ in 0..rng.below(max_lowerings) {
    // The states after this one are lowered with it, so that it doesn't lose its stand-in.
    in_use = indexes(weights.size).filter(state => weights[state] > 0)
    lowered = in_use[rng.below(in_use.size)]
    ceilings: List<Size> = List.filled_by(weights.size, state => {
      weights[state] - Int(state >= lowered and weights[state] == weights[lowered])
    })

    if largest_within(power, degree, ceilings) is some(lighter) { weights = lighter }
  }

  weights
}

// Franaszek's algorithm. Returns the largest one that's nowhere above the ceilings, or none if only
// a vector of zeros would do.
pub fn largest_within(power: Power, degree: Size, ceilings: [Size]) -> List<Size>? {
  require degree > 0, ceilings.size == power.rows.size

  var weights = copy ceilings
  loop {
    var is_settled = true
    for state, row in reverse power.rows {
      total = target_weight(row, weights)
      if total < weights[state] * degree {
        weights[state] = total / degree
        is_settled = false
      }
    }

    if is_settled { break }
  }

  if weights.any(weight => weight > 0) { weights } else { none }
}

fn target_weight(row: [Bundle], weights: [Size]) -> Int {
  row.sum(bundle => bundle.count * weights[bundle.target])
}
