// Approximate eigenvectors. One gives each state a weight, so that the targets of a state's edges
// weigh at least `degree` times as much as it does. A state of weight w will be split into w states
// that have `degree` edges each, and one of weight 0 is left out.
import random { Rng }
import ./graph { indexes }
import ./power { Bundle, Power }
import ./request { Positive }

const max_lowerings = 12

// Returns the one whose heaviest state is lightest, or none if that would be over `max_weight`.
pub fn lightest(power: Power, degree: Size, max_weight: Size) -> List<Size>? {
  require degree > 0

  for ceiling in 1..=max_weight {
    weights = largest_within(power, degree, List.filled(power.rows.size, ceiling))
    if weights is not none { return weights }
  }

  none
}

// Gives ones near the lightest, at random. The lightest doesn't always give the best code: heavier
// states can leave more edges to spare, and lighter ones need fewer parts.
//
// The same few come up again and again, so each is kept, with where each lowering of it leads.
pub type Variations {
  pub readonly power: Power,
  degree: Positive,
  pub readonly lightest: List<Size>,
  known: List<Variation> = [],
  numbers: Map<List<Size>, Size> = Map(),
  by_ceiling: Map<Size, Size> = Map(),
}

// `lowerings` has a state that's in use, and the number of the variation after it's lowered.
type Variation { weights: List<Size>, lowerings: List<(Size, Size?)> }

pub fn Variations.new(
  take power: Power,
  degree: Positive,
  take lightest: List<Size>,
) -> Variations {
  Variations { power, degree, lightest }
}

pub fn Variations.next(edit self, edit rng: Rng) -> List<Size> {
  heaviest = @lightest.max() else panic("a graph has a state")
  ceiling = heaviest + rng.below(2) * rng.below(heaviest / 2 + 3)
  var number = @by_ceiling.get(ceiling)
    else (@number_within(List.filled(@lightest.size, ceiling))
      else panic("the lightest is within the ceiling"))
  @by_ceiling[ceiling] = number
  for _ in 0..rng.below(max_lowerings) {
    at = rng.below(@known[number].lowerings.size)
    (state, known) = @known[number].lowerings[at]
    lowered = known else (@number_within(lower(@known[number].weights, state)) else number)
    @known[number].lowerings[at] = (state, lowered)
    number = lowered
  }

  @known[number].weights
}

// The states after this one are lowered with it, so that it doesn't lose its stand-in.
fn lower(weights: [Size], lowered: Size) -> List<Size> {
  List.filled_by(weights.size, state => {
    weights[state] - Int(state >= lowered and weights[state] == weights[lowered])
  })
}

fn Variations.number_within(edit self, ceilings: [Size]) -> Size? {
  weights = try largest_within(@power, @degree, ceilings)
  number = @numbers.get_or_insert(weights, @known.size)
  if number == @known.size {
    in_use = indexes(weights.size).filter(state => weights[state] > 0)
    @known.push(Variation { lowerings: in_use.map(state => (state, none)), weights })
  }

  number
}

// Franaszek's algorithm. Returns the largest one that's nowhere above the ceilings, or none if only
// a vector of zeros would do.
pub fn largest_within(power: Power, degree: Size, ceilings: [Size]) -> List<Size>? {
  require degree > 0, ceilings.size == power.rows.size

  var weights = copy ceilings
  loop {
    var is_settled = true
    for state, row in reverse power.rows {
      total = target_weight(row, weights)
      if total < weights[state] * degree {
        weights[state] = total / degree
        is_settled = false
      }
    }

    if is_settled { break }
  }

  if weights.any(weight => weight > 0) { weights } else { none }
}

fn target_weight(row: [Bundle], weights: [Size]) -> Int {
  row.sum(bundle => bundle.count * weights[bundle.target])
}
