// Approximate eigenvectors. One gives each state a weight, so that the targets of a state's edges
// weigh at least `degree` times as much as it does. A state of weight w will be split into w states
// that have `degree` edges each, and one of weight 0 is left out.
import random { Rng }
import ./power { Bundle, Power }
import ./request { Positive }

const max_lowerings = 12

// Returns the one whose heaviest state is lightest, or none if that would be over `max_weight`.
pub fn lightest(power: Power, degree: Size, max_weight: Size) -> List<Size>? {
  require degree > 0

  for ceiling in 1..=max_weight {
    weights = largest_within(power, degree, List.filled(power.rows.size, ceiling))
    if weights is not none { return weights }
  }

  none
}

// Gives ones near the lightest, at random. The lightest doesn't always give the best code: heavier
// states can leave more edges to spare, and lighter ones need fewer parts.
//
// The same few often come up again and again, so each is numbered, and each lowering is done once.
pub type Variations {
  pub readonly power: Power,
  degree: Positive,
  pub readonly lightest: List<Size>,
  // Thousands may be kept, so their weights are narrow. No weight is much over `max_states`.
  known: List<List<u16>> = [],
  numbers: Map<List<u16>, Size> = Map(),
  by_ceiling: Map<Size, Size> = Map(),
  // From a variation's number and a state, to the number after that state is lowered.
  lowerings: Map<(Size, Size), Size> = Map(),
}

pub fn Variations.new(
  take power: Power,
  degree: Positive,
  take lightest: List<Size>,
) -> Variations {
  Variations { power, degree, lightest }
}

pub fn Variations.next(edit self, edit rng: Rng) -> List<Size> {
  heaviest = @lightest.max() else panic("a graph has a state")
  ceiling = heaviest + rng.below(2) * rng.below(heaviest / 2 + 3)
  var number = @by_ceiling.get(ceiling)
    else (@number_within(List.filled(@lightest.size, ceiling))
      else panic("the lightest is within the ceiling"))
  @by_ceiling[ceiling] = number
  for _ in 0..rng.below(max_lowerings) {
    state = pick_in_use(@known[number], edit rng)
    lowered = @lowerings.get((number, state))
      else (@number_within(lower(@weights_of(number), state)) else number)
    @lowerings[(number, state)] = lowered
    number = lowered
  }

  @weights_of(number)
}

fn pick_in_use(weights: [u16], edit rng: Rng) -> Size {
  var skips: Int = rng.below(weights.count(weight => weight > 0))
  for state, weight in weights {
    skips -= Int(weight > 0)
    if skips < 0 { return state }
  }

  panic("fewer were skipped than are in use")
}

fn Variations.weights_of(self, number: Size) -> List<Size> {
  @known[number].map(weight => Int(weight))
}

// The states after this one are lowered with it, so that it doesn't lose its stand-in.
fn lower(weights: [Size], lowered: Size) -> List<Size> {
  List.filled_by(weights.size, state => {
    weights[state] - Int(state >= lowered and weights[state] == weights[lowered])
  })
}

fn Variations.number_within(edit self, ceilings: [Size]) -> Size? {
  weights = (try largest_within(@power, @degree, ceilings)).map(weight => u16(weight))
  number = @numbers.get_or_insert(weights, @known.size)
  if number == @known.size { @known.push(weights) }
  number
}

// Franaszek's algorithm. Returns the largest one that's nowhere above the ceilings, or none if only
// a vector of zeros would do.
pub fn largest_within(power: Power, degree: Size, ceilings: [Size]) -> List<Size>? {
  require degree > 0, ceilings.size == power.rows.size

  var weights = copy ceilings
  loop {
    var is_settled = true
    for state, row in reverse power.rows {
      total = target_weight(row, weights)
      if total < weights[state] * degree {
        weights[state] = total / degree
        is_settled = false
      }
    }

    if is_settled { break }
  }

  if weights.any(weight => weight > 0) { weights } else { none }
}

fn target_weight(row: [Bundle], weights: [Size]) -> Int {
  row.sum(bundle => bundle.count * weights[bundle.target])
}
