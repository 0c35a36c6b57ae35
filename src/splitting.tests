import ./samples { Sample }

test "splitting leaves each state enough edges, and keeps the limits" {
  sample = each(Sample.all)
  after = sample.split(each(0..6))
  expect after.states.all(state => state.weight == 1) and sample.has_enough_edges(after)
  expect sample.allows_every_path(after)
}

test "the (0,1) code at 2/3 needs one state split, and shares a part" {
  expect Sample.golden.split().states.size == 2
}

type Small = Int where 1 <= it <= 7
type Few = List<Small> where 1 <= it.size <= 8

test "a part is found whenever some subset makes one" (items: Few, degree: Small, slack: Small) {
  weights: List<Size> = items.map(item => item)
  var least: Int? = none
  for subset in 0..1 << weights.size {
    sum = indexes(weights.size).sum(at => weights[at] * ((subset >> at) & 1))
    for multiple in 1..=3 {
      if 0 <= sum - multiple * degree < slack { least = min(least else multiple, multiple) }
    }
  }

  var chosen = List<Size>()
  found = choose(weights, degree, 3, slack - 1, edit chosen)
  expect found.map(multiple => Int(multiple)) == least
  if found is some(multiple) {
    expect Set.of(chosen).size == chosen.size
    expect 0 <= chosen.sum(at => weights[at]) - multiple * degree < slack
  }
}

fn state_with(weight: Size, edges: Size, target: Size) -> State {
  State {
    weight,
    edges: List.filled_by(edges, word => Edge { word: u32(word), target: u32(target) }),
  }
}

// With three edges to deal in half, each heavy state has to wait a round for the one that it leads
// to.
fn chain(rounds: Size) -> Graph {
  heavy = List.filled_by(rounds, at => state_with(2, if at == 0 { 6 } else { 3 }, at))
  Graph { states: [state_with(1, 2, rounds)] + heavy }
}

test "splitting stops once its rounds would need a window of over 32 words" {
  var rng = random.new(0)
  expect split(chain(31), 3, edit rng).states.all(state => state.edges.size >= 3)
  expect split(chain(32), 3, edit rng) fails :window_too_wide
}
