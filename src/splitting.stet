// State splitting. A state is split by dealing its edges and its weight among several new states,
// and every edge that led to it then leads to each of them. A decoder has to look one word further
// ahead for each round, so a round splits all states, as finely as it can.
import random { Rng }
import ./graph { Edge, Graph, Sketch, State, check_edge_count, indexes }
import ./request { Refusal, max_edges, max_states, max_window }

// Which of a state's edges are dealt first. Going by word keeps similar words together, so states
// tend to share parts. Going by weight tends to need fewer rounds. With few edges, luck can beat
// both.
type Order = low_words | high_words | heavy_targets | shuffled

// Returns a graph in which each state has a weight of 1, and at least `degree` edges.
pub fn split(take start: Graph, degree: Size, edit rng: Rng) -> Graph {
  var current = start, rounds = 0

  // While the weights differ, one of the heaviest states can be split (Adler, Coppersmith,
  // Hassner).
  while current.states.any(state => state.weight != current.states[0].weight) {
    rounds += 1
    if rounds >= max_window { fail Refusal.window_too_wide }
    current = split_round(take current, degree, edit rng).smallest_sink()
  }

  for edit state in current.states { state.weight = 1 }
  current
}

fn split_round(take start: Graph, degree: Size, edit rng: Rng) -> Graph {
  order = Order.all[rng.below(Order.all.size)]
  var before = take start.states
  var round = Round {
    weights: before.map(state => state.weight),
    degree,
    order,
    rng: random.new(rng.next()),
  }

  // Small states go first, since their parts are the likeliest to fit inside other states.
  var smallest_first = indexes(before.size)
  var families = List.filled(before.size, Family { first: 0, end: 0 })
  smallest_first.sort_by_int(at => before[at].weight * (max_edges + 1) + before[at].edges.size)
  for at in smallest_first {
    first = round.children.size
    round.divide(replace(edit before[at], State { weight: 0, edges: [] }))
    families[at] = Family { first, end: round.children.size }
    if round.parts.size > max_states { fail Refusal.too_many_states }
  }

  sizes = round.parts.map(
    part => part.edges.sum(edge => families[edge.target].end - families[edge.target].first)
  )
  check_edge_count(sizes.sum())
  var states = take round.parts
  for at, edit state in states {
    var edges = List<Edge>()
    edges.reserve(sizes[at])
    for edge in state.edges {
      Family { first, end } = families[edge.target]
      for target in round.children[first..end] { edges.push(Edge { word: edge.word, target }) }
    }

    graph.sort_targets(edit edges)
    state.edges = edges
  }

  Graph { states }
}

// Where in `Round.children` the parts of one state are.
data Family { first: Size, end: Size }

// The parts are the next graph's states, but their edges still lead to the last one's, which have
// these weights.
type Round {
  weights: List<Size>,
  degree: Size,
  order: Order,
  rng: Rng,
  parts: List<State> = [],
  outlines: List<Outline> = [],
  children: List<u32> = [],
  // These are scratch space.
  common: List<Edge> = [],
  dealt: List<Edge> = [],
  dealt_weights: List<Size> = [],
  chosen: List<Size> = [],
}

// Enough about a part to tell that most states can't share it.
data Outline { sketch: Sketch, slack: Int }

fn Round.outline(self, part: State) -> Outline {
  Outline { sketch: Sketch.of(part.edges), slack: @slack(part.edges, part.weight) }
}

// Adds the parts that a state becomes to `children`.
fn Round.divide(edit self, take state: State) {
  var rest = state, at = 0
  sketch = Sketch.of(rest.edges)

  // Each edge that a part has to give up costs it some slack.
  while rest.weight > 0
      and @outlines[at..].find_where(part => part.sketch.missing_from(sketch) <= part.slack)
        is some(skipped) {
    at += skipped
    if @share(at, edit rest) { @children.push(u32(at)) }
    at += 1
  }

  while rest.weight > 0 {
    var part = State { weight: 0, edges: [] }
    if @peel(rest) is some(peeled) {
      rest.remove(peeled)
      part = peeled
    } else {
      swap(edit part, edit rest)
    }

    @children.push(u32(@parts.size))
    @outlines.push(@outline(part))
    @parts.push(part)
  }
}

// Uses a part of an earlier state as a part of this one too, if they have enough edges in common.
// The part gives up its other edges.
fn Round.share(edit self, at: Size, edit rest: State) -> Bool {
  weight = @parts[at].weight
  if weight > rest.weight { return false }
  @common.clear()
  @common.extend(@parts[at].edges)
  graph.select(edit @common, rest.edges, is_shared: true)
  slack = @slack(@common, weight)
  if slack < 0 { return false }

  spare = @slack(rest.edges, rest.weight)
  if slack > spare {
    @deal(copy @common)
    trimmed = @take_part(@degree * weight, 1, spare) else return false
    @common = trimmed.edges
  }

  swap(edit @parts[at].edges, edit @common)
  @outlines[at] = @outline(@parts[at])
  rest.remove(@parts[at])
  true
}

// How much more the targets of a state's edges weigh than they need to.
fn Round.slack(self, edges: [Edge], weight: Size) -> Int {
  edges.sum(edge => @weights[edge.target]) - @degree * weight
}

// Finds the lightest part that can be taken from a state, if both are to have enough edges.
fn Round.peel(edit self, state: State) -> State? {
  if state.weight == 1 { return none }
  @deal(state.edges)
  @take_part(@degree, state.weight / 2, @slack(state.edges, state.weight))
}

// Puts the edges in this round's order.
fn Round.deal(edit self, edges: [Edge]) {
  @dealt.clear()
  @dealt.extend(edges)
  weights = @weights[..]
  match @order {
    :low_words => {}
    :high_words => @dealt.reverse()
    :heavy_targets => @dealt.sort_by_int(edge => -weights[edge.target])
    :shuffled => @rng.shuffle(edit @dealt)
  }

  @dealt_weights.clear()
  for edge in @dealt { @dealt_weights.push(weights[edge.target]) }
}

// Takes a part from the edges that were dealt.
fn Round.take_part(edit self, unit: Size, max_weight: Size, slack: Int) -> State? {
  weight = try choose(@dealt_weights, unit, max_weight, slack, edit @chosen)
  var edges = @chosen.map(at => @dealt[at])
  edges.sort_by_int(edge => Int(edge.key()))
  State { weight, edges }
}

// Chooses items that add up to `multiple * unit`, or at most `slack` more, for the least multiple
// from 1 to `max_multiple`. Returns that multiple, and leaves the items' positions in `chosen`. It
// favors early items.
fn choose(
  weights: [Size],
  unit: Size,
  max_multiple: Size,
  slack: Int,
  edit chosen: List<Size>,
) -> Size? {
  if choose_greedily(weights, unit, slack, edit chosen) { return 1 }

  heaviest = try weights.max()
  var counts = List.filled(heaviest + 1, 0), kinds = List<Size>()
  for weight in weights {
    if counts[weight] == 0 { kinds.push(weight) }
    counts[weight] += 1
  }

  // How a sum is made doesn't depend on larger sums, and a small multiple usually does.
  var tried = 0
  while tried < max_multiple {
    reach = min(4 * tried + 2, max_multiple)
    last_items = reachable_sums(kinds, counts, reach * unit + min(slack, heaviest))
    for multiple in tried + 1..=reach {
      needed = multiple * unit
      for sum in needed..=needed + min(slack, heaviest) {
        if last_items[sum].weight == 0 { continue }
        items_of_sum(weights, last_items, sum, edit counts, edit chosen)
        return multiple
      }
    }

    tried = reach
  }

  none
}

fn choose_greedily(weights: [Size], needed: Size, slack: Int, edit chosen: List<Size>) -> Bool {
  var sum = 0
  chosen.clear()
  for at, weight in weights {
    if sum + weight > needed + slack { continue }
    chosen.push(at)
    sum += weight
    if sum >= needed { return true }
  }

  false
}

// The last of the items that make a sum, and how many of them have its weight. A weight of 0 means
// that no items do.
data LastItem { weight: u32, used: u32 }

// Has each sum up to `limit`. `kinds` has the weights in the order to try them, and `counts` says
// how many items have each.
fn reachable_sums(kinds: [Size], counts: [Int], limit: Size) -> List<LastItem> {
  var last_items = List.filled(limit + 1, LastItem { weight: 0, used: 0 })
  for weight in kinds {
    for sum in weight..=limit {
      rest = last_items[sum - weight]
      if last_items[sum].weight != 0 or rest.weight == 0 and sum > weight { continue }
      used = if rest.weight == weight { rest.used } else { 0 }
      if used < counts[weight] {
        last_items[sum] = LastItem { weight: u32(weight), used: used + 1 }
      }
    }
  }

  last_items
}

// `wanted` is scratch space, with a place for each weight.
fn items_of_sum(
  weights: [Size],
  last_items: [LastItem],
  sum: Size,
  edit wanted: [Int],
  edit chosen: List<Size>,
) {
  wanted.fill(0)
  var left = sum
  while left > 0 {
    weight = last_items[left].weight
    if weight == 0 { panic("a sum without its last item is reachable too") }
    wanted[weight] += 1
    left -= weight
  }

  chosen.clear()
  for at, weight in weights {
    if wanted[weight] > 0 {
      wanted[weight] -= 1
      chosen.push(at)
    }
  }
}
