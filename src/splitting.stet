// State splitting. A state is split by dealing its edges and its weight among several new states,
// and every edge that led to it then leads to each of them. A decoder has to look one word further
// ahead for each round, so a round splits all states, as finely as it can.
import random { Rng }
import ./graph { Edge, Graph, State, check_edge_count, indexes }
import ./request { Refusal, max_states, max_window }

// Which of a state's edges are dealt first. Going by word keeps similar words together, so states
// tend to share parts. Going by weight tends to need fewer rounds. With few edges, luck can beat
// both.
type Order = low_words | high_words | heavy_targets | shuffled

// Returns a graph in which each state has a weight of 1, and at least `degree` edges.
pub fn split(take start: Graph, degree: Size, edit rng: Rng) -> Graph {
  var current = start, rounds = 0

  // While the weights differ, one of the heaviest states can be split (Adler, Coppersmith,
  // Hassner).
  while current.states.any(state => state.weight != current.states[0].weight) {
    rounds += 1
    if rounds >= max_window { fail Refusal.window_too_wide }
    current = split_round(current, degree, edit rng).smallest_sink()
  }

  for edit state in current.states { state.weight = 1 }
  current
}

fn split_round(before: Graph, degree: Size, edit rng: Rng) -> Graph {
  order = Order.all[rng.below(Order.all.size)]
  var round = Round { before, degree, order, rng: random.new(rng.next()), parts: [] }
  var children = List.filled(before.states.size, List<Size>())

  // Small states go first, since their parts are the likeliest to fit inside other states.
  for at in indexes(children.size)
      .sorted_by(at => (before.states[at].weight, before.states[at].edges.size)) {
    children[at] = round.divide(before.states[at])
    if round.parts.size > max_states { fail Refusal.too_many_states }
  }

  check_edge_count(round.parts.sum(part => part.edges.sum(edge => children[edge.target].size)))
  Graph {
    states: round.parts.map(part => {
      var edges = List<Edge>()
      for edge in part.edges {
        for target in children[edge.target] { edges.push(Edge { word: edge.word, target }) }
      }

      edges.sort()
      State { weight: part.weight, edges }
    }),
  }
}

// The parts are the next graph's states, but their edges still lead to the states of `before`.
type Round { before: read Graph, degree: Size, order: Order, rng: Rng, parts: List<State> }

// Returns the parts that a state becomes.
fn Round.divide(edit self, take state: State) -> List<Size> {
  var rest = state, children = List<Size>()
  for at in 0..@parts.size {
    if @share(at, edit rest) { children.push(at) }
  }

  while rest.weight > 0 {
    part = @peel(rest) else rest
    rest = rest.without(part)
    children.push(@parts.size)
    @parts.push(part)
  }

  children
}

// Uses a part of an earlier state as a part of this one too, if they have enough edges in common.
// The part gives up its other edges.
fn Round.share(edit self, at: Size, edit rest: State) -> Bool {
  weight = @parts[at].weight
  if weight > rest.weight { return false }
  var common = State { weight, edges: graph.common_edges(@parts[at].edges, rest.edges) }
  if @slack(common) < 0 { return false }
  if @slack(common) > @slack(rest) {
    trimmed = @take_part(common.edges, @degree * weight, 1, @slack(rest)) else return false
    common.edges = trimmed.edges
  }

  rest = rest.without(common)
  @parts[at] = common
  true
}

// How much more a state's targets weigh than they need to.
fn Round.slack(self, state: State) -> Int { @before.weigh(state.edges) - @degree * state.weight }

// Finds the lightest part that can be taken from a state, if both are to have enough edges.
fn Round.peel(edit self, state: State) -> State? {
  if state.weight == 1 { return none }
  @take_part(state.edges, @degree, state.weight / 2, @slack(state))
}

fn Round.take_part(edit self, edges: [Edge], unit: Size, max_weight: Size, slack: Int) -> State? {
  var dealt = copy edges
  match @order {
    :low_words => {}
    :high_words => dealt.reverse()
    :heavy_targets => dealt.sort_by_int(edge => -@before.states[edge.target].weight)
    :shuffled => @rng.shuffle(edit dealt)
  }

  weights = dealt.map(edge => @before.states[edge.target].weight)
  (weight, chosen) = try choose(weights, unit, max_weight, slack)
  State { weight, edges: chosen.map(at => dealt[at]).sorted() }
}

// Chooses items that add up to `multiple * unit`, or at most `slack` more, for the least multiple
// from 1 to `max_multiple`. Returns that multiple and the items' positions. It favors early items.
fn choose(weights: [Size], unit: Size, max_multiple: Size, slack: Int) -> (Size, List<Size>)? {
  if choose_greedily(weights, unit, slack) is some(chosen) { return (1, chosen) }

  var counts = Map<Size, Int>()
  for weight in weights { counts.increment(weight) }
  heaviest = try weights.max()
  last_items = reachable_sums(counts, max_multiple * unit + heaviest)
  for multiple in 1..=max_multiple {
    needed = multiple * unit
    for sum in needed..=needed + min(slack, heaviest) {
      if last_items[sum] is not none { return (multiple, items_of_sum(weights, last_items, sum)) }
    }
  }

  none
}

fn choose_greedily(weights: [Size], needed: Size, slack: Int) -> List<Size>? {
  var chosen = List<Size>(), sum = 0
  for at, weight in weights {
    if sum + weight > needed + slack { continue }
    chosen.push(at)
    sum += weight
    if sum >= needed { return chosen }
  }

  none
}

// For each sum up to `limit` that some of the items make, gives the weight of the last of them.
// `counts` says how many items have each weight.
fn reachable_sums(counts: Map<Size, Int>, limit: Size) -> List<Size?> {
  var last_items = List<Size?>.filled(limit + 1, none), used = List.filled(limit + 1, 0)
  last_items[0] = 0
  for weight, count in counts {
    used.fill(0)
    for sum in weight..=limit {
      if last_items[sum] is none
          and last_items[sum - weight] is not none
          and used[sum - weight] < count {
        last_items[sum] = weight
        used[sum] = used[sum - weight] + 1
      }
    }
  }

  last_items
}

fn items_of_sum(weights: [Size], last_items: [Size?], sum: Size) -> List<Size> {
  var wanted = Map<Size, Int>(), left = sum
  while left > 0 {
    weight = last_items[left] else panic("a sum without its last item is reachable too")
    wanted.increment(weight)
    left -= weight
  }

  var chosen = List<Size>()
  for at, weight in weights {
    if edit wanted.get(weight) is some(count) and count > 0 {
      count -= 1
      chosen.push(at)
    }
  }

  chosen
}
