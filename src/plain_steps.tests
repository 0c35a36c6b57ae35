// The plain versions of varying, splitting, merging and labeling. The fast ones have to give
// exactly the graphs that these do, and their modules have the comments.
import random { Rng }
import ./confusion { Window }
import ./eigenvector
import ./graph { Edge, Graph, State, check_edge_count, indexes }
import ./labeling { Labeled }
import ./power { Power }
import ./request { Refusal, max_states, max_window }

fn without(state: State, part: State) -> State {
  State {
    weight: state.weight - part.weight,
    edges: select(state.edges, part.edges, is_shared: false),
  }
}

fn common_edges(first: [Edge], second: [Edge]) -> List<Edge> {
  select(first, second, is_shared: true)
}

fn select(edges: [Edge], others: [Edge], is_shared: Bool) -> List<Edge> {
  var selected = List<Edge>(), at = 0
  for edge in edges {
    while at < others.size and others[at] < edge { at += 1 }
    if (at < others.size and others[at] == edge) == is_shared { selected.push(edge) }
  }

  selected
}

fn smallest_sink(whole: Graph) -> Graph {
  successors = whole.states.map(state => Set.of(state.edges.map(edge => Size(edge.target))).keys())
  closed_sets = List.filled_by(whole.states.size, start => reachable(successors, start))
  lightest = closed_sets.min_by(members => members.sum(member => whole.states[member].weight))
  restricted_to(whole, lightest else panic("a graph has a state"))
}

fn reachable(successors: [List<Size>], start: Size) -> List<Size> {
  var is_seen = List.filled(successors.size, false), found: List<Size> = [start], done = 0
  is_seen[start] = true
  while done < found.size {
    for next in successors[found[done]] {
      if not replace(edit is_seen[next], true) { found.push(next) }
    }

    done += 1
  }

  found.sorted()
}

fn restricted_to(whole: Graph, kept: [Size]) -> Graph {
  var numbers = List<u32?>.filled(whole.states.size, none)
  for number, state in kept { numbers[state] = u32(number) }

  var states = kept.map(state => whole.states[state])
  for edit state in states {
    for edit edge in state.edges {
      edge.target = numbers[edge.target] else panic("no edge leaves the states that are kept")
    }
  }

  Graph { states }
}

type Order = low_words | high_words | heavy_targets | shuffled

pub fn split(take start: Graph, degree: Size, edit rng: Rng) -> Graph {
  var current = start, rounds = 0

  while current.states.any(state => state.weight != current.states[0].weight) {
    rounds += 1
    if rounds >= max_window { fail Refusal.window_too_wide }
    current = smallest_sink(split_round(current, degree, edit rng))
  }

  for edit state in current.states { state.weight = 1 }
  current
}

fn split_round(before: Graph, degree: Size, edit rng: Rng) -> Graph {
  order = Order.all[rng.below(Order.all.size)]
  var round = Round { before, degree, order, rng: random.new(rng.next()), parts: [] }
  var children = List.filled(before.states.size, List<Size>())

  for at in indexes(children.size)
      .sorted_by(at => (before.states[at].weight, before.states[at].edges.size)) {
    children[at] = round.divide(before.states[at])
    if round.parts.size > max_states { fail Refusal.too_many_states }
  }

  check_edge_count(round.parts.sum(part => part.edges.sum(edge => children[edge.target].size)))
  Graph {
    states: round.parts.map(part => {
      var edges = List<Edge>()
      for edge in part.edges {
        for target in children[edge.target] {
          edges.push(Edge { word: edge.word, target: u32(target) })
        }
      }

      edges.sort()
      State { weight: part.weight, edges }
    }),
  }
}

type Round { before: read Graph, degree: Size, order: Order, rng: Rng, parts: List<State> }

fn Round.divide(edit self, take state: State) -> List<Size> {
  var rest = state, children = List<Size>()
  for at in 0..@parts.size {
    if @share(at, edit rest) { children.push(at) }
  }

  while rest.weight > 0 {
    part = @peel(rest) else rest
    rest = without(rest, part)
    children.push(@parts.size)
    @parts.push(part)
  }

  children
}

fn Round.share(edit self, at: Size, edit rest: State) -> Bool {
  weight = @parts[at].weight
  if weight > rest.weight { return false }
  var common = State { weight, edges: common_edges(@parts[at].edges, rest.edges) }
  if @slack(common) < 0 { return false }
  if @slack(common) > @slack(rest) {
    trimmed = @take_part(common.edges, @degree * weight, 1, @slack(rest)) else return false
    common.edges = trimmed.edges
  }

  rest = without(rest, common)
  @parts[at] = common
  true
}

fn Round.slack(self, state: State) -> Int { @before.weigh(state.edges) - @degree * state.weight }

fn Round.peel(edit self, state: State) -> State? {
  if state.weight == 1 { return none }
  @take_part(state.edges, @degree, state.weight / 2, @slack(state))
}

fn Round.take_part(edit self, edges: [Edge], unit: Size, max_weight: Size, slack: Int) -> State? {
  var dealt = copy edges
  match @order {
    :low_words => {}
    :high_words => dealt.reverse()
    :heavy_targets => dealt.sort_by_int(edge => -@before.states[edge.target].weight)
    :shuffled => @rng.shuffle(edit dealt)
  }

  weights = dealt.map(edge => @before.states[edge.target].weight)
  (weight, chosen) = try choose(weights, unit, max_weight, slack)
  State { weight, edges: chosen.map(at => dealt[at]).sorted() }
}

fn choose(weights: [Size], unit: Size, max_multiple: Size, slack: Int) -> (Size, List<Size>)? {
  if choose_greedily(weights, unit, slack) is some(chosen) { return (1, chosen) }

  var counts = Map<Size, Int>()
  for weight in weights { counts.increment(weight) }
  heaviest = try weights.max()
  last_items = reachable_sums(counts, max_multiple * unit + heaviest)
  for multiple in 1..=max_multiple {
    needed = multiple * unit
    for sum in needed..=needed + min(slack, heaviest) {
      if last_items[sum] is not none { return (multiple, items_of_sum(weights, last_items, sum)) }
    }
  }

  none
}

fn choose_greedily(weights: [Size], needed: Size, slack: Int) -> List<Size>? {
  var chosen = List<Size>(), sum = 0
  for at, weight in weights {
    if sum + weight > needed + slack { continue }
    chosen.push(at)
    sum += weight
    if sum >= needed { return chosen }
  }

  none
}

fn reachable_sums(counts: Map<Size, Int>, limit: Size) -> List<Size?> {
  var last_items = List<Size?>.filled(limit + 1, none), used = List.filled(limit + 1, 0)
  last_items[0] = 0
  for weight, count in counts {
    used.fill(0)
    for sum in weight..=limit {
      if last_items[sum] is none
          and last_items[sum - weight] is not none
          and used[sum - weight] < count {
        last_items[sum] = weight
        used[sum] = used[sum - weight] + 1
      }
    }
  }

  last_items
}

fn items_of_sum(weights: [Size], last_items: [Size?], sum: Size) -> List<Size> {
  var wanted = Map<Size, Int>(), left = sum
  while left > 0 {
    weight = last_items[left] else panic("a sum without its last item is reachable too")
    wanted.increment(weight)
    left -= weight
  }

  var chosen = List<Size>()
  for at, weight in weights {
    if edit wanted.get(weight) is some(count) and count > 0 {
      count -= 1
      chosen.push(at)
    }
  }

  chosen
}

pub fn merge(take start: Graph, degree: Size) -> Graph {
  var current = start
  loop {
    merged = merge_once(current, degree)
    if merged.states.size == current.states.size { return current }
    current = smallest_sink(merged)
  }
}

fn merge_once(before: Graph, degree: Size) -> Graph {
  var states = List<State>(), numbers = List<Size>()
  for state in before.states {
    number = states.find_where(kept => common_edges(kept.edges, state.edges).size >= degree)
    if number is some(at) {
      states[at].edges = common_edges(states[at].edges, state.edges)
      numbers.push(at)
    } else {
      numbers.push(states.size)
      states.push(state)
    }
  }

  for edit state in states {
    for edit edge in state.edges { edge.target = u32(numbers[edge.target]) }
    state.edges.sort()
  }

  Graph { states }
}

data Arc { source: Size, index: Size, target: Size }

type Pairs = List<List<Bool>>

type Confusion { groups: List<List<Arc>>, same_past: List<Pairs>, same_future: List<Pairs> }

fn Confusion.new(machine: Graph, max_words: Size) -> Confusion {
  var by_word = Map<u32, List<Arc>>()
  for source, state in machine.states {
    for index, edge in state.edges {
      by_word.get_or_insert(edge.word, []).push(Arc { source, index, target: edge.target })
    }
  }

  groups = by_word.values()

  forward = Set.of(groups.map(arcs => arcs.map(arc => (arc.source, arc.target)))).keys()
  backward = forward.map(steps => steps.map(((from, to)) => (to, from)))
  Confusion {
    same_past: follow_pairs(forward, machine.states.size, max_words),
    same_future: follow_pairs(backward, machine.states.size, max_words),
    groups,
  }
}

fn follow_pairs(words: [List<(Size, Size)>], states: Size, max_words: Size) -> List<Pairs> {
  var levels: List<Pairs> = [List.filled(states, List.filled(states, true))]
  while levels.size < max_words {
    last = levels[levels.size - 1]
    var next = List.filled(states, List.filled(states, false))
    for steps in words {
      for (from, to) in steps {
        for (other_from, other_to) in steps { next[to][other_to] |= last[from][other_from] }
      }
    }

    if next == last { break }
    levels.push(next)
  }

  levels
}

fn Confusion.windows(self, max_words: Size) -> List<Window> {
  var all = List<Window>()
  for memory in 0..@same_past.size {
    for lookahead in 0..@same_future.size { all.push(Window { memory, lookahead }) }
  }

  all.filter(window => window.words() <= max_words).sorted_by(window => window.words())
}

fn Confusion.classes(self, window: Window) -> List<List<Arc>> {
  past = @same_past[window.memory]
  future = @same_future[window.lookahead]
  var classes = List<List<Arc>>()
  for group in @groups {
    var waiting = copy group
    while waiting.pop() is some(first) {
      var class: List<Arc> = [first], done = 0
      while done < class.size {
        arc = class[done]
        for at in reverse 0..waiting.size {
          if past[arc.source][waiting[at].source] and future[arc.target][waiting[at].target] {
            class.push(waiting.swap_remove(at))
          }
        }

        done += 1
      }

      classes.push(class)
    }
  }

  classes
}

const labels_tried = 256

pub fn label(machine: Graph, degree: Size, max_words: Size) -> Labeled? {
  var best = try label_once(machine, degree, max_words)

  if best.machine.edge_count() < machine.edge_count() {
    if label_once(best.machine, degree, best.window.words() - 1) is some(narrower) {
      best = narrower
    }
  }

  best
}

fn label_once(machine: Graph, degree: Size, max_words: Size) -> Labeled? {
  alike = Confusion.new(machine, max_words)
  for window in alike.windows(max_words) {
    if label_classes(machine, alike.classes(window), degree) is some(labeled) {
      return Labeled { machine: smallest_sink(labeled), window }
    }
  }

  none
}

fn label_classes(machine: Graph, take classes: List<List<Arc>>, degree: Size) -> Graph? {
  classes.sort_by_int(class => -class.size)
  var classes_at = List.filled(machine.states.size, List<Size>())
  for id, class in classes {
    for arc in class {
      if classes_at[arc.source].last() != id { classes_at[arc.source].push(id) }
    }
  }

  if classes_at.any(ids => ids.size < degree) { return none }

  var labels = Labels.new(machine.states.size, degree)
  var is_labeled = List.filled(classes.size, false), waiting = indexes(machine.states.size)
  while waiting.find_max_by(state => labels.counts[state]) is some(at) {
    state = waiting.swap_remove(at)
    var free = indexes(degree).filter(label => labels.edges[state][label] is none), cursor = 0
    for id in classes_at[state] {
      if free.is_empty() { break }
      if replace(edit is_labeled[id], true) { continue }
      cursor = labels.least_clashing(classes[id], free, cursor)
      labels.give(classes[id], free.swap_remove(cursor))
    }

    if not free.is_empty() { return none }
  }

  Graph {
    states: List.filled_by(machine.states.size, state => State {
      weight: 1,
      edges: labels.edges[state].map(
        index => machine.states[state].edges[index else panic("no label is free")]
      ),
    }),
  }
}

type Labels { edges: List<List<Size?>>, counts: List<Int> }

fn Labels.new(states: Size, degree: Size) -> Labels {
  Labels {
    edges: List.filled(states, List<Size?>.filled(degree, none)),
    counts: List.filled(states, 0),
  }
}

fn Labels.least_clashing(self, class: [Arc], free: [Size], start: Size) -> Size {
  var best: Size = 0, fewest = Int.max_value()
  for step in 0..min(free.size, labels_tried) {
    at = (start + step) % free.size
    clashes = class.count(arc => @edges[arc.source][free[at]] is not none)
    if clashes == 0 { return at }
    if clashes < fewest { (best, fewest) = (at, clashes) }
  }

  best
}

fn Labels.give(edit self, class: [Arc], label: Size) {
  for arc in class {
    if @edges[arc.source][label] is none {
      @edges[arc.source][label] = arc.index
      @counts[arc.source] += 1
    }
  }
}

pub fn vary(power: Power, degree: Size, lightest: [Size], edit rng: Rng) -> List<Size> {
  require degree > 0

  heaviest = lightest.max() else panic("a graph has a state")
  ceiling = heaviest + rng.below(2) * rng.below(heaviest / 2 + 3)
  var weights = eigenvector.largest_within(power, degree, List.filled(lightest.size, ceiling))
    else panic("the lightest is within the ceiling")
  for _ in 0..rng.below(12) {
    in_use = indexes(weights.size).filter(state => weights[state] > 0)
    lowered = in_use[rng.below(in_use.size)]
    ceilings: List<Size> = List.filled_by(weights.size, state => {
      weights[state] - Int(state >= lowered and weights[state] == weights[lowered])
    })

    if eigenvector.largest_within(power, degree, ceilings) is some(lighter) { weights = lighter }
  }

  weights
}
