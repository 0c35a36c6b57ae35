// The weighted graph that's split and merged until it's an encoder.
import ./power { Power }
import ./request { Refusal, Request, max_edges }

pub data Edge { word: u32, target: Size }
pub Edge is Ordered

// Its weight is how many of the encoder's states it will become. Until its edges are labeled, they
// are sorted.
pub data State { weight: Size, edges: List<Edge> }

pub data Graph { states: List<State> }

// Lists the edges of the raised graph, between the states that the eigenvector keeps.
pub fn Graph.new(wanted: Request, raised: Power, weights: [Size]) -> Graph {
  stand_ins = find_stand_ins(wanted.limits.shortest, weights)
  kept = indexes(weights.size).filter(run => weights[run] > 0 and stand_ins[run] == run)
  check_edge_count(kept.sum(run => raised.rows[run].sum(bundle => bundle.count)))

  var graph = Graph { states: weights.map(weight => State { weight, edges: [] }) }
  for run in kept {
    for (word, end) in power.list_words(wanted.limits, run, wanted.rate.word_bits) {
      if weights[end] > 0 {
        graph.states[run].edges.push(Edge { word, target: stand_ins[end] })
      }
    }
  }

  graph.restricted_to(kept).smallest_sink()
}

// Once the shortest run has passed, whatever may follow more zeros may follow fewer. So of the
// states there that weigh the same, the last can stand in for all. Returns each state's stand-in.
fn find_stand_ins(shortest: Size, weights: [Size]) -> List<Size> {
  List.filled_by(weights.size, run => {
    if run < shortest { return run }
    weights.find_last_where(weight => weight == weights[run]) else panic("a weight finds itself")
  })
}

// What's left when some of a state's edges and weight are taken away.
pub fn State.without(self, part: State) -> State {
  State { weight: @weight - part.weight, edges: select(@edges, part.edges, is_shared: false) }
}

pub fn common_edges(first: [Edge], second: [Edge]) -> List<Edge> {
  select(first, second, is_shared: true)
}

// Returns the edges that are among the others, or those that aren't. Both lists are sorted.
fn select(edges: [Edge], others: [Edge], is_shared: Bool) -> List<Edge> {
  var selected = List<Edge>(), at = 0
  for edge in edges {
    while at < others.size and others[at] < edge { at += 1 }
    if (at < others.size and others[at] == edge) == is_shared { selected.push(edge) }
  }

  selected
}

pub fn check_edge_count(count: Int) {
  if count > max_edges { fail Refusal.too_many_edges }
}

pub fn Graph.edge_count(self) -> Int { @states.sum(state => state.edges.size) }

// The total weight of the edges' targets.
pub fn Graph.weigh(self, edges: [Edge]) -> Int { edges.sum(edge => @states[edge.target].weight) }

// Returns the lightest set of states that no edge leaves. Each of them can reach all the others.
pub fn Graph.smallest_sink(self) -> Graph {
  successors = @states.map(state => Set.of(state.edges.map(edge => edge.target)).keys())
  closed_sets = List.filled_by(@states.size, start => reachable(successors, start))
  lightest = closed_sets.min_by(members => members.sum(member => @states[member].weight))
  @restricted_to(lightest else panic("a graph has a state"))
}

fn reachable(successors: [List<Size>], start: Size) -> List<Size> {
  var is_seen = List.filled(successors.size, false), found: List<Size> = [start], done = 0
  is_seen[start] = true
  while done < found.size {
    for next in successors[found[done]] {
      if not replace(edit is_seen[next], true) { found.push(next) }
    }

    done += 1
  }

  found.sorted()
}

// Keeps these states, which no edge may leave, and numbers them in the order given.
pub fn Graph.restricted_to(self, kept: [Size]) -> Graph {
  var numbers = List<Size?>.filled(@states.size, none)
  for number, state in kept { numbers[state] = number }

  var states = kept.map(state => @states[state])
  for edit state in states {
    for edit edge in state.edges {
      edge.target = numbers[edge.target] else panic("no edge leaves the states that are kept")
    }
  }

  Graph { states }
}

pub fn indexes(count: Size) -> List<Size> { List.filled_by(count, index => index) }
