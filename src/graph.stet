// The weighted graph that's split and merged until it's an encoder.
import ./power { Power }
import ./request { Refusal, Request, max_edges }
import ./states { States }

pub data Edge { word: u32, target: u32 }
pub Edge is Ordered

// Edges are in the same order as their keys.
pub inline fn Edge.key(self) -> u64 { (u64(@word) << 32) | u64(@target) }

// Its weight is how many of the encoder's states it will become. Until its edges are labeled, they
// are sorted.
pub data State { weight: Size, edges: List<Edge> }

pub data Graph { states: List<State> }

// Lists the edges of the raised graph, between the states that the eigenvector keeps.
pub fn Graph.new(wanted: Request, raised: Power, weights: [Size]) -> Graph {
  stand_ins = find_stand_ins(wanted.limits.shortest, weights)
  kept = indexes(weights.size).filter(run => weights[run] > 0 and stand_ins[run] == run)
  check_edge_count(kept.sum(run => raised.rows[run].sum(bundle => bundle.count)))

  var graph = Graph { states: weights.map(weight => State { weight, edges: [] }) }
  for run in kept {
    for (word, end) in power.list_words(wanted.limits, run, wanted.rate.word_bits) {
      if weights[end] > 0 {
        graph.states[run].edges.push(Edge { word, target: u32(stand_ins[end]) })
      }
    }
  }

  graph.restricted_to(kept).smallest_sink()
}

// Once the shortest run has passed, whatever may follow more zeros may follow fewer. So of the
// states there that weigh the same, the last can stand in for all. Returns each state's stand-in.
fn find_stand_ins(shortest: Size, weights: [Size]) -> List<Size> {
  List.filled_by(weights.size, run => {
    if run < shortest { return run }
    weights.find_last_where(weight => weight == weights[run]) else panic("a weight finds itself")
  })
}

// Takes away a part's weight and edges.
pub fn State.remove(edit self, part: State) {
  @weight -= part.weight
  select(edit @edges, part.edges, is_shared: false)
}

// Keeps the edges that are among the others, or those that aren't. Both lists are sorted.
pub inline fn select(edit edges: List<Edge>, others: [Edge], is_shared: Bool) {
  var at = 0
  edges.retain(edge => {
    while at < others.size and others[at].key() < edge.key() { at += 1 }
    (at < others.size and others[at].key() == edge.key()) == is_shared
  })
}

// Sorts edges whose words are in order already.
pub fn sort_targets(edit edges: [Edge]) {
  for at in 1..edges.size {
    edge = edges[at]
    var place = at
    while place > 0 and edges[place - 1].key() > edge.key() {
      edges[place] = edges[place - 1]
      place -= 1
    }

    edges[place] = edge
  }
}

// Has a bit for each edge, though edges may share one. It shows quickly that two lists of edges are
// far from the same, as nearly all are.
pub type Sketch { bits: u64 }

pub fn Sketch.of(edges: [Edge]) -> Sketch {
  var bits: u64 = 0
  for edge in edges {
    bits |= u64(1) << Int((edge.key() *% 0x9e37_79b9_7f4a_7c15) >> 58)
  }

  Sketch { bits }
}

// At least this many of its edges aren't among the other's.
pub inline fn Sketch.missing_from(self, other: Sketch) -> Int { (@bits & ~other.bits).count_ones() }

pub fn check_edge_count(count: Int) {
  if count > max_edges { fail Refusal.too_many_edges }
}

pub fn Graph.edge_count(self) -> Int { @states.sum(state => state.edges.size) }

// The total weight of the edges' targets.
pub fn Graph.weigh(self, edges: [Edge]) -> Int { edges.sum(edge => @states[edge.target].weight) }

// Returns the lightest set of states that no edge leaves. Each of them can reach all the others.
pub fn Graph.smallest_sink(take self) -> Graph {
  var successors = List.filled(@states.size, States {}), predecessors = copy successors
  for source, state in @states {
    var targets = States {}
    for edge in state.edges { targets.add(edge.target) }
    targets.each(target => predecessors[target].add(source))
    successors[source] = targets
  }

  // A state that leads to another is in a sink only if that one is in the same.
  var settled = States {}, lightest = List<Size>(), least_weight = Int.max_value()
  for start in 0..@states.size {
    if settled.has(start) { continue }
    (ahead, behind) = (reachable(successors, start), reachable(predecessors, start))
    settled.add_all(behind)
    if not ahead.without(behind).is_empty() { continue }

    var members = List<Size>()
    ahead.each(member => members.push(member))
    weight = members.sum(member => @states[member].weight)
    if weight < least_weight { (lightest, least_weight) = (members, weight) }
  }

  if lightest.size == @states.size { self } else { @restricted_to(lightest) }
}

fn reachable(neighbors: [States], start: Size) -> States {
  var found = States {}, newest = States {}
  newest.add(start)
  while not newest.is_empty() {
    found.add_all(newest)
    newest = newest.image(neighbors).without(found)
  }

  found
}

// Keeps these states, which no edge may leave, and numbers them in the order given.
fn Graph.restricted_to(take self, kept: [Size]) -> Graph {
  var all = take @states, numbers = List<u32?>.filled(all.size, none)
  for number, state in kept { numbers[state] = u32(number) }

  var states = kept.map(state => replace(edit all[state], State { weight: 0, edges: [] }))
  for edit state in states {
    for edit edge in state.edges {
      edge.target = numbers[edge.target] else panic("no edge leaves the states that are kept")
    }
  }

  Graph { states }
}

pub fn indexes(count: Size) -> List<Size> { List.filled_by(count, index => index) }
