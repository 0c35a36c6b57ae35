// State merging, once splitting is done. Two states that have `degree` edges in common are
// equivalent as far as an encoder cares, so one state with just those edges can stand for both.
import ./graph { Graph, State, indexes }

pub fn merge(take start: Graph, degree: Size) -> Graph {
  var current = start
  loop {
    // A merge makes edges equal that weren't, which can allow another.
    merged = merge_once(current, degree)
    if merged.states.size == current.states.size { return current }
    current = merged.smallest_sink()
  }
}

fn merge_once(before: Graph, degree: Size) -> Graph {
  var states = List<State>(), numbers = List<Size>()
  for state in before.states {
    number = states.find_where(kept => graph.common_edges(kept.edges, state.edges).size >= degree)
    if number is some(at) {
      states[at].edges = graph.common_edges(states[at].edges, state.edges)
      numbers.push(at)
    } else {
      numbers.push(states.size)
      states.push(state)
    }
  }

  // No edges fall together here. If one word led from a state to two that have an edge in common,
  // no decoder could tell those paths apart, and splitting never makes such a graph.
  for edit state in states {
    for edit edge in state.edges { edge.target = numbers[edge.target] }
    state.edges.sort()
  }

  Graph { states }
}
