// State merging, once splitting is done. Two states that have `degree` edges in common are
// equivalent as far as an encoder cares, so one state with just those edges can stand for both.
import ./graph { Edge, Graph, Sketch, State }

pub fn merge(take start: Graph, degree: Size) -> Graph {
  var current = start
  loop {
    // A merge makes edges equal that weren't, which can allow another.
    count = current.states.size
    current = merge_once(current, degree)
    if current.states.size == count { return current }
    current = current.smallest_sink()
  }
}

fn merge_once(take before: Graph, degree: Size) -> Graph {
  var states = List<State>()
  var sketches = List<Sketch>()
  var numbers = List<u32>()
  var common = List<Edge>()
  for state in take before.states {
    sketch = Sketch.of(state.edges)
    var number = states.size
    for at, kept in states {
      if kept.edges.size - sketches[at].missing_from(sketch) < degree { continue }
      common.clear()
      common.extend(kept.edges)
      graph.select(edit common, state.edges, is_shared: true)
      if common.size >= degree {
        number = at
        break
      }
    }

    numbers.push(u32(number))
    if number < states.size {
      sketches[number] = Sketch.of(common)
      swap(edit states[number].edges, edit common)
    } else {
      sketches.push(sketch)
      states.push(state)
    }
  }

  // No edges fall together here. If one word led from a state to two that have an edge in common,
  // no decoder could tell those paths apart, and splitting never makes such a graph.
  for edit state in states {
    for edit edge in state.edges { edge.target = numbers[edge.target] }
    graph.sort_targets(edit state.edges)
  }

  Graph { states }
}
