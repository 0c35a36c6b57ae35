import ./graph { Edge }
import ./samples { Sample }

fn state_with(edges: [(u32, u32)]) -> State {
  State { weight: 1, edges: edges.map(((word, target)) => Edge { word, target }) }
}

test "one merge makes way for another" {
  // States 2 and 3 have two edges in common. Once they're merged, so do states 0 and 1.
  before = Graph {
    states: [
      state_with([(1, 2), (2, 1)]),
      state_with([(1, 3), (2, 1)]),
      state_with([(3, 0), (4, 1), (5, 0)]),
      state_with([(3, 0), (4, 1)]),
    ],
  }

  expect merge(before, 2).states == [state_with([(1, 1), (2, 0)]), state_with([(3, 0), (4, 0)])]
}

test "merging leaves each state enough distinct edges, and keeps the limits" {
  sample = each(Sample.all)
  degree = 1 << sample.data_bits
  after = merge(sample.split(each(0..6)), degree)
  expect after.states.all(state => Set.of(state.edges).size >= degree)
  expect sample.allows_every_path(after)
}
