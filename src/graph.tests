import ./samples { Sample }

test "states that weigh the same share a stand-in" {
  // The eigenvector is 2, 3, 3, 3, 2, 2, 2, 1, and state 0 is short of the shortest run.
  expect find_stand_ins(1, [2, 3, 3, 3, 2, 2, 2, 1]) == [0, 3, 3, 3, 6, 6, 6, 7]
  expect Sample.one_seven.graph().states.map(state => state.weight) == [2, 3, 2]
}

test "the raised graph keeps the limits, and has enough edges" {
  sample = each(Sample.all)
  expect sample.allows_every_path(sample.graph()) and sample.has_enough_edges(sample.graph())
}

fn leading_to(targets: [u32]) -> State {
  State { weight: 1, edges: targets.map(target => Edge { word: 0, target }) }
}

test "the smallest sink leaves out what only leads to it, and larger sinks" {
  graph = Graph { states: [leading_to([1, 3]), leading_to([2]), leading_to([1]), leading_to([3])] }
  expect graph.smallest_sink().states == [leading_to([0])]
}
