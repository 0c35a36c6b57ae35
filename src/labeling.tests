import ./merging
import ./samples { Sample }

test "MFM is decoded a word at a time" {
  expect Sample.mfm.labeled().window == Window { memory: 0, lookahead: 0 }
}

// Lists every path that's as long as the window.
test "paths with the same codewords have the same label where the window decodes" {
  sample = each(Sample.all)
  Labeled { machine, window } = sample.labeled()
  expect machine.states.all(state => state.edges.size == 1 << sample.data_bits)

  var paths = indexes(machine.states.size).map(state => (state, List<u32>(), List<Int>()))
  for _ in 0..window.words() {
    paths = paths.flat_map(((state, words, labels)) => indexes(1 << sample.data_bits).map(label => {
      edge = machine.states[state].edges[label]
      (edge.target, words + [edge.word], labels + [Int(label)])
    }))
  }

  var decoded = Map<List<u32>, Int>()
  for (_, words, labels) in paths {
    expect decoded.get_or_insert(words, labels[window.memory]) == labels[window.memory]
  }
}

test "a window that's too narrow has no labels" {
  expect label(merging.merge(Sample.two_seven.split(), 2), 2, 3) is none
}
