import ./merging
import ./request { max_window }
import ./samples { Sample }

test "MFM is decoded a word at a time" {
  expect Sample.mfm.labeled().window == Window { memory: 0, lookahead: 0 }
}

// Lists every path that's as long as the window.
test "paths with the same codewords have the same label where the window decodes" {
  sample = each(Sample.all)
  Labeled { machine, window } = sample.labeled()
  expect machine.states.all(state => state.edges.size == 1 << sample.data_bits)

  var paths = indexes(machine.states.size).map(state => (state, List<u32>(), List<Int>()))
  for _ in 0..window.words() {
    paths = paths.flat_map(((state, words, labels)) => indexes(1 << sample.data_bits).map(label => {
      edge = machine.states[state].edges[label]
      (edge.target, words + [edge.word], labels + [Int(label)])
    }))
  }

  var decoded = Map<List<u32>, Int>()
  for (_, words, labels) in paths {
    expect decoded.get_or_insert(words, labels[window.memory]) == labels[window.memory]
  }
}

test "a window that's too narrow has no labels" {
  expect label(merging.merge(Sample.two_seven.split(), 2), 2, 3) is none
}

// State 0 starts two chains with the same word, and only their last words tell them apart.
fn fork(window: Size) -> Graph {
  length = window - 1
  var states: List<State> = [state_with((0, 1), (0, 1 + length))]
  for chain in 0..2 {
    for _ in 1..length {
      states.push(state_with((1, states.size + 1), (2, states.size + 1)))
    }

    states.push(state_with((3 + 2 * chain, 0), (4 + 2 * chain, 0)))
  }

  Graph { states }
}

fn state_with(first: (Int, Int), second: (Int, Int)) -> State {
  State {
    weight: 1,
    edges: [first, second].map(((word, to)) => Edge { word: u32(word), target: u32(to) }),
  }
}

test "a window may have 32 words, but not 33" {
  expect label(fork(32), 2, max_window)?.window == Window { memory: 0, lookahead: 31 }
  expect label(fork(33), 2, max_window) is none
}
