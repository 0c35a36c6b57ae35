// Which edges a decoder can't tell apart through a window. Those have to stand for the same data.
import ./graph { Graph, indexes }

// The codewords that a decoder reads before and after the one that it's decoding.
pub data Window { memory: Size, lookahead: Size }

pub fn Window.words(self) -> Size { @memory + 1 + @lookahead }

// An edge, by the state that it leaves and its position there.
pub data Arc { source: Size, index: Size, target: Size }

// A relation on states, as a square matrix.
type Pairs = List<List<Bool>>

pub type Confusion {
  // The edges of each codeword.
  groups: List<List<Arc>>,
  // At n, the states that the same n words can lead to. It ends when more words change nothing.
  same_past: List<Pairs>,
  // At n, the states that the same n words can follow.
  same_future: List<Pairs>,
}

// Prepares for windows of up to `max_words`.
pub fn Confusion.new(machine: Graph, max_words: Size) -> Confusion {
  var by_word = Map<u32, List<Arc>>()
  for source, state in machine.states {
    for index, edge in state.edges {
      by_word.get_or_insert(edge.word, []).push(Arc { source, index, target: edge.target })
    }
  }

  groups = by_word.values()

  // Long words are many, but most join the same states as some other word does.
  forward = Set.of(groups.map(arcs => arcs.map(arc => (arc.source, arc.target)))).keys()
  backward = forward.map(steps => steps.map(((from, to)) => (to, from)))
  Confusion {
    same_past: follow_pairs(forward, machine.states.size, max_words),
    same_future: follow_pairs(backward, machine.states.size, max_words),
    groups,
  }
}

// `words` has each word's steps from one state to another.
fn follow_pairs(words: [List<(Size, Size)>], states: Size, max_words: Size) -> List<Pairs> {
  var levels: List<Pairs> = [List.filled(states, List.filled(states, true))]
  while levels.size < max_words {
    last = levels[levels.size - 1]
    var next = List.filled(states, List.filled(states, false))
    for steps in words {
      for (from, to) in steps {
        for (other_from, other_to) in steps { next[to][other_to] |= last[from][other_from] }
      }
    }

    if next == last { break }
    levels.push(next)
  }

  levels
}

// Lists the windows worth trying, narrowest first. Any other sees no more than one of these.
pub fn Confusion.windows(self, max_words: Size) -> List<Window> {
  var all = List<Window>()
  for memory in 0..@same_past.size {
    for lookahead in 0..@same_future.size { all.push(Window { memory, lookahead }) }
  }

  all.filter(window => window.words() <= max_words).sorted_by(window => window.words())
}

// Divides the edges into classes, so that two that can look alike in the window are in one class.
pub fn Confusion.classes(self, window: Window) -> List<List<Arc>> {
  past = @same_past[window.memory]
  future = @same_future[window.lookahead]
  var classes = List<List<Arc>>()
  for group in @groups {
    var waiting = copy group
    while waiting.pop() is some(first) {
      var class: List<Arc> = [first], done = 0
      while done < class.size {
        arc = class[done]
        for at in reverse 0..waiting.size {
          if past[arc.source][waiting[at].source] and future[arc.target][waiting[at].target] {
            class.push(waiting.swap_remove(at))
          }
        }

        done += 1
      }

      classes.push(class)
    }
  }

  classes
}
