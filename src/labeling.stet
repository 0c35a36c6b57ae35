// Gives each edge its data word. Any labels would do for a wide enough window, so this looks for
// ones that work with a narrow one: edges that look alike in it get the same label.
import ./confusion { Arc, Classes, Confusion, Window }
import ./graph { Edge, Graph, State, indexes }

// In `machine`, each state has exactly one edge for each data word, in the order of those words.
pub data Labeled { machine: Graph, window: Window }

// How many labels are tried for a class before it settles for the one that clashes least.
const labels_tried = 256

// Returns none if it finds no labels for a window of up to `max_words`.
pub fn label(machine: Graph, degree: Size, max_words: Size) -> Labeled? {
  var best = try label_once(machine, degree, max_words)

  // The spare edges are gone now, so fewer edges look alike, and a narrower window may do.
  if best.window.words() > 1 and best.machine.edge_count() < machine.edge_count() {
    if label_once(best.machine, degree, best.window.words() - 1) is some(narrower) {
      best = narrower
    }
  }

  best
}

// Tries the narrowest windows first.
fn label_once(machine: Graph, degree: Size, max_words: Size) -> Labeled? {
  var alike = Confusion.new(machine)
  least_lookahead = try alike.least_lookahead(degree, max_words)
  for others in least_lookahead..max_words {
    for memory in 0..=others - least_lookahead {
      window = Window { memory, lookahead: others - memory }
      classes = alike.classes(window, degree) else continue
      if label_classes(machine, classes, degree) is some(labeled) {
        return Labeled { machine: labeled.smallest_sink(), window }
      }
    }
  }

  none
}

// This is a coloring problem, which is solved greedily, a state at a time. The next state is always
// the one that the choices so far constrain the most.
fn label_classes(machine: Graph, classes: Classes<Arc>, degree: Size) -> Graph? {
  var largest_first = List.filled_by(classes.count(), id => u32(id))
  largest_first.sort_by_int(id => -classes.at(id).size)
  var classes_at = List.filled(machine.states.size, List<u32>())
  for at, state in machine.states { classes_at[at].reserve(state.edges.size) }
  for id in largest_first {
    for arc in classes.at(id) {
      if classes_at[arc.source].last() != id { classes_at[arc.source].push(id) }
    }
  }

  var labels = Labels.new(machine.states.size, degree), free = List<u32>()
  var is_labeled = List.filled(classes.count(), false), waiting = indexes(machine.states.size)
  while waiting.find_max_by(state => labels.counts[state]) is some(at) {
    state = waiting.swap_remove(at)
    for label, index in labels.edges.chunk(state, degree) {
      if index == unused { free.push(u32(label)) }
    }

    var cursor = 0
    for id in classes_at[state] {
      if free.is_empty() { break }
      if replace(edit is_labeled[id], true) { continue }
      cursor = labels.least_clashing(classes.at(id), free, cursor)
      labels.give(classes.at(id), free.swap_remove(cursor))
    }

    if not free.is_empty() { return none }
  }

  Graph {
    states: List.filled_by(machine.states.size, state => State {
      weight: 1,
      edges: labels.edges.chunk(state, degree).map(index => machine.states[state].edges[index]),
    }),
  }
}

const unused = u32.max_value()

// For each state, a row with the position of the edge that has each label, and how many are given.
type Labels { degree: Size, edges: List<u32>, counts: List<Int> }

fn Labels.new(states: Size, degree: Size) -> Labels {
  Labels { degree, edges: List.filled(states * degree, unused), counts: List.filled(states, 0) }
}

// Returns the position in `free` of a label that few of the class's states have used.
fn Labels.least_clashing(self, class: [Arc], free: [u32], start: Size) -> Size {
  var best: Size = 0, fewest = Int.max_value(), at = start
  for _ in 0..min(free.size, labels_tried) {
    if at == free.size { at = 0 }
    clashes = class.count(arc => @edges[Int(arc.source) * @degree + free[at]] != unused)
    if clashes == 0 { return at }
    if clashes < fewest { (best, fewest) = (at, clashes) }
    at += 1
  }

  best
}

// An edge whose state has already used the label is left out of the encoder.
fn Labels.give(edit self, class: [Arc], label: Size) {
  for arc in class {
    edit index = @edges[Int(arc.source) * @degree + label]
    if index == unused {
      index = arc.index
      @counts[arc.source] += 1
    }
  }
}
