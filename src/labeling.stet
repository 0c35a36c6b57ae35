// Gives each edge its data word. Any labels would do for a wide enough window, so this looks for
// ones that work with a narrow one: edges that look alike in it get the same label.
import ./confusion { Arc, Confusion, Window }
import ./graph { Edge, Graph, State, indexes }

// In `machine`, each state has exactly one edge for each data word, in the order of those words.
pub data Labeled { machine: Graph, window: Window }

// How many labels are tried for a class before it settles for the one that clashes least.
const labels_tried = 256

// Returns none if it finds no labels for a window of up to `max_words`.
pub fn label(machine: Graph, degree: Size, max_words: Size) -> Labeled? {
  var best = try label_once(machine, degree, max_words)

  // The spare edges are gone now, so fewer edges look alike, and a narrower window may do.
  if best.machine.edge_count() < machine.edge_count() {
    if label_once(best.machine, degree, best.window.words() - 1) is some(narrower) {
      best = narrower
    }
  }

  best
}

fn label_once(machine: Graph, degree: Size, max_words: Size) -> Labeled? {
  alike = Confusion.new(machine, max_words)
  for window in alike.windows(max_words) {
    if label_classes(machine, alike.classes(window), degree) is some(labeled) {
      return Labeled { machine: labeled.smallest_sink(), window }
    }
  }

  none
}

// This is a coloring problem, which is solved greedily, a state at a time. The next state is always
// the one that the choices so far constrain the most.
fn label_classes(machine: Graph, take classes: List<List<Arc>>, degree: Size) -> Graph? {
  classes.sort_by_int(class => -class.size)
  var classes_at = List.filled(machine.states.size, List<Size>())
  for id, class in classes {
    for arc in class {
      if classes_at[arc.source].last() != id { classes_at[arc.source].push(id) }
    }
  }

  if classes_at.any(ids => ids.size < degree) { return none }

  var labels = Labels.new(machine.states.size, degree)
  var is_labeled = List.filled(classes.size, false), waiting = indexes(machine.states.size)
  while waiting.find_max_by(state => labels.counts[state]) is some(at) {
    state = waiting.swap_remove(at)
    var free = indexes(degree).filter(label => labels.edges[state][label] is none), cursor = 0
    for id in classes_at[state] {
      if free.is_empty() { break }
      if replace(edit is_labeled[id], true) { continue }
      cursor = labels.least_clashing(classes[id], free, cursor)
      labels.give(classes[id], free.swap_remove(cursor))
    }

    if not free.is_empty() { return none }
  }

  Graph {
    states: List.filled_by(machine.states.size, state => State {
      weight: 1,
      edges: labels.edges[state].map(
        index => machine.states[state].edges[index else panic("no label is free")]
      ),
    }),
  }
}

// For each state, the position of the edge that has each label, and how many labels are given.
type Labels { edges: List<List<Size?>>, counts: List<Int> }

fn Labels.new(states: Size, degree: Size) -> Labels {
  Labels {
    edges: List.filled(states, List<Size?>.filled(degree, none)),
    counts: List.filled(states, 0),
  }
}

// Returns the position in `free` of a label that few of the class's states have used.
fn Labels.least_clashing(self, class: [Arc], free: [Size], start: Size) -> Size {
  var best: Size = 0, fewest = Int.max_value()
  for step in 0..min(free.size, labels_tried) {
    at = (start + step) % free.size
    clashes = class.count(arc => @edges[arc.source][free[at]] is not none)
    if clashes == 0 { return at }
    if clashes < fewest { (best, fewest) = (at, clashes) }
  }

  best
}

// An edge whose state has already used the label is left out of the encoder.
fn Labels.give(edit self, class: [Arc], label: Size) {
  for arc in class {
    if @edges[arc.source][label] is none {
      @edges[arc.source][label] = arc.index
      @counts[arc.source] += 1
    }
  }
}
