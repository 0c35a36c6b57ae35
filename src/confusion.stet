// Which edges a decoder can't tell apart through a window. Those have to stand for the same data.
import ./graph { Graph }
import ./states { States }

// The codewords that a decoder reads before and after the one that it's decoding.
pub data Window { memory: Size, lookahead: Size }

pub fn Window.words(self) -> Size { @memory + 1 + @lookahead }

// An edge, by the state that it leaves and its position there.
pub data Arc { source: u32, index: u32 }

// A relation on states, as a row for each.
type Pairs = List<States>

// The sources and targets of a codeword's edges, in order. Long words are many, but most join the
// same states as some other word does. `words` of them have this shape.
type Shape { sources: List<u8>, targets: List<u8>, words: Int }

// A codeword's edges start at `first` in the list of all.
data Group { first: u32, shape: u32 }

pub type Confusion {
  state_count: Size,
  arcs: List<Arc>,
  groups: List<Group>,
  shapes: List<Shape>,
  // At n, the states that the same n words can lead to.
  same_past: Levels,
  // At n, the states that the same n words can follow.
  same_future: Levels,
}

// Some edge has to lead to each of the states.
pub fn Confusion.new(machine: Graph) -> Confusion {
  (arcs, starts) = group_by_word(machine)
  var numbers = Map<List<u8>, u32>(), shapes = List<Shape>(), key = List<u8>()
  groups = List.filled_by(starts.size - 1, at => {
    group = arcs[starts[at]..starts[at + 1]]
    key.clear()
    for arc in group { key.push(u8(arc.source)) }
    for arc in group {
      key.push(u8(machine.states[arc.source].edges[arc.index].target))
    }

    shape = numbers.get(key[..]) else {
      numbers[key] = u32(shapes.size)
      shapes.push(Shape {
        sources: copy key[..group.size],
        targets: copy key[group.size..],
        words: 0,
      })

      u32(shapes.size - 1)
    }

    shapes[shape].words += 1
    Group { first: starts[at], shape }
  })

  state_count = machine.states.size
  Confusion {
    state_count,
    same_past: Levels.new(state_count, is_forward: true),
    same_future: Levels.new(state_count, is_forward: false),
    arcs,
    groups,
    shapes,
  }
}

// Lists the edges with each codeword's together, in the order that the words first appear. Returns
// them, and where each word's start and the last one's end.
fn group_by_word(machine: Graph) -> (List<Arc>, List<u32>) {
  var numbers = Map<u32, u32>(), group_of = List<u32>(), starts: List<u32> = [0]
  for state in machine.states {
    for edge in state.edges {
      group: u32 = numbers.get_or_insert(edge.word, u32(numbers.size))
      if group == starts.size - 1 { starts.push(0) }
      starts[group + 1] += 1
      group_of.push(group)
    }
  }

  for at in 1..starts.size { starts[at] += starts[at - 1] }
  var arcs = List.filled(group_of.size, Arc { source: 0, index: 0 }), next = copy starts, at = 0
  for source, state in machine.states {
    for index in 0..state.edges.size {
      edit place = next[group_of[at]]
      arcs[place] = Arc { source: u32(source), index: u32(index) }
      (place, at) = (place + 1, at + 1)
    }
  }

  (arcs, starts)
}

// The shapes' edges in one direction. A fan is a shape's edges from one state.
type Steps { shapes: List<Span> = [], fans: List<Fan> = [], edges: List<Step> = [] }

// A shape has the fans from `first` up to `end`, which leave these states.
data Span { first: Size, end: Size, from: States }

// The shape also leaves `partners`, which are paired with `from`, and leads from them to `reached`.
data Fan { from: u8, to: States, partners: States = States {}, reached: States = States {} }

data Step { fan: u32, to: u8 }

fn Steps.add(edit self, starts: [u8], ends: [u8]) {
  var span = Span { first: @fans.size, end: 0, from: States {} }, fan_of = [u8(0); 256]
  for at, start in starts {
    if not span.from.has(start) {
      span.from.add(start)
      fan_of[start] = u8(@fans.size - span.first)
      @fans.push(Fan { from: start, to: States {} })
    }

    fan = span.first + fan_of[start]
    @fans[fan].to.add(ends[at])
    @edges.push(Step { fan: u32(fan), to: ends[at] })
  }

  span.end = @fans.size
  @shapes.push(span)
}

// Relations that are made as they're needed. They end when more words change nothing.
type Levels {
  is_forward: Bool,
  pairs: List<Pairs>,
  has_ended: Bool = false,
  steps: Steps = Steps {},
}

fn Levels.new(state_count: Size, is_forward: Bool) -> Levels {
  Levels { is_forward, pairs: [List.filled(state_count, States.below(state_count))] }
}

// Makes them as far as this one, and returns false if they end first.
fn Levels.reach(edit self, level: Size, shapes: [Shape]) -> Bool {
  if level > 0 and @pairs.size == 1 and not @has_ended {
    for shape in shapes {
      if @is_forward {
        @steps.add(shape.sources, shape.targets)
      } else {
        @steps.add(shape.targets, shape.sources)
      }
    }
  }

  while level >= @pairs.size and not @has_ended {
    next = @steps.follow(@pairs[@pairs.size - 1])
    @has_ended = next == @pairs[@pairs.size - 1]
    if not @has_ended { @pairs.push(next) }
  }

  level < @pairs.size
}

// The pairs that one more word leads to from these.
fn Steps.follow(edit self, pairs: [States]) -> Pairs {
  var next = List.filled(pairs.size, States {})
  for shape in @shapes {
    follow_fans(edit @fans[shape.first..shape.end], shape.from, pairs, edit next)
  }

  next.fill(States {})
  for edge in @edges { next[edge.to].add_all(@fans[edge.fan].reached) }
  next
}

// Brings one shape's fans up to date with the pairs. `rows` is scratch space.
fn follow_fans(edit fans: [Fan], from: States, pairs: [States], edit rows: [States]) {
  for fan in fans { rows[fan.from] = fan.to }

  // A state is often paired with the same ones as before, or as its neighbor is.
  var latest = States {}, reached = States {}
  for edit fan in fans {
    partners = pairs[fan.from].among(from)
    if partners.matches(fan.partners) { continue }
    if not partners.matches(latest) { (latest, reached) = (partners, partners.image(rows)) }
    (fan.partners, fan.reached) = (partners, reached)
  }
}

// With any less lookahead, some state can't tell `degree` of its own edges apart, however much
// memory there is. Returns none if no window of up to `max_words` has enough.
pub fn Confusion.least_lookahead(edit self, degree: Size, max_words: Size) -> Size? {
  for lookahead in 0..max_words {
    if not @same_future.reach(lookahead, @shapes) { break }
    if @may_have_enough(@same_future.pairs[lookahead], degree) { return lookahead }
  }

  none
}

// An edge is in no class of its own if it looks like an earlier one from the same state.
fn Confusion.may_have_enough(self, future: [States], degree: Size) -> Bool {
  var counts = List.filled(@state_count, 0)
  for shape in @shapes {
    var earlier = States {}, latest = -1
    for at, source in shape.sources {
      if replace(edit latest, source) != source { earlier = States {} }
      if future[shape.targets[at]].among(earlier).is_empty() { counts[source] += shape.words }
      earlier.add(shape.targets[at])
    }
  }

  counts.all(count => count >= degree)
}

// Lists of numbers or edges, one after another. List n is from `starts[n]` up to `starts[n + 1]`.
pub data Classes<T> { members: List<T> = [], starts: List<u32> = [0] }

pub inline fn Classes.count<T>(self) -> Size { @starts.size - 1 }

pub inline fn Classes.at<T>(self, number: Size) -> [T] {
  @members[@starts[number]..@starts[number + 1]]
}

// Each shape's edges, as positions in the shape, divided into classes. A shape has the classes from
// its place in `firsts` up to the next.
type Partitions { classes: Classes<u32>, firsts: List<Size> }

// Divides the edges into classes, so that two that can look alike in the window are in one class.
// Returns none if that leaves a state with fewer than `degree`, or a narrower window sees as much.
pub fn Confusion.classes(edit self, window: Window, degree: Size) -> Classes<Arc>? {
  if not @same_past.reach(window.memory, @shapes) { return none }
  if not @same_future.reach(window.lookahead, @shapes) { return none }
  partitions = @partitions(window)
  if not @has_enough(partitions, degree) { return none }

  var classes = Classes<Arc> {}
  classes.members.reserve(@arcs.size)
  for group in @groups {
    for number in partitions.firsts[group.shape]..partitions.firsts[group.shape + 1] {
      for position in partitions.classes.at(number) {
        classes.members.push(@arcs[group.first + position])
      }

      classes.starts.push(u32(classes.members.size))
    }
  }

  classes
}

fn Confusion.has_enough(self, partitions: Partitions, degree: Size) -> Bool {
  var counts = List.filled(@state_count, 0), latest = List.filled(@state_count, -1)
  for at, shape in @shapes {
    for number in partitions.firsts[at]..partitions.firsts[at + 1] {
      for position in partitions.classes.at(number) {
        source = shape.sources[position]
        if replace(edit latest[source], number) != number { counts[source] += shape.words }
      }
    }
  }

  counts.all(count => count >= degree)
}

// A shape's edges that aren't in a class yet. The lists have room for whole rows of 64.
type Waiting {
  count: Size = 0,
  positions: List<u32> = [],
  sources: List<u8> = [],
  targets: List<u8> = [],
}

fn Waiting.refill(edit self, shape: Shape) {
  @count = shape.sources.size
  @positions.grow_to(@count, 0)
  @sources.grow_to(@count.round_up(64), 0)
  @targets.grow_to(@count.round_up(64), 0)
  for at in 0..@count {
    (@positions[at], @sources[at], @targets[at]) = (u32(at), shape.sources[at], shape.targets[at])
  }
}

// Moves the last edge into the gap.
inline fn Waiting.remove(edit self, at: Size) -> u32 {
  position = @positions[at]
  @count -= 1
  (@positions[at], @sources[at], @targets[at]) =
    (@positions[@count], @sources[@count], @targets[@count])
  position
}

// The order of the classes, and of their members, decides which labels they get.
simd fn Confusion.partitions(self, window: Window) -> Partitions {
  past = @same_past.pairs[window.memory]
  future = @same_future.pairs[window.lookahead]
  var members = List<u32>(), starts: List<u32> = [0], firsts: List<Size> = [0], waiting = Waiting {}
  for shape in @shapes {
    waiting.refill(shape)
    while waiting.count > 0 {
      var done = members.size
      members.push(waiting.remove(waiting.count - 1))
      while done < members.size and waiting.count > 0 {
        (source, target) = (shape.sources[members[done]], shape.targets[members[done]])
        for row in reverse 0..waiting.count.ceil_div(64) {
          var alike = past[source].has_each(waiting.sources.chunk(row, 64))
            & future[target].has_each(waiting.targets.chunk(row, 64))
            & (u64.max_value() >> max(64 * row + 64 - waiting.count, 0))
          while alike != 0 {
            lane = 63 - alike.leading_zeros()
            members.push(waiting.remove(64 * row + lane))
            alike ^= u64(1) << lane
          }
        }

        done += 1
      }

      starts.push(u32(members.size))
    }

    firsts.push(starts.size - 1)
  }

  Partitions { classes: Classes { members, starts }, firsts }
}
