// A sliding-block decoder. It has no state: each data word is looked up from one window of
// codewords.
//
// A table with a row for each window would be far too large, so the lookup has three parts. The
// words before the one being decoded are reduced to a class, which stands for the states that the
// encoder could be in. The words after it are reduced likewise. The two classes and the word itself
// then give the data.
import bitset { BitSet }
import json { Json }
import ./confusion { Window }
import ./constraint { Rate }
import ./encoder { Encoder, Path, State }
import ./graph { indexes }
import ./request { Refusal, max_decoder_entries }

part proofs/decoder

// By class and then by symbol. A word's symbol is its position in `Decoder.codewords`.
pub type Table = List<List<u32>>

// `behind` and `ahead` have a table for each word on their side, the furthest first. Each gives a
// new class from the class so far, which starts at 0. Windows that the encoder can't make give
// arbitrary data.
pub data Decoder is Json {
  codewords: List<u32>,  // in ascending order
  behind: List<Table>,
  ahead: List<Table>,
  output: List<Table>,  // by the class behind, the class ahead, and the symbol
}

pub fn Decoder.window(self) -> Window { Window { memory: @behind.size, lookahead: @ahead.size } }

pub fn Decoder.entries(self) -> Int {
  rows = [@behind[..], @ahead[..], @output[..]].sum(tables => tables.sum(table => table.size))
  rows * @codewords.size
}

// Whether every window, even a damaged one, stays inside the tables and gives a data word.
pub spec fn Decoder.is_whole(self, rate: Rate) -> Bool {
  @codewords.size > 0
    and is_in_order(@codewords)
    and (every word in @codewords { Int(word) < 1 << rate.word_bits })
    and @output.size > 0
    and is_chain(@behind, @output.size, @codewords.size)
    and is_chain(@ahead, @output[0].size, @codewords.size)
    and every table in @output {
      table.size == @output[0].size and is_table(table, @codewords.size, rate.data_words())
    }
}

pub spec fn is_in_order(words: [u32]) -> Bool {
  every later in 0..words.size {
    every earlier in 0..later { words[earlier] < words[later] }
  }
}

// Whether each table gives classes that the next has rows for, and the last gives one of `classes`.
pub spec fn is_chain(tables: [Table], classes: Int, symbols: Int) -> Bool {
  rows_at(tables, 0, classes) > 0
    and every at, table in tables { is_table(table, symbols, rows_at(tables, at + 1, classes)) }
}

pub spec fn rows_at(tables: [Table], at: Int, classes: Int) -> Int {
  if 0 <= at < tables.size { tables[at].size } else { classes }
}

pub spec fn is_table(table: Table, symbols: Int, limit: Int) -> Bool {
  every row in table {
    row.size == symbols and every entry in row { entry < limit }
  }
}

// A word that isn't a codeword can only come from damage, and is read as the first one.
pub spec fn Decoder.symbol_of(self, word: u32) -> Int {
  opaque

  claim result == 0 or 0 <= result < @codewords.size

  @codewords.find(word) else 0
}

pub fn Decoder.symbol(self, word: u32) -> Size {
  claim if is_in_order(@codewords) { result == @symbol_of(word) }

  at = @codewords.partition_point(codeword => codeword < word)
  if @codewords.get(at) == word { at } else { 0 }
}

pub fn Decoder.tables(self, side: Side) -> [Table] {
  if side is :behind { @behind } else { @ahead }
}

pub spec fn entry(tables: [Table], at: Int, row: Int, symbol: Int) -> u32 {
  if 0 <= at < tables.size and 0 <= row < tables[at].size and 0 <= symbol < tables[at][row].size {
    tables[at][row][symbol]
  } else {
    0
  }
}

// The class after `count` words on one side of a window, the furthest first.
pub spec fn Decoder.class(self, side: Side, window: [u32], count: Int) -> u32 {
  if count <= 0 { return 0 }
  word = window.get(if side is :behind { count - 1 } else { window.size - count }) else 0
  entry(@tables(side), count - 1, @class(side, window, count - 1), @symbol_of(word))
}

// The data word that a window of codewords decodes to.
pub spec fn Decoder.value_of(self, window: [u32]) -> u32 {
  opaque
  past = @class(:behind, window, @behind.size)
  future = @class(:ahead, window, @ahead.size)
  entry(@output, past, future, @symbol_of(window.get(@behind.size) else 0))
}

// Whether every window that the encoder can make, from any state, decodes to the right data.
pub spec fn Decoder.undoes(self, machine: Encoder) -> Bool {
  opaque
  every path: Path {
    if machine.has_path(path, @behind.size + 1 + @ahead.size) {
      @value_of(path.words) == path.values[@behind.size]
    }
  }
}

// Decodes the word at `memory` in one window. This is the plain version of what playback does.
pub fn Decoder.look_up(self, words: [u32]) -> u32 {
  require words.size == @window().words()
  claim if is_in_order(@codewords) { result == @value_of(words) }

  var past: u32 = 0, future: u32 = 0
  for at, table in @behind {
    invariant if is_in_order(@codewords) { past == @class(:behind, words, at) }

    past = table[past][@symbol(words[at])]
  }

  for at, table in @ahead {
    invariant if is_in_order(@codewords) { future == @class(:ahead, words, at) }

    future = table[future][@symbol(words[words.size - 1 - at])]
  }

  @output[past][future][@symbol(words[@behind.size])]
}

// One of the encoder's edges.
pub data Step { from: u32, to: u32, value: u32 }

// Where a word is, from the one being decoded.
pub type Side = behind | ahead

// The end that's further from the word being decoded, and the one that's nearer.
pub inline fn Step.ends(self, side: Side) -> (u32, u32) {
  if side is :behind { (@from, @to) } else { (@to, @from) }
}

// The encoder's edges by their codewords, which are in ascending order.
pub type Edges { pub readonly words: List<u32>, starts: List<u32>, steps: List<Step> }

// Each of its states has to have as many edges as the first.
pub fn Edges.of(machine: Encoder) -> Edges {
  claim if machine.is_regular() { result.has_all_of(machine) }

  degree = machine.states[0].words.size
  all_words = machine.states.flat_map(state => state.words)
  var order = List.filled_by(all_words.size, at => u32(at))
  var edges = Edges { words: [], starts: [], steps: [] }
  spec unsorted = order
  order.sort_by_int(at => all_words[at])
  edges.steps.reserve(order.size)
  spec var groups: List<Int> = []
  for done, at in order {
    invariant edges.steps.size == groups.size == done and edges.starts.size == edges.words.size
    invariant every start in edges.starts { start <= done }
    invariant every n in 0..done { edges.is_in_group(n, groups[n], all_words[order[n]]) }
    invariant every n in 0..done { is_numbered(edges.steps[n], order[n], degree, machine) }

    if edges.words.last() != all_words[at] {
      edges.words.push(all_words[at])
      edges.starts.push(u32(edges.steps.size))
    }

    (from, value) = (at / u32(degree), at % u32(degree))
    edges.steps.push(Step { from, to: u32(machine.states[from].next[value]), value })
    spec groups = groups + [edges.words.size - 1]
  }

  edges.starts.push(u32(edges.steps.size))
  prove every from in 0..machine.states.size {
    every value in 0..degree {
      if machine.is_regular() { edges.has(machine, from, value) }
    }
  } by {
    word_is_in_place(machine.states, degree, from, value)
    if order.find(unsorted[from * degree + value]) is some(n) {
      step_is_listed(edges, machine, n, groups[n])
    }
  }

  edges
}

pub spec fn Edges.has_all_of(self, machine: Encoder) -> Bool {
  every from, state in machine.states {
    every value in 0..state.words.size { @has(machine, from, value) }
  }
}

pub spec fn Edges.has(self, machine: Encoder, from: Int, value: Int) -> Bool {
  opaque
  any group, word in @words {
    word == machine.word(from, value) and any step in @listed(group) {
      step.from == from and step.value == value and step.to == machine.next_state(from, value)
    }
  }
}

pub inline fn Edges.with_word(self, at: Size) -> [Step] {
  claim result == @listed(at)

  @steps[@starts[at]..@starts[at + 1]]
}

pub spec fn Edges.listed(self, group: Int) -> [Step] {
  opaque
  if 0 <= group < @starts.size - 1 and @starts[group] <= @starts[group + 1] <= @steps.size {
    @steps[@starts[group]..@starts[group + 1]]
  } else {
    []
  }
}

// The encoder's labels have to suit the window.
pub fn Decoder.derive(machine: Encoder, window: Window) -> Decoder {
  edges = Edges.of(machine)
  var made = Decoder { codewords: edges.words, behind: [], ahead: [], output: [] }
  var pasts: List<BitSet> = [BitSet.of(indexes(machine.states.size))]
  var futures = copy pasts
  for _ in 0..window.memory {
    made.check_room(pasts.size)
    made.behind.push(narrow(edit pasts, edges, :behind))
  }

  for _ in 0..window.lookahead {
    made.check_room(futures.size)
    made.ahead.push(narrow(edit futures, edges, :ahead))
  }

  made.check_room(pasts.size * futures.size)
  made.output = pasts.map(past => futures.map(future => List.filled_by(edges.words.size, symbol => {
    steps = edges.with_word(symbol)

    // If no edge fits, the window is damaged, and any edge with the right word is a fair guess.
    (steps.first_where(step => past.has(step.from) and future.has(step.to)) else steps[0]).value
  })))

  made
}

fn Decoder.check_room(self, rows: Int) {
  if @entries() + rows * @codewords.size > max_decoder_entries { fail Refusal.decoder_too_large }
}

// Replaces the classes with those after one more word, and returns the table from old to new.
fn narrow(edit classes: List<BitSet>, edges: Edges, side: Side) -> Table {
  var numbers = Map<List<u64>, u32>(), reached = BitSet.new()
  table = classes.map(class => List.filled_by(edges.words.size, symbol => {
    reached.clear()
    for step in edges.with_word(symbol) {
      (far, near) = step.ends(side)
      if class.has(far) { _ = reached.add(near) }
    }

    if reached.is_empty() { return u32(0) }
    numbers.get_or_insert(reached.key(), u32(numbers.size))
  }))

  classes = numbers.map((key, _) => BitSet.of_words(key))
  table
}
