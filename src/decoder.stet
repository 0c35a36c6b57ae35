// A sliding-block decoder. It has no state: each data word is looked up from one window of
// codewords.
//
// A table with a row for each window would be far too large, so the lookup has three parts. The
// words before the one being decoded are reduced to a class, which stands for the states that the
// encoder could be in. The words after it are reduced likewise. The two classes and the word itself
// then give the data.
import bitset { BitSet }
import json { Json }
import ./confusion { Window }
import ./encoder { Encoder }
import ./graph { indexes }
import ./request { Refusal, max_decoder_entries }

// By class and then by symbol. A word's symbol is its position in `Decoder.codewords`.
pub type Table = List<List<u32>>

// `behind` and `ahead` have a table for each word on their side, the furthest first. Each gives a
// new class from the class so far, which starts at 0. Windows that the encoder can't make give
// arbitrary data.
pub data Decoder is Json {
  codewords: List<u32>,  // in ascending order
  behind: List<Table>,
  ahead: List<Table>,
  output: List<Table>,  // by the class behind, the class ahead, and the symbol
}

pub fn Decoder.window(self) -> Window { Window { memory: @behind.size, lookahead: @ahead.size } }

pub fn Decoder.entries(self) -> Int {
  rows = [@behind[..], @ahead[..], @output[..]].sum(tables => tables.sum(table => table.size))
  rows * @codewords.size
}

// A word that isn't a codeword can only come from damage, and is read as the first one.
pub fn Decoder.symbol(self, word: u32) -> Size {
  at = @codewords.partition_point(codeword => codeword < word)
  if @codewords.get(at) == word { at } else { 0 }
}

// Decodes the word at `memory` in one window. This is the plain version of what playback does.
pub fn Decoder.look_up(self, words: [u32]) -> u32 {
  require words.size == @window().words()

  var past: u32 = 0, future: u32 = 0
  for at, table in @behind { past = table[past][@symbol(words[at])] }
  for at, table in @ahead { future = table[future][@symbol(words[words.size - 1 - at])] }
  @output[past][future][@symbol(words[@behind.size])]
}

// One of the encoder's edges, in the direction that it's being followed.
data Step { from: Size, to: Size, value: u32 }

// The encoder's labels have to suit the window.
pub fn Decoder.derive(machine: Encoder, window: Window) -> Decoder {
  codewords = Set.of(machine.states.flat_map(state => state.words)).keys().sorted()
  var made = Decoder { codewords, behind: [], ahead: [], output: [] }
  var forward = List.filled(codewords.size, List<Step>())
  for from, state in machine.states {
    for value, word in state.words {
      forward[made.symbol(word)].push(Step { from, to: state.next[value], value: u32(value) })
    }
  }

  backward = forward.map(steps => steps.map(step => Step { ..step, from: step.to, to: step.from }))
  var pasts: List<BitSet> = [BitSet.of(indexes(machine.states.size))]
  var futures = copy pasts
  for _ in 0..window.memory {
    made.check_room(pasts.size)
    made.behind.push(narrow(edit pasts, forward))
  }

  for _ in 0..window.lookahead {
    made.check_room(futures.size)
    made.ahead.push(narrow(edit futures, backward))
  }

  made.check_room(pasts.size * futures.size)
  made.output = pasts.map(past => futures.map(future => forward.map(steps => {
    // If no edge fits, the window is damaged, and any edge with the right word is a fair guess.
    (steps.first_where(step => past.has(step.from) and future.has(step.to)) else steps[0]).value
  })))

  made
}

fn Decoder.check_room(self, rows: Int) {
  if @entries() + rows * @codewords.size > max_decoder_entries { fail Refusal.decoder_too_large }
}

// Replaces the classes with those after one more word, and returns the table from old to new.
fn narrow(edit classes: List<BitSet>, steps_by_symbol: [List<Step>]) -> Table {
  var numbers = Map<List<u64>, u32>(), reached = BitSet.new()
  table = classes.map(class => steps_by_symbol.map(steps => {
    reached.clear()
    for step in steps {
      if class.has(step.from) { _ = reached.add(step.to) }
    }

    if reached.is_empty() { return u32(0) }
    numbers.get_or_insert(reached.key(), u32(numbers.size))
  }))

  classes = numbers.map((key, _) => BitSet.of_words(key))
  table
}
