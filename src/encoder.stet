// A finite-state encoder, and the check that it keeps the run-length limits.
import json { Json }
import ./bits { fits }
import ./constraint { Bits, Limits, Rate, Run }
import ./graph { Graph }

// How many zeros may have been recorded since the last one.
pub data Zeros is Json { fewest: Run, most: Run }

// For each data word, `words` has the codeword to record, and `next` the state to go to.
pub data State is Json { zeros: Zeros, words: List<u32>, next: List<Size> }

// It starts in state 0.
pub data Encoder is Json { states: List<State> }

// The graph's edges are labeled, and it keeps some limits.
pub fn Encoder.new(machine: Graph, word_bits: Bits) -> Encoder {
  zeros = find_zeros(machine, word_bits)
  Encoder {
    states: List.filled_by(machine.states.size, at => State {
      zeros: zeros[at] else panic("every state can be reached from a one"),
      words: machine.states[at].edges.map(edge => edge.word),
      next: machine.states[at].edges.map(edge => Int(edge.target)),
    }),
  }
}

fn find_zeros(machine: Graph, word_bits: Bits) -> List<Zeros?> {
  var found = List<Zeros?>.filled(machine.states.size, none)
  loop {
    before = copy found
    for source, state in machine.states {
      for edge in state.edges {
        arriving = zeros_after(before[source], edge.word, word_bits) else continue
        known = found[edge.target] else arriving
        found[edge.target] = Zeros {
          fewest: min(known.fewest, arriving.fewest),
          most: max(known.most, arriving.most),
        }
      }
    }

    if found == before { return found }
  }
}

fn zeros_after(before: Zeros?, word: u32, word_bits: Bits) -> Zeros? {
  if word != 0 {
    return Zeros { fewest: word.trailing_zeros(), most: word.trailing_zeros() }
  }

  before.map(zeros => Zeros { fewest: zeros.fewest + word_bits, most: zeros.most + word_bits })
}

// Whether each state has a codeword and a next state for each data word.
pub fn Encoder.is_complete(self, rate: Rate) -> Bool {
  claim result == @is_whole(rate)

  @states.size > 0 and @states.all(state => {
    state.words.size == rate.data_words()
      and state.next.size == rate.data_words()
      and state.words.all(word => Int(word) < 1 << rate.word_bits)
      and state.next.all(next => next < @states.size)
  })
}

pub spec fn Encoder.is_whole(self, rate: Rate) -> Bool {
  @states.size > 0 and every state in @states {
    state.words.size == state.next.size == rate.data_words()
      and (every word in state.words { fits(word, rate.word_bits) })
      and every next in state.next { next < @states.size }
  }
}

pub spec fn Encoder.is_regular(self) -> Bool {
  every state in @states { state.words.size == @states[0].words.size }
}

// The codeword of an edge, and the state that it leads to. Both are 0 if there's no such edge.
pub spec fn Encoder.word(self, state: Int, value: Int) -> u32 {
  if @states.get(state) is some(from) { from.words.get(value) else 0 } else { 0 }
}

pub spec fn Encoder.next_state(self, state: Int, value: Int) -> Int {
  if @states.get(state) is some(from) { from.next.get(value) else 0 } else { 0 }
}

// Edge n leaves `states[n]`, and records `values[n]` as `words[n]`.
pub spec data Path { states: List<Int>, values: List<Int>, words: List<u32> }

pub spec fn Encoder.has_path(self, path: Path, length: Int) -> Bool {
  path.words.size == path.values.size == length == path.states.size - 1
    and (every state in path.states { 0 <= state < @states.size })
    and every n in 0..length {
      0 <= path.values[n] < @states[path.states[n]].words.size
        and path.words[n] == @word(path.states[n], path.values[n])
        and path.states[n + 1] == @next_state(path.states[n], path.values[n])
    }
}

// Whether every edge is allowed after any zeros that its state admits, and leaves zeros that its
// target admits. If so, no data can make the encoder break the limits, as tape.stet proves.
pub fn Encoder.keeps(self, limits: Limits, rate: Rate) -> Bool {
  require @is_complete(rate)
  claim if result { @is_safe(limits, rate) }

  for state in @states {
    if state.zeros.fewest > state.zeros.most { return false }
    for value, word in state.words {
      after = state.zeros.follow(limits, word, rate.word_bits) else return false
      if not @states[state.next[value]].zeros.admits(after) { return false }
    }
  }

  true
}

pub spec fn Encoder.is_safe(self, limits: Limits, rate: Rate) -> Bool {
  @states.size > 0 and every state in @states {
    state.zeros.fewest <= state.zeros.most
      and state.words.size == state.next.size == rate.data_words()
      and every value in 0..state.words.size {
        state.next[value] < @states.size
          and followed(state.zeros, limits, state.words[value], rate.word_bits) is some(after)
          and @states[state.next[value]].zeros.admits(after)
      }
  }
}

fn Zeros.admits(self, other: Zeros) -> Bool { @fewest <= other.fewest and other.most <= @most }

pub fn Zeros.step(self, limits: Limits, is_one: Bool) -> Zeros? {
  Zeros { fewest: try limits.step(@fewest, is_one), most: try limits.step(@most, is_one) }
}

// Returns none if the word could break the limits.
fn Zeros.follow(self, limits: Limits, word: u32, bits: Bits) -> Zeros? {
  claim result == followed(self, limits, word, bits)

  var zeros = self
  for shift in reverse 0..bits {
    invariant followed(zeros, limits, word, shift) == followed(self, limits, word, bits)

    zeros = try zeros.step(limits, has_one(word, shift))
  }

  zeros
}

pub spec fn followed(zeros: Zeros, limits: Limits, word: u32, bits: Int) -> Zeros? {
  if not (0 < bits <= 32) { return zeros }
  followed(try zeros.step(limits, has_bit32(word, bits - 1)), limits, word, bits - 1)
}

fn has_one(word: u32, shift: Int) -> Bool { (word >> shift) & 1 == 1 }
