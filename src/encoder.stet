// A finite-state encoder, and the check that it keeps the run-length limits.
import json { Json }
import ./constraint { Bits, Limits, Rate, Run }
import ./graph { Graph }

// How many zeros may have been recorded since the last one.
pub data Zeros is Json { fewest: Run, most: Run }

// For each data word, `words` has the codeword to record, and `next` the state to go to.
pub data State is Json { zeros: Zeros, words: List<u32>, next: List<Size> }

// It starts in state 0.
pub data Encoder is Json { states: List<State> }

// The graph's edges are labeled, and it keeps some limits.
pub fn Encoder.new(machine: Graph, word_bits: Bits) -> Encoder {
  zeros = find_zeros(machine, word_bits)
  Encoder {
    states: List.filled_by(machine.states.size, at => State {
      zeros: zeros[at] else panic("every state can be reached from a one"),
      words: machine.states[at].edges.map(edge => edge.word),
      next: machine.states[at].edges.map(edge => edge.target),
    }),
  }
}

fn find_zeros(machine: Graph, word_bits: Bits) -> List<Zeros?> {
  var found = List<Zeros?>.filled(machine.states.size, none)
  loop {
    before = copy found
    for source, state in machine.states {
      for edge in state.edges {
        arriving = zeros_after(before[source], edge.word, word_bits) else continue
        known = found[edge.target] else arriving
        found[edge.target] = Zeros {
          fewest: min(known.fewest, arriving.fewest),
          most: max(known.most, arriving.most),
        }
      }
    }

    if found == before { return found }
  }
}

fn zeros_after(before: Zeros?, word: u32, word_bits: Bits) -> Zeros? {
  if word != 0 {
    return Zeros { fewest: word.trailing_zeros(), most: word.trailing_zeros() }
  }

  before.map(zeros => Zeros { fewest: zeros.fewest + word_bits, most: zeros.most + word_bits })
}

// Whether each state has a codeword and a next state for each data word.
pub fn Encoder.is_complete(self, rate: Rate) -> Bool {
  @states.size > 0 and @states.all(state => {
    state.words.size == rate.data_words()
      and state.next.size == rate.data_words()
      and state.words.all(word => Int(word) < 1 << rate.word_bits)
      and state.next.all(next => next < @states.size)
  })
}

// Whether every edge is allowed after any zeros that its state admits, and leaves zeros that its
// target admits. If so, no data can make the encoder break the limits.
pub fn Encoder.keeps(self, limits: Limits, rate: Rate) -> Bool {
  require @is_complete(rate)

  @states.all(state => {
    if state.zeros.fewest > state.zeros.most { return false }
    for value, word in state.words {
      after = state.zeros.follow(limits, word, rate.word_bits) else return false
      admitted = @states[state.next[value]].zeros
      if after.fewest < admitted.fewest or after.most > admitted.most { return false }
    }

    true
  })
}

// Returns none if the word could break the limits.
fn Zeros.follow(self, limits: Limits, word: u32, bits: Bits) -> Zeros? {
  var zeros = self
  for shift in reverse 0..bits {
    is_one = (word >> shift) & 1 == 1
    zeros = Zeros {
      fewest: try limits.step(zeros.fewest, is_one),
      most: try limits.step(zeros.most, is_one),
    }
  }

  zeros
}
