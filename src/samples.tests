// What several modules' tests share.
import random
import ./code { Code }
import ./compiler
import ./eigenvector
import ./frames { FrameSize, Framer }
import ./graph { Graph }
import ./labeling { Labeled }
import ./merging
import ./power { Power }
import ./request { Fraction, Request }
import ./splitting

// Well-known codes, and some with odd shapes.
pub table Sample | shortest: Size | longest: Size | data_bits: Size | word_bits: Size {
  fm             | 0              | 1             | 1               | 2
  golden         | 0              | 1             | 2               | 3
  gcr            | 0              | 2             | 4               | 5
  mfm            | 1              | 3             | 1               | 2
  one_seven      | 1              | 7             | 2               | 3
  two_seven      | 2              | 7             | 1               | 2
  three_seven    | 3              | 7             | 2               | 5
  odd_words      | 1              | 9             | 3               | 5
  remembering    | 5              | 16            | 1               | 3
  wide_words     | 0              | 4             | 9               | 10
  sparse_words   | 12             | 40            | 3               | 17
  long_runs      | 5              | 30            | 1               | 4
}

// A few that are unlike each other, for tests that would be slow with all of them.
pub const varied: List<Sample> = [:golden, :gcr, :one_seven, :remembering]

pub fn Sample.request(self) -> Request {
  Request.new(@shortest, @longest, Fraction { numerator: @data_bits, denominator: @word_bits })
}

// The graph before any state is split.
pub fn Sample.graph(self) -> Graph {
  wanted = @request()
  raised = Power.new(wanted.limits, wanted.rate.word_bits)
  weights = eigenvector.lightest(raised, wanted.rate.data_words(), 16) else panic("it has one")
  Graph.new(wanted, raised, weights)
}

pub fn Sample.split(self, seed: Int = 0) -> Graph {
  var rng = random.new(seed)
  splitting.split(@graph(), 1 << @data_bits, edit rng)
}

pub fn Sample.labeled(self) -> Labeled {
  degree = 1 << @data_bits
  merged = merging.merge(@split(), degree)
  labeling.label(merged, degree, 32) else panic("it has labels")
}

pub fn Sample.code(self) -> Code { compiler.compile(@request(), attempts: 1) }

// Whether the weights are an approximate eigenvector.
pub fn Sample.has_enough_edges(self, graph: Graph) -> Bool {
  graph.states.all(state => graph.weigh(state.edges) >= state.weight << @data_bits)
}

// Whether every path of the graph obeys the limits. It tries each state with each count of zeros
// that can lead to it from a one.
pub fn Sample.allows_every_path(self, graph: Graph) -> Bool {
  var seen = Set<(Int, Int)>(), waiting = List<(Int, Int)>()
  for state in graph.states {
    for edge in state.edges {
      if edge.word != 0 { waiting.push((edge.target, edge.word.trailing_zeros())) }
    }
  }

  while waiting.pop() is some((state, zeros)) {
    if not seen.add((state, zeros)) { continue }
    for edge in graph.states[state].edges {
      bits = "1" + "0".repeat(zeros) + u64(edge.word).to_radix(2, @word_bits)
      if not obeys(bits, @shortest, @longest) { return false }
      waiting.push((edge.target, bits.cut_last('1').1?.size else panic("it has a one")))
    }
  }

  seen.size > 0
}

// The limits in the spec's words, on a string of 0 and 1.
pub fn obeys(bits: Str, shortest: Size, longest: Size) -> Bool {
  not bits.contains("0".repeat(longest + 1))
    and not List
      .filled_by(shortest, zeros => "1{"0".repeat(zeros)}1")
      .any(pair => bits.contains(pair))
}

pub fn bit_text(bytes: [u8]) -> Text { bytes.map(byte => u64(byte).to_radix(2, 8)).join("") }

// Undoes `bit_text`, and fills the last byte with zeros.
pub fn packed(bits: Str) -> List<u8> {
  var bytes = List.filled(bits.size.ceil_div(8), u8(0))
  for at, digit in bits.bytes { bytes[at / 8] |= (digit - '0') << (7 - at % 8) }
  bytes
}

// Gains `count` random cells at a place, or loses some if that's negative.
pub fn slipped(bits: Str, at: Size, count: Int, edit rng: random.Rng) -> Text {
  gained = bit_text(rng.bytes(count.abs()))[..max(count, 0)]
  "{bits[..at]}{gained}{bits[at + max(-count, 0)..]}"
}

pub fn framed(line_code: Code, size: FrameSize, data: [u8], piece_cells: Size = 9000) -> List<u8> {
  framer = Framer.new(line_code, size, data.size, piece_cells)
  List
    .filled_by(framer.pieces(), piece => {
      framer.record(piece, data[framer.data_start(piece)..framer.data_start(piece + 1)])
    })
    .flatten()
}
