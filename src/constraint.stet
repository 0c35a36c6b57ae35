// Run-length limits, their constraint graph and its capacity.
//
// A one is a magnetic reversal, and a run is the zeros between two ones. The graph has a state for
// each count of zeros since the last one, from 0 to the longest run.
import json { Json }

pub const max_run = 255
pub const max_word_bits = 24

pub type Run = Int where 0 <= it <= max_run
pub type Bits = Int where 1 <= it <= max_word_bits

pub data Limits is Json { shortest: Run, longest: Run } where shortest <= longest

// Each `data_bits` of input become one codeword of `word_bits`.
pub data Rate is Json { data_bits: Bits, word_bits: Bits } where data_bits < word_bits

pub Limits is Shown {
  fn text(self) -> Text { "({@shortest},{@longest})" }
}

pub Rate is Shown {
  fn text(self) -> Text { "{@data_bits}/{@word_bits}" }
}

// The limits in the engineer's words: no two ones are too close, and no run of zeros is too long.
pub spec fn Limits.allow(self, cells: [Bool]) -> Bool {
  (every later in 0..cells.size {
    every earlier in 0..later {
      if cells[earlier] and cells[later] { later - earlier > @shortest }
    }
  })
    and (every end in @longest..cells.size {
      any at in end - @longest..end + 1 { cells[at] }
    })
}

// A run that's longer than the cells is one that began before the recording did.
pub spec fn ends_with_run(cells: [Bool], run: Int) -> Bool {
  run >= 0 and (run >= cells.size or cells[cells.size - 1 - run]) and every at in 0..cells.size {
    if at >= cells.size - run { not cells[at] }
  }
}

// Follows the graph's edge for one bit. Returns none if the limits forbid that bit after `run`.
pub fn Limits.step(self, run: Run, is_one: Bool) -> Run? {
  if is_one {
    if run >= @shortest { 0 } else { none }
  } else {
    if run < @longest { run + 1 } else { none }
  }
}

// The most data bits that a cell can carry: log2 of the graph's largest eigenvalue.
pub fn Limits.capacity(self) -> F64 {
  var low = 0.0, high = 1.0
  for _ in 0..60 {
    middle = (low + high) / 2.0
    if @can_carry(middle) { low = middle } else { high = middle }
  }

  low
}

// Whether a rate is below capacity. Every cycle of the graph is a run and its one, so that's when
// the sum of 2^(-rate * length) over the cycles is more than 1. No fraction is exactly at capacity.
pub fn Limits.can_carry(self, rate: F64) -> Bool {
  // For long runs, the sum at a rate of 1 is too near 1 to trust its rounding.
  if rate >= 1.0 { return false }

  var sum = 0.0
  for run in reverse @shortest..@longest + 1 { sum += F64(2.0).pow(-rate * F64(run + 1)) }
  sum > 1.0
}

// How many values a data word has, which is how many edges each state of an encoder needs.
pub fn Rate.data_words(self) -> Size { 1 << @data_bits }

pub fn Rate.fraction(self) -> F64 { F64(@data_bits) / F64(@word_bits) }
