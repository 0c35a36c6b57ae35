// The constraint graph raised to the codeword length: it has an edge for each word that the limits
// allow. The edges are only counted at first, since a code needs those of just a few states.
import ./constraint { Bits, Limits, Run }

// All the edges from one state to another.
pub data Bundle { target: Run, count: Size }

// The adjacency matrix without its zeros. There's a row for each state.
pub data Power { rows: List<List<Bundle>> }

pub fn Power.new(limits: Limits, word_bits: Bits) -> Power {
  Power { rows: List.filled_by(limits.longest + 1, run => count_words(limits, run, word_bits)) }
}

fn count_words(limits: Limits, start: Run, word_bits: Bits) -> List<Bundle> {
  var counts = Map<Run, Size>()
  counts[start] = 1
  for _ in 0..word_bits {
    var longer = Map<Run, Size>()
    for run, count in counts {
      for is_one in [false, true] {
        if limits.step(run, is_one) is some(next) { longer.get_or_insert(next, 0) += count }
      }
    }

    counts = longer
  }

  counts.map((target, count) => Bundle { target, count })
}

// Lists the words that may follow `start` zeros, in ascending order, each with the state that it
// leads to. A word's highest bit is recorded first.
pub fn list_words(limits: Limits, start: Run, word_bits: Bits) -> List<(u32, Run)> {
  var words: List<(u32, Run)> = [(0, start)]
  for _ in 0..word_bits {
    var longer = List<(u32, Run)>()
    for (word, run) in words {
      if limits.step(run, false) is some(next) { longer.push((word * 2, next)) }
      if limits.step(run, true) is some(next) { longer.push((word * 2 + 1, next)) }
    }

    words = longer
  }

  words
}
