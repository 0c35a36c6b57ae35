// Carries data over the wire, with a code or without, and counts what went wrong.
import random { Rng }
import ./bits
import ./code { Code }
import ./playback
import ./recording
import ./wire { Wire }

pub type Density = F64 where 0.0 < it <= F64.max_value(), "has to be above 0, and finite"

// `density` is in data bits per millimeter, so that any code uses about the same length of wire.
// `flips` cells are chosen at random and flipped, on top of what the wire does.
pub data Setup { steel: Wire, density: Density, flips: Size }

pub data Outcome {
  cells: Int,
  cell_length: F64,   // in micrometers
  runs: (Int, Int)?,  // the shortest and longest between two reversals, as recorded
  misread_cells: Int,
  wrong_bits: Int,
  wrong_bytes: Int,
  unexplained_bits: Int,  // wrong bits with no misread cell in their window
}

pub fn coded(line_code: Code, data: [u8], setup: Setup, edit rng: Rng) -> Outcome {
  rate = line_code.tables.rate
  cells = recording.encode(line_code, data)
  cell_length = 1000.0 * rate.fraction() / setup.density
  heard = setup.carry(cells, cell_length, edit rng)
  decoded = playback.decode(line_code, heard) catch _ { panic("the wire keeps a recording's size") }
  window = line_code.tables.decoder.window().words() * rate.word_bits
  compare(cells, heard, data, decoded, cell_length, bit => {
    first = bit / rate.data_bits * rate.word_bits
    (first, first + window)
  })
}

// Records each data bit as one cell.
pub fn uncoded(data: [u8], setup: Setup, edit rng: Rng) -> Outcome {
  cell_length = 1000.0 / setup.density
  heard = setup.carry(data, cell_length, edit rng)
  compare(data, heard, data, heard, cell_length, bit => (bit, bit + 1))
}

fn Setup.carry(self, cells: [u8], cell_length: F64, edit rng: Rng) -> List<u8> {
  var heard = @steel.play(cells, cell_length, edit rng)
  if heard.size > 0 {
    for _ in 0..@flips { bits.flip(edit heard, rng.below(8 * heard.size)) }
  }

  heard
}

// `window_of` gives the range of cells that a data bit is decoded from.
fn compare(
  cells: [u8],
  heard: [u8],
  data: [u8],
  decoded: [u8],
  cell_length: F64,
  window_of: fn(Int) -> (Int, Int),
) -> Outcome {
  misread = difference(cells, heard)
  wrong = difference(data, decoded)
  var causes = bits.ones(misread), unexplained_bits = 0
  var cause = causes.next()
  for bit in bits.ones(wrong) {
    (first, end) = window_of(bit)
    while cause is some(cell) and cell < first { cause = causes.next() }
    if not (cause is some(cell) and cell < end) { unexplained_bits += 1 }
  }

  Outcome {
    cells: 8 * cells.size,
    cell_length,
    runs: run_range(cells),
    misread_cells: misread.sum(byte => byte.count_ones()),
    wrong_bits: wrong.sum(byte => byte.count_ones()),
    wrong_bytes: wrong.count(byte => byte != 0),
    unexplained_bits,
  }
}

fn difference(first: [u8], second: [u8]) -> List<u8> {
  require first.size == second.size

  List.filled_by(first.size, at => first[at] ^ second[at])
}

fn run_range(cells: [u8]) -> (Int, Int)? {
  var reversals = bits.ones(cells), shortest = Int.max_value(), longest = -1
  var last = try reversals.next()
  while reversals.next() is some(at) {
    shortest = min(shortest, at - last - 1)
    longest = max(longest, at - last - 1)
    last = at
  }

  if longest >= 0 { (shortest, longest) } else { none }
}
