// What the two simulations share. Each plays a recording a piece at a time, on every core, and they
// differ in when a piece can be decoded:
// - In unframed_simulation.stet no cell slips, so each piece is judged alone, in any order. It's
//   played with some of the next piece's cells, and its data has to come from a `Source`.
// - In framed_simulation.stet a slip moves all that follows it, so everything is decoded in order.
//   Pieces don't overlap, and their data may also be read from a file as it's needed.
import random { Rng }
import ./bits
import ./code { Code }
import ./dictation { Dictation }
import ./draws { Draws }
import ./tally { Tally }
import ./wire { History, Machine, Stretch, Wire }

pub type Density = F64 where 0.0 < it <= F64.max_value(), "has to be above 0, and finite"

// `density` is in data bits per millimeter, so that any code uses about the same length of wire.
// `flips` cells are chosen at random and flipped, on top of what the wire does.
pub data Setup { steel: Wire, density: Density, flips: Size }

pub data Outcome {
  cells: Int,
  cell_length: F64,   // in micrometers
  runs: (Int, Int)?,  // the shortest and longest between two reversals, as recorded
  tally: Tally,
  damaged_frames: Size? = none,
}

// Of the same data, with the code and then without.
pub data Outcomes { data_size: Size, coded: Outcome, uncoded: Outcome }

// Data that any core can take a part of, with no reading and no failure.
pub type Source = given(List<u8>) | made_up(Dictation)

pub fn Source.size(self) -> Size {
  match self {
    :given(bytes) => bytes.size
    :made_up(dictation) => dictation.size
  }
}

pub fn Source.fill(self, start: Size, edit part: [u8], edit scratch: Draws) {
  match self {
    :given(bytes) => part.copy_from(bytes[start..][..part.size])
    :made_up(dictation) => dictation.fill(start, edit part, edit scratch)
  }
}

// One recording on the wire, and the machine that plays it.
pub type Crossing {
  pub readonly machine: Machine,
  pub readonly cells: Size,
  cell_length: F64,
  flips: Size,
}

pub fn Crossing.coded(setup: Setup, line_code: Code, cells: Size, rng: Rng) -> Crossing {
  tables = line_code.tables
  Crossing.at_rate(setup, tables.rate.fraction(), tables.limits.shortest, cells, rng)
}

// Each data bit is recorded as one cell.
pub fn Crossing.uncoded(setup: Setup, cells: Size, rng: Rng) -> Crossing {
  Crossing.at_rate(setup, rate: 1.0, shortest_run: 0, cells: cells, rng: rng)
}

fn Crossing.at_rate(
  setup: Setup,
  rate: F64,
  shortest_run: Size,
  cells: Size,
  rng: Rng,
) -> Crossing {
  cell_length = 1000.0 * rate / setup.density
  machine = Machine.new(setup.steel, cell_length, cells, rng, shortest_run)
  Crossing { machine, cells, cell_length, flips: setup.flips }
}

// One piece on its way across. It can be used again.
pub data Leg {
  stretch: Stretch = Stretch.new(),
  scratch: Draws = Draws.new(),
  strays: List<Int> = [],  // where its reversals were heard, if another piece has those cells
}

// Plays the cells of a leg that has been surveyed and joined. The piece before it plays the first
// `overlap` bytes of them too.
pub fn Crossing.play(self, cells: [u8], edit leg: Leg, overlap: Size = 0) {
  (start, own_size) = (leg.stretch.start, leg.stretch.own_size)
  leg.strays = @machine.play(cells, edit leg.stretch, edit leg.scratch)
  for cell in leg.strays {
    if 0 <= cell - start < 8 * cells.size { bits.set(edit leg.stretch.heard, cell - start) }
  }

  leg.strays.retain(cell => not (8 * overlap <= cell - start < 8 * own_size))
}

// Passes each cell that's to be flipped to `visit`. Their random numbers come after the machine's,
// so this needs the history of the whole recording.
pub fn Crossing.choose_flips(self, history: History, edit rng: Rng, visit: fn(Size)) {
  rng = draws.skip(rng, history.draws)
  if @cells == 0 { return }
  for _ in 0..@flips { visit(rng.below(@cells)) }
}

pub fn Crossing.outcome(self, history: History, tally: Tally) -> Outcome {
  Outcome { cells: @cells, cell_length: @cell_length, runs: history.runs?.range, tally }
}

// Where the first reversal is in some cells, which `make` gives in this many parts. A survey needs
// that of the cells after a piece, since it pushes or cancels the piece's last reversal.
pub fn first_reversal<E>(parts: Size, make: fn(Size, edit List<u8>) fails E) -> Int? {
  var cells = List<u8>(), passed = 0
  for part in 0..parts {
    make(part, edit cells)
    if bits.next_one(cells, 0) is some(cell) { return passed + cell }
    passed += 8 * cells.size
  }

  none
}
