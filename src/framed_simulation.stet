// Carries data over a wire whose clock slips, in frames or uncoded, and counts what went wrong.
//
// A slip moves all that follows it, so unlike simulation.stet, this decodes everything, in order. A
// reversal can be heard in any piece, and flips are chosen only once all has been played. So the
// recording is played once to learn of those, and then again to be decoded.
import random { Rng }
import ./bits
import ./code { Code }
import ./constraint { Rate }
import ./deframing { Deframer }
import ./draws { Draws }
import ./frames { FrameSize, Framer }
import ./recording
import ./simulation { Outcome, Setup }
import ./slips { Slipper }
import ./tally { Comparison, Tally }
import ./wire { History, Machine, Stretch }

pub data Trial {
  setup: Setup,
  slips: Size,
  data_size: Size,
  piece_cells: Size = recording.piece_cells,
}

// `fetch` is given a start in the data, and what to fill from there.
pub fn Trial.coded<E>(
  self,
  line_code: Code,
  frame_size: FrameSize,
  edit rng: Rng,
  fetch: fn(Size, edit [u8]) fails E,
) -> Outcome {
  framer = Framer.new(line_code, frame_size, @data_size, @piece_cells)
  (cells, shortest) = (framer.length(), line_code.tables.limits.shortest)
  cell_length = 1000.0 * line_code.tables.rate.fraction() / @setup.density
  machine = Machine.new(@setup.steel, cell_length, cells, rng, shortest)
  crossing = Crossing { trial: self, cells, cell_length, machine, framer }

  var deframer = Deframer.new(line_code, frame_size, cells / 8), comparison = Comparison.new()
  var outcome = crossing.run(edit rng, fetch, (leg, heard, is_final) => {
    output = deframer.add(heard, is_final)
    comparison.add(leg.data, leg.exposed, output, is_final or deframer.tracker.has_found_end())
  })

  outcome.tally.add(
    if deframer.tracker.has_found_mark() { comparison.tally } else { comparison.if_all_missing }
  )
  outcome.damaged_frames = deframer.frames_lost(@data_size)
  outcome
}

// Records each data bit as one cell.
pub fn Trial.uncoded<E>(self, edit rng: Rng, fetch: fn(Size, edit [u8]) fails E) -> Outcome {
  (cells, cell_length) = (8 * @data_size, 1000.0 / @setup.density)
  machine = Machine.new(@setup.steel, cell_length, cells, rng)
  crossing = Crossing { trial: self, cells, cell_length, machine, framer: none }

  var comparison = Comparison.new()
  var outcome = crossing.run(edit rng, fetch, (leg, heard, is_final) => {
    comparison.add(leg.data, leg.exposed, heard, is_final)
  })

  outcome.tally.add(comparison.tally)
  outcome
}

type Crossing { trial: Trial, cells: Size, cell_length: F64, machine: Machine, framer: Framer? }

// One piece on its way across. It can be used again.
type Leg {
  number: Size = 0,
  data: List<u8> = [],
  cells: List<u8> = [],
  following: Int? = none,  // the next reversal, counting from the end of its cells
  stretch: Stretch = Stretch.new(),
  scratch: Draws = Draws.new(),
  strays: List<Int> = [],  // where its reversals were heard, if another piece has those cells
  misread_cells: Int = 0,
  exposed: List<u8> = [],  // the bits of its data that have a misread cell in their windows
}

// How many pieces are played at a time.
const batch_size = 16

// Passes each leg to `hear`, with the next cells after they've slipped, and whether it's the final
// one. The outcome's tally has only the cells that were misread.
fn Crossing.run<E>(
  self,
  edit rng: Rng,
  fetch: fn(Size, edit [u8]) fails E,
  hear: fn(Leg, [u8], Bool),
) -> Outcome {
  var strays = List<Int>(), flips = List<Int>(), tally = Tally {}
  history = @play(fetch, (edit legs) => for leg in legs { strays.extend(leg.strays) })
  rng = draws.skip(rng, history.draws)
  if @cells > 0 {
    flips = List.filled_by(@trial.setup.flips, _ => rng.below(@cells))
  }

  strays.sort()
  flips.sort()

  var slipper = Slipper.new(@trial.slips, @cells, rng)
  _ = @play(fetch, (edit legs) => {
    legs.parallel_each((_, edit leg) => @add_errors(edit leg, strays, flips))
    for leg in legs {
      is_final = leg.number == @pieces() - 1
      tally.misread_cells += leg.misread_cells
      hear(leg, slipper.add(leg.stretch.heard, is_final), is_final)
    }
  })

  Outcome { cells: @cells, cell_length: @cell_length, runs: history.runs?.range, tally }
}

fn Crossing.uncoded_piece_size(self) -> Size { @trial.piece_cells / 8 + 1 }

fn Crossing.pieces(self) -> Size {
  @framer?.pieces() else @trial.data_size.ceil_div(@uncoded_piece_size())
}

fn Crossing.data_start(self, piece: Size) -> Size {
  @framer?.data_start(piece) else min(piece * @uncoded_piece_size(), @trial.data_size)
}

fn Crossing.first_cell(self, piece: Size) -> Size {
  @framer?.first_cell(piece) else (8 * @data_start(piece))
}

// Plays the whole recording, and passes each batch of legs to `visit`.
fn Crossing.play<E>(self, fetch: fn(Size, edit [u8]) fails E, visit: fn(edit [Leg])) -> History {
  var legs = List.filled(batch_size, Leg {}), history = History {}
  for first in 0..@pieces() by batch_size {
    legs.truncate(@pieces() - first)
    for at, edit leg in legs { @load(first + at, edit leg, fetch) }
    legs.parallel_each((_, edit leg) => @record(edit leg))

    // Silence has no use for it, and a long one mustn't be searched once for each of its batches.
    is_silent = legs.all(leg => bits.next_one(leg.cells, 0) is none)
    var following = if is_silent { none } else { @next_one(first + legs.size, fetch) }
    for edit leg in reverse legs {
      leg.following = following
      following = bits.next_one(leg.cells, 0) else following.map(cell => 8 * leg.cells.size + cell)
    }

    legs.parallel_each((_, edit leg) => @survey(edit leg))
    for edit leg in legs { leg.stretch.join(edit history) }
    legs.parallel_each((_, edit leg) => @play_leg(edit leg))
    visit(edit legs)
  }

  history
}

fn Crossing.load<E>(self, number: Size, edit leg: Leg, fetch: fn(Size, edit [u8]) fails E) {
  leg.number = number
  bits.resize(edit leg.data, @data_start(number + 1) - @data_start(number))
  fetch(@data_start(number), edit leg.data)
}

fn Crossing.record(self, edit leg: Leg) {
  leg.cells = @framer?.record(leg.number, leg.data) else copy leg.data
}

// The first reversal in this piece or a later one, counting from this one's start.
fn Crossing.next_one<E>(self, first: Size, fetch: fn(Size, edit [u8]) fails E) -> Int? {
  var leg = Leg {}
  for number in first..@pieces() {
    @load(number, edit leg, fetch)
    @record(edit leg)
    if bits.next_one(leg.cells, 0) is some(cell) {
      return @first_cell(number) - @first_cell(first) + cell
    }
  }

  none
}

fn Crossing.survey(self, edit leg: Leg) {
  following = leg.following.map(cell => 8 * leg.cells.size + cell)
  @machine.survey(leg.cells, @first_cell(leg.number), leg.cells.size, following, edit leg.stretch)
}

fn Crossing.play_leg(self, edit leg: Leg) {
  start = @first_cell(leg.number)
  leg.strays.clear()
  for cell in @machine.play(leg.cells, edit leg.stretch, edit leg.scratch) {
    if 0 <= cell - start < 8 * leg.cells.size {
      bits.set(edit leg.stretch.heard, cell - start)
    } else {
      leg.strays.push(cell)
    }
  }
}

// Adds a leg's share of the strays and the flips, which are sorted, and finds what was misread.
fn Crossing.add_errors(self, edit leg: Leg, strays: [Int], flips: [Int]) {
  start = @first_cell(leg.number)
  end = start + 8 * leg.cells.size
  edit heard = leg.stretch.heard
  for cell in between(strays, start, end) { bits.set(edit heard, cell - start) }
  for cell in between(flips, start, end) { bits.flip(edit heard, cell - start) }

  misread = List.filled_by(heard.size, at => heard[at] ^ leg.cells[at])
  leg.misread_cells = bits.count_ones(misread)
  leg.exposed = if @framer is some(framer) { exposed_bits(framer, leg, misread) } else { misread }
}

fn between(sorted: [Int], start: Int, end: Int) -> [Int] {
  sorted[sorted.partition_point(cell => cell < start)..sorted.partition_point(cell => cell < end)]
}

fn exposed_bits(framer: Framer, leg: Leg, misread: [u8]) -> List<u8> {
  (framing, size) = (framer.framing, framer.framing.frame_size)
  Rate { data_bits, word_bits } = framing.layout.rate
  var exposed = List.filled(leg.data.size, u8(0))
  for first in 0..exposed.size by size {
    edit frame = exposed[first..min(first + size, leg.data.size)]
    number = (framer.data_start(leg.number) + first) / size
    start = framer.frame_start(number) - framer.first_cell(leg.number)
    var done = 0
    for cell in bits.ones(misread[start / 8..][..framing.frame_length(frame.size) / 8]) {
      word = cell / word_bits
      end = min((word + 1) * data_bits, 8 * frame.size)
      for bit in max((word - framing.layout.margin) * data_bits, done)..end {
        bits.set(edit frame, bit)
      }

      done = end
    }
  }

  exposed
}
