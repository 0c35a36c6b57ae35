// Carries data over a wire whose clock slips, in frames or uncoded, and counts what went wrong.
//
// Everything is decoded, in order. A reversal can be heard in any piece, and flips are chosen only
// once all has been played. So the recording is played once to learn of those, and then again to be
// decoded.
import random { Rng }
import ./bits
import ./code { Code }
import ./constraint { Rate }
import ./deframing { Deframer }
import ./frames { FrameSize, Framer }
import ./recording
import ./simulation { Crossing, Leg, Outcome, Outcomes, Setup }
import ./slips { Slipper }
import ./tally { Comparison, Tally }
import ./wire { History }

pub data Trial {
  setup: Setup,
  slips: Size,
  data_size: Size,
  piece_cells: Size = recording.piece_cells,
}

// `fetch` is given a start in the data, and what to fill from there.
pub fn Trial.both<E>(
  self,
  line_code: Code,
  frame_size: FrameSize,
  edit rng: Rng,
  fetch: fn(Size, edit [u8]) fails E,
) -> Outcomes {
  Outcomes {
    data_size: @data_size,
    coded: @coded(line_code, frame_size, edit rng, fetch),
    uncoded: @uncoded(edit rng, fetch),
  }
}

fn Trial.coded<E>(
  self,
  line_code: Code,
  frame_size: FrameSize,
  edit rng: Rng,
  fetch: fn(Size, edit [u8]) fails E,
) -> Outcome {
  framer = Framer.new(line_code, frame_size, @data_size, @piece_cells)
  cells = framer.length()
  crossing = Crossing.coded(@setup, line_code, cells, rng)
  sequential = Sequential { crossing, trial: self, framer }

  var deframer = Deframer.new(line_code, frame_size, cells / 8), comparison = Comparison.new()
  var outcome = sequential.run(edit rng, fetch, (slot, heard, is_final) => {
    output = deframer.add(heard, is_final)
    comparison.add(slot.data, slot.exposed, output, is_final or deframer.tracker.has_found_end())
  })

  outcome.tally.add(
    if deframer.tracker.has_found_mark() { comparison.tally } else { comparison.if_all_missing }
  )
  outcome.damaged_frames = deframer.frames_lost(@data_size)
  outcome
}

fn Trial.uncoded<E>(self, edit rng: Rng, fetch: fn(Size, edit [u8]) fails E) -> Outcome {
  crossing = Crossing.uncoded(@setup, 8 * @data_size, rng)
  sequential = Sequential { crossing, trial: self, framer: none }

  var comparison = Comparison.new()
  var outcome = sequential.run(edit rng, fetch, (slot, heard, is_final) => {
    comparison.add(slot.data, slot.exposed, heard, is_final)
  })

  outcome.tally.add(comparison.tally)
  outcome
}

// A crossing whose pieces are heard in order. It's uncoded if there's no framer.
type Sequential { crossing: Crossing, trial: Trial, framer: Framer? }

// A piece's place in a batch. The next batch uses it again.
type Slot {
  number: Size = 0,
  data: List<u8> = [],
  cells: List<u8> = [],
  following: Int? = none,  // the next reversal, counting from the end of its cells
  leg: Leg = Leg {},
  misread_cells: Int = 0,
  exposed: List<u8> = [],  // the bits of its data that have a misread cell in their windows
}

// How many pieces are played at a time.
const batch_size = 16

// Passes each slot to `hear`, with the next cells after they've slipped, and whether it's the final
// one. The outcome's tally has only the cells that were misread.
fn Sequential.run<E>(
  self,
  edit rng: Rng,
  fetch: fn(Size, edit [u8]) fails E,
  hear: fn(Slot, [u8], Bool),
) -> Outcome {
  var strays = List<Int>(), flips = List<Int>(), tally = Tally {}
  history = @play(fetch, (edit slots) => for slot in slots { strays.extend(slot.leg.strays) })
  @crossing.choose_flips(history, edit rng, cell => flips.push(cell))
  strays.sort()
  flips.sort()

  var slipper = Slipper.new(@trial.slips, @crossing.cells, rng)
  _ = @play(fetch, (edit slots) => {
    slots.parallel_each((_, edit slot) => @add_errors(edit slot, strays, flips))
    for slot in slots {
      is_final = slot.number == @pieces() - 1
      tally.misread_cells += slot.misread_cells
      hear(slot, slipper.add(slot.leg.stretch.heard, is_final), is_final)
    }
  })

  @crossing.outcome(history, tally)
}

fn Sequential.uncoded_piece_size(self) -> Size { @trial.piece_cells / 8 + 1 }

fn Sequential.pieces(self) -> Size {
  @framer?.pieces() else @trial.data_size.ceil_div(@uncoded_piece_size())
}

fn Sequential.data_start(self, piece: Size) -> Size {
  @framer?.data_start(piece) else min(piece * @uncoded_piece_size(), @trial.data_size)
}

fn Sequential.first_cell(self, piece: Size) -> Size {
  @framer?.first_cell(piece) else (8 * @data_start(piece))
}

// Plays the whole recording, and passes each batch of slots to `visit`.
fn Sequential.play<E>(self, fetch: fn(Size, edit [u8]) fails E, visit: fn(edit [Slot])) -> History {
  var slots = List.filled(batch_size, Slot {}), history = History {}
  for first in 0..@pieces() by batch_size {
    slots.truncate(@pieces() - first)
    for at, edit slot in slots { @load(first + at, edit slot, fetch) }
    slots.parallel_each((_, edit slot) => @record(edit slot))

    // Silence has no use for it, and a long one mustn't be searched once for each of its batches.
    is_silent = slots.all(slot => bits.next_one(slot.cells, 0) is none)
    var following = if is_silent { none } else { @first_reversal(first + slots.size, fetch) }
    for edit slot in reverse slots {
      slot.following = following
      following =
        bits.next_one(slot.cells, 0) else following.map(cell => 8 * slot.cells.size + cell)
    }

    slots.parallel_each((_, edit slot) => @survey(edit slot))
    for edit slot in slots { slot.leg.stretch.join(edit history) }
    slots.parallel_each((_, edit slot) => @crossing.play(slot.cells, edit slot.leg))
    visit(edit slots)
  }

  history
}

fn Sequential.load<E>(self, number: Size, edit slot: Slot, fetch: fn(Size, edit [u8]) fails E) {
  slot.number = number
  bits.resize(edit slot.data, @data_start(number + 1) - @data_start(number))
  fetch(@data_start(number), edit slot.data)
}

fn Sequential.record(self, edit slot: Slot) {
  slot.cells = @framer?.record(slot.number, slot.data) else copy slot.data
}

// The first reversal in this piece or a later one, counting from this one's start.
fn Sequential.first_reversal<E>(self, first: Size, fetch: fn(Size, edit [u8]) fails E) -> Int? {
  var slot = Slot {}
  simulation.first_reversal(@pieces() - first, (part, edit cells) => {
    @load(first + part, edit slot, fetch)
    @record(edit slot)
    swap(edit cells, edit slot.cells)
  })
}

fn Sequential.survey(self, edit slot: Slot) {
  following = slot.following.map(cell => 8 * slot.cells.size + cell)
  @crossing.machine.survey(
    slot.cells,
    @first_cell(slot.number),
    slot.cells.size,
    following,
    edit slot.leg.stretch,
  )
}

// Adds a slot's share of the strays and the flips, which are sorted, and finds what was misread.
fn Sequential.add_errors(self, edit slot: Slot, strays: [Int], flips: [Int]) {
  start = @first_cell(slot.number)
  end = start + 8 * slot.cells.size
  edit heard = slot.leg.stretch.heard
  for cell in between(strays, start, end) { bits.set(edit heard, cell - start) }
  for cell in between(flips, start, end) { bits.flip(edit heard, cell - start) }

  misread = List.filled_by(heard.size, at => heard[at] ^ slot.cells[at])
  slot.misread_cells = bits.count_ones(misread)
  slot.exposed = if @framer is some(framer) { exposed_bits(framer, slot, misread) } else { misread }
}

fn between(sorted: [Int], start: Int, end: Int) -> [Int] {
  sorted[sorted.partition_point(cell => cell < start)..sorted.partition_point(cell => cell < end)]
}

fn exposed_bits(framer: Framer, slot: Slot, misread: [u8]) -> List<u8> {
  (framing, size) = (framer.framing, framer.framing.frame_size)
  Rate { data_bits, word_bits } = framing.layout.rate
  var exposed = List.filled(slot.data.size, u8(0))
  for first in 0..exposed.size by size {
    edit frame = exposed[first..min(first + size, slot.data.size)]
    number = (framer.data_start(slot.number) + first) / size
    start = framer.frame_start(number) - framer.first_cell(slot.number)
    var done = 0
    for cell in bits.ones(misread[start / 8..][..framing.frame_length(frame.size) / 8]) {
      word = cell / word_bits
      end = min((word + 1) * data_bits, 8 * frame.size)
      for bit in max((word - framing.layout.margin) * data_bits, done)..end {
        bits.set(edit frame, bit)
      }

      done = end
    }
  }

  exposed
}
