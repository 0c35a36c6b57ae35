// Why a strand has the cells that the encoder's table gives from the row that it began in.
part of recording

// Whether a row is one of the encoder's states.
spec fn Recorder.is_row(self, row: Int) -> Bool {
  0 <= row < @moves.size and row % (1 << @step_bits) == 0
}

// The tape that's in this row at one of an excerpt's blocks.
spec fn Recorder.tape(self, excerpt: [u8], block: Int, row: Int) -> Tape {
  Tape {
    machine: @line_code.tables.encoder,
    rate: @line_code.tables.rate,
    start: row / (1 << @step_bits),
    data: excerpt,
    first_bit: 8 * @behind - @lead_in_bits + block * block_steps * @step_bits,
  }
}

spec fn Recorder.row_after(self, given: Tape, steps: Int) -> Int {
  opaque
  given.state(steps * @step_words) * (1 << @step_bits)
}

// Whether `length` blocks from `first` lead from `entry` to `exit`, and begin with these cells.
spec fn Recorder.is_strand(
  self,
  excerpt: [u8],
  first: Int,
  length: Int,
  entry: u32,
  cells: [u8],
  exit: u32,
) -> Bool {
  opaque
  given = @tape(excerpt, first, entry)
  not @is_row(entry) or given.starts_with(cells) and exit == @row_after(given, length * block_steps)
}

spec fn strand_of(cells: [u8], size: Int, k: Int) -> [u8] {
  if 0 <= k * size <= k * size + size <= cells.size { cells[k * size..k * size + size] } else { [] }
}

proof fn other_strand_is_kept(before: [u8], cells: [u8], size: Int, k: Int, other: Int) {
  require size >= 0, k >= 0, other >= 0, other != k, cells.size == before.size
  require every at, byte in cells { byte == before[at] or k * size <= at < k * size + size }
  claim strand_of(cells, size, other) == strand_of(before, size, other)
}

proof fn row_is_state(recorder: Recorder, excerpt: [u8], block: Int, row: Int) {
  spec given = recorder.tape(excerpt, block, row)

  require recorder.is_row(row)

  claim recorder.line_code.has_tape(given) and recorder.row_after(given, 0) == row
}

proof fn state_is_row(recorder: Recorder, given: Tape, steps: Int) {
  spec row = recorder.row_after(given, steps)

  require recorder.line_code.has_tape(given), steps >= 0

  claim recorder.is_row(row)
    and row / (1 << recorder.step_bits) == given.state(steps * recorder.step_words)

  tape.takes_edge(given, steps * recorder.step_words)
}

proof fn strand_begins(recorder: Recorder, excerpt: [u8], first: Int, entry: u32) {
  claim recorder.is_strand(excerpt, first, 0, entry, [], entry)
}

spec fn Recorder.is_unpacked(self, excerpt: [u8], block: Int, steps: [u32]) -> Bool {
  opaque
  steps.size == block_steps and every at, data in steps {
    data == number_at(excerpt, @tape(excerpt, block, 0).first_bit + at * @step_bits, @step_bits)
  }
}

proof fn block_is_unpacked(
  recorder: Recorder,
  excerpt: [u8],
  block: Int,
  start: Int,
  steps: [u32],
) {
  spec first_bit = recorder.tape(excerpt, block, 0).first_bit
  spec width = recorder.step_bits

  require 0 <= start <= excerpt.size, first_bit == 8 * start + recorder.unpacker.first_bit
  require steps.size == block_steps,
    every at, data in steps { data == recorder.unpacker.field(excerpt[start..], at) }

  claim recorder.is_unpacked(excerpt, block, steps)

  prove every at, data in steps { data == number_at(excerpt, first_bit + at * width, width) } by {
    bits.same_number(
      excerpt,
      first_bit + at * width,
      excerpt[start..],
      recorder.unpacker.first_bit + at * width,
      width,
    )
  }
}

// The last move of the first `count` that `follow` makes in one strand.
spec fn last_move(moves: [Move], entry: u32, steps: [u32], count: Int) -> Move {
  if not (0 < count <= steps.size) { return Move { cells: 0, row: entry } }
  moves.get(last_move(moves, entry, steps, count - 1).row | steps[count - 1])
    else Move { cells: 0, row: 0 }
}

// Whether `block` has the cells of its first `count` steps, and still has the data of the rest.
spec fn is_followed(
  moves: [Move],
  entry: u32,
  steps: [u32],
  count: Int,
  block: [u32],
  row: u32,
) -> Bool {
  row == last_move(moves, entry, steps, count).row
    and block.size == steps.size
    and every at, found in block {
      found == if at < count { last_move(moves, entry, steps, at + 1).cells } else { steps[at] }
    }
}

proof fn row_takes_data(row: u32, data: u32, width: Int) {
  require 0 <= width <= 24, Int(row) % (1 << width) == 0, Int(data) < 1 << width
  claim row | data == Int(row) + data by bits
}

proof fn move_is_step(recorder: Recorder, given: Tape, step: Int, row: u32) {
  spec data = number_at(given.data, given.first_bit + step * recorder.step_bits, recorder.step_bits)

  require recorder.line_code.has_tape(given), step >= 0, row == recorder.row_after(given, step)

  claim recorder.moves.get(row | data) is some(move)
    and move.row == recorder.row_after(given, step + 1)
    and given.has_field(step * recorder.step_cells, recorder.step_cells, move.cells)

  spec words = recorder.step_words
  spec later = Tape {
    ..given,
    start: given.state(step * words),
    first_bit: given.first_bit + step * recorder.step_bits,
  }

  row_takes_data(row, data, recorder.step_bits)
  mul_monotonic(later.start + 1, given.machine.states.size, 1 << recorder.step_bits)
  prove index_of(later, words) == row | data < recorder.moves.size
  spec move = recorder.moves[row | data]
  spec state = Int(move.row) / (1 << recorder.step_bits)
  prove is_move(recorder.line_code, words, row | data, move)
  prove later.state(words) == state and later.has_field(0, recorder.step_cells, move.cells)
  tape.same_cells(later, given, step * words, words)
}

proof fn moves_are_steps(
  recorder: Recorder,
  excerpt: [u8],
  block: Int,
  entry: u32,
  steps: [u32],
  count: Int,
) {
  spec given = recorder.tape(excerpt, block, entry)
  spec move = last_move(recorder.moves, entry, steps, count)

  require recorder.is_row(entry),
    recorder.is_unpacked(excerpt, block, steps),
    0 <= count <= block_steps

  claim move.row == recorder.row_after(given, count)
  claim count == 0
    or given.has_field((count - 1) * recorder.step_cells, recorder.step_cells, move.cells)

  if count > 0 {
    moves_are_steps(recorder, excerpt, block, entry, steps, count - 1)
    move_is_step(recorder, given, count - 1, last_move(recorder.moves, entry, steps, count - 1).row)
  }
}

// Whether a block leads from `entry` to `exit`, and has these cells in its steps.
spec fn Recorder.is_block(
  self,
  excerpt: [u8],
  block: Int,
  entry: u32,
  steps: [u32],
  exit: u32,
) -> Bool {
  opaque
  given = @tape(excerpt, block, entry)
  not @is_row(entry)
    or exit == @row_after(given, block_steps)
      and every at, cells in steps { given.has_field(at * @step_cells, @step_cells, cells) }
}

proof fn block_is_followed(
  recorder: Recorder,
  excerpt: [u8],
  block: Int,
  entry: u32,
  steps: [u32],
  found: [u32],
  exit: u32,
) {
  require recorder.is_unpacked(excerpt, block, steps), steps.size == block_steps
  require is_followed(recorder.moves, entry, steps, block_steps, found, exit)
  claim recorder.is_block(excerpt, block, entry, found, exit)

  if recorder.is_row(entry) {
    moves_are_steps(recorder, excerpt, block, entry, steps, block_steps)
    prove every at, cells in found {
      recorder.tape(excerpt, block, entry)
        .has_field(at * recorder.step_cells, recorder.step_cells, cells)
    } by {
      moves_are_steps(recorder, excerpt, block, entry, steps, at + 1)
    }
  }
}

proof fn fields_are_packed(given: Tape, steps: [u32], packer: Packer, cells: [u8]) {
  spec width = packer.width

  require steps.size == block_steps,
    every at, found in steps { given.has_field(at * width, width, found) }
  require if fields.all_fit(steps, width) {
    packer.has_written(steps, cells, block_steps / fields.row)
  }

  claim given.starts_with(cells.first_items(block_steps / 8 * width))

  prove every at in 0..min(cells.size, block_steps / 8 * width) {
    given.has_byte(at, cells[at])
  } by {
    unfold fields.is_packed(steps, width, at, cells[at])
  }
}

// Two strands make one, if the second begins in the row where the first ends.
proof fn strands_join(
  recorder: Recorder,
  excerpt: [u8],
  first: Int,
  length: Int,
  more: Int,
  entry: u32,
  middle: u32,
  cells: [u8],
  exit: u32,
) {
  spec size = length * recorder.block_size()

  require length >= 0, more >= 0, size <= cells.size
  require recorder.is_strand(excerpt, first, length, entry, cells[..size], middle)
  require recorder.is_strand(excerpt, first + length, more, middle, cells[size..], exit)

  claim recorder.is_strand(excerpt, first, length + more, entry, cells, exit)

  spec given = recorder.tape(excerpt, first, entry)
  spec later = recorder.tape(excerpt, first + length, middle)
  spec eights = length * (block_steps / 8) * recorder.step_words
  if recorder.is_row(entry) {
    state_is_row(recorder, given, length * block_steps)
    tape.same_cells(later, given, 8 * eights, more * block_steps * recorder.step_words)
    tape.same_bytes(later, given, eights, 8 * cells.size, cells[size..])
  }
}

// Packing one more block makes a strand longer.
proof fn strand_grows(
  recorder: Recorder,
  excerpt: [u8],
  first: Int,
  at: Int,
  entry: u32,
  middle: u32,
  steps: [u32],
  exit: u32,
  before: [u8],
  cells: [u8],
) {
  spec start = at * recorder.block_size()

  require at >= 0, start <= cells.size == before.size, cells[..start] == before[..start]
  require recorder.is_strand(excerpt, first, at, entry, before.first_items(start), middle)
  require steps.size == block_steps, recorder.is_block(excerpt, first + at, middle, steps, exit)
  require if fields.all_fit(steps, recorder.step_cells) {
    recorder.packer.has_written(steps, cells[start..], block_steps / fields.row)
  }

  spec longer = cells.first_items((at + 1) * recorder.block_size())
  claim recorder.is_strand(excerpt, first, at + 1, entry, longer, exit)

  if recorder.is_row(middle) {
    fields_are_packed(
      recorder.tape(excerpt, first + at, middle),
      steps,
      recorder.packer,
      cells[start..],
    )
  }

  strands_join(recorder, excerpt, first, at, 1, entry, middle, longer, exit)
}
