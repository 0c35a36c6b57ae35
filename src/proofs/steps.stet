// Why a step of several words does what the encoder's table does.
part of recording

spec fn is_step_size(line_code: Code, words: Int) -> Bool {
  words > 0
    and 0 < words * line_code.tables.rate.data_bits < words * line_code.tables.rate.word_bits <= 24
}

// Where the move is for a tape's first step.
spec fn index_of(given: Tape, words: Int) -> Int {
  width = words * given.rate.data_bits
  if 0 <= width <= 24 {
    given.start * (1 << width) + number_at(given.data, given.first_bit, width)
  } else {
    -1
  }
}

// Whether each tape that has this move is in this state after `done` words, and has made these
// cells.
spec fn has_taken(
  line_code: Code,
  words: Int,
  index: Int,
  done: Int,
  state: Int,
  cells: u32,
) -> Bool {
  opaque

  claim if result { 0 <= state < line_code.tables.encoder.states.size }

  0 <= state < line_code.tables.encoder.states.size and every given: Tape {
    if line_code.has_tape(given) and index_of(given, words) == index {
      given.state(done) == state and given.has_field(0, done * given.rate.word_bits, cells)
    }
  }
}

spec fn is_move(line_code: Code, words: Int, index: Int, move: Move) -> Bool {
  width = words * line_code.tables.rate.data_bits
  0 <= width <= 24
    and Int(move.row) % (1 << width) == 0
    and has_taken(line_code, words, index, words, Int(move.row) / (1 << width), move.cells)
}

spec fn has_moves(line_code: Code, words: Int, moves: [Move]) -> Bool {
  is_step_size(line_code, words)
    and moves.size
      == line_code.tables.encoder.states.size * (1 << (words * line_code.tables.rate.data_bits))
    and every index, move in moves { is_move(line_code, words, index, move) }
}

proof fn nothing_is_taken(line_code: Code, words: Int, index: Size) {
  spec width = words * line_code.tables.rate.data_bits

  require is_step_size(line_code, words), index < line_code.tables.encoder.states.size << width

  claim has_taken(line_code, words, index, 0, index >> width, 0)

  prove index >> width == index / (1 << width)
  prove every given: Tape {
    if line_code.has_tape(given) and index_of(given, words) == index {
      given.state(0) == index >> width and given.has_field(0, 0, 0)
    }
  } by {
    bits.whole_fields(given.start, 1 << width, number_at(given.data, given.first_bit, width))
  }
}

proof fn value_is_in_index(given: Tape, words: Int, index: Size, done: Int) {
  spec width = given.rate.data_bits

  require 0 <= done < words, words * width <= 24, given.start >= 0, index == index_of(given, words)

  claim (index >> ((words - done - 1) * width)) & (given.rate.data_words() - 1) == given.value(done)

  spec step = number_at(given.data, given.first_bit, words * width)
  spec later = (words - done - 1) * width
  bits.split_number(given.data, given.first_bit, done * width + width, later)
  bits.split_number(given.data, given.first_bit, done * width, width)
  low_bits_are_kept(index, step, words * width, later, width)
}

proof fn low_bits_are_kept(index: Size, step: u32, all: Int, later: Int, width: Int) {
  require 0 <= later, 0 < width, later + width <= all <= 24, index % (1 << all) == step
  claim (index >> later) & ((1 << width) - 1) == Int(step) / (1 << later) % (1 << width) by bits
}

proof fn one_more_word(
  line_code: Code,
  words: Int,
  index: Size,
  done: Int,
  state: Int,
  cells: u32,
  value: Int,
) {
  spec (machine, rate) = (line_code.tables.encoder, line_code.tables.rate)

  require is_step_size(line_code, words), 0 <= done < words
  require has_taken(line_code, words, index, done, state, cells)
  require value == (index >> ((words - done - 1) * rate.data_bits)) & (rate.data_words() - 1)

  spec longer = (cells <<% rate.word_bits) | machine.word(state, value)
  claim has_taken(line_code, words, index, done + 1, machine.next_state(state, value), longer)

  unfold has_taken(line_code, words, index, done, state, cells)
  prove every given: Tape {
    if line_code.has_tape(given) and index_of(given, words) == index {
      given.state(done + 1) == machine.next_state(state, value)
        and given.has_field(0, (done + 1) * rate.word_bits, longer)
    }
  } by {
    value_is_in_index(given, words, index, done)
    bits.joined_fields(cells, done * rate.word_bits, given.word(done), rate.word_bits)
    prove every at in done * rate.word_bits..(done + 1) * rate.word_bits {
      given.cell(at) == bit_of(given.word(done), rate.word_bits, at - done * rate.word_bits)
    }
  }
}
