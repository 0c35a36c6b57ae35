// Facts about windows.
part of code

// Whether it's a tape of this code's encoder, from one of its states.
pub spec fn Code.has_tape(self, given: Tape) -> Bool {
  given.machine == @tables.encoder
    and given.rate == @tables.rate
    and 0 <= given.start < @tables.encoder.states.size
}

pub proof fn window_is_inside(line_code: Code, data_size: Int, bit: Int) {
  require 0 <= bit < 8 * data_size
  claim 0 <= line_code.window_start(bit)
  claim line_code.window_end(bit) <= 8 * line_code.layout().exact_size(data_size)

  layout.every_window_fits(line_code.layout(), data_size)
}

pub proof fn same_value(line_code: Code, cells: [u8], first: Int, others: [u8], other_first: Int) {
  spec width = line_code.tables.rate.word_bits

  require every at in first..first + line_code.window_words() * width {
    bit_at(cells, at) == bit_at(others, at - first + other_first)
  }

  claim line_code.value_at(cells, first) == line_code.value_at(others, other_first)

  prove every n in 0..line_code.window_words() {
    line_code.window_at(cells, first)[n] == line_code.window_at(others, other_first)[n]
  } by {
    bits.same_number(cells, first + n * width, others, other_first + n * width, width)
  }
}

// A data bit depends only on its window. `part` is like the cells without their first `words`.
pub proof fn same_window(line_code: Code, cells: [u8], part: [u8], words: Int, bit: Int) {
  spec rate = line_code.tables.rate

  require words >= 0, bit >= 0
  require every at in line_code.window_start(bit)..line_code.window_end(bit) {
    bit_at(cells, words * rate.word_bits + at) == bit_at(part, at)
  }

  claim line_code.decoded_bit(cells, words * rate.data_bits + bit)
    == line_code.decoded_bit(part, bit)

  bits.whole_fields(words, rate.data_bits, bit)
  same_value(
    line_code,
    part,
    line_code.window_start(bit),
    cells,
    line_code.window_start(words * rate.data_bits + bit),
  )
}

// A part of the cells decodes as they do, if it starts at an eight of words and has the windows.
pub proof fn part_decodes_alike(
  line_code: Code,
  cells: [u8],
  eights: Int,
  end: Int,
  at: Int,
  byte: u8,
) {
  spec rate = line_code.tables.rate
  spec start = eights * rate.word_bits

  require eights >= 0, at >= 0, start <= end <= cells.size
  require end == cells.size or line_code.window_end(8 * at + 7) <= 8 * (end - start)
  require line_code.has_decoded(cells[start..end], at, byte)

  claim line_code.has_decoded(cells, eights * rate.data_bits + at, byte)

  spec part = cells[start..end]
  spec place = eights * rate.data_bits + at
  prove every bit in 8 * place..8 * place + 8 {
    bit_of(byte, 8, bit - 8 * place) == line_code.decoded_bit(cells, bit)
  } by {
    spec own = bit - 8 * eights * rate.data_bits

    same_window(line_code, cells, part, 8 * eights, own)
  }
}

pub proof fn windows_are_in_order(line_code: Code, bit: Int, later: Int) {
  require 0 <= bit <= later
  claim 0 <= line_code.window_start(bit) <= line_code.window_start(later)
}

// Each whole window of a tape decodes to its data, whatever state the tape began in.
pub proof fn tape_is_decoded(line_code: Code, given: Tape, cells: [u8], bit: Int) {
  spec rate = line_code.tables.rate
  spec memory = line_code.tables.decoder.behind.size

  require line_code.has_tape(given), given.starts_with(cells)
  require bit >= 0, line_code.window_end(bit) <= 8 * cells.size

  claim line_code.decoded_bit(cells, bit)
    == bit_at(given.data, given.first_bit + memory * rate.data_bits + bit)

  spec first = bit / rate.data_bits
  spec length = line_code.window_words()
  spec path = given.path(first, length)
  tape.has_path(given, first, length)
  prove every n in 0..length {
    line_code.window_at(cells, first * rate.word_bits)[n] == path.words[n]
  } by {
    tape.has_word(given, cells, first + n)
  }

  unfold line_code.tables.decoder.undoes(line_code.tables.encoder)
}
