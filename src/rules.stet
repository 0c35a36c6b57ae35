// What recording and decoding mean. The code that the commands run is proved against these
// definitions. Rules 1 to 3 of NOTES.md are proved here for plain recordings, and rule 3 also for a
// single frame, once it has been found.
part of code

// What the encoder makes of some data, after a lead-in of zeros for the decoder's memory.
pub spec fn Code.tape(self, data: [u8]) -> Tape {
  Tape {
    machine: @tables.encoder,
    rate: @tables.rate,
    start: 0,
    data,
    first_bit: -@tables.decoder.behind.size * @tables.rate.data_bits,
  }
}

// Whether the cells are the recording of the data.
pub spec fn Code.records(self, data: [u8], cells: [u8]) -> Bool {
  cells.size == @layout().exact_size(data.size) and @tape(data).starts_with(cells)
}

// The codewords of the window that begins at cell `first`.
pub spec fn Code.window_at(self, cells: [u8], first: Int) -> [u32] {
  opaque

  claim result.size == @window_words()
  claim every n, word in result {
    word == number_at(cells, first + n * @tables.rate.word_bits, @tables.rate.word_bits)
  }

  width = @tables.rate.word_bits
  range_list(0, @window_words()).map(n => number_at(cells, first + n * width, width))
}

pub spec fn Code.window_words(self) -> Int {
  @tables.decoder.behind.size + 1 + @tables.decoder.ahead.size
}

pub spec fn Code.value_at(self, cells: [u8], first: Int) -> u32 {
  @tables.decoder.value_of(@window_at(cells, first))
}

// The first cell of the window that a data bit is decoded from.
pub spec fn Code.window_start(self, bit: Int) -> Int {
  bit / @tables.rate.data_bits * @tables.rate.word_bits
}

pub spec fn Code.window_end(self, bit: Int) -> Int {
  @window_start(bit) + @window_words() * @tables.rate.word_bits
}

pub spec fn Code.decoded_bit(self, cells: [u8], bit: Int) -> Bool {
  opaque
  bit_of(@value_at(cells, @window_start(bit)), @tables.rate.data_bits, bit % @tables.rate.data_bits)
}

pub spec fn Code.has_decoded(self, cells: [u8], at: Int, byte: u8) -> Bool {
  opaque
  every bit in 8 * at..8 * at + 8 { bit_of(byte, 8, bit - 8 * at) == @decoded_bit(cells, bit) }
}

// Whether the cells' first windows decode to these bytes.
pub spec fn Code.decodes_first(self, cells: [u8], data: [u8]) -> Bool {
  every at, byte in data { @has_decoded(cells, at, byte) }
}

// Whether the data is all that the cells decode to. They may be damaged.
pub spec fn Code.plays(self, cells: [u8], data: [u8]) -> Bool {
  cells.size == @layout().exact_size(data.size) and @decodes_first(cells, data)
}

// A recording obeys the limits everywhere, from its first bit to its last.
pub proof fn recording_keeps_limits(line_code: Code, data: [u8], cells: [u8]) {
  require line_code.records(data, cells)
  claim line_code.tables.limits.allow(bits.unpacked(cells))

  tape.keeps_limits(line_code.tape(data), line_code.tables.limits, cells)
}

// A recording has the cells that its rate calls for, and less than a window and a byte more.
pub proof fn recording_keeps_rate(line_code: Code, data: [u8], cells: [u8]) {
  require line_code.records(data, cells)

  spec rate = line_code.tables.rate
  spec extra = line_code.window_words() * rate.word_bits + 8
  claim (8 * cells.size - extra) * rate.data_bits
    < 8 * data.size * rate.word_bits
    <= 8 * cells.size * rate.data_bits
}

// A recording decodes to exactly the bytes that went in.
pub proof fn recording_plays_back(line_code: Code, data: [u8], cells: [u8], played: [u8]) {
  require line_code.records(data, cells), line_code.plays(cells, played)
  claim played == data

  damage_stays_in_its_windows(line_code, data, cells, cells, played)
  bits.same_bits_are_same_bytes(played, data)
}

// However many cells are flipped, a data bit is right if none of them is in its window.
pub proof fn damage_stays_in_its_windows(
  line_code: Code,
  data: [u8],
  cells: [u8],
  heard: [u8],
  played: [u8],
) {
  require line_code.records(data, cells), heard.size == cells.size, line_code.plays(heard, played)
  claim played.size == data.size
  claim every bit in 0..8 * data.size {
    if every cell in line_code.window_start(bit)..line_code.window_end(bit) {
      bit_at(heard, cell) == bit_at(cells, cell)
    } {
      bit_at(played, bit) == bit_at(data, bit)
    }
  } by {
    window_is_inside(line_code, data.size, bit)
    tape_is_decoded(line_code, line_code.tape(data), cells, bit)
    same_window(line_code, heard, cells, 0, bit)
  }
}

// Whether `played` has each bit of the data whose window is intact in a copy of its recording,
// which begins at cell `start` of what was heard. It may stop short.
pub spec fn Code.recovers(
  self,
  data: [u8],
  cells: [u8],
  heard: [u8],
  start: Int,
  played: [u8],
) -> Bool {
  every bit in 0..8 * min(data.size, played.size) {
    if every cell in @window_start(bit)..@window_end(bit) {
      bit_at(heard, start + cell) == bit_at(cells, cell)
    } {
      bit_at(played, bit) == bit_at(data, bit)
    }
  }
}

// Wherever slips have moved a frame, and whatever is around it, damage stays in its windows.
pub proof fn frame_is_recovered(
  line_code: Code,
  data: [u8],
  cells: [u8],
  heard: [u8],
  start: Int,
  aligned: [u8],
  played: [u8],
) {
  require line_code.records(data, cells), line_code.plays(aligned, played)
  require every at in 0..8 * aligned.size { bit_at(aligned, at) == bit_at(heard, start + at) }
  claim line_code.recovers(data, cells, heard, start, played)

  prove every bit in 0..8 * min(data.size, played.size) {
    if every cell in line_code.window_start(bit)..line_code.window_end(bit) {
      bit_at(heard, start + cell) == bit_at(cells, cell)
    } {
      bit_at(played, bit) == bit_at(data, bit)
    }
  } by {
    window_is_inside(line_code, data.size, bit)
    window_is_inside(line_code, played.size, bit)
    tape_is_decoded(line_code, line_code.tape(data), cells, bit)
    same_window(line_code, aligned, cells, 0, bit)
  }
}
