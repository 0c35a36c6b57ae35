// Why pieces that began from guesses join up into the recording.
part of recording

// Whether the two differ only in the rows that they were encoded from, and in what those gave.
pub spec fn Piece.is_like(self, other: Piece) -> Bool {
  @excerpt == other.excerpt
    and @cells.size == other.cells.size
    and @strand_blocks == other.strand_blocks
}

pub spec fn Piece.leads(self, before: State, after: State) -> Bool {
  @entries[0] == before.row and @exits[strands - 1] == after.row
}

spec fn Recorder.has_strand(self, piece: Piece, k: Int) -> Bool {
  length = piece.strand_blocks
  0 <= k < strands
    and @is_strand(
      piece.excerpt,
      k * length,
      length,
      piece.entries[k],
      strand_of(piece.cells, length * @block_size(), k),
      piece.exits[k],
    )
}

spec fn Recorder.has_rest(self, piece: Piece) -> Bool {
  (first, row) = (strands * piece.strand_blocks, piece.exits[strands - 1])
  first * @block_size() <= piece.cells.size
    and @is_strand(piece.excerpt, first, 0, row, piece.cells[first * @block_size()..], row)
}

// Whether each strand is right for the row that it began in.
pub spec fn Recorder.has_strands(self, piece: Piece) -> Bool {
  @has_rest(piece) and every k in 0..strands { @has_strand(piece, k) }
}

// Whether all of its cells are right for the row that the first strand began in.
pub spec fn Recorder.is_joined(self, piece: Piece) -> Bool {
  @is_strand(
    piece.excerpt,
    0,
    strands * piece.strand_blocks,
    piece.entries[0],
    piece.cells,
    piece.exits[strands - 1],
  )
}

pub spec fn Recorder.excerpt_length(self, number: Int, overhang: Int) -> Int {
  own = min(@piece_size, @recording_size - number * @piece_size)
  @behind + ((own + overhang) / @step_cells + 1) * @step_bits + 8
}

pub spec fn Recorder.has_sizes(self, piece: Piece, number: Int, overhang: Int) -> Bool {
  left = @recording_size - number * @piece_size
  own = min(@piece_size, left)
  number >= 0
    and left >= 0
    and overhang >= 0
    and piece.cells.size == min(@piece_size + overhang, left)
    and piece.strand_blocks == own / strands / @block_size()
    and piece.excerpt.size == @excerpt_length(number, overhang)
}

pub spec fn Recorder.has_drafted(self, piece: Piece, number: Int, overhang: Int) -> Bool {
  @has_sizes(piece, number, overhang)
    and @has_strands(piece)
    and @is_joined(piece)
    and @is_row(piece.entries[0])
}

// Whether a piece's excerpt is of this data.
pub spec fn Recorder.has_data(self, piece: Piece, number: Int, data: [u8]) -> Bool {
  every at, byte in piece.excerpt {
    byte == (data.get(number * @piece_data - @behind + at) else 0)
  }
}

// The eights of words in a whole piece.
pub spec fn Recorder.piece_eights(self) -> Int {
  opaque

  claim result == @strand_blocks * strands * block_steps / 8 * @step_words and result > 0
  claim @piece_data == result * @line_code.tables.rate.data_bits
  claim @piece_size == result * @line_code.tables.rate.word_bits

  @strand_blocks * strands * block_steps / 8 * @step_words
}

// Whether these are the cells of the data's first `count` pieces, and the state that they leave.
pub spec fn Recorder.has_recorded(self, data: [u8], count: Int, cells: [u8], state: State) -> Bool {
  given = @line_code.tape(data)
  cells.size == min(count * @piece_size, @recording_size)
    and given.starts_with(cells)
    and (cells.size == @recording_size
      or state.row == @row_after(given, count * @strand_blocks * strands * block_steps))
}

proof fn moves_lead_to_rows(recorder: Recorder) {
  claim every index, move in recorder.moves { recorder.is_row(move.row) } by {
    prove is_move(recorder.line_code, recorder.step_words, index, move)
  }
}

proof fn exit_is_ignored(
  recorder: Recorder,
  excerpt: [u8],
  first: Int,
  length: Int,
  entry: u32,
  cells: [u8],
  exit: u32,
) {
  require recorder.is_strand(excerpt, first, length, entry, cells, exit)
  claim recorder.is_strand(excerpt, first, 0, entry, cells, entry)
}

proof fn first_strands_join(recorder: Recorder, piece: Piece, count: Int) {
  spec length = piece.strand_blocks
  spec size = length * recorder.block_size()

  require recorder.has_strands(piece), 0 < count <= strands
  require every k in 1..strands { piece.entries[k] == piece.exits[k - 1] }

  claim 0 <= count * size <= piece.cells.size
  claim recorder.is_strand(
    piece.excerpt,
    0,
    count * length,
    piece.entries[0],
    piece.cells[..count * size],
    piece.exits[count - 1],
  )

  spec cells = piece.cells[..count * size]
  if count > 1 {
    first_strands_join(recorder, piece, count - 1)
    strands_join(
      recorder,
      piece.excerpt,
      0,
      (count - 1) * length,
      length,
      piece.entries[0],
      piece.exits[count - 2],
      cells,
      piece.exits[count - 1],
    )
  }
}

proof fn piece_is_joined(recorder: Recorder, piece: Piece) {
  require recorder.has_strands(piece),
    every k in 1..strands { piece.entries[k] == piece.exits[k - 1] }
  claim recorder.is_joined(piece)

  spec exit = piece.exits[strands - 1]
  first_strands_join(recorder, piece, strands)
  strands_join(
    recorder,
    piece.excerpt,
    0,
    strands * piece.strand_blocks,
    0,
    piece.entries[0],
    exit,
    piece.cells,
    exit,
  )
}

pub proof fn starts_at_first_piece(recorder: Recorder, data: [u8]) {
  claim recorder.has_recorded(data, 0, [], State.start())
}

// A piece's tape is the data's, for as many steps as its excerpt has.
proof fn excerpt_continues_data(
  recorder: Recorder,
  data: [u8],
  number: Int,
  piece: Piece,
  eights: Int,
) {
  spec given = recorder.line_code.tape(data)
  spec later = recorder.tape(piece.excerpt, 0, piece.entries[0])
  spec steps = number * recorder.strand_blocks * strands * block_steps

  require number >= 0,
    eights >= 0,
    recorder.behind + eights * recorder.step_bits <= piece.excerpt.size
  require recorder.has_data(piece, number, data),
    piece.entries[0] == recorder.row_after(given, steps)

  claim recorder.is_row(piece.entries[0])
  claim later.continues(
    given,
    8 * (number * recorder.piece_eights()),
    8 * eights * recorder.step_words,
  )

  state_is_row(recorder, given, steps)
  bits.shifted_bytes(data, piece.excerpt, number * recorder.piece_data - recorder.behind)
}

// A piece that's settled from the true state is the next part of the recording.
pub proof fn one_more_piece(
  recorder: Recorder,
  data: [u8],
  number: Int,
  cells: [u8],
  before: State,
  piece: Piece,
  after: State,
) {
  require recorder.has_recorded(data, number, cells, before),
    number * recorder.piece_size < recorder.recording_size
  require recorder.has_sizes(piece, number, 0), recorder.has_data(piece, number, data)
  require recorder.is_joined(piece), piece.leads(before, after)
  claim recorder.has_recorded(data, number + 1, cells + piece.cells, after)

  spec given = recorder.line_code.tape(data)
  spec later = recorder.tape(piece.excerpt, 0, before.row)
  spec eights = piece.cells.size / recorder.step_cells + 1
  spec skipped = number * recorder.piece_eights()
  excerpt_continues_data(recorder, data, number, piece, eights)
  tape.same_bytes(later, given, skipped, 8 * eights * recorder.step_words, piece.cells)

  if piece.cells.size == recorder.piece_size { whole_piece_leads_on(recorder, data, number, piece) }
}

proof fn one_strand_is_all(recorder: Recorder, data: [u8], piece: Piece, length: Int, exit: u32) {
  spec eights = piece.cells.size / recorder.step_cells + 1

  require recorder.behind + eights * recorder.step_bits <= piece.excerpt.size
  require recorder.has_data(piece, 0, data)
  require recorder.is_strand(piece.excerpt, 0, length, 0, piece.cells, exit)

  claim recorder.line_code.tape(data).starts_with(piece.cells)

  spec later = recorder.tape(piece.excerpt, 0, 0)

  // The strand's tape is the data's, as that of a first piece would be.
  excerpt_continues_data(recorder, data, 0, Piece { ..piece, entries: [0; strands] }, eights)
  tape.same_bytes(
    later,
    recorder.line_code.tape(data),
    0,
    8 * eights * recorder.step_words,
    piece.cells,
  )
}

proof fn whole_piece_leads_on(recorder: Recorder, data: [u8], number: Int, piece: Piece) {
  spec given = recorder.line_code.tape(data)
  spec steps = recorder.strand_blocks * strands * block_steps

  require recorder.has_sizes(piece, number, 0), piece.cells.size == recorder.piece_size
  require recorder.has_data(piece, number, data), recorder.is_joined(piece)
  require piece.entries[0] == recorder.row_after(given, number * steps)

  claim piece.exits[strands - 1] == recorder.row_after(given, (number + 1) * steps)

  spec later = recorder.tape(piece.excerpt, 0, piece.entries[0])
  prove recorder.piece_size / strands == recorder.strand_blocks * recorder.block_size()
  bits.whole_fields(recorder.strand_blocks, recorder.block_size(), 0)
  excerpt_continues_data(recorder, data, number, piece, steps / 8)
  unfold recorder.is_strand(
    piece.excerpt,
    0,
    strands * piece.strand_blocks,
    piece.entries[0],
    piece.cells,
    piece.exits[strands - 1],
  )
  tape.same_cells(later, given, 8 * (number * recorder.piece_eights()), steps * recorder.step_words)
  prove (number + 1) * steps * recorder.step_words
    == 8 * (number * recorder.piece_eights()) + steps * recorder.step_words
}

// Whatever state a piece began in, each of its whole windows decodes to its excerpt's data.
pub proof fn piece_is_decoded(
  recorder: Recorder,
  piece: Piece,
  number: Int,
  overhang: Int,
  at: Int,
) {
  spec line_code = recorder.line_code

  require recorder.has_drafted(piece, number, overhang),
    0 <= at,
    recorder.behind + at < piece.excerpt.size
  require line_code.window_end(8 * at + 7) <= 8 * piece.cells.size

  claim line_code.has_decoded(piece.cells, at, piece.excerpt[recorder.behind + at])

  spec given = recorder.tape(piece.excerpt, 0, piece.entries[0])
  spec byte = piece.excerpt[recorder.behind + at]
  row_is_state(recorder, piece.excerpt, 0, piece.entries[0])
  prove every bit in 8 * at..8 * at + 8 {
    bit_of(byte, 8, bit - 8 * at) == line_code.decoded_bit(piece.cells, bit)
  } by {
    code.tape_is_decoded(line_code, given, piece.cells, bit)
  }
}

// A piece's own data is in its excerpt, and the windows for it are in its cells.
pub proof fn own_data_is_inside(
  recorder: Recorder,
  piece: Piece,
  number: Int,
  overhang: Int,
  at: Int,
) {
  spec line_code = recorder.line_code
  spec rate = line_code.tables.rate

  require recorder.has_sizes(piece, number, overhang),
    8 * overhang >= line_code.window_words() * rate.word_bits
  require 0 <= at < recorder.piece_data, number * recorder.piece_data + at < recorder.data_size

  claim recorder.behind + at < piece.excerpt.size
  claim line_code.window_end(8 * at + 7) <= 8 * piece.cells.size

  spec skipped = number * recorder.piece_eights()
  spec word = (8 * at + 7) / rate.data_bits
  code.window_is_inside(line_code, recorder.data_size, 8 * skipped * rate.data_bits + 8 * at + 7)
  bits.whole_fields(8 * skipped, rate.data_bits, 8 * at + 7)
  mul_monotonic(word, 8 * recorder.piece_eights(), rate.word_bits)

  spec eights = (
    min(recorder.piece_size, recorder.recording_size - number * recorder.piece_size) + overhang
  ) / recorder.step_cells + 1
  prove word * rate.word_bits < 8 * eights * recorder.step_cells
  mul_monotonic(word + 1, 8 * eights * recorder.step_words, rate.data_bits)
}
