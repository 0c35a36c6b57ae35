// Encodes bytes, a piece at a time. layout.stet describes the result.
//
// Each codeword depends on the state that the one before it left. But an encoder soon forgets where
// it began, so a piece can start from a guess, and be mended in the rare case that it was wrong.
import ./bits { bit_at, bit_of, number_at }
import ./code { Code }
import ./fields { Packer, Unpacker, Width }
import ./tape { Tape }

part proofs/steps, proofs/strands, proofs/pieces

// A piece has about this many cells.
pub const piece_cells = 1 << 20

// A piece is encoded as this many stretches side by side, so that no lookup waits for the last.
const strands = 8

// A strand is a whole number of blocks, which have this many steps.
const block_steps = 256

// A guess is made from this many bytes that differ from their neighbors. A run of one byte doesn't
// count, since it can keep an encoder going around a cycle.
const telling_bytes = 128

// How far back a guess may look. It's more than any pause in the dictation.
const lookbehind = 4608

// `row` is where the next state's moves begin.
data Move { cells: u32, row: u32 }

// The encoder, made to take several short words in one step.
pub type Recorder {
  pub readonly line_code: ProofOnly<Code>,
  step_words: Size,
  step_bits: Width,
  step_cells: Width,
  unpacker: Unpacker,
  packer: Packer,
  moves: List<Move>,
  lead_in_bits: Size,
  pub readonly data_size: Size,
  pub readonly recording_size: Size,
  // The blocks in each strand of a whole piece.
  strand_blocks: Size,
  // A whole piece's bytes of data and of cells. Both are a whole number of eights of words.
  pub readonly piece_data: Size,
  pub readonly piece_size: Size,
  // The bytes that an excerpt has before its piece's data, which are eights of words too.
  pub readonly behind: Size,
}
  claim @step_words > 0 and has_moves(@line_code, @step_words, @moves)
  claim @step_bits
    == @unpacker.width
    == @unpacker.advance
    == @step_words * @line_code.tables.rate.data_bits
  claim @step_cells == @packer.width == @step_words * @line_code.tables.rate.word_bits
  claim @lead_in_bits == @line_code.tables.decoder.behind.size * @line_code.tables.rate.data_bits
  claim @lead_in_bits <= 8 * @behind and @unpacker.first_bit == (8 * @behind - @lead_in_bits) % 8
  claim @recording_size == @line_code.layout().exact_size(@data_size)
  claim @strand_blocks > 0 and @behind % @line_code.tables.rate.data_bits == 0
  claim @piece_data == @strand_blocks * strands * block_steps / 8 * @step_bits
  claim @piece_size == @strand_blocks * strands * block_steps / 8 * @step_cells

pub fn Recorder.new(line_code: Code, data_size: Size, cells: Size = piece_cells) -> Recorder {
  claim result.line_code == line_code and result.data_size == data_size

  rate = line_code.tables.rate
  machine = line_code.tables.encoder
  words = max(1, min(8 / rate.data_bits, 24 / rate.word_bits))
  step_bits = words * rate.data_bits
  step_cells = words * rate.word_bits
  moves =
    List.filled_by(machine.states.size << step_bits, index => find_move(line_code, words, index))
  prove has_moves(line_code, words, moves)

  lead_in_bits = line_code.tables.decoder.window().memory * rate.data_bits

  // At a low rate it has more cells, so that it still has far more data than a guess looks at.
  steps = (cells / min(step_cells, 3 * step_bits) + 1).round_up(block_steps * strands)
  Recorder {
    line_code: proof_only(line_code),
    step_words: words,
    step_bits,
    step_cells,
    unpacker: Unpacker.new(step_bits, step_bits, (-lead_in_bits).floor_mod(8)),
    packer: Packer.new(step_cells),
    moves,
    lead_in_bits,
    data_size,
    recording_size: line_code.layout().recording_size(data_size),
    strand_blocks: steps / (block_steps * strands),
    piece_data: steps / 8 * step_bits,
    piece_size: steps / 8 * step_cells,
    behind: (lookbehind + lead_in_bits.ceil_div(8)).round_up(rate.data_bits),
  }
}

// `index` has a state, and below it the data of a step of this many words.
fn find_move(line_code: Code, words: Size, index: Size) -> Move {
  proved require is_step_size(line_code, words)
  proved require index
    < line_code.tables.encoder.states.size << (words * line_code.tables.rate.data_bits)
  claim is_move(line_code, words, index, result)

  (machine, rate) = (line_code.tables.encoder, line_code.tables.rate)
  step_bits = words * rate.data_bits
  var state = index >> step_bits, cells: u32 = 0
  proof nothing_is_taken(line_code, words, index)
  for later in reverse 0..words {
    // Any tape with this state and data is in the same place, and has made the same cells.
    invariant has_taken(line_code, words, index, words - later, state, cells)

    value = (index >> (later * rate.data_bits)) & (rate.data_words() - 1)
    proof one_more_word(line_code, words, index, words - later - 1, state, cells, value)
    cells = (cells <<% rate.word_bits) | machine.states[state].words[value]
    state = machine.states[state].next[value]
  }

  Move { cells, row: u32(state << step_bits) }
}

pub fn Recorder.pieces(self) -> Size { @recording_size.ceil_div(@piece_size) }

// How many bytes of cells a piece has. Only the last has fewer than `piece_size`.
pub fn Recorder.size_of(self, number: Size) -> Size {
  min(@piece_size, @recording_size - number * @piece_size)
}

// A piece of a recording, and the data that it's made from. Its lists can be used again.
pub type Piece {
  // The piece's data and some on each side. The lead-in encodes zeros, and so does all that follows
  // the data, so it has zeros there.
  pub readonly excerpt: List<u8> = [],
  pub readonly cells: List<u8> = [],
  // The blocks in each strand, and the rows where each began and ended. All that follows
  // the strands is the overhang, except in the last piece.
  strand_blocks: Size = 0,
  entries: [u32; strands] = [0; strands],
  exits: [u32; strands] = [0; strands],
}

pub fn Piece.new() -> Piece { Piece {} }

// The start and the end of the data that's in a piece's excerpt. It starts at a whole number of
// eights of words.
pub fn Recorder.data_range(self, number: Size, overhang: Size) -> (Size, Size) {
  start = min(max(number * @piece_data - @behind, 0), @data_size)
  (start, min(number * @piece_data - @behind + @excerpt_size(number, overhang), @data_size))
}

fn Recorder.excerpt_size(self, number: Size, overhang: Size) -> Size {
  @behind + ((@size_of(number) + overhang) / @step_cells + 1) * @step_bits + 8
}

// Encodes a piece and `overhang` bytes of the next, from a guess at its state. `fetch` is given a
// start in the data, and what to fill from there, which is the piece's `data_range`.
pub inline fn Recorder.draft(
  self,
  number: Size,
  overhang: Size,
  edit piece: Piece,
  fetch: fn(Size, edit [u8]),
) {
  bits.resize(edit piece.excerpt, @excerpt_size(number, overhang))
  (start, end) = @data_range(number, overhang)
  zeros = max(@behind - number * @piece_data, 0)
  piece.excerpt[..zeros].fill(0)
  fetch(start, edit piece.excerpt[zeros..][..end - start])
  piece.excerpt[zeros + end - start..].fill(0)
  @encode_excerpt(number, overhang, edit piece)
}

fn Recorder.encode_excerpt(self, number: Size, overhang: Size, edit piece: Piece) {
  proved require piece.excerpt.size == @excerpt_size(number, overhang)
  claim piece.excerpt == old piece.excerpt
  claim @has_drafted(piece, number, overhang)

  left = @recording_size - number * @piece_size
  bits.resize(edit piece.cells, min(@piece_size + overhang, left))
  piece.strand_blocks = @size_of(number) / strands / @block_size()
  for strand in 0..strands {
    invariant strand == 0 or @is_row(piece.entries[0])

    piece.entries[strand] = @guess(piece.excerpt, @bit_for(strand * piece.strand_blocks))
  }

  if number == 0 { piece.entries[0] = 0 }
  piece.exits = piece.entries
  size = piece.strand_blocks * @block_size()
  @run(edit piece.exits, piece.excerpt, 0, edit piece.cells[..strands * size])
  prove size.ceil_div(@block_size()) == piece.strand_blocks
  prove every k in 0..strands { @has_strand(piece, k) } by {
    prove strand_of(piece.cells[..strands * size], size, k) == strand_of(piece.cells, size, k)
  }

  @finish(edit piece)
  @mend(edit piece, piece.entries[0])
}

// A piece's own data. The windows for it begin in the piece's own cells.
pub fn Recorder.data_of(self, number: Size, piece: Piece) -> [u8] {
  piece.excerpt[@behind..][..min(max(@data_size - number * @piece_data, 0), @piece_data)]
}

// Where the encoder is between two pieces.
pub type State { row: u32 = 0 }

pub fn State.start() -> State { State {} }

// Given the true state before a piece, mends the piece and moves the state past it. Returns whether
// any of the piece had to be encoded again.
pub fn Recorder.settle(self, edit piece: Piece, edit state: State) -> Bool {
  claim piece.is_like(old piece) and piece.leads(old state, state)
  claim if @has_strands(old piece) { @has_strands(piece) and @is_joined(piece) }

  was_wrong = piece.entries[0] != state.row
  @mend(edit piece, state.row)
  state.row = piece.exits[strands - 1]
  was_wrong
}

fn Recorder.mend(self, edit piece: Piece, entry: u32) {
  claim piece.is_like(old piece) and piece.entries[0] == entry
  claim if @has_strands(old piece) { @has_strands(piece) and @is_joined(piece) }

  var row = entry
  for strand in 0..strands {
    // Each strand so far begins where the one before it ends.
    invariant every k in 1..strand { piece.entries[k] == piece.exits[k - 1] }
    invariant if strand == 0 {
      row == entry
    } else {
      piece.entries[0] == entry and row == piece.exits[strand - 1]
    }

    if piece.entries[strand] != row { @redo(edit piece, strand, row) }
    row = piece.exits[strand]
  }

  proof if @has_strands(piece) { piece_is_joined(self, piece) }
}

// Encodes a strand again, from another row.
fn Recorder.redo(self, edit piece: Piece, strand: Size, entry: u32) {
  require strand < strands
  claim piece.is_like(old piece) and piece.entries[strand] == entry
  claim every k in 0..strand {
    piece.entries[k] == old piece.entries[k] and piece.exits[k] == old piece.exits[k]
  }

  claim if @has_strands(old piece) { @has_strands(piece) }

  var rows = [entry]
  size = piece.strand_blocks * @block_size()
  @run(edit rows, piece.excerpt, strand * piece.strand_blocks, edit piece.cells.chunk(strand, size))
  (piece.entries[strand], piece.exits[strand]) = (entry, rows[0])
  prove size.ceil_div(@block_size()) == piece.strand_blocks
  prove every k in 0..strands {
    if k != strand and @has_strand(old piece, k) { @has_strand(piece, k) }
  } by {
    other_strand_is_kept(old piece.cells, piece.cells, size, strand, k)
  }

  if strand == strands - 1 { @finish(edit piece) }
}

// Where in an excerpt the data for a block is.
fn Recorder.bit_for(self, block: Size) -> Size {
  8 * @behind - @lead_in_bits + block * block_steps * @step_bits
}

// Guesses the row for the step at bit `end`, by starting from state 0 some way before it.
fn Recorder.guess(self, excerpt: [u8], end: Size) -> u32 {
  claim @is_row(result)

  var first = end / 8, seen = 0
  while first > max(end / 8 - lookbehind, 0) and seen < telling_bytes {
    first -= 1
    seen += Int(excerpt[first] != excerpt[first + 1])
  }

  // With nothing but one byte to go on, a longer walk would tell no more.
  if seen == 0 { first = max(end / 8 - telling_bytes, 0) }
  var row: u32 = 0
  for steps in reverse 1..(end - 8 * first) / @step_bits + 1 {
    row = @moves[Int(row) + Int(bits.field(excerpt, end - steps * @step_bits, @step_bits))].row
    proof moves_lead_to_rows(self)
  }

  row
}

// The bytes of cells in a block.
fn Recorder.block_size(self) -> Size { block_steps / 8 * @step_cells }

// Fills `cells` as n strands of equal length. They have to be whole blocks for `rows` to end right.
fn Recorder.run<n>(self, edit rows: [u32; n], excerpt: [u8], first_block: Size, edit cells: [u8]) {
  spec size = (old cells).size / n
  spec length = size.ceil_div(@block_size())
  claim every k in 0..n {
    @is_strand(
      excerpt,
      first_block + k * length,
      length,
      (old rows)[k],
      strand_of(cells, size, k),
      rows[k],
    )
  }

  strand_size = cells.size / n
  count = strand_size.ceil_div(@block_size())
  first_byte = @bit_for(first_block) / 8
  var blocks = [[u32(0); block_steps]; n]
  prove every k in 0..n {
    @is_strand(excerpt, first_block + k * count, 0, rows[k], [], rows[k])
  } by {
    strand_begins(self, excerpt, first_block + k * count, rows[k])
  }

  for at in 0..count {
    invariant every k in 0..n {
      @is_strand(
        excerpt,
        first_block + k * count,
        at,
        (old rows)[k],
        strand_of(cells, size, k).first_items(at * @block_size()),
        rows[k],
      )
    }

    for k in 0..n {
      invariant every done in 0..k {
        @is_unpacked(excerpt, first_block + done * count + at, blocks[done])
      }

      start = first_byte + (k * count + at) * (block_steps / 8 * @step_bits)
      @unpacker.run(excerpt[start..], edit blocks[k])
      proof block_is_unpacked(self, excerpt, first_block + k * count + at, start, blocks[k])
    }

    spec (entries, steps) = (rows, blocks)
    follow(@moves, edit rows, edit blocks)
    spec before = cells
    for k in 0..n {
      invariant every done in 0..k {
        @is_strand(
          excerpt,
          first_block + done * count,
          at + 1,
          (old rows)[done],
          strand_of(cells, size, done).first_items((at + 1) * @block_size()),
          rows[done],
        )
      }

      invariant every left in k..n {
        strand_of(cells, size, left) == strand_of(before, size, left)
      }

      @packer.run(blocks[k], edit cells.chunk(k, strand_size)[at * @block_size()..])
      proof {
        spec (first, entry, middle) = (first_block + k * count, (old rows)[k], entries[k])
        spec (was, now) = (strand_of(before, size, k), strand_of(cells, size, k))
        block_is_followed(self, excerpt, first + at, middle, steps[k], blocks[k], rows[k])
        strand_grows(self, excerpt, first, at, entry, middle, blocks[k], rows[k], was, now)
      }
    }
  }

  prove every k in 0..n {
    strand_of(cells, size, k).first_items(count * @block_size()) == strand_of(cells, size, k)
  }
}

// Replaces each step's data with its cells.
fn follow<n>(moves: [Move], edit rows: [u32; n], edit blocks: [[u32; block_steps]; n]) {
  claim every k in 0..n {
    is_followed(moves, (old rows)[k], (old blocks)[k], block_steps, blocks[k], rows[k])
  }

  var now = copy rows
  for at in 0..block_steps {
    invariant every k in 0..n {
      is_followed(moves, rows[k], (old blocks)[k], at, blocks[k], now[k])
    }

    for k in 0..n {
      invariant every done in 0..k {
        is_followed(moves, rows[done], (old blocks)[done], at + 1, blocks[done], now[done])
      }

      invariant every left in k..n {
        is_followed(moves, rows[left], (old blocks)[left], at, blocks[left], now[left])
      }

      // A row has zeros in the bits that the data takes.
      move = moves[now[k] | blocks[k][at]]
      (blocks[k][at], now[k]) = (move.cells, move.row)
    }
  }

  rows = now
}

// Encodes whatever follows the strands.
fn Recorder.finish(self, edit piece: Piece) {
  claim piece.is_like(old piece)
    and piece.entries == old piece.entries
    and piece.exits == old piece.exits
  claim @has_rest(piece)
  claim every k in 0..strands {
    if @has_strand(old piece, k) { @has_strand(piece, k) }
  }

  first = strands * piece.strand_blocks
  var rows = [piece.exits[strands - 1]]
  @run(edit rows, piece.excerpt, first, edit piece.cells[first * @block_size()..])
  spec rest = piece.cells[first * @block_size()..]
  proof exit_is_ignored(
    self,
    piece.excerpt,
    first,
    rest.size.ceil_div(@block_size()),
    piece.exits[strands - 1],
    rest,
    rows[0],
  )
}

// Encodes data that's in memory, on one core.
pub fn encode(line_code: Code, data: [u8], cells: Size = piece_cells) -> List<u8> {
  claim line_code.records(data, result)

  recorder = Recorder.new(line_code, data.size, cells)
  var recording = List<u8>(), piece = Piece.new(), state = State.start()
  proof starts_at_first_piece(recorder, data)
  for number in 0..recorder.pieces() {
    // The pieces so far are the start of the recording, and `state` is the true one after them.
    invariant recorder.has_recorded(data, number, recording, state)

    recorder.draft(
      number,
      0,
      edit piece,
      (start, edit part) => part.copy_from(data[start..][..part.size]),
    )
    spec before = state
    _ = recorder.settle(edit piece, edit state)
    proof one_more_piece(recorder, data, number, recording, before, piece, state)
    recording.extend(piece.cells)
  }

  recording
}

// Encodes all of the data as one strand. For a frame, that's quicker than guessing.
pub fn Recorder.encode_short(self, data: [u8], edit piece: Piece) {
  require data.size == @data_size
  claim @line_code.records(data, piece.cells)

  piece.excerpt.clear()
  piece.excerpt.grow_to(@behind, 0)
  piece.excerpt.extend(data)
  piece.excerpt.grow_to(@behind + (@recording_size / @step_cells + 1) * @step_bits, 0)
  bits.resize(edit piece.cells, @recording_size)
  var rows = [u32(0)]
  @run(edit rows, piece.excerpt, 0, edit piece.cells)
  proof one_strand_is_all(self, data, piece, piece.cells.size.ceil_div(@block_size()), rows[0])
}
