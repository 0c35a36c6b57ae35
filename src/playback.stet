// Decodes a recording. Each data word comes from its own window of cells and from nothing else.
import ./bits { bit_of, fits, number_at }
import ./code { Code }
import ./constraint { Rate }
import ./decoder { Side, Table }
import ./fields { Packer, Unpacker, Width }

part proofs/playback, proofs/strides

// A table for this many cells still fits in the cache.
const max_span = 18
pub type Span = Int where 0 <= it <= max_span

pub type Player { lookup: Lookup, strides: Strides? }
  claim if @strides is some(strides) { strides.line_code == @lookup.line_code }

pub spec fn Player.line_code(self) -> Code { @lookup.line_code }

pub fn Player.new(line_code: Code, recording_size: Size) -> Player {
  claim result.line_code() == line_code

  // The table is only worth making if it's much smaller than the recording.
  Player.with_span(line_code, min(u64(recording_size / 16).bit_width(), max_span))
}

// Uses a table of every pattern of up to `span` cells, if a whole window fits in that many.
fn Player.with_span(line_code: Code, span: Span) -> Player {
  claim result.line_code() == line_code

  lookup = Lookup.new(line_code)
  strides = Strides.new(lookup, span)
  Player { lookup, strides }
}

// How many table lookups it makes for each data word.
pub fn Player.lookups(self) -> F64 {
  if @strides is some(strides) { return F64(@lookup.rate.data_bits) / F64(strides.data_bits) }
  F64(@lookup.margin() + 2)
}

// Fills `data`, from cells that begin with its first word's window.
pub fn Player.run(self, cells: [u8], edit data: [u8]) {
  claim @line_code().decodes_first(cells, data)

  if @strides is some(strides) {
    strides.run(cells, edit data)
  } else {
    @lookup.run(cells, edit data)
  }
}

// The decoder, with each table in one list. An entry that gives a class has the place where that
// class's row begins in the next table.
type Lookup {
  line_code: ProofOnly<Code>,
  rate: Rate,
  unpacker: Unpacker,
  packer: Packer,
  symbol_of: List<u32>,
  behind: List<List<u32>>,
  ahead: List<List<u32>>,
  output: List<u32>,
}
  claim @rate == @line_code.tables.rate and @packer.width == @rate.data_bits
  claim @unpacker.width == @unpacker.advance == @rate.word_bits and @unpacker.first_bit == 0
  claim has_symbols(@line_code, @symbol_of)
  claim is_flattened(@line_code, :behind, @behind) and is_flattened(@line_code, :ahead, @ahead)
  claim @output == @line_code.tables.decoder.output.flat_map(table => table).flat_map(row => row)

fn Lookup.new(line_code: Code) -> Lookup {
  claim result.line_code == line_code

  (reader, rate) = (line_code.tables.decoder, line_code.tables.rate)
  Lookup {
    line_code: proof_only(line_code),
    rate,
    unpacker: Unpacker.new(rate.word_bits, rate.word_bits),
    packer: Packer.new(rate.data_bits),
    symbol_of: list_symbols(line_code),
    behind: flattened(line_code, :behind),
    ahead: flattened(line_code, :ahead),
    output: reader.output.flatten().flatten(),
  }
}

fn list_symbols(line_code: Code) -> List<u32> {
  claim has_symbols(line_code, result)

  reader = line_code.tables.decoder
  var symbol_of = List.filled(1 << line_code.tables.rate.word_bits, u32(0))
  for symbol, word in reader.codewords {
    invariant every other, found in symbol_of { found == 0 or reader.codewords.get(found) == other }

    symbol_of[word] = u32(symbol)
  }

  symbol_of
}

fn flattened(line_code: Code, side: Side) -> List<List<u32>> {
  claim is_flattened(line_code, side, result)

  reader = line_code.tables.decoder
  tables = reader.tables(side)
  var flat = List<List<u32>>()
  for at, table in tables {
    invariant flat.size == at
    invariant every done in 0..at {
      is_flat(flat[done], tables[done], row_size(line_code, side, done + 1))
    }

    is_before_output = side is :behind and at == tables.size - 1
    size = reader.codewords.size * if is_before_output { reader.output[0].size } else { 1 }
    flat.push(scaled(table, size))
  }

  flat
}

fn scaled(table: Table, size: Size) -> List<u32> {
  claim is_flat(result, table, size)

  var entries = table.flatten()
  for edit class in entries { class = u32(Int(class) * size) }
  entries
}

fn Lookup.margin(self) -> Size { @behind.size + @ahead.size }

// How many lookups are made at a time. It's a whole number of rows.
const block = 512

// Takes a block of windows through one table at a time, so that no lookup waits for the last.
fn Lookup.run(self, cells: [u8], edit data: [u8]) {
  claim @line_code.decodes_first(cells, data)

  Rate { data_bits, word_bits } = @rate
  words = (8 * data.size).ceil_div(data_bits).round_up(fields.row)
  most = min(words, block)
  margin = @margin().round_up(fields.row)
  var scratch = List.filled(3 * most + margin, u32(0))
  for number in 0..words.ceil_div(block) {
    invariant @line_code.decodes_first(
      cells,
      data.first_items(min(number * block, words) / 8 * data_bits),
    )

    first = number * block
    count = min(words - first, block)
    part = cells[first / 8 * word_bits..]
    @decode_block(
      part,
      edit scratch[2 * count..][..count + margin],
      edit scratch[count..2 * count],
      edit scratch[..count],
    )
    prove every at in 0..count { is_stride(@line_code, part, at * word_bits, 1, scratch[at]) } by {
      value_is_stride(@line_code, part, at * word_bits)
    }

    spec before = data
    @packer.run(scratch[..count], edit data[first / 8 * data_bits..])
    proof block_is_decoded(@line_code, cells, first / 8, 1, scratch[..count], @packer, before, data)
  }
}

// Leaves the data words in `values`. The other lists are scratch space.
simd fn Lookup.decode_block(
  self,
  cells: [u8],
  edit symbols: [u32],
  edit classes: [u32],
  edit values: [u32],
) {
  proved require values.size % fields.row == 0 and symbols.size % fields.row == 0
  proved require classes.size == values.size and symbols.size >= values.size + @margin()
  claim every at, value in values { value == @line_code.value_at(cells, at * @rate.word_bits) }

  @unpacker.run(cells, edit symbols)
  fields.look_up(@symbol_of, edit symbols)
  prove are_symbols(@line_code, cells, symbols)
  values.copy_from(symbols[@behind.size..][..values.size])
  if not @behind.is_empty() {
    classify(@behind, symbols, 0, 1, edit classes)
    add(edit values, classes)
  }

  if not @ahead.is_empty() {
    classify(@ahead, symbols, @margin(), -1, edit classes)
    add(edit values, classes)
  }

  prove every at, value in values {
    @output.get(value) == @line_code.value_at(cells, at * @rate.word_bits)
  } by {
    walk_finds_place(self, cells, symbols, at, :behind, @behind.size)
    walk_finds_place(self, cells, symbols, at, :ahead, @ahead.size)
    output_is_value(self, cells, at * @rate.word_bits)
  }

  fields.look_up(@output, edit values)
}

// The first table reads each window's symbol at `furthest`, and the next ones move in by `step`.
inline fn classify(
  tables: [List<u32>],
  symbols: [u32],
  furthest: Size,
  step: Int,
  edit classes: [u32],
) {
  proved require tables.size > 0 and classes.size % fields.row == 0
  claim every n, class in classes {
    class == walk(tables, symbols, furthest + n, step, tables.size)
  }

  classes.copy_from(symbols[furthest..][..classes.size])
  for at, table in tables {
    invariant if at == 0 { classes == symbols[furthest..][..classes.size] }
    invariant if at > 0 {
      every n, class in classes { class == walk(tables, symbols, furthest + n, step, at) }
    }

    if at > 0 { add(edit classes, symbols[furthest + at * step..]) }
    fields.look_up(table, edit classes)
  }
}

inline fn add(edit sums: [u32], terms: [u32]) {
  require terms.size >= sums.size
  claim every at, sum in sums { sum == (old sums)[at] + terms[at] }

  for at in 0..sums.size { sums[at] += terms[at] }
}

// For each pattern of a window's cells, its data word.
fn Lookup.by_window(self) -> List<u32> {
  proved require @line_code.window_words() * @rate.word_bits <= max_span
  claim has_strides(@line_code, result, 1)

  // The furthest word is read first: the highest of those behind, and the lowest of those ahead.
  var pasts: List<u32> = [0], futures: List<u32> = [0]
  for count, table in @behind {
    spec shorter = pasts
    pasts = look_up_sums(table, pasts, @symbol_of)
    proof one_more_word(self, shorter, pasts, :behind, count)
  }

  for count, table in @ahead {
    invariant has_places(@line_code, futures, :ahead, count)

    futures = look_up_sums(table, @symbol_of, futures)
  }

  starts = sums(pasts, @symbol_of)
  values = look_up_sums(@output, starts, futures)
  proof windows_are_listed(self, pasts, starts, futures, values)
  values
}

// Each of `highs` added to each of `lows`.
fn sums(highs: [u32], lows: [u32]) -> List<u32> {
  claim are_sums(result, highs, lows)

  var found = List.filled(highs.size * lows.size, u32(0))
  for i, high in highs {
    for j, edit sum in found.chunk(i, lows.size) { sum = high + lows[j] }
  }

  found
}

fn look_up_sums(table: [u32], highs: [u32], lows: [u32]) -> List<u32> {
  claim are_entries(result, table, highs, lows)

  var found = sums(highs, lows)
  for edit entry in found { entry = table[entry] }
  found
}

// For each pattern of cells, the data of every window that's inside it. That's `data_bits` of data,
// and the next pattern is `advance` cells on.
type Strides {
  line_code: ProofOnly<Code>,
  count: Size,
  advance: Width,
  data_bits: Width,
  unpacker: Unpacker,
  packer: Packer,
  values: List<u32>,
}
  claim @count > 0 and has_strides(@line_code, @values, @count)
  claim @data_bits == @packer.width == @count * @line_code.tables.rate.data_bits
  claim @advance == @unpacker.advance == @count * @line_code.tables.rate.word_bits
  claim @unpacker.width == span_of(@line_code, @count) and @unpacker.first_bit == 0

fn Strides.new(lookup: Lookup, max_cells: Span) -> Strides? {
  claim if result is some(strides) { strides.line_code == lookup.line_code }

  Rate { data_bits, word_bits } = lookup.rate
  count = max_cells / word_bits - lookup.margin()
  if count < 1 { return none }

  // Each round puts one more word in front of the patterns.
  var values = lookup.by_window()
  by_window = if count > 1 { copy values } else { List<u32>() }
  for later in 1..count {
    // Wherever in a recording a pattern is, its entry is the data of the `later` windows in it.
    invariant has_strides(lookup.line_code, values, later)

    longer = lengthened(by_window, values, 1 << (later * word_bits), later * data_bits)
    proof one_more_window(lookup.line_code, by_window, values, later, longer)
    values = longer
  }

  Strides {
    line_code: lookup.line_code,
    count,
    unpacker: Unpacker.new((count + lookup.margin()) * word_bits, count * word_bits),
    packer: Packer.new(count * data_bits),
    advance: count * word_bits,
    data_bits: count * data_bits,
    values,
  }
}

// Each window can be followed by `tail` patterns of cells. Its data goes above the others' `shift`
// bits.
fn lengthened(by_window: [u32], values: [u32], tail: Size, shift: Int) -> List<u32> {
  require 0 <= shift < 32, tail > 0
  claim result.size == by_window.size * tail
  claim every pattern, entry in result {
    is_lengthened(by_window, values, tail, shift, pattern, entry)
  }

  var longer = List.filled(by_window.size * tail, u32(0))
  for window, value in by_window {
    rest = values[window * tail % values.size..][..tail]
    for at, edit entry in longer.chunk(window, tail) { entry = (value <<% shift) | rest[at] }
  }

  longer
}

fn Strides.run(self, cells: [u8], edit data: [u8]) {
  claim @line_code.decodes_first(cells, data)

  steps = (8 * data.size).ceil_div(@data_bits).round_up(fields.row)
  var scratch = [u32(0); block]
  for number in 0..steps.ceil_div(block) {
    invariant @line_code.decodes_first(
      cells,
      data.first_items(min(number * block, steps) / 8 * @data_bits),
    )

    first = number * block
    part = cells[first / 8 * @advance..]
    edit patterns = scratch[..min(steps - first, block)]
    @unpacker.run(part, edit patterns)
    fields.look_up(@values, edit patterns)
    prove every at, value in patterns {
      is_stride(@line_code, part, at * @count * @line_code.tables.rate.word_bits, @count, value)
    } by {
      stride_is_listed(@line_code, @values, @count, part, at * @advance)
    }

    spec before = data
    @packer.run(patterns, edit data[first / 8 * @data_bits..])
    proof block_is_decoded(@line_code, cells, first / 8, @count, patterns, @packer, before, data)
  }
}

// No data gives a recording of this size, so it has been cut short or added to.
pub data WrongSize {}

// Decodes a recording that's in memory, on one core.
pub fn decode(line_code: Code, cells: [u8]) -> List<u8> {
  claim if succeeds { line_code.plays(cells, result) }
  claim if fails {
    every size: Size { line_code.layout().exact_size(size) != cells.size }
  }

  size = line_code.layout().data_size(cells.size) else fail WrongSize {}
  var data = List.filled(size, u8(0))
  Player.new(line_code, cells.size).run(cells, edit data)
  data
}
