// Decodes a recording. Each data word comes from its own window of cells and from nothing else.
import ./code { Code }
import ./constraint { Rate }
import ./decoder { Decoder, Table }
import ./fields { Packer, Unpacker, Width }

// A table for this many cells still fits in the cache.
const max_span = 18
pub type Span = Int where 0 <= it <= max_span

pub type Player { lookup: Lookup, strides: Strides? }

pub fn Player.new(line_code: Code, recording_size: Size) -> Player {
  // The table is only worth making if it's much smaller than the recording.
  Player.with_span(line_code, min(u64(recording_size / 16).bit_width(), max_span))
}

// Uses a table of every pattern of up to `span` cells, if a whole window fits in that many.
fn Player.with_span(line_code: Code, span: Span) -> Player {
  lookup = Lookup.new(line_code.tables.decoder, line_code.tables.rate)
  strides = Strides.new(lookup, span)
  Player { lookup, strides }
}

// How many table lookups it makes for each data word.
pub fn Player.lookups(self) -> F64 {
  if @strides is some(strides) { return F64(@lookup.rate.data_bits) / F64(strides.data_bits) }
  F64(@lookup.margin() + 2)
}

// Fills `data`, from cells that begin with its first word's window.
pub fn Player.run(self, cells: [u8], edit data: [u8]) {
  if @strides is some(strides) {
    strides.run(cells, edit data)
  } else {
    @lookup.run(cells, edit data)
  }
}

// The decoder, with each table in one list. An entry that gives a class has the place where that
// class's row begins in the next table.
type Lookup {
  rate: Rate,
  unpacker: Unpacker,
  packer: Packer,
  symbol_of: List<u32>,
  behind: List<List<u32>>,
  ahead: List<List<u32>>,
  output: List<u32>,
}

fn Lookup.new(reader: Decoder, rate: Rate) -> Lookup {
  var symbol_of = List.filled(1 << rate.word_bits, u32(0))
  for symbol, word in reader.codewords { symbol_of[word] = u32(symbol) }
  symbols = reader.codewords.size
  Lookup {
    rate,
    unpacker: Unpacker.new(rate.word_bits, rate.word_bits),
    packer: Packer.new(rate.data_bits),
    symbol_of,
    behind: flattened(reader.behind, symbols, reader.output[0].size * symbols),
    ahead: flattened(reader.ahead, symbols, symbols),
    output: reader.output.flatten().flatten(),
  }
}

fn flattened(tables: [Table], row_size: Size, last_row_size: Size) -> List<List<u32>> {
  List.filled_by(tables.size, at => {
    size = if at == tables.size - 1 { last_row_size } else { row_size }
    tables[at].flat_map(row => row.map(class => u32(Int(class) * size)))
  })
}

fn Lookup.margin(self) -> Size { @behind.size + @ahead.size }

// How many lookups are made at a time. It's a whole number of rows.
const block = 512

// Takes a block of windows through one table at a time, so that no lookup waits for the last.
fn Lookup.run(self, cells: [u8], edit data: [u8]) {
  Rate { data_bits, word_bits } = @rate
  words = (8 * data.size).ceil_div(data_bits).round_up(fields.row)
  most = min(words, block)
  margin = @margin().round_up(fields.row)
  var scratch = List.filled(3 * most + margin, u32(0))
  for first in 0..words by block {
    count = min(words - first, block)
    @decode_block(
      cells[first / 8 * word_bits..],
      edit scratch[2 * count..][..count + margin],
      edit scratch[count..2 * count],
      edit scratch[..count],
    )
    @packer.run(scratch[..count], edit data[first / 8 * data_bits..])
  }
}

// Leaves the data words in `values`. The other lists are scratch space.
simd fn Lookup.decode_block(
  self,
  cells: [u8],
  edit symbols: [u32],
  edit classes: [u32],
  edit values: [u32],
) {
  @unpacker.run(cells, edit symbols)
  fields.look_up(@symbol_of, edit symbols)
  values.copy_from(symbols[@behind.size..][..values.size])
  if not @behind.is_empty() {
    classify(@behind, symbols, 0, 1, edit classes)
    add(edit values, classes)
  }

  if not @ahead.is_empty() {
    classify(@ahead, symbols, @margin(), -1, edit classes)
    add(edit values, classes)
  }

  fields.look_up(@output, edit values)
}

// The first table reads each window's symbol at `furthest`, and the next ones move in by `step`.
inline fn classify(
  tables: [List<u32>],
  symbols: [u32],
  furthest: Size,
  step: Int,
  edit classes: [u32],
) {
  classes.copy_from(symbols[furthest..][..classes.size])
  for at, table in tables {
    if at > 0 { add(edit classes, symbols[furthest + at * step..]) }
    fields.look_up(table, edit classes)
  }
}

inline fn add(edit sums: [u32], terms: [u32]) {
  require terms.size >= sums.size

  for at in 0..sums.size { sums[at] += terms[at] }
}

// For each pattern of a window's cells, its data word.
fn Lookup.by_window(self) -> List<u32> {
  // The furthest word is read first: the highest of those behind, and the lowest of those ahead.
  var pasts: List<u32> = [0], futures: List<u32> = [0]
  for table in @behind {
    pasts = pasts.flat_map(row => @symbol_of.map(symbol => table[row + symbol]))
  }

  for table in @ahead {
    futures = @symbol_of.flat_map(symbol => futures.map(row => table[row + symbol]))
  }

  var values = List<u32>()
  values.reserve(pasts.size * @symbol_of.size * futures.size)
  for past in pasts {
    for symbol in @symbol_of {
      for future in futures { values.push(@output[past + future + symbol]) }
    }
  }

  values
}

// For each pattern of cells, the data of every window that's inside it. That's `data_bits` of data,
// and the next pattern is `advance` cells on.
type Strides {
  advance: Width,
  data_bits: Width,
  unpacker: Unpacker,
  packer: Packer,
  values: List<u32>,
}

fn Strides.new(lookup: Lookup, max_cells: Span) -> Strides? {
  Rate { data_bits, word_bits } = lookup.rate
  count = max_cells / word_bits - lookup.margin()
  if count < 1 { return none }

  // Each round puts one more word in front of the patterns.
  var values = lookup.by_window()
  by_window = if count > 1 { copy values } else { List<u32>() }
  for later in 1..count {
    var longer = List.filled(values.size << word_bits, u32(0))
    tail = 1 << (later * word_bits)
    for window, value in by_window {
      rest = values[window * tail % values.size..][..tail]
      for at, edit entry in longer.chunk(window, tail) {
        entry = (value << (later * data_bits)) | rest[at]
      }
    }

    values = longer
  }

  Strides {
    unpacker: Unpacker.new((count + lookup.margin()) * word_bits, count * word_bits),
    packer: Packer.new(count * data_bits),
    advance: count * word_bits,
    data_bits: count * data_bits,
    values,
  }
}

fn Strides.run(self, cells: [u8], edit data: [u8]) {
  steps = (8 * data.size).ceil_div(@data_bits).round_up(fields.row)
  var scratch = [u32(0); block]
  for first in 0..steps by block {
    edit patterns = scratch[..min(steps - first, block)]
    @unpacker.run(cells[first / 8 * @advance..], edit patterns)
    fields.look_up(@values, edit patterns)
    @packer.run(patterns, edit data[first / 8 * @data_bits..])
  }
}

// No data gives a recording of this size, so it has been cut short or added to.
pub data WrongSize {}

// Decodes a recording that's in memory, on one core.
pub fn decode(line_code: Code, cells: [u8]) -> List<u8> {
  size = line_code.layout().data_size(cells.size) else fail WrongSize {}
  var data = List.filled(size, u8(0))
  Player.new(line_code, cells.size).run(cells, edit data)
  data
}
