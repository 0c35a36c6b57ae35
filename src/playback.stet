// Decodes a recording. Each data word comes from its own window of cells and from nothing else.
import ./bits { Width, Writer }
import ./code { Code }
import ./constraint { Rate }
import ./decoder { Decoder, Table }

// No data gives a recording of this size, so it has been cut short or added to.
pub type WrongSize {}

// Each core decodes this many words at a time. It's a multiple of 8, so they fill whole bytes.
const chunk_words = 1 << 14

// A table for this many cells still fits in the cache.
const max_span = 18
type Span = Int where 0 <= it <= max_span

pub fn decode(line_code: Code, cells: [u8]) -> List<u8> {
  // The table is only worth making if it's much smaller than the recording.
  decode_with(line_code, cells, min(u64(cells.size / 16).bit_width(), max_span))
}

// Uses a table of every pattern of up to `span` cells, if a whole window fits in that many.
fn decode_with(line_code: Code, cells: [u8], span: Span) -> List<u8> {
  size = line_code.layout().data_size(cells.size) else fail WrongSize {}
  reader = line_code.tables.decoder
  rate = line_code.tables.rate
  if Strides.new(reader, rate, span) is some(strides) {
    return by_chunks(
      size,
      rate,
      (first, edit data) => strides.run(cells, first * rate.word_bits, edit data),
    )
  }

  var symbol_of = List.filled(1 << rate.word_bits, u32(0))
  for symbol, word in reader.codewords { symbol_of[word] = u32(symbol) }
  by_chunks(size, rate, (first, edit data) => {
    count = (8 * data.size).ceil_div(rate.data_bits)
    symbols = List.filled_by(count + reader.window().words() - 1, at => {
      symbol_of[Int(bits.field(cells, (first + at) * rate.word_bits, rate.word_bits))]
    })

    decode_symbols(reader, rate, symbols, edit data)
  })
}

// `fill` is given the number of a chunk's first word.
fn by_chunks(size: Size, rate: Rate, fill: pure fn(Int, edit Writer)) -> List<u8> {
  var data = List.filled(size, u8(0))
  data.parallel_chunks(chunk_words / 8 * rate.data_bits, (start, edit chunk) => {
    var writer = Writer.new(chunk.size)
    fill(8 * start / rate.data_bits, edit writer)
    chunk.copy_from(writer.finish())
  })

  data
}

// For each pattern of `span` cells, the data of every window that's inside it.
type Strides { span: Width, advance: Size, data_bits: Width, values: List<u32> }

fn Strides.new(reader: Decoder, rate: Rate, max_cells: Span) -> Strides? {
  window = reader.window().words()
  words = max_cells / rate.word_bits
  if words < window { return none }

  window_mask = (1 << (window * rate.word_bits)) - 1
  by_window = List.filled_by(window_mask + 1, pattern => {
    reader.look_up(List.filled_by(window, at => {
      u32((pattern >> ((window - 1 - at) * rate.word_bits)) % (1 << rate.word_bits))
    }))
  })

  count = words - window + 1
  span = words * rate.word_bits
  values = List.filled_by(1 << span, pattern => {
    var value: u32 = 0
    for later in reverse 0..count {
      value =
        (value << rate.data_bits) | by_window[(pattern >> (later * rate.word_bits)) & window_mask]
    }

    value
  })

  Strides { span, advance: count * rate.word_bits, data_bits: count * rate.data_bits, values }
}

fn Strides.run(self, cells: [u8], first_cell: Size, edit data: Writer) {
  var at = first_cell
  while not data.is_full() {
    data.add(u64(@values[Int(bits.field(cells, at, @span))]), @data_bits)
    at += @advance
  }
}

// Takes all the windows through one table at a time, so that no lookup waits for the last.
fn decode_symbols(reader: Decoder, rate: Rate, symbols: [u32], edit data: Writer) {
  margin = reader.window().words() - 1
  count = symbols.size - margin
  var pasts = List.filled(count, u32(0)), futures = List.filled(count, u32(0))
  for at, table in reader.behind { refine(edit pasts, table, symbols[at..]) }
  for at, table in reader.ahead { refine(edit futures, table, symbols[margin - at..]) }
  for at, symbol in symbols[reader.behind.size..][..count] {
    data.add(u64(reader.output[pasts[at]][futures[at]][symbol]), rate.data_bits)
  }
}

fn refine(edit classes: [u32], table: Table, symbols: [u32]) {
  require symbols.size >= classes.size

  for at in 0..classes.size { classes[at] = table[classes[at]][symbols[at]] }
}
