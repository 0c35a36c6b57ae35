// Decodes a recording. Each data word comes from its own window of cells and from nothing else.
import ./bits { Writer }
import ./code { Code }
import ./constraint { Rate }
import ./decoder { Decoder, Table }

// No data gives a recording of this size, so it has been cut short or added to.
pub type WrongSize {}

// Few enough words that their classes stay in the cache.
const block_words = 4096

pub fn decode(line_code: Code, cells: [u8]) -> List<u8> {
  size = line_code.layout().data_size(cells.size) else fail WrongSize {}
  var data = Writer.new(size)
  decode_by_blocks(line_code.tables.decoder, line_code.tables.rate, cells, edit data)
  data.finish()
}

// Takes a block of words through one table at a time, so that no lookup waits for the last.
fn decode_by_blocks(reader: Decoder, rate: Rate, cells: [u8], edit data: Writer) {
  var symbol_of = List.filled(1 << rate.word_bits, u32(0))
  for symbol, word in reader.codewords { symbol_of[word] = u32(symbol) }

  margin = reader.window().words() - 1
  count = min(block_words, cells.size + 1)
  var symbols = List.filled(count + margin, u32(0)), first = 0
  var pasts = List.filled(count, u32(0)), futures = List.filled(count, u32(0))
  loop {
    for at, edit symbol in symbols {
      symbol = symbol_of[Int(bits.field(cells, (first + at) * rate.word_bits, rate.word_bits))]
    }

    pasts.fill(0)
    futures.fill(0)
    for at, table in reader.behind { refine(edit pasts, table, symbols[at..]) }
    for at, table in reader.ahead { refine(edit futures, table, symbols[margin - at..]) }
    for at, symbol in symbols[reader.behind.size..][..count] {
      if data.is_full() { return }
      data.add(u64(reader.output[pasts[at]][futures[at]][symbol]), rate.data_bits)
    }

    first += count
  }
}

fn refine(edit classes: [u32], table: Table, symbols: [u32]) {
  require symbols.size >= classes.size

  for at in 0..classes.size { classes[at] = table[classes[at]][symbols[at]] }
}
