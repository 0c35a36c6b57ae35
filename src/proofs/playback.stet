// Why the flat tables give what the decoder does.
part of playback

spec fn has_symbols(line_code: Code, symbol_of: [u32]) -> Bool {
  symbol_of.size == 1 << line_code.tables.rate.word_bits
    and every word, symbol in symbol_of { symbol == line_code.tables.decoder.symbol_of(u32(word)) }
}

// How far apart the rows are in what's read after `count` tables.
spec fn row_size(line_code: Code, side: Side, count: Int) -> Int {
  reader = line_code.tables.decoder
  reader.codewords.size
    * if side is :behind and count == reader.behind.size { reader.output[0].size } else { 1 }
}

spec fn is_flat(entries: [u32], table: Table, size: Int) -> Bool {
  classes = table.flat_map(row => row)
  entries.size == classes.size and every at, entry in entries { entry == Int(classes[at]) * size }
}

spec fn is_flattened(line_code: Code, side: Side, flat: [List<u32>]) -> Bool {
  tables = line_code.tables.decoder.tables(side)
  flat.size == tables.size
    and every at, table in tables { is_flat(flat[at], table, row_size(line_code, side, at + 1)) }
}

proof fn item_is_in_place<T: Exact>(rows: [List<T>], width: Int, row: Int, column: Int) {
  require every each in rows { each.size == width }
  require 0 <= row < rows.size, 0 <= column < width
  claim rows.flat_map(each => each).size == rows.size * width
  claim 0 <= row * width + column < rows.size * width
  claim identical(rows.flat_map(each => each)[row * width + column], rows[row][column])

  spec last = rows.size - 1
  if last > 0 {
    item_is_in_place(rows[..last], width, min(row, last - 1), column)
  }
}

// The symbol of word n in the window that begins at cell `first`.
spec fn symbol_at(line_code: Code, cells: [u8], first: Int, n: Int) -> Int {
  width = line_code.tables.rate.word_bits
  line_code.tables.decoder.symbol_of(number_at(cells, first + n * width, width))
}

spec fn are_symbols(line_code: Code, cells: [u8], symbols: [u32]) -> Bool {
  every n, symbol in symbols { symbol == symbol_at(line_code, cells, 0, n) }
}

// Where the row begins for a window's class after `count` words on one side.
spec fn place(line_code: Code, cells: [u8], first: Int, side: Side, count: Int) -> Int {
  opaque

  claim if count == 0 { result == 0 }

  class = line_code.tables.decoder.class(side, line_code.window_at(cells, first), count)
  Int(class) * row_size(line_code, side, count)
}

// Which of a window's words is read after `count` others on its side.
spec fn word_number(line_code: Code, side: Side, count: Int) -> Int {
  if side is :behind { count } else { line_code.window_words() - 1 - count }
}

spec fn Lookup.tables(self, side: Side) -> [List<u32>] {
  if side is :behind { @behind } else { @ahead }
}

proof fn table_gives_place(lookup: Lookup, cells: [u8], first: Int, side: Side, count: Int) {
  spec line_code = lookup.line_code
  spec symbol = symbol_at(line_code, cells, first, word_number(line_code, side, count))

  require 0 <= count < lookup.tables(side).size

  claim lookup.tables(side)[count].get(place(line_code, cells, first, side, count) + symbol)
    == place(line_code, cells, first, side, count + 1)

  spec reader = line_code.tables.decoder
  spec window = line_code.window_at(cells, first)
  spec class = reader.class(side, window, count)
  decoder.class_has_row(reader, lookup.rate, side, window, count)
  prove is_flattened(line_code, side, lookup.tables(side))
  item_is_in_place(reader.tables(side)[count], reader.codewords.size, class, symbol)
  prove reader.class(side, window, count + 1) == reader.tables(side)[count][class][symbol]
}

proof fn output_is_value(lookup: Lookup, cells: [u8], first: Int) {
  spec line_code = lookup.line_code
  spec symbol = symbol_at(line_code, cells, first, lookup.behind.size)
  claim lookup.output.get(
    place(line_code, cells, first, :behind, lookup.behind.size)
      + place(line_code, cells, first, :ahead, lookup.ahead.size)
      + symbol
  ) == line_code.value_at(cells, first)

  spec reader = line_code.tables.decoder
  spec window = line_code.window_at(cells, first)
  spec past = Int(reader.class(:behind, window, reader.behind.size))
  spec future = Int(reader.class(:ahead, window, reader.ahead.size))
  spec rows = reader.output.flat_map(table => table)
  decoder.class_has_row(reader, lookup.rate, :behind, window, reader.behind.size)
  item_is_in_place(reader.output, reader.output[0].size, past, future)
  item_is_in_place(rows, reader.codewords.size, past * reader.output[0].size + future, symbol)
}

// What `classify` finds for one window.
spec fn walk(tables: [List<u32>], symbols: [u32], furthest: Int, step: Int, count: Int) -> Int {
  if not (0 < count <= tables.size) { return 0 }
  symbol = symbols.get(furthest + (count - 1) * step) else 0
  tables[count - 1].get(walk(tables, symbols, furthest, step, count - 1) + symbol) else 0
}

proof fn walk_finds_place(
  lookup: Lookup,
  cells: [u8],
  symbols: [u32],
  at: Int,
  side: Side,
  count: Int,
) {
  spec line_code = lookup.line_code
  spec first = at * lookup.rate.word_bits

  require are_symbols(line_code, cells, symbols),
    0 <= at,
    at + line_code.window_words() <= symbols.size
  require 0 <= count <= lookup.tables(side).size

  claim walk(
    lookup.tables(side),
    symbols,
    at + word_number(line_code, side, 0),
    if side is :behind { 1 } else { -1 },
    count,
  ) == place(line_code, cells, first, side, count)

  if count > 0 {
    walk_finds_place(lookup, cells, symbols, at, side, count - 1)
    table_gives_place(lookup, cells, first, side, count - 1)
    spec n = word_number(line_code, side, count - 1)
    prove symbols[at + n] == symbol_at(line_code, cells, first, n)
  }
}

// Whether a value is the data of `count` windows, from the one that begins at cell `first`.
spec fn is_stride(line_code: Code, cells: [u8], first: Int, count: Int, value: u32) -> Bool {
  opaque
  Rate { data_bits, word_bits } = line_code.tables.rate
  fits(value, count * data_bits) and every at in 0..count * data_bits {
    bit_of(value, count * data_bits, at) == bit_of(
      line_code.value_at(cells, first + at / data_bits * word_bits),
      data_bits,
      at % data_bits,
    )
  }
}

proof fn value_is_stride(line_code: Code, cells: [u8], first: Int) {
  claim is_stride(line_code, cells, first, 1, line_code.value_at(cells, first))

  decoder.value_fits(
    line_code.tables.decoder,
    line_code.tables.rate,
    line_code.window_at(cells, first),
  )
}

proof fn byte_is_decoded(
  line_code: Code,
  cells: [u8],
  count: Int,
  values: [u32],
  width: Width,
  at: Int,
  byte: u8,
) {
  spec rate = line_code.tables.rate

  require count > 0,
    width == count * rate.data_bits,
    at >= 0,
    fields.is_packed(values, width, at, byte)
  require every n, value in values {
    is_stride(line_code, cells, n * count * rate.word_bits, count, value)
  }

  claim line_code.has_decoded(cells, at, byte)

  prove every bit in 8 * at..8 * at + 8 {
    bit_of(byte, 8, bit - 8 * at) == line_code.decoded_bit(cells, bit)
  } by {
    spec n = bit / width
    prove 0 <= n < values.size
      and bit_of(byte, 8, bit - 8 * at) == bit_of(values[n], width, bit % width)
    bits.whole_fields(n * count, rate.data_bits, bit % width)
  }
}

// Packing a block of strides, after `eights` eights of them, makes more of the data right.
proof fn block_is_decoded(
  line_code: Code,
  cells: [u8],
  eights: Int,
  count: Int,
  values: [u32],
  packer: Packer,
  before: [u8],
  data: [u8],
) {
  spec rate = line_code.tables.rate
  spec start = eights * packer.width
  spec skipped = eights * count * rate.word_bits

  require eights >= 0,
    count > 0,
    packer.width == count * rate.data_bits,
    values.size % fields.row == 0
  require skipped <= cells.size, start <= data.size == before.size, data[..start] == before[..start]
  require line_code.decodes_first(cells, before.first_items(start))
  require every n, value in values {
    is_stride(line_code, cells[skipped..], n * count * rate.word_bits, count, value)
  }

  require if fields.all_fit(values, packer.width) {
    packer.has_written(values, data[start..], values.size / fields.row)
  }

  claim line_code.decodes_first(cells, data.first_items((eights + values.size / 8) * packer.width))

  prove every at in start..min(data.size, (eights + values.size / 8) * packer.width) {
    line_code.has_decoded(cells, at, data[at])
  } by {
    byte_is_decoded(line_code, cells[skipped..], count, values, packer.width, at - start, data[at])
    code.part_decodes_alike(line_code, cells, eights * count, cells.size, at - start, data[at])
  }
}
