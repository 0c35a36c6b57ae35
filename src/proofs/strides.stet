// Why a table of every pattern of cells gives what the decoder does.
part of playback

// Any cell of any recording.
spec data Spot { cells: List<u8>, first: Int }

// The cells that `count` windows cover.
spec fn span_of(line_code: Code, count: Int) -> Int {
  (line_code.window_words() + count - 1) * line_code.tables.rate.word_bits
}

spec fn has_strides(line_code: Code, values: [u32], count: Int) -> Bool {
  opaque
  span = span_of(line_code, count)
  0 < span <= max_span and values.size == 1 << span and every spot: Spot {
    is_stride(
      line_code,
      spot.cells,
      spot.first,
      count,
      values[number_at(spot.cells, spot.first, span)],
    )
  }
}

proof fn stride_is_listed(line_code: Code, values: [u32], count: Int, cells: [u8], first: Int) {
  spec span = span_of(line_code, count)

  require has_strides(line_code, values, count)

  claim 0 < span <= max_span and values.size == 1 << span
  claim is_stride(line_code, cells, first, count, values[number_at(cells, first, span)])
}

// The pattern of a window's furthest `count` words on one side.
spec fn side_at(line_code: Code, spot: Spot, side: Side, count: Int) -> Int {
  width = line_code.tables.rate.word_bits
  skipped = if side is :behind { 0 } else { line_code.window_words() - count }
  if 0 <= count * width <= max_span {
    number_at(spot.cells, spot.first + skipped * width, count * width)
  } else {
    0
  }
}

spec fn has_places(line_code: Code, places: [u32], side: Side, count: Int) -> Bool {
  span = count * line_code.tables.rate.word_bits
  0 <= span <= max_span and places.size == 1 << span and every spot: Spot {
    places.get(side_at(line_code, spot, side, count))
      == place(line_code, spot.cells, spot.first, side, count)
  }
}

spec fn are_sums(found: [u32], highs: [u32], lows: [u32]) -> Bool {
  found.size == highs.size * lows.size and every at, sum in found {
    highs.get(at / lows.size) is some(high) and sum == Int(high) + lows[at % lows.size]
  }
}

spec fn are_entries(found: [u32], table: [u32], highs: [u32], lows: [u32]) -> Bool {
  found.size == highs.size * lows.size and every at, entry in found {
    highs.get(at / lows.size) is some(high) and table.get(Int(high) + lows[at % lows.size]) == entry
  }
}

proof fn powers_multiply(high: Int, low: Int) {
  require high >= 0, low >= 0, high + low <= max_span
  claim (1 << high) * (1 << low) == 1 << (high + low)
}

proof fn one_more_word(lookup: Lookup, shorter: [u32], places: [u32], side: Side, count: Int) {
  spec line_code = lookup.line_code
  spec width = lookup.rate.word_bits

  require line_code.window_words() * width <= max_span, 0 <= count < lookup.tables(side).size
  require has_places(line_code, shorter, side, count)
  require if side is :behind {
    are_entries(places, lookup.behind[count], shorter, lookup.symbol_of)
  } else {
    are_entries(places, lookup.ahead[count], lookup.symbol_of, shorter)
  }

  claim has_places(line_code, places, side, count + 1)

  powers_multiply(count * width, width)
  prove every spot: Spot {
    places.get(side_at(line_code, spot, side, count + 1))
      == place(line_code, spot.cells, spot.first, side, count + 1)
  } by {
    spec start = spot.first + word_number(line_code, side, count) * width
    spec pattern = side_at(line_code, spot, side, count + 1)
    table_gives_place(lookup, spot.cells, spot.first, side, count)
    prove shorter.get(side_at(line_code, spot, side, count))
      == place(line_code, spot.cells, spot.first, side, count)
    if side is :behind {
      bits.split_number(spot.cells, spot.first, count * width, width)
      prove pattern / lookup.symbol_of.size == side_at(line_code, spot, side, count)
    } else {
      bits.split_number(spot.cells, start, width, count * width)
    }
  }
}

proof fn windows_are_listed(
  lookup: Lookup,
  pasts: [u32],
  starts: [u32],
  futures: [u32],
  values: [u32],
) {
  spec line_code = lookup.line_code
  spec width = lookup.rate.word_bits

  require line_code.window_words() * width <= max_span
  require has_places(line_code, pasts, :behind, lookup.behind.size)
  require has_places(line_code, futures, :ahead, lookup.ahead.size)
  require are_sums(starts, pasts, lookup.symbol_of),
    are_entries(values, lookup.output, starts, futures)

  claim has_strides(line_code, values, 1)

  spec (behind, ahead) = (lookup.behind.size * width, lookup.ahead.size * width)
  spec span = span_of(line_code, 1)
  prove span == behind + width + ahead
  powers_multiply(behind, width)
  powers_multiply(behind + width, ahead)
  prove values.size == 1 << span
  prove every spot: Spot {
    is_stride(line_code, spot.cells, spot.first, 1, values[number_at(spot.cells, spot.first, span)])
  } by {
    bits.split_number(spot.cells, spot.first, behind, width)
    bits.split_number(spot.cells, spot.first, behind + width, ahead)
    output_is_value(lookup, spot.cells, spot.first)
    value_is_stride(line_code, spot.cells, spot.first)
  }
}

spec fn is_lengthened(
  by_window: [u32],
  values: [u32],
  tail: Int,
  shift: Int,
  pattern: Int,
  entry: u32,
) -> Bool {
  tail > 0
    and values.size > 0
    and 0 <= shift < 32
    and pattern >= 0
    and by_window.get(pattern / tail) is some(value)
    and entry == (value <<% shift) | values[pattern % values.size]
}

proof fn strides_join(line_code: Code, cells: [u8], first: Int, count: Int, value: u32, rest: u32) {
  spec rate = line_code.tables.rate

  require count > 0, (count + 1) * rate.data_bits < 32
  require is_stride(line_code, cells, first, 1, value)
  require is_stride(line_code, cells, first + rate.word_bits, count, rest)

  spec joined = (value <<% (count * rate.data_bits)) | rest
  claim is_stride(line_code, cells, first, count + 1, joined)

  bits.joined_fields(value, rate.data_bits, rest, count * rate.data_bits)
  prove every at in 0..(count + 1) * rate.data_bits {
    bit_of(joined, (count + 1) * rate.data_bits, at) == bit_of(
      line_code.value_at(cells, first + at / rate.data_bits * rate.word_bits),
      rate.data_bits,
      at % rate.data_bits,
    )
  } by {
    if at >= rate.data_bits { bits.whole_fields(1, rate.data_bits, at - rate.data_bits) }
  }
}

proof fn one_more_window(
  line_code: Code,
  by_window: [u32],
  values: [u32],
  count: Int,
  longer: [u32],
) {
  spec rate = line_code.tables.rate
  spec span = span_of(line_code, count + 1)

  require count > 0, span <= max_span
  require has_strides(line_code, by_window, 1), has_strides(line_code, values, count)
  require longer.size == by_window.size * (1 << (count * rate.word_bits))
  require every pattern, entry in longer {
    is_lengthened(
      by_window,
      values,
      1 << (count * rate.word_bits),
      count * rate.data_bits,
      pattern,
      entry,
    )
  }

  claim has_strides(line_code, longer, count + 1)

  powers_multiply(span_of(line_code, 1), count * rate.word_bits)
  prove every spot: Spot {
    is_stride(
      line_code,
      spot.cells,
      spot.first,
      count + 1,
      longer[number_at(spot.cells, spot.first, span)],
    )
  } by {
    spec window = number_at(spot.cells, spot.first, span_of(line_code, 1))
    spec rest = number_at(spot.cells, spot.first + rate.word_bits, span_of(line_code, count))
    bits.split_number(spot.cells, spot.first, span_of(line_code, 1), count * rate.word_bits)
    bits.split_number(spot.cells, spot.first, rate.word_bits, span_of(line_code, count))
    strides_join(line_code, spot.cells, spot.first, count, by_window[window], values[rest])
  }
}
