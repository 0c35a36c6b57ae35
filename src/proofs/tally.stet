// Why decoding only the data around misread cells counts all that's wrong.
part of tally

proof fn word_has_its_bytes(first: [u8], second: [u8], at: Int, left: u64, right: u64) {
  require 0 <= at, at + 8 <= first.size == second.size
  require left == first.load_le64(at), right == second.load_le64(at)
  claim bits_apart(first, second, at + 8)
    == bits_apart(first, second, at) + (left ^ right).count_ones()

  ones_by_byte(left ^ right)
  prove every k in 0..8 {
    u8.wrap((left ^ right) >> (8 * k)) == first[at + k] ^ second[at + k]
  }

  unfold bits_apart(first, second, at + 8) 8
}

proof fn ones_by_byte(word: u64) {
  claim word.count_ones()
    == u8.wrap(word).count_ones()
      + u8.wrap(word >> 8).count_ones()
      + u8.wrap(word >> 16).count_ones()
      + u8.wrap(word >> 24).count_ones()
      + u8.wrap(word >> 32).count_ones()
      + u8.wrap(word >> 40).count_ones()
      + u8.wrap(word >> 48).count_ones()
      + u8.wrap(word >> 56).count_ones() by bits
}

proof fn mask_has_its_bytes(first: [u8], second: [u8], at: Int, mask: u64, count: Int) {
  require 0 <= at, at + 64 <= first.size == second.size, 0 <= count <= 64
  require every k in 0..64 { has_bit(mask, k) == (first[at + k] != second[at + k]) }
  claim bytes_apart(first, second, at + count)
    == bytes_apart(first, second, at) + low_bits(mask, count).count_ones()

  if count > 0 {
    mask_has_its_bytes(first, second, at, mask, count - 1)
    one_more_bit(mask, count - 1)
  }
}

spec fn low_bits(mask: u64, count: Int) -> u64 {
  if 0 <= count < 64 { mask & ((u64(1) << count) - 1) } else { mask }
}

proof fn one_more_bit(mask: u64, count: Int) {
  require 0 <= count < 64
  claim low_bits(mask, count + 1).count_ones()
    == low_bits(mask, count).count_ones() + Int(has_bit(mask, count))
}

proof fn counts_add_up(data: [u8], played: [u8], start: Int, part: [u8], decoded: [u8], size: Int) {
  require 0 <= start,
    0 <= size <= part.size == decoded.size,
    start + size <= data.size == played.size
  require every at in 0..size {
    part[at] == data[start + at] and decoded[at] == played[start + at]
  }

  claim bits_apart(data, played, start + size)
    == bits_apart(data, played, start) + bits_apart(part, decoded, size)
  claim bytes_apart(data, played, start + size)
    == bytes_apart(data, played, start) + bytes_apart(part, decoded, size)

  if size > 0 { counts_add_up(data, played, start, part, decoded, size - 1) }
}

proof fn one_byte_is_decoded(line_code: Code, cells: [u8], at: Int, byte: u8, other: u8) {
  require line_code.has_decoded(cells, at, byte), line_code.has_decoded(cells, at, other)
  claim byte == other
}

proof fn part_is_played(line_code: Code, heard: [u8], played: [u8], eights: Int, decoded: [u8]) {
  spec rate = line_code.tables.rate

  require eights >= 0,
    eights * rate.word_bits <= heard.size,
    eights * rate.data_bits + decoded.size <= played.size
  require line_code.decodes_first(heard, played),
    line_code.decodes_first(heard[eights * rate.word_bits..], decoded)

  claim every at, byte in decoded { byte == played[eights * rate.data_bits + at] } by {
    code.part_decodes_alike(line_code, heard, eights, heard.size, at, byte)
    one_byte_is_decoded(
      line_code,
      heard,
      eights * rate.data_bits + at,
      byte,
      played[eights * rate.data_bits + at],
    )
  }
}

proof fn windows_end_before(judge: Judge, eights: Int, first: Int, size: Int) {
  require eights > 0, eights == (first - judge.window_cells.ceil_div(8)) / judge.rate.word_bits
  require 0 <= size <= eights * judge.rate.data_bits
  claim size == 0 or judge.player.line_code().window_end(8 * size - 1) <= 8 * first

  if size > 0 {
    mul_monotonic((8 * size - 1) / judge.rate.data_bits, 8 * eights, judge.rate.word_bits)
  }
}

// The data from `eights` up to `end` adds nothing, if no cell is misread until `first`.
proof fn intact_data_is_right(
  judge: Judge,
  cells: [u8],
  heard: [u8],
  data: [u8],
  played: [u8],
  eights: Int,
  first: Int,
  end: Int,
) {
  spec line_code = judge.player.line_code()
  spec start = min(eights * judge.rate.data_bits, data.size)

  require judge.is_playback(cells, heard, data, played),
    eights >= 0,
    start <= end <= data.size,
    first <= cells.size
  require every at in eights * judge.rate.word_bits..first { cells[at] == heard[at] }
  require first == cells.size or end == 0 or line_code.window_end(8 * end - 1) <= 8 * first
  decreases end

  claim bits_apart(data, played, end) == bits_apart(data, played, start)
  claim bytes_apart(data, played, end) == bytes_apart(data, played, start)

  if end > start {
    spec last = end - 1

    intact_data_is_right(judge, cells, heard, data, played, eights, first, last)
    prove every bit in 8 * last..8 * end {
      line_code.decoded_bit(cells, bit) == line_code.decoded_bit(heard, bit)
    } by {
      code.windows_are_in_order(line_code, bit, 8 * end - 1)
      code.windows_are_in_order(line_code, 8 * eights * judge.rate.data_bits, bit)
      bits.whole_fields(8 * eights, judge.rate.data_bits, 0)
      code.same_window(line_code, cells, heard, 0, bit)
    }

    one_byte_is_decoded(line_code, heard, last, data[last], played[last])
  }
}
