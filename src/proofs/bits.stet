// Facts about packed bits.
part of bits

pub proof fn same_bits_are_equal(first: u32, second: u32, width: Int) {
  require fits(first, width), fits(second, width)
  require every at in 0..width { bit_of(first, width, at) == bit_of(second, width, at) }
  claim first == second

  prove every k in 0..32 { has_bit32(first, k) == has_bit32(second, k) } by {
    if k < width {
      prove bit_of(first, width, width - 1 - k) == bit_of(second, width, width - 1 - k)
    }
  }

  prove first == second by bits
}

pub proof fn same_number(bytes: [u8], start: Int, others: [u8], other_start: Int, width: Int) {
  require 0 <= width <= 32
  require every at in start..start + width {
    bit_at(bytes, at) == bit_at(others, at - start + other_start)
  }

  claim number_at(bytes, start, width) == number_at(others, other_start, width)

  same_bits_are_equal(number_at(bytes, start, width), number_at(others, other_start, width), width)
}

pub proof fn shifted_bytes(bytes: [u8], part: [u8], start: Int) {
  require every at, byte in part { byte == (bytes.get(start + at) else 0) }
  claim every at in 8 * start..8 * (start + part.size) {
    bit_at(bytes, at) == bit_at(part, at - 8 * start)
  }
}
