// Facts about packed bits.
part of bits

pub proof fn same_bits_are_equal(first: u32, second: u32, width: Int) {
  require fits(first, width), fits(second, width)
  require every at in 0..width { bit_of(first, width, at) == bit_of(second, width, at) }
  claim first == second

  prove every k in 0..32 { has_bit32(first, k) == has_bit32(second, k) }
}

pub proof fn same_number(bytes: [u8], start: Int, others: [u8], other_start: Int, width: Int) {
  require 0 <= width <= 32
  require every at in start..start + width {
    bit_at(bytes, at) == bit_at(others, at - start + other_start)
  }

  claim number_at(bytes, start, width) == number_at(others, other_start, width)
}

// A number's high bits, and its `low` ones, are numbers too.
pub proof fn split_number(bytes: [u8], start: Int, high: Int, low: Int) {
  require high >= 0, low >= 0, high + low < 32

  spec whole = number_at(bytes, start, high + low)
  claim Int(whole)
    == Int(number_at(bytes, start, high)) * (1 << low) + number_at(bytes, start + high, low)
  claim Int(whole) / (1 << low) == number_at(bytes, start, high)
  claim Int(whole) % (1 << low) == number_at(bytes, start + high, low)

  spec first = number_at(bytes, start, high)
  spec second = number_at(bytes, start + high, low)
  joined_fields(first, high, second, low)
  same_bits_are_equal(whole, (first <<% low) | second, high + low)
}

pub proof fn joined_fields(first: u32, high: Int, second: u32, low: Int) {
  require fits(first, high), fits(second, low), high + low < 32

  spec joined = (first <<% low) | second
  claim fits(joined, high + low)
  claim Int(joined) == Int(first) * (1 << low) + second
  claim every at in 0..high + low {
    bit_of(joined, high + low, at)
      == if at < high { bit_of(first, high, at) } else { bit_of(second, low, at - high) }
  }
}

pub proof fn shifted_bytes(bytes: [u8], part: [u8], start: Int) {
  require every at, byte in part { byte == (bytes.get(start + at) else 0) }
  claim every at in 8 * start..8 * (start + part.size) {
    bit_at(bytes, at) == bit_at(part, at - 8 * start)
  }
}

pub proof fn same_bits_are_same_bytes(bytes: [u8], others: [u8]) {
  require bytes.size == others.size
  require every at in 0..8 * bytes.size { bit_at(bytes, at) == bit_at(others, at) }
  claim bytes == others

  prove every at, byte in bytes { byte == others[at] } by {
    prove every k in 0..8 { bit_of(byte, 8, k) == bit_of(others[at], 8, k) }
  }
}

// Which field a bit is in, and where, after `count` whole fields.
pub proof fn whole_fields(count: Int, width: Int, at: Int) {
  require count >= 0, width > 0, at >= 0
  claim (count * width + at) / width == count + at / width
  claim (count * width + at) % width == at % width
}

proof fn straddling_bit(first: u8, second: u8, shift: Size, at: Size) {
  require shift < 8, at < 8
  claim bit_of(straddling(first, second, shift), 8, at)
    == if shift + at < 8 { bit_of(first, 8, shift + at) } else { bit_of(second, 8, shift + at - 8) }
}
