// Why the shuffles move the right bits.
part of fields

// A row can be read from the 64 bytes that it starts in.
proof fn row_is_in_place(unpacker: Unpacker, bytes: [u8], window: [u8], at: Int) {
  require at >= 0, window.size == 64
  require every k in 0..64 {
    window[k] == (bytes.get(2 * at * unpacker.advance + k) else 0)
  }

  claim every number in at * row..at * row + row {
    unpacker.field(bytes, number) == unpacker.field(window, number - at * row)
  } by {
    spec start = unpacker.first_bit + (number - at * row) * unpacker.advance
    prove 0 <= start <= 400
    bits.shifted_bytes(bytes, window, 2 * at * unpacker.advance)
    bits.same_number(
      bytes,
      unpacker.first_bit + number * unpacker.advance,
      window,
      start,
      unpacker.width,
    )
  }
}

proof fn lane_has_field(bytes: [u8], start: Int, width: Width, lane: u32) {
  require 0 <= start, start / 8 + 4 <= bytes.size
  require Int(lane)
    == 0x100_0000 * Int(bytes[start / 8])
      + 0x1_0000 * Int(bytes[start / 8 + 1])
      + 0x100 * Int(bytes[start / 8 + 2])
      + Int(bytes[start / 8 + 3])
  claim (lane <<% (start % 8)) >> (32 - width) == number_at(bytes, start, width)

  spec value = (lane <<% (start % 8)) >> (32 - width)
  prove every at in 0..32 { bit_of(lane, 32, at) == bit_at(bytes, start / 8 * 8 + at) } by {
    cases at / 8
  }

  prove every at in 0..width { bit_of(value, width, at) == bit_of(lane, 32, start % 8 + at) }
  bits.same_bits_are_equal(value, number_at(bytes, start, width), width)
}
