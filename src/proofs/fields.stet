// Why the shuffles move the right bits.
part of fields

// A row can be read from the 64 bytes that it starts in.
proof fn row_is_in_place(unpacker: Unpacker, bytes: [u8], window: [u8], at: Int) {
  require at >= 0, window.size == 64
  require every k in 0..64 {
    window[k] == (bytes.get(2 * at * unpacker.advance + k) else 0)
  }

  claim every number in at * row..at * row + row {
    unpacker.field(bytes, number) == unpacker.field(window, number - at * row)
  } by {
    spec start = unpacker.first_bit + (number - at * row) * unpacker.advance
    bits.same_number(
      bytes,
      unpacker.first_bit + number * unpacker.advance,
      window,
      start,
      unpacker.width,
    )
  }
}

proof fn lane_has_field(bytes: [u8], start: Int, width: Width, lane: u32) {
  require 0 <= start, start / 8 + 4 <= bytes.size
  require Int(lane)
    == 0x100_0000 * Int(bytes[start / 8])
      + 0x1_0000 * Int(bytes[start / 8 + 1])
      + 0x100 * Int(bytes[start / 8 + 2])
      + Int(bytes[start / 8 + 3])
  claim (lane <<% (start % 8)) >> (32 - width) == number_at(bytes, start, width)

  spec value = (lane <<% (start % 8)) >> (32 - width)
  prove every at in 0..32 { bit_of(lane, 32, at) == bit_at(bytes, start / 8 * 8 + at) }

  prove every at in 0..width { bit_of(value, width, at) == bit_of(lane, 32, start % 8 + at) }
  bits.same_bits_are_equal(value, number_at(bytes, start, width), width)
}

spec fn has_lane(window: Bytes64, values: [u32], width: Width, k: Int) -> Bool {
  0 <= k < row == values.size
    and window.load_le32(4 * k) == values[k] <<% (32 - width - k * width % 8)
}

// What a packed byte has after this many layers.
spec fn layered(window: Bytes64, width: Width, levels: Size, byte: Size) -> u8 {
  if levels == 0 { return 0 }
  below = layered(window, width, levels - 1, byte)
  if source_of(width, levels - 1, byte) is some(source) {
    below | (window.get(source) else 0)
  } else {
    below
  }
}

// A layer gives a byte all that it has of one field, and nothing else.
proof fn layer_has_field(window: Bytes64, values: [u32], width: Width, k: Int, byte: Int, at: Int) {
  require has_lane(window, values, width, k), fits(values[k], width)
  require 0 <= byte - k * width / 8 < 4, 0 <= at < 8
  claim bit_of(window[4 * k + 3 - (byte - k * width / 8)], 8, at)
    == bit_of(values[k], width, 8 * byte + at - k * width)

  spec offset = byte - k * width / 8
  spec lane = window.load_le32(4 * k)
  prove bit_of(window[4 * k + 3 - offset], 8, at) == bit_of(lane, 32, 8 * offset + at)

  shifted_field(values[k], width, k * width % 8, 8 * offset + at)
}

proof fn shifted_field(value: u32, width: Width, start: Int, at: Int) {
  require fits(value, width), 0 <= start < 8, 0 <= at < 32
  claim bit_of(value <<% (32 - width - start), 32, at) == bit_of(value, width, at - start)
}

proof fn layers_have_fields(
  window: Bytes64,
  values: [u32],
  width: Width,
  levels: Size,
  byte: Size,
  at: Int,
) {
  require all_fit(values, width), every k in 0..row { has_lane(window, values, width, k) }
  require byte < 2 * width, 0 <= at < 8, levels <= 8, values.size == row

  spec field = (8 * byte + at) / width
  claim bit_of(layered(window, width, levels, byte), 8, at)
    == (field < 8 * byte / width + levels
      and field < row
      and bit_of(values[field], width, (8 * byte + at) % width))

  if levels > 0 {
    layers_have_fields(window, values, width, levels - 1, byte, at)
    spec k = 8 * byte / width + levels - 1
    if source_of(width, levels - 1, byte) is not none {
      layer_has_field(window, values, width, k, byte, at)
    }
  }
}

proof fn layers_make_byte(window: Bytes64, values: [u32], width: Width, levels: Size, byte: Size) {
  require all_fit(values, width), every k in 0..row { has_lane(window, values, width, k) }
  require byte < 2 * width, levels <= 8, source_of(width, levels, byte) is none, values.size == row
  claim is_packed(values, width, byte, layered(window, width, levels, byte))

  prove every bit in 8 * byte..8 * byte + 8 {
    0 <= bit / width < values.size
      and bit_of(layered(window, width, levels, byte), 8, bit - 8 * byte)
        == bit_of(values[bit / width], width, bit % width)
  } by {
    layers_have_fields(window, values, width, levels, byte, bit - 8 * byte)
  }
}

proof fn packed_row_is_in_place(values: [u32], width: Width, packed: Bytes64, at: Int) {
  require 0 <= at < values.size / row
  require every k in 0..2 * width {
    is_packed(values[at * row..at * row + row], width, k, packed[k])
  }

  claim every byte in 2 * at * width..2 * (at + 1) * width {
    is_packed(values, width, byte, packed[byte - 2 * at * width])
  }
}
