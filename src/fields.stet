// Moves between packed bits and lists of numbers, a row of 16 at a time. A row's bits fill whole
// bytes, so every row takes the same shuffles.
import ./bits { bit_at, bit_of, fits, number_at }

part proofs/fields

pub const row = 16

// So that a field fits in 32 bits, wherever in a byte it starts.
pub type Width = Int where 1 <= it <= 24

type Bytes64 = [u8; 64]

// Reads fields that start `advance` bits apart, and so may overlap. `sources` has the bytes for
// each field, and `shifts` has where it starts in the first of them.
pub type Unpacker {
  pub readonly width: Width,
  pub readonly advance: Width,
  pub readonly first_bit: Int,
  sources: Bytes64,
  shifts: [u32; row],
}
  claim 0 <= @first_bit < 8
  claim every k in 0..row { picks(@sources, @shifts, k, @first_bit + k * @advance) }

// Whether lane `k` gets the four bytes from the one that has bit `start`, the first one highest.
spec fn picks(sources: Bytes64, shifts: [u32; row], k: Int, start: Int) -> Bool {
  0 <= k < row
    and shifts[k] == start % 8
    and every byte in 0..4 { sources[4 * k + byte] == start / 8 + 3 - byte }
}

pub fn Unpacker.new(width: Width, advance: Width, first_bit: Int = 0) -> Unpacker {
  require 0 <= first_bit < 8
  claim result.width == width and result.advance == advance and result.first_bit == first_bit

  var sources = [u8(0); 64], shifts = [u32(0); row]
  for k in 0..row {
    start = first_bit + k * advance
    shifts[k] = u32(start % 8)
    for byte in 0..4 { sources[4 * k + byte] = u8(start / 8 + 3 - byte) }
  }

  Unpacker { width, advance, first_bit, sources, shifts }
}

pub spec fn Unpacker.field(self, bytes: [u8], number: Int) -> u32 {
  number_at(bytes, @first_bit + number * @advance, @width)
}

// Fills `values`, which is whole rows. The bytes count as being followed by zeros.
pub simd fn Unpacker.run(self, bytes: [u8], edit values: [u32]) {
  claim every number in 0..values.size / row * row { values[number] == @field(bytes, number) }

  var start: Size = 0
  for at in 0..values.size / row {
    invariant start == 2 * at * @advance

    if start + 64 <= bytes.size {
      @unpack_row(bytes[start..][..64], edit values.chunk(at, row))
      proof row_is_in_place(self, bytes, bytes[start..][..64], at)
    } else {
      window = padded(bytes, start)
      @unpack_row(window, edit values.chunk(at, row))
      proof row_is_in_place(self, bytes, window, at)
    }

    start += row / 8 * @advance
  }
}

fn padded(bytes: [u8], start: Size) -> Bytes64 {
  claim every k in 0..64 { result[k] == (bytes.get(start + k) else 0) }

  var window = [u8(0); 64]
  if start < bytes.size { window[..bytes.size - start].copy_from(bytes[start..]) }
  window
}

inline fn Unpacker.unpack_row(self, bytes: [u8], edit values: [u32]) {
  require bytes.size == 64, values.size == row
  claim every k in 0..row { values[k] == @field(bytes, k) }

  var window = [u8(0); 64], picked = [u8(0); 64]
  for k in 0..64 { window[k] = bytes[k] }
  for k in 0..64 { picked[k] = window[@sources[k] & 63] }
  for k in 0..row {
    invariant every done in 0..k { values[done] == @field(bytes, done) }

    spec start = @first_bit + k * @advance
    prove 0 <= start <= 400 and picks(@sources, @shifts, k, start)
    prove every byte in 0..4 { picked[4 * k + byte] == bytes[start / 8 + 3 - byte] }
    proof lane_has_field(bytes, start, @width, picked.load_le32(4 * k))
    values[k] = (picked.load_le32(4 * k) <<% Int(@shifts[k] & 7)) >> (32 - @width)
  }
}

// A byte can have bits of several fields, and gets those of one from each layer.
pub type Packer { pub readonly width: Width, shifts: [u32; row], layers: [Layer; 8], depth: Size }
  claim every k in 0..row { @shifts[k] == 32 - @width - k * @width % 8 }
  claim every level in 0..8 { @layers[level].is_for(@width, level) }
  claim every byte in 0..64 { source_of(@width, @depth, byte) is none }

data Layer { sources: Bytes64, mask: Bytes64 }

spec fn Layer.is_for(self, width: Width, level: Size) -> Bool {
  every byte in 0..64 {
    if source_of(width, level, byte) is some(source) {
      @sources[byte] == source and @mask[byte] == 0xff
    } else {
      @mask[byte] == 0
    }
  }
}

// The byte of the lanes that a packed byte gets from a layer. Layer 0 has its first field.
fn source_of(width: Width, level: Size, byte: Size) -> Int? {
  k = 8 * byte / width + level
  if k < row and k * width / 8 <= byte { 4 * k + 3 - (byte - k * width / 8) } else { none }
}

pub fn Packer.new(width: Width) -> Packer {
  claim result.width == width

  var shifts = [u32(0); row], depth: Size = 0
  var layers = [Layer { sources: [0; 64], mask: [0; 64] }; 8]
  for k in 0..row { shifts[k] = u32(32 - width - k * width % 8) }
  for level in 0..8 {
    invariant every done in 0..level { layers[done].is_for(width, done) }
    invariant depth == level or every byte in 0..64 { source_of(width, depth, byte) is none }

    layers[level] = Layer.new(width, level)
    if layers[level].mask.has(0xff) { depth = level + 1 }
  }

  Packer { width, shifts, layers, depth }
}

fn Layer.new(width: Width, level: Size) -> Layer {
  claim result.is_for(width, level)

  var layer = Layer { sources: [0; 64], mask: [0; 64] }
  for byte in 0..64 {
    if source_of(width, level, byte) is some(source) {
      (layer.sources[byte], layer.mask[byte]) = (u8(source), 0xff)
    }
  }

  layer
}

// Whether `byte` is the one at this place, when the values are written one after another.
pub spec fn is_packed(values: [u32], width: Width, at: Int, byte: u8) -> Bool {
  opaque
  every bit in 8 * at..8 * at + 8 {
    0 <= bit / width < values.size
      and bit_of(byte, 8, bit - 8 * at) == bit_of(values[bit / width], width, bit % width)
  }
}

pub spec fn all_fit(values: [u32], width: Width) -> Bool {
  every value in values { fits(value, width) }
}

pub spec fn Packer.has_written(self, values: [u32], bytes: [u8], rows: Int) -> Bool {
  every at in 0..min(bytes.size, 2 * rows * @width) { is_packed(values, @width, at, bytes[at]) }
}

// Writes `values`, which is whole rows of numbers that fit the width. They're cut off if `bytes`
// ends first, and otherwise up to 64 bytes after them are overwritten.
pub simd fn Packer.run(self, values: [u32], edit bytes: [u8]) {
  claim if all_fit(values, @width) { @has_written(values, bytes, values.size / row) }

  match @depth {
    1 => @pack<1>(values, edit bytes)
    2 => @pack<2>(values, edit bytes)
    3 | 4 => @pack<4>(values, edit bytes)
    else => @pack<8>(values, edit bytes)
  }
}

inline fn Packer.pack<depth>(self, values: [u32], edit bytes: [u8]) {
  proved require depth == 8 or @depth <= depth <= 8
  claim if all_fit(values, @width) { @has_written(values, bytes, values.size / row) }

  var start: Size = 0
  for at in 0..values.size / row {
    invariant start == 2 * at * @width
    invariant if all_fit(values, @width) { @has_written(values, bytes, at) }

    packed = @pack_row<depth>(values.chunk(at, row))
    proof if all_fit(values, @width) { packed_row_is_in_place(values, @width, packed, at) }
    if start + 64 <= bytes.size {
      edit target = bytes[start..][..64]
      for k in 0..64 { target[k] = packed[k] }
    } else {
      store_cut(packed, edit bytes, start)
    }

    start += row / 8 * @width
  }
}

inline fn Packer.pack_row<depth>(self, values: [u32]) -> Bytes64 {
  require values.size == row
  proved require depth == 8 or @depth <= depth <= 8
  claim if all_fit(values, @width) { @has_written(values, result, 1) }

  var window = [u8(0); 64], packed = [u8(0); 64]
  for k in 0..row { window.store_le32(4 * k, values[k] <<% Int(@shifts[k] & 31)) }

  for level in 0..depth {
    invariant every k in 0..64 { packed[k] == layered(window, @width, level, k) }

    spec before = packed
    for k in 0..64 {
      invariant every done in 0..k { packed[done] == layered(window, @width, level + 1, done) }
      invariant every left in k..64 { packed[left] == before[left] }

      prove @layers[level].is_for(@width, level)
      packed[k] |= window[@layers[level].sources[k] & 63] & @layers[level].mask[k]
    }
  }

  prove every k in 0..2 * @width {
    if all_fit(values, @width) { is_packed(values, @width, k, packed[k]) }
  } by {
    layers_make_byte(window, values, @width, depth, k)
  }

  packed
}

fn store_cut(packed: Bytes64, edit bytes: [u8], start: Size) {
  claim every at, byte in bytes {
    byte == if at < start { (old bytes)[at] } else { packed[at - start] }
  }

  if start < bytes.size { bytes[start..].copy_from(packed[..bytes.size - start]) }
}

// Replaces each value with its entry in the table. `values` is whole rows.
pub fn look_up(table: [u32], edit values: [u32]) {
  claim every at in 0..values.size / row * row { table.get((old values)[at]) == values[at] }

  for at in 0..values.size / row {
    edit part = values.chunk(at, row)
    for k in 0..row { part[k] = table[part[k]] }
  }
}
