// Packed bits. The highest bit of a byte comes first, and so does the highest bit of a field.
part proofs/bits

// So that a field always fits in one 64-bit load or store, wherever in a byte it starts.
pub type Width = Int where 1 <= it <= 56

// The bytes count as having zeros before and after them.
pub spec fn bit_at(bytes: [u8], at: Int) -> Bool {
  0 <= at < 8 * bytes.size and bit_of(bytes[at / 8], 8, at % 8)
}

// A bit of a field that has this width, counting from its highest.
pub spec fn bit_of(value: u32, width: Int, at: Int) -> Bool {
  0 <= at < width and has_bit32(value, width - 1 - at)
}

pub spec fn unpacked(bytes: [u8]) -> [Bool] {
  range_list(0, 8 * bytes.size).map(at => bit_at(bytes, at))
}

pub spec fn fits(value: u32, width: Int) -> Bool { 0 <= width <= 32 and Int(value) < 1 << width }

// The number that `width` bits spell, from bit `start` on.
pub spec fn number_at(bytes: [u8], start: Int, width: Int) -> u32 {
  opaque

  require 0 <= width <= 32
  claim fits(result, width)
  claim every at in 0..width { bit_of(result, width, at) == bit_at(bytes, start + at) }

  if width == 0 { return 0 }
  (number_at(bytes, start, width - 1) <<% 1) | if bit_at(bytes, start + width - 1) { 1 } else { 0 }
}

// Reads the field that starts at bit `at`. The bytes count as being followed by zeros.
pub inline fn field(bytes: [u8], at: Size, width: Width) -> u64 {
  (word_at(bytes, at >> 3) <<% (at & 7)) >> (64 - width)
}

pub inline fn word_at(bytes: [u8], first: Size) -> u64 {
  if first + 8 <= bytes.size { bytes.load_be64(first) } else { padded_word(bytes, first) }
}

fn padded_word(bytes: [u8], first: Size) -> u64 {
  var word: u64 = 0
  for at in first..min(first + 8, bytes.size) { word |= u64(bytes[at]) << (56 - 8 * (at - first)) }
  word
}

// Fills `part` with the bits from `start` on. The bytes count as being followed by zeros.
pub fn extract(bytes: [u8], start: Size, edit part: [u8]) {
  claim every at in 0..8 * part.size { bit_at(part, at) == bit_at(bytes, start + at) } by {
    spec first = start / 8 + at / 8
    straddling_bit(bytes.get(first) else 0, bytes.get(first + 1) else 0, start % 8, at % 8)
  }

  for at, edit byte in part {
    first = start / 8 + at
    byte = straddling(bytes.get(first) else 0, bytes.get(first + 1) else 0, start % 8)
  }
}

// The byte that begins `shift` bits into a pair of them.
inline fn straddling(first: u8, second: u8, shift: Size) -> u8 {
  u8.wrap(((u32(first) << 8) | u32(second)) >> (8 - shift))
}

pub fn is_one(bytes: [u8], at: Size) -> Bool {
  claim result == bit_at(bytes, at)

  (bytes[at / 8] >> (7 - at % 8)) & 1 == 1
}

pub fn set(edit bytes: [u8], at: Size) { bytes[at >> 3] |= u8(0x80) >> (at & 7) }

pub fn clear(edit bytes: [u8], at: Size) { bytes[at >> 3] &= ~(u8(0x80) >> (at & 7)) }

pub fn flip(edit bytes: [u8], at: Size) { bytes[at >> 3] ^= u8(0x80) >> (at & 7) }

// The first one at or after bit `start`.
pub fn next_one(bytes: [u8], start: Size) -> Int? {
  var at = start
  while at < 8 * bytes.size {
    found = field(bytes, at, 56)
    if found != 0 { return at + found.leading_zeros() - 8 }
    at += 56
  }

  none
}

// The last one before bit `end`.
pub fn previous_one(bytes: [u8], end: Size) -> Int? {
  var at = end
  while at > 0 {
    width = min(at, 56)
    found = field(bytes, at - width, width)
    if found != 0 { return at - 1 - found.trailing_zeros() }
    at -= width
  }

  none
}

pub simd fn count_ones(bytes: [u8]) -> Int {
  var sums = [u64(0); 8]
  for at in 0..bytes.size / 64 {
    row = bytes.chunk(at, 64)
    for k in 0..8 { sums[k] += u64(row.load_le64(8 * k).count_ones()) }
  }

  Int(sums.sum()) + bytes[bytes.size.round_down(64)..].sum(byte => byte.count_ones())
}

// For a buffer that's used again, and is about to be overwritten.
pub fn resize(edit bytes: List<u8>, size: Size) {
  claim bytes.size == size

  if size <= bytes.size { bytes.truncate(size) } else { bytes.grow_to(size, 0) }
}

// Gives the position of each one, in order.
pub type Ones { bytes: [u8], start: Int = -64, word: u64 = 0 }

pub fn ones(bytes: [u8]) -> Ones { Ones { bytes } }

pub Ones is Iterator {
  fn next(edit self) -> Int? {
    while @word == 0 {
      first = (@start + 64) / 8
      if first >= @bytes.size { return none }
      @start += 64
      @word = word_at(@bytes, first).reverse_bits()
    }

    offset = @word.trailing_zeros()
    @word &= @word - 1
    @start + offset
  }
}
