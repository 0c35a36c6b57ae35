// Sync marks, which say what follows them.
//
// A mark is made of plain runs and not of codewords, so it looks the same whatever the encoder's
// tables are. It says everything twice, since a slip can't reach both of its halves.
//
// Its short runs have d + 1 zeros, and its long runs d + 2. If k is d + 1, each has one fewer. It
// fills whole bytes, with these parts:
//
//   filler   runs that finish the frame's last one, and keep the mark's length fixed
//   head     a sign of 48 runs, in a pattern for this kind of mark
//   size     only in a last mark: its frame's bytes, as 27 pairs of runs that correct four flips
//   spacer   short runs for at least eight cells, so that no slip reaches both halves
//   tail     another sign for this kind
//   size     the same again
//   lead-in  the zeros that the encoder's first state expects
import ./bits
import ./constraint { Limits, Run }
import ./splicing

// The most cells that one slip loses or gains.
pub const max_slip = 8

// How many of a mark's cells can be flipped. A misplaced reversal is two.
pub const max_flips = 4

pub const max_frame = 1 << 16

// How many bytes of data a frame has.
pub type DataSize = Int where 0 <= it <= max_frame

// What follows a mark. Each half of it begins with a sign, which has a long run for each one in
// these patterns and a short run for each zero. They were found by a random search, so that no sign
// looks like another or like itself out of place. marks.tests checks that.
pub table Kind | head: u64        | tail: u64 {
  full         | 0xd225_5d38_51b7 | 0xbb98_4b86_ced0
  last         | 0x86e8_9356_966e | 0xa3bb_3256_5899
  end          | 0xee8c_61e4_50ee | 0x1290_ad73_d997
}

// Half of them are long.
const sign_runs = 48

// After each sign of a `last` mark comes its frame's size, as a word of this many bits.
const size_bits = 27

// Multiplies by the generator of a BCH code, so that any two sizes differ in five bits.
fn size_word(size: DataSize) -> u64 {
  var word: u64 = 0
  for power in [0, 3, 5, 6, 8, 9, 10] { word ^= u64(size) << power }
  word
}

// A short run and its one take `gap` cells, and a long one takes one more. A mark ends with
// `lead_in` zeros, as the encoder's first state expects.
pub type Marks {
  pub readonly limits: Limits,
  pub readonly lead_in: Run,
  gap: Size,
  spacer: Size,                       // the cells between a mark's halves
  signs: List<(List<u8>, List<u8>)>,  // the cells of each kind's head and tail
}

// Runs of only one length carry no data, so no code has such limits.
pub fn Marks.new(limits: Limits, lead_in: Run) -> Marks {
  require limits.shortest < limits.longest

  // The shortest run is the first to blur, so it's avoided if the limits leave room.
  gap = min(limits.shortest + 2, limits.longest)
  signs = Kind.all.map(kind => (sign_cells(kind.head, gap), sign_cells(kind.tail, gap)))
  Marks { limits, lead_in, gap, spacer: max_slip.round_up(gap), signs }
}

fn sign_cells(pattern: u64, gap: Size) -> List<u8> {
  var pen = Pen { gap, cells: List.filled((sign_runs * gap + sign_runs / 2) / 8, u8(0)) }
  pen.sign(pattern)
  take pen.cells
}

// The cells for a pattern of 48 runs, of which half are long. They fill whole bytes.
pub fn Marks.sign(self, pattern: u64) -> List<u8> { sign_cells(pattern, @gap) }

pub fn Marks.sign_length(self) -> Size { sign_runs * @gap + sign_runs / 2 }

// Each bit of a size is a long run and a short one, in either order.
fn Marks.bit_length(self) -> Size { 2 * @gap + 1 }

fn Marks.half_length(self, kind: Kind) -> Size {
  @sign_length() + if kind is :last { size_bits * @bit_length() } else { 0 }
}

// From the start of the first half to that of the second.
fn Marks.stride(self, kind: Kind) -> Size { @half_length(kind) + @spacer }

// From the start of the first half to the end of the mark.
fn Marks.body_length(self, kind: Kind) -> Size { @stride(kind) + @half_length(kind) + @lead_in }

// In cells, which fill whole bytes. The filler before the body has to end any run, in up to `gap`
// cells, and runs of two lengths can then fill any space of at least `gap * (gap - 1)`.
pub fn Marks.length(self, kind: Kind) -> Size {
  (max(@gap * @gap, max_slip) + @body_length(kind)).round_up(8)
}

// The mark to record after cells that end with this many zeros. Only a `last` one has the size.
pub fn Marks.make(self, kind: Kind, size: DataSize, zeros: Run) -> List<u8> {
  claim splicing.leads(@limits, zeros, result, @lead_in)

  var pen = Pen { gap: @gap, cells: List.filled(@length(kind) / 8, u8(0)) }
  pen.reverse_after(max(@gap - zeros, 1))
  pen.fill(@length(kind) - @body_length(kind) - pen.at)
  pen.half(kind.head, kind, size)
  pen.fill(@spacer)
  pen.half(kind.tail, kind, size)
  if splicing.follow(@limits, zeros, pen.cells) != @lead_in { panic("a mark breaks the limits") }
  take pen.cells
}

// Writes runs into cells that are all zeros. The first `at` of them are done.
type Pen { gap: Size, cells: List<u8>, at: Size = 0 }

fn Pen.reverse_after(edit self, length: Size) {
  @at += length
  bits.set(edit @cells, @at - 1)
}

fn Pen.run(edit self, is_long: Bool) { @reverse_after(@gap + Int(is_long)) }

fn Pen.fill(edit self, length: Size) {
  for number in 0..length / @gap { @run(number < length % @gap) }
}

fn Pen.sign(edit self, pattern: u64) {
  for shift in reverse 0..sign_runs { @run((pattern >> shift) & 1 == 1) }
}

fn Pen.half(edit self, pattern: u64, kind: Kind, size: DataSize) {
  @sign(pattern)
  if kind is :last { @size(size) }
}

fn Pen.size(edit self, size: DataSize) {
  for shift in reverse 0..size_bits {
    is_one = (size_word(size) >> shift) & 1 == 1
    @run(is_one)
    @run(not is_one)
  }
}

// `end` is the cell after the mark, and `size` is that of the frame which begins there. It's a
// guess if both of a last mark's sizes are spoiled.
pub data Found { kind: Kind, end: Size, size: DataSize, is_guess: Bool = false }

// Looks for a mark that begins within a slip of cell `at`. One of its signs is enough.
pub fn Marks.find_near(self, cells: [u8], at: Size, kind: Kind, frame_size: DataSize) -> Found? {
  (head_sign, tail_sign) = @signs[Int(kind)]
  (body, stride) = (at + @length(kind) - @body_length(kind), @stride(kind))
  tail = try (@locate(tail_sign, cells, body + stride)
    else @locate(head_sign, cells, body).map(start => start + stride))
  end = tail - stride + @body_length(kind)
  if kind is not :last {
    return Found { kind, end, size: if kind is :full { frame_size } else { 0 } }
  }

  // If the signs don't disagree, then any slip is after the first half. Otherwise it's before the
  // second. But a dropout may have taken that half's size, and left the other's.
  head = @locate(head_sign, cells, body)
  first = head else (tail - stride)
  halves = if head == tail - stride { [first, tail] } else { [tail, first] }
  for half in halves {
    size = @read_size(cells, half + @sign_length(), frame_size)
    if @is_size_at(size, cells, half + @sign_length()) { return Found { kind, end, size } }
  }

  guess = @read_size(cells, halves[0] + @sign_length(), frame_size)
  Found { kind, end, size: guess, is_guess: true }
}

// Whether the last mark that ends at cell `end` surely has the size 0. A slip can spoil one of its
// four signs and sizes. Half a mark isn't enough, since a loss can splice other sizes into a 0.
pub fn Marks.says_empty(self, cells: [u8], end: Size) -> Bool {
  (head, tail) = @signs[Int(Kind.last)]
  var parts = 0
  for (sign, offset) in [(head, 0), (tail, @stride(:last))] {
    at = end - @body_length(:last) + offset
    places = List.filled_by(2 * max_slip + 1, step => max(at - max_slip + step, 0))
    parts += Int(places.any(place => @is_at(sign, cells, place)))
    parts += Int(places.any(place => @is_size_at(0, cells, place + @sign_length())))
  }

  parts >= 3
}

// Where a sign begins, if that's within a slip of cell `at`.
fn Marks.locate(self, sign: [u8], cells: [u8], at: Size) -> Size? {
  for offset in 0..=max_slip {
    if @is_at(sign, cells, at + offset) { return at + offset }
    if @is_at(sign, cells, at - offset) { return at - offset }
  }

  none
}

fn Marks.is_at(self, sign: [u8], cells: [u8], at: Size) -> Bool {
  are_alike(sign, 0, cells, at, @sign_length())
}

fn Marks.is_size_at(self, size: DataSize, cells: [u8], at: Size) -> Bool {
  length = size_bits * @bit_length()
  var pen = Pen { gap: @gap, cells: List.filled(length.ceil_div(8), u8(0)) }
  pen.size(size)
  are_alike(pen.cells, 0, cells, at, length)
}

// Whether two stretches of this length, from cells `start` and `at`, are within the flips of a
// mark.
pub inline fn are_alike(model: [u8], start: Size, cells: [u8], at: Size, length: Size) -> Bool {
  var flips = 0
  for first in 0..length by 56 {
    width = min(length - first, 56)
    expected = bits.field(model, start + first, width)
    flips += (expected ^ bits.field(cells, at + first, width)).count_ones()
    if flips > max_flips { return false }
  }

  true
}

// The size, of those up to `most`, whose runs are the fewest flips from the cells at `at`.
fn Marks.read_size(self, cells: [u8], at: Size, most: DataSize) -> DataSize {
  var shorts: u64 = 0, longs: u64 = 0
  for bit in 0..size_bits {
    pair = bits.field(cells, at + bit * @bit_length() + @gap - 1, 2)
    (shorts, longs) = ((shorts << 1) | (pair >> 1), (longs << 1) | (pair & 1))
  }

  var nearest: DataSize = 0, fewest = Int.max_value()
  for size in 0..=most {
    word = size_word(size)
    flips = (longs ^ word).count_ones() + size_bits - (shorts ^ word).count_ones()
    if flips < fewest { (nearest, fewest) = (size, flips) }
  }

  nearest
}

// How many of a mark's first reversals `search` goes by.
const probed_reversals = 12

// The first cell from `start` up to `end` where a mark begins that has both of its signs. It misses
// a mark that has lost one of its first few reversals.
pub fn Marks.search(self, cells: [u8], start: Size, end: Size, kind: Kind) -> Size? {
  (head, tail) = @signs[Int(kind)]
  filler = @length(kind) - @body_length(kind)
  var reversals = bits.ones(head)
  offsets =
    List.filled_by(probed_reversals, _ => filler + (reversals.next() else panic("a sign has more")))
  scan(cells, start, end, [offsets], at => {
    @is_at(head, cells, at + filler) and @is_at(tail, cells, at + filler + @stride(kind))
  })
}

// Where the first mark of any frame begins, which may be before the cells do. One of its signs is
// enough, so this is right to within a slip, even through the most flips.
pub fn Marks.find_first(self, cells: [u8]) -> Int? {
  var earliest: Size = 8 * cells.size, mark: Int? = none
  for kind in [Kind.full, :last] {
    (head, tail) = @signs[Int(kind)]
    filler = @length(kind) - @body_length(kind)
    for (sign, offset) in [(head, filler), (tail, filler + @stride(kind))] {
      if @find_sign(sign, cells, earliest) is some(at) { (earliest, mark) = (at, at - offset) }
    }
  }

  mark
}

// The first cell before `end` where a sign begins. The flips can't reach every group of reversals.
fn Marks.find_sign(self, sign: [u8], cells: [u8], end: Size) -> Size? {
  var groups = List.filled(max_flips + 1, List<Int>())
  for number, offset in bits.ones(sign).list() { groups[number % groups.size].push(offset) }
  scan(cells, 0, end, groups, at => @is_at(sign, cells, at))
}

// The first place from `start` up to `end` that `is_match` accepts, of those that have a reversal
// at each offset of some group. It tries 56 places at a time.
fn scan(
  cells: [u8],
  start: Size,
  end: Size,
  groups: [List<Int>],
  is_match: fn(Size) -> Bool,
) -> Size? {
  for first in start..end by 56 {
    width = min(end - first, 56)
    var places: u64 = 0
    for offsets in groups {
      var whole = u64.max_value()
      for offset in offsets { whole &= bits.field(cells, first + offset, width) }
      places |= whole
    }

    while places != 0 {
      at = first + width - places.bit_width()
      if is_match(at) { return at }
      places ^= u64(1) << (places.bit_width() - 1)
    }
  }

  none
}
