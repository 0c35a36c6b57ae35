// Sync marks, which say what follows them. README.md has the layout.
//
// A mark is made of plain runs and not of codewords, so it looks the same whatever the encoder's
// tables are. It says everything twice, since a slip can't reach both of its halves.
import ./bits
import ./constraint { Limits, Run }

// The most cells that one slip loses or gains.
pub const max_slip = 8

pub const max_frame = 1 << 16

// How many bytes of data a frame has.
pub type DataSize = Int where 0 <= it <= max_frame

// What follows a mark. Each half of it begins with a sign, which has a long run for each one in
// these patterns and a short run for each zero. They were found by a random search, so that no sign
// looks like another or like itself out of place. marks.tests checks that.
pub table Kind | head: u64        | tail: u64 {
  full         | 0xd225_5d38_51b7 | 0xbb98_4b86_ced0
  last         | 0x86e8_9356_966e | 0xa3bb_3256_5899
  end          | 0xee8c_61e4_50ee | 0x1290_ad73_d997
}

// Half of them are long.
const sign_runs = 48

// After each sign of a `last` mark comes its frame's size, as a word of this many bits.
const size_bits = 27

// Multiplies by the generator of a BCH code, so that any two sizes differ in five bits.
fn size_word(size: DataSize) -> u64 {
  var word: u64 = 0
  for power in [0, 3, 5, 6, 8, 9, 10] { word ^= u64(size) << power }
  word
}

// A short run and its one take `gap` cells, and a long one takes one more. A mark ends with
// `lead_in` zeros, as the encoder's first state expects.
pub type Marks { pub readonly limits: Limits, pub readonly lead_in: Run, gap: Size }

// Runs of only one length carry no data, so no code has such limits.
pub fn Marks.new(limits: Limits, lead_in: Run) -> Marks {
  require limits.shortest < limits.longest

  // The shortest run is the first to blur, so it's avoided if the limits leave room.
  gap = min(limits.shortest + 2, limits.longest)
  Marks { limits, lead_in, gap }
}

fn Marks.sign_length(self) -> Size { sign_runs * @gap + sign_runs / 2 }

// Each bit of a size is a long run and a short one, in either order.
fn Marks.bit_length(self) -> Size { 2 * @gap + 1 }

fn Marks.half_length(self, kind: Kind) -> Size {
  @sign_length() + if kind is :last { size_bits * @bit_length() } else { 0 }
}

// From the start of the first half to that of the second.
fn Marks.stride(self, kind: Kind) -> Size { @half_length(kind) + max_slip.round_up(@gap) }

// From the start of the first half to the end of the mark.
fn Marks.body_length(self, kind: Kind) -> Size { @stride(kind) + @half_length(kind) + @lead_in }

// In cells, which fill whole bytes. The filler before the body has to end any run, in up to `gap`
// cells, and runs of two lengths can then fill any space of at least `gap * (gap - 1)`.
pub fn Marks.length(self, kind: Kind) -> Size {
  (max(@gap * @gap, max_slip) + @body_length(kind)).round_up(8)
}

// The mark to record after cells that end with this many zeros. Only a `last` one has the size.
pub fn Marks.make(self, kind: Kind, size: DataSize, zeros: Run) -> List<u8> {
  var pen = Pen { gap: @gap, cells: List.filled(@length(kind) / 8, u8(0)) }
  pen.reverse_after(max(@gap - zeros, 1))
  pen.fill(@length(kind) - @body_length(kind) - pen.at)
  pen.half(kind.head, kind, size)
  pen.fill(@stride(kind) - @half_length(kind))
  pen.half(kind.tail, kind, size)
  take pen.cells
}

// Writes runs into cells that are all zeros. The first `at` of them are done.
type Pen { gap: Size, cells: List<u8>, at: Size = 0 }

fn Pen.reverse_after(edit self, length: Size) {
  @at += length
  bits.set(edit @cells, @at - 1)
}

fn Pen.run(edit self, is_long: Bool) { @reverse_after(@gap + Int(is_long)) }

fn Pen.fill(edit self, length: Size) {
  for number in 0..length / @gap { @run(number < length % @gap) }
}

fn Pen.sign(edit self, pattern: u64) {
  for shift in reverse 0..sign_runs { @run((pattern >> shift) & 1 == 1) }
}

fn Pen.half(edit self, pattern: u64, kind: Kind, size: DataSize) {
  @sign(pattern)
  if kind is not :last { return }
  for shift in reverse 0..size_bits {
    is_one = (size_word(size) >> shift) & 1 == 1
    @run(is_one)
    @run(not is_one)
  }
}
