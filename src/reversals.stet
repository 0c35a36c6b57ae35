// What can be told about the reversals in a stretch of cells without any draws: which of them
// cancel, and how far apart they are. Both look at a row of 512 cells at a time.
import masks
import ./bits

type Row = [u64; 8]
const row_size = 64

// The cells count as having zeros on both sides.
inline fn load_row(cells: [u8], start: Int) -> Row {
  var row = [u64(0); 8]
  if 0 <= start and start + row_size <= cells.size {
    source = cells[start..][..row_size]
    for k in 0..8 { row[k] = source.load_be64(8 * k) }
  } else {
    row = padded_row(cells, start)
  }

  row
}

fn padded_row(cells: [u8], start: Int) -> Row {
  var row = [u64(0); 8]
  for k in 0..8 {
    if start + 8 * k >= 0 { row[k] = bits.word_at(cells, start + 8 * k) }
  }

  row
}

// The most cells that `near` can look across.
const max_reach = 63
type Reach = Int where 0 <= it <= max_reach

type Side = ahead | behind

// Marks each cell that has a one within `reach` cells on that side of it. `beside` has the word
// that's on that side of each of the row's.
inline fn near(row: Row, beside: Row, side: Side, reach: Reach) -> Row {
  if reach == 0 { return [0; 8] }

  var own = [u64(0); 8], other = [u64(0); 8], covered = 1
  for k in 0..8 { (own[k], other[k]) = pulled(row[k], beside[k], side, 1) }
  while covered < reach {
    step = min(covered, reach - covered)
    for k in 0..8 {
      (more, more_beside) = pulled(own[k], other[k], side, step)
      (own[k], other[k]) = (own[k] | more, other[k] | more_beside)
    }

    covered += step
  }

  own
}

inline fn pulled(word: u64, beside: u64, side: Side, distance: Int) -> (u64, u64) {
  require 1 <= distance <= 63

  match side {
    :ahead => ((word <<% distance) | (beside >> (64 - distance)), beside <<% distance)
    :behind => ((word >> distance) | (beside <<% (64 - distance)), beside >> distance)
  }
}

inline fn is_zero(row: Row) -> Bool {
  var any: u64 = 0
  for k in 0..8 { any |= row[k] }
  any == 0
}

// Reversals that are up to `close` cells apart make a cluster. Its reversals cancel in pairs from
// the first on, so the last is kept if there's an odd number. `following` is the first reversal
// after the cells, counting from their start.
//
// Returns where the first cluster ends. If it began before these cells, that reversal is the only
// one that can be wrong in `kept`.
pub fn cancel(cells: [u8], following: Int?, close: Size, edit kept: List<u8>) -> Int? {
  bits.resize(edit kept, cells.size.round_up(row_size))
  var first_end = if close <= max_reach {
    cancel_by_rows(cells, close, edit kept)
  } else {
    cancel_singly(cells, close, edit kept)
  }

  kept.truncate(cells.size)
  if following is some(next)
      and bits.previous_one(cells, 8 * cells.size) is some(last)
      and next - last <= close {
    bits.clear(edit kept, last)
    if first_end == last { first_end = none }
  }

  first_end
}

fn cancel_singly(cells: [u8], close: Size, edit kept: [u8]) -> Int? {
  kept.fill(0)
  var first_end: Int? = none, is_odd = false, ones = bits.ones(cells), upcoming = ones.next()
  while upcoming is some(at) {
    upcoming = ones.next()
    is_odd = not is_odd
    if upcoming is some(next) and next - at <= close { continue }
    if is_odd { bits.set(edit kept, at) }
    (first_end, is_odd) = (first_end else at, false)
  }

  first_end
}

simd fn cancel_by_rows(cells: [u8], close: Reach, edit kept: [u8]) -> Int? {
  // A lane of `pending` is all ones if a cluster goes on past its word with an odd number so far.
  var first_end: Int? = none, pending = [u64(0); 8]
  for at in 0..kept.size / row_size {
    row = load_row(cells, at * row_size)
    linked = near(row, load_row(cells, at * row_size + 8), :ahead, close)
    var ends = [u64(0); 8], others = [u64(0); 8]
    for k in 0..8 {
      (ends[k], others[k]) = (row[k] & ~linked[k], (row[k] & linked[k]) | pending[7])
    }

    if first_end is none and not is_zero(ends) {
      first_end = first_one(ends).map(cell => 8 * row_size * at + cell)
    }

    if is_zero(others) {
      pending = [0; 8]
    } else {
      odd = odd_so_far(row, linked, edit pending)
      for k in 0..8 { ends[k] &= odd[k] }
    }

    edit target = kept.chunk(at, row_size)
    for k in 0..8 { target.store_be64(8 * k, ends[k]) }
  }

  first_end
}

fn first_one(row: Row) -> Int? {
  k = try row.find_where(word => word != 0)
  64 * k + row[k].leading_zeros()
}

// Marks the cells where their cluster has had an odd number of reversals. A cell is `linked` if its
// cluster goes on to the next.
inline fn odd_so_far(row: Row, linked: Row, edit pending: Row) -> Row {
  // First each word is done alone. `broken` ends up marking what its first cluster doesn't reach.
  var odd = row, broken = [u64(0); 8]
  for k in 0..8 { broken[k] = ~linked[k] >> 1 }
  for power in 0..6 {
    for k in 0..8 {
      odd[k] ^= (odd[k] >> (1 << power)) & ~broken[k]
      broken[k] |= broken[k] >> (1 << power)
    }
  }

  // Then the same is done across the words, with each one's last cell.
  var leaves_odd = [u64(0); 8], stops = [u64(0); 8]
  for k in 0..8 {
    leaves_odd[k] = 0 -% (odd[k] & linked[k] & 1)
    stops[k] = 0 -% ((broken[k] | ~linked[k]) & 1)
  }

  for power in 0..3 {
    (earlier_odd, earlier_stops) =
      (delayed(leaves_odd, 1 << power, 0), delayed(stops, 1 << power, 0))
    for k in 0..8 {
      leaves_odd[k] ^= earlier_odd[k] & ~stops[k]
      stops[k] |= earlier_stops[k]
    }
  }

  before = pending[7]
  for k in 0..8 { pending[k] = leaves_odd[k] ^ (before & ~stops[k]) }
  arriving = delayed(pending, 1, before)
  for k in 0..8 { odd[k] ^= arriving[k] & ~broken[k] }
  odd
}

inline fn delayed(row: Row, lanes: Int, filler: u64) -> Row {
  var moved = [u64(0); 8]
  for k in 0..8 {
    moved[k] = if k >= lanes { row[k - lanes] } else { filler }
  }

  moved
}

// The first and last reversals, and the fewest and most zeros between two neighbors.
pub data Runs { first: Int, last: Int, range: (Int, Int)? }

// `start` is the number of the first cell. Returns none if there's no reversal.
pub fn Runs.of(cells: [u8], start: Int) -> Runs? {
  Runs {
    first: start + try bits.next_one(cells, 0),
    last: start + try bits.previous_one(cells, 8 * cells.size),
    range: run_range(cells),
  }
}

pub fn Runs.then(self, later: Runs) -> Runs {
  var range = widened(@range, later.first - @last - 1)
  if later.range is some((shortest, longest)) { range = widened(widened(range, shortest), longest) }
  Runs { first: @first, last: later.last, range }
}

fn widened(range: (Int, Int)?, run: Int) -> (Int, Int) {
  (shortest, longest) = range else (run, run)
  (min(shortest, run), max(longest, run))
}

// Only measures a run if it may be outside the range so far.
simd fn run_range(cells: [u8]) -> (Int, Int)? {
  var range: (Int, Int)? = none, too_near: Reach = max_reach, near_enough: Reach = 0
  for start in 0..cells.size by row_size {
    (row, before) = (load_row(cells, start), load_row(cells, start - 8))
    (crowded, in_reach) =
      (near(row, before, :behind, too_near), near(row, before, :behind, near_enough))
    var unusual = [u64(0); 8]
    for k in 0..8 { unusual[k] = row[k] & (crowded[k] | ~in_reach[k]) }
    if is_zero(unusual) { continue }

    measure(cells, 8 * start, unusual, edit range)
    if range is some((shortest, longest)) {
      (too_near, near_enough) = (min(shortest, max_reach), min(longest + 1, max_reach))
    }
  }

  range
}

// Widens the range by the run before each of the marked reversals.
fn measure(cells: [u8], start: Size, marked: Row, edit range: (Int, Int)?) {
  for k, word in marked {
    var left = word.reverse_bits()
    while left != 0 {
      at = start + 64 * k + masks.first_set_bit(left)
      if bits.previous_one(cells, at) is some(last) { range = widened(range, at - last - 1) }
      left = masks.clear_first_set_bit(left)
    }
  }
}

// For each byte, and each two bytes that have no two ones in a row, the places of its ones.
const ones_of_byte: List<[u8; 8]> = List.filled_by(1 << 8, byte => places_of([u8(byte)]))

const ones_of_pair: List<[u8; 8]> = List.filled_by(1 << 16, pair => {
  cells = u16(pair).swap_bytes()
  if cells & (cells >> 1) == 0 { places_of(cells.be_bytes()) } else { [0; 8] }
})

fn places_of(bytes: [u8]) -> [u8; 8] {
  var places = [u8(0); 8]
  for k, place in bits.ones(bytes).list() { places[k] = u8(place) }
  places
}

// Writes the cell of each reversal, counting the first as `start`, and returns how many there are.
// It may write 8 more. The cells are numbered modulo 2^32, and are sparse if no two ones touch.
pub simd fn list(cells: [u8], start: u32, is_sparse: Bool, edit places: [u32]) -> Size {
  require places.size >= 8 * cells.size + 8

  (of_byte, of_pair) = (ones_of_byte[..1 << 8], ones_of_pair[..1 << 16])
  pairs = if is_sparse { cells.size / 2 } else { 0 }
  var count: Size = 0, offset = [start; 8]
  for at in 0..pairs {
    pair = cells.load_le16(2 * at)
    add_places(of_pair[pair], edit offset, 16, edit places[count..count + 8])
    count += pair.count_ones()
  }

  for byte in cells[2 * pairs..] {
    add_places(of_byte[byte], edit offset, 8, edit places[count..count + 8])
    count += byte.count_ones()
  }

  count
}

inline fn add_places(ones: [u8; 8], edit offset: [u32; 8], width: u32, edit places: [u32]) {
  require places.size == 8

  for k in 0..8 { places[k] = u32(ones[k]) +% offset[k] }
  for k in 0..8 { offset[k] +%= width }
}
