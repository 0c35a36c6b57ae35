// Idle wire before a framed recording. It's one sign over and over, which no mark has. It
// ends with a whole sign and a mark's lead-in, and begins wherever that gives it its size.
import ./bits
import ./constraint { Run }
import ./frames { Framing }
import ./marks { Marks, are_alike, max_flips, max_slip }
import ./splicing

pub const max_leader = 1_000_000

// In bytes.
pub type LeaderSize = Int where 0 <= it <= max_leader

// A simpler pattern would look like silence, or other data that repeats. This one was found by a
// random search, so that no stretch of a leader looks like a mark's sign. In short and long runs,
// it's LSLLLSLSLSSLLSLSLLSSSLSSLLLSSLLLSSLSLSSSLSLSSLLS.
const idle: u64 = 0xba9a_c4e7_28a6

// It begins partway through a run, of which it lacks `zeros_before`.
pub data Leader { zeros_before: Run, cells: List<u8> }

// Whether it keeps the limits, and ends with the zeros that a recording's first mark expects.
pub spec fn Leader.fits(self, marks: Marks) -> Bool {
  splicing.leads(marks.limits, @zeros_before, @cells, marks.lead_in)
}

pub fn Leader.new(marks: Marks, size: LeaderSize) -> Leader {
  claim result.cells.size == size and result.fits(marks)

  sign = marks.sign(idle)
  var signs = List<u8>(), cells = List.filled(size, u8(0))
  while signs.size < size { signs.extend(sign) }
  start = 8 * (signs.size - size) + marks.lead_in
  bits.extract(signs, start, edit cells)

  zeros_before: Run = start - 1 - (bits.previous_one(signs, start) else -1)
  if splicing.follow(marks.limits, zeros_before, cells) != marks.lead_in {
    panic("a leader breaks the limits")
  }

  Leader { zeros_before, cells }
}

// How many of a file's first cells are what's left of a leader, to within a slip. Anything else
// that comes before a mark counts as 0. This is only a first guess at where the recording begins,
// which a frame that passes its check overrules (deframing.stet).
pub fn length(framing: Framing, cells: [u8]) -> Size {
  marks = framing.marks
  mark = max(marks.find_first(cells) else 0, 0)
  if mark < marks.sign_length() + marks.lead_in {
    return if is_remnant(marks, cells, mark) { mark } else { 0 }
  }

  unknown = cells_since_idle(marks, cells, mark)

  // If a leader ends one frame earlier, then the first mark was wiped out. A short one is too
  // little to go by.
  earlier = mark - framing.period()
  if earlier >= 2 * marks.sign_length() + marks.lead_in
      and (unknown else mark) > framing.period() - marks.sign_length()
      and cells_since_idle(marks, cells, earlier) == 0 {
    return earlier
  }

  if unknown is none { 0 } else { mark }
}

// Whether the cells before `end` are a leader's last, but for one slip and the flips of a mark.
// Part of so few cells would be like a leader by chance.
fn is_remnant(marks: Marks, cells: [u8], end: Size) -> Bool {
  model = Leader.new(marks, (end + max_slip).ceil_div(8)).cells
  start = 8 * model.size - end
  wrong_after = differences(model, start, cells, end)
  for slip in -max_slip..=max_slip {
    wrong_before = differences(model, start + slip, cells, end)
    for place in 0..=end {
      flips = wrong_before.partition_point(at => at < place)
        + wrong_after.size
        - wrong_after.partition_point(at => at < place + max(slip, 0))
      if flips <= max_flips { return true }
    }
  }

  false
}

// Which of the cells before `end` differ from those of the model, from its cell `start` on.
fn differences(model: [u8], start: Size, cells: [u8], end: Size) -> List<Int> {
  var wrong = List<Int>()
  for at in 0..end {
    if bits.field(cells, at, 1) != bits.field(model, start + at, 1) { wrong.push(at) }
  }

  wrong
}

// Finds the last stretch of cells that's as it would be in a leader that ends within a slip of
// `end`, and returns how far it is from that leader's last stretch.
fn cells_since_idle(marks: Marks, cells: [u8], end: Size) -> Size? {
  // There's room for two stretches, far enough apart that a slip can't reach both. The lead-in is
  // left out, since it looks like silence.
  stretch = min((end - marks.lead_in - max_slip) / 2, marks.sign_length())
  model = Leader.new(marks, min((end + max_slip).ceil_div(8), max_leader)).cells
  nearest = marks.lead_in + stretch
  for back in nearest..=min(end, 8 * model.size - max_slip) by stretch + max_slip {
    for slip in -max_slip..=max_slip {
      if are_alike(model, 8 * model.size - back + slip, cells, end - back, stretch) {
        return back - nearest
      }
    }
  }

  none
}
