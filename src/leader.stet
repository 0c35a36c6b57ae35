// Idle wire before a framed recording. It's one sign over and over, which no mark has.
import ./bits
import ./constraint { Run }
import ./marks { Marks }
import ./splicing

pub const max_leader = 1_000_000

// In bytes.
pub type LeaderSize = Int where 0 <= it <= max_leader

// A simpler pattern would look like silence, or other data that repeats. This one was found by a
// random search, so that no stretch of a leader looks like a mark's sign.
const idle: u64 = 0xba9a_c4e7_28a6

// It begins partway through a run, of which it lacks `zeros_before`.
pub data Leader { zeros_before: Run, cells: List<u8> }

// Whether it keeps the limits, and ends with the zeros that a recording's first mark expects.
pub spec fn Leader.fits(self, marks: Marks) -> Bool {
  splicing.leads(marks.limits, @zeros_before, @cells, marks.lead_in)
}

pub fn Leader.new(marks: Marks, size: LeaderSize) -> Leader {
  claim result.cells.size == size and result.fits(marks)

  sign = marks.sign(idle)
  var signs = List<u8>(), cells = List.filled(size, u8(0))
  while signs.size < size { signs.extend(sign) }
  start = 8 * (signs.size - size) + marks.lead_in
  bits.extract(signs, start, edit cells)

  zeros_before: Run = start - 1 - (bits.previous_one(signs, start) else -1)
  if splicing.follow(marks.limits, zeros_before, cells) != marks.lead_in {
    panic("a leader breaks the limits")
  }

  Leader { zeros_before, cells }
}
