// Stretches of cells can be joined within the limits if each ends with the run of zeros that the
// next one expects.
import ./bits { bit_at }
import ./constraint { Limits, Run, ends_with_run }

// The zeros just before a cell, if `before` of them came before the first.
pub spec fn run_at(before: Int, cells: [u8], at: Int) -> Int {
  if at <= 0 { return before }
  if bit_at(cells, at - 1) { 0 } else { run_at(before, cells, at - 1) + 1 }
}

pub spec fn is_allowed(limits: Limits, before: Int, cells: [u8], at: Int) -> Bool {
  run = run_at(before, cells, at)
  if bit_at(cells, at) { run >= limits.shortest } else { run < limits.longest }
}

// Whether the cells may follow a run of `before` zeros, and leave a run of `after`.
pub spec fn leads(limits: Limits, before: Int, cells: [u8], after: Int) -> Bool {
  opaque
  run_at(before, cells, 8 * cells.size) == after
    and every at in 0..8 * cells.size { is_allowed(limits, before, cells, at) }
}

// The run that the cells leave, or none if they break the limits.
pub fn follow(limits: Limits, before: Run, cells: [u8]) -> Run? {
  claim if result is some(after) { leads(limits, before, cells, after) }

  var run = before
  for at in 0..8 * cells.size { run = try limits.step(run, bits.is_one(cells, at)) }

  run
}

// The same, for cells that are known to keep them.
pub fn final_run(before: Run, cells: [u8]) -> Size {
  claim result == run_at(before, cells, 8 * cells.size)

  end = 8 * cells.size
  for at in reverse 0..end {
    invariant run_at(before, cells, end) == run_at(before, cells, at) + end - at

    if bits.is_one(cells, at) { return end - 1 - at }
  }

  before + end
}

pub proof fn joins(
  limits: Limits,
  before: Int,
  first: [u8],
  between: Int,
  second: [u8],
  after: Int,
) {
  require leads(limits, before, first, between), leads(limits, between, second, after)
  claim leads(limits, before, first + second, after)

  spec both = first + second
  joined_run(before, first, second, 8 * both.size)
  prove every at in 0..8 * both.size { is_allowed(limits, before, both, at) } by {
    joined_bit(first, second, at)
  }
}

proof fn joined_bit(first: [u8], second: [u8], at: Int) {
  claim bit_at(first + second, at)
    == if at < 8 * first.size { bit_at(first, at) } else { bit_at(second, at - 8 * first.size) }
}

proof fn joined_run(before: Int, first: [u8], second: [u8], at: Int) {
  spec seam = 8 * first.size
  claim run_at(before, first + second, at)
    == if at <= seam {
      run_at(before, first, at)
    } else {
      run_at(run_at(before, first, seam), second, at - seam)
    }

  if at > 0 { joined_run(before, first, second, at - 1) }
}

// This gives the limits in the engineer's words.
pub proof fn keeps_limits(limits: Limits, before: Int, cells: [u8], after: Int) {
  require before >= 0, leads(limits, before, cells, after)
  claim limits.allow(bits.unpacked(cells))

  first_cells_keep_limits(limits, before, cells, bits.unpacked(cells))
}

proof fn first_cells_keep_limits(limits: Limits, before: Int, cells: [u8], first: [Bool]) {
  require before >= 0
  require every at, cell in first {
    cell == bit_at(cells, at) and is_allowed(limits, before, cells, at)
  }

  claim limits.allow(first) and ends_with_run(first, run_at(before, cells, first.size))

  if first.size > 0 {
    first_cells_keep_limits(limits, before, cells, first[..first.size - 1])
  }
}
