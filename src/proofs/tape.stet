// Facts about tapes.
part of tape

pub proof fn has_cells(tape: Tape, cells: [u8]) {
  require tape.starts_with(cells)
  claim every at in 0..8 * cells.size { bit_at(cells, at) == tape.cell(at) }
}

pub proof fn cell_of_word(tape: Tape, n: Int, at: Int) {
  require 0 <= n, 0 <= at < tape.rate.word_bits
  claim tape.cell(n * tape.rate.word_bits + at) == bit_of(tape.word(n), tape.rate.word_bits, at)
}

// The table has each edge that a sound tape takes.
pub proof fn takes_edge(tape: Tape, n: Int) {
  require tape.is_sound(), n >= 0
  claim 0 <= tape.state(n) < tape.machine.states.size
  claim tape.value(n) < tape.rate.data_words()
  claim tape.word(n) == tape.machine.states[tape.state(n)].words[tape.value(n)]
  claim tape.state(n + 1) == tape.machine.states[tape.state(n)].next[tape.value(n)]
  claim bits.fits(tape.word(n), tape.rate.word_bits)

  if n > 0 { takes_edge(tape, n - 1) }
}

pub proof fn has_word(tape: Tape, cells: [u8], n: Int) {
  spec width = tape.rate.word_bits

  require tape.is_sound(), tape.starts_with(cells), n >= 0, (n + 1) * width <= 8 * cells.size

  claim number_at(cells, n * width, width) == tape.word(n)

  has_cells(tape, cells)

  bits.same_bits_are_equal(number_at(cells, n * width, width), tape.word(n), width)
}

// The edges that it takes from word `first` on.
pub spec fn Tape.path(self, first: Int, length: Int) -> Path {
  Path {
    states: range_list(0, length + 1).map(n => @state(first + n)),
    values: range_list(0, length).map(n => Int(@value(first + n))),
    words: range_list(0, length).map(n => @word(first + n)),
  }
}

pub proof fn has_path(tape: Tape, first: Int, length: Int) {
  require tape.is_sound(), first >= 0, length >= 0
  claim tape.machine.has_path(tape.path(first, length), length)

  spec path = tape.path(first, length)
  prove every n in 0..length + 1 { 0 <= path.states[n] < tape.machine.states.size }
}

// Whether it starts where `tape` is after `skipped` words, and has its next `count` of data.
pub spec fn Tape.continues(self, tape: Tape, skipped: Int, count: Int) -> Bool {
  @machine == tape.machine
    and @rate == tape.rate
    and skipped >= 0
    and count >= 0
    and @start == tape.state(skipped)
    and every at in @first_bit..@first_bit + count * @rate.data_bits {
      bit_at(@data, at)
        == bit_at(tape.data, at - @first_bit + tape.first_bit + skipped * @rate.data_bits)
    }
}

pub proof fn same_cells(later: Tape, tape: Tape, skipped: Int, count: Int) {
  spec rate = tape.rate

  require later.continues(tape, skipped, count)

  claim later.state(count) == tape.state(skipped + count)
  claim every at in 0..count * rate.word_bits {
    later.cell(at) == tape.cell(skipped * rate.word_bits + at)
  }

  if count > 0 {
    spec last = count - 1
    same_cells(later, tape, skipped, last)
    bits.same_number(
      later.data,
      later.first_bit + last * rate.data_bits,
      tape.data,
      tape.first_bit + (skipped + last) * rate.data_bits,
      rate.data_bits,
    )
  }
}

// The same for bytes, after whole eights of words.
pub proof fn same_bytes(later: Tape, tape: Tape, eights: Int, count: Int, cells: [u8]) {
  spec start = eights * tape.rate.word_bits

  require later.continues(tape, 8 * eights, count), 8 * cells.size <= count * tape.rate.word_bits
  require later.starts_with(cells)

  claim every at, byte in cells { tape.has_byte(start + at, byte) } by {
    same_cells(later, tape, 8 * eights, count)
  }
}

// Whether a number is the `width` cells from `first` on.
pub spec fn Tape.has_field(self, first: Int, width: Int, cells: u32) -> Bool {
  opaque
  bits.fits(cells, width) and every at in 0..width { bit_of(cells, width, at) == @cell(first + at) }
}

// The zeros before a cell. Those before the first are the fewest that the first state admits.
spec fn Tape.run(self, at: Int) -> Int {
  claim result >= 0

  if at <= 0 { return @machine.states.get(@start)?.zeros.fewest else 0 }
  if @cell(at - 1) { 0 } else { @run(at - 1) + 1 }
}

spec fn Tape.is_allowed(self, limits: Limits, at: Int) -> Bool {
  if @cell(at) { @run(at) >= limits.shortest } else { @run(at) < limits.longest }
}

// The last `left` cells of word n are allowed, if the check of that word passed.
proof fn rest_of_word_is_allowed(tape: Tape, limits: Limits, n: Int, left: Int, zeros: Zeros) {
  spec end = (n + 1) * tape.rate.word_bits

  require n >= 0, 0 <= left <= tape.rate.word_bits
  require zeros.fewest <= tape.run(end - left) <= zeros.most
  require followed(zeros, limits, tape.word(n), left) is not none
  decreases left

  claim every at in end - left..end { tape.is_allowed(limits, at) }
  claim followed(zeros, limits, tape.word(n), left) is some(after)
    and after.fewest <= tape.run(end) <= after.most

  if left > 0 {
    cell_of_word(tape, n, tape.rate.word_bits - left)
    if zeros.step(limits, tape.cell(end - left)) is some(next) {
      rest_of_word_is_allowed(tape, limits, n, left - 1, next)
    }
  }
}

proof fn words_are_allowed(tape: Tape, limits: Limits, count: Int) {
  require tape.is_sound(), tape.machine.is_safe(limits, tape.rate), count >= 0
  claim every at in 0..count * tape.rate.word_bits { tape.is_allowed(limits, at) }
  claim tape.machine.states.get(tape.state(count)) is some(state)
    and state.zeros.fewest <= tape.run(count * tape.rate.word_bits) <= state.zeros.most

  if count == 0 {} else {
    words_are_allowed(tape, limits, count - 1)
    rest_of_word_is_allowed(
      tape,
      limits,
      count - 1,
      tape.rate.word_bits,
      tape.machine.states[tape.state(count - 1)].zeros,
    )
  }
}

proof fn steps_keep_limits(tape: Tape, limits: Limits, cells: [Bool]) {
  require every at, cell in cells { cell == tape.cell(at) and tape.is_allowed(limits, at) }
  claim limits.allow(cells) and ends_with_run(cells, tape.run(cells.size))

  if cells.size > 0 {
    spec last = cells.size - 1
    steps_keep_limits(tape, limits, cells[..last])
  }
}

// A safe encoder's cells may follow the fewest zeros that its first state admits, or the longest
// run if that's less.
pub proof fn can_be_spliced(tape: Tape, limits: Limits, cells: [u8]) {
  require tape.is_sound(), tape.machine.is_safe(limits, tape.rate), tape.starts_with(cells)

  spec before = min(tape.machine.states[tape.start].zeros.fewest, limits.longest)
  claim splicing.leads(limits, before, cells, run_at(before, cells, 8 * cells.size))

  words_are_allowed(tape, limits, 8 * cells.size)
  prove every at in 0..8 * cells.size { splicing.is_allowed(limits, before, cells, at) } by {
    prove tape.is_allowed(limits, 0)
    same_run(tape, before, cells, at)
  }
}

proof fn same_run(tape: Tape, before: Int, cells: [u8], at: Int) {
  require every cell in 0..at { bit_at(cells, cell) == tape.cell(cell) }
  require before == tape.run(0) or tape.cell(0)
  claim at <= 0 or run_at(before, cells, at) == tape.run(at)

  if at > 0 { same_run(tape, before, cells, at - 1) }
}
