// A clock that loses or gains a cell now and then.
import random { Rng }
import ./bits

// A gained cell comes before cell `at`, and has no reversal.
data Slip { at: Size, is_gain: Bool }

// Slips a recording as its cells arrive. The next slip is the last of `slips`.
pub type Slipper {
  slips: List<Slip>,
  received: Size = 0,
  // Between calls, these are the cells that don't yet fill a byte.
  cells: List<u8> = [],
  length: Size = 0,
}

// It leaves `rng` alone, so that a seed gives the same other errors with any number of slips.
pub fn Slipper.new(count: Size, cell_count: Size, rng: Rng) -> Slipper {
  if cell_count == 0 { return Slipper { slips: [] } }

  var seeds = copy rng
  var own = random.new(seeds.next())
  var slips =
    List.filled_by(count, _ => Slip { at: own.below(cell_count), is_gain: own.chance(0.5) })
  slips.sort_by_int(slip => -slip.at)
  Slipper { slips }
}

// Returns the next bytes as they're heard. The final one is filled with zeros.
pub fn Slipper.add(edit self, more: [u8], is_final: Bool) -> List<u8> {
  var done = 0
  while @slips.last() is some(slip) and slip.at < @received + 8 * more.size {
    at = slip.at - @received
    if at > done { @keep(more, done, at) }
    if slip.is_gain { @keep([0], 0, 1) }
    done = max(done, at + Int(not slip.is_gain))
    _ = @slips.pop()
  }

  @keep(more, done, 8 * more.size)
  @received += 8 * more.size
  rest = @cells.split_off(if is_final { @cells.size } else { @length / 8 })
  @length %= 8
  replace(edit @cells, rest)
}

fn Slipper.keep(edit self, source: [u8], start: Size, end: Size) {
  var at = start
  while at < end {
    if @length % 8 == 0 and end - at >= 8 {
      size = (end - at) / 8
      @cells.grow_by(size, 0)
      bits.extract(source, at, edit @cells[@length / 8..])
      (at, @length) = (at + 8 * size, @length + 8 * size)
    } else {
      if @length % 8 == 0 { @cells.push(0) }
      if bits.field(source, at, 1) == 1 { bits.set(edit @cells, @length) }
      (at, @length) = (at + 1, @length + 1)
    }
  }
}
