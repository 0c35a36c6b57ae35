// The steel wire, and the machine that plays it back. Each reversal is heard a little out of place,
// and is taken for the nearest cell:
// - Blur. Neighboring reversals push each other apart, and two that are closer than the blur
//   cancel.
// - Drift. The wire's speed wanders. The clock is set right by each reversal, so its error grows
//   with the distance from the last one.
// - Noise moves each reversal at random.
//
// The machine never loses count of the cells, so it hears as many as were recorded.
//
// A recording is played in stretches, which can be surveyed in any order, are then joined in their
// own, and can then be played in any order. plain.tests has the model as one simple loop.
import masks
import random { Rng }
import ./bits
import ./draws { Draws }
import ./noise { Bounds, Errors, Estimates, Exact, batch, persistence }
import ./reversals { Runs }

pub type Amount = F64 where 0.0 <= it <= F64.max_value(), "can't be negative or infinite"

// `blur` and `noise` are in micrometers, and `drift` is a percentage of the speed. The last two are
// standard deviations.
pub data Wire { blur: Amount, noise: Amount, drift: Amount }

// The machine, as it's set up for one recording. Its lengths are in cells.
pub type Machine {
  cell_count: Size,
  rng: Rng,
  blur: F64,
  noise: F64,
  wander: F64,
  close: Size,         // the widest gap across which two reversals cancel
  shortest_run: Size,  // the fewest zeros that the recording has between reversals, if that's known
  pushes: List<F64>,
}

// `cell_length` is in micrometers.
pub fn Machine.new(
  steel: Wire,
  cell_length: F64,
  cell_count: Size,
  rng: Rng,
  shortest_run: Size = 0,
) -> Machine {
  blur = steel.blur / cell_length
  Machine {
    cell_count,
    rng,
    blur,
    noise: steel.noise / cell_length,
    wander: steel.drift / 100.0 * (1.0 - persistence * persistence).sqrt(),
    close: (blur.ceil() - 1.0).to_int_clamped(0, cell_count),
    shortest_run,
    pushes: List.filled_by(256, gap => push(gap, blur)),
  }
}

inline fn Machine.push(self, gap: Int) -> F64 { @pushes.get(gap) else push(gap, @blur) }

// What a stretch needs to know about all that came before it.
pub data History {
  draws: Int = 0,
  is_pending: Bool = false,  // whether a reversal is waiting to cancel with the next
  last_kept: Int = -1,
  runs: Runs? = none,
}

// Its cells begin at `start`. The first `own_size` bytes of them are its own, and the rest are the
// next stretch's too. It can be used again.
pub type Stretch {
  pub readonly start: Size = 0,
  pub readonly own_size: Size = 0,
  following: Int? = none,
  first_end: Int? = none,
  // The reversals in its own cells, and those of them that don't cancel.
  recorded: Int = 0,
  kept: Int = 0,
  runs: Runs? = none,
  pub readonly history: History = History {},
  // Until it's played, this has the reversals that are kept, in their own places.
  pub heard: List<u8> = [],
}

pub fn Stretch.new() -> Stretch { Stretch {} }

// `following` is the first reversal after the cells, counting from their start.
pub fn Machine.survey(
  self,
  cells: [u8],
  start: Size,
  own_size: Size,
  following: Int?,
  edit stretch: Stretch,
) {
  require own_size <= cells.size

  (stretch.start, stretch.own_size, stretch.following) = (start, own_size, following)
  stretch.first_end = reversals.cancel(cells, following, @close, edit stretch.heard)
  stretch.recorded = bits.count_ones(cells[..own_size])
  stretch.kept = bits.count_ones(stretch.heard[..own_size])
  stretch.runs = Runs.of(cells[..own_size], start)
}

// Tells a stretch that has been surveyed what came before it, and adds it to that.
pub fn Stretch.join(edit self, edit history: History) {
  @history = history
  if history.is_pending and @first_end is some(end) {
    bits.flip(edit @heard, end)
    if end < 8 * @own_size { @kept += 2 * Int(bits.field(@heard, end, 1)) - 1 }
  }

  history.draws += @kept
  history.is_pending = (Int(history.is_pending) + @recorded - @kept) % 2 == 1
  if bits.previous_one(@heard, 8 * @own_size) is some(last) { history.last_kept = @start + last }
  if @runs is some(runs) {
    history.runs = history.runs.map(earlier => earlier.then(runs)) else runs
  }
}

// How many bytes of cells are listed at a time.
const gulp = 128

// The cells of a batch of reversals, after that of the one before them. At least one more follows.
type Places = [u32; batch + 8 * gulp + 16]

// Takes the reversals that are misplaced out of `heard`, and returns the cells where they're heard
// instead. Those can be anywhere in the recording. `cells` are those that were surveyed, and
// `numbers` is scratch space.
pub fn Machine.play(self, cells: [u8], edit stretch: Stretch, edit numbers: Draws) -> List<Int> {
  require cells.size == stretch.heard.size

  own = stretch.own_size
  screen = Screen.new(
    self,
    has_cancels: stretch.kept < stretch.recorded or stretch.heard[own..] != cells[own..],
  )
  is_sparse = @close > 0 or @shortest_run > 0
  var estimates = Estimates.new(@rng, stretch.history.draws, edit numbers)
  var exact = Exact.new(@rng, @wander)
  var places: Places = [0; batch + 8 * gulp + 16], listed = 1, read_size = 0, done = 0
  var landings = List<Int>(), doubtful = [u64(0); batch / 64]
  loop {
    while listed < batch + 2 and read_size < cells.size {
      part = stretch.heard[read_size..].first_items(gulp)
      listed += reversals.list(part, u32(8 * read_size), is_sparse, edit places[listed..])
      read_size += part.size
    }

    count = min(listed - 1, batch)
    if count == 0 { return landings }

    // The first and the last have a neighbor in another stretch. A gap of 0 marks them as doubtful.
    if done == 0 { places[0] = places[1] }
    places[listed] = places[listed - 1]
    estimates.advance(edit numbers)
    screen.run(places, estimates, edit doubtful)
    for word, flags in doubtful {
      var left = flags
      while left != 0 {
        index = 64 * word + masks.first_set_bit(left)
        if index >= count { break }
        left = masks.clear_first_set_bit(left)

        place = Int(places[index + 1])
        last = if done + index == 0 {
          stretch.history.last_kept
        } else {
          stretch.start + places[index]
        }

        reversal = @reversal(cells, stretch, place, last)
        landing = @land(reversal, estimates.bounds(index, @wander))
          else @land_exactly(reversal, stretch.history.draws + done + index, edit exact)
        if landing == :on(reversal.at) { continue }
        bits.clear(edit stretch.heard, place)
        if landing is :on(cell) { landings.push(cell) }
      }
    }

    places.copy_items(count, 0, listed - count)
    (listed, done) = (listed - count, done + count)
  }
}

// `gap` is from the last reversal that was kept, and `pushed` is what its neighbors do to it.
data Reversal { at: Int, gap: Int, pushed: F64 }

inline fn Machine.reversal(
  self,
  cells: [u8],
  stretch: Stretch,
  place: Size,
  last: Int,
) -> Reversal {
  at = stretch.start + place
  next = bits.next_one(cells, place + 1) else stretch.following
  previous = bits.previous_one(cells, place).map(cell => stretch.start + cell)
    else stretch.history.runs?.last

  // A reversal that's canceled pushes only the one before it.
  pushed_on = if previous == last { @push(at - last) } else { 0.0 }
  pushed_back = if next is some(cell) { @push(cell - place) } else { 0.0 }
  Reversal { at, gap: at - last, pushed: pushed_on - pushed_back }
}

// A reversal that's moved off the end of the wire is lost.
type Landing = on(Int) | lost

// Returns none if the bounds don't settle it.
inline fn Machine.land(self, reversal: Reversal, bounds: Bounds) -> Landing? {
  earliest = @nearest_cell(reversal, bounds.least)
  latest = @nearest_cell(reversal, bounds.most)
  if not (earliest < F64(@cell_count) and latest >= 0.0) { return :lost }
  if earliest != latest { return none }
  :on(earliest.to_int() else panic("it's on the wire"))
}

// More jitter or more speed never gives an earlier cell, however this rounds.
inline fn Machine.nearest_cell(self, reversal: Reversal, errors: Errors) -> F64 {
  shift = reversal.pushed + @noise * errors.jitter + errors.speed * F64(reversal.gap)
  (F64(reversal.at) + shift + 0.5).floor()
}

fn Machine.land_exactly(self, reversal: Reversal, draw: Int, edit exact: Exact) -> Landing {
  // Bounds that are followed for this long are far closer than an estimate's.
  var lead = 1600
  loop {
    if @land(reversal, exact.at(draw, lead)) is some(landing) { return landing }
    lead *= 4
  }
}

// A quick test that clears the reversals which are sure to be heard in their own cells. It knows
// the pushes of the shortest gaps, and `room` is how far a reversal may move, less any others.
type Screen { pushes: [F32; 16], noise: F32, wander: F32, room: F32 }

// Neighbors that are canceled aren't listed, so if there are any, no push is known.
fn Screen.new(machine: Machine, has_cancels: Bool) -> Screen {
  known = if has_cancels { 0 } else { 15 }
  unknown_push = machine.push(max(known, machine.close + 1))
  var pushes = [F32(0); 16]
  pushes[0] = F32.nan()
  for gap in 1..known {
    if machine.push(gap) > 1e-6 { pushes[gap] = F32(machine.push(gap)) }
  }

  // This is for pushes that are too small to keep, for the screen's rounding, and for the model's.
  rounding = 1e-3 + F64(machine.cell_count) * F64.epsilon() * 2.0
  Screen {
    pushes,
    noise: F32(machine.noise),
    wander: F32(machine.wander),
    room: F32(0.5 - unknown_push - machine.noise * noise.jitter_error - rounding),
  }
}

// Sets a bit for each reversal that it can't clear.
simd fn Screen.run(self, places: Places, estimates: Estimates, edit doubtful: [u64; batch / 64]) {
  var pushes = [F32(0); 16]
  for k in 0..16 { pushes[k] = @pushes[k] }
  speed_error = @wander * F32(noise.drift_error)
  for word in 0..batch / 64 {
    var flags: u64 = 0
    for quarter in 0..4 {
      at = 64 * word + 16 * quarter
      var gaps = [u32(0); 16]
      var next_gaps = [u32(0); 16]
      var on = [F32(0); 16]
      var back = [F32(0); 16]
      var reach = [F32(0); 16]
      for k in 0..16 { gaps[k] = places[at + k + 1] -% places[at + k] }
      for k in 0..16 { next_gaps[k] = places[at + k + 2] -% places[at + k + 1] }
      for k in 0..16 { on[k] = pushes[min(gaps[k], 15) & 15] }
      for k in 0..16 { back[k] = pushes[min(next_gaps[k], 15) & 15] }
      for k in 0..16 {
        gap = F32(i32.wrap(gaps[k]))
        jittered = estimates.jitter[at + k].mul_add(@noise, on[k] - back[k])
        shift = (estimates.drift[at + k] * @wander).mul_add(gap, jittered)
        reach[k] = gap.mul_add(speed_error, shift.abs())
      }

      flags |= u64(masks.bitmask_x16(k => not (reach[k] < @room))) << (16 * quarter)
    }

    doubtful[word] = flags
  }
}

// How far a reversal moves a neighbor that's `gap` cells away.
fn push(gap: Int, blur: F64) -> F64 {
  if blur == 0.0 { 0.0 } else { blur / 2.0 * (-(F64(gap) / blur).powi(2)).exp() }
}
