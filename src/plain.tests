// The plain versions of the dictation, the wire and the simulation, which do everything in order
// and in memory. The fast ones have to give exactly what these do.
import math { tau }
import random { Rng }
import sim
import ./bits
import ./code { Code }
import ./deframing { Deframer }
import ./dictation { bytes_per_second }
import ./frames { FrameSize }
import ./playback
import ./recording
import ./samples
import ./simulation { Outcome, Setup }
import ./tally { Tally }
import ./wire { Wire }

pub fn make_up(size: Size, edit rng: Rng) -> List<u8> {
  var samples = List<u8>()
  while samples.size < size {
    for _ in 0..rng.between(1, 8) { add_syllable(edit samples, edit rng) }
    samples.grow_by(rng.between(bytes_per_second / 20, bytes_per_second / 2), 0)
  }

  samples.truncate(size)
  samples
}

// A buzz at the speaker's pitch that rings at one vowel's frequency, and swells and fades.
fn add_syllable(edit samples: List<u8>, edit rng: Rng) {
  period = rng.between(36, 90)
  vowel = F64(rng.between(300, 1100)) * tau / F64(bytes_per_second)
  pulse = List.filled_by(period, at => (vowel * F64(at)).sin() * (-F64(at) / 25.0).exp())
  loudness = F64(rng.between(30, 120))
  pulses = rng.between(12, 30)
  for at in 0..pulses {
    progress = (F64(at) + 0.5) / F64(pulses)
    level = 4.0 * progress * (1.0 - progress) * loudness
    for height in pulse {
      breath = 6.0 * rng.float() - 3.0
      samples.push(
        u8.wrap((level * height + breath).to_int(-128, 127) else panic("it's no louder than 123"))
      )
    }
  }
}

// How much of the speed's error is left from one reversal to the next.
const persistence = 0.99

// Returns the cells as they're heard. `cell_length` is in micrometers.
pub fn play(steel: Wire, cells: [u8], cell_length: F64, edit rng: Rng) -> List<u8> {
  // From here on, lengths are in cells.
  blur = steel.blur / cell_length
  noise = steel.noise / cell_length
  wander = steel.drift / 100.0 * (1.0 - persistence * persistence).sqrt()
  pushes = List.filled_by(256, gap => push(gap, blur))

  var heard = List.filled(cells.size, u8(0)), reversals = bits.ones(cells)
  var upcoming = reversals.next(), last = -1, pushed_on = 0.0, speed_error = 0.0
  while upcoming is some(at) {
    upcoming = reversals.next()
    var pushed_back = 0.0
    if upcoming is some(next) {
      if F64(next - at) < blur {
        upcoming = reversals.next()
        pushed_on = 0.0
        continue
      }

      pushed_back = pushes.get(next - at) else push(next - at, blur)
    }

    (jitter, change) = rng.normal32_pair()
    speed_error = persistence * speed_error + wander * F64(change)
    shift = pushed_on - pushed_back + noise * F64(jitter) + speed_error * F64(at - last)

    // A reversal that's moved off the end of the wire is lost.
    if (F64(at) + shift + 0.5).floor().to_int(0, 8 * cells.size - 1) is some(cell) {
      bits.set(edit heard, cell)
    }

    (last, pushed_on) = (at, pushed_back)
  }

  heard
}

// How far a reversal moves a neighbor that's `gap` cells away.
fn push(gap: Int, blur: F64) -> F64 {
  if blur == 0.0 { 0.0 } else { blur / 2.0 * (-(F64(gap) / blur).powi(2)).exp() }
}

pub fn coded(line_code: Code, data: [u8], setup: Setup, edit rng: Rng) -> Outcome {
  rate = line_code.tables.rate
  cells = recording.encode(line_code, data)
  cell_length = 1000.0 * rate.fraction() / setup.density
  heard = carry(setup, cells, cell_length, edit rng)
  decoded = playback.decode(line_code, heard) catch _ { panic("the wire keeps a recording's size") }
  window = line_code.tables.decoder.window().words() * rate.word_bits
  compare(cells, heard, data, decoded, cell_length, bit => {
    first = bit / rate.data_bits * rate.word_bits
    (first, first + window)
  })
}

// Records each data bit as one cell.
pub fn uncoded(data: [u8], setup: Setup, edit rng: Rng, slips: Size = 0) -> Outcome {
  cell_length = 1000.0 / setup.density
  heard = carry(setup, data, cell_length, edit rng)
  decoded = if slips == 0 { copy heard } else { fitted(slip(heard, slips, rng), data) }
  compare(data, heard, data, decoded, cell_length, bit => (bit, bit + 1))
}

pub fn framed(
  line_code: Code,
  size: FrameSize,
  data: [u8],
  setup: Setup,
  edit rng: Rng,
  slips: Size,
) -> Outcome {
  rate = line_code.tables.rate
  cells = samples.framed(line_code, size, data)
  cell_length = 1000.0 * rate.fraction() / setup.density
  heard = carry(setup, cells, cell_length, edit rng)
  var deframer = Deframer.new(line_code, size, cells.size)
  var decoded = deframer.add(slip(heard, slips, rng), true)
  if not deframer.tracker.has_found_mark() { decoded.clear() }

  (framing, count) = (deframer.tracker.framing, data.size.ceil_div(size))
  outcome = compare(cells, heard, data, fitted(decoded, data), cell_length, bit => {
    number = bit / (8 * size)
    mark = framing.marks.length(if number == count - 1 { :last } else { :full })
    first = number * framing.period() + mark + bit % (8 * size) / rate.data_bits * rate.word_bits
    (first, first + line_code.window_cells())
  })

  damaged_frames = List.filled_by(count, number => number * size).count(first => {
    first >= decoded.size or deframer.damage.any(stretch => stretch.first <= first <= stretch.last)
  })

  Outcome { ..outcome, damaged_frames }
}

// Leaves out extra bytes, and makes missing ones wholly wrong.
fn fitted(decoded: [u8], data: [u8]) -> List<u8> {
  List.filled_by(data.size, at => decoded.get(at) else ~data[at])
}

fn carry(setup: Setup, cells: [u8], cell_length: F64, edit rng: Rng) -> List<u8> {
  var heard = play(setup.steel, cells, cell_length, edit rng)
  if heard.size > 0 {
    for _ in 0..setup.flips { bits.flip(edit heard, rng.below(8 * heard.size)) }
  }

  heard
}

// Loses a cell, or gains a zero before it, at each of `count` places.
pub fn slip(cells: [u8], count: Size, rng: Rng) -> List<u8> {
  if cells.is_empty() { return [] }

  var seeds = copy rng
  var own = random.new(seeds.next()), gained = Map<Int, Int>(), lost = Set<Int>(), heard = ""
  for _ in 0..count {
    at = own.below(8 * cells.size)
    if own.chance(0.5) { gained.increment(at) } else { _ = lost.add(at) }
  }

  for at, digit in samples.bit_text(cells).chars.list() {
    for _ in 0..(gained.get(at) else 0) { heard.push('0') }
    if not lost.has(at) { heard.push_char(digit) }
  }

  samples.packed(heard)
}

// `window_of` gives the range of cells that a data bit is decoded from.
pub fn compare(
  cells: [u8],
  heard: [u8],
  data: [u8],
  decoded: [u8],
  cell_length: F64,
  window_of: fn(Int) -> (Int, Int),
) -> Outcome {
  misread = difference(cells, heard)
  wrong = difference(data, decoded)
  var causes = bits.ones(misread), unexplained_bits = 0
  var cause = causes.next()
  for bit in bits.ones(wrong) {
    (first, end) = window_of(bit)
    while cause is some(cell) and cell < first { cause = causes.next() }
    if not (cause is some(cell) and cell < end) { unexplained_bits += 1 }
  }

  Outcome {
    cells: 8 * cells.size,
    cell_length,
    runs: run_range(cells),
    tally: Tally {
      misread_cells: misread.sum(byte => byte.count_ones()),
      wrong_bits: wrong.sum(byte => byte.count_ones()),
      wrong_bytes: wrong.count(byte => byte != 0),
      unexplained_bits,
    },
  }
}

fn difference(first: [u8], second: [u8]) -> List<u8> {
  require first.size == second.size

  List.filled_by(first.size, at => first[at] ^ second[at])
}

fn run_range(cells: [u8]) -> (Int, Int)? {
  var reversals = bits.ones(cells), shortest = Int.max_value(), longest = -1
  var last = try reversals.next()
  while reversals.next() is some(at) {
    shortest = min(shortest, at - last - 1)
    longest = max(longest, at - last - 1)
    last = at
  }

  if longest >= 0 { (shortest, longest) } else { none }
}

// Has speech, and stretches of one byte that are longer than a small piece.
pub fn any_data(edit rng: Rng) -> List<u8> {
  var data = List<u8>()
  for _ in 0..Sim.below(5) {
    size = rng.below(sim.one_of([3, 200, 1500]))
    data.append(match Sim.below(3) {
      0 => make_up(size, edit rng)
      1 => rng.bytes(size)
      else => List.filled(size, sim.one_of([u8(0), 0, 0xff, 0x55]))
    })
  }

  data
}

pub fn any_setup() -> Setup {
  Setup {
    steel: Wire {
      blur: sim.one_of([0.0, 60.0, 60.0, 200.0, 5000.0, 1e308]),
      noise: sim.one_of([0.0, 1.5, 1.5, 9.0, 90_000.0, 1e308]),
      drift: sim.one_of([0.0, 0.5, 0.5, 20.0, 1e-320, 1e308]),
    },
    density: sim.one_of([22.0, 22.0, 22.0, 10.0, 31.0, 1e-320, 1e308]),
    flips: sim.one_of([0, 0, 3, 400]),
  }
}
