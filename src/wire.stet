// The steel wire, and the machine that plays it back. Each reversal is heard a little out of place,
// and is taken for the nearest cell:
// - Blur. Neighboring reversals push each other apart, and two that are closer than the blur
//   cancel.
// - Drift. The wire's speed wanders. The clock is set right by each reversal, so its error grows
//   with the distance from the last one.
// - Noise moves each reversal at random.
//
// The machine never loses count of the cells, so it hears as many as were recorded.
import random { Rng }
import ./bits

pub type Amount = F64 where 0.0 <= it <= F64.max_value(), "can't be negative or infinite"

// `blur` and `noise` are in micrometers, and `drift` is a percentage of the speed. The last two are
// standard deviations.
pub data Wire { blur: Amount, noise: Amount, drift: Amount }

// How much of the speed's error is left from one reversal to the next.
const persistence = 0.99

// Returns the cells as they're heard. `cell_length` is in micrometers.
pub fn Wire.play(self, cells: [u8], cell_length: F64, edit rng: Rng) -> List<u8> {
  // From here on, lengths are in cells.
  blur = @blur / cell_length
  noise = @noise / cell_length
  wander = @drift / 100.0 * (1.0 - persistence * persistence).sqrt()
  pushes = List.filled_by(256, gap => push(gap, blur))

  var heard = List.filled(cells.size, u8(0)), reversals = bits.ones(cells)
  var upcoming = reversals.next(), last = -1, pushed_on = 0.0, speed_error = 0.0
  while upcoming is some(at) {
    upcoming = reversals.next()
    var pushed_back = 0.0
    if upcoming is some(next) {
      if F64(next - at) < blur {
        upcoming = reversals.next()
        pushed_on = 0.0
        continue
      }

      pushed_back = pushes.get(next - at) else push(next - at, blur)
    }

    (jitter, change) = rng.normal32_pair()
    speed_error = persistence * speed_error + wander * F64(change)
    shift = pushed_on - pushed_back + noise * F64(jitter) + speed_error * F64(at - last)

    // A reversal that's moved off the end of the wire is lost.
    if (F64(at) + shift + 0.5).floor().to_int(0, 8 * cells.size - 1) is some(cell) {
      bits.set(edit heard, cell)
    }

    (last, pushed_on) = (at, pushed_back)
  }

  heard
}

// How far a reversal moves a neighbor that's `gap` cells away.
fn push(gap: Int, blur: F64) -> F64 {
  if blur == 0.0 { 0.0 } else { blur / 2.0 * (-(F64(gap) / blur).powi(2)).exp() }
}
