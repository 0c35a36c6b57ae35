// The random part of the wire. Each reversal that's heard takes one draw, whose `normal32_pair`
// gives its jitter and a change in the wire's speed.
//
// Nearly every reversal is so far from a cell's edge that estimates of those will do, and
// `Estimates` makes them 16 at a time. `Exact` is for the rest.
import random { Rng }
import ./draws { Draws }

// How much of the speed's error is left from one reversal to the next.
pub const persistence = 0.99

// `normal32_pair` never gives more than 5.8, so this is more than the changes can add up to.
const max_drift = 5.81 / (1.0 - persistence)

// How far an estimate can be from the exact number. A normal's is tested for every radius and angle
// to be within half of that. The drift adds up the errors of the changes, and has the other half
// for rounding and for what came before the warm-up.
pub const jitter_error = 3e-5
pub const drift_error = jitter_error / (1.0 - persistence)

// A draw's jitter, and the error in the speed after it.
pub data Errors { jitter: F64 = 0.0, speed: F64 = 0.0 }

pub data Bounds { least: Errors = Errors {}, most: Errors = Errors {} }

pub const batch = 1024
const warm_up = 2 * batch

// `drift` is the speed's error, for changes whose standard deviation is 1.
pub type Estimates {
  pub readonly jitter: [F32; batch] = [0.0; batch],
  pub readonly drift: [F32; batch] = [0.0; batch],
}

// The first batch will start at draw `first`. It starts `numbers`, which the batches come from.
pub fn Estimates.new(rng: Rng, first: Int, edit numbers: Draws) -> Estimates {
  var made = Estimates {}
  if first >= warm_up {
    numbers.start(draws.skip(rng, first - warm_up))
    for _ in 0..warm_up / batch { made.advance(edit numbers) }
  } else {
    numbers.start(draws.skip(rng, first))
    var exact = Exact.new(rng, 1.0)
    made.drift[batch - 1] = F32(exact.at(first - 1, warm_up).least.speed)
  }

  made
}

pub fn Estimates.advance(edit self, edit numbers: Draws) {
  estimate(numbers.next(batch), edit @jitter, edit @drift)
}

// `wander` is the standard deviation of a change in the speed.
pub inline fn Estimates.bounds(self, index: Size, wander: F64) -> Bounds {
  (jitter, drift) = (F64(@jitter[index]), F64(@drift[index]))
  Bounds {
    least: Errors { jitter: jitter - jitter_error, speed: wander * (drift - drift_error) },
    most: Errors { jitter: jitter + jitter_error, speed: wander * (drift + drift_error) },
  }
}

type Row = [F32; 16]

// The powers of the persistence, from the first on.
const fading: Row = list_fading()

fn list_fading() -> Row {
  var powers = [F32(0); 16]
  for k in 0..16 { powers[k] = F32(persistence.powi(k + 1)) }
  powers
}

simd fn estimate(numbers: [u64], edit jitter: [F32; batch], edit drift: [F32; batch]) {
  require numbers.size == batch

  var latest = [drift[batch - 1]; 16]

  // The drift's changes get a loop of their own, so that more rows are under way at once.
  for at in 0..batch / 16 {
    var high = [u32(0); 16], low = [u32(0); 16]
    for k in 0..16 { high[k] = u32(numbers[16 * at + k] >> 32) }
    for k in 0..16 { low[k] = u32.wrap(numbers[16 * at + k]) }
    for k in 0..16 {
      (jitter[16 * at + k], drift[16 * at + k]) = normals(high[k], low[k])
    }
  }

  for at in 0..batch / 16 {
    var changes = [F32(0); 16]
    for k in 0..16 { changes[k] = drift[16 * at + k] }
    sums = carried(carried(carried(carried(changes, 1), 2), 4), 8)
    before = latest[15]
    for k in 0..16 { latest[k] = fading[k].mul_add(before, sums[k]) }
    for k in 0..16 { drift[16 * at + k] = latest[k] }
  }
}

// Adds to each lane what's left of the one that's `distance` before it.
inline fn carried(sums: Row, distance: Int) -> Row {
  var earlier = [F32(0); 16], total = [F32(0); 16]
  for k in 0..16 {
    earlier[k] = if k >= distance { sums[k - distance] } else { 0.0 }
  }

  for k in 0..16 { total[k] = earlier[k].mul_add(fading[distance - 1], sums[k]) }
  total
}

// The Box-Muller transform of a draw's two halves. The polynomials are minimax fits.
inline fn normals(high: u32, low: u32) -> (F32, F32) {
  // The radius is the root of -2 ln(u), where u is 2^exponent * (1 + f), and 1 + f is near 1.
  scaled = F32(i32((1 << 24) - (high >> 8))).bits()
  offset = scaled -% F32(0.70710678 * 16_777_216.0).bits()
  exponent = i32.wrap(offset) >> 23
  f = F32.from_bits((offset & 0x7f_ffff) + F32(0.70710678).bits()) - 1.0
  slope =
    polynomial(f, [-2.00001107, 0.999828092, -0.664965453, 0.507183192, -0.44337459, 0.293247411])
  radius = slope.mul_add(f, F32(exponent) * -1.38629436).sqrt()

  half_turns = F32(i32.wrap(low)) / 2_147_483_648.0
  square = half_turns * half_turns
  cosine = polynomial(square, [
    0.999999225, -4.93474569, 4.05804578, -1.33238204, 0.229665055, -0.020583102,
  ])
  sine = polynomial(square, [
    3.14159141, -5.16767768, 2.54988076, -0.598282063, 0.0804793133, -0.00599183659,
  ])
  (radius * cosine, radius * half_turns * sine)
}

inline fn polynomial(x: F32, terms: [F32; 6]) -> F32 {
  terms[5]
    .mul_add(x, terms[4])
    .mul_add(x, terms[3])
    .mul_add(x, terms[2])
    .mul_add(x, terms[1])
    .mul_add(x, terms[0])
}

// Follows the speed from the worst that it could have been, in each direction. A step keeps two
// speeds in order even as it rounds, so the true one stays between them as they close in.
pub type Exact {
  origin: Rng,
  wander: F64,
  rng: Rng,
  // The bounds come from the draws from `start` up to `next`.
  start: Int = 0,
  next: Int = 0,
  bounds: Bounds = Bounds {},
}

pub fn Exact.new(rng: Rng, wander: F64) -> Exact { Exact { origin: rng, wander, rng } }

// Follows at least `lead` draws before this one, which mustn't be before the last call's. If there
// aren't that many, the bounds are equal.
pub fn Exact.at(edit self, draw: Int, lead: Int) -> Bounds {
  start = max(draw - lead, 0)
  if not (@start <= start <= @next) {
    worst = if start == 0 { 0.0 } else { max_drift * @wander }
    (@rng, @start, @next) = (draws.skip(@origin, start), start, start)
    (@bounds.least.speed, @bounds.most.speed) = (-worst, worst)
  }

  if draw >= @next {
    @bounds = follow(edit @rng, draw + 1 - @next, @wander, @bounds)
  }

  @next = draw + 1
  @bounds
}

simd fn follow(edit rng: Rng, count: Int, wander: F64, start: Bounds) -> Bounds {
  var least = start.least.speed, most = start.most.speed, jitter = 0.0
  for done in 0..count by 16 {
    // A draw needs only the state's second word, so 16 can be turned into normals at once.
    size = min(count - done, 16)
    var words = [u64(0); 16], jitters = [F32(0); 16], changes = [F32(0); 16]
    for k in 0..size {
      words[k] = rng.stand_in().1
      _ = rng.next()
    }

    for k in 0..16 {
      var single = Rng.from_stand_in((1, words[k], 0, 0)) else panic("it isn't all zeros")
      (jitters[k], changes[k]) = single.normal32_pair()
    }

    for change in changes[..size] {
      (least, most) =
        (persistence * least + wander * F64(change), persistence * most + wander * F64(change))
    }

    jitter = F64(jitters[size - 1])
  }

  Bounds { least: Errors { jitter, speed: least }, most: Errors { jitter, speed: most } }
}
