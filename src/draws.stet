// The numbers that `Rng.next` gives, from any point on and thousands at a time.
//
// The generator is xoshiro256**, whose step is linear in the bits of its state. So n steps are the
// same as the polynomial x^n in one step, and that can be reduced to 256 terms.
import random { Rng }

// Bit i is the coefficient of x^i.
pub type Leap { terms: [u64; 4] }

// x^256, reduced by the step's characteristic polynomial.
const overflow: [u64; 4] = [
  0x9d11_6f2b_b0f0_f001, 0x0280_002b_cefd_1a5e, 0x04b4_edcf_2625_9f85, 0x0003_c03c_3f3e_cb19,
]

const standstill = Leap { terms: [1, 0, 0, 0] }

// The leaps of 1, 2, 4 and so on.
const doublings: List<Leap> = series(standstill.one_more(), 63, leap => leap.then(leap))

// The leaps of 0 to `count - 1` steps.
pub fn short_leaps(count: Size) -> List<Leap> { series(standstill, count, leap => leap.one_more()) }

fn series(first: Leap, count: Size, next: fn(Leap) -> Leap) -> List<Leap> {
  var leap = first
  List.filled_by(count, _ => replace(edit leap, next(leap)))
}

fn Leap.one_more(self) -> Leap {
  var terms = [u64(0); 4]
  for k in 0..4 {
    terms[k] = (@terms[k] <<% 1) | (if k > 0 { @terms[k - 1] >> 63 } else { 0 })
    if @terms[3] >> 63 == 1 { terms[k] ^= overflow[k] }
  }

  Leap { terms }
}

fn Leap.then(self, other: Leap) -> Leap {
  var terms = [u64(0); 4], shifted = self
  for power in 0..256 {
    if (other.terms[power / 64] >> (power % 64)) & 1 == 1 {
      for k in 0..4 { terms[k] ^= shifted.terms[k] }
    }

    shifted = shifted.one_more()
  }

  Leap { terms }
}

pub fn Leap.apply(self, rng: Rng) -> Rng {
  var moving = rng, a: u64 = 0, b: u64 = 0, c: u64 = 0, d: u64 = 0
  for word in @terms {
    for bit in 0..64 {
      mask = 0 -% ((word >> bit) & 1)
      state = moving.stand_in()
      (a, b) = (a ^ (state.0 & mask), b ^ (state.1 & mask))
      (c, d) = (c ^ (state.2 & mask), d ^ (state.3 & mask))
      _ = moving.next()
    }
  }

  Rng.from_stand_in((a, b, c, d)) else panic("no step leads to a state of zeros")
}

// Returns the generator as it would be after `count` draws.
pub fn skip(rng: Rng, count: Int) -> Rng {
  require count >= 0

  var moved = rng
  for power, leap in doublings {
    if (count >> power) & 1 == 1 { moved = leap.apply(moved) }
  }

  moved
}

// Eight generators run side by side, and each makes an eighth of a block.
const lanes = 8
const lane_power = 11
const lane_size = 1 << lane_power
pub const block_size = lanes * lane_size

const lane_leap = doublings[lane_power]

const leap_over_other_lanes =
  lane_leap.then(doublings[lane_power + 1]).then(doublings[lane_power + 2])

type Row = [u64; lanes]
data States { a: Row, b: Row, c: Row, d: Row }
const zeros = States { a: [0; lanes], b: [0; lanes], c: [0; lanes], d: [0; lanes] }

// `used` of the draws in `block` have been handed out.
pub type Draws { states: States, block: List<u64>, used: Size }

pub fn Draws.new(rng: Rng) -> Draws {
  var states = zeros, moved = rng
  for k in 0..lanes {
    (states.a[k], states.b[k], states.c[k], states.d[k]) = moved.stand_in()
    moved = lane_leap.apply(moved)
  }

  Draws { states, block: List.filled(block_size, u64(0)), used: block_size }
}

// Returns the next `wanted` draws, or as many of them as are left in this block.
pub fn Draws.next(edit self, wanted: Size) -> edit [u64] {
  if @used == block_size {
    fill(edit @states, edit @block)
    @used = 0
  }

  first = @used
  @used = min(first + wanted, block_size)
  @block[first..@used]
}

pub fn Draws.skip(edit self, count: Size) {
  var left = count
  while left > 0 { left -= @next(left).size }
}

// Leaves each lane at the start of its part of the next block.
simd fn fill(edit saved: States, edit block: [u64]) {
  require block.size == block_size

  var states = copy saved
  for at in 0..lane_size / lanes {
    var rows = [[u64(0); lanes]; lanes]
    for step in 0..lanes {
      for k in 0..lanes { rows[step][k] = (states.b[k] *% 5).rotate_left(7) *% 9 }
      states.step()
    }

    // Three perfect shuffles transpose the square.
    columns = shuffled(shuffled(shuffled(rows)))
    for lane in 0..lanes {
      for k in 0..lanes { block[lane * lane_size + lanes * at + k] = columns[lane][k] }
    }
  }

  var sum = zeros
  for word in leap_over_other_lanes.terms {
    for bit in 0..64 {
      mask = 0 -% ((word >> bit) & 1)
      for k in 0..lanes {
        (sum.a[k], sum.b[k]) = (sum.a[k] ^ (states.a[k] & mask), sum.b[k] ^ (states.b[k] & mask))
        (sum.c[k], sum.d[k]) = (sum.c[k] ^ (states.c[k] & mask), sum.d[k] ^ (states.d[k] & mask))
      }

      states.step()
    }
  }

  saved = sum
}

inline fn States.step(edit self) {
  for k in 0..lanes {
    (a, b, c, d) = (@a[k], @b[k], @c[k], @d[k])
    (@a[k], @b[k]) = (a ^ d ^ b, b ^ c ^ a)
    (@c[k], @d[k]) = (c ^ a ^ (b <<% 17), (d ^ b).rotate_left(45))
  }
}

inline fn shuffled(rows: [Row; lanes]) -> [Row; lanes] {
  var mixed = [[u64(0); lanes]; lanes]
  for at in 0..lanes / 2 {
    mixed[2 * at] = interleaved(rows[at], rows[at + lanes / 2], 0)
    mixed[2 * at + 1] = interleaved(rows[at], rows[at + lanes / 2], lanes / 2)
  }

  mixed
}

inline fn interleaved(even: Row, odd: Row, first: Int) -> Row {
  var row = [u64(0); lanes]
  for k in 0..lanes {
    row[k] = if k % 2 == 0 { even[first + k / 2] } else { odd[first + k / 2] }
  }

  row
}
