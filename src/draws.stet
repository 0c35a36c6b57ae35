// The numbers that `Rng.next` gives, from any point on and thousands at a time.
//
// The generator is xoshiro256**, whose step is linear in the bits of its state. So n steps are the
// same as the polynomial x^n in one step, and that can be reduced to 256 terms.
import masks
import random { Rng }

// Bit i is the coefficient of x^i.
type Leap { terms: [u64; 4] }

// x^256, reduced by the step's characteristic polynomial.
const overflow: [u64; 4] = [
  0x9d11_6f2b_b0f0_f001, 0x0280_002b_cefd_1a5e, 0x04b4_edcf_2625_9f85, 0x0003_c03c_3f3e_cb19,
]

const standstill = Leap { terms: [1, 0, 0, 0] }

// The leaps of 1, 2, 4 and so on.
const doublings: List<Leap> = double(standstill.one_more())

fn double(first: Leap) -> List<Leap> {
  var leap = copy first
  List.filled_by(63, _ => replace(edit leap, leap.then(leap)))
}

fn Leap.one_more(self) -> Leap {
  var terms = [u64(0); 4]
  for k in 0..4 {
    terms[k] = (@terms[k] <<% 1) | (if k > 0 { @terms[k - 1] >> 63 } else { 0 })
    if @terms[3] >> 63 == 1 { terms[k] ^= overflow[k] }
  }

  Leap { terms }
}

fn Leap.then(self, other: Leap) -> Leap {
  var terms = [u64(0); 4], shifted = self
  for power in 0..256 {
    if (other.terms[power / 64] >> (power % 64)) & 1 == 1 {
      for k in 0..4 { terms[k] ^= shifted.terms[k] }
    }

    shifted = shifted.one_more()
  }

  Leap { terms }
}

fn Leap.apply(self, rng: Rng) -> Rng {
  var moving = rng, a: u64 = 0, b: u64 = 0, c: u64 = 0, d: u64 = 0
  for word in @terms {
    for bit in 0..64 {
      mask = 0 -% ((word >> bit) & 1)
      state = moving.stand_in()
      (a, b) = (a ^ (state.0 & mask), b ^ (state.1 & mask))
      (c, d) = (c ^ (state.2 & mask), d ^ (state.3 & mask))
      _ = moving.next()
    }
  }

  from_words([a, b, c, d])
}

fn words_of(rng: Rng) -> [u64; 4] {
  (a, b, c, d) = rng.stand_in()
  [a, b, c, d]
}

fn from_words(words: [u64; 4]) -> Rng {
  Rng.from_stand_in((words[0], words[1], words[2], words[3]))
    else panic("no step leads to a state of zeros")
}

// A leap as a table, which is far quicker. For each four bits of a state, and each value of them,
// it has where those bits alone lead.
type Hop { parts: List<[u64; 4]> }

fn Hop.new(leap: Leap) -> Hop {
  var parts = List.filled(64 * 16, [u64(0); 4])
  for bit in 0..256 {
    var single = [u64(0); 4]
    single[bit / 64] = u64(1) << (bit % 64)
    image = words_of(leap.apply(from_words(single)))
    for value in 0..16 {
      if (value >> (bit % 4)) & 1 == 0 { continue }
      for k in 0..4 { parts[bit / 4 * 16 + value][k] ^= image[k] }
    }
  }

  Hop { parts }
}

simd fn Hop.apply(self, rng: Rng) -> Rng {
  parts = @parts[..64 * 16]
  var sum = [u64(0); 4]
  for at, word in words_of(rng) {
    for nibble in 0..16 {
      part = parts[(16 * at + nibble) * 16 + Int((word >> (4 * nibble)) & 15)]
      for k in 0..4 { sum[k] ^= part[k] }
    }
  }

  from_words(sum)
}

// These are for 64 to 2,048 steps. Fewer are quicker to take one by one, and more are rare.
const first_hop = 6
const hops: List<Hop> = List.filled_by(6, at => Hop.new(doublings[first_hop + at]))

// Returns the generator as it would be after `count` draws.
pub fn skip(rng: Rng, count: Int) -> Rng {
  require count >= 0

  var moved = rng, powers = u64(count) >> first_hop
  for _ in 0..count % (1 << first_hop) { _ = moved.next() }
  while powers != 0 {
    at = masks.first_set_bit(powers)
    moved = if at < hops.size {
      hops[at].apply(moved)
    } else {
      doublings[first_hop + at].apply(moved)
    }

    powers = masks.clear_first_set_bit(powers)
  }

  moved
}

// Eight generators run side by side, and each makes an eighth of a block.
const lanes = 8
const lane_size = 2048
pub const block_size = lanes * lane_size

type Row = [u64; lanes]
data States { a: Row, b: Row, c: Row, d: Row }

// `used` of the draws in `block` have been handed out, and `rng` gives those that follow it.
pub type Draws { rng: Rng = random.new(0), block: List<u64> = [], used: Size = block_size }

pub fn Draws.new() -> Draws { Draws {} }

// Starts again from this generator, in the same memory.
pub fn Draws.start(edit self, rng: Rng) { (@rng, @used) = (rng, block_size) }

// Returns the next `wanted` draws, or as many of them as are left in this block.
pub fn Draws.next(edit self, wanted: Size) -> edit [u64] {
  if @used == block_size {
    @block.grow_to(block_size, 0)
    fill(edit @rng, edit @block)
    @used = 0
  }

  first = @used
  @used = min(first + wanted, block_size)
  @block[first..@used]
}

pub fn Draws.skip(edit self, count: Size) {
  var left = count
  while left > 0 { left -= @next(left).size }
}

simd fn fill(edit rng: Rng, edit block: [u64]) {
  require block.size == block_size

  var states = States { a: [0; lanes], b: [0; lanes], c: [0; lanes], d: [0; lanes] }
  for k in 0..lanes {
    (states.a[k], states.b[k], states.c[k], states.d[k]) = rng.stand_in()
    rng = skip(rng, lane_size)
  }

  for at in 0..lane_size / lanes {
    var rows = [[u64(0); lanes]; lanes]
    for step in 0..lanes {
      for k in 0..lanes { rows[step][k] = (states.b[k] *% 5).rotate_left(7) *% 9 }
      states.step()
    }

    // Three perfect shuffles transpose the square.
    columns = shuffled(shuffled(shuffled(rows)))
    for lane in 0..lanes {
      for k in 0..lanes { block[lane * lane_size + lanes * at + k] = columns[lane][k] }
    }
  }
}

inline fn States.step(edit self) {
  for k in 0..lanes {
    (a, b, c, d) = (@a[k], @b[k], @c[k], @d[k])
    (@a[k], @b[k]) = (a ^ d ^ b, b ^ c ^ a)
    (@c[k], @d[k]) = (c ^ a ^ (b <<% 17), (d ^ b).rotate_left(45))
  }
}

inline fn shuffled(rows: [Row; lanes]) -> [Row; lanes] {
  var mixed = [[u64(0); lanes]; lanes]
  for at in 0..lanes / 2 {
    mixed[2 * at] = interleaved(rows[at], rows[at + lanes / 2], 0)
    mixed[2 * at + 1] = interleaved(rows[at], rows[at + lanes / 2], lanes / 2)
  }

  mixed
}

inline fn interleaved(even: Row, odd: Row, first: Int) -> Row {
  var row = [u64(0); lanes]
  for k in 0..lanes {
    row[k] = if k % 2 == 0 { even[first + k / 2] } else { odd[first + k / 2] }
  }

  row
}
