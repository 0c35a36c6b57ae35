// A set of a graph's states.
import masks
import ./request { max_states }

pub data States { words: [u64; max_states / 64] = [0; max_states / 64] }

// The states from 0 up to `count`.
pub fn States.below(count: Size) -> States {
  var all = States {}
  for state in 0..count { all.add(state) }
  all
}

pub inline fn States.has(self, state: Size) -> Bool {
  (@words[state >> 6] >> (state & 63)) & 1 == 1
}

// Returns a bit for each of 64 states, which is set if it's in this set.
pub inline fn States.has_each(self, states: [u8]) -> u64 {
  require states.size == 64

  bit_of: [u8; 8] = [1, 2, 4, 8, 16, 32, 64, 128]
  var bytes = [u8(0); max_states / 8], found = [u8(0); 64]
  for k in 0..@words.size { bytes.store_le64(8 * k, @words[k]) }
  for k in 0..64 { found[k] = bytes[states[k] >> 3] & bit_of[states[k] & 7] }
  masks.bitmask_x64(k => found[k] != 0)
}

// Writing one word would stall the next read of all four, so this writes them all.
pub inline fn States.add(edit self, state: Size) { @add_all(singles[state]) }

const singles: [States; max_states] = list_singles()

fn list_singles() -> [States; max_states] {
  var sets = [States {}; max_states]
  for state in 0..max_states { sets[state].words[state / 64] = u64(1) << (state % 64) }
  sets
}

pub inline fn States.add_all(edit self, other: States) {
  for k in 0..@words.size { @words[k] |= other.words[k] }
}

pub inline fn States.among(self, other: States) -> States {
  var both = States {}
  for k in 0..@words.size { both.words[k] = @words[k] & other.words[k] }
  both
}

pub inline fn States.without(self, other: States) -> States {
  var rest = States {}
  for k in 0..@words.size { rest.words[k] = @words[k] & ~other.words[k] }
  rest
}

pub inline fn States.is_empty(self) -> Bool { @matches(States {}) }

// It's `==`, with no branch for each word.
pub inline fn States.matches(self, other: States) -> Bool {
  var differences: u64 = 0
  for k in 0..@words.size { differences |= @words[k] ^ other.words[k] }
  differences == 0
}

// Visits them in ascending order.
pub inline fn States.each(self, visit: fn(Size)) {
  for k in 0..@words.size {
    var left = @words[k]
    while left != 0 {
      visit(64 * k + masks.first_set_bit(left))
      left = masks.clear_first_set_bit(left)
    }
  }
}

// The union of these states' rows.
pub inline fn States.image(self, rows: [States]) -> States {
  var union = States {}
  @each(state => union.add_all(rows[state]))
  union
}
