import random
import ./leader { Leader }
import ./samples { bit_text, obeys, packed, slipped }

test "a mark keeps the limits after any run, and ends with the zeros that the encoder expects" {
  (shortest, longest) = each((0, 1), (0, 2), (0, 255), (1, 2), (1, 7), (2, 10), (22, 23), (84, 99))
  (kind, lead_in) = (each(Kind.all), each(0, longest))
  marks = Marks.new(Limits { shortest, longest }, lead_in)
  for zeros in 0..=longest {
    cells = bit_text(marks.make(kind, 257 * zeros, zeros))
    expect cells.size == marks.length(kind) and cells.ends_with("1" + "0".repeat(lead_in))
    expect obeys("1" + "0".repeat(zeros) + cells, shortest, longest)
  }
}

// The code is linear, so the difference of two words is the word of their sizes' difference.
test "the words of any two sizes differ in five bits" {
  for size in 0..max_frame {
    expect size == 0 or size_word(size).count_ones() >= 5
    expect (size_word(size) ^ size_word(max_frame)).count_ones() >= 5
  }

  expect size_word(max_frame).bit_width() == size_bits
}

fn with_gap(gap: Size) -> Marks { Marks.new(Limits { shortest: gap - 1, longest: gap }, 0) }

// For each count of whole gaps, how many cells differ in that much of the start of a sign, from the
// recorded one `shift` cells on. Cells outside the recorded one might be anything.
fn Marks.differences(self, sought: [u8], recorded: [u8], shift: Int) -> List<Int> {
  length = @sign_length()
  var counts = List.filled(length.ceil_div(@gap) + 1, 0)
  for at in bits.ones(sought).list() + bits.ones(recorded).map(one => one - shift) {
    if 0 <= at < length and 0 <= at + shift < length {
      counts[at / @gap + 1] += Int(bits.field(sought, at, 1) != bits.field(recorded, at + shift, 1))
    }
  }

  for at in 1..counts.size { counts[at] += counts[at - 1] }
  counts
}

// No code has a wider gap, since no rate is lower than 1/24.
const widest_gap = 123

expect not Limits { shortest: widest_gap - 1, longest: 255 }.can_carry(1.0 / 24.0)

test "for any limits, no slip and flips make a sign look like another, or put it in a wrong place" {
  set_time_limit(120s)
  marks = with_gap(each(1..=widest_gap))
  wiped = (max_slip - 1).ceil_div(marks.gap) + 1
  for signs in [marks.signs.map(pair => copy pair.0), marks.signs.map(pair => copy pair.1)] {
    for pair in 0..signs.size * signs.size {
      (sought, recorded) = (signs[pair / signs.size], signs[pair % signs.size])
      by_shift = List.filled_by(33, at => marks.differences(sought, recorded, at - 16))
      for offset in -8..=8 {
        for slip in -8..=8 {
          if sought == recorded and (offset == 0 or offset == slip) { continue }
          (before, after) = (by_shift[offset + 16], by_shift[offset - slip + 16])
          end = after.size - 1
          for at in 0..end {
            expect before[at] + after[end] - after[min(at + wiped, end)] > 2 * max_flips
          }
        }
      }
    }
  }
}

test "a mark is read rightly, with any slip anywhere in it and the most flips" {
  set_time_limit(120s)
  (marks, kind) = (with_gap(each(1, 2, 3, 4)), each(Kind.all))
  var rng = random.new(1)
  for slip in -8..=8 {
    size = match kind {
      :full => 99
      :last => rng.below(100)
      :end => 0
    }

    recorded = bit_text(marks.make(kind, size, 0) + rng.bytes(2))
    for place in 0..marks.length(kind) {
      var cells = packed(slipped(recorded, place, slip, edit rng))
      for _ in 0..max_flips { bits.flip(edit cells, rng.below(marks.length(kind))) }
      [found] = Kind.all.filter_map(sought => marks.find_near(cells, 0, sought, 99)) else {
        panic("just one kind is found")
      }

      expect found.kind == kind and found.size == size
      expect found.end == marks.length(kind) + slip
        or found.end == marks.length(kind)
          and place + 8 > marks.length(kind) - marks.half_length(kind)
    }
  }
}

test "a size is read through the flips that take it furthest toward another" (
  size: DataSize,
  other: DataSize,
) {
  marks = with_gap(3)
  var cells = marks.make(:last, size, 0)
  wanted = marks.make(:last, other, 0)
  apart = List.filled_by(cells.size, at => cells[at] ^ wanted[at])
  for cell in bits.ones(apart).list().first_items(max_flips) { bits.flip(edit cells, cell) }
  expect marks.find_near(cells, 0, :last, max_frame)?.size == size
}

test "a search finds a mark at any cell of its range, and at no other" (kind: Kind, place: u8) {
  marks = with_gap(each(1, 3, 70))
  at = Int(place)
  cells = packed("1".repeat(at) + bit_text(marks.make(kind, 0, 0)))
  expect marks.search(cells, 0, at + 1, kind) == at and marks.search(cells, at, 999, kind) == at
  expect marks.search(cells, 0, at, kind) is none and marks.search(cells, at + 1, 999, kind) is none
}

test "the first mark is found after a leader, with a slip anywhere in it and the most flips" {
  set_time_limit(120s)
  (marks, kind) = (with_gap(each(1, 2, 3, 4)), each(Kind.full, :last))
  leader = bit_text(Leader.new(marks, 40).cells)
  var rng = random.new(1)
  for place in 0..marks.length(kind) {
    (left, slip, size) = (rng.below(leader.size), rng.between(-8, 8), rng.below(100))
    recorded = bit_text(marks.make(kind, size, 0) + rng.bytes(2))
    var cells = packed(leader.last_bytes(left) + slipped(recorded, place, slip, edit rng))
    for _ in 0..max_flips { bits.flip(edit cells, left + rng.below(marks.length(kind))) }

    at = marks.find_first(cells) else panic("it has a mark")
    expect at == left or at == left + slip
    [found] = Kind.all.filter_map(sought => marks.find_near(cells, max(at, 0), sought, 99)) else {
      panic("just one kind is found")
    }

    expect found.kind == kind and found.size == if kind is :last { size } else { 99 }
  }
}

test "a sign is found though it has lost any four of its reversals" (lost: [u8; 4], place: u8) {
  marks = with_gap(each(1, 3, 70))
  sign = marks.signs[0].0
  var cells = packed("0".repeat(place) + bit_text(sign))
  reversals = bits.ones(cells).list()
  for number in lost { bits.clear(edit cells, reversals[number % sign_runs]) }
  expect marks.find_sign(sign, cells, 8 * cells.size) == Int(place)
}

// A sign differs from the cells at a place by those reversals of each that don't meet the other's.
test "for any limits, no flips make a sign appear in a leader, or before the first mark's head" {
  set_time_limit(120s)
  (marks, kind) = (with_gap(each(1..=widest_gap)), each(Kind.full, :last))
  length = marks.sign_length()
  recorded = bits.ones(Leader.new(marks, length / 4).cells + marks.make(kind, 0, 0)).list()
  head = 2 * length + marks.length(kind) - marks.body_length(kind)
  for sought in Kind.all.map(other => other.head) + Kind.all.map(other => other.tail) {
    var meetings = List.filled(head, 0)
    for offset in bits.ones(marks.sign(sought)) {
      for one in recorded {
        at = one - offset
        if not (0 <= at < head) { continue }
        meetings[at] += 1
        if sign_runs - meetings[at] > 2 * max_flips { continue }
        ones = recorded.count(cell => at <= cell < at + length)
        expect sign_runs + ones - 2 * meetings[at] > 2 * max_flips
      }
    }
  }
}
