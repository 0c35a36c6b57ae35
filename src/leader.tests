import random
import ./constraint { Limits, Rate }
import ./layout { Layout }
import ./marks { Kind, max_flips }
import ./samples { bit_text, obeys, packed, slipped }

test "a leader of any size keeps the limits, up to and into the first mark" {
  (shortest, longest) = each((0, 1), (0, 2), (0, 255), (1, 2), (1, 7), (2, 10), (22, 23), (84, 99))
  marks = Marks.new(Limits { shortest, longest }, each(0, 1, longest))
  whole = Leader.new(marks, 1200).cells
  expect obeys(bit_text(whole + marks.make(:full, 0, marks.lead_in)), shortest, longest)
  for size in 0..160 { expect Leader.new(marks, size).cells == whole[1200 - size..] }
}

test "a leader is its sign over and over, and then the lead-in" {
  runs = "LSLLLSLSLSSLLSLSLLSSSLSSLLLSSLLLSSLSLSSSLSLSSLLS".repeat(3)
  cells = runs.replace("L", "0001").replace("S", "001") + "0"
  marks = Marks.new(Limits { shortest: 1, longest: 7 }, 1)
  expect bit_text(Leader.new(marks, 50).cells) == cells.last_bytes(400)
}

fn any_marks() -> Marks {
  (shortest, longest) = each((0, 1), (0, 255), (1, 7), (5, 16))
  Marks.new(Limits { shortest, longest }, each(0, longest))
}

// With the shortest frames that there can be.
fn measure(marks: Marks, cells: [u8]) -> Size {
  layout = Layout { rate: Rate { data_bits: 23, word_bits: 24 }, margin: 0 }
  length(Framing { frame_size: 16, layout, marks }, cells)
}

// Enough for three whole stretches.
fn long_leader(marks: Marks) -> Text {
  bit_text(Leader.new(marks, (marks.sign_length() + marks.lead_in) / 2).cells)
}

test "what's left of a leader is measured exactly, however little that is" {
  set_time_limit(120s)
  marks = any_marks()
  (whole, mark) =
    (long_leader(marks), bit_text(marks.make(each(Kind.full, :last), 5, marks.lead_in)))
  for left in 0..=whole.size {
    expect measure(marks, packed("{whole.last_bytes(left)}{mark}")) == left
  }
}

test "it's measured through the most flips, and a slip in it or in the first mark" {
  set_time_limit(120s)
  marks = any_marks()
  (whole, mark) =
    (long_leader(marks), bit_text(marks.make(each(Kind.full, :last), 5, marks.lead_in)))
  var rng = random.new(1)
  for left in 1..=whole.size {
    var flipped = packed("{whole.last_bytes(left)}{mark}")
    for _ in 0..max_flips {
      bits.flip(edit flipped, rng.below(left))
      bits.flip(edit flipped, left + rng.below(mark.size))
    }

    (place, slip) = (rng.below(left + mark.size - max_slip), rng.between(-max_slip, max_slip))
    found = measure(marks, packed(slipped(bit_text(flipped), place, slip, edit rng)))
    expect found == max(left + slip, 0) or found == left and place + max_slip > left
  }
}

test "silence, noise or another pattern before a mark is no leader" {
  marks = any_marks()
  mark = marks.make(:full, 0, marks.lead_in)
  var rng = random.new(1)
  for size in (marks.sign_length() + marks.lead_in) / 8..300 {
    other = List.filled(size, marks.sign(0xaaaa_aaaa_aaaa)).flatten()
    for junk in [List.filled(size, u8(0)), rng.bytes(size), copy other[..size]] {
      expect measure(marks, junk + mark) == 0
    }
  }
}

test "nor is the start of a first mark that has gained far more than a slip" {
  marks = Marks.new(Limits { shortest: 1, longest: 7 }, 0)
  mark = bit_text(marks.make(each(Kind.full, :last), 5, 0))
  var rng = random.new(1)
  for gain in 56..400 {
    expect measure(marks, packed(slipped(mark, 100, gain, edit rng))) == 0
  }
}
