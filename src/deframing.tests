import random
import sim
import ./decoder { Decoder }
import ./encoder { State, Zeros }
import ./framed_samples { Decoded, Span, decode, flipped, leader_text, mark_spans }
import ./recording
import ./samples { Sample, bit_text, framed, packed, slipped, varied }

// Undamaged recordings

test "data of any size comes back from its frames" {
  (line_code, frame_size) = (each(Sample.all).code(), each(16, 17, 1024))
  var rng = random.new(1)
  for size in [0, 1, frame_size - 1, frame_size, frame_size + 1, 3 * frame_size, 2500] {
    data = rng.bytes(size)
    expect decode(line_code, frame_size, framed(line_code, frame_size, data)) == Decoded { data }
  }
}

// No edge leads to that state, and its words begin with a reversal, so the tables pass their
// checks.
test "edited tables work whose first state expects more zeros than the limits allow" {
  var tables = Sample.fm.code().tables
  usual = State { zeros: Zeros { fewest: 0, most: 1 }, words: [0b10, 0b11], next: [1, 1] }
  tables.encoder.states = [State { ..usual, zeros: Zeros { fewest: 200, most: 200 } }, usual]
  tables.decoder = Decoder { codewords: [0b10, 0b11], behind: [], ahead: [], output: [[[0, 1]]] }
  line_code = Code.new(tables)

  data = copy "Dear Sirs, the spools of wire came today".bytes
  cells = framed(line_code, 16, data)
  expect samples.obeys(bit_text(cells), 0, 1) and decode(line_code, 16, cells) == Decoded { data }
}

test "a plain recording has no mark" {
  line_code = each(Sample.all).code()
  var rng = random.new(1)
  cells = recording.encode(line_code, rng.bytes(20_000) + List.filled(2000, u8(0)))
  expect decode(line_code, each(16, 1024), cells) is none
}

test "a wrong frame size is reported, unless the output is right" (sample: Sample, size: u8) {
  line_code = sample.code()
  data = List.filled(size, u8(0))
  cells = framed(line_code, 32, data)
  for wrong in [16, 28, 31, 33, 64, 1000] {
    decoded = decode(line_code, wrong, cells) else panic("its first mark is in place")
    expect decoded.data == data or decoded.damage.size > 0 or decoded.ending != :exact
  }
}

// Leaders

test "a recording comes back whichever cell of its leader is played first" {
  set_time_limit(120s)
  line_code = each(varied).code()
  framing = Framing.new(line_code, 16)
  var rng = random.new(1)
  data = rng.bytes(each(0, 20))
  (idle, recorded) =
    (leader_text(framing, framing.period() / 8), bit_text(framed(line_code, 16, data)))
  for first in 0..=idle.size {
    expect decode(line_code, 16, packed("{idle[first..]}{recorded}")) == Decoded { data }
  }
}

test "a leader changes nothing, whatever flips, imitations or additions come after it" (
  sample: Sample,
  seed: Int,
) {
  (line_code, frame_size) = (sample.code(), sim.one_of([16, 150, 1000]))
  framing = Framing.new(line_code, frame_size)
  var rng = random.new(seed)
  data = rng.bytes(rng.below(3 * frame_size))
  recorded = framed(line_code, frame_size, data)
  var cells = flipped(framing, mark_spans(framing, data.size, recorded), recorded, edit rng)
  cells.extend(rng.bytes(sim.one_of([0, 0, 1, 50])))

  left = leader_text(framing, 1000).last_bytes(rng.below(sim.one_of([20, 400, 8000])))
  expect decode(line_code, frame_size, packed("{left}{bit_text(cells)}"))
    == decode(line_code, frame_size, cells)
}

// Flips and slips

test "flips spoil only their windows, and just the frames that they change are reported" (
  sample: Sample,
  seed: Int,
) {
  (line_code, frame_size) = (sample.code(), sim.one_of([16, 21, 150]))
  framing = Framing.new(line_code, frame_size)
  var rng = random.new(seed)
  data = rng.bytes(rng.below(6 * frame_size))
  recorded = framed(line_code, frame_size, data)
  spans = mark_spans(framing, data.size, recorded)
  cells = flipped(framing, spans, recorded, edit rng)
  decoded = decode(line_code, frame_size, cells) else panic("it has marks")
  expect decoded.data.size == data.size and decoded.ending == :exact

  (before, after) = (bit_text(recorded), bit_text(cells))
  for bit in bits.ones(List.filled_by(data.size, at => data[at] ^ decoded.data[at])) {
    window =
      spans[bit / 8 / frame_size].end + bit % (8 * frame_size) / sample.data_bits * sample.word_bits
    expect before[window..][..line_code.window_cells()]
      != after[window..][..line_code.window_cells()]
  }

  for number in 0..data.size.ceil_div(frame_size) {
    (start, end) = (spans[number].end / 8, spans[number + 1].start / 8)
    is_changed = playback.decode(line_code, cells[start..end])
      != playback.decode(line_code, recorded[start..end])
    expect is_changed
      == decoded.damage.any(stretch => stretch.first <= number * frame_size <= stretch.last)
  }
}

test "slips with two frames between them spoil only their own, on top of any flips" (
  sample: Sample,
  seed: Int,
) {
  (line_code, frame_size) = (sample.code(), sim.one_of([16, 21, 150]))
  framing = Framing.new(line_code, frame_size)
  var rng = random.new(seed)
  data = rng.bytes(rng.below(sim.one_of([1, 2, 14]) * frame_size))
  recorded = framed(line_code, frame_size, data)
  spans = mark_spans(framing, data.size, recorded)
  cells = flipped(framing, spans, recorded, edit rng)
  unslipped = decode(line_code, frame_size, cells) else panic("it has marks")

  // This works from the end, so that the places still to come don't move.
  var heard = bit_text(cells), exposed = Set<Int>(), number = spans.size - 1 - rng.below(3)
  is_end_slipped = number == spans.size - 1
  while number >= 0 {
    (mark, count) = (spans[number], rng.between(1, 8) * (2 * rng.below(2) - 1))
    is_in_mark = number == spans.size - 1 or rng.chance(0.5)
    span = if is_in_mark { mark } else { Span { start: mark.end, end: spans[number + 1].start } }
    heard = slipped(heard, rng.between(span.start, span.end + min(count, 0)), count, edit rng)
    exposed.extend([number, number - Int(is_in_mark)])
    number -= if is_in_mark { 2 } else { 3 }
    if is_in_mark and number >= 0 {
      // The nearest that's allowed is two marks back.
      heard =
        slipped(heard, rng.between(spans[number].start, spans[number].end - 8), count, edit rng)
      exposed.extend([number, number - 1])
      number -= 3
    }
  }

  decoded = decode(line_code, frame_size, packed(heard)) else panic("it has marks")
  expect decoded.data.size == data.size and (decoded.ending == :exact or is_end_slipped)
  for at, byte in decoded.data {
    expect byte == unslipped.data[at] or exposed.has(at / frame_size)
    expect byte == data[at] or decoded.damage.any(stretch => stretch.first <= at <= stretch.last)
  }
}

// Cuts and additions

test "a file that's cut anywhere is cut short, and its whole frames come back, after any leader" {
  line_code = each(varied).code()
  framing = Framing.new(line_code, 16)
  (data_size, left) = each((0, 0), (32, 0), (40, 0), (20, 1), (20, 807), (20, 1600))
  var rng = random.new(1)
  data = rng.bytes(data_size)
  recorded = framed(line_code, 16, data)
  spans = mark_spans(framing, data.size, recorded)
  cells = packed("{leader_text(framing, 200).last_bytes(left)}{bit_text(recorded)}")
  for size in 0..cells.size {
    has_first_mark = 8 * size >= left + spans[0].end
    decoded = decode(line_code, 16, cells[..size]) else {
      expect not has_first_mark
      continue
    }

    // Empty data begins with a last mark, which is long enough to be found by its first half.
    expect has_first_mark or data.is_empty()

    whole = min(16 * spans[1..].count(mark => left + mark.start <= 8 * size), data.size)
    expect decoded.ending == :cut_short and data.starts_with(decoded.data)
    expect decoded.data.size >= whole and decoded.damage.all(stretch => stretch.first >= whole)
  }
}

test "so is one that's cut just after an imitation of a whole recording" {
  line_code = each(Sample.all).code()
  (inner, period) = (framed(line_code, 400, "memo"), Framing.new(line_code, 400).period() / 8)
  outer = framed(line_code, 400, List.filled(1000, u8(7)))
  end = period - each(0, 1, 30)
  cells = concat([outer[..end - inner.size], inner])
  expect decode(line_code, 400, cells)?.ending == :cut_short
}

test "whatever is added to a recording is past its end" {
  line_code = each(Sample.all).code()
  var rng = random.new(1)
  data = rng.bytes(each(0, 5, 32))
  cells = framed(line_code, 16, data)
  for added in [List.filled(1, u8(0)), rng.bytes(2000), cells] {
    expect decode(line_code, 16, cells + added) == Decoded { data, ending: :past_end(added.size) }
  }
}

test "another recording is past the end, though the last frame before it fails" {
  line_code = each(Sample.all).code()
  var rng = random.new(1)
  var cells = framed(line_code, 16, rng.bytes(40))
  last = mark_spans(Framing.new(line_code, 16), 40, cells)[2]
  cells[last.end / 8..][..8].fill(0)
  added = framed(line_code, 16, rng.bytes(400))
  decoded = decode(line_code, 16, cells + added) else panic("it has marks")
  expect decoded.damage == [Damage { first: 32, last: 39 }]
    and decoded.ending == :past_end(added.size)
}

// Reports

test "whatever the harm, wrong or incomplete output comes with a report of damage or a cut" (
  sample: Sample,
  seed: Int,
) {
  set_time_limit(120s)
  (line_code, frame_size) = (sample.code(), sim.one_of([16, 40, 150]))
  framing = Framing.new(line_code, frame_size)
  var rng = random.new(seed)
  data = rng.bytes(rng.below(3) * frame_size + sim.one_of([0, 1, 2, rng.below(frame_size)]))
  recorded = bit_text(framed(line_code, frame_size, data))
  for _ in 0..100 {
    var heard = copy recorded, has_empty_mark = false
    for _ in 0..rng.between(1, 3) {
      start = rng.between(0, heard.size)
      length = min(rng.below(2 << rng.below(12)), heard.size - start)
      instead = match rng.below(5) {
        0 => ""
        1 => "0".repeat(length)
        2 => copy bit_text(rng.bytes(length))[..length]
        3 => bit_text(rng.bytes(rng.below(100)))
        else => {
          (kind, size) = (Kind.all[rng.below(3)], rng.below(3))
          if kind is :last and size == 0 { has_empty_mark = true }
          bit_text(framing.marks.make(kind, size, 0))
        }
      }

      heard = "{heard[..start]}{instead}{heard[start + length..]}"
    }

    // A file with the mark and the length of empty data is also what damage would make of that.
    decoded = decode(line_code, frame_size, packed(heard)) else continue
    expect decoded.is_honest_about(data) or has_empty_mark and decoded == Decoded { data: [] }
  }
}

test "the marks of empty data with a failed check can't pass all that follows off as an addition" {
  line_code = each(Sample.all).code()
  var cells = framed(line_code, 16, "")
  start = Framing.new(line_code, 16).marks.length(:last) / 8
  cells[start..][..4].fill(0)
  expect decode(line_code, 16, cells) == Decoded { data: [] }
  expect decode(line_code, 16, cells + List.filled(76, u8(7)))?.ending == :cut_short
}

// With (1,7), a loss can join the two sizes of a memo of 22 bytes so that they read as 0, and take
// just so much that the end mark is where empty data would have it.
test "no loss inside the last mark makes a memo pass for empty data" {
  set_time_limit(120s)
  (line_code, data) = (Sample.one_seven.code(), List.filled(each(1, 22), u8(7)))
  framing = Framing.new(line_code, 32)
  recorded = bit_text(framed(line_code, 32, data))
  excess = framing.frame_length(data.size) - framing.frame_length(0)
  for count in excess - 8..=excess + 8 {
    for start in 0..framing.marks.length(:last) - count {
      heard = packed("{recorded[..start]}{recorded[start + count..]}")
      decoded = decode(line_code, 32, heard) else continue
      expect decoded.is_honest_about(data)
    }
  }
}
