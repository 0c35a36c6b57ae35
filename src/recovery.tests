import random { Rng }
import sim
import ./framed_samples { Decoded, Span, decode, leader_text, mark_spans }
import ./leader { Leader }
import ./samples { Sample, bit_text, framed, packed, varied }

// Marks of every kind, with a few cells between them.
fn stray_marks(framing: Framing, length: Size, edit rng: Rng) -> Text {
  var cells = ""
  while cells.size < length {
    mark = framing.marks.make(Kind.all[rng.below(3)], rng.between(0, framing.frame_size), 0)
    cells.add(bit_text(mark)[rng.below(3)..])
  }

  copy cells[..length]
}

// Random bytes, or those whose cells are as near to marks as the code can make them.
fn any_data(line_code: Code, framing: Framing, frames: Size, edit rng: Rng) -> List<u8> {
  size = frames * framing.frame_size - sim.one_of([0, rng.below(framing.frame_size)])
  if rng.chance(0.5) { return rng.bytes(size) }

  length = 8 * line_code.layout().recording_size(size)
  playback.decode(line_code, packed(stray_marks(framing, length, edit rng)))
}

// Anything that has no frame which would pass as one of a recording's first.
fn any_junk(line_code: Code, framing: Framing, edit rng: Rng) -> Text {
  (size, period) = (framing.frame_size, framing.period())
  var junk = ""
  for _ in 0..rng.below(4) {
    length = sim.one_of([rng.below(20), rng.below(period), period, rng.below(4 * period)])
    junk.add(match rng.below(7) {
      0 => "0".repeat(length)
      1 => bit_text(rng.bytes(length / 8))
      2 => copy leader_text(framing, length).last_bytes(length)
      3 => stray_marks(framing, length, edit rng)
      4 => bit_text(framed(line_code, size + 1, rng.bytes(rng.below(3 * size))))
      5 => copy bit_text(framed(line_code, size, rng.bytes(20 * size)))[17 * period
        + length % period..]
      else => copy bit_text(framed(line_code, size, rng.bytes(size)))[..length % (period - 100)]
    })
  }

  junk
}

// What's left of a recording, what's before it, and the frames that are harmed, or whose marks are.
data Heard { cells: Text, junk: Text = "", harmed: Set<Int> = Set() }

// Takes out wire from somewhere in frame `first` or its mark, to somewhere in `last` or its mark.
// That's often whole frames, or nearly, and sometimes a dropout is left in place of some of it.
fn Heard.knot(edit self, spans: [Span], first: Size, last: Size, edit rng: Rng) {
  (earliest, latest) = (spans[first].start, spans[last + 1].start)
  var start = rng.between(earliest, spans[first + 1].start - 1)
  var end = rng.between(max(spans[last].start, start) + 1, latest)
  if rng.chance(0.3) {
    (start, end) = (earliest + rng.below(2) * rng.below(20), latest)
  }

  if rng.chance(0.2) { end = max(end - rng.below(20), start) }

  dropout = "0".repeat(if rng.chance(0.3) { rng.between(0, end - start) } else { 0 })
  @cells = "{@cells[..start]}{dropout}{@cells[end..]}"
  for number in first..=last { @harmed.add(number) }
}

// Ties knots in the frames from `first` on. Each harms up to 16, and has an intact one on each
// side.
fn Heard.knot_all(edit self, spans: [Span], first: Size, edit rng: Rng) {
  // This works from the end, so that the places still to come don't move.
  var last = spans.size - 2 - rng.below(3)
  while last >= first {
    count = min(sim.one_of([1, 1, 2, rng.between(1, 16), 16]), last - first + 1)
    @knot(spans, last - count + 1, last, edit rng)
    last -= count + rng.between(1, 3)
  }
}

fn Heard.expect_intact_frames(self, line_code: Code, frame_size: FrameSize, data: [u8]) {
  intact = List.filled_by(data.size.ceil_div(frame_size), n => n).filter(n => not @harmed.has(n))
  (cells, start_room) = (packed(@junk + @cells), @junk.size / 8 + 1)
  decoded = decode(line_code, frame_size, cells, start_room) else {
    expect intact.is_empty()
    return
  }

  // How the cells are divided makes no difference, even to the frames that are spoiled.
  for chunk_size in [7, cells.size] {
    expect decode(line_code, frame_size, cells, start_room, chunk_size) == decoded
  }

  // A recording that fits in one frame may be inside a stray one, which is then cut short.
  framing = Framing.new(line_code, frame_size)
  may_be_held = not @junk.is_empty()
    and @cells.size - framing.marks.length(:end) < framing.frame_length(frame_size)

  expect decoded.is_honest_about(data)
  for number in intact {
    (start, end) = (number * frame_size, min((number + 1) * frame_size, data.size))
    expect decoded.data.slice(start, end) == data[start..end]
    expect decoded.damage.all(stretch => stretch.last < start or stretch.first >= end)
    if end < data.size { continue }

    expect decoded.data.size == data.size
    expect decoded.ending == :exact or may_be_held and decoded.ending == :cut_short
  }
}

// Marks that are wiped out

test "all the data comes back though the first mark is wiped out, or else the leader's end" {
  (line_code, frame_size) = (each(varied).code(), each(16..40))
  marks = Framing.new(line_code, frame_size).marks
  var rng = random.new(1)
  data = rng.bytes(3 * frame_size)
  recorded = Leader.new(marks, 1000).cells + framed(line_code, frame_size, data)
  for (start, end) in [(1000, 1000 + marks.length(:full) / 8), (980, 1000), (300, 1000)] {
    var cells = copy recorded
    cells[start..end].fill(0)
    expect decode(line_code, frame_size, cells) == Decoded { data }
  }
}

test "no dropout inside the last mark costs anything" {
  set_time_limit(120s)
  line_code = each(varied).code()
  var rng = random.new(1)
  data = rng.bytes(each(0, 1, 17, 32))
  recorded = framed(line_code, 16, data)
  spans = mark_spans(Framing.new(line_code, 16), data.size, recorded)
  mark = spans[spans.size - 2]
  for start in mark.start / 8..mark.end / 8 {
    for end in start + 1..=mark.end / 8 {
      var cells = copy recorded
      cells[start..end].fill(0)
      expect decode(line_code, 16, cells) == Decoded { data }
    }
  }
}

test "a wiped last mark costs nothing, though the data imitates marks" (sample: Sample, seed: Int) {
  line_code = sample.code()
  framing = Framing.new(line_code, 300)
  var rng = random.new(seed)
  data = any_data(line_code, framing, rng.between(1, 3), edit rng)
  var cells = framed(line_code, 300, data)
  spans = mark_spans(framing, data.size, cells)
  mark = spans[spans.size - 2]
  cells[mark.start / 8..mark.end / 8].fill(0)
  expect decode(line_code, 300, cells) == Decoded { data }
}

// Lost wire

test "a frame that's wholly missing keeps its length, and is the only one that's damaged" {
  line_code = Sample.mfm.code()
  var cells = framed(line_code, 16, List.filled(70, u8(0)))
  period = Framing.new(line_code, 16).period() / 8
  cells.remove_range(period, 2 * period)
  expect decode(line_code, 16, cells)
    == Decoded { data: List.filled(70, u8(0)), damage: [Damage { first: 16, last: 31 }] }
}

test "after any knots, each intact frame is right, in its own place and unreported" (
  sample: Sample,
  seed: Int,
) {
  set_time_limit(120s)
  (line_code, frame_size) = (sample.code(), sim.one_of([16, 21, 150]))
  framing = Framing.new(line_code, frame_size)
  var rng = random.new(seed)
  data = any_data(line_code, framing, rng.between(1, sim.one_of([4, 20, 70])), edit rng)
  recorded = framed(line_code, frame_size, data)
  var heard = Heard { cells: bit_text(recorded) }
  heard.knot_all(mark_spans(framing, data.size, recorded), rng.below(2), edit rng)
  heard.expect_intact_frames(line_code, frame_size, data)
}

// Junk before the recording

test "whatever comes first, each intact frame comes back, if one of the first 17 is" (
  sample: Sample,
  seed: Int,
) {
  set_time_limit(120s)
  (line_code, frame_size) = (sample.code(), sim.one_of([16, 21, 150]))
  framing = Framing.new(line_code, frame_size)
  var rng = random.new(seed)
  harmed = sim.one_of([0, 0, 1, rng.below(17), 16])
  data = any_data(line_code, framing, harmed + sim.one_of([1, 2, 30]), edit rng)
  recorded = framed(line_code, frame_size, data)
  spans = mark_spans(framing, data.size, recorded)
  var heard = Heard { cells: bit_text(recorded) }
  heard.knot_all(spans, harmed + 1, edit rng)
  if harmed > 0 { heard.knot(spans, 0, harmed - 1, edit rng) }

  heard.junk = any_junk(line_code, framing, edit rng)
  heard.expect_intact_frames(line_code, frame_size, data)
}

test "frames before the first intact one are read from where they should be" (
  sample: Sample,
  seed: Int,
) {
  set_time_limit(120s)
  (line_code, frame_size) = (sample.code(), sim.one_of([16, 21, 150]))
  framing = Framing.new(line_code, frame_size)
  var rng = random.new(seed)
  harmed = sim.one_of([1, 2, 16])
  data = rng.bytes(harmed * frame_size + rng.between(1, 2 * frame_size))
  var flipped_only = framed(line_code, frame_size, data)
  spans = mark_spans(framing, data.size, flipped_only)

  // Each has a flip, or else its mark is wiped out.
  var cells = copy flipped_only
  for number, mark in spans[..harmed] {
    if rng.chance(0.5) {
      cells[mark.start / 8..mark.end / 8].fill(0)
    } else {
      at = rng.between(mark.end, spans[number + 1].start - 1)
      bits.flip(edit cells, at)
      bits.flip(edit flipped_only, at)
    }
  }

  junk = any_junk(line_code, framing, edit rng)
  expect decode(line_code, frame_size, packed(junk + bit_text(cells)), junk.size / 8 + 1)
    == decode(line_code, frame_size, flipped_only)
}

test "a first frame isn't taken for the only one, though half a last mark comes before its own" {
  line_code = each(Sample.all).code()
  (data, other) = (List.filled(40, u8(7)), framed(line_code, 16, List.filled(16, u8(0))))
  (cells, framing) = (framed(line_code, 16, data), Framing.new(line_code, 16))
  (full, last) = (framing.marks.length(:full) / 8, framing.marks.length(:last) / 8)
  only_first = cells[..framing.period() / 8] + cells[cells.size - full..]
  for size in 0..last {
    expect decode(line_code, 16, other[..size] + cells) == Decoded { data }
    expect decode(line_code, 16, other[..size] + only_first)?.ending == :cut_short
  }

  // Nor if a whole one is in place of its own.
  expect decode(line_code, 16, other[..last] + cells[full..]) == Decoded { data }
}

test "junk and a knot that make up for each other don't hide the frames between them" {
  line_code = each(Sample.all).code()
  period = Framing.new(line_code, 16).period() / 8
  var rng = random.new(1)
  data = rng.bytes(70)
  (cells, other) = (framed(line_code, 16, data), framed(line_code, 16, rng.bytes(400)))
  heard = concat([other[20 * period..][..period], cells[..2 * period], cells[3 * period..]])
  decoded = decode(line_code, 16, heard) else panic("it has marks")
  expect decoded.damage == [Damage { first: 32, last: 47 }] and decoded.ending == :exact
  expect decoded.data[..32] == data[..32] and decoded.data[48..] == data[48..]
}

test "a memo comes back from inside a frame that broke off, but the file may have been cut" {
  line_code = each(Sample.all).code()
  false_start = framed(line_code, 400, List.filled(1000, u8(7)))
  mark_size = Framing.new(line_code, 400).marks.length(:full) / 8
  expect decode(line_code, 400, false_start[..mark_size + 9] + framed(line_code, 400, "memo"))
    == Decoded { data: copy "memo".bytes, ending: :cut_short }
}

// Frames that are imitated with their checks

test "flips that make a frame pass as another move nothing" {
  line_code = each(varied).code()
  framing = Framing.new(line_code, 16)
  var rng = random.new(1)
  data = rng.bytes(24 * 16)
  var cells = framed(line_code, 16, data)
  spans = mark_spans(framing, data.size, cells)
  (number, other) = each((0, 1), (0, 16), (2, 3), (2, 18), (5, 2))
  imitation = copy cells[spans[other].end / 8..spans[other + 1].start / 8]
  cells[spans[number].end / 8..][..imitation.size].copy_from(imitation)

  var heard = copy data
  heard[16 * number..][..16].copy_from(data[16 * other..][..16])
  damage = [Damage { first: 16 * number, last: 16 * number + 15 }]
  expect decode(line_code, 16, cells) == Decoded { data: heard, damage }
}

test "nor do flips that put a short last frame inside another, though every frame fails" {
  line_code = each(varied).code()
  framing = Framing.new(line_code, 400)
  (number, imitated) = each((0, 0), (0, 1), (1, 1), (1, 5), (2, 2), (2, 3))
  var cells = framed(line_code, 400, List.filled(1200, u8(7)))
  spans = mark_spans(framing, 1200, cells)
  for mark in spans[..3] { cells[mark.end / 8..][..8].fill(0) }

  other = framed(line_code, 400, List.filled(400 * imitated + 4, u8(1)))
  imitation = other[imitated * framing.period() / 8..]
  cells[spans[number].end / 8 + 20..][..imitation.size].copy_from(imitation)
  decoded = decode(line_code, 400, cells) else panic("it has marks")
  expect decoded.damage == [Damage { first: 0, last: 1199 }] and decoded.ending == :exact
}
