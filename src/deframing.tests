import random { Rng }
import sim
import ./decoder { Decoder }
import ./encoder { State, Zeros }
import ./leader { Leader }
import ./marks { max_flips }
import ./recording
import ./samples { Sample, bit_text, framed, packed, slipped, varied }

data Decoded { data: List<u8>, damage: List<Damage> = [], ending: Ending = :exact }

// Returns none if no mark is found. With the real room for a start, all would wait for the end.
fn decode(
  line_code: Code,
  frame_size: FrameSize,
  cells: [u8],
  start_room: Size = 2000,
  chunk_size: Size = 300,
) -> Decoded? {
  var deframer = Deframer.new(line_code, frame_size, cells.size, start_room), data = List<u8>()
  for chunk in cells.chunks(chunk_size) { data.append(deframer.add(chunk, false)) }
  data.append(deframer.add([], true))
  if not deframer.tracker.has_found_mark() { return none }
  Decoded { data, damage: deframer.damage, ending: deframer.ending() }
}

test "data of any size comes back from its frames" {
  (line_code, frame_size) = (each(Sample.all).code(), each(16, 17, 1024))
  var rng = random.new(1)
  for size in [0, 1, frame_size - 1, frame_size, frame_size + 1, 3 * frame_size, 2500] {
    data = rng.bytes(size)
    expect decode(line_code, frame_size, framed(line_code, frame_size, data)) == Decoded { data }
  }
}

// Where a mark begins and ends.
data Span { start: Size, end: Size }

// Mark n comes before frame n.
fn mark_spans(framing: Framing, data_size: Size, cells: [u8]) -> List<Span> {
  count = max(data_size.ceil_div(framing.frame_size), 1)
  List.filled_by(count, number => {
    start = number * framing.period()
    Span {
      start,
      end: start + framing.marks.length(if number < count - 1 { :full } else { :last }),
    }
  }) + [Span { start: 8 * cells.size - framing.marks.length(:end), end: 8 * cells.size }]
}

// Flips as many cells of each mark as are allowed. It flips a few in some frames, and in others all
// that it takes to fill them with imitations of marks.
fn flipped(framing: Framing, spans: [Span], recorded: [u8], edit rng: Rng) -> List<u8> {
  var cells = copy recorded
  for number, mark in spans {
    for _ in 0..max_flips { bits.flip(edit cells, rng.between(mark.start, mark.end - 1)) }
    next = spans.get(number + 1) else break
    edit frame = cells[mark.end / 8..next.start / 8]
    match rng.below(4) {
      0 => for _ in 0..rng.between(1, 3) { bits.flip(edit frame, rng.below(8 * frame.size)) }
      1 => {
        imitation = framing.marks.make(Kind.all[rng.below(3)], rng.below(16), 0)
        bits.extract(
          List.filled(frame.size / imitation.size + 2, imitation).flatten(),
          rng.below(9),
          edit frame,
        )
      }
      else => {}
    }
  }

  cells
}

test "flips spoil only their windows, and just the frames that they change are reported" (
  sample: Sample,
  seed: Int,
) {
  (line_code, frame_size) = (sample.code(), sim.one_of([16, 21, 150]))
  framing = Framing.new(line_code, frame_size)
  var rng = random.new(seed)
  data = rng.bytes(rng.below(6 * frame_size))
  recorded = framed(line_code, frame_size, data)
  spans = mark_spans(framing, data.size, recorded)
  cells = flipped(framing, spans, recorded, edit rng)
  decoded = decode(line_code, frame_size, cells) else panic("it has marks")
  expect decoded.data.size == data.size and decoded.ending == :exact

  (before, after) = (bit_text(recorded), bit_text(cells))
  for bit in bits.ones(List.filled_by(data.size, at => data[at] ^ decoded.data[at])) {
    window =
      spans[bit / 8 / frame_size].end + bit % (8 * frame_size) / sample.data_bits * sample.word_bits
    expect before[window..][..line_code.window_cells()]
      != after[window..][..line_code.window_cells()]
  }

  for number in 0..data.size.ceil_div(frame_size) {
    (start, end) = (spans[number].end / 8, spans[number + 1].start / 8)
    is_changed = playback.decode(line_code, cells[start..end])
      != playback.decode(line_code, recorded[start..end])
    expect is_changed
      == decoded.damage.any(stretch => stretch.first <= number * frame_size <= stretch.last)
  }
}

test "slips with two frames between them spoil only their own, on top of any flips" (
  sample: Sample,
  seed: Int,
) {
  (line_code, frame_size) = (sample.code(), sim.one_of([16, 21, 150]))
  framing = Framing.new(line_code, frame_size)
  var rng = random.new(seed)
  data = rng.bytes(rng.below(sim.one_of([1, 2, 14]) * frame_size))
  recorded = framed(line_code, frame_size, data)
  spans = mark_spans(framing, data.size, recorded)
  cells = flipped(framing, spans, recorded, edit rng)
  unslipped = decode(line_code, frame_size, cells) else panic("it has marks")

  // This works from the end, so that the places still to come don't move.
  var heard = bit_text(cells), exposed = Set<Int>(), number = spans.size - 1 - rng.below(3)
  is_end_slipped = number == spans.size - 1
  while number >= 0 {
    (mark, count) = (spans[number], rng.between(1, 8) * (2 * rng.below(2) - 1))
    is_in_mark = number == spans.size - 1 or rng.chance(0.5)
    span = if is_in_mark { mark } else { Span { start: mark.end, end: spans[number + 1].start } }
    heard = slipped(heard, rng.between(span.start, span.end + min(count, 0)), count, edit rng)
    exposed.extend([number, number - Int(is_in_mark)])
    number -= if is_in_mark { 2 } else { 3 }
    if is_in_mark and number >= 0 {
      // The nearest that's allowed is two marks back.
      heard =
        slipped(heard, rng.between(spans[number].start, spans[number].end - 8), count, edit rng)
      exposed.extend([number, number - 1])
      number -= 3
    }
  }

  decoded = decode(line_code, frame_size, packed(heard)) else panic("it has marks")
  expect decoded.data.size == data.size and (decoded.ending == :exact or is_end_slipped)
  for at, byte in decoded.data {
    expect byte == unslipped.data[at] or exposed.has(at / frame_size)
    expect byte == data[at] or decoded.damage.any(stretch => stretch.first <= at <= stretch.last)
  }
}

test "a file that's cut anywhere is cut short, and its whole frames come back, after any leader" {
  line_code = each(varied).code()
  framing = Framing.new(line_code, 16)
  (data_size, left) = each((0, 0), (32, 0), (40, 0), (20, 1), (20, 807), (20, 1600))
  var rng = random.new(1)
  data = rng.bytes(data_size)
  recorded = framed(line_code, 16, data)
  spans = mark_spans(framing, data.size, recorded)
  cells = packed("{leader_text(framing, 200).last_bytes(left)}{bit_text(recorded)}")
  for size in 0..cells.size {
    has_first_mark = 8 * size >= left + spans[0].end
    decoded = decode(line_code, 16, cells[..size]) else {
      expect not has_first_mark
      continue
    }

    // Empty data begins with a last mark, which is long enough to be found by its first half.
    expect has_first_mark or data.is_empty()

    whole = min(16 * spans[1..].count(mark => left + mark.start <= 8 * size), data.size)
    expect decoded.ending == :cut_short and data.starts_with(decoded.data)
    expect decoded.data.size >= whole and decoded.damage.all(stretch => stretch.first >= whole)
  }
}

test "so is one that's cut just after an imitation of a whole recording" {
  line_code = each(Sample.all).code()
  (inner, period) = (framed(line_code, 400, "memo"), Framing.new(line_code, 400).period() / 8)
  outer = framed(line_code, 400, List.filled(1000, u8(7)))
  end = period - each(0, 1, 30)
  cells = concat([outer[..end - inner.size], inner])
  expect decode(line_code, 400, cells)?.ending == :cut_short
}

test "whatever is added to a recording is past its end" {
  line_code = each(Sample.all).code()
  var rng = random.new(1)
  data = rng.bytes(each(0, 5, 32))
  cells = framed(line_code, 16, data)
  for added in [List.filled(1, u8(0)), rng.bytes(2000), cells] {
    expect decode(line_code, 16, cells + added) == Decoded { data, ending: :past_end(added.size) }
  }
}

test "a wrong frame size is reported, unless the output is right" (sample: Sample, size: u8) {
  line_code = sample.code()
  data = List.filled(size, u8(0))
  cells = framed(line_code, 32, data)
  for wrong in [16, 28, 31, 33, 64, 1000] {
    decoded = decode(line_code, wrong, cells) else panic("its first mark is in place")
    expect decoded.data == data or decoded.damage.size > 0 or decoded.ending != :exact
  }
}

test "a frame that's wholly missing keeps its length, and is the only one that's damaged" {
  line_code = Sample.mfm.code()
  var cells = framed(line_code, 16, List.filled(70, u8(0)))
  period = Framing.new(line_code, 16).period() / 8
  cells.remove_range(period, 2 * period)
  expect decode(line_code, 16, cells)
    == Decoded { data: List.filled(70, u8(0)), damage: [Damage { first: 16, last: 31 }] }
}

test "a plain recording has no mark" {
  line_code = each(Sample.all).code()
  var rng = random.new(1)
  cells = recording.encode(line_code, rng.bytes(20_000) + List.filled(2000, u8(0)))
  expect decode(line_code, each(16, 1024), cells) is none
}

// No edge leads to that state, and its words begin with a reversal, so the tables pass their
// checks.
test "edited tables work whose first state expects more zeros than the limits allow" {
  var tables = Sample.fm.code().tables
  usual = State { zeros: Zeros { fewest: 0, most: 1 }, words: [0b10, 0b11], next: [1, 1] }
  tables.encoder.states = [State { ..usual, zeros: Zeros { fewest: 200, most: 200 } }, usual]
  tables.decoder = Decoder { codewords: [0b10, 0b11], behind: [], ahead: [], output: [[[0, 1]]] }
  line_code = Code.new(tables)

  data = copy "Dear Sirs, the spools of wire came today".bytes
  cells = framed(line_code, 16, data)
  expect samples.obeys(bit_text(cells), 0, 1) and decode(line_code, 16, cells) == Decoded { data }
}

fn leader_text(framing: Framing, size: Size) -> Text {
  bit_text(Leader.new(framing.marks, size).cells)
}

test "a recording comes back whichever cell of its leader is played first" {
  set_time_limit(120s)
  line_code = each(varied).code()
  framing = Framing.new(line_code, 16)
  var rng = random.new(1)
  data = rng.bytes(each(0, 20))
  (idle, recorded) =
    (leader_text(framing, framing.period() / 8), bit_text(framed(line_code, 16, data)))
  for first in 0..=idle.size {
    expect decode(line_code, 16, packed("{idle[first..]}{recorded}")) == Decoded { data }
  }
}

test "a leader changes nothing, whatever flips, imitations or additions come after it" (
  sample: Sample,
  seed: Int,
) {
  (line_code, frame_size) = (sample.code(), sim.one_of([16, 150, 1000]))
  framing = Framing.new(line_code, frame_size)
  var rng = random.new(seed)
  data = rng.bytes(rng.below(3 * frame_size))
  recorded = framed(line_code, frame_size, data)
  var cells = flipped(framing, mark_spans(framing, data.size, recorded), recorded, edit rng)
  cells.extend(rng.bytes(sim.one_of([0, 0, 1, 50])))

  left = leader_text(framing, 1000).last_bytes(rng.below(sim.one_of([20, 400, 8000])))
  expect decode(line_code, frame_size, packed("{left}{bit_text(cells)}"))
    == decode(line_code, frame_size, cells)
}

test "all the data comes back though the first mark is wiped out, or else the leader's end" {
  (line_code, frame_size) = (each(varied).code(), each(16..40))
  marks = Framing.new(line_code, frame_size).marks
  var rng = random.new(1)
  data = rng.bytes(3 * frame_size)
  recorded = Leader.new(marks, 1000).cells + framed(line_code, frame_size, data)
  for (start, end) in [(1000, 1000 + marks.length(:full) / 8), (980, 1000), (300, 1000)] {
    var cells = copy recorded
    cells[start..end].fill(0)
    expect decode(line_code, frame_size, cells) == Decoded { data }
  }
}

test "no dropout inside the last mark costs anything" {
  set_time_limit(120s)
  line_code = each(varied).code()
  var rng = random.new(1)
  data = rng.bytes(each(0, 1, 17, 32))
  recorded = framed(line_code, 16, data)
  spans = mark_spans(Framing.new(line_code, 16), data.size, recorded)
  mark = spans[spans.size - 2]
  for start in mark.start / 8..mark.end / 8 {
    for end in start + 1..=mark.end / 8 {
      var cells = copy recorded
      cells[start..end].fill(0)
      expect decode(line_code, 16, cells) == Decoded { data }
    }
  }
}

// Whether each wrong byte is called damaged, and missing ones are owned up to.
fn Decoded.is_honest_about(self, data: [u8]) -> Bool {
  for at, byte in @data {
    is_reported = @damage.any(stretch => stretch.first <= at <= stretch.last)
    if data.get(at) != byte and not is_reported { return false }
  }

  @data.size >= data.size or @damage.size > 0 or @ending == :cut_short
}

test "whatever the harm, wrong or incomplete output comes with a report of damage or a cut" (
  sample: Sample,
  seed: Int,
) {
  set_time_limit(120s)
  (line_code, frame_size) = (sample.code(), sim.one_of([16, 40, 150]))
  framing = Framing.new(line_code, frame_size)
  var rng = random.new(seed)
  data = rng.bytes(rng.below(3) * frame_size + sim.one_of([0, 1, 2, rng.below(frame_size)]))
  recorded = bit_text(framed(line_code, frame_size, data))
  for _ in 0..100 {
    var heard = copy recorded, has_empty_mark = false
    for _ in 0..rng.between(1, 3) {
      start = rng.between(0, heard.size)
      length = min(rng.below(2 << rng.below(12)), heard.size - start)
      instead = match rng.below(5) {
        0 => ""
        1 => "0".repeat(length)
        2 => copy bit_text(rng.bytes(length))[..length]
        3 => bit_text(rng.bytes(rng.below(100)))
        else => {
          (kind, size) = (Kind.all[rng.below(3)], rng.below(3))
          if kind is :last and size == 0 { has_empty_mark = true }
          bit_text(framing.marks.make(kind, size, 0))
        }
      }

      heard = "{heard[..start]}{instead}{heard[start + length..]}"
    }

    // A file with the mark and the length of empty data is also what damage would make of that.
    decoded = decode(line_code, frame_size, packed(heard)) else continue
    expect decoded.is_honest_about(data) or has_empty_mark and decoded == Decoded { data: [] }
  }
}

test "the marks of empty data with a failed check can't pass all that follows off as an addition" {
  line_code = each(Sample.all).code()
  var cells = framed(line_code, 16, "")
  start = Framing.new(line_code, 16).marks.length(:last) / 8
  cells[start..][..4].fill(0)
  expect decode(line_code, 16, cells) == Decoded { data: [] }
  expect decode(line_code, 16, cells + List.filled(76, u8(7)))?.ending == :cut_short
}

// With (1,7), a loss can join the two sizes of a memo of 22 bytes so that they read as 0, and take
// just so much that the end mark is where empty data would have it.
test "no loss inside the last mark makes a memo pass for empty data" {
  set_time_limit(120s)
  (line_code, data) = (Sample.one_seven.code(), List.filled(each(1, 22), u8(7)))
  framing = Framing.new(line_code, 32)
  recorded = bit_text(framed(line_code, 32, data))
  excess = framing.frame_length(data.size) - framing.frame_length(0)
  for count in excess - 8..=excess + 8 {
    for start in 0..framing.marks.length(:last) - count {
      heard = packed("{recorded[..start]}{recorded[start + count..]}")
      decoded = decode(line_code, 32, heard) else continue
      expect decoded.is_honest_about(data)
    }
  }
}

// Marks of every kind, with a few cells between them.
fn stray_marks(framing: Framing, length: Size, edit rng: Rng) -> Text {
  var cells = ""
  while cells.size < length {
    mark = framing.marks.make(Kind.all[rng.below(3)], rng.between(0, framing.frame_size), 0)
    cells.add(bit_text(mark)[rng.below(3)..])
  }

  copy cells[..length]
}

// Random bytes, or those whose cells are as near to marks as the code can make them.
fn any_data(line_code: Code, framing: Framing, frames: Size, edit rng: Rng) -> List<u8> {
  size = frames * framing.frame_size - sim.one_of([0, rng.below(framing.frame_size)])
  if rng.chance(0.5) { return rng.bytes(size) }

  length = 8 * line_code.layout().recording_size(size)
  playback.decode(line_code, packed(stray_marks(framing, length, edit rng)))
}

// What's left of a recording, what's before it, and the frames that are harmed, or whose marks are.
data Heard { cells: Text, junk: Text = "", harmed: Set<Int> = Set() }

// Takes out wire from somewhere in frame `first` or its mark, to somewhere in `last` or its mark.
// That's often whole frames, or nearly, and sometimes a dropout is left in place of some of it.
fn Heard.knot(edit self, spans: [Span], first: Size, last: Size, edit rng: Rng) {
  (earliest, latest) = (spans[first].start, spans[last + 1].start)
  var start = rng.between(earliest, spans[first + 1].start - 1)
  var end = rng.between(max(spans[last].start, start) + 1, latest)
  if rng.chance(0.3) {
    (start, end) = (earliest + rng.below(2) * rng.below(20), latest)
  }

  if rng.chance(0.2) { end = max(end - rng.below(20), start) }

  dropout = "0".repeat(if rng.chance(0.3) { rng.between(0, end - start) } else { 0 })
  @cells = "{@cells[..start]}{dropout}{@cells[end..]}"
  for number in first..=last { @harmed.add(number) }
}

// Ties knots in the frames from `first` on. Each harms up to 16, and has an intact one on each
// side.
fn Heard.knot_all(edit self, spans: [Span], first: Size, edit rng: Rng) {
  // This works from the end, so that the places still to come don't move.
  var last = spans.size - 2 - rng.below(3)
  while last >= first {
    count = min(sim.one_of([1, 1, 2, rng.between(1, 16), 16]), last - first + 1)
    @knot(spans, last - count + 1, last, edit rng)
    last -= count + rng.between(1, 3)
  }
}

fn Heard.expect_intact_frames(self, line_code: Code, frame_size: FrameSize, data: [u8]) {
  intact = List.filled_by(data.size.ceil_div(frame_size), n => n).filter(n => not @harmed.has(n))
  (cells, start_room) = (packed(@junk + @cells), @junk.size / 8 + 1)
  decoded = decode(line_code, frame_size, cells, start_room) else {
    expect intact.is_empty()
    return
  }

  // How the cells are divided makes no difference, even to the frames that are spoiled.
  for chunk_size in [7, cells.size] {
    expect decode(line_code, frame_size, cells, start_room, chunk_size) == decoded
  }

  // A recording that fits in one frame may be inside a stray one, which is then cut short.
  framing = Framing.new(line_code, frame_size)
  may_be_held = not @junk.is_empty()
    and @cells.size - framing.marks.length(:end) < framing.frame_length(frame_size)

  expect decoded.is_honest_about(data)
  for number in intact {
    (start, end) = (number * frame_size, min((number + 1) * frame_size, data.size))
    expect decoded.data.slice(start, end) == data[start..end]
    expect decoded.damage.all(stretch => stretch.last < start or stretch.first >= end)
    if end < data.size { continue }

    expect decoded.data.size == data.size
    expect decoded.ending == :exact or may_be_held and decoded.ending == :cut_short
  }
}

test "after any knots, each intact frame is right, in its own place and unreported" (
  sample: Sample,
  seed: Int,
) {
  set_time_limit(120s)
  (line_code, frame_size) = (sample.code(), sim.one_of([16, 21, 150]))
  framing = Framing.new(line_code, frame_size)
  var rng = random.new(seed)
  data = any_data(line_code, framing, rng.between(1, sim.one_of([4, 20, 70])), edit rng)
  recorded = framed(line_code, frame_size, data)
  var heard = Heard { cells: bit_text(recorded) }
  heard.knot_all(mark_spans(framing, data.size, recorded), rng.below(2), edit rng)
  heard.expect_intact_frames(line_code, frame_size, data)
}

// Anything that has no frame which would pass as one of a recording's first.
fn any_junk(line_code: Code, framing: Framing, edit rng: Rng) -> Text {
  (size, period) = (framing.frame_size, framing.period())
  var junk = ""
  for _ in 0..rng.below(4) {
    length = sim.one_of([rng.below(20), rng.below(period), period, rng.below(4 * period)])
    junk.add(match rng.below(7) {
      0 => "0".repeat(length)
      1 => bit_text(rng.bytes(length / 8))
      2 => copy leader_text(framing, length).last_bytes(length)
      3 => stray_marks(framing, length, edit rng)
      4 => bit_text(framed(line_code, size + 1, rng.bytes(rng.below(3 * size))))
      5 => copy bit_text(framed(line_code, size, rng.bytes(20 * size)))[17 * period
        + length % period..]
      else => copy bit_text(framed(line_code, size, rng.bytes(size)))[..length % (period - 100)]
    })
  }

  junk
}

test "whatever comes first, each intact frame comes back, if one of the first 17 is" (
  sample: Sample,
  seed: Int,
) {
  set_time_limit(120s)
  (line_code, frame_size) = (sample.code(), sim.one_of([16, 21, 150]))
  framing = Framing.new(line_code, frame_size)
  var rng = random.new(seed)
  harmed = sim.one_of([0, 0, 1, rng.below(17), 16])
  data = any_data(line_code, framing, harmed + sim.one_of([1, 2, 30]), edit rng)
  recorded = framed(line_code, frame_size, data)
  spans = mark_spans(framing, data.size, recorded)
  var heard = Heard { cells: bit_text(recorded) }
  heard.knot_all(spans, harmed + 1, edit rng)
  if harmed > 0 { heard.knot(spans, 0, harmed - 1, edit rng) }

  heard.junk = any_junk(line_code, framing, edit rng)
  heard.expect_intact_frames(line_code, frame_size, data)
}

test "frames before the first intact one are read from where they should be" (
  sample: Sample,
  seed: Int,
) {
  set_time_limit(120s)
  (line_code, frame_size) = (sample.code(), sim.one_of([16, 21, 150]))
  framing = Framing.new(line_code, frame_size)
  var rng = random.new(seed)
  harmed = sim.one_of([1, 2, 16])
  data = rng.bytes(harmed * frame_size + rng.between(1, 2 * frame_size))
  var flipped_only = framed(line_code, frame_size, data)
  spans = mark_spans(framing, data.size, flipped_only)

  // Each has a flip, or else its mark is wiped out.
  var cells = copy flipped_only
  for number, mark in spans[..harmed] {
    if rng.chance(0.5) {
      cells[mark.start / 8..mark.end / 8].fill(0)
    } else {
      at = rng.between(mark.end, spans[number + 1].start - 1)
      bits.flip(edit cells, at)
      bits.flip(edit flipped_only, at)
    }
  }

  junk = any_junk(line_code, framing, edit rng)
  expect decode(line_code, frame_size, packed(junk + bit_text(cells)), junk.size / 8 + 1)
    == decode(line_code, frame_size, flipped_only)
}

test "a first frame isn't taken for the only one, though half a last mark comes before its own" {
  line_code = each(Sample.all).code()
  (data, other) = (List.filled(40, u8(7)), framed(line_code, 16, List.filled(16, u8(0))))
  (cells, framing) = (framed(line_code, 16, data), Framing.new(line_code, 16))
  (full, last) = (framing.marks.length(:full) / 8, framing.marks.length(:last) / 8)
  only_first = cells[..framing.period() / 8] + cells[cells.size - full..]
  for size in 0..last {
    expect decode(line_code, 16, other[..size] + cells) == Decoded { data }
    expect decode(line_code, 16, other[..size] + only_first)?.ending == :cut_short
  }

  // Nor if a whole one is in place of its own.
  expect decode(line_code, 16, other[..last] + cells[full..]) == Decoded { data }
}

test "junk and a knot that make up for each other don't hide the frames between them" {
  line_code = each(Sample.all).code()
  period = Framing.new(line_code, 16).period() / 8
  var rng = random.new(1)
  data = rng.bytes(70)
  (cells, other) = (framed(line_code, 16, data), framed(line_code, 16, rng.bytes(400)))
  heard = concat([other[20 * period..][..period], cells[..2 * period], cells[3 * period..]])
  decoded = decode(line_code, 16, heard) else panic("it has marks")
  expect decoded.damage == [Damage { first: 32, last: 47 }] and decoded.ending == :exact
  expect decoded.data[..32] == data[..32] and decoded.data[48..] == data[48..]
}

test "flips that make a frame pass as another move nothing" {
  line_code = each(varied).code()
  framing = Framing.new(line_code, 16)
  var rng = random.new(1)
  data = rng.bytes(24 * 16)
  var cells = framed(line_code, 16, data)
  spans = mark_spans(framing, data.size, cells)
  (number, other) = each((0, 1), (0, 16), (2, 3), (2, 18), (5, 2))
  imitation = copy cells[spans[other].end / 8..spans[other + 1].start / 8]
  cells[spans[number].end / 8..][..imitation.size].copy_from(imitation)

  var heard = copy data
  heard[16 * number..][..16].copy_from(data[16 * other..][..16])
  damage = [Damage { first: 16 * number, last: 16 * number + 15 }]
  expect decode(line_code, 16, cells) == Decoded { data: heard, damage }
}

test "nor do flips that put a short last frame inside another, though every frame fails" {
  line_code = each(varied).code()
  framing = Framing.new(line_code, 400)
  (number, imitated) = each((0, 0), (0, 1), (1, 1), (1, 5), (2, 2), (2, 3))
  var cells = framed(line_code, 400, List.filled(1200, u8(7)))
  spans = mark_spans(framing, 1200, cells)
  for mark in spans[..3] { cells[mark.end / 8..][..8].fill(0) }

  other = framed(line_code, 400, List.filled(400 * imitated + 4, u8(1)))
  imitation = other[imitated * framing.period() / 8..]
  cells[spans[number].end / 8 + 20..][..imitation.size].copy_from(imitation)
  decoded = decode(line_code, 400, cells) else panic("it has marks")
  expect decoded.damage == [Damage { first: 0, last: 1199 }] and decoded.ending == :exact
}

test "another recording is past the end, though the last frame before it fails" {
  line_code = each(Sample.all).code()
  var rng = random.new(1)
  var cells = framed(line_code, 16, rng.bytes(40))
  last = mark_spans(Framing.new(line_code, 16), 40, cells)[2]
  cells[last.end / 8..][..8].fill(0)
  added = framed(line_code, 16, rng.bytes(400))
  decoded = decode(line_code, 16, cells + added) else panic("it has marks")
  expect decoded.damage == [Damage { first: 32, last: 39 }]
    and decoded.ending == :past_end(added.size)
}

test "a memo comes back from inside a frame that broke off, but the file may have been cut" {
  line_code = each(Sample.all).code()
  false_start = framed(line_code, 400, List.filled(1000, u8(7)))
  mark_size = Framing.new(line_code, 400).marks.length(:full) / 8
  expect decode(line_code, 400, false_start[..mark_size + 9] + framed(line_code, 400, "memo"))
    == Decoded { data: copy "memo".bytes, ending: :cut_short }
}

test "a wiped last mark costs nothing, though the data imitates marks" (sample: Sample, seed: Int) {
  line_code = sample.code()
  framing = Framing.new(line_code, 300)
  var rng = random.new(seed)
  data = any_data(line_code, framing, rng.between(1, 3), edit rng)
  var cells = framed(line_code, 300, data)
  spans = mark_spans(framing, data.size, cells)
  mark = spans[spans.size - 2]
  cells[mark.start / 8..mark.end / 8].fill(0)
  expect decode(line_code, 300, cells) == Decoded { data }
}
