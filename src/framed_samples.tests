// What deframing.tests and recovery.tests share.
import random { Rng }
import ./bits
import ./code { Code }
import ./deframing { Damage, Deframer }
import ./frames { FrameSize, Framing }
import ./leader { Leader }
import ./marks { Kind, max_flips }
import ./samples { bit_text }
import ./tracking { Ending }

pub data Decoded { data: List<u8>, damage: List<Damage> = [], ending: Ending = :exact }

// Returns none if no mark is found. With the real room for a start, all would wait for the end.
pub fn decode(
  line_code: Code,
  frame_size: FrameSize,
  cells: [u8],
  start_room: Size = 2000,
  chunk_size: Size = 300,
) -> Decoded? {
  var deframer = Deframer.new(line_code, frame_size, cells.size, start_room), data = List<u8>()
  for chunk in cells.chunks(chunk_size) { data.append(deframer.add(chunk, false)) }
  data.append(deframer.add([], true))
  if not deframer.tracker.has_found_mark() { return none }
  Decoded { data, damage: deframer.damage, ending: deframer.ending() }
}

// Whether each wrong byte is called damaged, and missing ones are owned up to.
pub fn Decoded.is_honest_about(self, data: [u8]) -> Bool {
  for at, byte in @data {
    is_reported = @damage.any(stretch => stretch.first <= at <= stretch.last)
    if data.get(at) != byte and not is_reported { return false }
  }

  @data.size >= data.size or @damage.size > 0 or @ending == :cut_short
}

// Where a mark begins and ends.
pub data Span { start: Size, end: Size }

// Mark n comes before frame n.
pub fn mark_spans(framing: Framing, data_size: Size, cells: [u8]) -> List<Span> {
  count = max(data_size.ceil_div(framing.frame_size), 1)
  List.filled_by(count, number => {
    start = number * framing.period()
    Span {
      start,
      end: start + framing.marks.length(if number < count - 1 { :full } else { :last }),
    }
  }) + [Span { start: 8 * cells.size - framing.marks.length(:end), end: 8 * cells.size }]
}

pub fn leader_text(framing: Framing, size: Size) -> Text {
  bit_text(Leader.new(framing.marks, size).cells)
}

// Flips as many cells of each mark as are allowed. It flips a few in some frames, and in others all
// that it takes to fill them with imitations of marks.
pub fn flipped(framing: Framing, spans: [Span], recorded: [u8], edit rng: Rng) -> List<u8> {
  var cells = copy recorded
  for number, mark in spans {
    for _ in 0..max_flips { bits.flip(edit cells, rng.between(mark.start, mark.end - 1)) }
    next = spans.get(number + 1) else break
    edit frame = cells[mark.end / 8..next.start / 8]
    match rng.below(4) {
      0 => for _ in 0..rng.between(1, 3) { bits.flip(edit frame, rng.below(8 * frame.size)) }
      1 => {
        imitation = framing.marks.make(Kind.all[rng.below(3)], rng.below(16), 0)
        bits.extract(
          List.filled(frame.size / imitation.size + 2, imitation).flatten(),
          rng.below(9),
          edit frame,
        )
      }
      else => {}
    }
  }

  cells
}
