import random
import ./samples { Sample, bit_text, framed, packed, slipped }

// Returns each frame's first cell and its size, and how the recording ends.
fn track(framing: Framing, cells: [u8], chunk: Size) -> (List<(Int, Int)>, Ending) {
  var tracker = Tracker.new(framing, 0), places = List<(Int, Int)>()
  for at in 0..=cells.size by chunk {
    tracker.add(cells[at..].first_items(chunk), at + chunk > cells.size)
    for frame in tracker.look_ahead(0, 8 * cells.size) {
      expect frame.number == places.size
      places.push((tracker.dropped() + frame.start, frame.size))
      tracker.pass(frame)
    }
  }

  (places, tracker.ending())
}

// Where the frames of 100 bytes are, if those from `first_moved` on have moved by `shift` cells.
fn expected(framing: Framing, first_moved: Size, shift: Int) -> List<(Int, Int)> {
  List.filled_by(7, number => {
    start = number * framing.period() + if number < first_moved { 0 } else { shift }
    if number < 6 {
      (start + framing.marks.length(:full), 16)
    } else {
      (start + framing.marks.length(:last), 4)
    }
  })
}

test "frames are found after a slip, even a long one, however the cells arrive" {
  line_code = each(Sample.all).code()
  framing = Framing.new(line_code, 16)
  var rng = random.new(1)
  recorded = bit_text(framed(line_code, 16, rng.bytes(100)))
  for slip in [0, 1, -1, 8, -8, 9, 100, -100] {
    cells = packed(slipped(recorded, 3 * framing.period() - 120, slip, edit rng))
    for chunk in [1, 77, cells.size + 1] {
      expect track(framing, cells, chunk) == (expected(framing, 3, slip), :exact)
    }
  }
}

test "frames are found though any one mark is wiped out" {
  line_code = each(Sample.all).code()
  framing = Framing.new(line_code, 16)
  var rng = random.new(1)
  recorded = framed(line_code, 16, rng.bytes(100))
  for number in 0..8 {
    kind: Kind = match number {
      0..=5 => :full
      6 => :last
      else => :end
    }

    size = framing.marks.length(kind) / 8
    start = if kind is :end { recorded.size - size } else { number * framing.period() / 8 }
    var cells = copy recorded
    cells[start..][..size].fill(0)
    expect track(framing, cells, 5) == (expected(framing, 0, 0), :exact)
  }
}
