// Decodes a framed recording as its cells arrive, and notes which frames fail their checks.
import parallel
import ./bits
import ./code { Code }
import ./frames { FrameSize, Framing, check_size }
import ./layout
import ./playback { Player }
import ./tracking { Ending, Frame, Tracker }

// The first and the last byte of neighboring frames that failed their checks.
pub data Damage { first: Size, last: Size }

pub type Deframer {
  pub readonly tracker: Tracker,
  player: Player,
  pub readonly damage: List<Damage> = [],
  output_size: Size = 0,
  // Whether data may be missing, though the tracker has come to an end.
  may_be_cut: Bool = false,
}
  claim @tracker.framing.layout == @player.line_code().layout()

// The first mark should begin at cell `start`.
pub fn Deframer.new(
  line_code: Code,
  frame_size: FrameSize,
  recording_size: Size,
  start: Size = 0,
) -> Deframer {
  Deframer {
    tracker: Tracker.new(Framing.new(line_code, frame_size), start),
    player: Player.new(line_code, recording_size),
  }
}

// The cores share the frames out in this many parts.
const parts = 16

// The data of some frames, and those of them that are damaged.
type Played { data: List<u8> = [], damage: List<Damage> = [] }

// Returns the next part of the output.
pub fn Deframer.add(edit self, cells: [u8], is_final: Bool) -> List<u8> {
  found = @tracker.add(cells, is_final)
  all = parallel.filled_by(parts, part => {
    @play(found[found.size * part / parts..found.size * (part + 1) / parts])
  })

  var output = List<u8>()
  for played in all {
    output.extend(played.data)
    for frame in played.damage { @note(frame) }
  }

  if found.last() is some(frame) and frame.size == 0 and not @is_empty_data(frame) {
    @may_be_cut = true
  }

  @output_size += output.size
  output
}

// A frame of no bytes can't be reported as damaged, so it has to be sure that none were recorded.
fn Deframer.is_empty_data(self, frame: Frame) -> Bool {
  var aligned = List<u8>(), checked = List<u8>()
  @read(frame, edit aligned, edit checked)
  frame.number == 0 and (@passes(frame, checked) or @tracker.is_marked_empty(frame))
}

fn Deframer.passes(self, frame: Frame, checked: [u8]) -> Bool {
  checked.be32(frame.size) == @tracker.framing.check(frame.number, checked.first_items(frame.size))
}

// This is known once the final cells have been added.
pub fn Deframer.ending(self) -> Ending {
  if @may_be_cut { :cut_short } else { @tracker.ending() }
}

// How many frames of this much data have failed their checks, or haven't come.
pub fn Deframer.frames_lost(self, data_size: Size) -> Size {
  size = @tracker.framing.frame_size
  recorded = data_size.ceil_div(size)
  if not @tracker.has_found_mark { return recorded }

  failed =
    @damage.sum(stretch => max(min(stretch.last / size + 1, recorded) - stretch.first / size, 0))
  failed + max(recorded - @output_size.ceil_div(size), 0)
}

fn Deframer.note(edit self, frame: Damage) {
  if @damage.last()?.last == frame.first - 1 {
    @damage[@damage.size - 1].last = frame.last
  } else {
    @damage.push(frame)
  }
}

fn Deframer.play(self, found: [Frame]) -> Played {
  framing = @tracker.framing
  var played = Played {}, aligned = List<u8>(), checked = List<u8>()
  for frame in found {
    @read(frame, edit aligned, edit checked)
    data = checked.first_items(frame.size)
    played.data.extend(data)
    if data.size > 0 and not @passes(frame, checked) {
      first = frame.number * framing.frame_size
      played.damage.push(Damage { first, last: first + data.size - 1 })
    }
  }

  played
}

// Leaves a frame's data and its check in `checked`. If it's cut, that has only the bytes whose
// windows are left. `aligned` is scratch space.
fn Deframer.read(self, frame: Frame, edit aligned: List<u8>, edit checked: List<u8>) {
  spec line_code = @player.line_code()
  claim if frame.start + 8 * line_code.layout().exact_size(frame.size + check_size)
      <= 8 * @tracker.cells.size {
    checked.size == frame.size + check_size
  } by {
    layout.all_is_within(
      line_code.layout(),
      frame.size + check_size,
      8 * @tracker.cells.size - frame.start,
    )
  }

  claim every data: List<u8> {
    every cells: List<u8> {
      if line_code.records(data, cells) {
        line_code.recovers(data, cells, @tracker.cells, frame.start, checked)
      }
    }
  } by {
    code.frame_is_recovered(line_code, data, cells, @tracker.cells, frame.start, aligned, checked)
  }

  sizes = @tracker.framing.layout
  left = sizes.bytes_within(8 * @tracker.cells.size - frame.start)
  bits.resize(edit checked, min(frame.size + check_size, left))
  bits.resize(edit aligned, sizes.recording_size(checked.size))
  bits.extract(@tracker.cells, frame.start, edit aligned)
  @player.run(aligned, edit checked)
}
