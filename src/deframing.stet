// Decodes a framed recording as its cells arrive, and notes which frames fail their checks.
//
// Marks say where frames begin, but they have no numbers, and data or junk can imitate them. So the
// marks only propose frames, and the checks decide, since each covers its frame's number.
//
// 1. Guess the start. `leader.length` finds the file's first mark. If what's before it looks like a
//    leader, the recording is taken to begin at that mark, and otherwise at the file's first cell.
// 2. Follow the marks from there, each of which says where the next should be (tracking.stet). The
//    frames that they lead to are played in batches, on every core. One that passes is settled.
// 3. When a frame fails, look for an *anchor*: the next frame that passes under any number that it
//    could have (recovery.stet). If nothing is settled yet, the guess may have been wrong, so the
//    search begins at the file's first cell. Later, it begins at the failed frame, and isn't needed
//    if there's a *witness*: a frame that passes as it's numbered, with every mark on the way there
//    in its place.
// 4. With an anchor, count back from it to place the frames in between, report those that fail, and
//    go on from the anchor with step 2. With none, report the failed frame and go on from that.
import parallel
import ./bits
import ./code { Code }
import ./frames { FrameSize, Framing, check_size }
import ./layout
import ./marks { Kind, max_slip }
import ./playback { Player }
import ./tracking { Ending, Frame, Tracker }

part recovery

// The first and the last byte of neighboring frames that failed their checks.
pub data Damage { first: Size, last: Size }

pub type Deframer {
  pub readonly tracker: Tracker,
  player: Player,
  pub readonly damage: List<Damage> = [],
  output_size: Size = 0,
  // Whether data may be missing, though the tracker has come to an end.
  may_be_cut: Bool = false,
  // How many cells a batch covers, beyond the reach of a search from its first frame.
  pace: Size = 0,
  // No anchor is left before this cell of the file.
  searched: Size = 0,
}
  claim @tracker.framing.layout == @player.line_code().layout()

// The recording should begin within `start_room` bytes.
pub fn Deframer.new(
  line_code: Code,
  frame_size: FrameSize,
  recording_size: Size,
  start_room: Size = tracking.max_start,
) -> Deframer {
  Deframer {
    tracker: Tracker.new(Framing.new(line_code, frame_size), start_room),
    player: Player.new(line_code, recording_size),
  }
}

// The cores share the frames out in this many parts.
const parts = 16

// The data of some frames, and whether each passes its check.
type Played { data: List<u8> = [], passes: List<Bool> = [] }

// The frames that the marks lead to, as far as a mark that's expected at cell `end`. They're played
// before it's known how many of them can be used. `size` is the bytes of data that they gave.
type Batch { frames: List<Frame>, end: Int, played: List<Played>, passes: List<Bool>, size: Size }

// The output has the first `count` frames of a batch, and then any data that was recovered.
type Settled { count: Size, recovered: List<u8>? = none }

// Returns the next part of the output.
pub fn Deframer.add(edit self, cells: [u8], is_final: Bool) -> List<u8> {
  @tracker.add(cells, is_final)
  var output = List<u8>()
  while @next_batch() is some(batch) {
    settled = @settle(batch)
    batch.write_first(settled.count * @tracker.framing.frame_size, edit output)
    if settled.recovered is some(data) { output.extend(data) }
    @pace = @pace_after(settled)
  }

  @output_size += output.size
  output
}

// Returns none if it has to wait for more cells, or the recording has ended.
fn Deframer.next_batch(self) -> Batch? {
  length = @reach() + @pace
  found = @tracker.look_ahead(@reach(), length)
  end = (try found.first()).expected + length
  played = @play_all(found)
  var passes = List<Bool>()
  for part in played { passes.extend(part.passes) }
  Batch { frames: found, end, size: played.sum(part => part.data.size), played, passes }
}

// Long batches keep the cores busy, so they grow. But an anchor wastes the rest of its batch, and
// more damage may be near, so they begin small again after one.
fn Deframer.pace_after(self, settled: Settled) -> Size {
  if settled.recovered is not none { return 0 }
  min(2 * @pace + @tracker.framing.period(), 8 * @tracker.cells.size)
}

// Moves on through a batch, until a frame that fails has to wait or leads to an anchor.
fn Deframer.settle(edit self, batch: Batch) -> Settled {
  size = @tracker.framing.frame_size
  for at, frame in batch.frames {
    if batch.passes[at] {
      @tracker.pass(frame)
      continue
    }

    // The next batch begins with this frame, if this one has too little of what follows it.
    needed = frame.expected + @reach()
    if needed > batch.end or not @tracker.can_see(needed) { return Settled { count: at } }

    ahead = batch.frames[at..batch.frames.partition_point(later => later.expected <= needed)]
    if @recover(ahead, batch.passes[at..]) is some(data) {
      return Settled { count: at, recovered: data }
    }

    @pass_damaged(frame, min(batch.size - at * size, size))
  }

  Settled { count: batch.frames.size }
}

// Adds up to this many bytes of its data to the output.
fn Batch.write_first(self, bytes: Size, edit output: List<u8>) {
  end = output.size + bytes
  for part in @played { output.extend(part.data.first_items(end - output.size)) }
}

// Moves on from a frame that has failed its check, and has given this many bytes.
fn Deframer.pass_damaged(edit self, frame: Frame, bytes: Size) {
  @tracker.pass(frame)
  if bytes > 0 {
    @note(frame.number, bytes)
  } else if not @is_empty_data(frame) {
    // There are no bytes to name, but some may have been recorded.
    @may_be_cut = true
  }
}

// Whether the frame's mark and the file's length both show that nothing was recorded.
fn Deframer.is_empty_data(self, frame: Frame) -> Bool {
  frame.number == 0
    and @tracker.ending() is :exact
    and @tracker.framing.marks.says_empty(@tracker.cells, frame.start)
}

inline fn Deframer.passes(self, frame: Frame, checked: [u8]) -> Bool {
  checked.be32(frame.size) == @tracker.framing.check(frame.number, checked.first_items(frame.size))
}

// This is known once the final cells have been added.
pub fn Deframer.ending(self) -> Ending {
  if @may_be_cut { :cut_short } else { @tracker.ending() }
}

// How many frames of this much data have failed their checks, or haven't come.
pub fn Deframer.frames_lost(self, data_size: Size) -> Size {
  size = @tracker.framing.frame_size
  recorded = data_size.ceil_div(size)
  if not @tracker.has_found_mark() { return recorded }

  failed =
    @damage.sum(stretch => max(min(stretch.last / size + 1, recorded) - stretch.first / size, 0))
  failed + max(recorded - @output_size.ceil_div(size), 0)
}

fn Deframer.note(edit self, number: Size, bytes: Size) {
  first = number * @tracker.framing.frame_size
  if @damage.last()?.last == first - 1 {
    @damage[@damage.size - 1].last += bytes
  } else {
    @damage.push(Damage { first, last: first + bytes - 1 })
  }
}

fn Deframer.play_all(self, found: [Frame]) -> List<Played> {
  parallel.filled_by(parts, part => {
    @play(found[found.size * part / parts..found.size * (part + 1) / parts])
  })
}

fn Deframer.play(self, found: [Frame]) -> Played {
  var played = Played {}, aligned = List<u8>(), checked = List<u8>()
  for frame in found {
    @read(frame, edit aligned, edit checked)
    played.data.extend(checked.first_items(frame.size))
    played.passes.push(@passes(frame, checked))
  }

  played
}

// Leaves a frame's data and its check in `checked`. If it's cut, that has only the bytes whose
// windows are left. `aligned` is scratch space.
inline fn Deframer.read(self, frame: Frame, edit aligned: List<u8>, edit checked: List<u8>) {
  spec line_code = @player.line_code()
  claim if frame.start + 8 * line_code.layout().exact_size(frame.size + check_size)
      <= 8 * @tracker.cells.size {
    checked.size == frame.size + check_size
  } by {
    layout.all_is_within(
      line_code.layout(),
      frame.size + check_size,
      8 * @tracker.cells.size - frame.start,
    )
  }

  claim every data: List<u8> {
    every cells: List<u8> {
      if line_code.records(data, cells) {
        line_code.recovers(data, cells, @tracker.cells, frame.start, checked)
      }
    }
  } by {
    code.frame_is_recovered(line_code, data, cells, @tracker.cells, frame.start, aligned, checked)
  }

  sizes = @tracker.framing.layout
  left = sizes.bytes_within(8 * @tracker.cells.size - frame.start)
  bits.resize(edit checked, min(frame.size + check_size, left))
  bits.resize(edit aligned, sizes.recording_size(checked.size))
  bits.extract(@tracker.cells, frame.start, edit aligned)
  @player.run(aligned, edit checked)
}
