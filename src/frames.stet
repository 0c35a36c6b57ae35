// Records data in frames. Each is the plain recording of its data and its check, so it needs
// nothing from the frames before it. A mark comes before each frame, and after the last, and every
// part fills whole bytes:
//
//   full mark, frame, full mark, frame, ... last mark, frame, end mark
import crc
import ./code { Code }
import ./constraint { Run }
import ./layout { Layout }
import ./marks { DataSize, Kind, Marks, max_frame }
import ./recording { Piece, Recorder }
import ./splicing { leads }
import ./tape

pub type FrameSize = Int where 16 <= it <= max_frame

pub const check_size = 4

// What recording and reading have to agree on.
pub data Framing { frame_size: FrameSize, layout: Layout, marks: Marks }

pub fn Framing.new(line_code: Code, frame_size: FrameSize) -> Framing {
  tables = line_code.tables

  // Edited tables may expect too many zeros, but only before a reversal, which any full run allows.
  lead_in = min(tables.encoder.states[0].zeros.fewest, tables.limits.longest)
  Framing { frame_size, layout: line_code.layout(), marks: Marks.new(tables.limits, lead_in) }
}

// The cells of a frame that has this much data.
pub fn Framing.frame_length(self, size: DataSize) -> Size {
  8 * @layout.recording_size(size + check_size)
}

// The cells from one mark to the next, across a full frame.
pub fn Framing.period(self) -> Size { @marks.length(:full) + @frame_length(@frame_size) }

// A CRC-32 of a full frame's size in four bytes, this frame's number from 0 in eight, and its data,
// with each number's highest byte first. So a frame fails if it's read with the wrong size, or into
// the wrong place.
pub fn Framing.check(self, number: Size, data: [u8]) -> u32 {
  place = crc.crc32(crc.crc32(0, u32(@frame_size).be_bytes()), u64(number).be_bytes())
  crc.crc32(place, data)
}

// Makes a recording as pieces of `piece_frames` frames, in any order.
pub type Framer {
  pub readonly framing: Framing,
  pub readonly data_size: Size,
  piece_frames: Size,
  last_frame: Size,
  full: Recorder,
  last: Recorder,
  full_marks: List<List<u8>>,  // by the zeros before them
}
  claim @last.line_code == @full.line_code
  claim @framing.marks.limits == @full.line_code.tables.limits
  claim @framing.marks.lead_in
    == min(@full.line_code.tables.encoder.states[0].zeros.fewest, @framing.marks.limits.longest)
  claim every zeros, mark in @full_marks {
    leads(@framing.marks.limits, zeros, mark, @framing.marks.lead_in)
  }

// Whether the cells keep the limits after a mark, and end as a mark does.
pub spec fn Framer.can_splice(self, cells: [u8]) -> Bool {
  leads(@framing.marks.limits, @framing.marks.lead_in, cells, @framing.marks.lead_in)
}

// Empty data is one frame of no bytes.
pub fn Framer.new(
  line_code: Code,
  frame_size: FrameSize,
  data_size: Size,
  piece_cells: Size = recording.piece_cells,
) -> Framer {
  claim result.framing.marks.limits == line_code.tables.limits

  framing = Framing.new(line_code, frame_size)
  last_frame = max(data_size - 1, 0) / frame_size
  longest = line_code.tables.limits.longest
  Framer {
    data_size,
    piece_frames: piece_cells / framing.period() + 1,
    last_frame,
    full: Recorder.new(line_code, frame_size + check_size),
    last: Recorder.new(line_code, data_size - last_frame * frame_size + check_size),
    full_marks: List.filled_by(longest + 1, zeros => framing.marks.make(:full, 0, zeros)),
    framing,
  }
}

pub fn Framer.pieces(self) -> Size { @last_frame / @piece_frames + 1 }

// Where a piece's data begins, which is where that of the piece before it ends.
pub fn Framer.data_start(self, piece: Size) -> Size {
  min(piece * @piece_frames * @framing.frame_size, @data_size)
}

// The cell after the mark that comes before a frame.
pub fn Framer.frame_start(self, number: Size) -> Size {
  number * @framing.period() + @framing.marks.length(@kind_before(number))
}

pub fn Framer.first_cell(self, piece: Size) -> Size {
  if piece == 0 { 0 } else { @frame_start(piece * @piece_frames) }
}

// The cells of the whole recording.
pub fn Framer.length(self) -> Size {
  @frame_start(@last_frame) + 8 * @last.recording_size + @framing.marks.length(:end)
}

fn Framer.kind_before(self, number: Size) -> Kind {
  if number < @last_frame { :full } else if number == @last_frame { :last } else { :end }
}

// The cells for a piece's data. They have the mark after each frame, and piece 0 has the first too.
pub fn Framer.record(self, piece: Size, data: [u8]) -> List<u8> {
  require piece < @pieces(), data.size == @data_start(piece + 1) - @data_start(piece)
  claim @can_splice(result)

  var cells = List<u8>(), checked = List<u8>(), frame = Piece.new()
  (first, size, lead_in) = (piece * @piece_frames, @framing.frame_size, @framing.marks.lead_in)
  if piece == 0 { @add_mark(0, lead_in, edit cells) }
  for number in first..min(first + @piece_frames, @last_frame + 1) {
    // The cells so far keep the limits, and end as the encoder's first state expects.
    invariant @can_splice(cells)

    @encode(number, data[(number - first) * size..].first_items(size), edit checked, edit frame)
    zeros = splicing.final_run(lead_in, frame.cells)
    proof {
      tape.can_be_spliced(@full.line_code.tape(checked), @framing.marks.limits, frame.cells)
      splicing.joins(@framing.marks.limits, lead_in, cells, lead_in, frame.cells, zeros)
    }

    cells.extend(frame.cells)
    @add_mark(number + 1, zeros, edit cells)
  }

  cells
}

// Leaves a frame's data and its check in `checked`, and their cells in `frame`.
fn Framer.encode(self, number: Size, data: [u8], edit checked: List<u8>, edit frame: Piece) {
  claim checked.starts_with(data) and @full.line_code.records(checked, frame.cells)

  checked.clear()
  checked.extend(data)
  checked.put_be32(@framing.check(number, data))
  recorder = if number == @last_frame { @last } else { @full }
  recorder.encode_short(checked, edit frame)
}

// Adds the mark that comes before this frame, or after the last.
fn Framer.add_mark(self, number: Size, zeros: Run, edit cells: List<u8>) {
  proved require leads(@framing.marks.limits, @framing.marks.lead_in, cells, zeros)
  claim @can_splice(cells)

  kind = @kind_before(number)
  if kind is :full {
    @splice(edit cells, zeros, @full_marks[zeros])
  } else {
    @splice(edit cells, zeros, @framing.marks.make(kind, @last.data_size - check_size, zeros))
  }
}

fn Framer.splice(self, edit cells: List<u8>, zeros: Run, mark: [u8]) {
  spec limits = @framing.marks.limits
  spec lead_in = @framing.marks.lead_in
  proved require leads(limits, lead_in, cells, zeros) and leads(limits, zeros, mark, lead_in)
  claim @can_splice(cells)

  proof splicing.joins(limits, lead_in, cells, zeros, mark, lead_in)
  cells.extend(mark)
}
