// Encoding and decoding, as pieces that can be drafted in any order and are finished in their own.
//
// A recording is checked for damage by encoding its data again. So a piece of either kind is
// encoded, and they differ in where its data comes from and in what's written.
import ./code { Code }
import ./constraint { Rate }
import ./playback { Player, WrongSize }
import ./recording { Piece, Recorder, State }

// It decodes if it has a player.
pub type Conversion { rate: Rate, window_cells: Size, recorder: Recorder, player: Player? }

pub fn Conversion.encoding(
  line_code: Code,
  data_size: Size,
  piece_cells: Size = recording.piece_cells,
) -> Conversion {
  Conversion {
    rate: line_code.tables.rate,
    window_cells: line_code.window_cells(),
    recorder: Recorder.new(line_code, data_size, piece_cells),
    player: none,
  }
}

pub fn Conversion.decoding(
  line_code: Code,
  recording_size: Size,
  piece_cells: Size = recording.piece_cells,
) -> Conversion {
  data_size = line_code.layout().data_size(recording_size) else fail WrongSize {}
  var conversion = Conversion.encoding(line_code, data_size, piece_cells)
  conversion.player = Player.new(line_code, recording_size)
  conversion
}

pub fn Conversion.pieces(self) -> Size { @recorder.pieces() }

// The start and the end of the input that a piece is made from.
pub fn Conversion.source_range(self, number: Size) -> (Size, Size) {
  (start, end) = @recorder.data_range(number, 0)
  if @player is none { return (start, end) }

  // The last piece's own cells may all come after the data's.
  own_start = number * @recorder.piece_size
  own_end = own_start + @recorder.size_of(number)
  windows_end = end.ceil_div(@rate.data_bits) * @rate.word_bits + @window_cells.ceil_div(8)
  (min(@cells_for(start), own_start), min(max(windows_end, own_end), @recorder.recording_size))
}

// Where the windows begin for the data at this byte, which begins an eight of words.
fn Conversion.cells_for(self, data_start: Size) -> Size {
  data_start / @rate.data_bits * @rate.word_bits
}

// A piece, and the input that it's made from. It can be used again.
pub type Job {
  pub number: Size = 0,
  pub source: List<u8> = [],
  piece: Piece = Piece.new(),
  differs: Bool = false,
}

pub fn Job.new() -> Job { Job {} }

pub fn Conversion.draft(self, edit job: Job) {
  source = job.source[..]
  @recorder.draft(job.number, 0, edit job.piece, (start, edit data) => {
    if @player is some(player) {
      player.run(source[@cells_for(start) - @source_range(job.number).0..], edit data)
    } else {
      data.copy_from(source)
    }
  })

  job.differs = @differs(job)
}

// Whether a recording's piece isn't what its data gave when it was encoded again.
fn Conversion.differs(self, job: Job) -> Bool {
  if @player is none { return false }
  own_start = job.number * @recorder.piece_size - @source_range(job.number).0
  job.source[own_start..][..job.piece.cells.size] != job.piece.cells
}

// What the pieces that are finished have shown.
pub type Progress { state: State = State.start(), pub readonly is_damaged: Bool = false }

pub fn Progress.new() -> Progress { Progress {} }

pub fn Conversion.finish(self, edit job: Job, edit progress: Progress) {
  // Once damage is found, there's nothing more to learn from encoding.
  if progress.is_damaged { return }
  was_mended = @recorder.settle(edit job.piece, edit progress.state)
  progress.is_damaged = if was_mended { @differs(job) } else { job.differs }
}

// What to write for a piece that's finished.
pub fn Conversion.output(self, job: Job) -> [u8] {
  if @player is none { job.piece.cells } else { @recorder.data_of(job.number, job.piece) }
}
