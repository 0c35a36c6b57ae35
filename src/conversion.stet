// Encoding and decoding, as pieces that can be drafted in any order and are finished in their own.
//
// A recording is checked for damage by encoding its data again. So a piece of either kind is
// encoded, and they differ in where its data comes from and in what's written.
import ./bits
import ./code { Code }
import ./constraint { Rate }
import ./playback { Player, WrongSize }
import ./recording { Piece, Recorder, State }
import ./retracing { Retracer }

part proofs/conversion

// How many cells a piece has. Larger ones are no quicker, since writing them takes the most time.
const usual_piece = 1 << 19

// It decodes if it has a player. `overhang` is the bytes that a piece's last windows reach past it.
pub type Conversion {
  rate: Rate,
  recorder: Recorder,
  overhang: Size = 0,
  player: Player? = none,
  retracer: Retracer? = none,
}
  claim @rate == @recorder.line_code.tables.rate
  claim if @player is some(player) {
    player.line_code() == @recorder.line_code
      and 8 * @overhang >= @recorder.line_code.window_words() * @rate.word_bits
  } else {
    @overhang == 0 and @retracer is none
  }

pub spec fn Conversion.line_code(self) -> Code { @recorder.line_code }

pub spec fn Conversion.is_decoding(self) -> Bool { @player is not none }

pub spec fn Conversion.input_size(self) -> Int {
  if @is_decoding() { @recorder.recording_size } else { @recorder.data_size }
}

// Whether this is the right output for the input.
pub spec fn Conversion.gives(self, input: [u8], output: [u8]) -> Bool {
  if @is_decoding() {
    @line_code().plays(input, output)
  } else {
    @line_code().records(input, output)
  }
}

pub fn Conversion.encoding(
  line_code: Code,
  data_size: Size,
  piece_cells: Size = usual_piece,
) -> Conversion {
  claim result.line_code() == line_code
    and not result.is_decoding()
    and result.input_size() == data_size

  Conversion {
    rate: line_code.tables.rate,
    recorder: Recorder.new(line_code, data_size, piece_cells),
  }
}

pub fn Conversion.decoding(
  line_code: Code,
  recording_size: Size,
  piece_cells: Size = usual_piece,
) -> Conversion {
  claim if succeeds {
    result.line_code() == line_code
      and result.is_decoding()
      and result.input_size() == recording_size
  }

  claim if fails {
    every size: Size { line_code.layout().exact_size(size) != recording_size }
  }

  data_size = line_code.layout().data_size(recording_size) else fail WrongSize {}
  var conversion = Conversion.encoding(line_code, data_size, piece_cells)
  player = Player.new(line_code, recording_size)
  lookups = player.lookups()
  (conversion.player, conversion.overhang) = (player, line_code.window_cells().ceil_div(8))

  // A retracer's step costs about three lookups, and has up to eight words.
  if conversion.pieces() > 4
      and lookups > 3.0 / 8.0
      and Retracer.new(line_code) is some(retracer)
      and lookups > 3.0 / F64(retracer.words) {
    conversion.retracer = retracer
  }

  conversion
}

pub fn Conversion.pieces(self) -> Size { @recorder.pieces() }

// The start and the end of the input that a piece is made from.
pub fn Conversion.source_range(self, number: Size) -> (Size, Size) {
  claim result.0 == @input_range(number).0 and result.1 == @input_range(number).1

  (start, end) = @recorder.data_range(number, @overhang)
  if @player is none { return (start, end) }

  // The last piece's own cells may all come after the data's.
  own_start = number * @recorder.piece_size
  last_window =
    max(end.ceil_div(@rate.data_bits) * @rate.word_bits, own_start + @recorder.piece_size)
  (min(@cells_for(start), own_start), min(last_window + @overhang, @recorder.recording_size))
}

// Where the windows begin for the data at this byte, which begins an eight of words.
fn Conversion.cells_for(self, data_start: Size) -> Size {
  data_start / @rate.data_bits * @rate.word_bits
}

// A piece, and the input that it's made from. It can be used again.
pub type Job {
  pub number: Size = 0,
  pub source: List<u8> = [],
  piece: Piece = Piece.new(),
  differs: Bool = false,
}

pub fn Job.new() -> Job { Job {} }

pub fn Conversion.draft(self, edit job: Job) {
  claim job.number == old job.number and job.source == old job.source
  claim every input: List<u8> {
    if @has_source(old job, input) { @has_drafted(job, input) }
  }

  if @retracer is some(retracer) {
    @draft_by(edit job, (cells, edit data) => retracer.run(cells, edit data))

    // If what's retraced encodes to the same cells, window for window, it's what the decoder gives.
    if not job.differs {
      prove every input: List<u8> {
        if @has_source(job, input) { @has_drafted(job, input) }
      } by {
        same_cells_are_decoded(self, job, input)
      }

      return
    }
  }

  @draft_exactly(edit job)
}

fn Conversion.draft_exactly(self, edit job: Job) {
  claim job.number == old job.number and job.source == old job.source
  claim every input: List<u8> {
    if @has_source(old job, input) { @has_drafted(job, input) }
  }

  if @player is some(player) {
    @draft_by(edit job, (cells, edit data) => player.run(cells, edit data))
    prove every input: List<u8> {
      if @has_source(job, input) { @has_drafted(job, input) }
    } by {
      played_piece_is_decoded(self, job, input)
    }
  } else {
    source = job.source[..]
    @recorder.draft(job.number, 0, edit job.piece, (_, edit data) => data.copy_from(source))
    job.differs = false
  }
}

inline fn Conversion.draft_by(self, edit job: Job, decode: fn([u8], edit [u8])) {
  (source, source_start) = (job.source[..], @source_range(job.number).0)
  @recorder.draft(job.number, @overhang, edit job.piece, (start, edit data) => {
    decode(source[@cells_for(start) - source_start..], edit data)
  })

  job.differs = @differs(job)
}

// Whether a recording's piece isn't what its data gave when it was encoded again.
fn Conversion.differs(self, job: Job) -> Bool {
  own_start = job.number * @recorder.piece_size - @source_range(job.number).0
  job.source[own_start..][..job.piece.cells.size] != job.piece.cells
}

// What the pieces that are finished have shown.
pub type Progress { state: State = State.start(), pub readonly is_damaged: Bool = false }

pub fn Progress.new() -> Progress { Progress {} }

pub fn Conversion.finish(self, edit job: Job, edit progress: Progress) {
  claim every input: List<u8> {
    every written: Written {
      if @has_drafted(old job, input)
          and @has_output(input, old job.number, written.bytes, old progress) {
        @has_output(input, old job.number + 1, written.bytes + @output_of(job), progress)
      }
    }
  } by {
    if @is_decoding() {
      one_more_decoded(self, job, input, written.bytes)
    } else {
      recording.one_more_piece(
        @recorder,
        input,
        job.number,
        written.bytes,
        (old progress).state,
        job.piece,
        progress.state,
      )
    }
  }

  // Once damage is found, there's nothing more to learn from encoding.
  if progress.is_damaged { return }
  before = progress.state
  if @recorder.settle(edit job.piece, edit progress.state) and @player is not none {
    job.differs = @differs(job)

    // A wrong guess could have hidden a slip in retracing the data that comes before the piece's.
    if job.differs and @retracer is not none {
      @draft_exactly(edit job)
      progress.state = before
      _ = @recorder.settle(edit job.piece, edit progress.state)
      job.differs = @differs(job)
    }
  }

  progress.is_damaged = job.differs
}

// What to write for a piece that's finished.
pub fn Conversion.output(self, job: Job) -> [u8] {
  claim result == @output_of(job)

  if @player is none { job.piece.cells } else { @recorder.data_of(job.number, job.piece) }
}
