// Carries data over the wire, with a code or without, and counts what went wrong.
//
// The recording is made, played and decoded a piece at a time, on every core. A reversal can be
// heard in another piece than its own, and flips are chosen only once all has been played. So the
// pieces that those fall in are done again at the end.
import parallel
import random { Rng }
import ./bits
import ./code { Code }
import ./constraint
import ./dictation { Dictation }
import ./draws { Draws }
import ./recording { Piece, Recorder, State }
import ./tally { Judge, Tally }
import ./wire { History, Machine, Stretch, Wire }

pub type Density = F64 where 0.0 < it <= F64.max_value(), "has to be above 0, and finite"

// `density` is in data bits per millimeter, so that any code uses about the same length of wire.
// `flips` cells are chosen at random and flipped, on top of what the wire does.
pub data Setup { steel: Wire, density: Density, flips: Size }

pub data Outcome {
  cells: Int,
  cell_length: F64,   // in micrometers
  runs: (Int, Int)?,  // the shortest and longest between two reversals, as recorded
  tally: Tally,
  damaged_frames: Size? = none,
}

pub type Source = given(List<u8>) | made_up(Dictation)

pub fn Source.size(self) -> Size {
  match self {
    :given(bytes) => bytes.size
    :made_up(dictation) => dictation.size
  }
}

fn Source.fill(self, start: Size, edit part: [u8], edit scratch: Draws) {
  match self {
    :given(bytes) => part.copy_from(bytes[start..][..part.size])
    :made_up(dictation) => dictation.fill(start, edit part, edit scratch)
  }
}

// The first one at or after this byte, counting from there.
fn Source.next_one(self, start: Size, edit scratch: Draws) -> Int? {
  var part = [u8(0); 4096]
  for at in start..@size() by part.size {
    size = min(part.size, @size() - at)
    @fill(at, edit part[..size], edit scratch)
    if bits.next_one(part[..size], 0) is some(bit) { return 8 * (at - start) + bit }
  }

  none
}

pub fn coded(
  line_code: Code,
  source: Source,
  setup: Setup,
  edit rng: Rng,
  piece_cells: Size = recording.piece_cells,
) -> Outcome {
  recorder = Recorder.new(line_code, source.size(), piece_cells)
  cell_length = 1000.0 * line_code.tables.rate.fraction() / setup.density
  crossing = Crossing {
    source,
    size: recorder.recording_size,
    piece_size: recorder.piece_size,
    overlap: line_code.window_cells().ceil_div(8),
    machine: Machine.new(
      setup.steel,
      cell_length,
      8 * recorder.recording_size,
      rng,
      line_code.tables.limits.shortest,
    ),
    coder: Coder { judge: Judge.new(line_code, recorder.recording_size), recorder },
  }

  crossing.run(cell_length, setup.flips, edit rng)
}

// Records each data bit as one cell.
pub fn uncoded(
  source: Source,
  setup: Setup,
  edit rng: Rng,
  piece_cells: Size = recording.piece_cells,
) -> Outcome {
  cell_length = 1000.0 / setup.density
  crossing = Crossing {
    source,
    size: source.size(),
    piece_size: piece_cells / 8 + 1,
    overlap: 0,
    machine: Machine.new(setup.steel, cell_length, 8 * source.size(), rng),
    coder: none,
  }

  crossing.run(cell_length, setup.flips, edit rng)
}

type Coder { recorder: Recorder, judge: Judge }

// Sizes are in bytes of cells. A piece is played with `overlap` more after it, for its last
// windows.
type Crossing {
  source: read Source,
  size: Size,
  piece_size: Size,
  overlap: Size,
  machine: Machine,
  coder: Coder?,
}

// What a piece needs from those before it.
data Entry { state: State = State.start(), history: History = History {} }

// One piece on its way across. It can be used again.
type Leg {
  number: Size = 0,
  is_joined: Bool = false,
  piece: Piece = Piece.new(),
  uncoded: List<u8> = [],
  stretch: Stretch = Stretch.new(),
  scratch: Draws = Draws.new(),
  tally: Tally = Tally {},
  // The cells where its reversals were heard, if another piece has them.
  strays: List<Int> = [],
}

// What has to be done to a piece's cells after it's played. Each is a bitmap of them, or is empty.
type Marks { strays: List<u8> = [], flips: List<u8> = [] }

// How many pieces may be worked on at once, and how many may wait for their turn to be joined.
const max_running = 8
const max_waiting = 2

// The first `entries.size` pieces have been joined, and `entry` is for the next.
type Agenda {
  started: Size = 0,
  waiting: List<Leg> = [],
  joined: Deque<Leg> = Deque(),
  spare: List<Leg> = [],
  entry: Entry = Entry {},
  entries: List<Entry> = [],
  tallies: List<Tally>,
  marks: List<Marks>,
}

fn Crossing.run(self, cell_length: F64, flips: Size, edit rng: Rng) -> Outcome {
  count = @size.ceil_div(@piece_size)
  var agenda = parallel.work_through(
    Agenda { tallies: List.filled(count, Tally {}), marks: List.filled(count, Marks {}) },
    at_once: max_running,
    next: (edit agenda) => agenda.next(),
    run: (take given) => {
      var leg = given
      if leg.is_joined { @play(edit leg, Marks {}) } else { @record(edit leg) }
      leg
    },
    finish: (edit agenda, take leg) => @finish(edit agenda, leg),
  )

  rng = draws.skip(rng, agenda.entry.history.draws)
  if @size > 0 {
    for _ in 0..flips {
      @for_pieces_with(rng.below(8 * @size), (number, place) => {
        @mark(edit agenda.marks[number].flips, number, (edit marks) => bits.flip(edit marks, place))
      })
    }
  }

  tallies = parallel.filled_by(count, number => {
    marks = agenda.marks[number]
    if marks.strays.is_empty() and marks.flips.is_empty() { return agenda.tallies[number] }

    var leg = Leg { number }, entry = copy agenda.entries[number]
    @record(edit leg)
    @join(edit leg, edit entry)
    @play(edit leg, marks)
    leg.tally
  })

  var tally = Tally {}
  for part in tallies { tally.add(part) }
  Outcome { cells: 8 * @size, cell_length, runs: agenda.entry.history.runs?.range, tally }
}

fn Agenda.next(edit self) -> Leg? {
  if @joined.pop_front() is some(leg) { return leg }
  if @started == @tallies.size or @waiting.size >= max_waiting { return none }

  var leg = @spare.pop() else Leg {}
  (leg.number, leg.is_joined) = (@started, false)
  @started += 1
  leg
}

fn Crossing.finish(self, edit agenda: Agenda, take leg: Leg) {
  if leg.is_joined {
    agenda.tallies[leg.number] = leg.tally
    for cell in leg.strays {
      @for_pieces_with(cell, (number, place) => {
        if number != leg.number {
          @mark(
            edit agenda.marks[number].strays,
            number,
            (edit marks) => bits.set(edit marks, place),
          )
        }
      })
    }

    agenda.spare.push(leg)
    return
  }

  agenda.waiting.push(leg)
  while agenda.waiting.find_where(other => other.number == agenda.entries.size) is some(at) {
    var next = agenda.waiting.swap_remove(at)
    agenda.entries.push(agenda.entry)
    @join(edit next, edit agenda.entry)
    agenda.joined.push_back(next)
  }
}

// Calls `visit` for each piece that plays a cell, with its place there.
fn Crossing.for_pieces_with(self, cell: Size, visit: fn(Size, Size)) {
  first = max(cell / 8 - @overlap, 0) / @piece_size
  for number in first..=cell / 8 / @piece_size { visit(number, cell - 8 * number * @piece_size) }
}

fn Crossing.mark(self, edit bitmap: List<u8>, number: Size, change: fn(edit [u8])) {
  bitmap.grow_to(@played_size(number), 0)
  change(edit bitmap)
}

fn Crossing.own_size(self, number: Size) -> Size { min(@piece_size, @size - number * @piece_size) }

fn Crossing.played_size(self, number: Size) -> Size {
  min(@piece_size + @overlap, @size - number * @piece_size)
}

fn Crossing.record(self, edit leg: Leg) {
  if @coder is some(coder) {
    // The longest run shows where the next reversal is.
    overhang = @overlap + (constraint.max_run + 1).ceil_div(8)
    coder.recorder.draft(
      leg.number,
      overhang,
      edit leg.piece,
      (start, edit data) => @source.fill(start, edit data, edit leg.scratch),
    )
  } else {
    bits.resize(edit leg.uncoded, @own_size(leg.number))
    @source.fill(leg.number * @piece_size, edit leg.uncoded, edit leg.scratch)
  }

  @survey(edit leg)
}

fn Crossing.survey(self, edit leg: Leg) {
  (start, size) = (leg.number * @piece_size, @played_size(leg.number))
  cells = if @coder is none { leg.uncoded[..] } else { leg.piece.cells[..] }
  following = if @coder is not none {
    bits.next_one(cells, 8 * size)
  } else if bits.next_one(cells, 0) is not none {
    @source.next_one(start + size, edit leg.scratch).map(bit => 8 * size + bit)
  } else {
    // Silence has no use for it, and a long one mustn't be searched once for each of its pieces.
    none
  }

  @machine.survey(cells[..size], 8 * start, @own_size(leg.number), following, edit leg.stretch)
}

fn Crossing.join(self, edit leg: Leg, edit entry: Entry) {
  if @coder is some(coder) and coder.recorder.settle(edit leg.piece, edit entry.state) {
    @survey(edit leg)
  }

  leg.stretch.join(edit entry.history)
  leg.is_joined = true
}

fn Crossing.play(self, edit leg: Leg, marks: Marks) {
  (start, own_size) = (8 * leg.number * @piece_size, @own_size(leg.number))
  cells = if @coder is none { leg.uncoded[..] } else { leg.piece.cells[..@played_size(leg.number)] }
  leg.strays = @machine.play(cells, edit leg.stretch, edit leg.scratch)

  edit heard = leg.stretch.heard
  for cell in leg.strays {
    if 0 <= cell - start < 8 * heard.size { bits.set(edit heard, cell - start) }
  }

  leg.strays.retain(cell => not (8 * @overlap <= cell - start < 8 * own_size))
  for at, byte in marks.strays { heard[at] |= byte }
  for at, byte in marks.flips { heard[at] ^= byte }
  leg.tally = if @coder is some(coder) {
    coder.judge.tally(cells, heard, own_size, coder.recorder.data_of(leg.number, leg.piece))
  } else {
    Tally.uncoded(cells, heard)
  }
}
