// Carries data over the wire, as a plain recording or uncoded, and counts what went wrong.
//
// The recording is made, played and decoded a piece at a time, on every core. A reversal can be
// heard in another piece than its own, and flips are chosen only once all has been played. So the
// pieces that those fall in are done again at the end.
import parallel
import random { Rng }
import ./bits
import ./code { Code }
import ./constraint
import ./draws { Draws }
import ./recording { Piece, Recorder, State }
import ./simulation { Crossing, Leg, Outcome, Outcomes, Setup, Source }
import ./tally { Judge, Tally }
import ./wire { History }

pub fn both(line_code: Code, source: Source, setup: Setup, edit rng: Rng) -> Outcomes {
  Outcomes {
    data_size: source.size(),
    coded: coded(line_code, source, setup, edit rng),
    uncoded: uncoded(source, setup, edit rng),
  }
}

fn coded(
  line_code: Code,
  source: Source,
  setup: Setup,
  edit rng: Rng,
  piece_cells: Size = recording.piece_cells,
) -> Outcome {
  recorder = Recorder.new(line_code, source.size(), piece_cells)
  piecewise = Piecewise {
    crossing: Crossing.coded(setup, line_code, 8 * recorder.recording_size, rng),
    source,
    size: recorder.recording_size,
    piece_size: recorder.piece_size,
    overlap: line_code.window_cells().ceil_div(8),
    coder: Coder { judge: Judge.new(line_code, recorder.recording_size), recorder },
  }

  piecewise.run(edit rng)
}

fn uncoded(
  source: Source,
  setup: Setup,
  edit rng: Rng,
  piece_cells: Size = recording.piece_cells,
) -> Outcome {
  piecewise = Piecewise {
    crossing: Crossing.uncoded(setup, 8 * source.size(), rng),
    source,
    size: source.size(),
    piece_size: piece_cells / 8 + 1,
    overlap: 0,
    coder: none,
  }

  piecewise.run(edit rng)
}

type Coder { recorder: Recorder, judge: Judge }

// A crossing whose pieces are each judged alone. Sizes are in bytes of cells. A piece is played
// with `overlap` more after it, for its last windows.
type Piecewise {
  crossing: Crossing,
  source: read Source,
  size: Size,
  piece_size: Size,
  overlap: Size,
  coder: Coder?,
}

// What a piece needs from those before it.
data Entry { state: State = State.start(), history: History = History {} }

// The work on one piece, which any core may take up. It can be used again.
type Job {
  number: Size = 0,
  is_joined: Bool = false,
  piece: Piece = Piece.new(),
  uncoded: List<u8> = [],
  leg: Leg = Leg {},
  tally: Tally = Tally {},
}

// The errors in a piece that are known only once all has been played. Each is a bitmap of its
// cells, or is empty.
type LateErrors { strays: List<u8> = [], flips: List<u8> = [] }

// How many pieces may be worked on at once, and how many may wait for their turn to be joined.
const max_running = 8
const max_waiting = 2

// The first `entries.size` pieces have been joined, and `entry` is for the next.
type Agenda {
  started: Size = 0,
  waiting: List<Job> = [],
  joined: Deque<Job> = Deque(),
  spare: List<Job> = [],
  entry: Entry = Entry {},
  entries: List<Entry> = [],
  tallies: List<Tally>,
  late_errors: List<LateErrors>,
}

fn Piecewise.run(self, edit rng: Rng) -> Outcome {
  count = @size.ceil_div(@piece_size)
  var agenda = parallel.work_through(
    Agenda {
      tallies: List.filled(count, Tally {}),
      late_errors: List.filled(count, LateErrors {}),
    },
    at_once: max_running,
    next: (edit agenda) => agenda.next(),
    run: (take given) => {
      var job = given
      if job.is_joined { @play(edit job, LateErrors {}) } else { @record(edit job) }
      job
    },
    finish: (edit agenda, take job) => @finish(edit agenda, job),
  )

  history = agenda.entry.history
  @crossing.choose_flips(history, edit rng, cell => @for_pieces_with(cell, (number, place) => {
    edit bitmap = agenda.late_errors[number].flips
    bitmap.grow_to(@played_size(number), 0)
    bits.flip(edit bitmap, place)
  }))

  tallies = parallel.filled_by(count, number => {
    late = agenda.late_errors[number]
    if late.strays.is_empty() and late.flips.is_empty() { return agenda.tallies[number] }

    var job = Job { number }, entry = copy agenda.entries[number]
    @record(edit job)
    @join(edit job, edit entry)
    @play(edit job, late)
    job.tally
  })

  var tally = Tally {}
  for part in tallies { tally.add(part) }
  @crossing.outcome(history, tally)
}

fn Agenda.next(edit self) -> Job? {
  if @joined.pop_front() is some(job) { return job }
  if @started == @tallies.size or @waiting.size >= max_waiting { return none }

  var job = @spare.pop() else Job {}
  (job.number, job.is_joined) = (@started, false)
  @started += 1
  job
}

fn Piecewise.finish(self, edit agenda: Agenda, take job: Job) {
  if job.is_joined {
    agenda.tallies[job.number] = job.tally
    for cell in job.leg.strays {
      @for_pieces_with(cell, (number, place) => {
        if number != job.number {
          edit bitmap = agenda.late_errors[number].strays
          bitmap.grow_to(@played_size(number), 0)
          bits.set(edit bitmap, place)
        }
      })
    }

    agenda.spare.push(job)
    return
  }

  agenda.waiting.push(job)
  while agenda.waiting.find_where(other => other.number == agenda.entries.size) is some(at) {
    var next = agenda.waiting.swap_remove(at)
    agenda.entries.push(agenda.entry)
    @join(edit next, edit agenda.entry)
    agenda.joined.push_back(next)
  }
}

// Calls `visit` for each piece that plays a cell, with its place there.
fn Piecewise.for_pieces_with(self, cell: Size, visit: fn(Size, Size)) {
  first = max(cell / 8 - @overlap, 0) / @piece_size
  for number in first..=cell / 8 / @piece_size { visit(number, cell - 8 * number * @piece_size) }
}

fn Piecewise.own_size(self, number: Size) -> Size { min(@piece_size, @size - number * @piece_size) }

fn Piecewise.played_size(self, number: Size) -> Size {
  min(@piece_size + @overlap, @size - number * @piece_size)
}

fn Piecewise.record(self, edit job: Job) {
  if @coder is some(coder) {
    // The longest run shows where the next reversal is.
    overhang = @overlap + (constraint.max_run + 1).ceil_div(8)
    coder.recorder.draft(
      job.number,
      overhang,
      edit job.piece,
      (start, edit data) => @source.fill(start, edit data, edit job.leg.scratch),
    )
  } else {
    bits.resize(edit job.uncoded, @own_size(job.number))
    @source.fill(job.number * @piece_size, edit job.uncoded, edit job.leg.scratch)
  }

  @survey(edit job)
}

fn Piecewise.survey(self, edit job: Job) {
  (start, size) = (job.number * @piece_size, @played_size(job.number))
  cells = if @coder is none { job.uncoded[..] } else { job.piece.cells[..] }
  following = if @coder is not none {
    bits.next_one(cells, 8 * size)
  } else if bits.next_one(cells, 0) is not none {
    @first_reversal(start + size, edit job.leg.scratch).map(bit => 8 * size + bit)
  } else {
    // Silence has no use for it, and a long one mustn't be searched once for each of its pieces.
    none
  }

  @crossing.machine.survey(
    cells[..size],
    8 * start,
    @own_size(job.number),
    following,
    edit job.leg.stretch,
  )
}

// The first reversal of uncoded data at or after this byte, counting from there.
fn Piecewise.first_reversal(self, start: Size, edit scratch: Draws) -> Int? {
  step = 4096
  simulation.first_reversal((@size - start).ceil_div(step), (part, edit cells) => {
    at = start + part * step
    bits.resize(edit cells, min(step, @size - at))
    @source.fill(at, edit cells, edit scratch)
  })
}

fn Piecewise.join(self, edit job: Job, edit entry: Entry) {
  if @coder is some(coder) and coder.recorder.settle(edit job.piece, edit entry.state) {
    @survey(edit job)
  }

  job.leg.stretch.join(edit entry.history)
  job.is_joined = true
}

fn Piecewise.play(self, edit job: Job, late: LateErrors) {
  cells = if @coder is none { job.uncoded[..] } else { job.piece.cells[..@played_size(job.number)] }
  @crossing.play(cells, edit job.leg, @overlap)

  edit heard = job.leg.stretch.heard
  for at, byte in late.strays { heard[at] |= byte }
  for at, byte in late.flips { heard[at] ^= byte }
  job.tally = if @coder is some(coder) {
    coder.judge.tally(
      cells,
      heard,
      @own_size(job.number),
      coder.recorder.data_of(job.number, job.piece),
    )
  } else {
    Tally.uncoded(cells, heard)
  }
}
