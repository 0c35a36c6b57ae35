// Converts a long file a piece at a time. One core reads and writes while the others draft.
import file_changes
import io
import parallel
import ./recording { Piece, Recorder, State }

// A file that's no longer than this is read whole. Those in /proc don't know their size.
const small_file = 1 << 16

pub type Input = held(List<u8>) | open(file: io.File, size: Size)

// Reads standard input if there's no path. A pipe is read to its end, to learn its size.
pub fn Input.new(path: Path?) -> Input {
  if path is some(name) and is_long_file(name) {
    file = io.open(name)
    size = file.size()
    return :open(file, size)
  }

  :held(io.reader_or_stdin(path).read_all())
}

fn is_long_file(path: Path) -> Bool {
  // Whatever is wrong with it will be reported when it's opened.
  stat = io.stat(path) catch _ { none }
  stat is some(found) and found.kind is :file and found.size > small_file
}

pub fn Input.size(self) -> Size {
  match self {
    :held(bytes) => bytes.size
    :open(_, size) => size
  }
}

fn Input.part(self, start: Size, end: Size) -> List<u8> {
  match self {
    :held(bytes) => copy bytes[start..end]
    :open(file, _) => file.read_exact(start, end - start) else fail file.error(:changed)
  }
}

// How many pieces are drafted at a time.
const batch_size = 12

// A piece, and the input that it's made from.
type Job { number: Size = 0, source: List<u8> = [], piece: Piece = Piece.new() }

// `started` pieces have been read, and `state` is the encoder's after those that were written.
type Conveyor {
  loaded: List<Job> = [],
  drafted: List<Job> = [],
  started: Size = 0,
  state: State = State.start(),
}

// Prints if there's no path.
pub fn convert(recorder: Recorder, input: Input, out: Path?) {
  var conveyor = Conveyor {}
  if out is some(path) and recorder.pieces() > 1 and is_plain_file(path) {
    file_changes.save_by_writer(path, (edit writer) => {
      while conveyor.turn(recorder, input, bytes => writer.add(bytes)) {}
    })
  } else {
    // A write to a pipe may wait, which it can't do while the other cores are at work.
    io.save_or_print(out, add => {
      var batch = List<u8>(), is_busy = true
      while is_busy {
        is_busy = conveyor.turn(recorder, input, bytes => batch.extend(bytes))
        add(batch)
        batch.clear()
      }
    })
  }
}

// Whether it's a regular file or a new name, and not a link, a pipe or a device.
fn is_plain_file(path: Path) -> Bool {
  stat = io.stat_no_follow(path) catch _ { return false }
  stat?.kind is none | some(:file)
}

// Drafts one batch, while it writes the last and reads the next. Returns false once all is written.
fn Conveyor.turn(
  edit self,
  recorder: Recorder,
  input: Input,
  emit: nonblocking fn([u8]) fails io.Error,
) -> Bool {
  Conveyor { loaded, drafted, started, state } = replace(edit self, Conveyor {})
  var drafting = loaded, jobs = drafted, carried = state
  count = min(batch_size, recorder.pieces() - started)
  _ = parallel.both_complete(
    () => {
      for edit job in jobs {
        _ = recorder.settle(edit job.piece, edit carried)
        emit(job.piece.cells)
      }

      jobs.truncate(count)
      jobs.grow_to(count, Job {})
      for at, edit job in jobs {
        job.number = started + at
        (start, end) = recorder.data_range(job.number, 0)
        job.source = input.part(start, end)
      }
    },
    () => drafting.parallel_each((_, edit job) => {
      recorder.draft(job.number, 0, edit job.piece, (_, edit part) => part.copy_from(job.source))
    }),
  )

  self = Conveyor { loaded: jobs, drafted: drafting, started: started + count, state: carried }
  @loaded.size + @drafted.size > 0
}
