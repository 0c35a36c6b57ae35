// Converts a long file a piece at a time. One core reads and writes while the others draft.
import file_changes
import io
import parallel
import system
import ./bits
import ./conversion { Conversion, Job, Progress }

// A file that's no longer than this is read whole. Those in /proc don't know their size.
const small_file = 1 << 16

pub type Input = held(List<u8>) | open(file: io.File, size: Size)

// Reads standard input if there's no path. A pipe is read to its end, to learn its size.
pub fn Input.new(path: Path?) -> Input {
  if path is some(name) and is_long_file(name) {
    file = io.open(name)
    size = file.size()
    return :open(file, size)
  }

  :held(io.reader_or_stdin(path).read_all())
}

fn is_long_file(path: Path) -> Bool {
  // Whatever is wrong with it will be reported when it's opened.
  stat = io.stat(path) catch _ { none }
  stat is some(found) and found.kind is :file and found.size > small_file
}

pub fn Input.size(self) -> Size {
  match self {
    :held(bytes) => bytes.size
    :open(_, size) => size
  }
}

// `File.read_at` may wait, and `read_exact` makes and clears a new list, so this goes below them.
fn Input.fetch(self, start: Size, edit part: [u8]) {
  match self {
    :held(bytes) => part.copy_from(bytes[start..][..part.size])
    :open(file, _) => match Disk.read_at(file.handle, start, edit part) {
      :ok(count) => if count < part.size { fail file.error(:changed) }
      :failed(reason) => fail file.error(reason)
    }
  }
}

// How many pieces are drafted at a time.
const batch_size = 12

// `started` pieces have been read.
type Conveyor {
  loaded: List<Job> = [],
  drafted: List<Job> = [],
  started: Size = 0,
  progress: Progress = Progress.new(),
}

// Prints if there's no path.
pub fn convert(conversion: Conversion, input: Input, out: Path?) -> Progress {
  var conveyor = Conveyor {}
  if out is some(path) and conversion.pieces() > 1 and is_plain_file(path) {
    file_changes.save_by_writer(path, (edit writer) => {
      while conveyor.turn(conversion, input, bytes => writer.add(bytes)) {}
    })
  } else {
    // A write to a pipe may wait, which it can't do while the other cores are at work.
    io.save_or_print(out, add => {
      var batch = List<u8>(), is_busy = true
      while is_busy {
        is_busy = conveyor.turn(conversion, input, bytes => batch.extend(bytes))
        add(batch)
        batch.clear()
      }
    })
  }

  conveyor.progress
}

// Whether it's a regular file or a new name, and not a link, a pipe or a device.
fn is_plain_file(path: Path) -> Bool {
  stat = io.stat_no_follow(path) catch _ { return false }
  stat?.kind is none | some(:file)
}

// Drafts one batch, while it writes the last and reads the next. Returns false once all is written.
fn Conveyor.turn(
  edit self,
  conversion: Conversion,
  input: Input,
  emit: nonblocking fn([u8]) fails io.Error,
) -> Bool {
  Conveyor { loaded, drafted, started, progress } = replace(edit self, Conveyor {})
  var drafting = loaded, jobs = drafted, carried = progress
  count = min(batch_size, conversion.pieces() - started)
  _ = parallel.both_complete(
    () => {
      for edit job in jobs {
        conversion.finish(edit job, edit carried)
        emit(conversion.output(job))
      }

      jobs.truncate(count)
      jobs.grow_to(count, Job.new())
      for at, edit job in jobs {
        job.number = started + at
        (start, end) = conversion.source_range(job.number)
        bits.resize(edit job.source, end - start)
        input.fetch(start, edit job.source)
      }
    },
    () => drafting.parallel_each((_, edit job) => conversion.draft(edit job)),
  )

  self = Conveyor { loaded: jobs, drafted: drafting, started: started + count, progress: carried }
  @loaded.size + @drafted.size > 0
}
