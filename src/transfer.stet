// Encodes or decodes a plain recording a piece at a time. One core reads and writes while the
// others draft.
import file_changes
import io
import parallel
import ./bits
import ./conversion { Conversion, Job, Progress, all_is_output, nothing_is_output }
import ./input { Input }

part proofs/transfer

// How many pieces are drafted at a time.
const batch_size = 12

// `started` pieces have been read.
type Conveyor {
  loaded: List<Job> = [],
  drafted: List<Job> = [],
  started: Size = 0,
  progress: Progress = Progress.new(),
  log: ProofOnly<Log> = proof_only(Log {}),
}

// What each read of the input gave, and all the bytes that were passed on to be written.
pub spec data Log { reads: List<Read> = [], written: List<u8> = [] }

pub spec data Read { start: Int, bytes: List<u8> }

// Whether every read agrees with this content. Some content does, unless a file changed meanwhile.
pub spec fn Log.has_read(self, conversion: Conversion, content: [u8]) -> Bool {
  content.size == conversion.input_size()
    and every each in @reads { appears_at(content, each.bytes, each.start) }
}

pub spec fn Log.is_right(self, conversion: Conversion) -> Bool {
  every content: List<u8> {
    if @has_read(conversion, content) { conversion.gives(content, @written) }
  }
}

// An input that's held in memory is what was read.
pub spec fn Log.is_of(self, conversion: Conversion, input: Input) -> Bool {
  if input is :held(bytes) and bytes.size == conversion.input_size() {
    @has_read(conversion, bytes)
  } else {
    true
  }
}

pub data Report { is_damaged: Bool, log: ProofOnly<Log> }

pub spec fn Report.is_right(self, conversion: Conversion, input: Input) -> Bool {
  @log.is_right(conversion) and @log.is_of(conversion, input)
}

// Prints if there's no path.
pub fn convert(conversion: Conversion, input: Input, out: Path?) -> Report {
  proved require input.size() == conversion.input_size()
  claim if succeeds { result.is_right(conversion, input) }

  var report: Report? = none
  if out is some(path) and conversion.pieces() > 1 and is_plain_file(path) {
    file_changes.save_by_writer(path, (edit writer) => {
      report = to_file(conversion, input, edit writer)
    })
  } else {
    io.save_or_print(out, add => { report = to_stream(conversion, input, add) })
  }

  report else panic("the output was written")
}

fn to_file(conversion: Conversion, input: Input, edit writer: file_changes.Writer) -> Report {
  claim if succeeds { result.is_right(conversion, input) }

  var conveyor = Conveyor {}
  proof nothing_is_carried(conversion)
  loop {
    // What's written, drafted and loaded are the first pieces, in that order.
    invariant conveyor.is_right(conversion)

    if not conveyor.turn(conversion, input, bytes => writer.add(bytes)) { return conveyor.report() }
  }
}

// A write to a pipe may wait, which it can't do while the other cores are at work.
fn to_stream(conversion: Conversion, input: Input, add: fn([u8]) fails io.Error) -> Report {
  claim if succeeds { result.is_right(conversion, input) }

  var conveyor = Conveyor {}, batch = List<u8>()
  proof nothing_is_carried(conversion)
  loop {
    // What's written, drafted and loaded are the first pieces, in that order.
    invariant conveyor.is_right(conversion)

    is_busy = conveyor.turn(conversion, input, bytes => batch.extend(bytes))
    add(batch)
    batch.clear()
    if not is_busy { return conveyor.report() }
  }
}

fn Conveyor.report(self) -> Report { Report { is_damaged: @progress.is_damaged, log: @log } }

// Whether it's a regular file or a new name, and not a link, a pipe or a device.
fn is_plain_file(path: Path) -> Bool {
  stat = io.stat_no_follow(path) catch _ { return false }
  stat?.kind is none | some(:file)
}

// Drafts one batch, while it writes the last and reads the next. Returns false once all is written.
fn Conveyor.turn(
  edit self,
  conversion: Conversion,
  input: Input,
  emit: nonblocking fn([u8]) fails io.Error,
) -> Bool {
  claim if succeeds and (old self).is_right(conversion) {
    @is_right(conversion) and (result or @log.is_right(conversion))
  }

  claim if succeeds and (old @log).is_of(conversion, input) { @log.is_of(conversion, input) }

  spec before = self
  Conveyor { loaded, drafted, started, progress, log } = replace(edit self, Conveyor {})
  var drafting = loaded, jobs = drafted, carried = progress, logged = log
  count = min(batch_size, conversion.pieces() - started)
  _ = parallel.both_complete(
    () => {
      write(conversion, edit jobs, edit carried, edit logged, emit)
      load(conversion, input, started, count, edit jobs, edit logged)
    },
    () => draft(conversion, edit drafting),
  )

  if count > 0 { input.check_unchanged() }
  self = Conveyor {
    loaded: jobs,
    drafted: drafting,
    started: started + count,
    progress: carried,
    log: logged,
  }

  prove every content: List<u8> {
    if before.is_right(conversion) and @log.has_read(conversion, content) {
      @has_carried(conversion, content)
    }
  }

  proof if before.is_right(conversion) and @loaded.size + @drafted.size == 0 {
    all_is_carried(self, conversion)
  }

  @loaded.size + @drafted.size > 0
}

fn write(
  conversion: Conversion,
  edit jobs: [Job],
  edit progress: Progress,
  edit log: ProofOnly<Log>,
  emit: nonblocking fn([u8]) fails io.Error,
) {
  claim log.reads == old log.reads
  claim every content: List<u8> {
    every first: Size {
      if succeeds
          and are_drafted(conversion, old jobs, first, content)
          and conversion.has_output(content, first, old log.written, old progress) {
        conversion.has_output(content, first + jobs.size, log.written, progress)
      }
    }
  }

  for at, edit job in jobs {
    invariant every content: List<u8> {
      every first: Size {
        if are_drafted(conversion, old jobs, first, content)
            and conversion.has_output(content, first, old log.written, old progress) {
          conversion.has_output(content, first + at, log.written, progress)
        }
      }
    }

    conversion.finish(edit job, edit progress)
    output = conversion.output(job)
    emit(output)
    log = proof_only(Log { ..log, written: log.written + output })
  }
}

// Makes `jobs` the `count` pieces from `first` on, and reads their input.
fn load(
  conversion: Conversion,
  input: Input,
  first: Size,
  count: Size,
  edit jobs: List<Job>,
  edit log: ProofOnly<Log>,
) {
  claim if succeeds { jobs.size == count and log.written == old log.written }
  claim if succeeds and (old log).is_of(conversion, input) { log.is_of(conversion, input) }
  claim every content: List<u8> {
    if succeeds
        and first + count <= conversion.piece_count()
        and log.has_read(conversion, content) {
      (old log).has_read(conversion, content) and are_loaded(conversion, jobs, first, content)
    }
  }

  jobs.truncate(count)
  jobs.grow_to(count, Job.new())
  for at, edit job in jobs {
    invariant every content: List<u8> {
      if first + count <= conversion.piece_count() and log.has_read(conversion, content) {
        (old log).has_read(conversion, content)
          and are_loaded(conversion, jobs[..at], first, content)
      }
    }

    job.number = first + at
    (start, end) = conversion.source_range(job.number)
    bits.resize(edit job.source, end - start)
    input.fetch(start, edit job.source)
    log = proof_only(Log { ..log, reads: log.reads + [Read { start, bytes: job.source }] })
  }
}

fn draft(conversion: Conversion, edit jobs: [Job]) {
  claim every content: List<u8> {
    every at, job in jobs {
      if conversion.has_source((old jobs)[at], content) {
        job.number == (old jobs)[at].number and conversion.has_drafted(job, content)
      }
    }
  }

  jobs.parallel_each((_, edit job) => conversion.draft(edit job))
}
