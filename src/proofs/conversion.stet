// Why pieces that are drafted in any order, and finished in their own, give the right output.
part of conversion

// The start and the end of the data that a piece is made from.
spec fn Conversion.data_range(self, number: Int) -> (Int, Int) {
  first = number * @recorder.piece_data - @recorder.behind
  (
    min(max(first, 0), @recorder.data_size),
    min(first + @recorder.excerpt_length(number, @overhang), @recorder.data_size),
  )
}

// `source_range`, with arithmetic that can't overflow.
pub spec fn Conversion.input_range(self, number: Int) -> (Int, Int) {
  (start, end) = @data_range(number)
  if not @is_decoding() { return (start, end) }
  own_start = number * @recorder.piece_size
  last_window =
    max(end.ceil_div(@rate.data_bits) * @rate.word_bits, own_start + @recorder.piece_size)
  (
    min(start / @rate.data_bits * @rate.word_bits, own_start),
    min(last_window + @overhang, @recorder.recording_size),
  )
}

pub spec fn Conversion.piece_count(self) -> Int {
  @recorder.recording_size.ceil_div(@recorder.piece_size)
}

// Whether a job is for one of the pieces, and has its part of this input.
pub spec fn Conversion.has_source(self, job: Job, input: [u8]) -> Bool {
  (start, end) = @input_range(job.number)
  input.size == @input_size()
    and job.number < @piece_count()
    and 0 <= start <= end <= input.size
    and job.source == input[start..end]
}

pub spec fn Conversion.output_of(self, job: Job) -> [u8] {
  if not @is_decoding() { return job.piece.cells }
  size = min(max(@recorder.data_size - job.number * @recorder.piece_data, 0), @recorder.piece_data)
  job.piece.excerpt[min(@recorder.behind, job.piece.excerpt.size)..].first_items(size)
}

pub spec fn Conversion.has_drafted(self, job: Job, input: [u8]) -> Bool {
  opaque
  @has_source(job, input)
    and if @is_decoding() {
      @has_decoded(input, job.number, job.piece.excerpt)
    } else {
      not job.differs
        and @recorder.has_drafted(job.piece, job.number, 0)
        and @recorder.has_data(job.piece, job.number, input)
    }
}

// Whether an excerpt's own data is what the input decodes to there.
spec fn Conversion.has_decoded(self, input: [u8], number: Int, excerpt: [u8]) -> Bool {
  first = number * @recorder.piece_data
  every at in 0..min(@recorder.data_size - first, @recorder.piece_data) {
    excerpt.get(@recorder.behind + at) is some(byte)
      and @line_code().has_decoded(input, first + at, byte)
  }
}

// Any bytes at all. A `List<u8>` would be only as many as memory can hold.
pub spec data Written { bytes: List<u8> }

// Whether this is the output of the input's first `count` pieces, and the progress that they leave.
pub spec fn Conversion.has_output(
  self,
  input: [u8],
  count: Int,
  written: [u8],
  progress: Progress,
) -> Bool {
  opaque
  if @is_decoding() {
    written.size == min(count * @recorder.piece_data, @recorder.data_size)
      and @line_code().decodes_first(input, written)
  } else {
    not progress.is_damaged and @recorder.has_recorded(input, count, written, progress.state)
  }
}

pub proof fn nothing_is_output(conversion: Conversion, input: [u8]) {
  claim conversion.has_output(input, 0, [], Progress.new())
}

pub proof fn all_is_output(conversion: Conversion, input: [u8], written: [u8], progress: Progress) {
  require input.size == conversion.input_size(),
    conversion.has_output(input, conversion.piece_count(), written, progress)
  claim conversion.gives(input, written)

  spec (recorder, rate) = (conversion.recorder, conversion.rate)
  spec eights = conversion.piece_count() * recorder.piece_eights()
  prove recorder.recording_size <= eights * rate.word_bits
  prove recorder.data_size * rate.word_bits <= recorder.recording_size * rate.data_bits
  mul_monotonic(recorder.recording_size, eights * rate.word_bits, rate.data_bits)
  prove recorder.data_size <= eights * rate.data_bits
}

// Whether the player has filled a job's excerpt from its source.
spec fn Conversion.has_played(self, job: Job) -> Bool {
  (start, end) = @data_range(job.number)
  skipped = start / @rate.data_bits * @rate.word_bits - @input_range(job.number).0
  zeros = max(@recorder.behind - job.number * @recorder.piece_data, 0)
  @recorder.has_sizes(job.piece, job.number, @overhang)
    and 0 <= skipped <= job.source.size
    and zeros <= zeros + end - start <= job.piece.excerpt.size
    and @line_code()
      .decodes_first(job.source[skipped..], job.piece.excerpt[zeros..zeros + end - start])
}

proof fn played_piece_is_decoded(conversion: Conversion, job: Job, input: [u8]) {
  require conversion.is_decoding(), conversion.has_source(job, input), conversion.has_played(job)
  claim conversion.has_decoded(input, job.number, job.piece.excerpt)

  spec (recorder, rate, line_code) = (conversion.recorder, conversion.rate, conversion.line_code())
  spec first = job.number * recorder.piece_data
  spec (start, end) = conversion.data_range(job.number)
  spec (source_start, source_end) = conversion.input_range(job.number)
  spec eights = start / rate.data_bits
  spec own_eights = job.number * recorder.piece_eights()
  spec zeros = max(recorder.behind - first, 0)
  prove job.source[eights * rate.word_bits - source_start..]
    == input[eights * rate.word_bits..source_end]
  prove every at in 0..min(recorder.data_size - first, recorder.piece_data) {
    job.piece.excerpt.get(recorder.behind + at) is some(byte)
      and line_code.has_decoded(input, first + at, byte)
  } by {
    recording.own_data_is_inside(recorder, job.piece, job.number, conversion.overhang, at)
    prove first - recorder.behind
      == (own_eights - recorder.behind / rate.data_bits) * rate.data_bits
    prove start == eights * rate.data_bits and 0 <= eights <= own_eights
    spec place = first + at - start
    prove job.piece.excerpt[zeros..zeros + end - start][place]
      == job.piece.excerpt[recorder.behind + at]
    bits.whole_fields(8 * (own_eights - eights), rate.data_bits, 8 * at + 7)
    prove 8 * place + 7 == 8 * (own_eights - eights) * rate.data_bits + 8 * at + 7
    code.part_decodes_alike(
      line_code,
      input,
      eights,
      source_end,
      place,
      job.piece.excerpt[recorder.behind + at],
    )
  }
}

// Any data that encodes to a piece's cells is what the decoder gives for them, however it was
// found.
proof fn same_cells_are_decoded(conversion: Conversion, job: Job, input: [u8]) {
  spec (recorder, line_code) = (conversion.recorder, conversion.line_code())
  spec own_start = job.number * recorder.piece_size

  require conversion.is_decoding(), conversion.has_source(job, input)
  require recorder.has_drafted(job.piece, job.number, conversion.overhang)
  require appears_at(job.source, job.piece.cells, own_start - conversion.input_range(job.number).0)

  claim conversion.has_decoded(input, job.number, job.piece.excerpt)

  spec first = job.number * recorder.piece_data
  spec eights = job.number * recorder.piece_eights()
  spec end = own_start + job.piece.cells.size
  prove every at in 0..min(recorder.data_size - first, recorder.piece_data) {
    job.piece.excerpt.get(recorder.behind + at) is some(byte)
      and line_code.has_decoded(input, first + at, byte)
  } by {
    recording.own_data_is_inside(recorder, job.piece, job.number, conversion.overhang, at)
    recording.piece_is_decoded(recorder, job.piece, job.number, conversion.overhang, at)
    code.part_decodes_alike(
      line_code,
      input,
      eights,
      end,
      at,
      job.piece.excerpt[recorder.behind + at],
    )
  }
}

proof fn one_more_decoded(conversion: Conversion, job: Job, input: [u8], written: [u8]) {
  spec (recorder, line_code) = (conversion.recorder, conversion.line_code())
  spec longer = written + conversion.output_of(job)

  require conversion.is_decoding(), conversion.has_decoded(input, job.number, job.piece.excerpt)
  require written.size == min(job.number * recorder.piece_data, recorder.data_size),
    line_code.decodes_first(input, written)

  claim longer.size == min((job.number + 1) * recorder.piece_data, recorder.data_size)
  claim line_code.decodes_first(input, longer)
}
