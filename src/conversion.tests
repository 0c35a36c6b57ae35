import random
import ./bits
import ./samples { Sample }

// Returns the output, and whether damage was found.
fn convert(conversion: Conversion, input: [u8]) -> (List<u8>, Bool) {
  var output = List<u8>(), job = Job.new(), progress = Progress.new()
  for number in 0..conversion.pieces() {
    (start, end) = conversion.source_range(number)
    (job.number, job.source) = (number, copy input[start..end])
    conversion.draft(edit job)
    conversion.finish(edit job, edit progress)
    output.extend(conversion.output(job))
  }

  (output, progress.is_damaged)
}

test "data of any size comes back, wherever the last piece ends" {
  sample = each(Sample.all)
  line_code = sample.code()
  piece = Recorder.new(line_code, 0, 0).piece_data
  var rng = random.new(1)
  for size in [0, 1, piece - 9, piece - 3, piece - 2, piece - 1, piece, piece + 1, 5 * piece + 7] {
    data = rng.bytes(size)
    cells = recording.encode(line_code, data)
    expect convert(Conversion.encoding(line_code, size, 0), data) == (cells, false)
    expect convert(Conversion.decoding(line_code, cells.size, 0), cells) == (data, false)
  }
}

test "a flip is damage exactly if the data that's decoded has another recording" (
  sample: Sample,
  size: u16,
  place: u32,
) {
  line_code = sample.code()
  var rng = random.new(place)
  var cells = recording.encode(line_code, rng.bytes(size % 16_000 + 1))
  bits.flip(edit cells, 8 * cells.size - 1 - Int(place) % (8 * cells.size))
  data = playback.decode(line_code, cells)
  is_damaged = recording.encode(line_code, data) != cells
  expect convert(Conversion.decoding(line_code, cells.size, 0), cells) == (data, is_damaged)
}
