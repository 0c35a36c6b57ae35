import random
import ./bits
import ./deframing { Deframer }
import ./samples { Sample }

// Returns the output, and whether damage was found.
fn convert(conversion: Conversion, input: [u8]) -> (List<u8>, Bool) {
  var output = List<u8>(), job = Job.new(), progress = Progress.new()
  for number in 0..conversion.pieces() {
    (start, end) = conversion.source_range(number)
    (job.number, job.source) = (number, copy input[start..end])
    conversion.draft(edit job)
    conversion.finish(edit job, edit progress)
    output.extend(conversion.output(job))
  }

  (output, progress.is_damaged)
}

test "data of any size comes back, wherever the last piece ends" {
  sample = each(Sample.all)
  line_code = sample.code()
  piece = Recorder.new(line_code, 0, 0).piece_data
  var rng = random.new(1)
  for size in [0, 1, piece - 9, piece - 3, piece - 2, piece - 1, piece, piece + 1, 5 * piece + 7] {
    data = rng.bytes(size)
    cells = recording.encode(line_code, data)
    expect convert(Conversion.encoding(line_code, size, 0), data) == (cells, false)
    expect convert(Conversion.decoding(line_code, cells.size, 0), cells) == (data, false)
  }
}

test "a flip is damage exactly if the data that's decoded has another recording" (
  sample: Sample,
  size: u16,
  place: u32,
) {
  line_code = sample.code()
  var rng = random.new(place)
  var cells = recording.encode(line_code, rng.bytes(size % 16_000 + 1))
  bits.flip(edit cells, 8 * cells.size - 1 - Int(place) % (8 * cells.size))
  data = playback.decode(line_code, cells)
  is_damaged = recording.encode(line_code, data) != cells
  expect convert(Conversion.decoding(line_code, cells.size, 0), cells) == (data, is_damaged)
}

// The zeros are longer than a guess looks back, so some pieces begin from the wrong state.
fn data_with_silence(line_code: Code) -> List<u8> {
  recorder = Recorder.new(line_code, 0, 0)
  var rng = random.new(4)
  rng.bytes(701) + List.filled(recorder.behind + 4 * recorder.piece_data, u8(0)) + rng.bytes(300)
}

test "a recording isn't called damaged when a piece's state was guessed wrongly" {
  line_code = each(Sample.all).code()
  data = data_with_silence(line_code)
  cells = recording.encode(line_code, data)
  expect convert(Conversion.encoding(line_code, data.size, 0), data) == (cells, false)
  expect convert(Conversion.decoding(line_code, cells.size, 0), cells) == (data, false)
}

test "flips near where pieces meet are decoded and reported as they are in memory" {
  set_time_limit(120s)
  line_code = each(Sample.two_seven, :remembering, :three_seven).code()
  clean = recording.encode(line_code, data_with_silence(line_code))
  conversion = Conversion.decoding(line_code, clean.size, 0)
  expect conversion.retracer is not none

  seam = 8 * (conversion.pieces() - each(1, 2, 3)) * conversion.recorder.piece_size
  for offset in [-8, -3, -1, 0, 1, 2, 5, 11, 23, 500] {
    var cells = copy clean
    bits.flip(edit cells, seam + offset)
    data = playback.decode(line_code, cells)
    expect convert(conversion, cells) == (data, recording.encode(line_code, data) != cells)
  }
}

// The compiler makes no such tables, but they pass the checks, so they have to work.
test "edited tables with spare states, a spare codeword or a very wide window still work" {
  var tables = Sample.two_seven.code().tables
  edit reader = tables.decoder
  match each(0..3) {
    0 => tables.encoder.states.grow_to(300, copy tables.encoder.states[0])
    1 => {
      reader.codewords.push(0b11)
      for edit table in reader.behind {
        for edit row in table { row.push(0) }
      }

      for edit table in reader.ahead {
        for edit row in table { row.push(0) }
      }

      for edit table in reader.output {
        for edit row in table { row.push(1) }
      }
    }
    else => for _ in 0..40 {
      reader.behind.insert(0, [[0, 0, 0]])
      reader.ahead.insert(0, [[0, 0, 0]])
    }
  }

  line_code = Code.new(tables)
  data = data_with_silence(line_code)
  (cells, _) = convert(Conversion.encoding(line_code, data.size, 0), data)
  expect samples.obeys(samples.bit_text(cells), 2, 7)
  expect convert(Conversion.decoding(line_code, cells.size, 0), cells) == (data, false)

  framed = samples.framed(line_code, 16, data[..100])
  var deframer = Deframer.new(line_code, 16, framed.size)
  expect samples.obeys(samples.bit_text(framed), 2, 7)
  expect deframer.add(framed, true) == data[..100] and deframer.damage.is_empty()
}
