import random
import ./constraint { Rate }
import ./encoder { Encoder }
import ./samples { Sample, bit_text, obeys }

// Follows the encoder's table a word at a time, on strings of 0 and 1.
fn encode_slowly(line_code: Code, data: [u8], cell_count: Size) -> Text {
  rate = line_code.tables.rate
  lead_in = "0".repeat(line_code.tables.decoder.behind.size * rate.data_bits)
  input = lead_in + bit_text(data) + "0".repeat(cell_count + rate.data_bits)
  var cells = "", state = 0, at = 0
  while cells.size < cell_count {
    value = input[at..at + rate.data_bits].parse_digits(2) else panic("it's binary")
    cells.add(u64(line_code.tables.encoder.states[state].words[value]).to_radix(2, rate.word_bits))
    state = line_code.tables.encoder.states[state].next[value]
    at += rate.data_bits
  }

  cells[..cell_count]
}

// Follows it a cell at a time, for data that's already divided into words.
fn encode_plainly(machine: Encoder, rate: Rate, values: [Size]) -> List<Bool> {
  var cells = List<Bool>(), state: Size = 0
  for value in values {
    word = machine.states[state].words[value]
    for shift in reverse 0..rate.word_bits { cells.push((word >> shift) & 1 == 1) }
    state = machine.states[state].next[value]
  }

  cells
}

test "a recording follows the encoder's table, and obeys the limits to its last bit" (
  sample: Sample,
  data: List<u8>,
) {
  line_code = sample.code()
  cells = bit_text(encode(line_code, data))
  expect cells == encode_slowly(line_code, data, cells.size)
  expect obeys(cells, sample.shortest, sample.longest)
}

test "a long stretch of one byte obeys the limits" {
  sample = each(Sample.all)
  line_code = sample.code()
  for byte in [u8(0x00), 0xff, 0x55, 0x24] {
    expect obeys(
      bit_text(encode(line_code, List.filled(100, byte))),
      sample.shortest,
      sample.longest,
    )
  }
}

test "the fast encoder records what the plain one does" (sample: Sample, data: List<u8>) {
  line_code = sample.code()
  tables = line_code.tables
  cells = bit_text(encode(line_code, data))
  lead_in = "0".repeat(tables.decoder.behind.size * sample.data_bits)
  input = lead_in + bit_text(data) + "0".repeat(cells.size + sample.data_bits)
  values: List<Size> = List.filled_by(cells.size.ceil_div(sample.word_bits), at => {
    input[at * sample.data_bits..][..sample.data_bits].parse_digits(2) else panic("it's binary")
  })

  plain = encode_plainly(tables.encoder, tables.rate, values)
  expect cells.bytes.map(cell => cell == '1') == plain[..cells.size]
}

// Zeros keep some encoders from forgetting their state, so the guesses there are wrong.
test "small pieces join up, whether or not their states can be guessed" {
  sample = each(Sample.all)
  line_code = sample.code()
  var rng = random.new(4)
  data = rng.bytes(700) + List.filled(lookbehind + 900, u8(0)) + rng.bytes(301)
  cells = bit_text(encode(line_code, data, each(0, 9000)))
  expect cells == encode_slowly(line_code, data, cells.size)
}

test "a piece has far more data than a guess looks at, even at a low rate" {
  recorder = Recorder.new(Sample.long_runs.code(), 0)
  expect recorder.piece_data > strands * lookbehind
}
