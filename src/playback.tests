import random
import ./recording
import ./samples { Sample, bit_text }
import ./bits

fn decode_with(line_code: Code, cells: [u8], span: Span) -> List<u8> {
  var data = List.filled(line_code.layout().data_size(cells.size) else fail WrongSize {}, u8(0))
  Player.with_span(line_code, span).run(cells, edit data)
  data
}

test "a recording decodes to what went in" (sample: Sample, data: List<u8>) {
  line_code = sample.code()
  expect decode(line_code, recording.encode(line_code, data)) == data
}

test "data of every small size comes back" {
  line_code = each(Sample.all).code()
  var rng = random.new(1)
  for size in List.filled_by(20, size => size) {
    data = rng.bytes(size)
    expect decode(line_code, recording.encode(line_code, data)) == data
  }
}

test "data of several blocks comes back, with and without the table" {
  sample = each(Sample.all)
  line_code = sample.code()
  var rng = random.new(3)
  data = rng.bytes(2 * block * sample.data_bits + 5)
  cells = recording.encode(line_code, data)
  expect decode_with(line_code, cells, 0) == data and decode_with(line_code, cells, 15) == data
}

test "any cells at all decode as the plain lookup says, unless their size is wrong" (
  sample: Sample,
  cells: List<u8>,
) {
  line_code = sample.code()
  size = line_code.layout().data_size(cells.size) else {
    expect decode(line_code, cells) fails WrongSize {}
    return
  }

  reader = line_code.tables.decoder
  text = bit_text(cells)
  words = List.filled_by(text.size / sample.word_bits, at => {
    u32(text[at * sample.word_bits..][..sample.word_bits].parse_digits(2) else panic("it's binary"))
  })

  expected = List.filled_by((8 * size).ceil_div(sample.data_bits), at => {
    u64(reader.look_up(words[at..at + reader.window().words()])).to_radix(2, sample.data_bits)
  })

  for span in [0, 12] {
    expect bit_text(decode_with(line_code, cells, span)) == expected.join("")[..8 * size]
  }
}

test "a flip in any cell spoils only the data whose window covers it" {
  sample = each(Sample.all)
  line_code = sample.code()
  var rng = random.new(2)
  data = rng.bytes(11)
  var cells = recording.encode(line_code, data), spoiled = 0
  for cell in 0..8 * cells.size {
    bits.flip(edit cells, cell)
    heard = bit_text(decode(line_code, cells))
    bits.flip(edit cells, cell)

    expect heard.size == 8 * data.size
    for at, bit in bit_text(data).bytes {
      if heard[at] == bit { continue }
      window_start = at / sample.data_bits * sample.word_bits
      expect 0 <= cell - window_start < line_code.tables.decoder.window().words() * sample.word_bits
      spoiled += 1
    }
  }

  expect spoiled > 0
}
