import sim
import ./dictation { Dictation }
import ./plain { any_data, any_setup }
import ./samples { Sample }
import ./wire { Wire }

const perfect = Wire { blur: 0.0, noise: 0.0, drift: 0.0 }

test "a perfect wire delivers everything, and flips only spoil their windows" {
  sample = each(Sample.all)
  var rng = random.new(1)
  data = Source.made_up(Dictation.new(1000, edit rng))
  clean = coded(sample.code(), data, Setup { steel: perfect, density: 20.0, flips: 0 }, edit rng)
  expect clean.tally.misread_cells == 0 and clean.tally.wrong_bits == 0
  expect clean.runs is some((shortest, longest))
    and sample.shortest <= shortest <= longest <= sample.longest

  flipped = coded(sample.code(), data, Setup { steel: perfect, density: 20.0, flips: 21 }, edit rng)
  expect 0 < flipped.tally.misread_cells <= 21
    and flipped.tally.wrong_bits > 0
    and flipped.tally.unexplained_bits == 0
}

test "a code keeps reversals apart at a density that blurs plain bits" {
  setup = Setup { steel: Wire { ..perfect, blur: 60.0 }, density: 20.0, flips: 0 }
  var rng = random.new(1)
  data = Source.made_up(Dictation.new(2000, edit rng))
  expect coded(Sample.one_seven.code(), data, setup, edit rng).tally.wrong_bits == 0
  expect coded(Sample.mfm.code(), data, setup, edit rng).tally.wrong_bytes > 500
  expect uncoded(data, setup, edit rng).tally.wrong_bytes > 500
}

test "the counts, worked by hand" {
  // Cell 2 is misread. That explains data bit 1, but not bit 6 or bit 8.
  outcome = plain.compare(
    [0b10010100],
    [0b10110100],
    [0, 0],
    [0b01000010, 0b10000000],
    5.0,
    bit => (bit, bit + 2),
  )
  expect outcome == Outcome {
    cells: 8,
    cell_length: 5.0,
    runs: (1, 2),
    tally: Tally { misread_cells: 1, wrong_bits: 3, wrong_bytes: 2, unexplained_bits: 2 },
  }
}

test "small pieces give what the plain version does" (sample: Sample, seed: Int) {
  line_code = sample.code()
  var rng = random.new(seed)
  (data, setup) = (any_data(edit rng), any_setup())
  var plain_rng = copy rng
  expect coded(line_code, :given(data), setup, edit rng, 0)
    == plain.coded(line_code, data, setup, edit plain_rng)
  expect uncoded(:given(data), setup, edit rng, Sim.below(3000))
    == plain.uncoded(data, setup, edit plain_rng)
  expect rng.next() == plain_rng.next()
}

test "so does dictation on the default wire" {
  set_time_limit(120s)
  line_code = each(Sample.all).code()
  setup = Setup { steel: Wire { blur: 60.0, noise: 1.5, drift: 0.5 }, density: 22.0, flips: 0 }
  var rng = random.new(1), plain_rng = random.new(1)
  source = Source.made_up(Dictation.new(30_000, edit rng))
  data = plain.make_up(30_000, edit plain_rng)
  expect coded(line_code, source, setup, edit rng, 40_000)
    == plain.coded(line_code, data, setup, edit plain_rng)
  expect uncoded(source, setup, edit rng, 9000) == plain.uncoded(data, setup, edit plain_rng)
}

// The zeros are longer than a guess looks back, so some pieces are recorded and surveyed again.
test "so does a long silence, whose states can't be guessed" {
  set_time_limit(120s)
  line_code = each(Sample.all).code()
  setup = Setup { steel: Wire { blur: 60.0, noise: 4.0, drift: 0.5 }, density: 22.0, flips: 30 }
  var rng = random.new(4)
  data = rng.bytes(701) + List.filled(9000, u8(0)) + rng.bytes(300)
  var plain_rng = copy rng
  expect coded(line_code, :given(data), setup, edit rng, 0)
    == plain.coded(line_code, data, setup, edit plain_rng)
}

// Edited tables that read `margin` more words ahead, and give 0 if any of those isn't a codeword.
fn far_sighted(margin: Size) -> Code {
  var tables = Sample.mfm.code().tables
  edit reader = tables.decoder
  reader.codewords.push(0b11)
  reader.ahead.grow_to(margin, [[0, 0, 0, 1], [1, 1, 1, 1]])
  reader.output[0][0].push(0)
  reader.output[0].push([0, 0, 0, 0])
  Code.new(tables)
}

test "a flip is counted in a window that's longer than a piece" {
  set_time_limit(120s)
  line_code = far_sighted(50_000)
  data = List.filled(100, u8(0xff))
  setup = Setup { steel: perfect, density: 20.0, flips: 1 }
  var rng = random.new(1)
  var plain_rng = copy rng
  expect coded(line_code, :given(data), setup, edit rng, 0)
    == plain.coded(line_code, data, setup, edit plain_rng)
}

// A piece of this code has 16,384 words.
test "a window of any length gives what the plain version does, with flips or with noise" {
  set_time_limit(120s)
  line_code = far_sighted(each(1, 40, 16_383, 16_384, 33_000, 50_000))
  (noise, flips) = each((0.0, 2), (4.5, 0))
  setup = Setup { steel: Wire { ..perfect, noise }, density: 20.0, flips }
  var rng = random.new(each(0..4))
  data = rng.bytes(20)
  var plain_rng = copy rng
  expect coded(line_code, :given(data), setup, edit rng, 0)
    == plain.coded(line_code, data, setup, edit plain_rng)
}
