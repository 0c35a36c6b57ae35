import ./dictation
import ./samples { Sample }

const perfect = Wire { blur: 0.0, noise: 0.0, drift: 0.0 }

test "a perfect wire delivers everything, and flips only spoil their windows" {
  sample = each(Sample.all)
  var rng = random.new(1)
  data = dictation.make_up(1000, edit rng)
  clean = coded(sample.code(), data, Setup { steel: perfect, density: 20.0, flips: 0 }, edit rng)
  expect clean.misread_cells == 0 and clean.wrong_bits == 0
  expect clean.runs is some((shortest, longest))
    and sample.shortest <= shortest <= longest <= sample.longest

  flipped = coded(sample.code(), data, Setup { steel: perfect, density: 20.0, flips: 21 }, edit rng)
  expect 0 < flipped.misread_cells <= 21
    and flipped.wrong_bits > 0
    and flipped.unexplained_bits == 0
}

test "a code keeps reversals apart at a density that blurs plain bits" {
  setup = Setup { steel: Wire { ..perfect, blur: 60.0 }, density: 20.0, flips: 0 }
  var rng = random.new(1)
  data = dictation.make_up(2000, edit rng)
  expect coded(Sample.one_seven.code(), data, setup, edit rng).wrong_bits == 0
  expect coded(Sample.mfm.code(), data, setup, edit rng).wrong_bytes > 500
  expect uncoded(data, setup, edit rng).wrong_bytes > 500
}

test "the counts, worked by hand" {
  // Cell 2 is misread. That explains data bit 1, but not bit 6 or bit 8.
  outcome = compare(
    [0b10010100],
    [0b10110100],
    [0, 0],
    [0b01000010, 0b10000000],
    5.0,
    bit => (bit, bit + 2),
  )
  expect outcome == Outcome {
    cells: 8,
    cell_length: 5.0,
    runs: (1, 2),
    misread_cells: 1,
    wrong_bits: 3,
    wrong_bytes: 2,
    unexplained_bits: 2,
  }
}
