import ./samples { Sample }

const mfm_limits = Limits { shortest: 1, longest: 3 }
const half = Rate { data_bits: 1, word_bits: 2 }

// MFM records a 1 as 01, and a 0 as 10 after a 0 or 00 after a 1.
fn mfm() -> Encoder {
  Encoder {
    states: [
      State { zeros: Zeros { fewest: 1, most: 2 }, words: [0b10, 0b01], next: [0, 1] },
      State { zeros: Zeros { fewest: 0, most: 0 }, words: [0b00, 0b01], next: [0, 1] },
    ],
  }
}

test "MFM keeps its own limits, and no tighter ones" {
  expect mfm().is_complete(half) and mfm().keeps(mfm_limits, half)
  expect not mfm().keeps(Limits { shortest: 2, longest: 3 }, half)
  expect not mfm().keeps(Limits { shortest: 1, longest: 2 }, half)
}

test "words that only break the limits at a boundary are caught" {
  var touching = mfm()
  touching.states[1].words[0] = 0b10
  expect not touching.keeps(mfm_limits, half)

  var silent = mfm()
  silent.states[1].next[0] = 1
  expect not silent.keeps(mfm_limits, half)
}

test "an encoder with a part missing isn't complete" {
  var broken = mfm()
  match each(0..5) {
    0 => broken.states.clear()
    1 => broken.states.truncate(1)
    2 => broken.states[0].words.truncate(1)
    3 => broken.states[0].next.truncate(1)
    else => broken.states[0].words[0] = 4
  }

  expect not broken.is_complete(half)
}

test "a labeled graph makes an encoder that passes the checks" {
  sample = each(Sample.all)
  wanted = sample.request()
  made = Encoder.new(sample.labeled().machine, wanted.rate.word_bits)
  expect made.is_complete(wanted.rate) and made.keeps(wanted.limits, wanted.rate)
}
