import ./samples { Sample }

test "each window that the encoder makes gives back its data" (
  sample: Sample,
  noise: List<u8>,
  start: u8,
) {
  labeled = sample.labeled()
  machine = Encoder.new(labeled.machine, sample.word_bits)
  made = Decoder.derive(machine, labeled.window)
  expect made.window() == labeled.window

  values =
    (noise + [0, 1, 2, 3, 255, 254, 253, 252]).map(byte => Int(byte) % (1 << sample.data_bits))
  var state = Int(start) % machine.states.size, words = List<u32>()
  for value in values {
    words.push(machine.states[state].words[value])
    state = machine.states[state].next[value]
  }

  width = labeled.window.words()
  for at in 0..=words.size - width {
    expect made.look_up(words[at..at + width]) == values[at + labeled.window.memory]
  }
}

test "any window at all gives a data word" (sample: Sample, noise: [u8; 32]) {
  labeled = sample.labeled()
  made = Decoder.derive(Encoder.new(labeled.machine, sample.word_bits), labeled.window)
  words = noise[..labeled.window.words()].map(byte => u32(Int(byte) % (1 << sample.word_bits)))
  expect made.look_up(words) < 1 << sample.data_bits
}
