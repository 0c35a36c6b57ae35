// The plain version, which makes the samples in order.
fn make_up_plainly(size: Size, edit rng: Rng) -> List<u8> {
  var samples = List<u8>()
  while samples.size < size {
    for _ in 0..rng.between(1, 8) { add_syllable(edit samples, edit rng) }
    samples.grow_by(rng.between(bytes_per_second / 20, bytes_per_second / 2), 0)
  }

  samples.truncate(size)
  samples
}

// A buzz at the speaker's pitch that rings at one vowel's frequency, and swells and fades.
fn add_syllable(edit samples: List<u8>, edit rng: Rng) {
  period = rng.between(36, 90)
  vowel = F64(rng.between(300, 1100)) * tau / F64(bytes_per_second)
  pulse = List.filled_by(period, at => (vowel * F64(at)).sin() * (-F64(at) / 25.0).exp())
  loudness = F64(rng.between(30, 120))
  pulses = rng.between(12, 30)
  for at in 0..pulses {
    progress = (F64(at) + 0.5) / F64(pulses)
    level = 4.0 * progress * (1.0 - progress) * loudness
    for height in pulse {
      breath = 6.0 * rng.float() - 3.0
      samples.push(
        u8.wrap((level * height + breath).to_int(-128, 127) else panic("it's no louder than 123"))
      )
    }
  }
}

test "any stretch is what the plain version makes" (seed: Int, before: u16, size: u16, after: u8) {
  total = Int(before) + Int(size) + Int(after)
  var rng = random.new(seed), plain_rng = random.new(seed), samples = List.filled(size, u8(9))
  Dictation.new(total, edit rng).fill(before, edit samples)
  expect samples == make_up_plainly(total, edit plain_rng)[before..][..size]
  expect rng.next() == plain_rng.next()
}
