// Made-up dictation, as signed 8-bit samples. It has bursts of voice, and pauses of pure silence,
// whose long runs of zeros are hard on a clock.
//
// Only its syllables are kept, and any stretch of the samples can be made from them.
import math { tau }
import parallel
import random { Rng }
import ./draws { Draws }

pub const bytes_per_second = 8000

const max_period = 90
const max_pulses = 30
const lowest_vowel = 300
const highest_vowel = 1100

// A buzz at the speaker's pitch that rings at one vowel's frequency, and swells and fades. Each of
// its samples takes one draw, for the breath.
data Syllable { start: Size, first_draw: Size, vowel: u16, period: u8, pulses: u8, loudness: u8 }

fn Syllable.size(self) -> Size { Int(@period) * Int(@pulses) }

// `pulses` has the longest pulse of each vowel that's used, from the lowest vowel up.
pub type Dictation {
  pub readonly size: Size,
  rng: Rng,
  syllables: List<Syllable>,
  pulses: List<List<F64>>,
}

pub fn Dictation.new(size: Size, edit rng: Rng) -> Dictation {
  first_rng = copy rng
  var syllables = List<Syllable>(), start = 0, drawn = 0
  var is_used = List.filled(highest_vowel - lowest_vowel + 1, false)
  while start < size {
    for _ in 0..between(edit rng, edit drawn, 1, 8) {
      period = u8(between(edit rng, edit drawn, 36, max_period))
      vowel = u16(between(edit rng, edit drawn, lowest_vowel, highest_vowel))
      loudness = u8(between(edit rng, edit drawn, 30, 120))
      pulses = u8(between(edit rng, edit drawn, 12, max_pulses))
      syllable = Syllable { start, first_draw: drawn, vowel, period, pulses, loudness }
      syllables.push(syllable)
      is_used[vowel - lowest_vowel] = true
      rng = draws.skip(rng, syllable.size())
      start += syllable.size()
      drawn += syllable.size()
    }

    start += between(edit rng, edit drawn, bytes_per_second / 20, bytes_per_second / 2)
  }

  fading = List.filled_by(max_period.round_up(8), at => (-F64(at) / 25.0).exp())
  pulses = parallel.filled_by(is_used.size, above_lowest => {
    vowel = F64(lowest_vowel + above_lowest) * tau / F64(bytes_per_second)
    count = if is_used[above_lowest] { fading.size } else { 0 }
    List.filled_by(count, at => (vowel * F64(at)).sin() * fading[at])
  })

  Dictation { size, rng: first_rng, syllables, pulses }
}

// Adds the draws that it took to `drawn`. That's nearly always one.
fn between(edit rng: Rng, edit drawn: Int, low: u16, high: u16) -> Int {
  require low <= high

  var follower = copy rng
  number = rng.between(low, high)
  while follower.stand_in() != rng.stand_in() {
    _ = follower.next()
    drawn += 1
  }

  number
}

// Writes the samples from `start` on. `breaths` is scratch space.
pub fn Dictation.fill(self, start: Size, edit samples: [u8], edit breaths: Draws) {
  require start + samples.size <= @size

  samples.fill(0)
  end = start + samples.size
  heard =
    @syllables[@syllables.partition_point(syllable => syllable.start + syllable.size() <= start)..]
  var drawn = heard.first()?.first_draw else return
  breaths.start(draws.skip(@rng, drawn))
  var voice = [0.0; max_period * max_pulses + 8]
  for syllable in heard {
    if syllable.start >= end { break }
    buzz(syllable, @pulses[syllable.vowel - lowest_vowel], edit voice)
    var at = max(start - syllable.start, 0)
    stop = min(end - syllable.start, syllable.size())
    breaths.skip(syllable.first_draw + at - drawn)
    while at < stop {
      breath = breaths.next(stop - at)
      breathe(
        voice[at..][..breath.size],
        breath,
        edit samples[syllable.start + at - start..][..breath.size],
      )
      at += breath.size
    }

    drawn = syllable.first_draw + stop
  }
}

simd fn buzz(syllable: Syllable, pulse: [F64], edit voice: [F64]) {
  for at in 0..Int(syllable.pulses) {
    progress = (F64(at) + 0.5) / F64(syllable.pulses)
    level = 4.0 * progress * (1.0 - progress) * F64(syllable.loudness)

    // The last row runs over, into what the next pulse will write.
    for first in 0..Int(syllable.period) by 8 {
      heights = pulse[first..][..8]
      edit row = voice[at * Int(syllable.period) + first..][..8]
      for k in 0..8 { row[k] = level * heights[k] }
    }
  }
}

simd fn breathe(voice: [F64], breath: [u64], edit samples: [u8]) {
  require voice.size == samples.size, breath.size == samples.size

  var at: Size = 0, overflow = [u64(0); 16]
  while at + 16 <= samples.size {
    var row = [u64(0); 16]
    for k in 0..16 { row[k] = raised_sample(voice[at + k], breath[at + k]) }
    for k in 0..16 { overflow[k] |= row[k] }
    for k in 0..16 { samples[at + k] = u8.wrap(row[k]) ^ 128 }
    at += 16
  }

  for rest in at..samples.size {
    samples[rest] = u8(raised_sample(voice[rest], breath[rest])) ^ 128
  }

  if overflow.any(bits => bits > 255) { panic("it's no louder than 123") }
}

// Returns the sample plus 128. Adding 2^52 puts a whole number in a float's low bits.
inline fn raised_sample(voice: F64, draw: u64) -> u64 {
  // That's 6 times what `Rng.float` makes of the draw.
  breath = F64(draw >> 11) * (6.0 / F64(1 << 53)) - 3.0
  ((voice + breath).trunc() + F64((1 << 52) + 128)).bits() ^ F64(1 << 52).bits()
}
