import ./plain

test "any stretch is what the plain version makes" (seed: Int, before: u16, size: u16, after: u8) {
  total = Int(before) + Int(size) + Int(after)
  var rng = random.new(seed), plain_rng = random.new(seed), samples = List.filled(size, u8(9))
  Dictation.new(total, edit rng).fill(before, edit samples)
  expect samples == plain.make_up(total, edit plain_rng)[before..][..size]
  expect rng.next() == plain_rng.next()
}
