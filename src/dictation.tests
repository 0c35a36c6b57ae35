import ./plain

test "any stretch is what the plain version makes" (seed: Int, before: u16, size: u16, after: u8) {
  total = Int(before) + Int(size) + Int(after)
  var rng = random.new(seed)
  var plain_rng = random.new(seed)
  var samples = List.filled(size, u8(9))
  var breaths = Draws.new()
  Dictation.new(total, edit rng).fill(before, edit samples, edit breaths)
  expect samples == plain.make_up(total, edit plain_rng)[before..][..size]
  expect rng.next() == plain_rng.next()
}
