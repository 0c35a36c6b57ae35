import random
import ./plain

const perfect = Wire { blur: 0.0, noise: 0.0, drift: 0.0 }

// Plays the cells as one stretch, and checks that against the plain version.
fn hear(steel: Wire, cells: [u8]) -> List<u8> {
  var rng = random.new(1), stretch = Stretch.new(), history = History {}, numbers = Draws.new()
  machine = Machine.new(steel, 10.0, 8 * cells.size, rng)
  machine.survey(cells, 0, cells.size, none, edit stretch)
  stretch.join(edit history)
  for cell in machine.play(cells, edit stretch, edit numbers) { bits.set(edit stretch.heard, cell) }
  expect stretch.heard == plain.play(steel, cells, 10.0, edit rng)
  stretch.heard
}

test "a perfect wire changes nothing" (cells: List<u8>) { expect hear(perfect, cells) == cells }

test "reversals that are too close cancel, and near ones push each other apart" {
  blurred = Wire { ..perfect, blur: 39.0 }
  expect hear(blurred, [0b00100100, 0, 0b00010000]) == [0, 0, 0b00010000]
  expect hear(blurred, [0b00100010, 0, 0b00010000]) == [0b01000001, 0, 0b00010000]
  expect hear(blurred, [0b00010000, 0b00010000]) == [0b00010000, 0b00010000]
}

test "drift spoils long runs, and not short ones" {
  drifting = Wire { ..perfect, drift: 2.0 }
  short = List.filled(4000, u8(0b00010001))
  long = List.filled_by(4000, at => u8(at % 20 == 0))
  expect hear(drifting, short) == short and hear(drifting, long) != long
}

test "noise of half a cell moves about a third of the reversals" {
  heard = hear(Wire { ..perfect, noise: 5.0 }, List.filled(3000, u8(0b00010000)))
  expect 850 < heard.count(byte => byte != 0b00010000) < 1050
}

test "any wire at all plays as the plain version does" (steel: Wire, cells: List<u8>) {
  _ = hear(steel, cells)
}

// After a long gap, the estimates can't tell which cell a reversal is heard in.
test "reversals that need the exact speed are heard where the plain version has them" {
  var rng = random.new(2), cells = List<u8>()
  for _ in 0..30 {
    cells.append(rng.bytes(rng.below(900)) + List.filled(4000, u8(0)))
  }

  _ = hear(Wire { blur: 12.0, noise: each(0.0, 1.5), drift: each(0.5, 9.0) }, cells)
}
