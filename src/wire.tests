const perfect = Wire { blur: 0.0, noise: 0.0, drift: 0.0 }

fn hear(steel: Wire, cells: [u8]) -> List<u8> {
  var rng = random.new(1)
  steel.play(cells, 10.0, edit rng)
}

test "a perfect wire changes nothing" (cells: List<u8>) { expect hear(perfect, cells) == cells }

test "reversals that are too close cancel, and near ones push each other apart" {
  blurred = Wire { ..perfect, blur: 39.0 }
  expect hear(blurred, [0b00100100, 0, 0b00010000]) == [0, 0, 0b00010000]
  expect hear(blurred, [0b00100010, 0, 0b00010000]) == [0b01000001, 0, 0b00010000]
  expect hear(blurred, [0b00010000, 0b00010000]) == [0b00010000, 0b00010000]
}

test "drift spoils long runs, and not short ones" {
  drifting = Wire { ..perfect, drift: 2.0 }
  short = List.filled(4000, u8(0b00010001))
  long = List.filled_by(4000, at => u8(at % 20 == 0))
  expect hear(drifting, short) == short and hear(drifting, long) != long
}

test "noise of half a cell moves about a third of the reversals" {
  heard = hear(Wire { ..perfect, noise: 5.0 }, List.filled(3000, u8(0b00010000)))
  expect 850 < heard.count(byte => byte != 0b00010000) < 1050
}
