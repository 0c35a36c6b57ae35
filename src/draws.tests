fn stepped(rng: Rng, count: Int) -> Rng {
  var moved = rng
  for _ in 0..count { _ = moved.next() }
  moved
}

test "skipping is the same as drawing" (seed: Int, count: u16) {
  rng = random.new(seed)
  expect skip(rng, count).stand_in() == stepped(rng, count).stand_in()
}

test "so is every short skip" {
  first = random.new(5)
  var rng = copy first
  for count in 0..4200 {
    expect skip(first, count).stand_in() == rng.stand_in()
    _ = rng.next()
  }
}

test "two long skips add up" (seed: Int, first: Size, second: Size) {
  rng = random.new(seed)
  expect skip(skip(rng, first), second).stand_in() == skip(rng, first + second).stand_in()
}

test "blocks have the generator's own numbers, however they're taken" {
  wanted = each(1, 1000, block_size, 3 * block_size)
  var rng = random.new(7), draws = Draws.new(), count = 0
  draws.start(rng)
  while count < 3 * block_size {
    for draw in draws.next(wanted) {
      expect draw == rng.next()
      count += 1
    }

    draws.skip(wanted / 7)
    rng = stepped(rng, wanted / 7)
  }
}
