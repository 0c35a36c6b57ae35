fn stepped(rng: Rng, count: Int) -> Rng {
  var moved = rng
  for _ in 0..count { _ = moved.next() }
  moved
}

test "skipping is the same as drawing" (seed: Int, count: u16) {
  rng = random.new(seed)
  expect skip(rng, count).stand_in() == stepped(rng, count).stand_in()
}

test "so is a short leap" {
  rng = random.new(5)
  for count, leap in short_leaps(600) {
    expect leap.apply(rng).stand_in() == stepped(rng, count).stand_in()
  }
}

test "two long skips add up" (seed: Int, first: Size, second: Size) {
  rng = random.new(seed)
  expect skip(skip(rng, first), second).stand_in() == skip(rng, first + second).stand_in()
}

test "blocks have the generator's own numbers, however they're taken" {
  wanted = each(1, 1000, block_size, 3 * block_size)
  var rng = random.new(7), draws = Draws.new(rng), count = 0
  while count < 3 * block_size {
    for draw in draws.next(wanted) {
      expect draw == rng.next()
      count += 1
    }

    draws.skip(wanted / 7)
    rng = stepped(rng, wanted / 7)
  }
}
