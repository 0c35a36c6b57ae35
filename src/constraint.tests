fn capacity_of(shortest: Run, longest: Run) -> Text {
  Limits { shortest, longest }.capacity().to_fixed(4)
}

// These are the published values.
test capacity_of {
  0, 1   => "0.6942"
  0, 2   => "0.8791"
  0, 3   => "0.9468"
  1, 3   => "0.5515"
  1, 7   => "0.6793"
  2, 7   => "0.5174"
  2, 10  => "0.5418"
  3, 7   => "0.4057"
  1, 255 => "0.6942"
  4, 4   => "0.0000"
}

// Counts the paths of the graph, which shares nothing with the sum over its cycles.
test "capacity is how fast the paths of the graph multiply" {
  shortest = each(0..4)
  limits = Limits { shortest, longest: shortest + each(1, 2, 9) }
  var paths = List.filled(limits.longest + 1, 1.0), growth = 0.0
  for _ in 0..1000 {
    var longer = List.filled(paths.size, 0.0)
    for run, count in paths {
      for is_one in [false, true] {
        if limits.step(run, is_one) is some(next) { longer[next] += count }
      }
    }

    growth = longer[0] / paths[0]
    paths = longer
  }

  expect (growth.log2() - limits.capacity()).abs() < 1e-6
}

test "no limits carry a whole bit in each cell" {
  expect not Limits { shortest: 0, longest: each(0, 1, 53, 255) }.can_carry(1.0)
}

// Rounding moves the sum by less than 1e-13, so it can't put a rate on the wrong side of capacity.
test "no rate that can be compiled is within rounding of any capacity" {
  set_time_limit(120s)
  word_bits = each(2..=max_word_bits)
  var nearest = 1.0
  for data_bits in 1..word_bits {
    rate = Rate { data_bits, word_bits }.fraction()
    cycles = List.filled_by(max_run + 1, run => F64(2.0).pow(-rate * F64(run + 1)))
    for shortest in 0..=max_run {
      var sum = 0.0
      for longest in shortest..=max_run {
        sum += cycles[longest]
        nearest = min(nearest, (sum - 1.0).abs())
      }
    }
  }

  expect nearest > 1e-9
}
