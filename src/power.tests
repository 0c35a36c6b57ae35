test "the square of the (1,3) graph, worked by hand" {
  limits = Limits { shortest: 1, longest: 3 }
  expect list_words(limits, 0, 2) == [(0b00, 2), (0b01, 0)]
  expect list_words(limits, 1, 2) == [(0b00, 3), (0b01, 0), (0b10, 1)]
  expect list_words(limits, 3, 2) == [(0b10, 1)]
}

test "the matrix counts the words that are listed" {
  shortest = each(0, 1, 3)
  limits = Limits { shortest, longest: shortest + each(0, 1, 12) }
  word_bits = each(1, 3, 8)
  for start, row in Power.new(limits, word_bits).rows {
    words = list_words(limits, start, word_bits)
    expect row.sum(bundle => bundle.count) == words.size
    for bundle in row {
      expect bundle.count == words.count(((_, end)) => end == bundle.target)
    }
  }
}
