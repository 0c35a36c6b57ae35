import ./samples { bit_text, obeys }

test "a mark keeps the limits after any run, and ends with the zeros that the encoder expects" {
  (shortest, longest) = each((0, 1), (0, 2), (0, 255), (1, 2), (1, 7), (2, 10), (22, 23), (84, 99))
  (kind, lead_in) = (each(Kind.all), each(0, longest))
  marks = Marks.new(Limits { shortest, longest }, lead_in)
  for zeros in 0..=longest {
    cells = bit_text(marks.make(kind, 257 * zeros, zeros))
    expect cells.size == marks.length(kind) and cells.ends_with("1" + "0".repeat(lead_in))
    expect obeys("1" + "0".repeat(zeros) + cells, shortest, longest)
  }
}

// The code is linear, so the difference of two words is the word of their sizes' difference.
test "the words of any two sizes differ in five bits" {
  for size in 0..max_frame {
    expect size == 0 or size_word(size).count_ones() >= 5
    expect (size_word(size) ^ size_word(max_frame)).count_ones() >= 5
  }

  expect size_word(max_frame).bit_width() == size_bits
}
