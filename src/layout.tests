test "sizes at rate 2/3, with two words of lookahead" {
  layout = Layout { rate: Rate { data_bits: 2, word_bits: 3 }, margin: 2 }
  expect [0, 1, 2, 3, 1000].map(size => layout.recording_size(size)) == [1, 3, 4, 6, 1501]
  expect layout.data_size(1501) == 1000 and layout.data_size(1) == 0
  expect layout.data_size(0) is none and layout.data_size(5) is none
}
