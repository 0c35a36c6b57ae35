import ./plain

test "cells slip as they do in the plain version, however they arrive" (
  chunks: List<List<u8>>,
  count: u8,
  seed: Int,
) {
  (cells, rng) = (chunks.flatten(), random.new(seed))
  var slipper = Slipper.new(count, 8 * cells.size, rng), heard = List<u8>()
  for at, chunk in chunks { heard.append(slipper.add(chunk, at == chunks.size - 1)) }
  expect heard == plain.slip(cells, count, rng)
}

test "a loss and two gains, worked by hand" {
  var slipper = Slipper {
    slips: [
      Slip { at: 7, is_gain: true },
      Slip { at: 5, is_gain: true },
      Slip { at: 1, is_gain: false },
    ],
  }

  expect slipper.add([0b1011_1111], true) == [0b1111_0110, 0b1000_0000]
}
