import ./recording
import ./samples { Sample }

test "a wrong bit that no misread cell explains is counted" {
  line_code = Sample.mfm.code()
  data = List.filled(each(2, 40), u8(0))
  cells = recording.encode(line_code, data)

  // Each of these flips spoils its own bit. The last bit is wrong only because the data is changed.
  var heard = copy cells, changed = copy data
  for bit in 0..8 * data.size - 1 { bits.flip(edit heard, 2 * bit + 1) }
  bits.flip(edit changed, 8 * data.size - 1)
  expect Judge.new(line_code, cells.size).tally(cells, heard, cells.size, changed) == Tally {
    misread_cells: 8 * data.size - 1,
    wrong_bits: 8 * data.size,
    wrong_bytes: data.size,
    unexplained_bits: 1,
  }
}
