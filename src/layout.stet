// How long a recording is.
//
// A recording is nothing but codewords: a lead-in for the decoder's memory, then the data, then
// more of the encoder's output to cover the lookahead and fill the last byte. A header or an end
// mark could be spoiled by one flipped bit, so the data's size is told by the recording's size.
import ./constraint { Rate }

// `margin` is the words of a window, apart from the one being decoded.
pub data Layout { rate: Rate, margin: Size }

// Both sizes are in bytes.
pub fn Layout.recording_size(self, data_size: Int) -> Int {
  claim result == @exact_size(data_size)

  (8 * data_size * @rate.word_bits + @overhead()).ceil_div(8 * @rate.data_bits)
}

// The same, with arithmetic that can't overflow.
pub spec fn Layout.exact_size(self, data_size: Int) -> Int {
  padded_bits = 8 * data_size + (@margin + 1) * @rate.data_bits - 1
  (padded_bits * @rate.word_bits).ceil_div(8 * @rate.data_bits)
}

// Returns none if no recording has this size.
pub fn Layout.data_size(self, recording_size: Int) -> Int? {
  claim if result is some(size) { size >= 0 and @exact_size(size) == recording_size }
  claim every size: Size {
    if @exact_size(size) == recording_size { result == size }
  }

  room = 8 * recording_size * @rate.data_bits - @overhead()
  if room < 0 { return none }
  size = room / (8 * @rate.word_bits)
  if @recording_size(size) == recording_size { size } else { none }
}

// How many bytes of data have all of their windows in a recording's first cells.
pub fn Layout.bytes_within(self, cells: Int) -> Size {
  claim result == @exact_bytes_within(cells)

  max(cells / @rate.word_bits - @margin, 0) * @rate.data_bits / 8
}

pub spec fn Layout.exact_bytes_within(self, cells: Int) -> Int {
  max(cells / @rate.word_bits - @margin, 0) * @rate.data_bits / 8
}

// The cells for the margin and for a last data word that's nearly all padding, times `data_bits`.
fn Layout.overhead(self) -> Int {
  (@margin * @rate.data_bits + @rate.data_bits - 1) * @rate.word_bits
}

// No two sizes of data give recordings of the same size.
pub proof fn sizes_differ(layout: Layout, size: Int, larger: Int) {
  require 0 <= size < larger
  claim layout.exact_size(size) < layout.exact_size(larger)
}

// The last data word has its whole window.
pub proof fn every_window_fits(layout: Layout, size: Int) {
  require size >= 0
  claim 8 * layout.exact_size(size)
    >= ((8 * size).ceil_div(layout.rate.data_bits) + layout.margin) * layout.rate.word_bits
}

// So a whole recording gives all of its data.
pub proof fn all_is_within(layout: Layout, size: Int, cells: Int) {
  require size >= 0, cells >= 8 * layout.exact_size(size)
  claim layout.exact_bytes_within(cells) >= size

  every_window_fits(layout, size)
}
