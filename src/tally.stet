// Counts what the wire did to a piece of a recording, and to its data.
import masks
import ./bits
import ./code { Code }
import ./constraint { Rate }
import ./playback { Player }

part proofs/tally

pub data Tally {
  misread_cells: Int = 0,
  wrong_bits: Int = 0,
  wrong_bytes: Int = 0,
  unexplained_bits: Int = 0,  // wrong bits with no misread cell in their window
}

pub fn Tally.add(edit self, other: Tally) {
  @misread_cells += other.misread_cells
  @wrong_bits += other.wrong_bits
  @wrong_bytes += other.wrong_bytes
  @unexplained_bits += other.unexplained_bits
}

// A plain bit is its own window.
pub fn Tally.uncoded(cells: [u8], heard: [u8]) -> Tally {
  (wrong_bits, wrong_bytes) = count_differences(cells, heard)
  Tally { misread_cells: wrong_bits, wrong_bits, wrong_bytes }
}

// How many bits differ among the first `size` bytes, and how many bytes.
spec fn bits_apart(first: [u8], second: [u8], size: Int) -> Int {
  if not (0 < size <= min(first.size, second.size)) { return 0 }
  bits_apart(first, second, size - 1) + (first[size - 1] ^ second[size - 1]).count_ones()
}

spec fn bytes_apart(first: [u8], second: [u8], size: Int) -> Int {
  if not (0 < size <= min(first.size, second.size)) { return 0 }
  bytes_apart(first, second, size - 1) + Int(first[size - 1] != second[size - 1])
}

// Whether it has the wrong bits and bytes among the first `size` bytes that were played back.
spec fn Tally.counts(self, data: [u8], played: [u8], size: Int) -> Bool {
  @wrong_bits == bits_apart(data, played, size) and @wrong_bytes == bytes_apart(data, played, size)
}

// Returns how many bits differ, and how many bytes.
simd fn count_differences(first: [u8], second: [u8]) -> (Int, Int) {
  require first.size == second.size
  claim result.0 == bits_apart(first, second, first.size)
  claim result.1 == bytes_apart(first, second, first.size)

  var sums = [u64(0); 8], bit_count = 0, byte_count = 0
  for at in 0..first.size / 64 {
    invariant sums.sum() == bits_apart(first, second, 64 * at)
    invariant byte_count == bytes_apart(first, second, 64 * at)

    (left, right) = (first.chunk(at, 64), second.chunk(at, 64))
    for k in 0..8 {
      invariant sums.sum() == bits_apart(first, second, 64 * at + 8 * k)

      proof word_has_its_bytes(
        first,
        second,
        64 * at + 8 * k,
        left.load_le64(8 * k),
        right.load_le64(8 * k),
      )
      sums[k] += u64((left.load_le64(8 * k) ^ right.load_le64(8 * k)).count_ones())
    }

    differing = masks.bitmask_x64(k => left[k] != right[k])
    proof mask_has_its_bytes(first, second, 64 * at, differing, 64)
    byte_count += differing.count_ones()
  }

  for at in first.size.round_down(64)..first.size {
    invariant sums.sum() + bit_count == bits_apart(first, second, at)
    invariant byte_count == bytes_apart(first, second, at)

    bit_count += (first[at] ^ second[at]).count_ones()
    byte_count += Int(first[at] != second[at])
  }

  (Int(sums.sum()) + bit_count, byte_count)
}

pub type Judge { rate: Rate, window_cells: Size, player: Player }
  claim @rate == @player.line_code().tables.rate
  claim @window_cells == @player.line_code().window_words() * @rate.word_bits

// Whether `played` is all that the cells decode to as they were heard, and `data` as they were
// recorded.
spec fn Judge.is_playback(self, cells: [u8], heard: [u8], data: [u8], played: [u8]) -> Bool {
  cells.size == heard.size
    and data.size == played.size
    and @player.line_code().decodes_first(cells, data)
    and @player.line_code().decodes_first(heard, played)
}

pub fn Judge.new(line_code: Code, recording_size: Size) -> Judge {
  Judge {
    rate: line_code.tables.rate,
    window_cells: line_code.window_cells(),
    player: Player.new(line_code, recording_size),
  }
}

// Misread bytes that are less than this far apart are decoded together.
const stride = 32

// The cells begin with the first window of `data`, and go on to its last. Only their first
// `own_size` bytes are counted.
//
// It decodes just the data around the cells that were misread. Any other window is one that the
// encoder made, and a Code decodes all of those rightly.
pub fn Judge.tally(self, cells: [u8], heard: [u8], own_size: Size, data: [u8]) -> Tally {
  // The counts are those that decoding everything would give.
  claim every played: List<u8> {
    if @is_playback(cells, heard, data, played) { result.counts(data, played, data.size) }
  }

  Rate { data_bits, word_bits } = @rate
  var tally = Tally {}, decoded = List<u8>(), at: Size = 0, eights_done = 0
  loop {
    invariant 0 <= at <= eights_done * word_bits and eights_done >= 0
    invariant every played: List<u8> {
      if @is_playback(cells, heard, data, played) {
        tally.counts(data, played, min(eights_done * data_bits, data.size))
      }
    }

    first = at + cells[at..].common_prefix(heard[at..]).size
    spec counted = eights_done
    if first == cells.size {
      prove every played: List<u8> {
        if @is_playback(cells, heard, data, played) { tally.counts(data, played, data.size) }
      } by {
        intact_data_is_right(self, cells, heard, data, played, counted, first, data.size)
      }

      return tally
    }

    at = first + 1
    while cells[at..].first_items(stride) != heard[at..].first_items(stride) {
      at = min(at + stride, cells.size)
    }

    (own_start, own_end) = (min(first, own_size), min(at, own_size))
    tally.misread_cells += count_differences(cells[own_start..own_end], heard[own_start..own_end]).0

    // Eight words fill whole bytes, of both cells and data.
    eights = max((first - @window_cells.ceil_div(8)) / word_bits, eights_done)
    eights_done = at.ceil_div(word_bits)
    part = data[min(eights * data_bits, data.size)..min(eights_done * data_bits, data.size)]
    spec skipped = min(eights * data_bits, data.size)
    prove every played: List<u8> {
      if @is_playback(cells, heard, data, played) { tally.counts(data, played, skipped) }
    } by {
      if eights > counted {
        windows_end_before(self, eights, first, skipped)
        intact_data_is_right(self, cells, heard, data, played, counted, first, skipped)
      }
    }

    if part.is_empty() { continue }
    bits.resize(edit decoded, part.size)
    found = @check(cells[eights * word_bits..], heard[eights * word_bits..], part, edit decoded)
    tally.add(found)
    prove every played: List<u8> {
      if @is_playback(cells, heard, data, played) {
        tally.counts(data, played, skipped + part.size)
      }
    } by {
      part_is_played(@player.line_code(), heard, played, eights, decoded)
      counts_add_up(data, played, skipped, part, decoded, part.size)
    }
  }
}

// Leaves what was heard in `decoded`.
fn Judge.check(self, cells: [u8], heard: [u8], data: [u8], edit decoded: [u8]) -> Tally {
  claim decoded.size == data.size and result.counts(data, decoded, data.size)
  claim @player.line_code().decodes_first(heard, decoded)

  @player.run(heard, edit decoded)
  (wrong_bits, wrong_bytes) = count_differences(data, decoded)

  // A window with no misread cell decodes as it was recorded. So if those all give the right data,
  // no bit is unexplained, and with many wrong bits that's quicker to find out.
  if wrong_bits > 64 {
    var recorded = List.filled(data.size, u8(0))
    @player.run(cells, edit recorded)
    if recorded == data { return Tally { wrong_bits, wrong_bytes } }
  }

  Tally {
    wrong_bits,
    wrong_bytes,
    unexplained_bits: @count_unexplained(cells, heard, data, decoded),
  }
}

fn Judge.count_unexplained(self, cells: [u8], heard: [u8], data: [u8], decoded: [u8]) -> Int {
  var count = 0
  for at, byte in data {
    var wrong = byte ^ decoded[at]
    while wrong != 0 {
      bit = 8 * at + 7 - wrong.trailing_zeros()
      count += Int(@is_intact(cells, heard, bit / @rate.data_bits * @rate.word_bits))
      wrong &= wrong - 1
    }
  }

  count
}

// Whether the window that begins at this cell was heard as it was recorded.
fn Judge.is_intact(self, cells: [u8], heard: [u8], first: Size) -> Bool {
  for at in first..first + @window_cells by 56 {
    width = min(first + @window_cells - at, 56)
    if bits.field(cells, at, width) != bits.field(heard, at, width) { return false }
  }

  true
}

// Compares data with what was decoded from it, though either may arrive ahead of the other. A byte
// that's missing from the output is wholly wrong, and extra ones are ignored.
pub type Comparison {
  data: List<u8> = [],
  exposed: List<u8> = [],
  output: List<u8> = [],
  pub readonly tally: Tally = Tally {},
  pub readonly if_all_missing: Tally = Tally {},
}

pub fn Comparison.new() -> Comparison { Comparison {} }

// `exposed` has the bits of the data that have a misread cell in their windows.
pub fn Comparison.add(edit self, data: [u8], exposed: [u8], output: [u8], has_output_ended: Bool) {
  require exposed.size == data.size

  @if_all_missing.add(Tally.missing(exposed))
  @data.extend(data)
  @exposed.extend(exposed)
  @output.extend(output)

  size = min(@data.size, @output.size)
  (wrong_bits, wrong_bytes) = count_differences(@data[..size], @output[..size])
  unexplained = List.filled_by(size, at => (@data[at] ^ @output[at]) & ~@exposed[at])
  @tally.add(Tally { wrong_bits, wrong_bytes, unexplained_bits: bits.count_ones(unexplained) })

  done = if has_output_ended { @data.size } else { size }
  @tally.add(Tally.missing(@exposed[size..done]))
  @data.remove_range(0, done)
  @exposed.remove_range(0, done)
  @output.remove_range(0, size)
}

fn Tally.missing(exposed: [u8]) -> Tally {
  wrong_bits = 8 * exposed.size
  Tally {
    wrong_bits,
    wrong_bytes: exposed.size,
    unexplained_bits: wrong_bits - bits.count_ones(exposed),
  }
}
