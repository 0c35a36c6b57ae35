import random

// Has clusters and gaps of every length, up to several rows.
fn any_cells(seed: Int) -> List<u8> {
  var rng = random.new(seed), cells = List<u8>()
  for _ in 0..rng.below(8) {
    kind = rng.below(5)
    for _ in 0..rng.below(150) {
      byte = u8.wrap(rng.next())
      cells.push([0, 0xff, byte, byte & u8.wrap(rng.next()), u8(byte < 20)][kind])
    }
  }

  cells
}

test "neighbors cancel in pairs, from the first on" (seed: Int, few: u8, gap: u8?) {
  cells = any_cells(seed)
  following = gap.map(zeros => 8 * cells.size + zeros % 8)
  for close in [0, 1, 2, Int(few) % 64, few] {
    var ones = bits.ones(cells).list()
    var expected = List<Int>()
    var at = 0
    var kept = List.filled(70, u8(9))
    count = ones.size
    if following is some(next) { ones.push(next) }
    is_close = List.filled_by(count, k => k + 1 < ones.size and ones[k + 1] - ones[k] <= close)
    while at < count {
      if not is_close[at] { expected.push(ones[at]) }
      at += 1 + Int(is_close[at])
    }

    expect cancel(cells, following, close, edit kept) == is_close.find(false).map(k => ones[k])
    expect kept.size == cells.size and bits.ones(kept).list() == expected
  }
}

test "the runs of two stretches join into those of the whole" (seed: Int, cut: u16) {
  cells = any_cells(seed)
  ones = bits.ones(cells).list()
  runs = List.filled_by(max(ones.size - 1, 0), k => ones[k + 1] - ones[k] - 1)
  whole = Runs.of(cells, 0)
  expect whole?.first == ones.first() and whole?.last == ones.last()
  expect whole?.range == runs.min().map(shortest => (shortest, runs.max() else 0))

  middle = cut % (cells.size + 1)
  if Runs.of(cells[..middle], 0) is some(first)
      and Runs.of(cells[middle..], 8 * middle) is some(second) {
    expect first.then(second) == whole
  }
}

test "reversals are listed in order" (noise: List<u8>, is_sparse: Bool) {
  cells = if is_sparse { noise.map(byte => byte & ~(byte >> 1) & 0xfe) } else { noise }
  var places = List.filled(8 * cells.size + 8, u32(0))
  count = list(cells, 40, is_sparse, edit places)
  expect places[..count].map(place => Int(place) - 40) == bits.ones(cells).list()
}
