import ./samples { bit_text }

test "a field is read from the bits as they're written out" (
  bytes: List<u8>,
  at: u8,
  width: Width,
) {
  padded = bit_text(bytes) + "0".repeat(400)
  expect field(bytes, at, width).to_radix(2, width) == padded[at..Int(at) + width]
}

test "the ones are found in order" (before: List<u8>, gap: u8, after: List<u8>) {
  bytes = before + List.filled(gap, u8(0)) + after
  expect ones(bytes).list() == bit_text(bytes).bytes.find_all_bytes("1")
}

test "the ones are counted, and found on each side of a bit" (
  noise: List<u8>,
  gap: u8,
  place: u16,
) {
  bytes = noise + List.filled(gap, u8(0)) + noise
  all = ones(bytes).list()
  at = place % (8 * bytes.size + 1)
  expect count_ones(bytes) == all.size
  expect next_one(bytes, at) == all.filter(one => one >= at).first()
  expect previous_one(bytes, at) == all.filter(one => one < at).last()
}

test "bytes are extracted from any bit" (bytes: List<u8>, at: u8) {
  var part = [u8(0xff); 5]
  extract(bytes, at, edit part)
  expect bit_text(part) == (bit_text(bytes) + "0".repeat(300))[at..Int(at) + 40]
}
