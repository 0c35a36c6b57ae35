import ./samples { bit_text }

test "a field is read from the bits as they're written out" (
  bytes: List<u8>,
  at: u8,
  width: Width,
) {
  padded = bit_text(bytes) + "0".repeat(400)
  expect field(bytes, at, width).to_radix(2, width) == padded[at..Int(at) + width]
}

test "fields are written one after another, and cut off at the end" (
  fields: List<(u64, Width)>,
  size: u8,
) {
  var writer = Writer.new(size), expected = ""
  for (noise, width) in fields {
    if writer.is_full() { break }
    writer.add(noise >> (64 - width), width)
    expected.add((noise >> (64 - width)).to_radix(2, width))
  }

  expect bit_text(writer.finish()) == expected.pad_end(8 * Int(size), '0')[..8 * Int(size)]
}

test "the ones are found in order" (before: List<u8>, gap: u8, after: List<u8>) {
  bytes = before + List.filled(gap, u8(0)) + after
  expect ones(bytes).list() == bit_text(bytes).bytes.find_all_bytes("1")
}
