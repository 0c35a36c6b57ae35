import ./samples { bit_text }

test "fields are read from the bits as they're written out" (
  bytes: List<u8>,
  width: Width,
  advance: Width,
  first: u8,
) {
  var values = [u32(9); 3 * row]
  all = bytes.repeat(5)
  Unpacker.new(width, advance, first % 8).run(all, edit values)
  text = bit_text(all) + "0".repeat(1200)
  for at, value in values {
    expect u64(value).to_radix(2, width) == text[first % 8 + at * advance..][..width]
  }
}

test "fields are written one after another, and cut off at the end" (
  noise: [u32; 3 * row],
  width: Width,
  size: u8,
) {
  values = noise.map(value => value >> (32 - width))
  var bytes = List.filled(size, u8(0))
  Packer.new(width).run(values, edit bytes)
  expected = values.map(value => u64(value).to_radix(2, width)).join("")
  expect bit_text(bytes) == expected.pad_end(8 * Int(size), '0')[..8 * Int(size)]
}
