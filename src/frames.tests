import random
import ./samples { Sample, bit_text, framed, obeys }

test "a framed recording obeys the limits, however it's cut into pieces" {
  sample = each(Sample.all)
  line_code = sample.code()
  var rng = random.new(1)
  for size in [0, 1, 15, 16, 17, 32, 1000] {
    for data in [rng.bytes(size), List.filled(size, u8(0))] {
      cells = framed(line_code, 16, data)
      expect obeys(bit_text(cells), sample.shortest, sample.longest)
      expect framed(line_code, 16, data, 0) == cells
    }
  }
}

test "each frame is the plain recording of its data and its check, between marks" {
  line_code = each(Sample.all).code()
  framing = Framing.new(line_code, 16)
  cells = framed(line_code, 16, "Dear Sirs, the spools of wire came")
  var at = 0
  for number, (kind, data) in [
    (Kind.full, "Dear Sirs, the s"),
    (:full, "pools of wire ca"),
    (:last, "me"),
  ] {
    mark = framing.marks.find_near(cells, at, kind, 16) else panic("it has a mark")
    check = crc.crc32(0, concat([u32(16).be_bytes(), u64(number).be_bytes(), data]))
    frame = recording.encode(line_code, concat([data, check.be_bytes()]))
    expect mark.size == data.size and cells[mark.end / 8..].starts_with(frame)
    at = mark.end + 8 * frame.size
  }

  expect framing.marks.find_near(cells, at, :end, 16)?.end == 8 * cells.size
}
