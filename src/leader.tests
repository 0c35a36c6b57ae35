import ./constraint { Limits }
import ./samples { bit_text, obeys }

test "a leader of any size keeps the limits, up to and into the first mark" {
  (shortest, longest) = each((0, 1), (0, 2), (0, 255), (1, 2), (1, 7), (2, 10), (22, 23), (84, 99))
  marks = Marks.new(Limits { shortest, longest }, each(0, 1, longest))
  whole = Leader.new(marks, 1200).cells
  expect obeys(bit_text(whole + marks.make(:full, 0, marks.lead_in)), shortest, longest)
  for size in 0..160 { expect Leader.new(marks, size).cells == whole[1200 - size..] }
}

test "a leader is its sign over and over, and then the lead-in" {
  runs = "LSLLLSLSLSSLLSLSLLSSSLSSLLLSSLLLSSLSLSSSLSLSSLLS".repeat(3)
  cells = runs.replace("L", "0001").replace("S", "001") + "0"
  marks = Marks.new(Limits { shortest: 1, longest: 7 }, 1)
  expect bit_text(Leader.new(marks, 50).cells) == cells.last_bytes(400)
}
