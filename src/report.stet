// What the commands print.
import ./code { Tables }
import ./deframing { Damage }
import ./dictation
import ./simulation { Outcome, Outcomes }
import ./tracking { Ending }

pub fn summary(tables: Tables) -> Text {
  Tables { limits, rate, encoder, decoder } = tables
  window = decoder.window()
  cells = window.words() * rate.word_bits
  row(
    "limits",
    "{limits}, so reversals are {limits.shortest + 1} to {limits.longest + 1} cells apart",
  )
    + row("capacity", "{limits.capacity().to_fixed(6)} data bits in a cell")
    + row("rate", "{rate} = {rate.fraction().to_fixed(6)}")
    + row("efficiency", "{percent(rate.fraction() / limits.capacity())} of capacity")
    + row("states", "{encoder.states.size}")
    + row(
      "window",
      "{window.words().with_noun("word", "words")}, {cells} cells (memory {window.memory}, lookahead {window.lookahead})",
    )
    + row(
      "one flip",
      "spoils at most {(window.words() * rate.data_bits).with_noun("data bit", "data bits")}",
    )
    + row(
      "tables",
      "{(encoder.states.size * rate.data_words()).with_commas()} encoder edges, {decoder.entries().with_commas()} decoder entries",
    )
}

// Has a row for each data word, and a column for each state.
pub fn encoder_table(tables: Tables) -> Text {
  Tables { rate, encoder, .. } = tables
  first_width = max(rate.data_bits, "data".size) + 2
  width = max(rate.word_bits + " > ".size, "state ".size) + "{encoder.states.size - 1}".size + 2
  var text = ""
  headings = List.filled_by(encoder.states.size, at => "state {at}".pad_end(width))
  text.add("{"data".pad_end(first_width)}{headings.join("").trim_end()}\n")
  for value in 0..rate.data_words() {
    edges = encoder.states.map(
      state => "{binary(state.words[value], rate.word_bits)} > {state.next[value]}".pad_end(width)
    )
    text.add("{binary(value, rate.data_bits).pad_end(first_width)}{edges.join("").trim_end()}\n")
  }

  text
}

// A line for each thing that's wrong with a framed recording.
pub fn faults(damage: [Damage], ending: Ending) -> List<Text> {
  var lines = damage.map(stretch => "damaged: bytes {stretch.first} to {stretch.last}")
  match ending {
    :exact => {}
    :cut_short => lines.push("the recording is cut short")
    :past_end(bytes) =>
      lines.push("the recording has {bytes.with_noun("byte", "bytes")} past its end")
  }

  lines
}

// Sets a code's crossing beside that of plain bits, whose capacity is one bit in a cell.
pub fn crossing(tables: Tables, outcomes: Outcomes) -> Text {
  Outcomes { data_size, coded, uncoded } = outcomes
  both = [(coded, tables.limits.capacity()), (uncoded, 1.0)]
  seconds = data_size / dictation.bytes_per_second
  meters = F64(coded.cells) * coded.cell_length / 1e6
  row(
    "dictation",
    "{data_size.with_commas()} bytes, {seconds / 60} min {seconds % 60} s, on {meters.to_fixed(1)} m of wire",
  )
    + "\n"
    + columns("", ["coded", "uncoded"])
    + columns("cells", both.map(((side, _)) => side.cells.with_commas()))
    + columns("cell length (um)", both.map(((side, _)) => side.cell_length.to_fixed(2)))
    + columns(
      "runs recorded",
      both.map(
        ((side, _)) => side.runs.map(((low, high)) => "{low} to {high.with_commas()}") else "-"
      ),
    )
    + columns("cells misread", both.map(((side, _)) => side.tally.misread_cells.with_commas()))
    + columns("data bits wrong", both.map(((side, _)) => side.tally.wrong_bits.with_commas()))
    + columns(
      "  outside a window",
      both.map(((side, _)) => side.tally.unexplained_bits.with_commas()),
    )
    + columns("bytes spoiled", both.map(((side, _)) => side.tally.wrong_bytes.with_commas()))
    + (coded.damaged_frames.map(count => columns("frames damaged", [count.with_commas(), "-"]))
      else "")
    + columns(
      "capacity delivered",
      both.map(((side, capacity)) => delivered(side, data_size, capacity)),
    )
}

// The bits of the bytes that came through intact, as a share of what the cells could have carried.
fn delivered(outcome: Outcome, data_size: Size, capacity: F64) -> Text {
  if outcome.cells == 0 { return "-" }
  percent(8.0 * F64(data_size - outcome.tally.wrong_bytes) / F64(outcome.cells) / capacity)
}

fn columns(name: Str, values: [Text]) -> Text {
  "{name.pad_end(18)}{values.map(value => " " + value.pad_start(14)).join("")}\n"
}

fn row(name: Str, value: Str) -> Text { "{name.pad_end(12)}{value}\n" }

fn percent(fraction: F64) -> Text { "{(100.0 * fraction).to_fixed(2)}%" }

fn binary(number: Int, bits: Int) -> Text { number.to_radix(2, bits) }
