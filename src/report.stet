// What the commands print.
import ./code { Tables }

pub fn summary(tables: Tables) -> Text {
  Tables { limits, rate, encoder, decoder } = tables
  window = decoder.window()
  cells = window.words() * rate.word_bits
  row(
    "limits",
    "{limits}, so reversals are {limits.shortest + 1} to {limits.longest + 1} cells apart",
  )
    + row("capacity", "{limits.capacity().to_fixed(6)} data bits in a cell")
    + row("rate", "{rate} = {rate.fraction().to_fixed(6)}")
    + row("efficiency", "{percent(rate.fraction() / limits.capacity())} of capacity")
    + row("states", "{encoder.states.size}")
    + row(
      "window",
      "{window.words().with_noun("word", "words")}, {cells} cells (memory {window.memory}, lookahead {window.lookahead})",
    )
    + row(
      "one flip",
      "spoils at most {(window.words() * rate.data_bits).with_noun("data bit", "data bits")}",
    )
    + row(
      "tables",
      "{(encoder.states.size * rate.data_words()).with_commas()} encoder edges, {decoder.entries().with_commas()} decoder entries",
    )
}

// Has a row for each data word, and a column for each state.
pub fn encoder_table(tables: Tables) -> Text {
  Tables { rate, encoder, .. } = tables
  first_width = max(rate.data_bits, "data".size) + 2
  width = max(rate.word_bits + " > ".size, "state ".size) + "{encoder.states.size - 1}".size + 2
  var text = ""
  headings = List.filled_by(encoder.states.size, at => "state {at}".pad_end(width))
  text.add("{"data".pad_end(first_width)}{headings.join("").trim_end()}\n")
  for value in 0..rate.data_words() {
    edges = encoder.states.map(
      state => "{binary(state.words[value], rate.word_bits)} > {state.next[value]}".pad_end(width)
    )
    text.add("{binary(value, rate.data_bits).pad_end(first_width)}{edges.join("").trim_end()}\n")
  }

  text
}

fn row(name: Str, value: Str) -> Text { "{name.pad_end(12)}{value}\n" }

fn percent(fraction: F64) -> Text { "{(100.0 * fraction).to_fixed(2)}%" }

fn binary(number: Int, bits: Int) -> Text { number.to_radix(2, bits) }
