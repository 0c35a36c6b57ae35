import ./samples { Sample }

test "tables read back from JSON as they were" {
  tables = each(Sample.all).code().tables
  expect json.decode<Tables>(json.encode(tables)) == tables
}

test "tables that claim tighter limits than they keep are refused" {
  tables = Sample.one_seven.code().tables
  for limits in [Limits { shortest: 2, longest: 7 }, Limits { shortest: 1, longest: 5 }] {
    expect Code.new(Tables { ..tables, limits }) fails :breaks_limits
  }
}

test "tables that don't fit their rate, or whose zeros are out of order, are refused" {
  var tables = Sample.mfm.code().tables
  expect Code.new(Tables {
    ..tables,
    rate: Rate { data_bits: 2, word_bits: 4 },
  }) fails :incomplete_encoder

  tables.encoder.states[0].zeros.fewest = 3
  expect Code.new(tables) fails :breaks_limits
}

test "an encoder with two edges swapped is refused" {
  var tables = each(Sample.all).code().tables
  tables.encoder.states[0].words.swap(0, 1)
  tables.encoder.states[0].next.swap(0, 1)
  expect Code.new(tables) fails :decodes_wrongly
}

test "a decoder with a part missing or out of range is refused" {
  var tables = Sample.two_seven.code().tables
  edit reader = tables.decoder
  match each(0..9) {
    0 => reader.codewords.clear()
    1 => reader.codewords.reverse()
    2 => reader.codewords[2] = 4
    3 => reader.output.clear()
    4 => reader.output[0].clear()
    5 => reader.output[0][0][0] = 2
    6 => reader.ahead[0].clear()
    7 => reader.ahead[1][0].truncate(1)
    else => reader.ahead[0][0][0] = 99
  }

  expect Code.new(tables) fails :incomplete_decoder
}

// Lists every path that's as long as the window, which the real check avoids.
fn decodes_every_path(tables: Tables) -> Bool {
  window = tables.decoder.window()
  var paths = List.filled_by(tables.encoder.states.size, state => (state, List<u32>(), List<Int>()))
  for _ in 0..window.words() {
    paths = paths.flat_map(
      ((at, words, values)) => List.filled_by(tables.rate.data_words(), value => {
        state = tables.encoder.states[at]
        (state.next[value], words + [state.words[value]], values + [Int(value)])
      })
    )
  }

  paths.all(((_, words, values)) => tables.decoder.look_up(words) == values[window.memory])
}

test "a changed decoder entry is refused exactly if some path then decodes wrongly" {
  tables = each(Sample.golden, :one_seven, :two_seven).code().tables
  for part in 0..3 {
    for at, table in [tables.decoder.behind, tables.decoder.ahead, tables.decoder.output][part] {
      for entry in 0..table.size * tables.decoder.codewords.size {
        var changed = copy tables
        edit reader = changed.decoder
        edit target = if part == 0 {
          reader.behind
        } else if part == 1 {
          reader.ahead
        } else {
          reader.output
        }

        edit row = target[at][entry % table.size]
        row[entry / table.size] = if row[entry / table.size] == 0 { 1 } else { 0 }
        if is_complete(changed.decoder, changed.rate) {
          expect undoes(changed.decoder, changed.encoder) == decodes_every_path(changed)
        }
      }
    }
  }
}
