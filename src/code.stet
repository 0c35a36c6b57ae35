// A code whose tables have passed every check. There's no other way to make one, so neither a slip
// in the compiler nor an edited file can lead to a recording that's wrong.
import json { Json }
import ./bits { bit_at, bit_of, number_at }
import ./constraint { Limits, Rate }
import ./decoder { Decoder, Edges, Side, Step, Table }
import ./encoder { Encoder, Path }
import ./graph
import ./layout { Layout }
import ./tape { Tape }

part rules, proofs/code, proofs/rules

// What's saved in a code's file.
pub data Tables { limits: Limits, rate: Rate, encoder: Encoder, decoder: Decoder }
pub Tables is Json { is_saved = true }

pub type Code { pub readonly tables: Tables }
  claim @tables.encoder.is_safe(@tables.limits, @tables.rate)
  claim @tables.encoder.is_whole(@tables.rate)
  claim @tables.decoder.is_whole(@tables.rate)
  claim @tables.decoder.undoes(@tables.encoder)

pub table Flaw       | message: Str {
  incomplete_encoder | "the encoder's table doesn't fit its rate"
  breaks_limits      | "the encoder can't be shown to keep its limits"
  incomplete_decoder | "the decoder's tables don't fit together"
  decodes_wrongly    | "the decoder doesn't undo the encoder"
}

pub fn Code.new(take tables: Tables) -> Code {
  claim if succeeds { result.tables == tables }

  if not tables.encoder.is_complete(tables.rate) { fail Flaw.incomplete_encoder }
  if not tables.encoder.keeps(tables.limits, tables.rate) { fail Flaw.breaks_limits }
  if not is_complete(tables.decoder, tables.rate) { fail Flaw.incomplete_decoder }
  if not undoes(tables.decoder, tables.encoder) { fail Flaw.decodes_wrongly }
  Code { tables }
}

pub fn Code.layout(self) -> Layout {
  Layout { rate: @tables.rate, margin: @tables.decoder.window().words() - 1 }
}

pub fn Code.window_cells(self) -> Size { @tables.decoder.window().words() * @tables.rate.word_bits }

fn is_complete(reader: Decoder, rate: Rate) -> Bool {
  claim result == reader.is_whole(rate)

  symbols = reader.codewords.size
  futures = reader.output.first()?.size else return false
  symbols > 0
    and is_ascending(reader.codewords)
    and reader.codewords.all(word => Int(word) < 1 << rate.word_bits)
    and leads_to(reader.behind, reader.output.size, symbols)
    and leads_to(reader.ahead, futures, symbols)
    and reader.output.all(
      table => table.size == futures and fits(table, symbols, rate.data_words())
    )
}

fn is_ascending(words: [u32]) -> Bool {
  claim result == decoder.is_in_order(words)

  for at in 1..words.size {
    if words[at - 1] >= words[at] { return false }
  }

  true
}

fn leads_to(tables: [Table], classes: Size, symbols: Size) -> Bool {
  claim result == decoder.is_chain(tables, classes, symbols)

  var rows = classes
  for table in reverse tables {
    if not fits(table, symbols, rows) { return false }
    rows = table.size
  }

  rows > 0
}

fn fits(table: Table, symbols: Size, limit: Size) -> Bool {
  claim result == decoder.is_table(table, symbols, limit)

  table.all(row => row.size == symbols and row.all(entry => entry < limit))
}

// Whether every window that the encoder can make, from any state, decodes to the right data. What
// comes before an edge is independent of what comes after, so it's enough to know which classes can
// be seen behind each state, and which ahead of it.
fn undoes(reader: Decoder, writer: Encoder) -> Bool {
  proved require writer.is_regular() and decoder.is_in_order(reader.codewords)
  claim if result { reader.undoes(writer) }

  edges = Edges.of(writer)

  // They're the same words, unless the tables were edited.
  symbols = if edges.words == reader.codewords {
    graph.indexes(edges.words.size)
  } else {
    edges.words.map(word => reader.symbol(word))
  }

  pasts = classes_seen(reader, writer, edges, symbols, :behind)
  futures = classes_seen(reader, writer, edges, symbols, :ahead)
  for at, symbol in symbols {
    for edge in edges.with_word(at) {
      for past in pasts[edge.from] {
        for future in futures[edge.to] {
          if reader.output[past][future][symbol] != edge.value { return false }
        }
      }

      prove is_decoded(reader, edge, symbol, pasts, futures)
    }
  }

  proof every_path_is_decoded(reader, writer, edges, symbols, pasts, futures)
  true
}

// For each state, the classes that the tables give for the paths on that side of it.
fn classes_seen(
  reader: Decoder,
  writer: Encoder,
  edges: Edges,
  symbols: [Size],
  side: Side,
) -> List<Set<u32>> {
  proved require are_edges_of(reader, writer, edges, symbols)
  claim has_classes(reader, writer, result, side, reader.tables(side).size)

  var seen = List.filled(writer.states.size, Set.of([u32(0)]))
  for level, table in reader.tables(side) {
    invariant has_classes(reader, writer, seen, side, level)

    var next = List.filled(writer.states.size, Set<u32>())
    for at, symbol in symbols {
      invariant every done in 0..at {
        every edge in edges.listed(done) {
          is_followed(reader, side, level, edge, symbols[done], seen, next)
        }
      }

      spec earlier = next
      for count, edge in edges.with_word(at) {
        invariant has_all(next, earlier)
        invariant every done in edges.listed(at)[..count] {
          is_followed(reader, side, level, done, symbol, seen, next)
        }

        (far, near) = edge.ends(side)
        spec before = next
        add_classes(edit next[near], seen[far], table, symbol)
        prove has_all(next, before)
        prove is_followed(reader, side, level, edge, symbol, seen, next)
      }
    }

    proof one_more_word(reader, writer, edges, symbols, side, level, seen, next)
    seen = next
  }

  seen
}

// Adds the classes that a word leads to from those that were seen.
inline fn add_classes(edit next: Set<u32>, seen: Set<u32>, table: Table, symbol: Size) {
  claim every class in old next { next.has(class) }
  claim every class in seen {
    class < table.size and symbol < table[class].size and next.has(table[class][symbol])
  }

  for class in seen { _ = next.add(table[class][symbol]) }
}
