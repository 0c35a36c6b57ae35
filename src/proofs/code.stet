// Why the check of a decoder covers every path, though it lists none.
part of code

spec fn are_edges_of(reader: Decoder, writer: Encoder, edges: Edges, symbols: [Size]) -> Bool {
  edges.has_all_of(writer)
    and every at, word in edges.words { symbols.get(at) == reader.symbol_of(word) }
}

spec fn is_seen(seen: [Set<u32>], state: Int, class: u32) -> Bool {
  0 <= state < seen.size and seen[state].has(class)
}

spec fn has_all(seen: [Set<u32>], earlier: [Set<u32>]) -> Bool {
  seen.size == earlier.size and every state, classes in earlier {
    every class in classes { seen[state].has(class) }
  }
}

// Whether each window's class after `count` words is listed at the state that those words reach.
spec fn has_classes(
  reader: Decoder,
  writer: Encoder,
  seen: [Set<u32>],
  side: Side,
  count: Int,
) -> Bool {
  spec length = reader.behind.size + 1 + reader.ahead.size
  0 <= count < length and every path: Path {
    if writer.has_path(path, length) {
      is_seen(
        seen,
        path.states[if side is :behind { count } else { length - count }],
        reader.class(side, path.words, count),
      )
    }
  }
}

spec fn is_followed(
  reader: Decoder,
  side: Side,
  level: Int,
  edge: Step,
  symbol: Int,
  seen: [Set<u32>],
  next: [Set<u32>],
) -> Bool {
  (far, near) = edge.ends(side)
  far < seen.size and every class in seen[far] {
    is_seen(next, near, decoder.entry(reader.tables(side), level, class, symbol))
  }
}

spec fn is_decoded(
  reader: Decoder,
  edge: Step,
  symbol: Int,
  pasts: [Set<u32>],
  futures: [Set<u32>],
) -> Bool {
  edge.from >= pasts.size or edge.to >= futures.size or every past in pasts[edge.from] {
    every future in futures[edge.to] {
      decoder.entry(reader.output, past, future, symbol) == edge.value
    }
  }
}

proof fn one_more_word(
  reader: Decoder,
  writer: Encoder,
  edges: Edges,
  symbols: [Size],
  side: Side,
  level: Int,
  seen: [Set<u32>],
  next: [Set<u32>],
) {
  require are_edges_of(reader, writer, edges, symbols), level < reader.tables(side).size
  require has_classes(reader, writer, seen, side, level)
  require every at, symbol in symbols {
    every edge in edges.listed(at) { is_followed(reader, side, level, edge, symbol, seen, next) }
  }

  claim has_classes(reader, writer, next, side, level + 1)
}

proof fn every_path_is_decoded(
  reader: Decoder,
  writer: Encoder,
  edges: Edges,
  symbols: [Size],
  pasts: [Set<u32>],
  futures: [Set<u32>],
) {
  require are_edges_of(reader, writer, edges, symbols)
  require has_classes(reader, writer, pasts, :behind, reader.behind.size)
  require has_classes(reader, writer, futures, :ahead, reader.ahead.size)
  require every at, symbol in symbols {
    every edge in edges.listed(at) { is_decoded(reader, edge, symbol, pasts, futures) }
  }

  claim reader.undoes(writer)
}
