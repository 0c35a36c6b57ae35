// Facts about symbols, and why the list of edges leaves none out.
part of decoder

pub proof fn symbol_is_position(reader: Decoder, word: u32) {
  require is_in_order(reader.codewords)
  claim every at, codeword in reader.codewords {
    if codeword == word { reader.symbol_of(word) == at }
  }

  claim reader.codewords.has(word) or reader.symbol_of(word) == 0
}

pub proof fn class_has_row(reader: Decoder, rate: Rate, side: Side, window: [u32], count: Int) {
  require reader.is_whole(rate), 0 <= count <= reader.tables(side).size

  spec classes = if side is :behind { reader.output.size } else { reader.output[0].size }
  claim reader.class(side, window, count) < rows_at(reader.tables(side), count, classes)

  if count > 0 { class_has_row(reader, rate, side, window, count - 1) }
}

pub proof fn value_fits(reader: Decoder, rate: Rate, window: [u32]) {
  require reader.is_whole(rate)
  claim reader.value_of(window) < rate.data_words()
}

// Whether step n is listed under this word. The last word's steps may not have their end yet.
spec fn Edges.is_in_group(self, n: Int, group: Int, word: u32) -> Bool {
  0 <= n < @steps.size
    and @words.get(group) == word
    and @starts.get(group) is some(start)
    and start <= n
    and (@starts.get(group + 1) is none or n < @starts[group + 1])
}

spec fn is_numbered(step: Step, number: Int, degree: Int, machine: Encoder) -> Bool {
  degree > 0
    and step.from == number / degree
    and step.value == number % degree
    and step.to == machine.next_state(step.from, step.value)
}

proof fn step_is_listed(edges: Edges, machine: Encoder, n: Int, group: Int) {
  require 0 <= n < edges.steps.size

  spec step = edges.steps[n]

  require edges.is_in_group(n, group, machine.word(step.from, step.value))
  require step.to == machine.next_state(step.from, step.value)
  require edges.starts.size == edges.words.size + 1
  require every start in edges.starts { start <= edges.steps.size }

  claim edges.has(machine, step.from, step.value)
}

proof fn word_is_in_place(states: [State], degree: Int, from: Int, value: Int) {
  require every state in states { state.words.size == degree }
  require 0 <= from < states.size, 0 <= value < degree
  claim states.flat_map(state => state.words).size == states.size * degree
  claim states.flat_map(state => state.words).get(from * degree + value)
    == states[from].words[value]

  spec last = states.size - 1
  if last > 0 {
    word_is_in_place(states[..last], degree, min(from, last - 1), value)
  }
}
