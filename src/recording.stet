// Encodes bytes. layout.stet describes the result.
import ./bits { Width, Writer }
import ./code { Code }
import ./constraint { Rate }
import ./encoder { Encoder }

pub fn encode(line_code: Code, data: [u8]) -> List<u8> {
  rate = line_code.tables.rate
  machine = line_code.tables.encoder
  var cells = Writer.new(line_code.layout().recording_size(data.size))

  // The lead-in encodes zeros, and so does all that follows the data.
  var state: Size = 0
  for _ in 0..line_code.tables.decoder.window().memory {
    cells.add(u64(machine.states[state].words[0]), rate.word_bits)
    state = machine.states[state].next[0]
  }

  Strides.new(machine, rate).run(state, data, edit cells)
  cells.finish()
}

// The encoder, made to take several short words in one step.
type Strides { data_bits: Width, cell_count: Width, moves: List<Move> }

// `row` is where the next state's moves begin.
data Move { cells: u32, row: u32 }

fn Strides.new(machine: Encoder, rate: Rate) -> Strides {
  words = max(1, min(8 / rate.data_bits, 32 / rate.word_bits))
  data_bits = words * rate.data_bits
  moves = List.filled_by(machine.states.size << data_bits, index => {
    var state = index >> data_bits, cells: u32 = 0
    for later in reverse 0..words {
      value = (index >> (later * rate.data_bits)) % rate.data_words()
      cells = (cells << rate.word_bits) | machine.states[state].words[value]
      state = machine.states[state].next[value]
    }

    Move { cells, row: u32(state << data_bits) }
  })

  Strides { data_bits, cell_count: words * rate.word_bits, moves }
}

fn Strides.run(self, state: Size, data: [u8], edit cells: Writer) {
  var row = state << @data_bits, at: Size = 0
  while not cells.is_full() {
    move = @moves[row + Int(bits.field(data, at, @data_bits))]
    cells.add(u64(move.cells), @cell_count)
    row = move.row
    at += @data_bits
  }
}
