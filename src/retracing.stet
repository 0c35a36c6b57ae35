// A quicker way to decode long windows of short words. It's right unless the recording is damaged.
//
// It reads the recording backward, and keeps track of the states that the encoder could have been
// in. Once it has read as far as the decoder looks ahead, all of those agree on the data. The sets
// that can come up are few, so they're numbered, and a step of several words takes one lookup.
import ./code { Code, Tables }
import ./constraint { Rate }
import ./encoder { Encoder }
import ./fields { Packer, Unpacker, Width }
import ./request { max_states }
import ./states { States }

// These keep the tables in the cache, and quick to make.
const max_span = 16
const max_paths = 1 << 15
const max_moves = 1 << 16

// A step's pattern is its words, after those of the decoder's memory. `ids` numbers the patterns
// that the encoder makes from 1 on, and `moves` has a row of those for each set of states.
pub type Retracer {
  pub readonly words: Size,
  advance: Width,
  data_bits: Width,
  unpacker: Unpacker,
  packer: Packer,
  ids: List<u32>,
  moves: List<Move>,
}

// Row 0 is for any state at all. A pattern that doesn't fit leads there.
data Move { data: u16 = 0, row: u16 = 0 }

// A way to make a pattern. `start` is the state after the words of memory.
data Path { pattern: u32, data: u32, start: Size, end: Size }

// Returns none if the code's tables would be too large.
pub fn Retracer.new(line_code: Code) -> Retracer? {
  Tables { rate, encoder, decoder, .. } = line_code.tables
  window = decoder.window()
  state_count = encoder.states.size
  if state_count > max_states { return none }
  length =
    min(max_span / rate.word_bits, (u64(max_paths / state_count).bit_width() - 1) / rate.data_bits)
  words = length - window.memory
  if words < 1 or window.lookahead > words * warm_up { return none }

  var ids = List.filled(1 << (length * rate.word_bits), u32(0)), id_count: u32 = 1
  var paths_to = List.filled(state_count, List<Path>())
  for path in list_paths(encoder, rate, window.memory, length) {
    if ids[path.pattern] == 0 { (ids[path.pattern], id_count) = (id_count, id_count + 1) }
    paths_to[path.end].push(Path { ..path, pattern: ids[path.pattern] })
  }

  Retracer {
    words,
    advance: words * rate.word_bits,
    data_bits: words * rate.data_bits,
    unpacker: Unpacker.new(length * rate.word_bits, words * rate.word_bits),
    packer: Packer.new(words * rate.data_bits),
    ids,
    moves: try find_moves(paths_to, id_count),
  }
}

fn list_paths(machine: Encoder, rate: Rate, memory: Size, length: Size) -> List<Path> {
  var paths = List.filled_by(machine.states.size, state => Path {
    pattern: 0,
    data: 0,
    start: state,
    end: state,
  })

  for at in 0..length {
    var longer = List<Path>()
    for path in paths {
      for value, word in machine.states[path.end].words {
        end = machine.states[path.end].next[value]
        pattern = (path.pattern << rate.word_bits) | word
        longer.push(
          if at < memory {
            Path { pattern, data: 0, start: end, end }
          } else {
            Path { ..path, pattern, data: (path.data << rate.data_bits) | u32(value), end }
          }
        )
      }
    }

    paths = longer
  }

  paths
}

// `paths_to` has the paths to each state, with ids for their patterns.
fn find_moves(paths_to: [List<Path>], id_count: Size) -> List<Move>? {
  var sets: List<States> = [States.below(paths_to.size)], rows = Map.of_pairs([(sets[0], u16(0))])
  var moves = List<Move>(), starts = List.filled(id_count, States {})
  while moves.size < sets.size * id_count {
    first = moves.size
    moves.grow_by(id_count, Move {})
    sets[first / id_count].each(
      end => for path in paths_to[end] {
        starts[path.pattern].add(path.start)
        moves[first + path.pattern].data = u16(path.data)
      }
    )

    for id, edit set in starts {
      if set.is_empty() { continue }
      if not rows.has(set) {
        if (sets.size + 1) * id_count > max_moves { return none }
        rows[set] = u16(sets.size * id_count)
        sets.push(set)
      }

      moves[first + id].row = rows.get(set) else panic("it was added")
      set = States {}
    }
  }

  moves
}

// Blocks are retraced side by side. Each starts from any state, `warm_up` steps past its end.
const strands = 8
const block = 512
const warm_up = fields.row

type Blocks = [[u32; block + warm_up]; strands]

// Fills `data`, from cells that begin with its first word's window. Its last step may be wrong even
// without damage, if the cells end with its last window.
pub fn Retracer.run(self, cells: [u8], edit data: [u8]) {
  (cells_size, data_size) = (block / 8 * @advance, block / 8 * @data_bits)
  var blocks: Blocks = [[0; block + warm_up]; strands]
  for first in 0..data.size.ceil_div(data_size) by strands {
    for k in 0..strands {
      @unpacker.run(cells[min((first + k) * cells_size, cells.size)..], edit blocks[k])
      fields.look_up(@ids, edit blocks[k])
    }

    retrace(@moves, edit blocks)
    for k in 0..strands {
      @packer.run(blocks[k][..block], edit data[min((first + k) * data_size, data.size)..])
    }
  }
}

// Replaces each step's id with its data.
fn retrace(moves: [Move], edit blocks: Blocks) {
  var rows = [0; strands]
  for at in reverse 0..block + warm_up {
    for k in 0..strands {
      move = moves[rows[k] + blocks[k][at]]
      (blocks[k][at], rows[k]) = (u32(move.data), Int(move.row))
    }
  }
}
