// What it means to follow an encoder's table. Only claims use this, so it's written to be obvious.
import ./bits { bit_at, bit_of, number_at }
import ./constraint { Limits, Rate, ends_with_run }
import ./encoder { Encoder, Path, Zeros, followed }
import ./splicing { run_at }

part proofs/tape

// The endless cells that an encoder makes from state `start`, and the data from `first_bit` on.
// The data counts as having zeros before and after it.
pub spec data Tape { machine: Encoder, rate: Rate, start: Int, data: List<u8>, first_bit: Int }

// Data word n.
pub spec fn Tape.value(self, n: Int) -> u32 {
  number_at(@data, @first_bit + n * @rate.data_bits, @rate.data_bits)
}

// The state after n words.
pub spec fn Tape.state(self, n: Int) -> Int {
  opaque
  if n <= 0 { @start } else { @machine.next_state(@state(n - 1), @value(n - 1)) }
}

// Codeword n.
pub spec fn Tape.word(self, n: Int) -> u32 { @machine.word(@state(n), @value(n)) }

pub spec fn Tape.cell(self, at: Int) -> Bool {
  opaque
  bit_of(@word(at / @rate.word_bits), @rate.word_bits, at % @rate.word_bits)
}

pub spec fn Tape.has_byte(self, at: Int, byte: u8) -> Bool {
  opaque
  every cell in 8 * at..8 * at + 8 { bit_of(byte, 8, cell - 8 * at) == @cell(cell) }
}

// Whether these are its first cells, packed.
pub spec fn Tape.starts_with(self, cells: [u8]) -> Bool {
  every at, byte in cells { @has_byte(at, byte) }
}

// Whether it starts in one of the states of an encoder that has an edge for every data word.
pub spec fn Tape.is_sound(self) -> Bool {
  @machine.is_whole(@rate) and 0 <= @start < @machine.states.size
}

// A safe encoder keeps its limits, from any state and on any data.
pub proof fn keeps_limits(tape: Tape, limits: Limits, cells: [u8]) {
  require tape.is_sound(), tape.machine.is_safe(limits, tape.rate), tape.starts_with(cells)
  claim limits.allow(bits.unpacked(cells))

  words_are_allowed(tape, limits, 8 * cells.size)
  steps_keep_limits(tape, limits, bits.unpacked(cells))
}
