// Reads and writes framed recordings, a part at a time. frames.stet makes their cells, and
// deframing.stet decodes them.
import io
import parallel
import ./bits
import ./conversion { Written }
import ./deframing { Deframer }
import ./frames { Framer, Framing }
import ./input { Input }
import ./leader { Leader }
import ./splicing
import ./tracking { Tracker }

// How many pieces are recorded at a time.
const batch_size = 12

// Prints if there's no path. Returns all that was passed on to be written.
pub fn encode(leader: Leader, framer: Framer, input: Input, out: Path?) -> ProofOnly<Written> {
  proved require leader.fits(framer.framing.marks)

  // A framed recording obeys the limits everywhere, leader and marks included.
  claim if succeeds {
    framer.framing.marks.limits.allow(bits.unpacked(result.bytes))
  }

  var written: ProofOnly<Written>? = none
  io.save_or_print(out, add => { written = write_frames(leader, framer, input, add) })
  written else panic("the output was written")
}

fn write_frames(
  leader: Leader,
  framer: Framer,
  input: Input,
  add: fn([u8]) fails io.Error,
) -> ProofOnly<Written> {
  spec limits = framer.framing.marks.limits
  spec lead_in = framer.framing.marks.lead_in
  proved require leader.fits(framer.framing.marks)
  claim if succeeds { limits.allow(bits.unpacked(result.bytes)) }

  add(leader.cells)
  var written: ProofOnly<Written> = proof_only(Written { bytes: leader.cells })
  for number in 0..framer.pieces().ceil_div(batch_size) {
    // What's written keeps the limits, and any piece may follow it.
    invariant splicing.leads(limits, leader.zeros_before, written.bytes, lead_in)

    for cells in record_batch(framer, input, number * batch_size) {
      add(cells)
      proof splicing.joins(limits, leader.zeros_before, written.bytes, lead_in, cells, lead_in)
      written = proof_only(Written { bytes: written.bytes + cells })
    }
  }

  proof splicing.keeps_limits(limits, leader.zeros_before, written.bytes, lead_in)
  written
}

// The cells of a batch of pieces, from this one on.
fn record_batch(framer: Framer, input: Input, first: Size) -> List<List<u8>> {
  claim if succeeds {
    every cells in result { framer.can_splice(cells) }
  }

  (count, start) = (min(batch_size, framer.pieces() - first), framer.data_start(first))
  var data = List.filled(framer.data_start(first + count) - start, u8(0))
  input.read(start, edit data)
  parallel.filled_by(count, at => {
    piece = first + at
    framer.record(
      piece,
      data[framer.data_start(piece) - start..framer.data_start(piece + 1) - start],
    )
  })
}

// Reads as far as the first mark, so that a file with none can be refused before anything is
// written.
pub fn has_mark(framing: Framing, input: Input) -> Bool {
  var tracker = Tracker.new(framing)
  input.each_chunk((cells, is_final) => {
    tracker.skim(cells, is_final)
    not tracker.has_found_mark()
  })

  tracker.has_found_mark()
}

// Prints if there's no path.
pub fn decode(edit deframer: Deframer, input: Input, out: Path?) {
  io.save_or_print(out, add => input.each_chunk((cells, is_final) => {
    add(deframer.add(cells, is_final))
    true
  }))
}
