// The whole construction, from a request to a checked code.
import ./code { Code, Tables }
import ./decoder { Decoder }
import ./eigenvector
import ./encoder { Encoder }
import ./graph { Graph }
import ./labeling
import ./merging
import ./power { Power }
import ./request { Refusal, Request, max_states, max_window }
import ./splitting

pub fn compile(wanted: Request) -> Code {
  degree = wanted.rate.data_words()
  raised = Power.new(wanted.limits, wanted.rate.word_bits)
  weights =
    eigenvector.lightest(raised, degree, max_states) else fail Refusal.too_many_states(max_states)
  merged = merging.merge(splitting.split(Graph.new(wanted, raised, weights), degree), degree)
  best = labeling.label(merged, degree, max_window) else fail Refusal.window_too_wide(max_window)

  writer = Encoder.new(best.machine, wanted.rate.word_bits)
  reader = Decoder.derive(writer, best.window)
  Code.new(Tables {
    limits: wanted.limits,
    rate: wanted.rate,
    encoder: writer,
    decoder: reader,
  }) catch flaw {
    panic("the compiler made a wrong code: {flaw.name}")
  }
}
