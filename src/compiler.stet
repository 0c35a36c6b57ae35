// The whole construction, from a request to a checked code.
import random { Rng }
import ./code { Code, Tables }
import ./decoder { Decoder }
import ./eigenvector
import ./encoder { Encoder }
import ./graph { Graph }
import ./labeling { Labeled }
import ./merging
import ./power { Power }
import ./request { Footprint, Positive, Refusal, Request, max_states, max_window }
import ./splitting

// An attempt's work is reckoned from the size of its graph and not from the clock, so that the same
// request always gives the same code.
const work_budget = 30_000_000
const max_attempts = 2000

pub fn compile(wanted: Request, attempts: Positive = max_attempts) -> Code {
  best = search(wanted, attempts)
  if not footprint(best).is_within(wanted.allowed) {
    fail Refusal.over_allowance(wanted.allowed, footprint(best))
  }

  writer = Encoder.new(best.machine, wanted.rate.word_bits)
  reader = Decoder.derive(writer, best.window)
  Code.new(Tables {
    limits: wanted.limits,
    rate: wanted.rate,
    encoder: writer,
    decoder: reader,
  }) catch flaw {
    panic("the compiler made a wrong code: {flaw.name}")
  }
}

// Builds encoders from several eigenvectors and ways of splitting, and returns the best. If every
// attempt is refused, it fails as the first did.
fn search(wanted: Request, attempts: Positive) -> Labeled {
  degree = wanted.rate.data_words()
  raised = Power.new(wanted.limits, wanted.rate.word_bits)
  lightest = eigenvector.lightest(raised, degree, max_states) else fail Refusal.too_many_states

  var rng = random.new(0), work = 0, best: Labeled? = none, first_refusal: Refusal? = none
  for attempt in 0..attempts {
    if work > work_budget { break }
    weights = if attempt == 0 {
      copy lightest
    } else {
      eigenvector.vary(raised, degree, lightest, edit rng)
    }

    found = build(wanted, raised, weights, edit rng, edit work) catch refusal {
      first_refusal = first_refusal else refusal
      work += work_budget / 16
      continue
    }

    if best is none or best is some(known) and cost(found, wanted) < cost(known, wanted) {
      best = found
    }
  }

  best else fail (first_refusal else panic("an attempt was made"))
}

fn build(
  wanted: Request,
  raised: Power,
  weights: [Size],
  edit rng: Rng,
  edit work: Int,
) -> Labeled {
  degree = wanted.rate.data_words()
  start = Graph.new(wanted, raised, weights)
  split = splitting.split(start, degree, edit rng)
  work += (start.edge_count() + split.edge_count()) * (split.states.size + 16)
  labeling.label(merging.merge(split, degree), degree, max_window) else fail Refusal.window_too_wide
}

// Of the codes that are allowed, halving the states is worth as much as halving the window. A tie
// goes to the narrower window.
fn cost(found: Labeled, wanted: Request) -> (Bool, Int, Int) {
  size = footprint(found)
  (not size.is_within(wanted.allowed), size.states * size.window, size.window)
}

fn footprint(found: Labeled) -> Footprint {
  Footprint { states: found.machine.states.size, window: found.window.words() }
}
