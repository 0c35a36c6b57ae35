// The whole construction, from a request to a checked code.
import parallel
import random { Rng }
import ./code { Code, Tables }
import ./decoder { Decoder }
import ./eigenvector { Variations }
import ./encoder { Encoder }
import ./graph { Graph }
import ./labeling { Labeled }
import ./merging
import ./power { Power }
import ./request { Footprint, Positive, Refusal, Request, max_states, max_window }
import ./splitting

// An attempt's work is reckoned from the size of its graph and not from the clock, so that the same
// request always gives the same code.
const work_budget = 30_000_000
const max_attempts = 2000

// No request is known that needs a window of over `max_window`, so tests pass a smaller `widest`.
pub fn compile(
  wanted: Request,
  attempts: Positive = max_attempts,
  widest: Size = max_window,
) -> Code {
  // The code has the limits and the rate that were asked for.
  claim if succeeds {
    result.tables.limits == wanted.limits and result.tables.rate == wanted.rate
  }

  // It's no larger than was allowed.
  claim if succeeds {
    result.tables.encoder.states.size <= wanted.allowed.states
      and result.window_words() <= wanted.allowed.window
  }

  best = search(wanted, attempts, widest)
  if not footprint(best).is_within(wanted.allowed) {
    fail Refusal.over_allowance(wanted.allowed, footprint(best))
  }

  writer = Encoder.new(best.machine, wanted.rate.word_bits)
  reader = Decoder.derive(writer, best.window)
  Code.new(Tables {
    limits: wanted.limits,
    rate: wanted.rate,
    encoder: writer,
    decoder: reader,
  }) catch flaw {
    panic("the compiler made a wrong code: {flaw.name}")
  }
}

// What an attempt that's refused costs.
const refusal_work = work_budget / 16

// Builds encoders from several eigenvectors and ways of splitting, and returns the best. If every
// attempt is refused, it fails as the first did.
//
// Splitting takes random numbers, so it's done in order, on one core. Meanwhile the others merge
// and label what it made before.
fn search(wanted: Request, attempts: Positive, widest: Size = max_window) -> Labeled {
  degree = wanted.rate.data_words()
  raised = Power.new(wanted.limits, wanted.rate.word_bits)
  lightest = eigenvector.lightest(raised, degree, max_states) else fail Refusal.too_many_states

  var splitter = Splitter {
    wanted,
    variations: Variations.new(raised, degree, lightest),
    left: attempts,
  }

  var standings = Standings {}, batch = splitter.next_batch(1)
  while batch.attempts.size > 0 {
    // The first attempt may settle it, so nothing more is split until that has been seen.
    is_ahead = standings.best is not none or standings.first_refusal is not none
    (next, labeled) = parallel.both_complete(
      () => if is_ahead { splitter.next_batch(batch_attempts) } else { none },
      () => parallel.map(
        batch.graphs,
        split => labeling.label(merging.merge(split, degree), degree, widest),
      ),
    )

    standings.add(batch.attempts, labeled, wanted)
    if standings.is_final() { break }
    batch = next else splitter.next_batch(batch_attempts)
  }

  take standings.best else fail (standings.first_refusal else panic("an attempt was made"))
}

// An attempt either gave the graph with this number, or was refused.
type Attempt = split(number: Size, work: Int) | refused(Refusal)

// `graphs` has those of the attempts' graphs that no earlier attempt gave.
type Batch { attempts: List<Attempt> = [], graphs: List<Graph> = [] }

// A batch ends at this many attempts, or at this much work.
const batch_attempts = 96
const batch_work = work_budget / 16

// `work` leaves out attempts whose labeling failed, so it may go on longer than the search does.
type Splitter {
  wanted: Request,
  variations: Variations,
  left: Int,
  rng: Rng = random.new(0),
  work: Int = 0,
  numbers: Map<Graph, Size> = Map(),
}

fn Splitter.next_batch(edit self, most: Size) -> Batch {
  var batch = Batch {}
  end = min(@work + batch_work, work_budget)
  while @left > 0 and batch.attempts.size < most and @work <= end {
    @left -= 1
    weights = if @work == 0 { copy @variations.lightest } else { @variations.next(edit @rng) }
    attempt = @split(weights, edit batch.graphs) catch refusal {
      @work += refusal_work
      Attempt.refused(refusal)
    }

    batch.attempts.push(attempt)
  }

  batch
}

fn Splitter.split(edit self, weights: [Size], edit new_graphs: List<Graph>) -> Attempt {
  start = Graph.new(@wanted, @variations.power, weights)
  start_edges = start.edge_count()
  split = splitting.split(start, @wanted.rate.data_words(), edit @rng)
  work = (start_edges + split.edge_count()) * (split.states.size + 16)
  @work += work

  known = @numbers.size
  number = @numbers.get_or_insert(split, known)
  if number == known { new_graphs.push(split) }
  :split(number, work)
}

// `has_labels` is by the graphs' numbers.
type Standings {
  best: Labeled? = none,
  first_refusal: Refusal? = none,
  work: Int = 0,
  has_labels: List<Bool> = [],
}

// `labeled` is for the batch's new graphs.
fn Standings.add(edit self, attempts: [Attempt], labeled: [Labeled?], wanted: Request) {
  first_new = @has_labels.size
  for attempt in attempts {
    if @is_final() { return }
    match attempt {
      :refused(refusal) => @refuse(refusal)
      :split(number, work) => {
        @work += work
        if number == @has_labels.size {
          @has_labels.push(labeled[number - first_new] is not none)
          if labeled[number - first_new] is some(found) { @consider(found, wanted) }
        }

        if not @has_labels[number] { @refuse(:window_too_wide) }
      }
    }
  }
}

fn Standings.refuse(edit self, refusal: Refusal) {
  @first_refusal = @first_refusal else refusal
  @work += refusal_work
}

fn Standings.consider(edit self, found: Labeled, wanted: Request) {
  if @best is none or @best is some(known) and cost(found, wanted) < cost(known, wanted) {
    @best = found
  }
}

// Nothing beats one state and a window of one word.
fn Standings.is_final(self) -> Bool {
  @work > work_budget
    or @best is some(known) and footprint(known) == Footprint { states: 1, window: 1 }
}

// Of the codes that are allowed, halving the states is worth as much as halving the window. A tie
// goes to the narrower window.
fn cost(found: Labeled, wanted: Request) -> (Bool, Int, Int) {
  size = footprint(found)
  (not size.is_within(wanted.allowed), size.states * size.window, size.window)
}

fn footprint(found: Labeled) -> Footprint {
  Footprint { states: found.machine.states.size, window: found.window.words() }
}
