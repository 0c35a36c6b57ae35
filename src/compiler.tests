import sim
import ./plain_steps
import ./request { Fraction }
import ./samples { Sample }

fn states_and_window(sample: Sample) -> (Int, Int) {
  tables = compile(sample.request(), attempts: 300).tables
  (tables.encoder.states.size, tables.decoder.window().words())
}

// These are the sizes of the codes that were designed by hand for real drives.
test "well-known codes come out as small as the published ones" {
  expect states_and_window(:fm) == (1, 1) and states_and_window(:gcr) == (1, 1)
  expect states_and_window(:mfm) == (2, 1) and states_and_window(:golden) == (2, 2)
  expect states_and_window(:one_seven) == (4, 3)
  expect states_and_window(:two_seven) == (7, 4)
}

test "a code whose window is too wide is refused with the limit, and one that just fits isn't" {
  wanted = Sample.two_seven.request()
  expect compile(wanted, attempts: 300, widest: 4).tables.decoder.window().words() == 4
  expect compile(wanted, attempts: 300, widest: 3) fails :window_too_wide
  expect Refusal.window_too_wide.explanation()
    == "too large: the decoder needs a window of more than 32 words. A rate further from capacity needs less"
}

test "a code that's just within what's allowed is compiled, and one that's just over is refused" {
  wanted = Sample.one_seven.request()
  best = Footprint { states: 4, window: 3 }
  tables = compile(Request { ..wanted, allowed: best }, attempts: 300).tables
  expect tables.encoder.states.size == 4 and tables.decoder.window().words() == 3
  for allowed in [Footprint { ..best, states: 3 }, Footprint { ..best, window: 1 }] {
    expect compile(Request { ..wanted, allowed }, attempts: 300) fails :over_allowance(_, _)
  }
}

// Refines a partition of the states until it's stable, as in Moore's algorithm.
fn count_distinct_states(writer: Encoder) -> Int {
  var blocks = writer.states.map(_ => 0)
  for _ in writer.states {
    rows = writer.states.map(state => (state.words, state.next.map(next => blocks[next])))
    blocks = rows.map(row => Int(rows.find(row) else panic("it's there")))
  }

  Set.of(blocks).size
}

// `compile` panics if its code fails a check.
test "each small request is compiled with no two states equivalent, unless it's above capacity" {
  set_time_limit(120s)
  shortest = each(0..4)
  longest = shortest + each(1, 2, 3, 5, 8)
  for denominator in 2..=6 {
    for numerator in 1..denominator {
      wanted = Request.new(shortest, longest, Fraction {
        numerator,
        denominator,
      }) catch :above_capacity(_, _) {
        continue
      }

      writer = compile(wanted, attempts: 3).tables.encoder
      expect count_distinct_states(writer) == writer.states.size
    }
  }
}

// Besides the samples, these have codes of over 64 states, and of long windows.
fn any_request() -> Request {
  (shortest, longest, numerator, denominator) = sim.one_of(
    Sample.all.map(sample => (sample.shortest, sample.longest, sample.data_bits, sample.word_bits))
      + [(1, 6, 2, 3), (2, 10, 8, 15), (2, 13, 6, 11), (4, 16, 2, 5), (3, 6, 1, 3), (7, 15, 1, 4)]
  )
  Request.new(shortest, longest, Fraction { numerator, denominator }) catch _ {
    panic("it's below capacity")
  }
}

// Checks that the plain version gives the same graph and takes the same numbers, or is refused too.
fn split_both_ways(start: Graph, degree: Size, edit rng: Rng) -> Graph {
  var plain_rng = copy rng
  split = splitting.split(start, degree, edit rng) catch refusal {
    _ = plain_steps.split(start, degree, edit plain_rng) catch other {
      expect other == refusal
      fail refusal
    }

    panic("only the fast version was refused")
  }

  expect split == (plain_steps.split(start, degree, edit plain_rng) catch _ {
    panic("only the plain version was refused")
  })

  expect rng.next() == plain_rng.next()
  split
}

test "a graph that splits into too many states is refused, as in the plain version" {
  wanted = Request.new(13, 29, Fraction { numerator: 1, denominator: 5 })
  raised = Power.new(wanted.limits, wanted.rate.word_bits)
  lightest = eigenvector.lightest(raised, 2, max_states) else panic("it has one")
  var rng = random.new(0)
  _ = split_both_ways(Graph.new(wanted, raised, lightest), 2, edit rng) catch refusal {
    expect refusal is :too_many_states
    return
  }

  panic("it wasn't refused")
}

test "each step gives the graph that its plain version does" (seed: Int) {
  set_time_limit(120s)
  wanted = any_request()
  degree = wanted.rate.data_words()
  raised = Power.new(wanted.limits, wanted.rate.word_bits)
  var rng = random.new(seed)
  lightest = eigenvector.lightest(raised, degree, max_states) else panic("it has one")
  start = Graph.new(wanted, raised, plain_steps.vary(raised, degree, lightest, edit rng))

  split = split_both_ways(start, degree, edit rng) catch _ { return }
  merged = merging.merge(split, degree)
  expect merged == plain_steps.merge(split, degree)
  max_words = sim.one_of([3, max_window, max_window])
  expect labeling.label(merged, degree, max_words) == plain_steps.label(merged, degree, max_words)
}

// The plain version of the search, which makes one attempt at a time.
fn search_plainly(wanted: Request, attempts: Positive) -> Labeled {
  degree = wanted.rate.data_words()
  raised = Power.new(wanted.limits, wanted.rate.word_bits)
  lightest = eigenvector.lightest(raised, degree, max_states) else fail Refusal.too_many_states

  var rng = random.new(0), work = 0, best: Labeled? = none, first_refusal: Refusal? = none
  for attempt in 0..attempts {
    if work > work_budget { break }
    weights = if attempt == 0 {
      copy lightest
    } else {
      plain_steps.vary(raised, degree, lightest, edit rng)
    }

    found = build(wanted, raised, weights, edit rng, edit work) catch refusal {
      first_refusal = first_refusal else refusal
      work += work_budget / 16
      continue
    }

    if best is none or best is some(known) and cost(found, wanted) < cost(known, wanted) {
      best = found
    }
  }

  best else fail (first_refusal else panic("an attempt was made"))
}

fn build(
  wanted: Request,
  raised: Power,
  weights: [Size],
  edit rng: Rng,
  edit work: Int,
) -> Labeled {
  degree = wanted.rate.data_words()
  start = Graph.new(wanted, raised, weights)
  split = splitting.split(start, degree, edit rng)
  work += (start.edge_count() + split.edge_count()) * (split.states.size + 16)
  labeling.label(merging.merge(split, degree), degree, max_window) else fail Refusal.window_too_wide
}

fn outcome(run: fn() -> Labeled fails Refusal) -> (Labeled?, Refusal?) {
  (run() catch refusal { return (none, refusal) }, none)
}

// The last three run out of work, and have attempts that are refused.
test "the search finds what the plain one does" {
  set_time_limit(120s)
  (shortest, longest, numerator, denominator, attempts) = each(
    (0, 2, 4, 5, 50),
    (1, 3, 1, 2, 300),
    (2, 7, 1, 2, 300),
    (1, 6, 2, 3, 110),
    (2, 10, 8, 15, 2000),
    (9, 22, 1, 4, 40),
    (18, 51, 1, 6, 2000),
  )
  wanted = Request.new(shortest, longest, Fraction { numerator, denominator })
  expect outcome(() => search(wanted, attempts)) == outcome(() => search_plainly(wanted, attempts))
}
