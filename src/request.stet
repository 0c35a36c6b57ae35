// What the engineer asks for, and the reasons that it can be refused.
import ./constraint { Bits, Limits, Rate, Run, max_run, max_word_bits }

pub const max_states = 256
pub const max_edges = 1 << 20
pub const max_window = 32
pub const max_decoder_entries = 1 << 23

pub type Positive = Int where it >= 1

// A rate as it's typed, before anything is known about its size.
pub data Fraction { numerator: Positive, denominator: Positive }

pub Fraction is FromText {
  misfit = "must be two positive numbers, such as 2/3"

  fn read(text: Str) -> Fraction? {
    (above, below) = text.cut('/')
    Fraction {
      numerator: try Positive.of(try above.parse_digits(10)),
      denominator: try Positive.of(try (try below).parse_digits(10)),
    }
  }
}

pub Fraction is Shown {
  fn text(self) -> Text { "{@numerator}/{@denominator}" }
}

fn Fraction.value(self) -> F64 { F64(@numerator) / F64(@denominator) }

// How large a code is. The window is in codewords.
pub data Footprint { states: Size, window: Size }

pub Footprint is Shown {
  fn text(self) -> Text {
    "{@states.with_noun("state", "states")} and a window of {@window.with_noun("word", "words")}"
  }
}

pub fn Footprint.is_within(self, allowed: Footprint) -> Bool {
  @states <= allowed.states and @window <= allowed.window
}

pub type Refusal =
  | above_capacity(Limits, Fraction)
  | run_too_long
  | word_too_long
  | too_many_states
  | too_many_edges
  | window_too_wide
  | decoder_too_large
  | over_allowance(allowed: Footprint, nearest: Footprint)

const advice = "A rate further from capacity needs less"

pub fn Refusal.explanation(self) -> Text {
  match self {
    :above_capacity(limits, rate) => explain_capacity(limits, rate)
    :run_too_long => "too large: the longest run can be at most {max_run}"
    :word_too_long => "too large: a codeword can have at most {max_word_bits} bits"
    :too_many_states => "too large: the construction needs more than {max_states} states. {advice}"
    :too_many_edges => "too large: the construction needs more than {max_edges.with_commas()} edges. Shorter words need fewer"
    :window_too_wide =>
      "too large: the decoder needs a window of more than {max_window} words. {advice}"
    :decoder_too_large => "too large: the decoder needs more than {max_decoder_entries.with_commas()} table entries. {advice}"
    :over_allowance(allowed, nearest) =>
      "too large: no code was found within {allowed}. The best that was found has {nearest}"
  }
}

fn explain_capacity(limits: Limits, rate: Fraction) -> Text {
  if limits.shortest == limits.longest {
    return "rate {rate} is above capacity: runs of only one length carry no data"
  }

  if rate.numerator >= rate.denominator {
    return "rate {rate} is above capacity: a codeword needs more bits than the data that it carries"
  }

  "rate {rate} = {rate.value().to_fixed(6)} is above capacity: no code with the limits {limits} "
    + "can carry more than {limits.capacity().to_fixed(6)} data bits in a cell"
}

pub data Request {
  limits: Limits,
  rate: Rate,
  allowed: Footprint = Footprint { states: max_states, window: max_window },
}

pub fn Request.new(shortest: Size, longest: Size, rate: Fraction) -> Request {
  require shortest <= longest
  claim if succeeds {
    result.limits.shortest == shortest
      and result.limits.longest == longest
      and result.rate.data_bits == rate.numerator
      and result.rate.word_bits == rate.denominator
  }

  limits = Limits { longest: Run.of(longest) else fail Refusal.run_too_long, shortest }
  if rate.numerator >= rate.denominator { fail Refusal.above_capacity(limits, rate) }

  // This comes first, since a fraction of longer numbers can be too near capacity for a float.
  word_bits = Bits.of(rate.denominator) else fail Refusal.word_too_long
  if not limits.can_carry(rate.value()) { fail Refusal.above_capacity(limits, rate) }
  Request { limits, rate: Rate { data_bits: rate.numerator, word_bits } }
}
