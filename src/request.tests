// The graph's characteristic polynomial, in closed form, which is negative just below its largest
// root. It shares nothing with the sum that `Request.new` uses.
fn is_below_capacity(limits: Limits, rate: F64) -> Bool {
  x = F64(2.0).pow(rate)
  x - 1.0 - x.powi(-limits.shortest) + x.powi(-limits.longest - 1) < 0.0
}

fn check_every_rate(limits: Limits, denominator: Size) {
  for numerator in 1..=denominator + 1 {
    rate = Fraction { numerator, denominator }
    if numerator < denominator and is_below_capacity(limits, F64(numerator) / F64(denominator)) {
      expect Request.new(limits.shortest, limits.longest, rate)
        == Request { limits, rate: Rate { data_bits: numerator, word_bits: denominator } }
    } else {
      expect Request.new(limits.shortest, limits.longest, rate) fails :above_capacity(_, _)
    }
  }
}

test "a rate is called above capacity exactly if it is" (limits: Limits, word_bits: Bits) {
  check_every_rate(limits, word_bits)
}

test "that holds for every rate, with all of the short limits" {
  shortest = each(0..8)
  for longest in shortest..shortest + 14 {
    for word_bits in 1..=max_word_bits { check_every_rate(Limits { shortest, longest }, word_bits) }
  }
}
