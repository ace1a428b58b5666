// The limit on fractions, which is on a value's lowest terms and not on how it was worked out.

part of footprint

// Whether a Fraction can hold it, which is whether its lowest terms are within the limit.
spec fn Ratio.is_representable(self) -> Bool {
  opaque
  @lowest_terms().has_small_terms()
}

spec fn Ratio.has_small_terms(self) -> Bool {
  -(1 << 63) <= @numerator < 1 << 63 and @denominator <= 1 << 56
}

spec fn Ratio.lowest_terms(self) -> Ratio {
  opaque

  claim result.equals(self) and are_coprime(result.numerator, result.denominator)

  Combination { factor, firsts, seconds } = combine(@numerator, @denominator)
  (above, below) = (@numerator / factor, @denominator / factor)
  prove @numerator == above * factor and @denominator == below * factor
  prove (firsts * above + seconds * below) * factor == factor
  proof combination_is_coprime(above, below, firsts, seconds)
  ratio(above, below)
}

proof fn small_terms_are_representable(exact: Ratio, terms: Ratio) {
  require terms.equals(exact)
  claim if terms.has_small_terms() { exact.is_representable() }
  claim if exact.is_representable() and are_coprime(terms.numerator, terms.denominator) {
    terms.has_small_terms()
  }

  lowest = exact.lowest_terms()
  lowest_terms_are_least(lowest, terms)
  if are_coprime(terms.numerator, terms.denominator) { lowest_terms_are_least(terms, lowest) }
}

proof fn equals_are_representable_alike(a: Ratio, b: Ratio) {
  require a.equals(b)
  claim a.is_representable() == b.is_representable()

  small_terms_are_representable(b, a.lowest_terms())
}

spec fn Mixed.is_multiple(self, of: Ratio, factor: Int) -> Bool {
  @whole * of.denominator + @rest == of.numerator * factor and @rest < of.denominator
}

// The steps of `Fraction.plus_strides`. The sum is `(whole + part) / outputs`.
proof fn sum_is_split(start: Ratio, count: Ratio, cycle: Cycle, ours: Mixed, theirs: Mixed) {
  require ours.is_multiple(start, cycle.outputs), theirs.is_multiple(count, cycle.inputs)

  spec rests = ours.rest * count.denominator + theirs.rest * start.denominator
  spec part = ratio(rests, start.denominator * count.denominator)

  claim part.joined(ours.whole + theirs.whole, cycle.outputs)
    == start.plus(count.times(cycle.stride()))
  claim part.is_part()
}

// Whether it could be the sum of two rests.
spec fn Ratio.is_part(self) -> Bool { 0 <= @numerator < 2 * @denominator }

// This is `(whole + self) / divisor`.
spec fn Ratio.joined(self, whole: Int, divisor: Int) -> Ratio {
  require divisor >= 1

  ratio(whole * @denominator + @numerator, @denominator * divisor)
}

proof fn equal_parts_join_alike(a: Ratio, b: Ratio, whole: Int, divisor: PhaseCount) {
  require a.equals(b)
  claim a.joined(whole, divisor).equals(b.joined(whole, divisor))
  claim a.is_part() == b.is_part()
}

// If the sum is representable, so is its part, and the sum's numerator over that part's denominator
// is small.
proof fn parts_of_a_sum_are_representable(part: Ratio, whole: Int, divisor: PhaseCount) {
  require part.is_part()
  claim if part.joined(whole, divisor).is_representable() {
    part.is_representable()
      and if are_coprime(part.numerator, part.denominator) {
        -(1 << 79) <= part.joined(whole, divisor).numerator <= 1 << 79
      }
  }

  exact = part.joined(whole, divisor)
  if exact.is_representable() {
    sum = exact.lowest_terms()
    same = ratio(sum.numerator * divisor - whole * sum.denominator, sum.denominator)
    prove same.equals(part)
    prove same.is_part()
    small_terms_are_representable(part, same)
    if are_coprime(part.numerator, part.denominator) {
      lowest_terms_are_least(part, same)

      // The same value over a smaller denominator has a smaller numerator.
      smaller_denominator_bounds(
        exact.numerator,
        part.denominator,
        sum.numerator * divisor,
        sum.denominator,
        1 << 79,
      )
    }
  }
}

proof fn smaller_denominator_bounds(a: Int, below_a: Int, b: Int, below_b: Int, most: Int) {
  require 1 <= below_a <= below_b, a * below_b == b * below_a, -most <= b <= most
  claim -most <= a <= most
}

proof fn delays_are_representable_alike(lookahead: Ratio, same: Ratio, origin: Ratio) {
  require lookahead.equals(same)
  claim lookahead.minus(origin).is_representable() == same.minus(origin).is_representable()

  equals_are_representable_alike(lookahead.minus(origin), same.minus(origin))
}
