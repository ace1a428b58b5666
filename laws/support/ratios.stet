// Exact arithmetic on positions, for claims about fractions.

part of footprint

// A fraction of any size, which needn't be in its lowest terms.
spec data Ratio { numerator: Int, denominator: Int } where denominator >= 1

spec fn ratio(numerator: Int, denominator: Int) -> Ratio {
  require denominator >= 1

  Ratio { numerator, denominator }
}

spec fn Fraction.ratio(self) -> Ratio { ratio(@numerator, @denominator) }

spec fn Ratio.equals(self, other: Ratio) -> Bool {
  @numerator * other.denominator == other.numerator * @denominator
}

spec fn Ratio.is_at_most(self, other: Ratio) -> Bool {
  @numerator * other.denominator <= other.numerator * @denominator
}

spec fn Ratio.plus(self, other: Ratio) -> Ratio {
  ratio(
    @numerator * other.denominator + other.numerator * @denominator,
    @denominator * other.denominator,
  )
}

spec fn Ratio.minus(self, other: Ratio) -> Ratio {
  @plus(ratio(-other.numerator, other.denominator))
}

spec fn Ratio.times(self, other: Ratio) -> Ratio {
  ratio(@numerator * other.numerator, @denominator * other.denominator)
}

proof fn equality_chains(a: Ratio, b: Ratio, c: Ratio) {
  require a.equals(b), b.equals(c)
  claim a.equals(c)
}

proof fn equals_compare_alike(a: Ratio, b: Ratio, same_a: Ratio, same_b: Ratio) {
  require a.equals(same_a), b.equals(same_b)
  claim a.equals(b) == same_a.equals(same_b)
}

proof fn scaled_is_equal(a: Ratio, b: Ratio, scale: Int) {
  require b.numerator == a.numerator * scale, b.denominator == a.denominator * scale
  claim a.equals(b)
}

proof fn sums_cancel(common: Ratio, a: Ratio, b: Ratio) {
  require common.plus(a).equals(common.plus(b))
  claim a.equals(b)

  scaling_keeps_order(
    a.numerator * b.denominator,
    b.numerator * a.denominator,
    common.denominator * common.denominator,
  )
}

proof fn order_chains(a: Ratio, b: Ratio, c: Ratio) {
  require a.is_at_most(b), b.is_at_most(c)
  claim a.is_at_most(c)
}

proof fn equal_parts(a: Ratio, b: Ratio, same_a: Ratio, same_b: Ratio) {
  require a.equals(same_a), b.equals(same_b)
  claim a.plus(b).equals(same_a.plus(same_b)) and a.times(b).equals(same_a.times(same_b))
}

proof fn lowest_terms_are_least(a: Ratio, b: Ratio) {
  require a.equals(b), are_coprime(a.numerator, a.denominator)
  claim a.denominator <= b.denominator
  claim min(b.numerator, 0) <= a.numerator <= max(b.numerator, 0)

  Combination { factor, firsts, seconds } = combine(a.numerator, a.denominator)
  coprimes_combine_to_one(a.numerator, a.denominator)

  // That factor is 1, so b's denominator is a multiple of a's.
  prove b.denominator == (firsts * b.numerator + seconds * b.denominator) * a.denominator
}
