// Exact arithmetic on positions, for claims about fractions.

part of footprint

// A fraction of any size, which needn't be in its lowest terms.
spec data Ratio { numerator: Int, denominator: Int } where denominator >= 1

spec fn ratio(numerator: Int, denominator: Int) -> Ratio {
  require denominator >= 1

  Ratio { numerator, denominator }
}

spec fn Fraction.ratio(self) -> Ratio { ratio(@numerator, @denominator) }

spec fn Ratio.equals(self, other: Ratio) -> Bool {
  @numerator * other.denominator == other.numerator * @denominator
}

spec fn Ratio.is_at_most(self, other: Ratio) -> Bool {
  @numerator * other.denominator <= other.numerator * @denominator
}

spec fn Ratio.plus(self, other: Ratio) -> Ratio {
  ratio(
    @numerator * other.denominator + other.numerator * @denominator,
    @denominator * other.denominator,
  )
}

spec fn Ratio.minus(self, other: Ratio) -> Ratio {
  @plus(ratio(-other.numerator, other.denominator))
}

spec fn Ratio.times(self, other: Ratio) -> Ratio {
  ratio(@numerator * other.numerator, @denominator * other.denominator)
}

proof fn equality_chains(a: Ratio, b: Ratio, c: Ratio) {
  require a.equals(b), b.equals(c)
  claim a.equals(c)

  multiply_both_sides(a.numerator * b.denominator, b.numerator * a.denominator, c.denominator)
  multiply_both_sides(b.numerator * c.denominator, c.numerator * b.denominator, a.denominator)
  scaling_keeps_order(a.numerator * c.denominator, c.numerator * a.denominator, b.denominator)
}

proof fn order_chains(a: Ratio, b: Ratio, c: Ratio) {
  require a.is_at_most(b), b.is_at_most(c)
  claim a.is_at_most(c)

  scaling_keeps_order(a.numerator * b.denominator, b.numerator * a.denominator, c.denominator)
  scaling_keeps_order(b.numerator * c.denominator, c.numerator * b.denominator, a.denominator)
  scaling_keeps_order(a.numerator * c.denominator, c.numerator * a.denominator, b.denominator)
}

proof fn equal_parts(a: Ratio, b: Ratio, same_a: Ratio, same_b: Ratio) {
  require a.equals(same_a), b.equals(same_b)
  claim a.plus(b).equals(same_a.plus(same_b)) and a.times(b).equals(same_a.times(same_b))

  (left, right) = (a.numerator * same_a.denominator, same_a.numerator * a.denominator)
  (b_left, b_right) = (b.numerator * same_b.denominator, same_b.numerator * b.denominator)
  multiply_both_sides(left, right, b.denominator * same_b.denominator)
  multiply_both_sides(b_left, b_right, a.denominator * same_a.denominator)
  multiply_both_sides(left, right, b_left)
  multiply_both_sides(b_left, b_right, right)
}

proof fn common_factor_cancels(numerator: Int, denominator: Int, common: Int) {
  require denominator >= 1, common >= 1
  require denominator % common == 0, numerator % denominator % common == 0
  claim numerator / common * denominator == numerator * (denominator / common)

  parts = numerator / denominator * (denominator / common) + numerator % denominator / common
  multiply_both_sides(denominator, denominator / common * common, numerator / denominator)
  prove numerator == parts * common
  prove numerator / common == parts
}
