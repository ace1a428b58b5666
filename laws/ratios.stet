// Exact arithmetic on positions, for claims about fractions.

part of footprint

// A fraction of any size, which needn't be in its lowest terms.
spec data Ratio { numerator: Int, denominator: Int } where denominator >= 1

spec fn ratio(numerator: Int, denominator: Int) -> Ratio {
  require denominator >= 1

  Ratio { numerator, denominator }
}

spec fn Fraction.ratio(self) -> Ratio { ratio(@numerator, @denominator) }

spec fn Ratio.equals(self, other: Ratio) -> Bool {
  @numerator * other.denominator == other.numerator * @denominator
}

spec fn Ratio.is_at_most(self, other: Ratio) -> Bool {
  @numerator * other.denominator <= other.numerator * @denominator
}

spec fn Ratio.plus(self, other: Ratio) -> Ratio {
  ratio(
    @numerator * other.denominator + other.numerator * @denominator,
    @denominator * other.denominator,
  )
}

spec fn Ratio.minus(self, other: Ratio) -> Ratio {
  @plus(ratio(-other.numerator, other.denominator))
}

spec fn Ratio.times(self, other: Ratio) -> Ratio {
  ratio(@numerator * other.numerator, @denominator * other.denominator)
}

proof fn equality_chains(a: Ratio, b: Ratio, c: Ratio) {
  require a.equals(b), b.equals(c)
  claim a.equals(c)

  multiply_both_sides(a.numerator * b.denominator, b.numerator * a.denominator, c.denominator)
  multiply_both_sides(b.numerator * c.denominator, c.numerator * b.denominator, a.denominator)
  scaling_keeps_order(a.numerator * c.denominator, c.numerator * a.denominator, b.denominator)
}

proof fn equals_compare_alike(a: Ratio, b: Ratio, same_a: Ratio, same_b: Ratio) {
  require a.equals(same_a), b.equals(same_b)
  claim a.equals(b) == same_a.equals(same_b)

  if a.equals(b) {
    equality_chains(same_a, a, b)
    equality_chains(same_a, b, same_b)
  } else if same_a.equals(same_b) {
    equality_chains(a, same_a, same_b)
    equality_chains(a, same_b, b)
  }
}

proof fn scaled_is_equal(a: Ratio, b: Ratio, scale: Int) {
  require b.numerator == a.numerator * scale, b.denominator == a.denominator * scale
  claim a.equals(b)
}

proof fn sums_cancel(common: Ratio, a: Ratio, b: Ratio) {
  require common.plus(a).equals(common.plus(b))
  claim a.equals(b)

  scaling_keeps_order(
    a.numerator * b.denominator,
    b.numerator * a.denominator,
    common.denominator * common.denominator,
  )
}

proof fn order_chains(a: Ratio, b: Ratio, c: Ratio) {
  require a.is_at_most(b), b.is_at_most(c)
  claim a.is_at_most(c)

  scaling_keeps_order(a.numerator * b.denominator, b.numerator * a.denominator, c.denominator)
  scaling_keeps_order(b.numerator * c.denominator, c.numerator * b.denominator, a.denominator)
  scaling_keeps_order(a.numerator * c.denominator, c.numerator * a.denominator, b.denominator)
}

proof fn equal_parts(a: Ratio, b: Ratio, same_a: Ratio, same_b: Ratio) {
  require a.equals(same_a), b.equals(same_b)
  claim a.plus(b).equals(same_a.plus(same_b)) and a.times(b).equals(same_a.times(same_b))

  (left, right) = (a.numerator * same_a.denominator, same_a.numerator * a.denominator)
  (b_left, b_right) = (b.numerator * same_b.denominator, same_b.numerator * b.denominator)
  multiply_both_sides(left, right, b.denominator * same_b.denominator)
  multiply_both_sides(b_left, b_right, a.denominator * same_a.denominator)
  multiply_both_sides(left, right, b_left)
  multiply_both_sides(b_left, b_right, right)
}

proof fn common_factor_cancels(numerator: Int, denominator: Int, common: Int) {
  require denominator >= 1, common >= 1
  require denominator % common == 0, numerator % denominator % common == 0
  claim numerator % common == 0
  claim numerator / common * denominator == numerator * (denominator / common)

  parts = numerator / denominator * (denominator / common) + numerator % denominator / common
  multiply_both_sides(denominator, denominator / common * common, numerator / denominator)
  prove numerator == parts * common
  prove numerator / common == parts
}

// Whether two numbers have no common factor.
spec fn are_coprime(numerator: Int, denominator: Int) -> Bool {
  opaque
  every factor: Int {
    if factor > 1 { numerator % factor != 0 or denominator % factor != 0 }
  }
}

proof fn greatest_factor_leaves_none(numerator: Int, denominator: Length, common: Int) {
  require common == denominator.gcd(numerator % denominator)
  claim are_coprime(numerator / common, denominator / common)

  common_factor_cancels(numerator, denominator, common)
  (above, below) = (numerator / common, denominator / common)
  prove every factor: Int {
    if factor > 1 { above % factor != 0 or below % factor != 0 }
  } by {
    if factor > 1 and above % factor == 0 and below % factor == 0 {
      product_divides(numerator, common, factor)
      product_divides(denominator, common, factor)
      no_larger_factor(numerator, denominator, common * factor)
    }
  }

  unfold are_coprime(above, below)
}

proof fn product_divides(number: Int, a: Int, b: Int) {
  require a >= 1, b >= 1, number % a == 0, number / a % b == 0
  claim number % (a * b) == 0

  multiply_both_sides(number / a, number / a / b * b, a)
  prove number == number / a / b * (a * b)
  multiple_divides(number / a / b, a * b)
}

proof fn no_larger_factor(numerator: Int, denominator: Length, factor: Int) {
  require factor >= 1, numerator % factor == 0, denominator % factor == 0
  claim factor <= denominator.gcd(numerator % denominator)

  count = numerator / factor - numerator / denominator * (denominator / factor)
  multiply_both_sides(denominator, denominator / factor * factor, numerator / denominator)
  prove numerator % denominator == count * factor
  multiple_divides(count, factor)
  prove factor <= denominator
  prove denominator.gcd(numerator % denominator) % factor == 0
}

proof fn multiple_divides(count: Int, factor: Int) {
  require factor >= 1
  claim count * factor % factor == 0 and count * factor / factor == count
}

// A common factor of two numbers, which is so many of the one and so many of the other.
spec data Combination { factor: Int, firsts: Int, seconds: Int }

// This is Euclid's algorithm.
spec fn combine(first: Int, second: Int) -> Combination {
  require second >= 1
  claim 1 <= result.factor <= second
    and result.factor == result.firsts * first + result.seconds * second
  claim first % result.factor == 0 and second % result.factor == 0
  decreases second

  times = floored(first, second)
  rest = first - times * second
  proof multiple_divides(times, second)
  if rest == 0 { return Combination { factor: second, firsts: 0, seconds: 1 } }

  Combination { factor, firsts, seconds } = combine(second, rest)
  prove first == (times * (second / factor) + rest / factor) * factor
  proof multiple_divides(times * (second / factor) + rest / factor, factor)
  Combination { factor, firsts: seconds, seconds: firsts - seconds * times }
}

// So `==` compares fractions' values.
pub proof fn equal_fractions_are_the_same(a: Fraction, b: Fraction) {
  require a.ratio().equals(b.ratio())
  claim a == b

  lowest_denominator(a, b)
  lowest_denominator(b, a)
}

proof fn lowest_denominator(a: Fraction, b: Fraction) {
  require a.ratio().equals(b.ratio())
  claim a.denominator <= b.denominator

  Combination { factor, firsts, seconds } = combine(a.numerator, a.denominator)
  unfold are_coprime(a.numerator, a.denominator)
  prove factor == 1
  multiply_both_sides(1, firsts * a.numerator + seconds * a.denominator, b.denominator)
  multiply_both_sides(a.numerator * b.denominator, b.numerator * a.denominator, firsts)
  count = firsts * b.numerator + seconds * b.denominator
  prove b.denominator == count * a.denominator
  scaling_keeps_order(count, 0, a.denominator)
}
