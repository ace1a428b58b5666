// Exact fractions, for positions and distances that fall between input positions.

part of footprint

// A fraction in its lowest terms. It prints as in 2, 2.5 or -3/4.
pub type Fraction { pub readonly numerator: Int, pub readonly denominator: Length }
  claim are_coprime(@numerator, @denominator)

pub Fraction is Equal

pub fn Fraction.new(numerator: Int, denominator: Length = 1) -> Fraction {
  claim result.ratio().equals(ratio(numerator, denominator))

  common = denominator.gcd(numerator % denominator)
  proof common_factor_cancels(numerator, denominator, common)
  proof greatest_factor_leaves_none(numerator, denominator, common)
  Fraction { numerator: numerator / common, denominator: denominator / common }
}

// These two are `Fraction(number)` and `Fraction(count, 2)`, without the cost of a gcd.
fn Fraction.of_whole(number: Int) -> Fraction { Fraction { numerator: number, denominator: 1 } }

fn Fraction.of_halves(count: Int) -> Fraction {
  if count % 2 == 0 { return Fraction.of_whole(count / 2) }
  Fraction { numerator: count, denominator: 2 }
}

// Returns it as an Int, or none if it isn't a whole number.
pub fn Fraction.whole(self) -> Int? {
  if @denominator == 1 { @numerator } else { none }
}

// Returns `numerator / (first * second)`, if its lowest terms are within the limit.
fn to_fraction(numerator: i128, first: Length, second: Length = 1) -> Fraction fails TooLarge {
  spec exact = ratio(numerator, first * second)

  claim if succeeds { result.ratio().equals(exact) }
  claim if fails refusal { refusal.limit is :fraction and not exact.is_representable() }

  (partly, first_left) = cancel(numerator, first)
  (above, second_left) = cancel(partly, second)
  below = i128(first_left) * second_left
  proof coprime_to_product(above, second / second_left, first_left, second_left)
  proof small_terms_are_representable(exact, ratio(above, below))
  if below > max_size { fail TooLarge { limit: :fraction } }
  Fraction {
    numerator: Int.of(above) else fail TooLarge { limit: :fraction },
    denominator: Int(below),
  }
}

// Returns the two numbers without their common factors.
fn cancel(numerator: i128, denominator: Length) -> (i128, Length) {
  claim ratio(result.0, result.1).equals(ratio(numerator, denominator))
  claim are_coprime(result.0, result.1) and numerator == result.0 * (denominator / result.1)

  // Dividing an i128 is slow, and many denominators are 1.
  if denominator == 1 { return (numerator, 1) }

  common = denominator.gcd(Int(numerator % denominator))
  proof common_factor_cancels(numerator, denominator, common)
  proof greatest_factor_leaves_none(numerator, denominator, common)
  (numerator / common, denominator / common)
}

fn Fraction.minus(self, other: Fraction) -> Fraction fails TooLarge {
  spec exact = @ratio().minus(other.ratio())

  claim if succeeds { result.ratio().equals(exact) }
  claim if fails refusal { refusal.limit is :fraction and not exact.is_representable() }

  above = i128(@numerator) * other.denominator - i128(other.numerator) * @denominator
  to_fraction(above, @denominator, other.denominator)
}

// Returns this plus `count` strides of the cycle. It's one step, since the product alone may be
// past the limit when the sum isn't.
fn Fraction.plus_strides(self, count: Fraction, cycle: Cycle) -> Fraction fails TooLarge {
  require cycle.inputs <= max_period

  spec exact = @ratio().plus(count.ratio().times(cycle.stride()))

  claim if succeeds { result.ratio().equals(exact) }
  claim if fails refusal { refusal.limit is :fraction and not exact.is_representable() }

  // The numerator over all three denominators could overflow an i128. So this works out the sum
  // times `cycle.outputs`, with the whole numbers apart. Neither that nor its fractional part
  // needs a larger denominator than the sum does.
  (ours, theirs) = (@mixed_multiple(cycle.outputs), count.mixed_multiple(cycle.inputs))
  rests = i128(ours.rest) * count.denominator + i128(theirs.rest) * @denominator
  whole = ours.whole + theirs.whole
  spec unreduced = ratio(rests, @denominator * count.denominator)
  proof sum_is_split(@ratio(), count.ratio(), cycle, ours, theirs)
  proof parts_of_a_sum_are_representable(unreduced, whole, cycle.outputs)
  part = to_fraction(rests, @denominator, count.denominator)

  spec joined = part.ratio().joined(whole, cycle.outputs)
  proof {
    equal_parts_join_alike(part.ratio(), unreduced, whole, cycle.outputs)
    equals_are_representable_alike(joined, exact)
    parts_of_a_sum_are_representable(part.ratio(), whole, cycle.outputs)
  }

  above = whole.checked_mul(part.denominator)?.checked_add(part.numerator)
    else fail TooLarge { limit: :fraction }
  to_fraction(above, part.denominator, cycle.outputs)
}

// A whole number, and the numerator of what's left over.
data Mixed { whole: i128, rest: Size }

// Returns a multiple of the fraction. The rest is over the same denominator, and is less than 1.
fn Fraction.mixed_multiple(self, factor: PhaseCount) -> Mixed {
  claim result.is_multiple(@ratio(), factor) and -(1 << 80) <= result.whole <= 1 << 80

  multiple = i128(@numerator) * factor
  Mixed { whole: multiple.floor_div(@denominator), rest: Int(multiple.floor_mod(@denominator)) }
}

pub Fraction is Shown {
  fn text(self) -> Text {
    match @denominator {
      1 => "{@numerator}"
      2 => "{if @numerator < 0 { "-" } else { "" }}{(@numerator / 2).abs()}.5"
      else => "{@numerator}/{@denominator}"
    }
  }
}
