// Exact fractions, for positions and distances that fall between input positions.

part of footprint

// A fraction in its lowest terms. It prints as in 2, 2.5 or -3/4.
pub type Fraction { pub readonly numerator: Int, pub readonly denominator: Length }
  claim are_coprime(@numerator, @denominator)

pub Fraction is Equal

pub fn Fraction.new(numerator: Int, denominator: Length = 1) -> Fraction {
  claim result.ratio().equals(ratio(numerator, denominator))

  common = denominator.gcd(numerator % denominator)
  proof common_factor_cancels(numerator, denominator, common)
  proof greatest_factor_leaves_none(numerator, denominator, common)
  Fraction { numerator: numerator / common, denominator: denominator / common }
}

// These two are `Fraction(number)` and `Fraction(count, 2)`, without the cost of a gcd.
fn Fraction.of_whole(number: Int) -> Fraction { Fraction { numerator: number, denominator: 1 } }

fn Fraction.of_halves(count: Int) -> Fraction {
  if count % 2 == 0 { return Fraction.of_whole(count / 2) }
  Fraction { numerator: count, denominator: 2 }
}

// Returns it as an Int, or none if it isn't a whole number.
pub fn Fraction.whole(self) -> Int? {
  if @denominator == 1 { @numerator } else { none }
}

fn to_fraction(numerator: i128, denominator: i128) -> Fraction fails TooLarge {
  require denominator >= 1
  claim if succeeds { result.ratio().equals(ratio(numerator, denominator)) }

  below = to_offset(denominator)
  common = below.gcd(Int(numerator % below))
  proof common_factor_cancels(numerator, below, common)
  proof greatest_factor_leaves_none(numerator, below, common)
  Fraction { numerator: to_int(numerator / common), denominator: below / common }
}

fn Fraction.plus(self, other: Fraction) -> Fraction fails TooLarge { @plus_multiple(other, 1) }
fn Fraction.minus(self, other: Fraction) -> Fraction fails TooLarge { @plus_multiple(other, -1) }

fn Fraction.plus_multiple(self, other: Fraction, count: i8) -> Fraction fails TooLarge {
  claim if succeeds {
    result.ratio().equals(@ratio().plus(ratio(other.numerator * count, other.denominator)))
  }

  common = @denominator.gcd(other.denominator)
  (scale, other_scale) = (i128(other.denominator / common), i128(@denominator / common))
  to_fraction(@numerator * scale + other.numerator * other_scale * count, @denominator * scale)
}

fn Fraction.times(self, other: Fraction) -> Fraction fails TooLarge {
  claim if succeeds { result.ratio().equals(@ratio().times(other.ratio())) }

  to_fraction(i128(@numerator) * other.numerator, i128(@denominator) * other.denominator)
}

pub Fraction is Shown {
  fn text(self) -> Text {
    match @denominator {
      1 => "{@numerator}"
      2 => "{if @numerator < 0 { "-" } else { "" }}{(@numerator / 2).abs()}.5"
      else => "{@numerator}/{@denominator}"
    }
  }
}
