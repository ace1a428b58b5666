// Integers of any size, and their factors.

part of footprint

// An integer for a claim to range over. `every output: Int` would cover only those of 64 bits, but
// a spec record's Int has no limit, and nor does a position partway through a chain.
spec data Number { value: Int }

// Divides, and rounds down.
spec fn floored(number: Int, divisor: Int) -> Int {
  require divisor >= 1
  claim result * divisor <= number < result * divisor + divisor

  if number >= 0 { number / divisor } else { -((divisor - 1 - number) / divisor) }
}

proof fn multiple_divides(count: Int, factor: Int) {
  require factor >= 1
  claim count * factor % factor == 0 and count * factor / factor == count
}

proof fn common_factor_cancels(numerator: Int, denominator: Int, common: Int) {
  require denominator >= 1, common >= 1
  require denominator % common == 0, numerator % denominator % common == 0
  claim numerator % common == 0
  claim numerator / common * denominator == numerator * (denominator / common)
}

// Whether two numbers have no common factor.
spec fn are_coprime(numerator: Int, denominator: Int) -> Bool {
  opaque
  every factor: Number { not factor.is_common_to(numerator, denominator) }
}

spec fn Number.is_common_to(self, first: Int, second: Int) -> Bool {
  @value > 1 and first % @value == 0 and second % @value == 0
}

proof fn greatest_factor_leaves_none(numerator: Int, denominator: Length, common: Int) {
  require common == denominator.gcd(numerator % denominator)
  claim are_coprime(numerator / common, denominator / common)

  common_factor_cancels(numerator, denominator, common)
  (above, below) = (numerator / common, denominator / common)
  prove every factor: Number { not factor.is_common_to(above, below) } by {
    if factor.is_common_to(above, below) {
      no_larger_factor(numerator, denominator, common * factor.value)
    }
  }
}

proof fn no_larger_factor(numerator: Int, denominator: Length, factor: Int) {
  require factor >= 1, numerator % factor == 0, denominator % factor == 0
  claim factor <= denominator.gcd(numerator % denominator)

  // The factor divides the remainder too.
  count = numerator / factor - numerator / denominator * (denominator / factor)
  prove numerator % denominator == count * factor
}

// A common factor of two numbers, which is so many of the one and so many of the other.
spec data Combination { factor: Int, firsts: Int, seconds: Int }

// This is Euclid's algorithm.
spec fn combine(first: Int, second: Int) -> Combination {
  require second >= 1
  claim 1 <= result.factor <= second
    and result.factor == result.firsts * first + result.seconds * second
  claim first % result.factor == 0 and second % result.factor == 0
  decreases second

  times = floored(first, second)
  rest = first - times * second
  proof multiple_divides(times, second)
  if rest == 0 { return Combination { factor: second, firsts: 0, seconds: 1 } }

  Combination { factor, firsts, seconds } = combine(second, rest)
  prove first == (times * (second / factor) + rest / factor) * factor
  proof multiple_divides(times * (second / factor) + rest / factor, factor)
  Combination { factor, firsts: seconds, seconds: firsts - seconds * times }
}

proof fn combination_is_coprime(first: Int, second: Int, firsts: Int, seconds: Int) {
  require firsts * first + seconds * second == 1
  claim are_coprime(first, second)

  prove every factor: Number { not factor.is_common_to(first, second) } by {
    if factor.is_common_to(first, second) {
      prove (firsts * (first / factor.value) + seconds * (second / factor.value)) * factor.value
        == 1
    }
  }
}

proof fn coprimes_combine_to_one(first: Int, second: Int) {
  require second >= 1, are_coprime(first, second)
  claim combine(first, second).factor == 1

  prove not Number { value: combine(first, second).factor }.is_common_to(first, second)
}

// A number has no factor in common with a product, if it has none with either part. It's enough
// that a multiple of it has none with the first.
proof fn coprime_to_product(number: Int, count: Int, first: Int, second: Int) {
  require first >= 1, second >= 1, are_coprime(number * count, first), are_coprime(number, second)
  claim are_coprime(number, first * second)

  (a, b) = (combine(number * count, first), combine(number, second))

  // Each pair combines to 1, and so does the product of those two combinations.
  coprimes_combine_to_one(number * count, first)
  coprimes_combine_to_one(number, second)
  combination_is_coprime(
    number,
    first * second,
    a.firsts * count + a.seconds * first * b.firsts,
    a.seconds * b.seconds,
  )
}
