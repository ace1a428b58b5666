// Two Fractions are `==` if their values are equal.

part of footprint

pub proof fn equal_fractions_are_the_same(a: Fraction, b: Fraction) {
  require a.ratio().equals(b.ratio())
  claim a == b

  lowest_terms_are_least(a.ratio(), b.ratio())
  lowest_terms_are_least(b.ratio(), a.ratio())
}
