import footprint { Fraction, Stage, Window }

fn printed(numerator: Int, denominator: Int) -> Text { "{Fraction(numerator, denominator)}" }

test printed {
  0, 7               => "0"
  -6, 3              => "-2"
  10, 4              => "2.5"
  -1, 2              => "-0.5"
  -2, 8              => "-1/4"
  294, 320           => "147/160"
  Int.min_value(), 4 => "-2305843009213693952"
}

test "a stage's fractions equal those that are written out" {
  expect Stage(Window { size: 4 }).origin() == Fraction(6, 4)
  expect Stage(Window { size: 5 }).delay() == Fraction(2)
}
