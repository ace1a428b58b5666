// Tests of the private parts. Those of the public calls are in tests/.

import random { Rng }

fn random_staircase(edit rng: Rng, cycle: Cycle) -> Staircase {
  lowest = rng.below(21) - 10
  steps = List.filled_by(cycle.outputs, _ => to_offset(lowest + rng.below(cycle.inputs + 1)))
  Staircase { cycle, steps: steps.sorted() }
}

fn random_cycle(edit rng: Rng) -> Cycle {
  Cycle { inputs: 1 + rng.below(6), outputs: 1 + rng.below(6) }
}

test "a staircase repeats in both directions" {
  stairs = Staircase { cycle: Cycle { inputs: 5, outputs: 3 }, steps: [1, 1, 4] }
  expect List.filled_by(8, index => Int(stairs.at(index - 4))) == [-6, -4, -4, -1, 1, 1, 4, 6]
}

test "a staircase finds the first output that reaches a position" (seed: u64, position: i32) {
  var rng = random.new(seed)
  cycle = random_cycle(edit rng)
  stairs = random_staircase(edit rng, cycle)
  first = Int(stairs.first_to_reach(position))
  expect stairs.at(first - 1) < position <= stairs.at(first)
}

test "staircases combine output by output, in every period" (seed: u64, output: i32) {
  var rng = random.new(seed)
  (cycle, next_cycle) = (random_cycle(edit rng), random_cycle(edit rng))
  (stairs, next) = (random_staircase(edit rng, cycle), random_staircase(edit rng, next_cycle))
  expect stairs.then(next).at(output) == stairs.at(Int(next.at(output)))

  a = random_staircase(edit rng, to_cycle(2 * cycle.inputs, 2 * cycle.outputs))
  b = random_staircase(edit rng, to_cycle(3 * cycle.inputs, 3 * cycle.outputs))
  expect a.furthest(b, :oldest).at(output) == min(a.at(output), b.at(output))
  expect a.furthest(b, :newest).at(output) == max(a.at(output), b.at(output))
}

test "fractions are worked out exactly, or are too large" {
  one = to_cycle(1, 1)
  expect Fraction(1, 6).plus_strides(Fraction(-5, 12), one) == Fraction(-1, 4)
  expect Fraction(1, 6).minus(Fraction(2, 3)) == Fraction(-1, 2)
  expect Fraction(0).plus_strides(Fraction(1 << 62, 3), to_cycle(3, 4)) == Fraction(1 << 60)
  expect Fraction(1 << 62).plus_strides(Fraction(1 << 62), one) fails TooLarge { limit: :fraction }
  expect Fraction(1, 1 << 56).plus_strides(Fraction(1, 3), one) fails TooLarge { limit: :fraction }
}

test "only the answer has to be within the limit on fractions" {
  // The common denominator is past the limit, and then the product is.
  expect Fraction(1, 3 << 53).minus(Fraction(1, 15)) == Fraction((5 - (1 << 53)) / 3, 5 << 53)
  expect Fraction(Int.min_value()).plus_strides(Fraction(1 << 62), to_cycle(3, 1))
    == Fraction(1 << 62)

  // This one's numerator would overflow an i128.
  expect Fraction(Int.max_value())
    .plus_strides(Fraction(1, 1 << 56), to_cycle(1, 65_536)) fails TooLarge { limit: :fraction }
}

fn random_steady(edit rng: Rng) -> Steady {
  if rng.below(4) == 0 { return cropping(rng.below(5), rng.below(5)) }

  Steady(Window {
    size: 1 + rng.below(4),
    stride: 1 + rng.below(3),
    padding: :explicit(rng.below(6), rng.below(6)),
    fill: Fill.all[rng.below(Fill.all.size)],
  })
}

test "a steady chain has the same geometry in either form" (seed: u64) {
  var rng = random.new(seed), steady = Steady.identity(), cyclic = Steady.identity().cyclic()
  for _ in 0..4 {
    next = random_steady(edit rng)
    steady = steady.then(next)
    cyclic = cyclic.then(next.cyclic())
    expect cyclic == steady.cyclic()
  }

  stage = steady.stage()
  expect cyclic.measure()
    == Measurements { extent: stage.extent(), lookahead: stage.lookahead(), delay: stage.delay() }

  size = rng.below(200)
  count = steady.output_size(size)
  expect cyclic.output_size(size) == count
  for output in 0..count {
    span = Span(output, min(output + 3, count))
    expect cyclic.reads.reached(span, count) == steady.reached(steady.reads, span, count)
  }

  for input in 0..size {
    span = Span(input, min(input + 3, size))
    expect cyclic.reads.readers(span, count) == steady.readers(span, count)
  }
}
