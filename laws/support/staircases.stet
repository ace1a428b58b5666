// What a staircase's table says about every output, in any period.

part of footprint

// This is `at` for an output of any size, since one partway through a chain has no limit.
spec fn Staircase.height(self, output: Int) -> Int {
  opaque
  periods = floored(output, @cycle.outputs)
  @steps[output - periods * @cycle.outputs] + periods * @cycle.inputs
}

// Whether the steps never go down, even from the end of one period to the start of the next.
spec fn is_rising(steps: [Offset], rise: Int) -> Bool {
  every i, low in steps {
    every j, high in steps {
      if i <= j { low <= high <= low + rise }
    }
  }
}

proof fn height_in_period(stairs: Staircase, periods: Int, phase: Int) {
  require 0 <= phase < stairs.cycle.outputs
  claim stairs.height(phase + periods * stairs.cycle.outputs)
    == stairs.steps[phase] + periods * stairs.cycle.inputs
}

proof fn height_repeats(stairs: Staircase, output: Int, periods: Int) {
  claim stairs.height(output + periods * stairs.cycle.outputs)
    == stairs.height(output) + periods * stairs.cycle.inputs
}

proof fn height_rises(stairs: Staircase, low: Int, high: Int) {
  claim if low <= high { stairs.height(low) <= stairs.height(high) }

  // In one period the steps rise, and a later period starts no lower than an earlier one ends.
  size = stairs.cycle.outputs
  scaling_keeps_order(floored(low, size), floored(high, size), stairs.cycle.inputs)
}

// Whether this has the cycle of the two in series, and their heights throughout the first one.
spec fn Staircase.is_series_of(self, inner: Staircase, outer: Staircase) -> Bool {
  opaque
  @cycle.is_series_of(inner.cycle, outer.cycle)
    and every phase, step in @steps { step == inner.height(outer.height(phase)) }
}

proof fn series_height(both: Staircase, inner: Staircase, outer: Staircase, output: Int) {
  require both.is_series_of(inner, outer)
  claim both.height(output) == inner.height(outer.height(output))

  periods = floored(output, both.cycle.outputs)
  phase = output - periods * both.cycle.outputs
  composition_repeats(both.cycle, inner, outer, phase, periods)
}

proof fn composition_repeats(
  cycle: Cycle,
  inner: Staircase,
  outer: Staircase,
  output: Int,
  periods: Int,
) {
  require cycle.is_series_of(inner.cycle, outer.cycle)
  claim inner.height(outer.height(output + periods * cycle.outputs))
    == inner.height(outer.height(output)) + periods * cycle.inputs

  (firsts, seconds) = (cycle.inputs / inner.cycle.inputs, cycle.outputs / outer.cycle.outputs)
  height_repeats(outer, output, periods * seconds)
  height_repeats(inner, outer.height(output), periods * firsts)
}

// A series' first period has at most 2^32 positions between its two stages.
proof fn first_period_is_near(cycle: Cycle, inner: Staircase, outer: Staircase, output: Int) {
  require cycle.is_series_of(inner.cycle, outer.cycle), cycle.inputs <= max_period
  require 0 <= output < cycle.outputs
  claim -max_size <= outer.height(output) <= max_size + (1 << 32)
}

proof fn height_repeats_with(stairs: Staircase, cycle: Cycle, output: Int, periods: Int) {
  require cycle.is_multiple_of(stairs.cycle)
  claim stairs.height(output + periods * cycle.outputs)
    == stairs.height(output) + periods * cycle.inputs

  height_repeats(stairs, output, periods * (cycle.inputs / stairs.cycle.inputs))
}

proof fn heights_in_one_period(stairs: Staircase, cycle: Cycle, low: Int, high: Int) {
  require cycle.is_multiple_of(stairs.cycle)
  claim if low <= high <= low + cycle.outputs {
    stairs.height(low) <= stairs.height(high) <= stairs.height(low) + cycle.inputs
  }

  height_repeats_with(stairs, cycle, low, 1)
}

spec fn Direction.furthest(self, a: Int, b: Int) -> Int {
  if self is :oldest { min(a, b) } else { max(a, b) }
}

spec fn Staircase.is_furthest_of(self, a: Staircase, b: Staircase, direction: Direction) -> Bool {
  opaque
  @cycle.is_multiple_of(a.cycle)
    and @cycle.is_multiple_of(b.cycle)
    and every phase, step in @steps { step == direction.furthest(a.height(phase), b.height(phase)) }
}

proof fn furthest_height(
  both: Staircase,
  a: Staircase,
  b: Staircase,
  direction: Direction,
  output: Int,
) {
  require both.is_furthest_of(a, b, direction)
  claim both.height(output) == direction.furthest(a.height(output), b.height(output))

  periods = floored(output, both.cycle.outputs)
  phase = output - periods * both.cycle.outputs
  height_repeats_with(a, both.cycle, phase, periods)
  height_repeats_with(b, both.cycle, phase, periods)
}

// This is `first_to_reach` for a position of any size.
spec fn Staircase.count_below(self, position: Int) -> Int {
  opaque

  claim @height(result - 1) < position <= @height(result)

  periods = floored(position - 1 - @steps[0], @cycle.inputs)
  within = position - periods * @cycle.inputs
  phase = @steps.find_where(step => step >= within) else @cycle.outputs
  proof {
    height_in_period(self, periods, phase - 1)
    if phase < @cycle.outputs {
      height_in_period(self, periods, phase)
    } else {
      height_in_period(self, periods + 1, 0)
    }
  }

  phase + periods * @cycle.outputs
}

proof fn count_is_unique(stairs: Staircase, position: Int, count: Int) {
  require stairs.height(count - 1) < position <= stairs.height(count)
  claim stairs.count_below(position) == count

  height_rises(stairs, count, stairs.count_below(position) - 1)
}

proof fn is_counted(stairs: Staircase, position: Int, output: Int) {
  claim (output < stairs.count_below(position)) == (stairs.height(output) < position)
}

// Whether the two agree for both their periods end to end.
spec fn Staircase.starts_behind(self, other: Staircase, lag: Int) -> Bool {
  every output in 0..@cycle.outputs + other.cycle.outputs {
    @height(output + lag) == other.height(output)
  }
}

proof fn trails_forever(stairs: Staircase, other: Staircase, lag: Int, output: Int) {
  require stairs.starts_behind(other, lag)
  claim stairs.height(output + lag) == other.height(output)

  // The first one's shift for a period of the other's is the same throughout its own first period.
  (ours, theirs) = (stairs.cycle.outputs, other.cycle.outputs)
  periods = floored(output, theirs)
  phase = output - periods * theirs
  shifts_with(stairs, other, lag, phase, periods)
}

proof fn shifts_with(stairs: Staircase, other: Staircase, lag: Int, output: Int, periods: Int) {
  require stairs.starts_behind(other, lag)
  claim stairs.height(output + periods * other.cycle.outputs + lag)
    == stairs.height(output + lag) + periods * other.cycle.inputs
  decreases max(periods, -periods)

  if periods > 0 {
    shifts_with(stairs, other, lag, output, periods - 1)
    shifts_once_with(stairs, other, lag, output + (periods - 1) * other.cycle.outputs)
  } else if periods < 0 {
    shifts_with(stairs, other, lag, output, periods + 1)
    shifts_once_with(stairs, other, lag, output + periods * other.cycle.outputs)
  }
}

proof fn shifts_once_with(stairs: Staircase, other: Staircase, lag: Int, output: Int) {
  require stairs.starts_behind(other, lag)
  claim stairs.height(output + other.cycle.outputs + lag)
    == stairs.height(output + lag) + other.cycle.inputs

  periods = floored(output, stairs.cycle.outputs)
  phase = output - periods * stairs.cycle.outputs
  later = phase + other.cycle.outputs
  height_repeats(other, phase, 1)
  height_repeats(stairs, phase + lag, periods)
  height_repeats(stairs, later + lag, periods)
}
