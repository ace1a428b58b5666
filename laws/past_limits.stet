// A window or a series that's refused as too large is past the limit that it names.

part of footprint

pub proof fn windows_name_a_passed_limit(window: Window) {
  claim if Stage.new(window) fails TooLarge(refusal) { refusal.limit is :distance }
  claim (Stage.new(window) fails) == window.has_large_distance()
}

// This covers the period and the fractions. For a stride or distance, it's only tested.
pub proof fn series_name_a_passed_limit(first: Stage, second: Stage) {
  claim if first.then(second) fails TooLarge(refusal) {
    match refusal.limit {
      :period => not (first.is_plain() and second.is_plain())
        and every cycle: Cycle { not cycle.suits_series(first.cycle(), second.cycle()) }
      :fraction => series_has_large_fraction(first, second)
      :distance => true
      :outputs | :tiles => false
    }
  }

  if first.enlarges() or second.enlarges() {
    cyclic_series_refusal(first.cyclic(), second.cyclic())
    stride_is_the_cycles(first)
    (origin, count) = (first.origin().ratio(), second.origin().ratio())
    equal_lines(origin, count, first.cycle().stride(), origin, count, first.stride.ratio())
    equals_are_representable_alike(
      origin.plus(count.times(first.cycle().stride())),
      origin.plus(count.times(first.stride.ratio())),
    )
  }

  prove every cycle: Cycle {
    if cycle.suits_series(first.cycle(), second.cycle()) {
      first.cycle().then(second.cycle()) succeeds
        and if first.then(second) fails TooLarge(refusal) { refusal.limit is not :period }
    }
  } by {
    if cycle.suits_series(first.cycle(), second.cycle()) {
      least_cycle_is_found(cycle, first.cycle(), second.cycle())
    }
  }
}

// Whether the stride, the extent, the padding or the origin is past the limit on distances.
spec fn Window.has_large_distance(self) -> Bool {
  lengthening = @before() + @after() - @reach()

  // The last output can lie that far past the input's end, and a mirror copies from further in.
  furthest_copy = lengthening + match @fill {
    :constant | :edge => 0
    :symmetric => max(@after() - 1, 0)
    :reflect => @after()
  }

  origin_halves = @anchor.distance(@size, @spacing) - 2 * @before()
  @stride > 1 << 56
    or @reach() + 1 > 1 << 56
    or @before() > 1 << 56
    or furthest_copy > 1 << 56
    or not (-(1 << 56) <= origin_halves <= 1 << 56)
}

// Whether this cycle is within the limit, and is a whole number of each of two in series.
spec fn Cycle.suits_series(self, first: Cycle, second: Cycle) -> Bool {
  @inputs <= 65_536 and @outputs <= 65_536 and @is_series_of(first, second)
}

// Whether the origin, the lookahead or the delay of two stages in series is past the limit.
spec fn series_has_large_fraction(first: Stage, second: Stage) -> Bool {
  origin = first.origin().ratio().plus(second.origin().ratio().times(first.stride.ratio()))
  not origin.is_representable()
    or first.cyclic().then(second.cyclic()) returns whole and whole.has_large_measurement()
}

// Whether the lookahead or the delay is past the limit. Some output reads furthest ahead, and
// they're both that output's.
spec fn Cyclic.has_large_measurement(self) -> Bool {
  any output in 0..@cycle().outputs {
    lookahead = @ahead_of(output)
    (every other in 0..@cycle().outputs { @ahead_of(other).numerator <= lookahead.numerator })
      and not (lookahead.is_representable() and lookahead.minus(@origin.ratio()).is_representable())
  }
}

proof fn least_cycle_is_found(cycle: Cycle, first: Cycle, second: Cycle) {
  require cycle.suits_series(first, second)
  claim first.then(second) succeeds

  (firsts, seconds) = (cycle.inputs / first.inputs, cycle.outputs / second.outputs)
  common = second.inputs.gcd(first.outputs)
  greatest_factor_leaves_none(first.outputs, second.inputs, common)
  lowest_terms_are_least(
    ratio(first.outputs / common, second.inputs / common),
    ratio(seconds, firsts),
  )
}

proof fn cyclic_series_refusal(first: Cyclic, second: Cyclic) {
  claim if first.then(second) fails refusal {
    match refusal.limit {
      :period => first.cycle().then(second.cycle()) fails
      :fraction => not first.origin.ratio()
        .plus(second.origin.ratio().times(first.cycle().stride()))
        .is_representable()
      :distance => true
      :outputs | :tiles => false
    }
  }

  exists = reach_to_exist(first.last_needed)
  reach_series_refusal(exists, second.context, second.last_needed)
  reach_series_refusal(first.context, second.reads, second.last_needed)
  reach_series_refusal(first.reads, second.reads, second.last_needed)
  if exists.then(second.context, second.last_needed) returns to_exist
      and first.context.then(second.reads, second.last_needed) returns to_be_right {
    reach_union_refusal(to_exist, to_be_right)
  }
}

// Whether it's a refusal to make tables: for their cycle if they have none, or else for a
// position.
spec fn TooLarge.is_of_tables(self, has_cycle: Bool) -> Bool {
  if has_cycle { @limit is :distance } else { @limit is :period }
}

proof fn reach_series_refusal(inner: CyclicReach, outer: CyclicReach, last_needed: Staircase) {
  require last_needed.cycle == outer.first.cycle
  claim if inner.then(outer, last_needed) fails refusal {
    refusal.is_of_tables(inner.first.cycle.then(outer.first.cycle) succeeds)
  }

  if inner.first.cycle.then(outer.first.cycle) returns cycle { own_cycle_suits(cycle) }
}

proof fn reach_union_refusal(a: CyclicReach, b: CyclicReach) {
  require a.first.cycle == b.first.cycle, a.first.cycle.inputs <= max_period
  claim if a.union(b) fails refusal { refusal.limit is :distance }
}

proof fn own_cycle_suits(cycle: Cycle) {
  require cycle.inputs <= max_period
  claim cycle.beside(cycle) succeeds
}
