// What the geometry of two stages in series says, in terms of theirs.

part of footprint

// Whether `then` makes this stage of those two.
spec fn Stage.is_series_of(self, first: Stage, second: Stage) -> Bool {
  first.then(second) returns made and made == self
}

proof fn series_geometry(first: Stage, second: Stage, whole: Stage) {
  require whole.is_series_of(first, second)
  claim whole.enlarges() == (first.enlarges() or second.enlarges())
  claim whole.trims() == (first.trims() or second.trims())
  claim match whole.geometry {
    :steady(steady) => first.as_steady().then(second.as_steady()) returns made and made == steady
    :cyclic(cyclic, _) => first.cyclic().then(second.cyclic()) returns made and made == cyclic.value
  }
}

proof fn series_cycle(first: Stage, second: Stage, whole: Stage) {
  require whole.is_series_of(first, second)
  claim whole.cycle().is_series_of(first.cycle(), second.cycle())

  series_geometry(first, second, whole)
}

proof fn series_needs(first: Stage, second: Stage, whole: Stage, output: Int) {
  require whole.is_series_of(first, second)
  claim whole.needs(output) == first.needs(second.needs(output))
  claim whole.min_input_size
    == max(first.needs(second.min_input_size - 1) + 1, first.min_input_size)

  series_geometry(first, second, whole)
  if whole.geometry is :cyclic(cyclic, _) {
    series_height(
      cyclic.last_needed,
      first.cyclic().last_needed,
      second.cyclic().last_needed,
      output,
    )
    same_needs(second.cyclic(), second, output)
  }
}

proof fn series_size(first: Stage, second: Stage, whole: Stage, input_size: Int) {
  require whole.is_series_of(first, second)
  claim whole.outputs(input_size) == second.outputs(first.outputs(input_size))

  between = first.raw_outputs(input_size)
  count = second.raw_outputs(between)
  has_output(first, input_size, second.min_input_size - 1)

  // The whole has second's last output,
  series_needs(first, second, whole, count - 1)
  has_output(first, input_size, second.needs(count - 1))
  has_output(whole, input_size, count - 1)

  // and not the one after it.
  series_needs(first, second, whole, count)
  has_output(first, input_size, second.needs(count))
  has_output(whole, input_size, count)
}

// One step back through a series, from an output of the second stage to a position between the two.
spec data Step { output: Int, last: Int, middle: Int, last_middle: Int }

// If the second stage reads the middle position, then the whole reaches all that the first reaches
// from there.
proof fn series_reaches(first: Stage, second: Stage, whole: Stage, purpose: Purpose, step: Step) {
  require whole.is_series_of(first, second), second.needs(step.last) <= step.last_middle
  claim if second.lowest(:reads, step.output, step.last) <= step.middle {
    whole.lowest(purpose, step.output, step.last)
      <= first.lowest(purpose, step.middle, step.last_middle)
  }

  claim if step.middle <= second.highest(:reads, step.output) {
    first.highest(purpose, step.middle) <= whole.highest(purpose, step.output)
  }

  series_geometry(first, second, whole)
  match whole.geometry {
    :steady(steady) =>
      steady_series_reaches(first.as_steady(), second.as_steady(), steady, purpose, step)
    :cyclic(cyclic, _) => {
      cyclic_series_reaches(first.cyclic(), second.cyclic(), cyclic, purpose, step)
      same_reach(second.cyclic(), second, :reads, step.output, step.last)
      same_reach(first.cyclic(), first, purpose, step.middle, step.last_middle)
    }
  }
}

// The whole's context has what the first stage needs, to give all of the second's context.
proof fn series_exists(
  first: Stage,
  second: Stage,
  whole: Stage,
  output: Int,
  last: Int,
  periods: Int,
) {
  require whole.is_series_of(first, second)
  claim if periods * first.period() <= whole.lowest(:context, output, last) {
    periods * first.cycle().outputs <= second.lowest(:context, output, last)
  }

  claim first.needs(second.highest(:context, output)) <= whole.highest(:context, output)

  series_geometry(first, second, whole)
  match whole.geometry {
    :steady(steady) =>
      steady_series_exists(first.as_steady(), second.as_steady(), steady, output, last, periods)
    :cyclic(cyclic, _) => {
      cyclic_series_exists(first.cyclic(), second.cyclic(), cyclic, output, last, periods)
      same_reach(second.cyclic(), second, :context, output, last)
    }
  }
}

proof fn steady_series_reaches(
  first: Steady,
  second: Steady,
  whole: Steady,
  purpose: Purpose,
  step: Step,
) {
  require first.then(second) returns made and made == whole

  spec base = step.output * second.stride
  spec last_base = step.last * second.stride

  require last_base + second.needed - 1 <= step.last_middle

  claim if second.reads.lowest(base, last_base) <= step.middle {
    whole.reach(purpose).lowest(step.output * whole.stride, step.last * whole.stride)
      <= first.reach(purpose).lowest(step.middle * first.stride, step.last_middle * first.stride)
  }

  claim if step.middle <= second.reads.highest(base) {
    first.reach(purpose).highest(step.middle * first.stride)
      <= whole.reach(purpose).highest(step.output * whole.stride)
  }

  inner = first.reach(purpose)
  lowest_composes(
    inner, second.reads, first.stride, second.needed, base, last_base, step.middle,
    step.last_middle,
  )
  highest_composes(inner, second.reads, first.stride, second.needed, base, step.middle)
}

proof fn steady_series_exists(
  first: Steady,
  second: Steady,
  whole: Steady,
  output: Int,
  last: Int,
  periods: Int,
) {
  require first.then(second) returns made and made == whole

  spec lowest = second.context.lowest(output * second.stride, last * second.stride)
  spec highest = second.context.highest(output * second.stride)

  claim if periods * first.stride
      <= whole.context.lowest(output * whole.stride, last * whole.stride) {
    periods <= lowest
  }

  claim highest * first.stride + first.needed - 1 <= whole.context.highest(output * whole.stride)

  (exists, base, last_base) =
    (Reach.between(0, first.needed - 1), output * second.stride, last * second.stride)
  last_middle = last_base + second.needed - 1
  lowest_composes(
    exists, second.context, first.stride, second.needed, base, last_base, lowest, last_middle,
  )
  highest_composes(exists, second.context, first.stride, second.needed, base, highest)
  scaling_keeps_order(lowest, periods, first.stride)
}

proof fn lowest_composes(
  inner: Reach,
  outer: Reach,
  stride: Length,
  needed: Offset,
  base: Int,
  last_base: Int,
  middle: Int,
  last_middle: Int,
) {
  require last_middle >= last_base + needed - 1
  claim if inner.then(outer, stride, needed) returns both
      and middle >= outer.lowest(base, last_base) {
    inner.lowest(middle * stride, last_middle * stride)
      >= both.lowest(base * stride, last_base * stride)
  }

  // The middle position is no earlier than the first tap or the furthest copy, and than the limit.
  scaling_keeps_order(base + outer.first, middle, stride)
  scaling_keeps_order(last_base + outer.first_at_end, middle, stride)
  scaling_keeps_order(base + outer.first_ever, middle, stride)
}

proof fn highest_composes(
  inner: Reach,
  outer: Reach,
  stride: Length,
  needed: Offset,
  base: Int,
  middle: Int,
) {
  claim if inner.then(outer, stride, needed) returns both and middle <= outer.highest(base) {
    inner.highest(middle * stride) <= both.highest(base * stride)
  }

  // The middle position is no later than the last tap or the furthest copy, and than the limit.
  scaling_keeps_order(middle, base + outer.last, stride)
  scaling_keeps_order(middle, base + outer.last_ever, stride)
}

proof fn cyclic_series_reaches(
  first: Cyclic,
  second: Cyclic,
  whole: Cyclic,
  purpose: Purpose,
  step: Step,
) {
  require first.then(second) returns made and made == whole
  require second.last_needed.height(step.last) <= step.last_middle
  claim if second.reads.lowest(step.output, step.last) <= step.middle {
    whole.reach(purpose).lowest(step.output, step.last)
      <= first.reach(purpose).lowest(step.middle, step.last_middle)
  }

  claim if step.middle <= second.reads.highest(step.output) {
    first.reach(purpose).highest(step.middle) <= whole.reach(purpose).highest(step.output)
  }

  tables_compose(first.reach(purpose), second.reads, second.last_needed, step)
  if reach_to_exist(first.last_needed).then(second.context, second.last_needed) returns to_exist
      and first.context.then(second.reads, second.last_needed) returns to_be_right {
    union_encloses(to_exist, to_be_right, step.output, step.last)
  }
}

proof fn cyclic_series_exists(
  first: Cyclic,
  second: Cyclic,
  whole: Cyclic,
  output: Int,
  last: Int,
  periods: Int,
) {
  require first.then(second) returns made and made == whole

  spec lowest = second.context.lowest(output, last)
  spec highest = second.context.highest(output)

  claim if periods * first.cycle().inputs <= whole.context.lowest(output, last) {
    periods * first.cycle().outputs <= lowest
  }

  claim first.last_needed.height(highest) <= whole.context.highest(output)

  exists = reach_to_exist(first.last_needed)
  step = Step { output, last, middle: lowest, last_middle: second.last_needed.height(last) }
  tables_compose(exists, second.context, second.last_needed, step)
  tables_compose(exists, second.context, second.last_needed, Step { ..step, middle: highest })
  if exists.then(second.context, second.last_needed) returns to_exist
      and first.context.then(second.reads, second.last_needed) returns to_be_right {
    union_encloses(to_exist, to_be_right, output, last)
  }

  level_height(exists.first, 0, lowest)
  own = floored(lowest, first.cycle().outputs)
  scaling_keeps_order(periods, own, first.cycle().inputs)
  scaling_keeps_order(periods, own, first.cycle().outputs)
}

proof fn tables_compose(
  inner: CyclicReach,
  outer: CyclicReach,
  last_needed: Staircase,
  step: Step,
) {
  require last_needed.cycle == outer.first.cycle, last_needed.height(step.last) <= step.last_middle
  claim if inner.then(outer, last_needed) returns both
      and outer.lowest(step.output, step.last) <= step.middle {
    both.lowest(step.output, step.last) <= inner.lowest(step.middle, step.last_middle)
  }

  claim if inner.then(outer, last_needed) returns both
      and step.middle <= outer.highest(step.output) {
    inner.highest(step.middle) <= both.highest(step.output)
  }

  Step { output, last, middle, last_middle } = step
  if inner.then(outer, last_needed) returns both
      and inner.first_at_end.then(last_needed) returns ours
      and inner.first.then(outer.first_at_end) returns theirs {
    series_height(both.first, inner.first, outer.first, output)
    series_height(both.first_ever, inner.first_ever, outer.first_ever, output)
    series_height(ours, inner.first_at_end, last_needed, last)
    furthest_height(both.first_at_end, ours, theirs, :oldest, last)
    height_rises(inner.first, outer.first.height(output), middle)
    height_rises(inner.first, outer.first_at_end.height(last), middle)
    height_rises(inner.first_at_end, last_needed.height(last), last_middle)
    height_rises(inner.first_ever, outer.first_ever.height(output), middle)

    series_height(both.last_ever, inner.last_ever, outer.last_ever, output)
    height_rises(inner.last, middle, outer.last.height(output))
    height_rises(inner.last, middle, outer.last_at_start)
    height_rises(inner.last_ever, middle, outer.last_ever.height(output))
  }
}

proof fn union_encloses(a: CyclicReach, b: CyclicReach, output: Int, last: Int) {
  require a.first.cycle.has_stride_of(b.first.cycle)
  claim if a.union(b) returns both {
    both.lowest(output, last) <= min(a.lowest(output, last), b.lowest(output, last))
      and both.highest(output) >= max(a.highest(output), b.highest(output))
  }

  if a.union(b) returns both {
    furthest_height(both.first, a.first, b.first, :oldest, output)
    furthest_height(both.last, a.last, b.last, :newest, output)
    furthest_height(both.first_at_end, a.first_at_end, b.first_at_end, :oldest, last)
    furthest_height(both.first_ever, a.first_ever, b.first_ever, :oldest, output)
    furthest_height(both.last_ever, a.last_ever, b.last_ever, :newest, output)
  }
}
