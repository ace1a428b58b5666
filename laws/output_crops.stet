// Where a branch enlarges, a refusal's crops work, and one without crops has missed none.

part of footprint

// No crops of their outputs line up two branches that an obstacle keeps apart.
pub proof fn no_output_crops_remove_an_obstacle(
  obstacle: Obstacle,
  a: Stage,
  b: Stage,
  kind: Join,
  a_crop: Crop,
  b_crop: Crop,
) {
  require obstacle.keeps_apart(a, b, kind), a_crop.side is :output, b_crop.side is :output
  claim if a.cropped(a_crop) returns first and b.cropped(b_crop) returns second {
    not second.is_aligned_with(first, kind)
  }

  if a.cropped(a_crop) returns first
      and b.cropped(b_crop) returns second
      and second.is_aligned_with(first, kind) {
    // If they did line up, b would start at one of a's outputs,
    back = ratio(-b_crop.before, 1)
    start = Number { value: a_crop.before - b_crop.before }
    cropped_position(a, a_crop, first, -b_crop.before)
    cropped_position(b, b_crop, second, -b_crop.before)
    same_position(first, second, back)
    origin_is_output_zero(b)
    equality_chains(b.origin().ratio(), first.position(back), a.position(ratio(start.value, 1)))
    unfold a.has_output_at(start, b.origin())

    // and have a fixed number more than a has.
    if kind is :exact {
      lost = a_crop.before + a_crop.after
      surplus = Number { value: b_crop.before + b_crop.after - lost }
      prove every output: Number { b.lags_at(a, surplus.value, output) } by {
        lagging_needs(second, first, 0, output.value - lost)
        cropped_needs(a, a_crop, first, output.value - lost)
        cropped_needs(b, b_crop, second, output.value - lost)
      }

      unfold b.lags(a, surplus.value)
      prove b.lags_by(a, surplus)
    }
  }
}

proof fn cropped_needs(stage: Stage, crop: Crop, cropped: Stage, output: Int) {
  require crop.side is :output, stage.cropped(crop) returns made and made == cropped
  claim cropped.needs(output) == stage.needs(output + crop.before + crop.after)

  if cropping(crop.before, crop.after) returns alone {
    series_needs(stage, alone.stage(), cropped, output)
  }
}

proof fn cropped_position(stage: Stage, crop: Crop, cropped: Stage, output: Int) {
  require crop.side is :output, stage.cropped(crop) returns made and made == cropped

  spec at = ratio(output, 1)
  spec uncropped = ratio(output + crop.before, 1)

  claim cropped.stride == stage.stride and stage.position(uncropped).equals(cropped.position(at))

  if cropping(crop.before, crop.after) returns steady {
    alone = steady.stage()
    series_stride(stage, alone, cropped)
    equal_fractions_are_the_same(cropped.stride, stage.stride)
    series_position(stage, alone, cropped, at)
    unfold alone.position(at)
  }
}

proof fn shared_ends_align(
  crops: [Crop],
  branches: [Stage],
  kind: Join,
  all_ends: [Ends],
  shared: Ends,
) {
  require crops.size == branches.size, all_ends.size == branches.size
  require every index, ends in all_ends {
    branches[index].has_ends(ends, branches[0], kind) and crops[index].goes_between(ends, shared)
  }

  claim aligns(crops, branches, kind)

  prove every i, one in branches {
    every j, other in branches {
      if one.cropped(crops[i]) returns a and other.cropped(crops[j]) returns b {
        a.is_aligned_with(b, kind)
      }
    }
  } by {
    if one.cropped(crops[i]) returns a and other.cropped(crops[j]) returns b {
      crop_reaches_shared_ends(one, branches[0], kind, all_ends[i], shared, crops[i], a)
      crop_reaches_shared_ends(other, branches[0], kind, all_ends[j], shared, crops[j], b)
      same_ends_are_aligned(a, b, branches[0], kind, shared)
    }
  }
}

spec fn Crop.goes_between(self, from: Ends, to: Ends) -> Bool {
  @side is :output and @before == to.start - from.start and @after == from.end - to.end
}

proof fn crop_reaches_shared_ends(
  branch: Stage,
  first: Stage,
  kind: Join,
  ends: Ends,
  shared: Ends,
  crop: Crop,
  cropped: Stage,
) {
  require branch.has_ends(ends, first, kind), crop.goes_between(ends, shared)
  require branch.cropped(crop) returns made and made == cropped
  claim cropped.has_ends(shared, first, kind)

  (origin, moved) = (cropped.origin().ratio(), branch.position(ratio(crop.before, 1)))
  cropped_position(branch, crop, cropped, 0)
  origin_is_output_zero(cropped)
  later_outputs_agree(branch, first, ends.start, crop.before)
  equality_chains(origin, cropped.position(ratio(0, 1)), moved)
  if kind is :exact {
    surplus = shared.end - shared.start
    prove every output: Number { cropped.lags_at(first, surplus, output) } by {
      cropped_needs(branch, crop, cropped, output.value + surplus)
    }
  }
}

proof fn later_outputs_agree(branch: Stage, first: Stage, start: Int, output: Int) {
  require branch.stride == first.stride,
    first.has_output_at(Number { value: start }, branch.origin())
  claim branch.position(ratio(output, 1)).equals(first.position(ratio(start + output, 1)))

  (origin, stride) = (first.origin().ratio(), first.stride.ratio())
  unfold first.position(ratio(start, 1))
  unfold first.position(ratio(start + output, 1))
  position_on_line(
    branch,
    origin.plus(stride.times(ratio(start, 1))),
    stride,
    ratio(output, 1),
    first.position(ratio(start + output, 1)),
  )
}

proof fn same_ends_are_aligned(a: Stage, b: Stage, first: Stage, kind: Join, ends: Ends) {
  require a.has_ends(ends, first, kind), b.has_ends(ends, first, kind)
  claim a.is_aligned_with(b, kind)

  equal_fractions_are_the_same(a.origin(), b.origin())
}

// If one stage always has the same surplus over another, it's the one that it has at size 0.
proof fn surplus_is_the_only_one(a: Stage, b: Stage, surplus: Int) {
  require surplus == a.cyclic().last_needed.count_below(0) - b.cyclic().last_needed.count_below(0)
  claim every other: Number {
    if a.lags_by(b, other) { other.value == surplus }
  } by {
    lagging_counts(a, b, other.value, 0)
  }
}

proof fn outputs_are_counted(
  stage: Stage,
  position: Fraction,
  from: Mixed,
  to: Mixed,
  output: Number,
) {
  spec cycle = stage.cycle()
  spec origin = stage.origin().ratio()

  require from.is_multiple(origin, cycle.outputs), to.is_multiple(position.ratio(), cycle.outputs)

  claim stage.has_output_at(output, position)
    == (from.rest * position.denominator == to.rest * origin.denominator
      and to.whole - from.whole == output.value * cycle.inputs)

  at = ratio(output.value, 1)
  on_line = origin.plus(cycle.stride().times(at))
  position_on_line(stage, origin, cycle.stride(), at, on_line)
  line_is_solved(position.ratio(), origin, cycle, from, to, output.value)
}

proof fn line_is_solved(
  position: Ratio,
  origin: Ratio,
  cycle: Cycle,
  from: Mixed,
  to: Mixed,
  output: Int,
) {
  require from.is_multiple(origin, cycle.outputs), to.is_multiple(position, cycle.outputs)
  claim position.equals(origin.plus(cycle.stride().times(ratio(output, 1))))
    == (from.rest * position.denominator == to.rest * origin.denominator
      and to.whole - from.whole == output * cycle.inputs)

  // The rests differ by less than 1, so they can't make up for the whole numbers.
  (wholes, both) =
    (to.whole - from.whole - output * cycle.inputs, origin.denominator * position.denominator)
  rests = from.rest * position.denominator - to.rest * origin.denominator
  prove position.equals(origin.plus(cycle.stride().times(ratio(output, 1))))
    == (wholes * both == rests)
}
