// Branches are refused just when they don't line up, with a crop just when one would help.

part of footprint

// Two networks are accepted side by side just if their outputs really line up. A trimming join
// needs only their positions to.
pub proof fn accepted_just_if_lined_up(a: Network, b: Network, kind: Join) {
  require a.is_built(), b.is_built()
  claim a.stage.is_aligned_with(b.stage, kind)
    == (same_positions(a, b) and (kind is :trimming or same_sizes(a, b)))

  positions_settle_the_line(a, b)
  prove every size: Number {
    a.outputs(size.value) == a.stage.outputs(size.value)
      and b.outputs(size.value) == b.stage.outputs(size.value)
  } by {
    sizes_agree(a, size.value)
    sizes_agree(b, size.value)  // The same goes for b.
  }

  if a.stage.lags(b.stage, 0) {
    prove every size: Number { same_size(a, b, size) } by {
      lagging_counts(a.stage, b.stage, 0, size.value)
    }
  } else if a.stage.stride == b.stage.stride and same_sizes(a, b) {
    prove every output: Number { a.stage.lags_at(b.stage, 0, output) } by {
      size = telling_size(a.stage, b.stage, output.value)
      prove same_size(a, b, Number { value: size })
    }
  }
}

// Between branches that don't enlarge, an obstacle rules out lining up, and no crop of either stage
// removes it. laws/output_crops.stet has the law for those that do.
pub proof fn no_crop_removes_an_obstacle(
  a: Stage,
  b: Stage,
  kind: Join,
  a_crop: Crop,
  b_crop: Crop,
) {
  require not a.enlarges(),
    not b.enlarges(),
    obstacle_between(a.as_steady(), b.as_steady()) is not none
  claim not b.is_aligned_with(a, kind)
  claim if a.cropped(a_crop) returns first and b.cropped(b_crop) returns second {
    obstacle_between(first.as_steady(), second.as_steady()) is not none
      and not second.is_aligned_with(first, kind)
  }

  if a.cropped(a_crop) returns first and b.cropped(b_crop) returns second {
    crop_moves_the_ends(a, a_crop, first)
    crop_moves_the_ends(b, b_crop, second)
    steady_alignment(second, first, kind)
  }
}

// Any two grids line up once each is given its crops from the refusal. This law and the next start
// from `is_true_of`, which both of a grid's joins claim of their refusals.
pub proof fn a_grid_refusal_has_crops_that_work(
  refusal: GridMisaligned,
  branches: [Grid],
  kind: Join,
  one: Size,
  other: Size,
) {
  require refusal.is_true_of(branches, kind), one < branches.size, other < branches.size
  claim if branches[one].cropped(refusal.crops[one]) returns a
      and branches[other].cropped(refusal.crops[other]) returns b {
    a.is_aligned_with(b, kind)
  }

  if branches[one].cropped(refusal.crops[one]) returns a
      and branches[other].cropped(refusal.crops[other]) returns b {
    prove every axis, stage in a.axes { stage.is_aligned_with(b.axes[axis], kind) } by {
      crops = refusal.crops.map(list => list[axis])
      pair_is_aligned(crops, branches.map(branch => branch.axes[axis]), kind, one, other)
    }
  }
}

// If grids are refused without crops, then no crops line up the two that the refusal names. Where a
// branch enlarges along the axis that it names, only crops of the outputs count.
pub proof fn a_grid_refusal_omits_no_crops(
  refusal: GridUnalignable,
  branches: [Grid],
  kind: Join,
  crops: [Crop],
  other_crops: [Crop],
) {
  require refusal.is_true_of(branches, kind)

  spec axis = refusal.axis
  spec enlarges = any_enlarges(branches.map(branch => branch.axes[axis]))

  require axis < crops.size, axis < other_crops.size
  require not enlarges or crops[axis].side is :output and other_crops[axis].side is :output

  claim if branches[0].cropped(crops) returns a
      and branches[refusal.cause.branch].cropped(other_crops) returns b {
    not b.is_aligned_with(a, kind)
  }

  (first, named) = (branches[0].axes[axis], branches[refusal.cause.branch].axes[axis])
  if enlarges {
    no_output_crops_remove_an_obstacle(
      refusal.cause.obstacle,
      first,
      named,
      kind,
      crops[axis],
      other_crops[axis],
    )
  } else {
    no_crop_removes_an_obstacle(first, named, kind, crops[axis], other_crops[axis])
  }
}

spec fn same_positions(a: Network, b: Network) -> Bool {
  every output: Number { stand_together(a, b, output) }
}

spec fn stand_together(a: Network, b: Network, output: Number) -> Bool {
  a.stands_for(ratio(output.value, 1)).equals(b.stands_for(ratio(output.value, 1)))
}

spec fn same_sizes(a: Network, b: Network) -> Bool {
  every size: Number { same_size(a, b, size) }
}

spec fn same_size(a: Network, b: Network, input_size: Number) -> Bool {
  (left, right) = (a.outputs(input_size.value), b.outputs(input_size.value))
  left == 0 or right == 0 or left == right
}

proof fn positions_settle_the_line(a: Network, b: Network) {
  require a.is_built(), b.is_built()
  claim same_positions(a, b)
    == (a.stage.stride == b.stage.stride and a.stage.origin() == b.stage.origin())

  if same_positions(a, b) {
    // The first two outputs settle the origin and the stride.
    prove stand_together(a, b, Number { value: 0 }) and stand_together(a, b, Number { value: 1 })
    positions_are_compared(a, b, Number { value: 0 })
    positions_are_compared(a, b, Number { value: 1 })
    two_points_settle_a_line(a.stage, b.stage)
  } else if a.stage.stride == b.stage.stride and a.stage.origin() == b.stage.origin() {
    prove every output: Number { stand_together(a, b, output) } by {
      positions_are_compared(a, b, output)
    }
  }
}

proof fn positions_are_compared(a: Network, b: Network, output: Number) {
  require a.is_built(), b.is_built()

  spec at = ratio(output.value, 1)

  claim stand_together(a, b, output) == a.stage.position(at).equals(b.stage.position(at))

  positions_agree(a, at)
  positions_agree(b, at)  // The same goes for b.
  equals_compare_alike(
    a.stands_for(at),
    b.stands_for(at),
    a.stage.position(at),
    b.stage.position(at),
  )
}

proof fn two_points_settle_a_line(a: Stage, b: Stage) {
  require a.position(ratio(0, 1)).equals(b.position(ratio(0, 1)))
  require a.position(ratio(1, 1)).equals(b.position(ratio(1, 1)))
  claim a.stride == b.stride and a.origin() == b.origin()

  origin_is_output_zero(a)
  origin_is_output_zero(b)
  equals_compare_alike(
    a.origin().ratio(),
    b.origin().ratio(),
    a.position(ratio(0, 1)),
    b.position(ratio(0, 1)),
  )
  equal_fractions_are_the_same(a.origin(), b.origin())
  sums_cancel(a.origin().ratio(), a.stride.ratio(), b.stride.ratio())
  equal_fractions_are_the_same(a.stride, b.stride)
}

// A size at which two stages' counts differ, if they need different inputs for this output. It's
// the size at which the first of them gains that output, moved on until it's long enough for both.
spec fn telling_size(a: Stage, b: Stage, output: Int) -> Int {
  require a.stride == b.stride
  claim result >= a.min_input_size and result >= b.min_input_size
  claim if a.needs(output) != b.needs(output) { a.raw_outputs(result) != b.raw_outputs(result) }

  (ours, theirs) = (a.cycle(), b.cycle())
  size = min(a.needs(output), b.needs(output)) + 1
  rounds = max(max(a.min_input_size, b.min_input_size) - size, 0)
  proof {
    stride_is_the_cycles(a)
    stride_is_the_cycles(b)
    equality_chains(ours.stride(), a.stride.ratio(), theirs.stride())
    multiply_both_sides(ours.inputs * theirs.outputs, theirs.inputs * ours.outputs, rounds)
    scaling_keeps_order(1, ours.inputs * theirs.outputs, rounds)
    raw_outputs_repeat(a, size, rounds * theirs.outputs)
    raw_outputs_repeat(b, size, rounds * ours.outputs)
    has_output(a, size, output)
    has_output(b, size, output)
  }

  size + rounds * theirs.outputs * ours.inputs
}

proof fn pair_is_aligned(crops: [Crop], branches: [Stage], kind: Join, one: Size, other: Size) {
  require aligns(crops, branches, kind), one < branches.size, other < branches.size
  claim if branches[one].cropped(crops[one]) returns a
      and branches[other].cropped(crops[other]) returns b {
    a.is_aligned_with(b, kind)
  }
}
