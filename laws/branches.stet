// Branches are refused just when they don't line up, with a crop just when one would help.

part of footprint

// Two networks are accepted side by side just if their outputs really line up.
pub proof fn accepted_just_if_lined_up(a: Network, b: Network) {
  require a.is_built(), b.is_built()
  claim a.stage.lines_up_with(b.stage) == (same_positions(a, b) and same_sizes(a, b))

  prove every output: Number {
    a.stands_for(2 * output.value)
        == 2 * output.value * a.stage.period() + a.stage.steady().origin_halves
      and b.stands_for(2 * output.value)
        == 2 * output.value * b.stage.period() + b.stage.steady().origin_halves
  } by {
    positions_agree(a, 2 * output.value)
    positions_agree(b, 2 * output.value)  // The same goes for b.
  }

  prove every size: Number {
    a.outputs(size.value) == a.stage.outputs(size.value)
      and b.outputs(size.value) == b.stage.outputs(size.value)
  } by {
    sizes_agree(a, size.value)
    sizes_agree(b, size.value)  // The same goes for b.
  }

  if same_positions(a, b) and same_sizes(a, b) {
    // The first two outputs settle the origin and the stride.
    prove same_position(a, b, Number { value: 0 }) and same_position(a, b, Number { value: 1 })

    // If one needs less input than the other, it has just gained an output at this size.
    least = min(a.stage.steady().needed, b.stage.steady().needed)
    output = max(a.stage.min_input_size, b.stage.min_input_size) - least
    size = least + output * a.stage.period()
    prove same_size(a, b, Number { value: size })
  }
}

// An obstacle rules out lining up, and no crop of either stage removes it.
pub proof fn no_crop_removes_an_obstacle(a: Stage, b: Stage, crop: Crop) {
  require obstacle_between(a, b) is not none
  claim not a.lines_up_with(b)
  claim if a.cropped(crop) returns cropped { obstacle_between(cropped, b) is not none }
  claim if b.cropped(crop) returns cropped { obstacle_between(a, cropped) is not none }
}

// Any two grids line up once each is given its crops from the refusal.
pub proof fn a_grid_refusal_has_crops_that_work(branches: [Grid], one: Size, other: Size) {
  require one < branches.size, other < branches.size
  claim if Grid.side_by_side(branches) fails GridMisaligned(refusal)
      and branches[one].cropped(refusal.crops[one]) returns a
      and branches[other].cropped(refusal.crops[other]) returns b {
    a.lines_up_with(b, :exact)
  }

  if Grid.side_by_side(branches) fails GridMisaligned(refusal)
      and branches[one].cropped(refusal.crops[one]) returns a
      and branches[other].cropped(refusal.crops[other]) returns b {
    prove every axis, stage in a.axes { stage.lines_up_with(b.axes[axis]) } by {
      crops = refusal.crops.map(list => list[axis])
      pair_is_aligned(crops, branches.map(branch => branch.axes[axis]), one, other)
    }
  }
}

proof fn pair_is_aligned(crops: [Crop], branches: [Stage], one: Size, other: Size) {
  require aligns(crops, branches), one < branches.size, other < branches.size
  claim if branches[one].cropped(crops[one]) returns a
      and branches[other].cropped(crops[other]) returns b {
    a.lines_up_with(b)
  }
}

// If grids are refused without crops, then no crops line up the two that the refusal names.
pub proof fn a_grid_refusal_omits_no_crops(branches: [Grid], crops: [Crop], other_crops: [Crop]) {
  require branches.size > 0
  claim if Grid.side_by_side(branches) fails GridUnalignable(refusal)
      and branches[0].cropped(crops) returns a
      and branches[refusal.cause.branch].cropped(other_crops) returns b {
    not a.lines_up_with(b, :exact)
  }

  if Grid.side_by_side(branches) fails GridUnalignable(refusal)
      and branches[0].cropped(crops) returns a
      and branches[refusal.cause.branch].cropped(other_crops) returns b {
    axis = refusal.axis
    (first, named) = (branches[0].axes[axis], branches[refusal.cause.branch].axes[axis])
    no_crop_removes_an_obstacle(first, named, crops[axis])  // The obstacle outlasts one crop,
    no_crop_removes_an_obstacle(a.axes[axis], named, other_crops[axis])  // and then the other.
    prove not a.axes[axis].lines_up_with(b.axes[axis])
  }
}

// Each output stands for the position that the stage's origin and stride say.
pub proof fn origin_is_right(network: Network, output: Count) {
  require network.is_built()
  claim network.stage.origin().halves() is some(origin)
    and network.stands_for(2 * output) == origin + 2 * output * network.stage.period()

  positions_agree(network, 2 * output)
}

// An integer of any size.
spec data Number { value: Int }

spec fn same_positions(a: Network, b: Network) -> Bool {
  every output: Number { same_position(a, b, output) }
}

spec fn same_position(a: Network, b: Network, output: Number) -> Bool {
  a.stands_for(2 * output.value) == b.stands_for(2 * output.value)
}

spec fn same_sizes(a: Network, b: Network) -> Bool {
  every size: Number { same_size(a, b, size) }
}

spec fn same_size(a: Network, b: Network, input_size: Number) -> Bool {
  (left, right) = (a.outputs(input_size.value), b.outputs(input_size.value))
  left == 0 or right == 0 or left == right
}

proof fn positions_agree(network: Network, halves: Int) {
  require network.is_built()
  claim network.stands_for(halves)
    == halves * network.stage.period() + network.stage.steady().origin_halves

  match network.wiring {
    :window(_) | :crop(_, _) => {}
    :series(first, second) => {
      positions_agree(second, halves)
      positions_agree(first, second.stands_for(halves))
    }
    :side_by_side(branches) => { positions_agree(branches[0], halves) }
  }
}
