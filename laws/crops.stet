// A refusal's crops can be applied, and no smaller ones would do. These laws start from `are_best`,
// which a stage's refusal claims of its crops, and a grid's of those along each axis.

part of footprint

// Unless the branches are within a few powers of two of the limit, their crops aren't TooLarge.
pub proof fn ordinary_branches_take_their_crops(branches: [Network], crops: [Crop], index: Size) {
  require index < branches.size, are_best(crops, branches.map(branch => branch.stage))
  require every branch in branches { branch.is_built() and branch.bulk().width <= 1 << 50 }
  claim branches[index].stage.cropped(crops[index]) succeeds

  prove every branch in branches { branch.stage.is_modest() } by { network_fits(branch) }

  least_crop_fits(crops[index], branches[index].stage, branches.map(branch => branch.stage))
}

// Any other crops that line the branches up drop at least as much from each end of each branch.
pub proof fn no_smaller_crops_would_do(
  branches: [Stage],
  crops: [Crop],
  others: [Crop],
  index: Size,
) {
  require index < branches.size, are_best(crops, branches), aligns(others, branches)
  require every at, branch in branches { branch.cropped(others[at]) succeeds }

  spec stage = branches[index]
  spec crop = crops[index]
  spec other = others[index]

  claim crop.before * crop.unit(stage) <= other.before * other.unit(stage)
  claim crop.after * crop.unit(stage) <= other.after * other.unit(stage)

  if branches[index].cropped(others[index]) returns goal {
    prove every at, branch in branches {
      branch.steady().origin_halves <= goal.steady().origin_halves
        and branch.steady().trail_halves() <= goal.steady().trail_halves()
    } by {
      // Cropping only moves a branch's ends inward, and it ends up where `goal` is.
      pair_is_aligned(others, branches, at, index)
      crop_moves_the_ends(branch, others[at])
    }
  }
}

proof fn crop_moves_the_ends(stage: Stage, crop: Crop) {
  claim if stage.cropped(crop) returns cropped {
    cropped.steady().origin_halves
        == stage.steady().origin_halves + 2 * crop.before * crop.unit(stage)
      and cropped.steady().trail_halves()
        == stage.steady().trail_halves() + 2 * crop.after * crop.unit(stage)
  }
}

spec fn Stage.is_modest(self) -> Bool { @fits(Bulk { stride: @period(), width: 1 << 50 }) }

proof fn least_crop_fits(crop: Crop, branch: Stage, branches: [Stage]) {
  require crop.is_least(branch, branches), branch.is_modest()
  require every other in branches { other.is_modest() }
  claim branch.cropped(crop) succeeds
}
