// Where no branch enlarges, a refusal's crops can be applied, and no smaller ones would do. These
// laws start from `are_best`, which a stage's refusal claims of its crops, and a grid's of those
// along each axis.

part of footprint

// Unless plain branches are within a few powers of two of the limit, their crops aren't TooLarge.
pub proof fn ordinary_branches_take_their_crops(
  branches: [Network],
  kind: Join,
  crops: [Crop],
  index: Size,
) {
  require index < branches.size, are_best(crops, stages_of(branches), kind)
  require every branch in branches {
    branch.is_built() and branch.is_plain() and branch.bulk().width <= 1 << 50
  }

  claim branches[index].stage.cropped(crops[index]) succeeds

  prove every branch in branches { branch.stage.is_modest() } by { network_is_bounded(branch) }

  least_crop_is_built(crops[index], branches[index].stage, stages_of(branches), kind)
}

// If no branch enlarges, any other crops that line the branches up drop at least as much from each
// end of each branch.
pub proof fn no_smaller_crops_would_do(
  branches: [Stage],
  kind: Join,
  crops: [Crop],
  others: [Crop],
  index: Size,
) {
  require index < branches.size, not any_enlarges(branches)
  require are_best(crops, branches, kind), aligns(others, branches, kind)
  require every at, branch in branches { branch.cropped(others[at]) succeeds }

  spec steady = branches[index].as_steady()
  spec crop = crops[index]
  spec other = others[index]

  claim crop.before * crop.unit(steady) <= other.before * other.unit(steady)
  claim crop.after * crop.unit(steady) <= other.after * other.unit(steady)

  if branches[index].cropped(others[index]) returns goal {
    crop_moves_the_ends(branches[index], other, goal)
    prove every at, branch in branches {
      branch.as_steady().origin_halves <= goal.as_steady().origin_halves
        and (kind is :trimming
          or branch.as_steady().trail_halves() <= goal.as_steady().trail_halves())
    } by {
      // Cropping only moves a branch's ends inward, and it ends up where `goal` is.
      pair_is_aligned(others, branches, kind, at, index)
      if branch.cropped(others[at]) returns cropped {
        crop_moves_the_ends(branch, others[at], cropped)
        steady_alignment(cropped, goal, kind)
      }
    }
  }
}

proof fn crop_moves_the_ends(stage: Stage, crop: Crop, cropped: Stage) {
  require not stage.enlarges(), stage.cropped(crop) returns made and made == cropped

  spec before = stage.as_steady()
  spec after = cropped.as_steady()

  claim not cropped.enlarges() and after.stride == before.stride
  claim after.origin_halves == crop.origin_after(before)
    and after.trail_halves() == crop.trail_after(before)
}

proof fn same_ends_align(
  crops: [Crop],
  branches: [Stage],
  kind: Join,
  stride: Int,
  origin: Int,
  trail: Int,
) {
  require crops.size == branches.size, not any_enlarges(branches)
  require every index, branch in branches {
    steady = branch.as_steady()
    steady.stride == stride
      and crops[index].origin_after(steady) == origin
      and (kind is :trimming or crops[index].trail_after(steady) == trail)
  }

  claim aligns(crops, branches, kind)

  prove every i, one in branches {
    every j, other in branches {
      if one.cropped(crops[i]) returns a and other.cropped(crops[j]) returns b {
        a.is_aligned_with(b, kind)
      }
    }
  } by {
    if one.cropped(crops[i]) returns a and other.cropped(crops[j]) returns b {
      crop_moves_the_ends(one, crops[i], a)
      crop_moves_the_ends(other, crops[j], b)
    }
  }
}

spec fn Stage.is_modest(self) -> Bool { @is_bounded_by(Bulk { stride: @period(), width: 1 << 50 }) }

proof fn least_crop_is_built(crop: Crop, branch: Stage, branches: [Stage], kind: Join) {
  require crop.is_least(branch.as_steady(), branches, kind), kind is :exact or crop.after == 0
  require branch.is_modest(), every other in branches { other.is_modest() }
  claim branch.cropped(crop) succeeds
}
