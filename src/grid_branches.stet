// Combining grids side by side.

part of footprint

// The branches don't line up, but they will if each is cropped by the list that has its index.
pub data GridMisaligned { crops: List<List<Crop>> }

pub GridMisaligned is Shown {
  fn text(self) -> Text {
    var message = "the branches don't line up"
    for branch, crops in @crops {
      for axis, crop in crops {
        if not crop.is_empty() {
          message.add("; crop {crop} of branch {branch} along axis {axis}")
        }
      }
    }

    message
  }
}

// No crops can line the branches up along this axis.
pub data GridUnalignable { axis: Size, cause: Unalignable }

pub GridUnalignable is Shown {
  fn text(self) -> Text { "along axis {@axis}, {@cause}" }
}

// Does what `Stage.side_by_side` does, along every axis. A refusal has the crops for all the axes.
pub fn Grid.side_by_side(branches: [Grid]) -> Grid
    fails GridMisaligned | GridUnalignable | WrongAxisCount | TooLarge {
  require not branches.is_empty()
  claim if succeeds { result.is_join_of(branches, :exact) }
  claim (fails WrongAxisCount(_))
    == any branch in branches { branch.axes.size != branches[0].axes.size }

  claim if fails GridMisaligned(refusal) { refusal.is_true_of(branches, :exact) }
  claim if fails GridUnalignable(refusal) { refusal.is_true_of(branches, :exact) }
  claim if fails TooLarge(_) { may_be_too_large(branches, :exact) }

  join_grids(branches, :exact)
}

// Does what `Stage.trimming` does, along every axis.
pub fn Grid.trimming(branches: [Grid]) -> Grid
    fails GridMisaligned | GridUnalignable | WrongAxisCount | TooLarge {
  require not branches.is_empty()
  claim if succeeds { result.is_join_of(branches, :trimming) }
  claim (fails WrongAxisCount(_))
    == any branch in branches { branch.axes.size != branches[0].axes.size }

  claim if fails GridMisaligned(refusal) { refusal.is_true_of(branches, :trimming) }
  claim if fails GridUnalignable(refusal) { refusal.is_true_of(branches, :trimming) }

  join_grids(branches, :trimming)
}

fn join_grids(branches: [Grid], kind: Join) -> Grid
    fails GridMisaligned | GridUnalignable | WrongAxisCount | TooLarge {
  require not branches.is_empty()
  claim if succeeds { result.is_join_of(branches, kind) }
  claim (fails WrongAxisCount(_))
    == any branch in branches { branch.axes.size != branches[0].axes.size }

  claim if fails GridMisaligned(refusal) { refusal.is_true_of(branches, kind) }
  claim if fails GridUnalignable(refusal) { refusal.is_true_of(branches, kind) }
  claim if fails TooLarge(_) { may_be_too_large(branches, kind) }

  for branch in branches { branches[0].check_axis_count(branch.axes.size) }

  by_axis = List.filled_by(branches[0].axes.size, axis => branches.map(branch => branch.axes[axis]))
  if by_axis.all(stages => all_line_up(stages, kind)) {
    return Grid { axes: by_axis.map(stages => merge(stages, kind)) }
  }

  var crops = List.filled(branches.size, List<Crop>())
  for axis, stages in by_axis {
    invariant crops.size == branches.size and every list in crops { list.size == axis }
    invariant every done in 0..axis { are_best(crops.map(list => list[done]), by_axis[done], kind) }

    along_axis = aligning_crops(stages, kind) catch Unalignable(cause) {
      fail GridUnalignable { axis, cause }
    }

    spec earlier = crops
    for branch, crop in along_axis {
      // The branches that are done have their crop for this axis too.
      invariant crops.size == earlier.size and every at, list in crops {
        list == if at < branch { earlier[at] + [along_axis[at]] } else { earlier[at] }
      }

      crops[branch].push(crop)
    }

    prove crops.map(list => list[axis]) == along_axis
    prove every done in 0..axis {
      crops.map(list => list[done]) == earlier.map(list => list[done])
    }
  }

  fail GridMisaligned { crops }
}

// The claims above are written in terms of these definitions.

spec fn Grid.is_aligned_with(self, other: Grid, kind: Join) -> Bool {
  @axes.size == other.axes.size
    and every axis, stage in @axes { stage.is_aligned_with(other.axes[axis], kind) }
}

spec fn grids_are_aligned(branches: [Grid], kind: Join) -> Bool {
  every branch in branches { branch.is_aligned_with(branches[0], kind) }
}

// Whether the branches line up, and each axis has what their stages' join gives.
spec fn Grid.is_join_of(self, branches: [Grid], kind: Join) -> Bool {
  branches.size > 0
    and grids_are_aligned(branches, kind)
    and @axes.size == branches[0].axes.size
    and every axis, stage in @axes {
      kind.of(branches.map(branch => branch.axes[axis])) returns joined and joined == stage
    }
}

// Whether the branches don't line up, and each axis has the best crops for its stages.
spec fn GridMisaligned.is_true_of(self, branches: [Grid], kind: Join) -> Bool {
  branches.size > 0
    and not grids_are_aligned(branches, kind)
    and @crops.size == branches.size
    and (every branch in branches { branch.axes.size == branches[0].axes.size })
    and (every list in @crops { list.size == branches[0].axes.size })
    and every axis in 0..branches[0].axes.size {
      are_best(@crops.map(list => list[axis]), branches.map(branch => branch.axes[axis]), kind)
    }
}

spec fn GridUnalignable.is_true_of(self, branches: [Grid], kind: Join) -> Bool {
  not grids_are_aligned(branches, kind)
    and (every branch in branches { @axis < branch.axes.size })
    and @cause.is_true_of(branches.map(branch => branch.axes[@axis]), kind)
}

spec fn may_be_too_large(branches: [Grid], kind: Join) -> Bool {
  kind is :trimming or any branch in branches {
    any stage in branch.axes { not stage.is_plain() }
  }
}
