// Combining grids side by side.

part of footprint

// The branches don't line up, but they will if each is cropped by the list that has its index.
pub data GridMisaligned { crops: List<List<Crop>> }

pub GridMisaligned is Shown {
  fn text(self) -> Text {
    var message = "the branches don't line up"
    for branch, crops in @crops {
      for axis, crop in crops {
        if not crop.is_empty() {
          message.add("; crop {crop} of branch {branch} along axis {axis}")
        }
      }
    }

    message
  }
}

// No crops can line the branches up along this axis.
pub data GridUnalignable { axis: Size, cause: Unalignable }

pub GridUnalignable is Shown {
  fn text(self) -> Text { "along axis {@axis}, {@cause}" }
}

// Does what `Stage.side_by_side` does, along every axis. A refusal has the crops for all the axes.
pub fn Grid.side_by_side(branches: [Grid]) -> Grid
    fails GridMisaligned | GridUnalignable | WrongAxisCount | TooLarge {
  require not branches.is_empty()

  join_grids(branches, :exact)
}

// Does what `Stage.trimming` does, along every axis.
pub fn Grid.trimming(branches: [Grid]) -> Grid
    fails GridMisaligned | GridUnalignable | WrongAxisCount | TooLarge {
  require not branches.is_empty()

  join_grids(branches, :trimming)
}

fn join_grids(branches: [Grid], kind: Join) -> Grid
    fails GridMisaligned | GridUnalignable | WrongAxisCount | TooLarge {
  require not branches.is_empty()
  claim succeeds == every branch in branches { branch.lines_up_with(branches[0], kind) }
  claim if succeeds {
    result.axes.size == branches[0].axes.size and every axis, stage in result.axes {
      stage == join(branches.map(branch => branch.axes[axis]), kind)
    }
  }

  claim (fails WrongAxisCount(_))
    == any branch in branches { branch.axes.size != branches[0].axes.size }

  claim if fails GridMisaligned(refusal) { are_best_on_every_axis(refusal.crops, branches) }
  claim if fails GridUnalignable(refusal) { refusal.is_true_of(branches) }

  for branch in branches { branches[0].check_axis_count(branch.axes.size) }

  by_axis = List.filled_by(branches[0].axes.size, axis => branches.map(branch => branch.axes[axis]))
  if by_axis.all(stages => all_line_up(stages, kind)) {
    return Grid { axes: by_axis.map(stages => merge(stages, kind)) }
  }

  var crops = List.filled(branches.size, List<Crop>())
  for axis, stages in by_axis {
    invariant crops.size == branches.size and every list in crops { list.size == axis }
    invariant every done in 0..axis { are_best(crops.map(list => list[done]), by_axis[done]) }

    along_axis = aligning_crops(stages, kind) catch Unalignable(cause) {
      fail GridUnalignable { axis, cause }
    }

    spec earlier = crops
    for branch, crop in along_axis {
      invariant crops.size == earlier.size and every at, list in crops {
        list == if at < branch { earlier[at] + [along_axis[at]] } else { earlier[at] }
      }

      crops[branch].push(crop)
    }

    prove crops.map(list => list[axis]) == along_axis
    prove every done in 0..axis {
      crops.map(list => list[done]) == earlier.map(list => list[done])
    }
  }

  fail GridMisaligned { crops }
}

spec fn Grid.lines_up_with(self, other: Grid, kind: Join) -> Bool {
  @axes.size == other.axes.size
    and every axis, stage in @axes { stage.lines_up_with(other.axes[axis], kind) }
}

// Whether there's a crop for each branch and axis, and each axis has the best ones for its stages.
spec fn are_best_on_every_axis(crops: [List<Crop>], branches: [Grid]) -> Bool {
  branches.size > 0
    and crops.size == branches.size
    and (every branch in branches { branch.axes.size == branches[0].axes.size })
    and (every list in crops { list.size == branches[0].axes.size })
    and every axis in 0..branches[0].axes.size {
      are_best(crops.map(list => list[axis]), branches.map(branch => branch.axes[axis]))
    }
}

spec fn GridUnalignable.is_true_of(self, branches: [Grid]) -> Bool {
  (every branch in branches { @axis < branch.axes.size })
    and @cause.is_true_of(branches.map(branch => branch.axes[@axis]))
}
