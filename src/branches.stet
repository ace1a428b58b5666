// Combining stages side by side, and finding the crops that line them up.

part of footprint

// The branches don't line up, but they will if each gets the crop that has its index.
pub data Misaligned { crops: List<Crop> }

pub Misaligned is Shown {
  fn text(self) -> Text {
    var message = "the branches don't line up"
    for branch, crop in @crops {
      if not crop.is_empty() { message.add("; crop {crop} of branch {branch}") }
    }

    message
  }
}

// No crops can line this branch up with branch 0.
pub data Unalignable { branch: Size, obstacle: Obstacle }

pub type Obstacle =
  | different_stride
  | half_position_apart  // No branch enlarges, so a crop could have made up any whole position.
  | outputs_between  // Some branch enlarges, and the two are part of a stride apart.
  | counts_vary  // Some branch enlarges, and the difference in counts depends on the input's size.

pub Unalignable is Shown {
  fn text(self) -> Text {
    advice = "try another anchor for one of their windows"
    reason = match @obstacle {
      :different_stride => "their strides differ"
      :half_position_apart =>
        "one's outputs fall on input positions, and the other's between them; {advice}"
      :outputs_between => "their outputs fall between each other; {advice}"
      :counts_vary => "the difference in their counts depends on the input's size"
    }

    "no crop lines up branches 0 and {@branch}, since {reason}"
  }
}

// Returns the stage that gives one input to all the branches, and makes each output from the
// branches' outputs with the same index, as a sum or a stack of channels does.
//
// The branches have to line up: those outputs stand for the same input position, and there are
// equally many in each branch, for any input that's long enough for them all.
pub fn Stage.side_by_side(branches: [Stage]) -> Stage fails Misaligned | Unalignable | TooLarge {
  require not branches.is_empty()
  claim if succeeds { result.is_join_of(branches, :exact) }
  claim if fails Misaligned(refusal) {
    not are_aligned(branches, :exact) and are_best(refusal.crops, branches, :exact)
  }

  claim if fails Unalignable(refusal) {
    not are_aligned(branches, :exact) and refusal.is_true_of(branches, :exact)
  }

  claim if fails TooLarge(_) { any_enlarges(branches) or any_trims(branches, :exact) }

  join(branches, :exact)
}

// Does what `side_by_side` does, but keeps as many outputs as the shortest branch has, and drops
// the others' surplus from the end. So only the positions have to line up, and a refusal's crops
// are only of the start.
pub fn Stage.trimming(branches: [Stage]) -> Stage fails Misaligned | Unalignable | TooLarge {
  require not branches.is_empty()
  claim if succeeds { result.is_join_of(branches, :trimming) }
  claim if fails Misaligned(refusal) {
    not are_aligned(branches, :trimming) and are_best(refusal.crops, branches, :trimming)
  }

  claim if fails Unalignable(refusal) {
    not are_aligned(branches, :trimming) and refusal.is_true_of(branches, :trimming)
  }

  join(branches, :trimming)
}

type Join = exact | trimming

fn join(branches: [Stage], kind: Join) -> Stage fails Misaligned | Unalignable | TooLarge {
  require not branches.is_empty()
  claim if succeeds { result.is_join_of(branches, kind) }
  claim if fails Misaligned(refusal) {
    not are_aligned(branches, kind) and are_best(refusal.crops, branches, kind)
  }

  claim if fails Unalignable(refusal) {
    not are_aligned(branches, kind) and refusal.is_true_of(branches, kind)
  }

  claim if fails TooLarge(_) { any_enlarges(branches) or any_trims(branches, kind) }

  if not all_line_up(branches, kind) { fail Misaligned { crops: aligning_crops(branches, kind) } }
  merge(branches, kind)
}

fn all_line_up(branches: [Stage], kind: Join) -> Bool {
  require not branches.is_empty()
  claim result == are_aligned(branches, kind)

  branches.all(branch => branch.lines_up_with(branches[0], kind))
}

fn Stage.lines_up_with(self, other: Stage, kind: Join) -> Bool {
  claim result == @is_aligned_with(other, kind)

  if @geometry is :steady(ours) and other.geometry is :steady(theirs) {
    return ours.stride == theirs.stride
      and ours.origin_halves == theirs.origin_halves
      and (kind is :trimming or ours.needed == theirs.needed)
  }

  proof lags_are_found(self, other, 0)
  @stride == other.stride
    and @origin() == other.origin()
    and (kind is :trimming or @cyclic().last_needed.trails(other.cyclic().last_needed, 0))
}

// Joins branches that line up. It's inline because a plain join takes nearly twice as long
// otherwise.
inline fn merge(branches: [Stage], kind: Join) -> Stage fails TooLarge {
  require not branches.is_empty()
  proved require every branch in branches { branch.stride == branches[0].stride }
  claim if succeeds { result.joins(branches, kind) }
  claim if fails { any_enlarges(branches) or any_trims(branches, kind) }

  var whole = if any_enlarges(branches) {
    merge_cyclic(branches).stage()
  } else {
    merge_steady(branches).stage()
  }

  if any_trims(branches, kind) { whole.drops = Frozen.of(Drops.side_by_side(branches, whole)) }

  whole
}

fn any_enlarges(branches: [Stage]) -> Bool { branches.any(branch => branch.enlarges()) }

fn any_trims(branches: [Stage], kind: Join) -> Bool {
  kind is :trimming or branches.any(branch => branch.trims())
}

fn merge_steady(branches: [Stage]) -> Steady {
  require not branches.is_empty()
  proved require not any_enlarges(branches)
  claim result.joins(branches)

  var whole = branches[0].steady()
  for branch in branches { whole = whole.beside(branch.steady()) }

  whole
}

fn merge_cyclic(branches: [Stage]) -> Cyclic fails TooLarge {
  require not branches.is_empty()
  proved require every branch in branches { branch.stride == branches[0].stride }
  claim if succeeds { result.joins(branches) }

  var whole = branches[0].cyclic().into_owned()
  proof one_branch_is_joined(whole, branches[..1])
  for done in 1..branches.size {
    // So far, `whole` is the join of the branches that are done.
    invariant whole.joins(branches[..done])

    next = branches[done].cyclic()
    proof next_branch_has_the_stride(whole, branches, done)
    proof one_more_is_joined(whole, next, branches, done)
    whole = whole.beside(next)
  }

  whole
}

// Returns the smallest crops that line the branches up.
fn aligning_crops(branches: [Stage], kind: Join) -> List<Crop> fails Unalignable | TooLarge {
  require not branches.is_empty()
  claim if succeeds { are_best(result, branches, kind) }
  claim if fails Unalignable(refusal) { refusal.is_true_of(branches, kind) }
  claim if fails TooLarge(refusal) { any_enlarges(branches) and refusal.limit is :distance }

  if any_enlarges(branches) { output_crops(branches, kind) } else { steady_crops(branches, kind) }
}

// The claims above are written in terms of these definitions.

spec fn are_aligned(branches: [Stage], kind: Join) -> Bool {
  every branch in branches { branch.is_aligned_with(branches[0], kind) }
}

spec fn Stage.is_aligned_with(self, other: Stage, kind: Join) -> Bool {
  @stride == other.stride and @origin() == other.origin() and (kind is :trimming or @lags(other, 0))
}

// Whether this stage has `surplus` more outputs than the other, at every size that's long enough.
spec fn Stage.lags(self, other: Stage, surplus: Int) -> Bool {
  opaque
  every output: Number { @lags_at(other, surplus, output) }
}

spec fn Stage.lags_at(self, other: Stage, surplus: Int, output: Number) -> Bool {
  @needs(output.value + surplus) == other.needs(output.value)
}

spec fn are_best(crops: [Crop], branches: [Stage], kind: Join) -> Bool {
  aligns(crops, branches, kind) and every index, crop in crops {
    (kind is :exact or crop.after == 0)
      and if any_enlarges(branches) {
        crop.side is :output
      } else {
        crop.is_least(branches[index].as_steady(), branches, kind)
      }
  }
}

// Whether the branches line up once they're cropped. It leaves out a crop that fails as TooLarge,
// which laws/steady_crops.stet rules out for plain branches of an ordinary size.
spec fn aligns(crops: [Crop], branches: [Stage], kind: Join) -> Bool {
  crops.size == branches.size and every i, one in branches {
    every j, other in branches {
      if one.cropped(crops[i]) returns a and other.cropped(crops[j]) returns b {
        a.is_aligned_with(b, kind)
      }
    }
  }
}

spec fn Unalignable.is_true_of(self, branches: [Stage], kind: Join) -> Bool {
  @branch < branches.size
    and if any_enlarges(branches) {
      @obstacle.keeps_apart(branches[0], branches[@branch], kind)
    } else {
      obstacle_between(branches[0].as_steady(), branches[@branch].as_steady()) == @obstacle
    }
}
