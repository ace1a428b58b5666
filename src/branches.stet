// Combining stages side by side, and finding the crops that line them up.

part of footprint

// The branches don't line up, but they will if each gets the crop that has its index.
pub data Misaligned { crops: List<Crop> }

pub Misaligned is Shown {
  fn text(self) -> Text {
    var message = "the branches don't line up"
    for branch, crop in @crops {
      if not crop.is_empty() { message.add("; crop {crop} of branch {branch}") }
    }

    message
  }
}

// No crops can line this branch up with branch 0.
pub data Unalignable { branch: Size, obstacle: Obstacle }

pub type Obstacle =
  | different_stride
  | half_position_apart  // No branch enlarges, so a crop could have made up any whole position.
  | outputs_between  // Some branch enlarges, and the two are part of a stride apart.
  | counts_vary  // Some branch enlarges, and the difference in counts depends on the input's size.

pub Unalignable is Shown {
  fn text(self) -> Text {
    advice = "try another anchor for one of their windows"
    reason = match @obstacle {
      :different_stride => "their strides differ"
      :half_position_apart =>
        "one's outputs fall on input positions, and the other's between them; {advice}"
      :outputs_between => "their outputs fall between each other; {advice}"
      :counts_vary => "the difference in their counts depends on the input's size"
    }

    "no crop lines up branches 0 and {@branch}, since {reason}"
  }
}

// Returns the stage that gives one input to all the branches, and makes each output from the
// branches' outputs with the same index, as a sum or a stack of channels does.
//
// The branches have to line up: those outputs stand for the same input position, and there are
// equally many in each branch, for any input that's long enough for them all.
pub fn Stage.side_by_side(branches: [Stage]) -> Stage fails Misaligned | Unalignable | TooLarge {
  require not branches.is_empty()
  claim succeeds == every branch in branches { branch.lines_up_with(branches[0]) }
  claim if succeeds { result.joins(branches, :exact) }
  claim if fails Misaligned(refusal) { are_best(refusal.crops, branches) }
  claim if fails Unalignable(refusal) { refusal.is_true_of(branches) }

  join(branches, :exact)
}

// Does what `side_by_side` does, but keeps as many outputs as the shortest branch has, and drops
// the others' surplus from the end. So only the positions have to line up, and a refusal's crops
// are only of the start.
pub fn Stage.trimming(branches: [Stage]) -> Stage fails Misaligned | Unalignable | TooLarge {
  require not branches.is_empty()

  join(branches, :trimming)
}

type Join = exact | trimming

fn join(branches: [Stage], kind: Join) -> Stage fails Misaligned | Unalignable | TooLarge {
  require not branches.is_empty()

  if not all_line_up(branches, kind) { fail Misaligned { crops: aligning_crops(branches, kind) } }
  merge(branches, kind)
}

fn all_line_up(branches: [Stage], kind: Join) -> Bool {
  require not branches.is_empty()

  branches.all(branch => branch.lines_up_with(branches[0], kind))
}

fn Stage.lines_up_with(self, other: Stage, kind: Join = :exact) -> Bool {
  if @geometry is :steady(ours) and other.geometry is :steady(theirs) {
    return ours.stride == theirs.stride
      and ours.origin_halves == theirs.origin_halves
      and (kind is :trimming or ours.needed == theirs.needed)
  }

  @stride == other.stride
    and @origin() == other.origin()
    and (kind is :trimming or @cyclic().last_needed.trails(other.cyclic().last_needed, 0))
}

// Joins branches that line up.
fn merge(branches: [Stage], kind: Join) -> Stage fails TooLarge {
  require not branches.is_empty()
  proved require every branch in branches { branch.stride == branches[0].stride }
  claim if succeeds { result.joins(branches, kind) }
  claim if fails { any_enlarges(branches) or any_trims(branches, kind) }

  var whole = if any_enlarges(branches) {
    merge_cyclic(branches).stage()
  } else {
    merge_steady(branches).stage()
  }

  if any_trims(branches, kind) { whole.drops = Frozen.of(Drops.side_by_side(branches, whole)) }

  whole
}

fn any_enlarges(branches: [Stage]) -> Bool { branches.any(branch => branch.enlarges()) }

fn any_trims(branches: [Stage], kind: Join) -> Bool {
  kind is :trimming or branches.any(branch => branch.trims())
}

fn merge_steady(branches: [Stage]) -> Steady {
  require not branches.is_empty()
  proved require not any_enlarges(branches)
  claim result.joins(branches)

  var whole = branches[0].steady()
  for branch in branches { whole = whole.beside(branch.steady()) }

  whole
}

fn merge_cyclic(branches: [Stage]) -> Cyclic fails TooLarge {
  require not branches.is_empty()
  proved require every branch in branches { branch.stride == branches[0].stride }
  claim if succeeds { result.joins(branches) }

  var whole = branches[0].cyclic().into_owned()
  proof one_branch_is_joined(whole, branches[..1])
  for done in 1..branches.size {
    invariant whole.joins(branches[..done])

    next = branches[done].cyclic()
    proof next_branch_fits(whole, branches, done)
    proof one_more_is_joined(whole, next, branches, done)
    whole = whole.beside(next)
  }

  whole
}

// Returns the smallest crops that line the branches up.
fn aligning_crops(branches: [Stage], kind: Join) -> List<Crop> fails Unalignable | TooLarge {
  require not branches.is_empty()

  if any_enlarges(branches) { output_crops(branches, kind) } else { steady_crops(branches, kind) }
}

// When no branch enlarges, a crop may be of an input or an output.
fn steady_crops(branches: [Stage], kind: Join) -> List<Crop> fails Unalignable {
  require not branches.is_empty()
  claim if succeeds { are_best(result, branches) }
  claim if fails refusal { refusal.is_true_of(branches) }

  var origin = branches[0].steady().origin_halves, trail = branches[0].steady().trail_halves()
  for index, branch in branches {
    invariant (origin - branches[0].steady().origin_halves) % 2 == 0 and (origin + trail) % 2 == 0
    invariant every done in branches[..index] { obstacle_between(branches[0], done) is none }
    invariant any other in branches { other.steady().origin_halves == origin }
    invariant any other in branches { other.steady().trail_halves() == trail }

    if obstacle_between(branches[0], branch) is some(obstacle) {
      fail Unalignable { branch: index, obstacle }
    }

    origin = max(origin, branch.steady().origin_halves)
    trail = max(trail, branch.steady().trail_halves())
  }

  branches.map(branch => {
    branch.crop_to(origin, if kind is :trimming { branch.steady().trail_halves() } else { trail })
  })
}

// A crop keeps the stride, and moves the origin by whole positions.
fn obstacle_between(a: Stage, b: Stage) -> Obstacle? {
  if a.steady().stride != b.steady().stride { return :different_stride }
  if (a.steady().origin_halves - b.steady().origin_halves) % 2 != 0 { return :half_position_apart }
  none
}

// Returns twice the input that an output needs from the position that it stands for onward. The
// origin says how near the start of the input the outputs get, and this says that of the end.
fn Steady.trail_halves(self) -> Int { 2 * @needed - @origin_halves }

// Returns the crop that gives the stage this origin and trail. It's of the output if it can be,
// since a crop of the input moves the padding, and so changes the values near the edges.
fn Stage.crop_to(self, origin_halves: Offset, trail_halves: Int) -> Crop {
  require origin_halves >= @steady().origin_halves, trail_halves >= @steady().trail_halves()
  claim if (origin_halves - @steady().origin_halves) % 2 == 0
      and (origin_halves + trail_halves) % 2 == 0
      and @cropped(result) returns stage {
    stage.steady().stride == @steady().stride
      and stage.steady().origin_halves == origin_halves
      and stage.steady().trail_halves() == trail_halves
  }

  before = (origin_halves - @steady().origin_halves) / 2
  after = Int((i128(trail_halves) - @steady().trail_halves()) / 2)
  if before % @steady().stride != 0 or after % @steady().stride != 0 {
    return Crop { side: :input, before, after }
  }

  Crop { side: :output, before: before / @steady().stride, after: after / @steady().stride }
}

// The claims above are written in terms of these definitions.

spec fn are_best(crops: [Crop], branches: [Stage]) -> Bool {
  aligns(crops, branches)
    and every index, crop in crops { crop.is_least(branches[index], branches) }
}

// Whether a crop brings each end of its branch in only as far as some branch already is, and is of
// the output if that would do.
spec fn Crop.is_least(self, branch: Stage, branches: [Stage]) -> Bool {
  origin = branch.steady().origin_halves + 2 * @before * @unit(branch)
  trail = branch.steady().trail_halves() + 2 * @after * @unit(branch)
  (any other in branches { other.steady().origin_halves == origin })
    and (any other in branches { other.steady().trail_halves() == trail })
    and (@side is :output
      or @before % branch.steady().stride != 0
      or @after % branch.steady().stride != 0)
}

// The number of input positions that each position in a crop of this stage is worth.
spec fn Crop.unit(self, stage: Stage) -> Int {
  if @side is :output { stage.steady().stride } else { 1 }
}

// Whether the branches line up once they're cropped. It leaves out a crop that fails as TooLarge,
// which laws/crops.stet rules out for branches of an ordinary size.
spec fn aligns(crops: [Crop], branches: [Stage]) -> Bool {
  crops.size == branches.size and every i, one in branches {
    every j, other in branches {
      if one.cropped(crops[i]) returns a and other.cropped(crops[j]) returns b {
        a.lines_up_with(b)
      }
    }
  }
}

spec fn Unalignable.is_true_of(self, branches: [Stage]) -> Bool {
  @branch < branches.size and obstacle_between(branches[0], branches[@branch]) == @obstacle
}
