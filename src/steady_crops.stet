// Lining branches up when none of them enlarges. A crop may then be of an input or an output.

part of footprint

// Returns the smallest crops that line the branches up.
fn steady_crops(branches: [Stage], kind: Join) -> List<Crop> fails Unalignable {
  require not branches.is_empty()
  proved require not any_enlarges(branches)
  claim if succeeds { are_best(result, branches, kind) }
  claim if fails refusal { refusal.is_true_of(branches, kind) }

  first = branches[0].steady()
  var origin = first.origin_halves, trail = first.trail_halves()
  for index, branch in branches {
    invariant (origin - first.origin_halves) % 2 == 0 and (origin + trail) % 2 == 0
    invariant every done in branches[..index] {
      obstacle_between(first, done.as_steady()) is none
        and done.as_steady().origin_halves <= origin
        and done.as_steady().trail_halves() <= trail
    }

    invariant any other in branches { other.as_steady().origin_halves == origin }
    invariant any other in branches { other.as_steady().trail_halves() == trail }

    steady = branch.steady()
    if obstacle_between(first, steady) is some(obstacle) {
      fail Unalignable { branch: index, obstacle }
    }

    origin = max(origin, steady.origin_halves)
    trail = max(trail, steady.trail_halves())
  }

  crops = branches.map(branch => {
    steady = branch.steady()
    steady.crop_to(origin, if kind is :trimming { steady.trail_halves() } else { trail })
  })

  proof same_ends_align(crops, branches, kind, first.stride, origin, trail)
  crops
}

// A crop keeps the stride, and moves the origin by whole positions.
fn obstacle_between(a: Steady, b: Steady) -> Obstacle? {
  if a.stride != b.stride { return :different_stride }
  if (a.origin_halves - b.origin_halves) % 2 != 0 { return :half_position_apart }
  none
}

// Returns twice the input that an output needs from the position that it stands for onward. The
// origin says how near the start of the input the outputs get, and this says that of the end.
fn Steady.trail_halves(self) -> Int { 2 * @needed - @origin_halves }

// Returns the crop that gives the stage this origin and trail. It's of the output if it can be,
// since a crop of the input moves the padding, and so changes the values near the edges.
fn Steady.crop_to(self, origin_halves: Offset, trail_halves: Int) -> Crop {
  require origin_halves >= @origin_halves, trail_halves >= @trail_halves()
  claim if (origin_halves - @origin_halves) % 2 == 0 { result.origin_after(self) == origin_halves }
  claim if (trail_halves - @trail_halves()) % 2 == 0 { result.trail_after(self) == trail_halves }
  claim result.prefers_the_output(self) and if trail_halves == @trail_halves() { result.after == 0 }

  before = (origin_halves - @origin_halves) / 2
  after = Int((i128(trail_halves) - @trail_halves()) / 2)
  if before % @stride != 0 or after % @stride != 0 { return Crop { side: :input, before, after } }
  Crop { side: :output, before: before / @stride, after: after / @stride }
}

// The claims above are written in terms of these definitions.

// Whether a crop brings each end of its branch in only as far as some branch already is, and is of
// the output if that would do.
spec fn Crop.is_least(self, branch: Steady, branches: [Stage], kind: Join) -> Bool {
  (any other in branches { other.as_steady().origin_halves == @origin_after(branch) })
    and (kind is :trimming
      or any other in branches { other.as_steady().trail_halves() == @trail_after(branch) })
    and @prefers_the_output(branch)
}

spec fn Crop.prefers_the_output(self, branch: Steady) -> Bool {
  @side is :output or @before % branch.stride != 0 or @after % branch.stride != 0
}

spec fn Crop.origin_after(self, branch: Steady) -> Int {
  branch.origin_halves + 2 * @before * @unit(branch)
}

spec fn Crop.trail_after(self, branch: Steady) -> Int {
  branch.trail_halves() + 2 * @after * @unit(branch)
}

// The number of input positions that each position in a crop of this stage is worth.
spec fn Crop.unit(self, branch: Steady) -> Int {
  if @side is :output { branch.stride } else { 1 }
}
