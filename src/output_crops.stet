// Lining branches up when one of them enlarges. Only their outputs may be cropped then, since a
// crop of an input changes which samples are pooled together.

part of footprint

// How many outputs later than branch 0 a branch starts, and ends. A trimming join ends them
// all together.
data Ends { start: Offset, end: Offset }

// Returns the smallest crops of their outputs that line the branches up.
fn output_crops(branches: [Stage], kind: Join) -> List<Crop> fails Unalignable | TooLarge {
  require not branches.is_empty()
  claim if succeeds { aligns(result, branches, kind) }
  claim if succeeds {
    every crop in result { crop.side is :output and (kind is :exact or crop.after == 0) }
  }

  claim if fails Unalignable(refusal) {
    refusal.branch < branches.size
      and refusal.obstacle.keeps_apart(branches[0], branches[refusal.branch], kind)
  }

  var all_ends = List<Ends>(), shared = Ends { start: 0, end: 0 }
  for index in 0..branches.size {
    invariant all_ends.size == index and (kind is :exact or shared.end == 0)

    // `shared` is within the ends of every branch that's done.
    invariant every done, ends in all_ends {
      ends.start <= shared.start
        and ends.end >= shared.end
        and (kind is :exact or ends.end == 0)
        and branches[done].has_ends(ends, branches[0], kind)
    }

    ends = ends_of(branches, index, kind)
    shared = Ends { start: max(shared.start, ends.start), end: min(shared.end, ends.end) }
    all_ends.push(ends)
  }

  crops = all_ends.map(ends => shared.crop_from(ends))
  proof shared_ends_align(crops, branches, kind, all_ends, shared)
  crops
}

fn Ends.crop_from(self, wider: Ends) -> Crop {
  require wider.start <= @start, wider.end >= @end

  Crop { before: @start - wider.start, after: wider.end - @end }
}

fn ends_of(branches: [Stage], index: Size, kind: Join) -> Ends fails Unalignable | TooLarge {
  require index < branches.size
  claim if succeeds { branches[index].has_ends(result, branches[0], kind) }
  claim if succeeds and kind is :trimming { result.end == 0 }
  claim if fails Unalignable(refusal) {
    refusal.branch == index and refusal.obstacle.keeps_apart(branches[0], branches[index], kind)
  }

  (first, branch) = (branches[0], branches[index])
  if branch.stride != first.stride {
    fail Unalignable { branch: index, obstacle: :different_stride }
  }

  start = first.output_at(branch.origin())
    else fail Unalignable { branch: index, obstacle: :outputs_between }
  if kind is :trimming { return Ends { start: to_offset(start), end: 0 } }

  // The branch has this many more outputs at one input size, and has to at every other.
  (ours, theirs) = (branch.cyclic(), first.cyclic())
  surplus = to_offset(ours.last_needed.first_to_reach(0) - theirs.last_needed.first_to_reach(0))
  proof surplus_is_the_only_one(branch, first, surplus)
  proof lags_are_found(branch, first, surplus)
  if not ours.last_needed.trails(theirs.last_needed, surplus) {
    fail Unalignable { branch: index, obstacle: :counts_vary }
  }

  Ends { start: to_offset(start), end: to_offset(start + surplus) }
}

// Returns the output that would stand for this position, if the outputs went on in both directions.
fn Stage.output_at(self, position: Fraction) -> i128? {
  claim if result is some(output) {
    @has_output_at(Number { value: output }, position)
  } else {
    every output: Number { not @has_output_at(output, position) }
  }

  // The distance from the origin may be past the limit on fractions, so it's never worked out. If
  // both are multiplied by the outputs in a period, it has to be a multiple of the inputs in one.
  (cycle, origin) = (@cycle(), @origin())
  (from, to) = (origin.mixed_multiple(cycle.outputs), position.mixed_multiple(cycle.outputs))
  is_whole = i128(from.rest) * position.denominator == i128(to.rest) * origin.denominator
  distance = to.whole - from.whole
  prove every output: Number {
    @has_output_at(output, position) == (is_whole and distance == output.value * cycle.inputs)
  } by {
    outputs_are_counted(self, position, from, to, output)
  }

  if is_whole and distance % cycle.inputs == 0 { distance / cycle.inputs } else { none }
}

// The claims above are written in terms of these definitions.

spec fn Stage.has_output_at(self, output: Number, position: Fraction) -> Bool {
  opaque
  position.ratio().equals(@position(ratio(output.value, 1)))
}

// Whether this branch starts and ends here, compared with the first. For a trimming join, only the
// start counts.
spec fn Stage.has_ends(self, ends: Ends, first: Stage, kind: Join) -> Bool {
  @stride == first.stride
    and first.has_output_at(Number { value: ends.start }, @origin())
    and (kind is :trimming or @lags(first, ends.end - ends.start))
}

// Whether this is what keeps two branches apart, however their outputs are cropped.
spec fn Obstacle.keeps_apart(self, first: Stage, branch: Stage, kind: Join) -> Bool {
  match self {
    :different_stride => branch.stride != first.stride
    :half_position_apart => false
    :outputs_between => every output: Number { not first.has_output_at(output, branch.origin()) }
    :counts_vary => kind is :exact and every surplus: Number { not branch.lags_by(first, surplus) }
  }
}

spec fn Stage.lags_by(self, other: Stage, surplus: Number) -> Bool { @lags(other, surplus.value) }
