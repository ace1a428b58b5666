// Lining branches up when one of them enlarges. Only their outputs may be cropped then, since a
// crop of an input changes which samples are pooled together.

part of footprint

// How many outputs later than branch 0 a branch starts, and ends. A trimming join ends them
// all together.
data Ends { start: Offset, end: Offset }

// Returns the smallest crops of their outputs that line the branches up.
fn output_crops(branches: [Stage], kind: Join) -> List<Crop> fails Unalignable | TooLarge {
  require not branches.is_empty()

  var all_ends = List<Ends>(), shared = Ends { start: 0, end: 0 }
  for index in 0..branches.size {
    ends = ends_of(branches, index, kind)
    shared = Ends { start: max(shared.start, ends.start), end: min(shared.end, ends.end) }
    all_ends.push(ends)
  }

  all_ends.map(ends => Crop { before: shared.start - ends.start, after: ends.end - shared.end })
}

fn ends_of(branches: [Stage], index: Size, kind: Join) -> Ends fails Unalignable | TooLarge {
  require index < branches.size

  (first, branch) = (branches[0], branches[index])
  if branch.stride != first.stride {
    fail Unalignable { branch: index, obstacle: :different_stride }
  }

  period = first.shifts()
  apart = branch.origin().minus(first.origin()).times(Fraction(period.outputs, period.inputs))
  start = apart.whole() else fail Unalignable { branch: index, obstacle: :outputs_between }
  if kind is :trimming { return Ends { start: to_offset(start), end: 0 } }

  // The branch has this many more outputs at one input size, and has to at every other.
  (ours, theirs) = (branch.cyclic(), first.cyclic())
  surplus = to_offset(ours.last_needed.first_to_reach(0) - theirs.last_needed.first_to_reach(0))
  if not ours.last_needed.trails(theirs.last_needed, surplus) {
    fail Unalignable { branch: index, obstacle: :counts_vary }
  }

  Ends { start: to_offset(start), end: to_offset(i128(start) + surplus) }
}
