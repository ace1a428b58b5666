// What the geometry of branches side by side says, in terms of theirs.

part of footprint

// Whether this stage is the join of those branches, and nothing more.
spec fn Stage.joins(self, branches: [Stage], kind: Join) -> Bool {
  opaque
  branches.size > 0
    and @enlarges() == any_enlarges(branches)
    and @trims() == any_trims(branches, kind)
    and (if @drops is some(drops) { drops.tells_join(branches, self) })
    and match @geometry {
      :steady(steady) => steady.joins(branches)
      :cyclic(cyclic, _) => cyclic.joins(branches)
    }
}

spec fn Steady.joins(self, branches: [Stage]) -> Bool {
  branches.size > 0
    and @stride == branches[0].as_steady().stride
    and @origin_halves == branches[0].as_steady().origin_halves
    and (every branch in branches { @encloses(branch.as_steady()) })
    and @is_no_wider_than(branches.map(branch => branch.as_steady()))
}

spec fn Steady.encloses(self, branch: Steady) -> Bool {
  @min_input_size >= branch.min_input_size
    and @needed >= branch.needed
    and @reads.encloses(branch.reads)
    and @context.encloses(branch.context)
}

// Whether each of the measurements is that of some branch.
spec fn Steady.is_no_wider_than(self, branches: [Steady]) -> Bool {
  (any branch in branches { branch.min_input_size == @min_input_size })
    and (any branch in branches { branch.needed == @needed })
    and @reads.is_no_wider_than(branches.map(branch => branch.reads))
    and @context.is_no_wider_than(branches.map(branch => branch.context))
}

spec fn Reach.is_no_wider_than(self, parts: [Reach]) -> Bool {
  (any part in parts { part.first == @first })
    and (any part in parts { part.last == @last })
    and (any part in parts { part.first_at_end == @first_at_end })
    and (any part in parts { part.last_at_start == @last_at_start })
    and (any part in parts { part.first_ever == @first_ever })
    and (any part in parts { part.last_ever == @last_ever })
}

spec fn Cyclic.joins(self, branches: [Stage]) -> Bool {
  opaque
  branches.size > 0
    and @origin == branches[0].origin()
    and (any branch in branches { branch.min_input_size == @min_input_size })
    and (every branch in branches { @allows_for(branch) })
    and every probe: Probe { @joins_at(branches, probe) }
}

spec fn Cyclic.allows_for(self, branch: Stage) -> Bool {
  @cycle().is_multiple_of(branch.cycle()) and @min_input_size >= branch.min_input_size
}

spec fn Cyclic.joins_at(self, branches: [Stage], probe: Probe) -> Bool {
  opaque
  Probe { purpose, output, last } = probe
  (any branch in branches { branch.needs(output) == @last_needed.height(output) })
    and every branch in branches {
      branch.needs(output) <= @last_needed.height(output)
        and branch.lowest(purpose, output, last) >= @reach(purpose).lowest(output, last)
        and branch.highest(purpose, output) <= @reach(purpose).highest(output)
    }
}

proof fn one_branch_is_joined(cyclic: Cyclic, branches: [Stage]) {
  require branches.size == 1, cyclic.describes(branches[0])
  claim cyclic.joins(branches)

  prove every probe: Probe { cyclic.joins_at(branches, probe) } by {
    same_needs(cyclic, branches[0], probe.output)
  }
}

// The join of the first `count` branches has the stride of the next.
proof fn next_branch_has_the_stride(whole: Cyclic, branches: [Stage], count: Int) {
  require 0 < count < branches.size, whole.joins(branches[..count])
  require branches[count].stride == branches[0].stride
  claim whole.cycle().has_stride_of(branches[count].cycle())

  multiple_has_stride(whole.cycle(), branches[0].cycle())
  equality_chains(
    whole.cycle().stride(),
    branches[0].stride.ratio(),
    branches[count].cycle().stride(),
  )
}

proof fn one_more_is_joined(so_far: Cyclic, next: Cyclic, branches: [Stage], count: Int) {
  require 0 < count < branches.size,
    so_far.joins(branches[..count]),
    next.describes(branches[count])
  require so_far.cycle().has_stride_of(next.cycle())
  claim if so_far.beside(next) returns whole { whole.joins(branches[..count + 1]) }

  if so_far.beside(next) returns whole {
    unfold so_far.joins(branches[..count])
    prove every probe: Probe { whole.joins_at(branches[..count + 1], probe) } by {
      one_more_at(so_far, next, whole, branches, count, probe)
    }

    prove every branch in branches[..count] { whole.allows_for(branch) } by {
      multiples_chain(whole.cycle(), so_far.cycle(), branch.cycle())
    }
  }
}

proof fn one_more_at(
  so_far: Cyclic,
  next: Cyclic,
  whole: Cyclic,
  branches: [Stage],
  count: Int,
  probe: Probe,
) {
  require 0 < count < branches.size,
    so_far.joins_at(branches[..count], probe),
    next.describes(branches[count])
  require so_far.cycle().has_stride_of(next.cycle())
  require so_far.beside(next) returns made and made == whole
  claim whole.joins_at(branches[..count + 1], probe)

  Probe { purpose, output, last } = probe
  same_needs(next, branches[count], output)
  same_reach(next, branches[count], purpose, output, last)
  furthest_height(whole.last_needed, so_far.last_needed, next.last_needed, :newest, output)
  union_encloses(so_far.reach(purpose), next.reach(purpose), output, last)
}

// Whether a join makes this stage of those branches.
spec fn Stage.is_join_of(self, branches: [Stage], kind: Join) -> Bool {
  @joins(branches, kind) and are_aligned(branches, kind)
}

proof fn join_encloses(whole: Stage, branches: [Stage], kind: Join, index: Size, probe: Probe) {
  require whole.is_join_of(branches, kind), index < branches.size

  spec branch = branches[index]

  claim whole.cycle().is_multiple_of(branch.cycle())
    and whole.min_input_size >= branch.min_input_size
  claim branch.needs(probe.output) <= whole.needs(probe.output)
  claim branch.lowest(probe.purpose, probe.output, probe.last)
    >= whole.lowest(probe.purpose, probe.output, probe.last)
  claim branch.highest(probe.purpose, probe.output) <= whole.highest(probe.purpose, probe.output)

  unfold whole.joins(branches, kind)
  if whole.geometry is :cyclic(cyclic, _) { prove cyclic.joins_at(branches, probe) }
}

proof fn join_needs(whole: Stage, branches: [Stage], kind: Join, output: Int) {
  require whole.is_join_of(branches, kind)
  claim any branch in branches { branch.needs(output) == whole.needs(output) }
  claim any branch in branches { branch.min_input_size == whole.min_input_size }

  probe = Probe { purpose: :reads, output, last: output }
  if whole.geometry is :cyclic(cyclic, _) { prove cyclic.joins_at(branches, probe) }
}

// A join has as many outputs as its shortest branch.
proof fn join_size(whole: Stage, branches: [Stage], kind: Join, input_size: Int) {
  require whole.is_join_of(branches, kind)
  claim every branch in branches { whole.outputs(input_size) <= branch.outputs(input_size) }
  claim any branch in branches { whole.outputs(input_size) == branch.outputs(input_size) }

  count = whole.raw_outputs(input_size)
  prove every index, branch in branches {
    whole.outputs(input_size) <= branch.outputs(input_size)
  } by {
    join_encloses(whole, branches, kind, index, Probe {
      purpose: :reads,
      output: count - 1,
      last: 0,
    })

    has_output(branch, input_size, count - 1)
  }

  join_needs(whole, branches, kind, count)
  if branches.first_where(branch => branch.needs(count) == whole.needs(count)) is some(shortest) {
    has_output(shortest, input_size, count)
  }
}

proof fn join_positions(whole: Stage, branches: [Stage], kind: Join, index: Size) {
  require whole.is_join_of(branches, kind), index < branches.size
  claim whole.stride == branches[index].stride and whole.origin() == branches[index].origin()

  if whole.geometry is :cyclic(cyclic, _) {
    multiple_has_stride(cyclic.cycle(), branches[0].cycle())
    stride_is_the_cycles(branches[0])
    equal_fractions_are_the_same(whole.stride, branches[0].stride)
  }
}

proof fn lagging_needs(a: Stage, b: Stage, surplus: Int, output: Int) {
  require a.lags(b, surplus)
  claim a.needs(output + surplus) == b.needs(output)
}

proof fn lagging_counts(a: Stage, b: Stage, surplus: Int, input_size: Int) {
  claim if a.lags(b, surplus) {
    a.raw_outputs(input_size) == b.raw_outputs(input_size) + surplus
  }

  if a.lags(b, surplus) {
    count = b.raw_outputs(input_size)
    has_output(a, input_size, count - 1 + surplus)
    has_output(a, input_size, count + surplus)
  }
}

// A look at the first few outputs settles whether one stage lags another.
proof fn lags_are_found(a: Stage, b: Stage, surplus: Int) {
  spec ours = a.cyclic().last_needed
  spec theirs = b.cyclic().last_needed

  claim a.lags(b, surplus) == ours.starts_behind(theirs, surplus)

  if a.lags(b, surplus) {
    prove every output in 0..ours.cycle.outputs + theirs.cycle.outputs {
      ours.height(output + surplus) == theirs.height(output)
    } by {
      lagging_needs(a, b, surplus, output)
      same_needs(a.cyclic(), a, output + surplus)
    }
  } else if ours.starts_behind(theirs, surplus) {
    prove every output: Number { a.lags_at(b, surplus, output) } by {
      trails_forever(ours, theirs, surplus, output.value)
    }
  }
}

proof fn steady_alignment(a: Stage, b: Stage, kind: Join) {
  claim if a.geometry is :steady(ours) and b.geometry is :steady(theirs) {
    a.is_aligned_with(b, kind)
      == (ours.stride == theirs.stride
        and ours.origin_halves == theirs.origin_halves
        and (kind is :trimming or ours.needed == theirs.needed))
  }
}
