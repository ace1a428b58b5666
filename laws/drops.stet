// A stage knows when its joins drop anything, and its tiles drop what the whole job does.

part of footprint

pub proof fn drops_are_reported(network: Network, input_size: Size) {
  require network.is_built()
  claim network.stage.drops_at(input_size)
    == (network.outputs(input_size) > 0 and network.drops(input_size))

  sizes_agree(network, input_size)
  if network.outputs(input_size) > 0 { classes_are_right(network, input_size, input_size) }
}

// Each branch of each join loses as many outputs in a tile as it does in the whole job.
pub proof fn tiles_drop_what_the_job_does(network: Network, tiling: Tiling, index: Count) {
  require network.is_built(), tiling.stage == network.stage, index < tiling.count()
  claim network.drops_alike(tiling.tile(index).input.size(), tiling.input_size)

  tile = tiling.tile(index)
  sizes_agree(network, tile.input.size())
  classes_are_right(network, tile.input.size(), tiling.input_size)
}

// Whether any join has fewer outputs than one of its branches.
spec fn Network.drops(self, input_size: Int) -> Bool {
  match @wiring {
    :window(_) | :enlarge(_) | :crop(_, _) => false
    :series(first, second) => first.drops(input_size) or second.drops(first.outputs(input_size))
    :join(_, branches) => any branch in branches {
      branch.drops(input_size) or branch.outputs(input_size) != @outputs(input_size)
    }
  }
}

// Whether every branch of every join loses equally many outputs at both input sizes.
spec fn Network.drops_alike(self, a: Int, b: Int) -> Bool {
  match @wiring {
    :window(_) | :enlarge(_) | :crop(_, _) => true
    :series(first, second) =>
      first.drops_alike(a, b) and second.drops_alike(first.outputs(a), first.outputs(b))
    :join(_, branches) => every branch in branches {
      branch.drops_alike(a, b)
        and branch.outputs(a) - @outputs(a) == branch.outputs(b) - @outputs(b)
    }
  }
}

proof fn classes_are_right(network: Network, a: Int, b: Int) {
  require network.is_built(), network.outputs(a) > 0, network.outputs(b) > 0
  claim (network.stage.class_at(a) != 0) == network.drops(a)
  claim if network.stage.class_at(a) == network.stage.class_at(b) { network.drops_alike(a, b) }

  sizes_agree(network, a)
  sizes_agree(network, b)
  match network.wiring {
    :window(_) | :enlarge(_) | :crop(_, _) => leaf_drops_nothing(network)
    :series(first, second) => {
      sizes_agree(first, a)
      sizes_agree(first, b)
      sizes_agree(second, first.outputs(a))
      sizes_agree(second, first.outputs(b))
      classes_are_right(first, a, b)
      classes_are_right(second, first.outputs(a), first.outputs(b))
      series_classes(first.stage, second.stage, network.stage, a, b)
    }
    :join(kind, branches) => {
      stages = stages_of(branches)
      join_classes(network.stage, stages, kind, a, b)
      prove every index, branch in branches {
        (loss, other) = (stages[index].loss(network.stage, a), stages[index].loss(network.stage, b))
        loss.is_nothing() == (not branch.drops(a) and branch.outputs(a) == network.outputs(a))
          and if loss == other {
            branch.drops_alike(a, b)
              and branch.outputs(a) - network.outputs(a) == branch.outputs(b) - network.outputs(b)
          }
      } by {
        sizes_agree(branch, a)
        sizes_agree(branch, b)
        classes_are_right(branch, a, b)
      }
    }
  }
}

proof fn leaf_drops_nothing(network: Network) {
  require network.is_built(), network.wiring is :window(_) | :enlarge(_) | :crop(_, _)
  claim not network.stage.trims()
}

proof fn class_repeats(stage: Stage, input_size: Int, periods: Int) {
  claim stage.class_at(input_size + periods * stage.period()) == stage.class_at(input_size)

  own = floored(input_size, stage.period())
  scaling_keeps_order(
    own + periods,
    floored(input_size + periods * stage.period(), stage.period()),
    stage.period(),
  )
}

// What's left of an input's size after the whole periods.
spec fn Stage.phase(self, input_size: Int) -> Int {
  claim 0 <= result < @period()

  input_size - floored(input_size, @period()) * @period()
}

proof fn series_classes(first: Stage, second: Stage, whole: Stage, a: Int, b: Int) {
  require whole.is_series_of(first, second)
  claim (whole.class_at(a) == 0)
    == (first.class_at(a) == 0 and second.class_at(first.raw_outputs(a)) == 0)
  claim if whole.class_at(a) == whole.class_at(b) {
    first.class_at(a) == first.class_at(b)
      and second.class_at(first.raw_outputs(a)) == second.class_at(first.raw_outputs(b))
  }

  series_cycle(first, second, whole)
  if whole.drops is some(drops) {
    series_classes_repeat(first, second, whole, a)
    series_classes_repeat(first, second, whole, b)
    prove drops.tells_series(first, second)
    unfold drops.tells_series(first, second)
  }
}

proof fn series_classes_repeat(first: Stage, second: Stage, whole: Stage, input_size: Int) {
  require whole.cycle().is_series_of(first.cycle(), second.cycle())

  spec phase = whole.phase(input_size)

  claim first.class_at(input_size) == first.class_at(phase)
  claim second.class_at(first.raw_outputs(input_size)) == second.class_at(first.raw_outputs(phase))

  periods = floored(input_size, whole.period())
  firsts = periods * (whole.period() / first.period())
  periods_in_series(whole.cycle(), first.cycle(), second.cycle(), periods)
  class_repeats(first, phase, firsts)
  raw_outputs_repeat(first, phase, firsts)
  class_repeats(
    second,
    first.raw_outputs(phase),
    periods * (whole.cycle().outputs / second.cycle().outputs),
  )
}

proof fn join_classes(whole: Stage, branches: [Stage], kind: Join, a: Int, b: Int) {
  require whole.is_join_of(branches, kind)
  claim (whole.class_at(a) == 0) == every branch in branches { branch.loss(whole, a).is_nothing() }
  claim if whole.class_at(a) == whole.class_at(b) {
    every branch in branches { branch.loss(whole, a) == branch.loss(whole, b) }
  }

  if whole.drops is some(drops) {
    prove every index, branch in branches {
      branch.loss(whole, a) == branch.loss(whole, whole.phase(a))
        and branch.loss(whole, b) == branch.loss(whole, whole.phase(b))
    } by {
      loss_repeats(branch, whole, a)
      loss_repeats(branch, whole, b)  // The same goes for b.
    }

    prove whole.class_at(a) == drops.classes[whole.phase(a)]
      and whole.class_at(b) == drops.classes[whole.phase(b)]
  } else {
    prove every index, branch in branches {
      branch.loss(whole, a).is_nothing() and branch.loss(whole, b).is_nothing()
    } by {
      exact_join_has_no_surplus(whole, branches, index, a)
      exact_join_has_no_surplus(whole, branches, index, b)  // The same goes for b.
    }
  }
}

proof fn loss_repeats(branch: Stage, whole: Stage, input_size: Int) {
  require whole.cycle().is_multiple_of(branch.cycle())
  claim branch.loss(whole, input_size) == branch.loss(whole, whole.phase(input_size))

  (periods, phase) = (floored(input_size, whole.period()), whole.phase(input_size))
  own = periods * (whole.period() / branch.period())
  periods_in_multiple(whole.cycle(), branch.cycle(), periods)
  class_repeats(branch, phase, own)
  raw_outputs_repeat(branch, phase, own)
  raw_outputs_repeat(whole, phase, periods)
}

// A join that doesn't trim has as many outputs as each of its branches.
proof fn exact_join_has_no_surplus(whole: Stage, branches: [Stage], index: Size, input_size: Int) {
  require whole.is_join_of(branches, :exact), index < branches.size
  claim branches[index].raw_outputs(input_size) == whole.raw_outputs(input_size)

  count = whole.raw_outputs(input_size)
  prove every branch in branches {
    branch.needs(count - 1) == branches[0].needs(count - 1)
      and branch.needs(count) == branches[0].needs(count)
  } by {
    lagging_needs(branch, branches[0], 0, count - 1)
  }

  join_needs(whole, branches, :exact, count - 1)
  join_needs(whole, branches, :exact, count)
  has_output(branches[index], input_size, count - 1)
  has_output(branches[index], input_size, count)
}

proof fn shortfall_matches(stage: Stage, drops: Drops, size: Size, job_size: Size, periods: Int) {
  require stage.drops is some(own) and own.value == drops
  require periods >= 0, size + periods * stage.period() <= job_size

  spec longer = size + drops.shortfall(size, job_size)

  claim longer + periods * stage.period() <= job_size
    and stage.class_at(longer) == stage.class_at(job_size)
}

proof fn one_more_is_told(
  drops: Drops,
  by_size: [Dropped],
  branches: [Stage],
  done: Size,
  whole: Stage,
) {
  require done < branches.size, by_size.size == drops.classes.size, by_size.size <= max_period
  require drops.tells_join(branches[..done], whole)
  require every size, dropped in by_size {
    loss = branches[done].loss(whole, size)
    dropped.earlier == drops.classes[size]
      and dropped.inside == loss.inside
      and dropped.surplus == loss.surplus
  }

  claim if Drops(by_size) returns more { more.tells_join(branches[..done + 1], whole) }
}
