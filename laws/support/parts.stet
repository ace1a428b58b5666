// What the geometry of each of a network's smallest parts says.

part of footprint

proof fn crop_geometry(before: Count, after: Count, stage: Stage) {
  require Stage.identity().cropped(Crop { before, after }) returns made and made == stage
  claim cropping(before, after) returns steady and steady.stage() == stage
}

// The number of outputs, or how many it's short by.
spec fn EnlargingWindow.raw_outputs(self, input_size: Int) -> Int {
  (input_size - 1) * @factor + (@size - 1) * @spacing + 1 + @extra - @cut_before - @cut_after
}

proof fn enlarged_needs(window: EnlargingWindow, stage: Stage, output: Int, input_size: Int) {
  require Stage.enlarging(window) returns made and made == stage
  claim (stage.needs(output) < input_size) == (output < window.raw_outputs(input_size))
  claim stage.min_input_size == max(stage.needs(0) + 1, 1)
  claim stage.needs(output) <= stage.highest(:context, output)

  if Cyclic(window) returns cyclic {
    shift = window.factor - window.raw_outputs(1)
    divided_height(cyclic.last_needed, shift, output)
    height_in_period(cyclic.last_needed, 0, 0)
    scaling_keeps_order(stage.needs(output), input_size, window.factor)
    union_encloses(cyclic.reads, reach_to_exist(cyclic.last_needed), output, output)
  }
}

// An output reaches every input whose window includes it, even one beyond the edges.
proof fn enlarged_reach(window: EnlargingWindow, stage: Stage, probe: Probe, input: Int) {
  require Stage.enlarging(window) returns made and made == stage

  spec along = probe.output + window.cut_before - input * window.factor

  claim stage.period() == 1 and stage.cycle().outputs == window.factor and not stage.trims()
  claim if 0 <= along <= (window.size - 1) * window.spacing {
    stage.lowest(probe.purpose, probe.output, probe.last) <= input
      and input <= stage.highest(probe.purpose, probe.output)
  }

  if Cyclic(window) returns cyclic {
    (first, last) = (cyclic.reads.first, cyclic.reads.last)
    divided_height(
      first,
      window.cut_before - (window.size - 1) * window.spacing - 1 + window.factor,
      probe.output,
    )
    divided_height(last, window.cut_before, probe.output)
    scaling_keeps_order(input, first.height(probe.output), window.factor)
    scaling_keeps_order(input, last.height(probe.output), window.factor)
    union_encloses(cyclic.reads, reach_to_exist(cyclic.last_needed), probe.output, probe.last)
  }
}

proof fn divided_height(stairs: Staircase, shift: Int, output: Int) {
  require stairs.divides(shift), stairs.cycle.inputs == 1

  spec factor = stairs.cycle.outputs

  claim stairs.height(output) * factor <= output + shift < stairs.height(output) * factor + factor
}

proof fn parts_are_joined(network: Network, kind: Join, branches: [Network]) {
  require network.is_built(),
    network.wiring is :join(how, parts) and how == kind and parts == branches
  claim every branch in branches { branch.is_built() }
  claim network.stage.is_join_of(stages_of(branches), kind)
}

proof fn stage_is_plain(network: Network) {
  require network.is_built()
  claim network.stage.is_plain() == network.is_plain()

  match network.wiring {
    :window(_) | :enlarge(_) => {}
    :crop(before, after) => crop_geometry(before, after, network.stage)
    :series(first, second) => {
      stage_is_plain(first)
      stage_is_plain(second)
      series_geometry(first.stage, second.stage, network.stage)
    }
    :join(kind, branches) => {
      prove every branch in branches { branch.stage.is_plain() == branch.is_plain() } by {
        stage_is_plain(branch)
      }

      parts_are_joined(network, kind, branches)
      unfold network.stage.joins(stages_of(branches), kind)
    }
  }
}

proof fn plain_parts_are_joined(network: Network, branches: [Network]) {
  require network.is_built(),
    network.is_plain(),
    network.wiring is :join(_, parts) and parts == branches

  spec whole = network.stage.as_steady()

  claim network.stage.is_plain() and whole.joins(stages_of(branches))
  claim every branch in branches {
    steady = branch.stage.as_steady()
    branch.is_built()
      and branch.is_plain()
      and steady.stride == whole.stride
      and steady.needed == whole.needed
  }

  stages = stages_of(branches)
  stage_is_plain(network)
  parts_are_joined(network, :exact, branches)
  prove every stage in stages {
    stage.as_steady().stride == whole.stride
      and stage.as_steady().needed == stages[0].as_steady().needed
  } by {
    steady_alignment(stage, stages[0], :exact)
  }
}

proof fn plain_parts_are_in_series(network: Network, first: Network, second: Network) {
  require network.is_built(),
    network.is_plain(),
    network.wiring is :series(a, b) and a == first and b == second
  claim first.stage.is_plain() and second.stage.is_plain() and network.stage.is_plain()
  claim first.stage.as_steady().then(second.stage.as_steady()) returns made
    and made == network.stage.as_steady()

  stage_is_plain(network)
}
