// Output sizes are those of running the stages one after another.

part of footprint

// The size is only refused if an Int can't count it, and never for a stage that doesn't enlarge.
pub proof fn output_size_is_right(network: Network, input_size: Size) {
  require network.is_built()

  spec count = network.outputs(input_size)

  claim (network.stage.output_size(input_size) succeeds) == (count < 1 << 63)
  claim if network.is_plain() { network.stage.output_size(input_size) succeeds }
  claim if network.stage.output_size(input_size) returns size { size == count }
  claim (input_size >= network.stage.min_input_size) == (count > 0)

  sizes_agree(network, input_size)
  stage_is_plain(network)
}

proof fn sizes_agree(network: Network, input_size: Int) {
  require network.is_built()
  claim network.stage.outputs(input_size) == network.outputs(input_size)

  match network.wiring {
    :window(window) => window_size(window, network.stage, input_size)
    :enlarge(window) => enlarged_size(window, network.stage, input_size)
    :crop(before, after) => crop_geometry(before, after, network.stage)
    :series(first, second) => {
      sizes_agree(first, input_size)
      sizes_agree(second, first.outputs(input_size))
      series_size(first.stage, second.stage, network.stage, input_size)
    }
    :join(kind, branches) => {
      prove every branch in branches {
        branch.stage.outputs(input_size) == branch.outputs(input_size)
      } by {
        sizes_agree(branch, input_size)
      }

      join_size(network.stage, stages_of(branches), kind, input_size)
    }
  }
}

proof fn window_size(window: Window, stage: Stage, input_size: Int) {
  require Stage.new(window) returns made and made == stage
  claim stage.outputs(input_size) == window.outputs(input_size)
}

proof fn enlarged_size(window: EnlargingWindow, stage: Stage, input_size: Int) {
  require Stage.enlarging(window) returns made and made == stage
  claim stage.outputs(input_size) == window.outputs(input_size)

  count = window.raw_outputs(input_size)
  enlarged_needs(window, stage, count - 1, input_size)
  enlarged_needs(window, stage, count, input_size)
  has_output(stage, input_size, count - 1)
  has_output(stage, input_size, count)
}
