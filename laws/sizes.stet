// Output sizes are those of running the stages one after another.

part of footprint

pub proof fn output_size_is_right(network: Network, input_size: Size) {
  require network.is_built()
  claim network.stage.output_size(input_size) == network.outputs(input_size)
  claim (input_size >= network.stage.min_input_size) == (network.outputs(input_size) > 0)

  sizes_agree(network, input_size)
}

proof fn sizes_agree(network: Network, input_size: Int) {
  require network.is_built()
  claim network.stage.outputs(input_size) == network.outputs(input_size)

  match network.wiring {
    :window(window) => window_size(window, network.stage, input_size)
    :crop(_, _) => {}
    :series(first, second) => {
      sizes_agree(first, input_size)
      sizes_agree(second, first.outputs(input_size))
      series_size(first.stage, second.stage, network.stage, input_size)
    }
    :side_by_side(branches) => {
      prove every branch in branches {
        branch.stage.outputs(input_size) == branch.outputs(input_size)
      } by {
        sizes_agree(branch, input_size)
      }
    }
  }
}

proof fn window_size(window: Window, stage: Stage, input_size: Int) {
  require Stage.new(window) returns made and made == stage
  claim stage.outputs(input_size) == window.outputs(input_size)
}

proof fn branches_are_joined(network: Network, branches: [Network]) {
  require network.is_built(), network.wiring is :side_by_side(parts) and parts == branches
  claim every branch in branches { network.stage.lines_up_with(branch.stage) and true }

  claim any branch in branches { branch.stage.min_input_size == network.stage.min_input_size }
}
