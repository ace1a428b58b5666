// Reported spans leave out nothing that's connected, and go no further than the extent.

part of footprint

// If any route leads from an output to an input, then the input is in the span that's reported for
// that output, and the output is in the span that's reported for that input.
pub proof fn spans_miss_nothing(
  network: Network,
  input_size: Size,
  output: Count,
  route: Route,
  span: Span,
) {
  require network.is_built(), output < network.outputs(input_size)
  claim if network.source(input_size, output, route) is some(input)
      and span.has(output)
      and span.end <= network.outputs(input_size) {
    network.stage.input_span(input_size, span).has(input)
  }

  claim if network.source(input_size, output, route) is some(input)
      and span.has(input)
      and span.end <= input_size {
    network.stage.output_span(input_size, span).has(output)
  }

  source_is_read(network, input_size, output, route)
  if network.source(input_size, output, route) is some(input) {
    spans_have_reads(network.stage, input_size, output, input, span)
  }
}

// A span runs from the first output's extent to the last one's. laws/reads.stet says when those are
// really read.
pub proof fn input_spans_stop_at_the_extent(
  stage: Stage,
  input_size: Size,
  outputs: Span,
  input: Int,
) {
  require outputs.end <= stage.output_size(input_size)
  claim if stage.input_span(input_size, outputs).has(input) {
    outputs.start < outputs.end
      and input > outputs.start * stage.period() + stage.steady().lookahead() - stage.extent()
      and input <= (outputs.end - 1) * stage.period() + stage.steady().lookahead()
  }
}

// An output is only reported as affected if its own span has one of the inputs.
pub proof fn output_spans_add_nothing(stage: Stage, input_size: Size, inputs: Span, output: Count) {
  require inputs.end <= input_size
  claim if stage.output_span(input_size, inputs).has(output) {
    stage.input_span(input_size, Span(output, output + 1)) returns behind
      and max(behind.start, inputs.start) < min(behind.end, inputs.end)
  }
}

spec fn Stage.may_read(self, input_size: Int, output: Int, input: Int) -> Bool {
  base = output * @period()
  @steady().reads.lowest(base, @base_of_last(input_size)) <= input <= @steady().reads.highest(base)
}

// These three are `last_base`, `oldest` and `newest` for an input of any size, since one partway
// through a chain has no limit.
spec fn Stage.base_of_last(self, input_size: Int) -> Int { (@outputs(input_size) - 1) * @period() }

proof fn spans_have_reads(stage: Stage, input_size: Size, output: Count, input: Count, span: Span) {
  require output < stage.output_size(input_size),
    input < input_size,
    stage.may_read(input_size, output, input)
  claim if span.has(output) and span.end <= stage.output_size(input_size) {
    stage.input_span(input_size, span).has(input)
  }

  claim if span.has(input) and span.end <= input_size {
    stage.output_span(input_size, span).has(output)
  }
}

proof fn source_is_read(network: Network, input_size: Int, output: Int, route: Route) {
  require network.is_built(), 0 <= output < network.outputs(input_size)
  claim if network.source(input_size, output, route) is some(input) {
    0 <= input < input_size and network.stage.may_read(input_size, output, input)
  }

  match network.wiring {
    :window(window) => if route is :tap(tap) {
      tap_is_read(window, network.stage, input_size, output, tap)
    }
    :crop(_, _) => {}
    :series(first, second) => if route is :series(first_route, second_route) {
      between = first.outputs(input_size)
      source_is_read(second, between, output, second_route)
      if second.source(between, output, second_route) is some(middle) {
        source_is_read(first, input_size, middle, first_route)
        if first.source(input_size, middle, first_route) is some(input) {
          reads_compose(first.stage, second.stage, network.stage, input_size, output, middle, input)
        }
      }
    }
    :side_by_side(branches) => if route is :branch(index, rest) and index < branches.size {
      branch_has_all_outputs(network, branches, index, input_size)
      source_is_read(branches[index], input_size, output, rest)
    }
  }
}

proof fn tap_is_read(window: Window, stage: Stage, input_size: Int, output: Int, tap: Count) {
  require Stage.new(window) returns made and made == stage
  require 0 <= output < window.outputs(input_size)
  claim if window.source(input_size, output, tap) is some(input) {
    0 <= input < input_size and stage.may_read(input_size, output, input)
  }
}

proof fn reads_compose(
  first: Stage,
  second: Stage,
  whole: Stage,
  input_size: Int,
  output: Int,
  middle: Int,
  input: Int,
) {
  require first.then(second) returns made and made == whole
  require second.may_read(first.outputs(input_size), output, middle)
  require first.may_read(input_size, middle, input), whole.outputs(input_size) > 0
  claim whole.may_read(input_size, output, input)

  (last, last_middle) = (whole.outputs(input_size) - 1, first.outputs(input_size) - 1)
  series_size(first, second, whole, input_size)
  series_reaches(first, second, whole, :reads, Step { output, last, middle, last_middle })
}

proof fn branch_has_all_outputs(
  network: Network,
  branches: [Network],
  index: Size,
  input_size: Int,
) {
  require network.is_built(), network.wiring is :side_by_side(parts) and parts == branches
  require index < branches.size, network.outputs(input_size) > 0
  claim branches[index].is_built()
  claim branches[index].outputs(input_size) == network.outputs(input_size)
  claim network.stage.lines_up_with(branches[index].stage)

  branches_are_joined(network, branches)
  sizes_agree(network, input_size)
}
