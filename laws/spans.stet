// Reported spans leave out nothing that's connected, and go no further than the extent.

part of footprint

// If any route leads from an output to an input, then the input is in the span that's reported for
// that output, and the output is in the span that's reported for that input.
pub proof fn spans_miss_nothing(
  network: Network,
  input_size: Size,
  output: Count,
  route: Route,
  span: Span,
) {
  require network.is_built(), output < network.outputs(input_size) < 1 << 63
  claim if network.source(input_size, output, route) is some(input)
      and span.has(output)
      and span.end <= network.outputs(input_size) {
    network.stage.input_span(input_size, span).has(input)
  }

  claim if network.source(input_size, output, route) is some(input)
      and span.has(input)
      and span.end <= input_size {
    network.stage.output_span(input_size, span).has(output)
  }

  sizes_agree(network, input_size)
  source_is_read(network, input_size, output, route)
  if network.source(input_size, output, route) is some(input) {
    spans_have_reads(network.stage, input_size, output, input, span)
  }
}

// A span runs from the first output's extent to the last one's, if the stage doesn't enlarge.
// laws/reads.stet says when those are really read.
pub proof fn input_spans_stop_at_the_extent(
  stage: Stage,
  input_size: Size,
  outputs: Span,
  input: Int,
) {
  require not stage.enlarges(), outputs.end <= stage.outputs(input_size)
  claim if stage.input_span(input_size, outputs).has(input) {
    outputs.start < outputs.end
      and stage.stride.whole() is some(stride)
      and stage.lookahead().whole() is some(lookahead)
      and input > outputs.start * stride + lookahead - stage.extent()
      and input <= (outputs.end - 1) * stride + lookahead
  }
}

// An output is reported as affected just when its own span has one of the inputs, likewise.
pub proof fn output_spans_match_input_spans(
  stage: Stage,
  input_size: Size,
  inputs: Span,
  output: Count,
) {
  require not stage.enlarges(), inputs.end <= input_size
  claim stage.output_span(input_size, inputs).has(output)
    == (output < stage.outputs(input_size)
      and stage.input_span(input_size, Span(output, output + 1)) returns behind
      and max(behind.start, inputs.start) < min(behind.end, inputs.end))
}

spec fn Stage.may_read(self, input_size: Int, output: Int, input: Int) -> Bool {
  @lowest(:reads, output, @outputs(input_size) - 1) <= input <= @highest(:reads, output)
}

proof fn spans_have_reads(stage: Stage, input_size: Size, output: Count, input: Count, span: Span) {
  require output < stage.outputs(input_size) < 1 << 63,
    input < input_size,
    stage.may_read(input_size, output, input)
  claim if span.has(output) and span.end <= stage.outputs(input_size) {
    stage.input_span(input_size, span).has(input)
  }

  claim if span.has(input) and span.end <= input_size {
    stage.output_span(input_size, span).has(output)
  }

  last = stage.outputs(input_size) - 1
  if span.has(output) {
    reach_rises(stage, :reads, span.start, output, last, last)
    reach_rises(stage, :reads, output, span.end - 1, last, last)
  }

  if stage.geometry is :cyclic(cyclic, _) {
    is_counted(cyclic.reads.last, span.start, output)
    is_counted(cyclic.reads.last_ever, span.start, output)
    is_counted(cyclic.reads.first, span.end, output)
    is_counted(cyclic.reads.first_ever, span.end, output)
  }
}

proof fn source_is_read(network: Network, input_size: Int, output: Int, route: Route) {
  require network.is_built(), 0 <= output < network.outputs(input_size)
  claim if network.source(input_size, output, route) is some(input) {
    0 <= input < input_size and network.stage.may_read(input_size, output, input)
  }

  sizes_agree(network, input_size)
  probe = Probe { purpose: :reads, output, last: network.outputs(input_size) - 1 }
  match network.wiring {
    :window(window) => if route is :tap(tap) {
      tap_is_read(window, network.stage, input_size, output, tap)
    }
    :enlarge(window) => if route is :tap(tap)
        and window.source(input_size, output, tap) is some(input) {
      enlarged_reach(window, network.stage, probe, input)
      scaling_keeps_order(tap, window.size - 1, window.spacing)
    }
    :crop(before, after) => crop_geometry(before, after, network.stage)
    :series(first, second) => if route is :series(first_route, second_route) {
      between = first.outputs(input_size)
      sizes_agree(first, input_size)
      source_is_read(second, between, output, second_route)
      if second.source(between, output, second_route) is some(middle) {
        source_is_read(first, input_size, middle, first_route)
        if first.source(input_size, middle, first_route) is some(input) {
          reads_compose(first.stage, second.stage, network.stage, input_size, output, middle, input)
        }
      }
    }
    :join(kind, branches) => if route is :branch(index, rest) and index < branches.size {
      branch_is_enclosed(network, kind, branches, index, input_size, probe)
      source_is_read(branches[index], input_size, output, rest)
    }
  }
}

proof fn tap_is_read(window: Window, stage: Stage, input_size: Int, output: Int, tap: Count) {
  require Stage.new(window) returns made and made == stage
  require 0 <= output < window.outputs(input_size)
  claim if window.source(input_size, output, tap) is some(input) {
    0 <= input < input_size and stage.may_read(input_size, output, input)
  }

  window_size(window, stage, input_size)
}

proof fn reads_compose(
  first: Stage,
  second: Stage,
  whole: Stage,
  input_size: Int,
  output: Int,
  middle: Int,
  input: Int,
) {
  require whole.is_series_of(first, second)
  require second.may_read(first.outputs(input_size), output, middle)
  require first.may_read(input_size, middle, input), whole.outputs(input_size) > 0
  claim whole.may_read(input_size, output, input)

  (last, last_middle) = (whole.outputs(input_size) - 1, first.outputs(input_size) - 1)
  series_size(first, second, whole, input_size)
  series_reaches(first, second, whole, :reads, Step { output, last, middle, last_middle })
}

// A branch has all of its join's outputs, and reaches no further for them.
proof fn branch_is_enclosed(
  network: Network,
  kind: Join,
  branches: [Network],
  index: Size,
  input_size: Int,
  probe: Probe,
) {
  require network.is_built(),
    network.wiring is :join(how, parts) and how == kind and parts == branches
  require index < branches.size, probe.last == network.outputs(input_size) - 1

  spec branch = branches[index]

  claim branch.is_built() and network.stage.cycle().is_multiple_of(branch.stage.cycle())
  claim branch.outputs(input_size) >= network.outputs(input_size)
  claim branch.stage.lowest(probe.purpose, probe.output, branch.stage.outputs(input_size) - 1)
    >= network.stage.lowest(probe.purpose, probe.output, probe.last)
  claim branch.stage.highest(probe.purpose, probe.output)
    <= network.stage.highest(probe.purpose, probe.output)

  join_encloses(network.stage, stages_of(branches), kind, index, probe)
  sizes_agree(branch, input_size)
  reach_rises(
    branch.stage,
    probe.purpose,
    probe.output,
    probe.output,
    probe.last,
    branch.outputs(input_size) - 1,
  )
}
