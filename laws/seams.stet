// Tiles leave no seams.

part of footprint

// A tile starts at a multiple of the period, and running the network on its input gives all the
// outputs that it keeps. Every route from one of them leads to the same input as it does in the
// whole job, or ends at the same window without one.
pub proof fn tiles_have_no_seams(
  network: Network,
  tiling: Tiling,
  index: Count,
  offset: Count,
  route: Route,
) {
  require network.is_built(), tiling.stage == network.stage, index < tiling.count()

  spec tile = tiling.tile(index)

  claim tile.input.start % network.stage.period() == 0
  claim network.is_seamless(tiling.input_size, tile, offset, route)

  served_tile_has_no_seams(network, tiling, tile, offset, route)
}

// Whether the tile lies in the input and gives the outputs that it keeps, and this route from one
// of those goes just where it does in the whole job.
spec fn Network.is_seamless(self, input_size: Int, tile: Tile, offset: Int, route: Route) -> Bool {
  Tile { input, keep, output } = tile
  input.end <= input_size
    and keep.size() == output.size()
    and keep.end <= @outputs(input.size())
    and if offset < output.size() {
      shifted(@source(input.size(), keep.start + offset, route), input.start)
          == @source(input_size, output.start + offset, route)
        and @steps(input.size(), keep.start + offset, route)
          == @steps(input_size, output.start + offset, route)
    }
}

spec fn shifted(position: Int?, distance: Int) -> Int? { (try position) + distance }

proof fn served_tile_has_no_seams(
  network: Network,
  tiling: Tiling,
  tile: Tile,
  offset: Count,
  route: Route,
) {
  require network.is_built(), tiling.stage == network.stage, tiling.is_served_by(tile)
  claim network.is_seamless(tiling.input_size, tile, offset, route)

  sizes_agree(network, tile.input.size())
  context_is_enough(network, tile.output.end - 1)
  tile_shelters(tiling, tile, tile.keep.end - 1)
  if offset < tile.output.size() {
    context_is_enough(network, tile.output.start + offset)
    tile_shelters(tiling, tile, tile.keep.start + offset)
    cut_is_unseen(network, tiling.cut(tile), tile.keep.start + offset, route)
  }
}

// Whether the piece gives this output, and has its context at each end that isn't the input's own.
spec fn Stage.shelters(self, cut: Cut, output: Int) -> Bool {
  (start, in_job) = (cut.start(self), output + cut.skipped(self))
  end = start + cut.size
  cut.periods >= 0
    and end <= cut.input_size
    and 0 <= output < @outputs(cut.size)
    and (cut.periods == 0 or start <= @lowest(:context, in_job, @outputs(cut.input_size) - 1))
    and (end == cut.input_size or @highest(:context, in_job) < end)
}

proof fn tile_shelters(tiling: Tiling, tile: Tile, kept: Int) {
  require tiling.is_served_by(tile), tile.keep.start <= kept < tile.keep.end

  spec stage = tiling.stage
  spec cut = tiling.cut(tile)
  spec in_job = kept + cut.skipped(stage)

  require stage.needs(in_job) <= stage.highest(:context, in_job)

  claim stage.shelters(cut, kept)

  last = tiling.output_size - 1
  reach_rises(stage, :context, tile.output.start, in_job, last, last)
  reach_rises(stage, :context, in_job, tile.output.end - 1, last, last)
  raw_outputs_repeat(stage, cut.size, cut.periods)
  has_output(stage, tile.input.end, in_job)
}

// An output's context goes at least as far as the input that its window needs.
proof fn context_is_enough(network: Network, output: Int) {
  require network.is_built()
  claim network.stage.needs(output) <= network.stage.highest(:context, output)

  match network.wiring {
    :window(window) => window_context(window, network.stage, output)
    :enlarge(window) => enlarged_needs(window, network.stage, output, 0)
    :crop(before, after) => crop_geometry(before, after, network.stage)
    :series(first, second) => {
      context_is_enough(second, output)
      series_needs(first.stage, second.stage, network.stage, output)
      series_exists(first.stage, second.stage, network.stage, output, output, 0)
      needs_rise(first.stage, second.stage.needs(output), second.stage.highest(:context, output))
    }
    :join(kind, branches) => {
      stages = stages_of(branches)
      join_needs(network.stage, stages, kind, output)
      prove every index, stage in stages {
        stage.needs(output) <= network.stage.highest(:context, output)
      } by {
        context_is_enough(branches[index], output)
        join_encloses(network.stage, stages, kind, index, Probe {
          purpose: :context,
          output,
          last: output,
        })
      }
    }
  }
}

proof fn window_context(window: Window, stage: Stage, output: Int) {
  require Stage.new(window) returns made and made == stage
  claim stage.needs(output) <= stage.highest(:context, output)
}

// A sheltered output can't tell the piece from the whole input.
proof fn cut_is_unseen(network: Network, cut: Cut, output: Int, route: Route) {
  require network.is_built(), network.stage.shelters(cut, output)

  spec in_job = output + cut.skipped(network.stage)

  claim shifted(network.source(cut.size, output, route), cut.start(network.stage))
    == network.source(cut.input_size, in_job, route)

  claim network.steps(cut.size, output, route) == network.steps(cut.input_size, in_job, route)

  sizes_agree(network, cut.size)
  match network.wiring {
    :window(window) => if route is :tap(tap) {
      window_misses_cut(window, network.stage, cut, output, tap)
    }
    :enlarge(window) => if route is :tap(tap) {
      enlarging_misses_cut(window, network.stage, cut, output, tap)
    }
    :crop(before, after) => crop_geometry(before, after, network.stage)
    :series(first, second) => if route is :series(first_route, second_route) {
      between = cut.of_second(first.stage, second.stage, network.stage)
      sizes_agree(first, cut.size)
      sizes_agree(first, cut.input_size)
      second_is_sheltered(first.stage, second.stage, network.stage, cut, output)
      cut_is_unseen(second, between, output, second_route)
      piece_is_part(second.stage, between)
      sizes_agree(second, between.size)
      sizes_agree(second, between.input_size)
      source_is_read(second, between.size, output, second_route)
      source_is_read(second, between.input_size, in_job, second_route)
      if second.source(between.size, output, second_route) is some(middle) {
        first_is_sheltered(first.stage, second.stage, network.stage, cut, output, middle)
        cut_is_unseen(first, cut.of_part(first.stage, network.stage), middle, first_route)
      }
    }
    :join(kind, branches) => if route is :branch(index, rest) and index < branches.size {
      branch_is_sheltered(network, kind, branches, index, cut, output)
      cut_is_unseen(
        branches[index],
        cut.of_part(branches[index].stage, network.stage),
        output,
        rest,
      )
    }
  }
}

proof fn window_misses_cut(window: Window, stage: Stage, cut: Cut, output: Int, tap: Count) {
  require Stage.new(window) returns made and made == stage
  require stage.shelters(cut, output)
  claim shifted(window.source(cut.size, output, tap), cut.start(stage))
    == window.source(cut.input_size, output + cut.skipped(stage), tap)

  has_output(stage, cut.size, output)
  scaling_keeps_order(tap, window.size - 1, window.spacing)
}

proof fn enlarging_misses_cut(
  window: EnlargingWindow,
  stage: Stage,
  cut: Cut,
  output: Int,
  tap: Count,
) {
  require Stage.enlarging(window) returns made and made == stage
  require stage.shelters(cut, output)

  spec in_job = output + cut.skipped(stage)

  claim shifted(window.source(cut.size, output, tap), cut.start(stage))
    == window.source(cut.input_size, in_job, tap)

  start = output + window.cut_before - tap * window.spacing
  input = floored(start + cut.periods * window.factor, window.factor)
  probe = Probe { purpose: :context, output: in_job, last: stage.outputs(cut.input_size) - 1 }
  enlarged_reach(window, stage, probe, input)
  scaling_keeps_order(floored(start, window.factor) + cut.periods, input, window.factor)
}

// The same piece, in the periods of a part that's given the whole's input.
spec fn Cut.of_part(self, part: Stage, whole: Stage) -> Cut {
  Cut { ..self, periods: @periods * (whole.period() / part.period()) }
}

// The piece that the second stage of a series gets, if the series gets this one.
spec fn Cut.of_second(self, first: Stage, second: Stage, whole: Stage) -> Cut {
  Cut {
    input_size: first.outputs(@input_size),
    periods: @periods * (whole.cycle().outputs / second.cycle().outputs),
    size: first.outputs(@size),
  }
}

proof fn second_is_sheltered(first: Stage, second: Stage, whole: Stage, cut: Cut, output: Int) {
  require whole.is_series_of(first, second), whole.shelters(cut, output)

  spec inner = cut.of_part(first, whole)
  spec between = cut.of_second(first, second, whole)

  claim second.shelters(between, output)
  claim inner.periods >= 0 and inner.start(first) == cut.start(whole)
  claim inner.skipped(first) == between.start(second)
    and between.skipped(second) == cut.skipped(whole)

  series_cycle(first, second, whole)
  periods_in_series(whole.cycle(), first.cycle(), second.cycle(), cut.periods)
  series_size(first, second, whole, cut.size)
  series_size(first, second, whole, cut.input_size)
  piece_is_part(first, inner)

  // The first stage's outputs for the piece go as far each way as the second's context.
  (in_job, last) = (output + cut.skipped(whole), whole.outputs(cut.input_size) - 1)
  series_exists(first, second, whole, in_job, last, inner.periods)
  has_output(first, cut.start(whole) + cut.size, second.highest(:context, in_job))
}

// A piece's outputs are among the whole input's, and end with them if the piece ends the input.
proof fn piece_is_part(stage: Stage, cut: Cut) {
  require cut.periods >= 0, stage.outputs(cut.size) > 0

  spec end = cut.start(stage) + cut.size

  require end <= cut.input_size

  claim stage.outputs(cut.size) + cut.skipped(stage) == stage.raw_outputs(end)
  claim stage.raw_outputs(end) <= stage.outputs(cut.input_size)
  claim if end == cut.input_size { stage.raw_outputs(end) == stage.outputs(cut.input_size) }

  raw_outputs_repeat(stage, cut.size, cut.periods)
  has_output(stage, cut.input_size, stage.raw_outputs(end) - 1)
}

proof fn first_is_sheltered(
  first: Stage,
  second: Stage,
  whole: Stage,
  cut: Cut,
  output: Int,
  middle: Int,
) {
  require whole.is_series_of(first, second), whole.shelters(cut, output)
  require 0 <= middle < first.outputs(cut.size)

  spec inner = cut.of_part(first, whole)
  spec in_job = output + cut.skipped(whole)

  require second.may_read(first.outputs(cut.input_size), in_job, middle + inner.skipped(first))

  claim first.shelters(inner, middle)

  second_is_sheltered(first, second, whole, cut, output)
  piece_is_part(whole, cut)
  series_size(first, second, whole, cut.input_size)
  step = Step {
    output: in_job,
    last: whole.outputs(cut.input_size) - 1,
    middle: middle + inner.skipped(first),
    last_middle: first.outputs(cut.input_size) - 1,
  }

  series_reaches(first, second, whole, :context, step)
}

proof fn branch_is_sheltered(
  network: Network,
  kind: Join,
  branches: [Network],
  index: Size,
  cut: Cut,
  output: Int,
) {
  require network.is_built(),
    network.wiring is :join(how, parts) and how == kind and parts == branches
  require index < branches.size, network.stage.shelters(cut, output)

  spec whole = network.stage
  spec branch = branches[index].stage
  spec inner = cut.of_part(branch, whole)

  claim branches[index].is_built() and branch.shelters(inner, output)
  claim inner.start(branch) == cut.start(whole) and inner.skipped(branch) == cut.skipped(whole)

  probe = Probe {
    purpose: :context,
    output: output + cut.skipped(whole),
    last: network.outputs(cut.input_size) - 1,
  }

  branch_is_enclosed(network, kind, branches, index, cut.input_size, probe)
  periods_in_multiple(whole.cycle(), branch.cycle(), cut.periods)
  sizes_agree(network, cut.input_size)
  sizes_agree(network, cut.size)
}
