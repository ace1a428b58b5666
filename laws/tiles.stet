// Tiles cover each output once, leave no seams, and overlap no more than they have to.

part of footprint

// Each output is written by one tile and no other, and no tile writes anything else.
pub proof fn tiles_cover_once(tiling: Tiling, output: Count) {
  spec is_output = output < tiling.output_size
  spec owner = output / tiling.tile_size

  claim if is_output { owner < tiling.count() }
  claim every index in 0..tiling.count() {
    tiling.tile(index).output.has(output) == (is_output and index == owner)
  }
}

// A tile starts at a multiple of the period, and running the network on its input gives all the
// outputs that it keeps. Every route from one of them leads to the same input as it does in the
// whole job, or ends at the same window without one.
pub proof fn tiles_have_no_seams(
  network: Network,
  tiling: Tiling,
  index: Count,
  offset: Count,
  route: Route,
) {
  require network.is_built(), tiling.stage == network.stage, index < tiling.count()

  spec input_size = tiling.input_size
  spec tile = tiling.tile(index)

  claim tile.input.start % network.stage.period() == 0
  claim tile.input.end <= input_size and tile.keep.size() == tile.output.size()
  claim tile.keep.end <= network.outputs(tile.input.size())
  claim if offset < tile.output.size() {
    shifted(network.source(tile.input.size(), tile.keep.start + offset, route), tile.input.start)
      == network.source(input_size, tile.output.start + offset, route)
  }

  claim if offset < tile.output.size() {
    network.steps(tile.input.size(), tile.keep.start + offset, route)
      == network.steps(input_size, tile.output.start + offset, route)
  }

  served_tile_has_no_seams(network, tiling, tile, offset, route)
}

// Whether the tile lies in the input and gives the outputs that it keeps, and this route from one
// of those goes just where it does in the whole job.
spec fn Network.is_seamless(self, input_size: Int, tile: Tile, offset: Int, route: Route) -> Bool {
  Tile { input, keep, output } = tile
  input.end <= input_size
    and keep.size() == output.size()
    and keep.end <= @outputs(input.size())
    and if offset < output.size() {
      shifted(@source(input.size(), keep.start + offset, route), input.start)
          == @source(input_size, output.start + offset, route)
        and @steps(input.size(), keep.start + offset, route)
          == @steps(input_size, output.start + offset, route)
    }
}

proof fn served_tile_has_no_seams(
  network: Network,
  tiling: Tiling,
  tile: Tile,
  offset: Count,
  route: Route,
) {
  require network.is_built(), tiling.stage == network.stage, tiling.is_served_by(tile)
  claim network.is_seamless(tiling.input_size, tile, offset, route)

  sizes_agree(network, tile.input.size())
  context_is_enough(network, tile.output.end - 1)
  tile_shelters(tiling, tile, tile.keep.end - 1)
  if offset < tile.output.size() {
    context_is_enough(network, tile.output.start + offset)
    tile_shelters(tiling, tile, tile.keep.start + offset)
    cut_is_unseen(network, tiling.cut(tile), tile.keep.start + offset, route)
  }
}

// Without crops, a plain network's tile that's clear of the edges takes just the span behind its
// outputs, and less than a stride more at the start.
pub proof fn tiles_take_no_more_than_their_span(network: Network, tiling: Tiling, index: Count) {
  require network.is_built(), network.is_plain(), not network.has_crops()
  require tiling.stage == network.stage, index < tiling.count()

  spec stage = network.stage
  spec tile = tiling.tile(index)
  spec span = stage.input_span(tiling.input_size, tile.output)

  claim if span.start > 0 and span.end < tiling.input_size {
    tile.input.end == span.end and span.start - stage.period() < tile.input.start <= span.start
  }

  stage_is_plain(network)
  context_is_read(network)
  tile_hugs_its_span(tiling, tile.output)
}

spec fn Network.has_crops(self) -> Bool {
  match @wiring {
    :window(_) => false
    :crop(before, after) => before > 0 or after > 0
    :series(first, second) => first.has_crops() or second.has_crops()
    :enlarge(_) => false
    :join(_, branches) => any branch in branches { branch.has_crops() }
  }
}

spec fn Stage.needs_only_its_reads(self) -> Bool {
  @as_steady().context == @as_steady().reads
    and @min_input_size <= @as_steady().reads.last - @as_steady().reads.first + 1
}

proof fn context_is_read(network: Network) {
  require network.is_built(), network.is_plain(), not network.has_crops()
  claim network.stage.needs_only_its_reads()

  match network.wiring {
    :window(_) => {}
    :crop(before, after) => crop_geometry(before, after, network.stage)
    :series(first, second) => {
      plain_parts_are_in_series(network, first, second)
      context_is_read(first)
      context_is_read(second)
    }
    :enlarge(_) => {}
    :join(_, branches) => {
      plain_parts_are_joined(network, branches)
      prove every branch in branches { branch.stage.needs_only_its_reads() } by {
        context_is_read(branch)
      }

      parts = stages_of(branches).map(stage => stage.as_steady())
      prove parts.map(part => part.context) == parts.map(part => part.reads)
      widest_is_unique(
        network.stage.as_steady().context,
        network.stage.as_steady().reads,
        parts.map(part => part.reads),
      )
    }
  }
}

proof fn widest_is_unique(a: Reach, b: Reach, parts: [Reach]) {
  require a.is_no_wider_than(parts), b.is_no_wider_than(parts)
  require every part in parts { a.encloses(part) and b.encloses(part) }
  claim a == b
}

proof fn tile_hugs_its_span(tiling: Tiling, outputs: Span) {
  spec stage = tiling.stage

  require stage.is_plain(),
    stage.needs_only_its_reads(),
    outputs.start < outputs.end <= tiling.output_size

  spec tile = tiling.tile_for(outputs)
  spec span = stage.input_span(tiling.input_size, outputs)

  claim if span.start > 0 and span.end < tiling.input_size {
    tile.input.end == span.end and span.start - stage.period() < tile.input.start <= span.start
  }
}

spec fn shifted(position: Int?, distance: Int) -> Int? { (try position) + distance }

// A piece of an input that starts so many periods in, and has `size` positions.
spec data Cut { input_size: Int, periods: Int, size: Int }

spec fn Tiling.cut(self, tile: Tile) -> Cut {
  Cut {
    input_size: @input_size,
    periods: tile.input.start / @stage.period(),
    size: tile.input.size(),
  }
}

// The number of inputs before the piece.
spec fn Cut.start(self, stage: Stage) -> Int { @periods * stage.period() }

// The number of the whole job's outputs before the piece's first.
spec fn Cut.skipped(self, stage: Stage) -> Int { @periods * stage.cycle().outputs }

// Whether the piece gives this output, and has its context at each end that isn't the input's own.
spec fn Stage.shelters(self, cut: Cut, output: Int) -> Bool {
  (start, in_job) = (cut.start(self), output + cut.skipped(self))
  end = start + cut.size
  cut.periods >= 0
    and end <= cut.input_size
    and 0 <= output < @outputs(cut.size)
    and (cut.periods == 0 or start <= @lowest(:context, in_job, @outputs(cut.input_size) - 1))
    and (end == cut.input_size or @highest(:context, in_job) < end)
}

// Whether a tile has all that its outputs need, and drops what the whole job does.
spec fn Tiling.is_served_by(self, tile: Tile) -> Bool {
  @has_context_in(tile) and @stage.class_at(tile.input.size()) == @stage.class_at(@input_size)
}

// Whether a tile is a long enough piece of the input, and has the context of all its outputs.
spec fn Tiling.has_context_in(self, tile: Tile) -> Bool {
  opaque
  cut = @cut(tile)
  Tile { input, keep, output } = tile
  input.start == cut.start(@stage)
    and keep.start == output.start - cut.skipped(@stage)
    and keep.end == output.end - cut.skipped(@stage)
    and output.start < output.end <= @output_size
    and input.start + @stage.min_input_size <= input.end <= @input_size
    and (input.start == 0 or input.start <= @stage.lowest(:context, output.start, @output_size - 1))
    and (input.end == @input_size or @stage.highest(:context, output.end - 1) < input.end)
}

proof fn tile_shelters(tiling: Tiling, tile: Tile, kept: Int) {
  require tiling.is_served_by(tile), tile.keep.start <= kept < tile.keep.end

  spec stage = tiling.stage
  spec cut = tiling.cut(tile)
  spec in_job = kept + cut.skipped(stage)

  require stage.needs(in_job) <= stage.highest(:context, in_job)

  claim stage.shelters(cut, kept)

  last = tiling.output_size - 1
  reach_rises(stage, :context, tile.output.start, in_job, last, last)
  reach_rises(stage, :context, in_job, tile.output.end - 1, last, last)
  raw_outputs_repeat(stage, cut.size, cut.periods)
  has_output(stage, tile.input.end, in_job)
}

// An output's context goes at least as far as the input that its window needs.
proof fn context_is_enough(network: Network, output: Int) {
  require network.is_built()
  claim network.stage.needs(output) <= network.stage.highest(:context, output)

  match network.wiring {
    :window(window) => window_context(window, network.stage, output)
    :enlarge(window) => enlarged_needs(window, network.stage, output, 0)
    :crop(before, after) => crop_geometry(before, after, network.stage)
    :series(first, second) => {
      context_is_enough(second, output)
      series_needs(first.stage, second.stage, network.stage, output)
      series_exists(first.stage, second.stage, network.stage, output, output, 0)
      needs_rise(first.stage, second.stage.needs(output), second.stage.highest(:context, output))
    }
    :join(kind, branches) => {
      stages = stages_of(branches)
      join_needs(network.stage, stages, kind, output)
      prove every index, stage in stages {
        stage.needs(output) <= network.stage.highest(:context, output)
      } by {
        context_is_enough(branches[index], output)
        join_encloses(network.stage, stages, kind, index, Probe {
          purpose: :context,
          output,
          last: output,
        })
      }
    }
  }
}

proof fn window_context(window: Window, stage: Stage, output: Int) {
  require Stage.new(window) returns made and made == stage
  claim stage.needs(output) <= stage.highest(:context, output)
}

// A sheltered output can't tell the piece from the whole input.
proof fn cut_is_unseen(network: Network, cut: Cut, output: Int, route: Route) {
  require network.is_built(), network.stage.shelters(cut, output)

  spec in_job = output + cut.skipped(network.stage)

  claim shifted(network.source(cut.size, output, route), cut.start(network.stage))
    == network.source(cut.input_size, in_job, route)

  claim network.steps(cut.size, output, route) == network.steps(cut.input_size, in_job, route)

  sizes_agree(network, cut.size)
  match network.wiring {
    :window(window) => if route is :tap(tap) {
      window_misses_cut(window, network.stage, cut, output, tap)
    }
    :enlarge(window) => if route is :tap(tap) {
      enlarging_misses_cut(window, network.stage, cut, output, tap)
    }
    :crop(before, after) => crop_geometry(before, after, network.stage)
    :series(first, second) => if route is :series(first_route, second_route) {
      between = cut.of_second(first.stage, second.stage, network.stage)
      sizes_agree(first, cut.size)
      sizes_agree(first, cut.input_size)
      second_is_sheltered(first.stage, second.stage, network.stage, cut, output)
      cut_is_unseen(second, between, output, second_route)
      piece_is_part(second.stage, between)
      sizes_agree(second, between.size)
      sizes_agree(second, between.input_size)
      source_is_read(second, between.size, output, second_route)
      source_is_read(second, between.input_size, in_job, second_route)
      if second.source(between.size, output, second_route) is some(middle) {
        first_is_sheltered(first.stage, second.stage, network.stage, cut, output, middle)
        cut_is_unseen(first, cut.of_part(first.stage, network.stage), middle, first_route)
      }
    }
    :join(kind, branches) => if route is :branch(index, rest) and index < branches.size {
      branch_is_sheltered(network, kind, branches, index, cut, output)
      cut_is_unseen(
        branches[index],
        cut.of_part(branches[index].stage, network.stage),
        output,
        rest,
      )
    }
  }
}

proof fn window_misses_cut(window: Window, stage: Stage, cut: Cut, output: Int, tap: Count) {
  require Stage.new(window) returns made and made == stage
  require stage.shelters(cut, output)
  claim shifted(window.source(cut.size, output, tap), cut.start(stage))
    == window.source(cut.input_size, output + cut.skipped(stage), tap)

  has_output(stage, cut.size, output)
  scaling_keeps_order(tap, window.size - 1, window.spacing)
}

proof fn enlarging_misses_cut(
  window: EnlargingWindow,
  stage: Stage,
  cut: Cut,
  output: Int,
  tap: Count,
) {
  require Stage.enlarging(window) returns made and made == stage
  require stage.shelters(cut, output)

  spec in_job = output + cut.skipped(stage)

  claim shifted(window.source(cut.size, output, tap), cut.start(stage))
    == window.source(cut.input_size, in_job, tap)

  start = output + window.cut_before - tap * window.spacing
  input = floored(start + cut.periods * window.factor, window.factor)
  probe = Probe { purpose: :context, output: in_job, last: stage.outputs(cut.input_size) - 1 }
  enlarged_reach(window, stage, probe, input)
  scaling_keeps_order(floored(start, window.factor) + cut.periods, input, window.factor)
}

// The same piece, in the periods of a part that's given the whole's input.
spec fn Cut.of_part(self, part: Stage, whole: Stage) -> Cut {
  Cut { ..self, periods: @periods * (whole.period() / part.period()) }
}

// The piece that the second stage of a series gets, if the series gets this one.
spec fn Cut.of_second(self, first: Stage, second: Stage, whole: Stage) -> Cut {
  Cut {
    input_size: first.outputs(@input_size),
    periods: @periods * (whole.cycle().outputs / second.cycle().outputs),
    size: first.outputs(@size),
  }
}

proof fn second_is_sheltered(first: Stage, second: Stage, whole: Stage, cut: Cut, output: Int) {
  require whole.is_series_of(first, second), whole.shelters(cut, output)

  spec inner = cut.of_part(first, whole)
  spec between = cut.of_second(first, second, whole)

  claim second.shelters(between, output)
  claim inner.periods >= 0 and inner.start(first) == cut.start(whole)
  claim inner.skipped(first) == between.start(second)
    and between.skipped(second) == cut.skipped(whole)

  series_cycle(first, second, whole)
  periods_in_series(whole.cycle(), first.cycle(), second.cycle(), cut.periods)
  series_size(first, second, whole, cut.size)
  series_size(first, second, whole, cut.input_size)
  piece_is_part(first, inner)

  // The first stage's outputs for the piece go as far each way as the second's context.
  (in_job, last) = (output + cut.skipped(whole), whole.outputs(cut.input_size) - 1)
  series_exists(first, second, whole, in_job, last, inner.periods)
  has_output(first, cut.start(whole) + cut.size, second.highest(:context, in_job))
}

// A piece's outputs are among the whole input's, and end with them if the piece ends the input.
proof fn piece_is_part(stage: Stage, cut: Cut) {
  require cut.periods >= 0, stage.outputs(cut.size) > 0

  spec end = cut.start(stage) + cut.size

  require end <= cut.input_size

  claim stage.outputs(cut.size) + cut.skipped(stage) == stage.raw_outputs(end)
  claim stage.raw_outputs(end) <= stage.outputs(cut.input_size)
  claim if end == cut.input_size { stage.raw_outputs(end) == stage.outputs(cut.input_size) }

  raw_outputs_repeat(stage, cut.size, cut.periods)
  has_output(stage, cut.input_size, stage.raw_outputs(end) - 1)
}

proof fn first_is_sheltered(
  first: Stage,
  second: Stage,
  whole: Stage,
  cut: Cut,
  output: Int,
  middle: Int,
) {
  require whole.is_series_of(first, second), whole.shelters(cut, output)
  require 0 <= middle < first.outputs(cut.size)

  spec inner = cut.of_part(first, whole)
  spec in_job = output + cut.skipped(whole)

  require second.may_read(first.outputs(cut.input_size), in_job, middle + inner.skipped(first))

  claim first.shelters(inner, middle)

  second_is_sheltered(first, second, whole, cut, output)
  piece_is_part(whole, cut)
  series_size(first, second, whole, cut.input_size)
  step = Step {
    output: in_job,
    last: whole.outputs(cut.input_size) - 1,
    middle: middle + inner.skipped(first),
    last_middle: first.outputs(cut.input_size) - 1,
  }

  series_reaches(first, second, whole, :context, step)
}

proof fn branch_is_sheltered(
  network: Network,
  kind: Join,
  branches: [Network],
  index: Size,
  cut: Cut,
  output: Int,
) {
  require network.is_built(),
    network.wiring is :join(how, parts) and how == kind and parts == branches
  require index < branches.size, network.stage.shelters(cut, output)

  spec whole = network.stage
  spec branch = branches[index].stage
  spec inner = cut.of_part(branch, whole)

  claim branches[index].is_built() and branch.shelters(inner, output)
  claim inner.start(branch) == cut.start(whole) and inner.skipped(branch) == cut.skipped(whole)

  probe = Probe {
    purpose: :context,
    output: output + cut.skipped(whole),
    last: network.outputs(cut.input_size) - 1,
  }

  branch_is_enclosed(network, kind, branches, index, cut.input_size, probe)
  periods_in_multiple(whole.cycle(), branch.cycle(), cut.periods)
  sizes_agree(network, cut.input_size)
  sizes_agree(network, cut.size)
}
