// Tiles cover each output once, leave no seams, and overlap no more than they have to.

part of footprint

// Each output is written by one tile and no other, and no tile writes anything else.
pub proof fn tiles_cover_once(stage: Stage, input_size: Size, tile_size: Positive, output: Count) {
  spec tiling = stage.tiles(input_size, tile_size)
  spec is_output = output < stage.output_size(input_size)
  spec owner = output / tile_size

  claim if is_output { owner < tiling.count() }
  claim every index in 0..tiling.count() {
    tiling.tile(index).output.has(output) == (is_output and index == owner)
  }
}

// Running the network on a tile's input gives all the outputs that the tile keeps. Every route from
// one of them leads to the same input as it does in the whole job, or ends in the same window's
// constant padding.
pub proof fn tiles_have_no_seams(
  network: Network,
  input_size: Size,
  tile_size: Positive,
  index: Count,
  offset: Count,
  route: Route,
) {
  require network.is_built(), index < network.stage.tiles(input_size, tile_size).count()

  spec tile = network.stage.tiles(input_size, tile_size).tile(index)

  claim tile.input.end <= input_size and tile.keep.size() == tile.output.size()
  claim tile.keep.end <= network.outputs(tile.input.size())
  claim if offset < tile.output.size() {
    shifted(network.source(tile.input.size(), tile.keep.start + offset, route), tile.input.start)
      == network.source(input_size, tile.output.start + offset, route)
  }

  claim if offset < tile.output.size() {
    network.steps(tile.input.size(), tile.keep.start + offset, route)
      == network.steps(input_size, tile.output.start + offset, route)
  }

  piece = network.stage.tiles(input_size, tile_size).tile(index)
  sizes_agree(network, piece.input.size())
  tile_shelters(network.stage, input_size, piece.output, piece.keep.end - 1)
  if offset < piece.output.size() {
    tile_shelters(network.stage, input_size, piece.output, piece.keep.start + offset)
    cut_is_unseen(network, piece.cut(input_size), piece.keep.start + offset, route)
  }
}

// Without crops, a tile that's clear of the edges takes just the span behind its outputs, and less
// than a stride more at the start.
pub proof fn tiles_take_no_more_than_their_span(
  network: Network,
  input_size: Size,
  tile_size: Positive,
  index: Count,
) {
  require network.is_built(), not network.has_crops()
  require index < network.stage.tiles(input_size, tile_size).count()

  spec stage = network.stage
  spec tile = stage.tiles(input_size, tile_size).tile(index)
  spec span = stage.input_span(input_size, tile.output)

  claim if span.start > 0 and span.end < input_size {
    tile.input.end == span.end and span.start - stage.period() < tile.input.start <= span.start
  }

  context_is_read(network)
  outputs = network.stage.tiles(input_size, tile_size).tile(index).output
  tile_hugs_its_span(network.stage, input_size, outputs)
}

spec fn Network.has_crops(self) -> Bool {
  match @wiring {
    :window(_) => false
    :crop(before, after) => before > 0 or after > 0
    :series(first, second) => first.has_crops() or second.has_crops()
    :side_by_side(branches) => any branch in branches { branch.has_crops() }
  }
}

spec fn Stage.needs_only_its_reads(self) -> Bool {
  @steady().context == @steady().reads
    and @min_input_size <= @steady().reads.last - @steady().reads.first + 1
}

proof fn context_is_read(network: Network) {
  require network.is_built(), not network.has_crops()
  claim network.stage.needs_only_its_reads()

  match network.wiring {
    :window(_) | :crop(_, _) => {}
    :series(first, second) => {
      context_is_read(first)
      context_is_read(second)
    }
    :side_by_side(branches) => {
      prove every branch in branches { branch.stage.needs_only_its_reads() } by {
        context_is_read(branch)
      }
    }
  }
}

proof fn tile_hugs_its_span(stage: Stage, input_size: Size, outputs: Span) {
  require stage.needs_only_its_reads(), outputs.start < outputs.end <= stage.output_size(input_size)

  spec tile = stage.tiles(input_size, 1).tile_for(outputs)
  spec span = stage.input_span(input_size, outputs)

  claim if span.start > 0 and span.end < input_size {
    tile.input.end == span.end and span.start - stage.period() < tile.input.start <= span.start
  }
}

spec fn shifted(position: Int?, distance: Int) -> Int? { (try position) + distance }

// A piece of an input that starts `skipped` strides in, and has `size` positions.
spec data Cut { input_size: Int, skipped: Int, size: Int }

spec fn Tile.cut(self, input_size: Int) -> Cut {
  Cut { input_size, skipped: @output.start - @keep.start, size: @input.size() }
}

// Whether the piece gives this output, and has its context at each end that isn't the input's own.
spec fn Stage.shelters(self, cut: Cut, output: Int) -> Bool {
  start = cut.skipped * @period()
  end = start + cut.size
  base = (output + cut.skipped) * @period()
  cut.skipped >= 0
    and end <= cut.input_size
    and 0 <= output < @outputs(cut.size)
    and (cut.skipped == 0 or start <= @steady().context.lowest(base, @base_of_last(cut.input_size)))
    and (end == cut.input_size or @steady().context.highest(base) < end)
}

proof fn tile_shelters(stage: Stage, input_size: Size, outputs: Span, kept: Int) {
  require outputs.start < outputs.end <= stage.output_size(input_size)

  spec tile = stage.tiles(input_size, 1).tile_for(outputs)

  claim tile.input.start == tile.cut(input_size).skipped * stage.period()
  claim if tile.keep.start <= kept < tile.keep.end { stage.shelters(tile.cut(input_size), kept) }

  cut = stage.tiles(input_size, 1).tile_for(outputs).cut(input_size)
  has_output(stage, cut.size, kept)
  scaling_keeps_order(kept + cut.skipped, outputs.end - 1, stage.period())
}

// A sheltered output can't tell the piece from the whole input.
proof fn cut_is_unseen(network: Network, cut: Cut, output: Int, route: Route) {
  require network.is_built(), network.stage.shelters(cut, output)
  claim shifted(network.source(cut.size, output, route), cut.skipped * network.stage.period())
    == network.source(cut.input_size, output + cut.skipped, route)

  claim network.steps(cut.size, output, route)
    == network.steps(cut.input_size, output + cut.skipped, route)

  sizes_agree(network, cut.size)
  match network.wiring {
    :window(window) => if route is :tap(tap) {
      window_misses_cut(window, network.stage, cut, output, tap)
    }
    :crop(_, _) => {}
    :series(first, second) => if route is :series(first_route, second_route) {
      between = cut.after(first.stage)
      sizes_agree(first, cut.size)
      sizes_agree(first, cut.input_size)
      second_is_sheltered(first.stage, second.stage, network.stage, cut, output)
      cut_is_unseen(second, between, output, second_route)
      source_is_read(second, between.size, output, second_route)
      source_is_read(second, between.input_size, output + cut.skipped, second_route)
      if second.source(between.size, output, second_route) is some(middle) {
        first_is_sheltered(first.stage, second.stage, network.stage, cut, output, middle)
        cut_is_unseen(
          first,
          Cut { ..cut, skipped: cut.skipped * second.stage.period() },
          middle,
          first_route,
        )
      }
    }
    :side_by_side(branches) => if route is :branch(index, rest) and index < branches.size {
      branch_has_all_outputs(network, branches, index, cut.size)
      sizes_agree(branches[index], cut.size)
      cut_is_unseen(branches[index], cut, output, rest)
    }
  }
}

proof fn window_misses_cut(window: Window, stage: Stage, cut: Cut, output: Int, tap: Count) {
  require Stage.new(window) returns made and made == stage
  require stage.shelters(cut, output)
  claim shifted(window.source(cut.size, output, tap), cut.skipped * stage.period())
    == window.source(cut.input_size, output + cut.skipped, tap)

  has_output(stage, cut.size, output)
  scaling_keeps_order(tap, window.size - 1, window.spacing)
}

// The piece that the second stage of a series gets, if the series gets this one.
spec fn Cut.after(self, first: Stage) -> Cut {
  Cut { ..self, input_size: first.outputs(@input_size), size: first.outputs(@size) }
}

proof fn second_is_sheltered(first: Stage, second: Stage, whole: Stage, cut: Cut, output: Int) {
  require first.then(second) returns made and made == whole
  require whole.shelters(cut, output)
  claim second.shelters(cut.after(first), output)

  between = cut.after(first)
  series_size(first, second, whole, cut.size)
  has_output(first, cut.input_size, cut.skipped * second.period() + between.size - 1)
  has_output(first, cut.input_size, cut.skipped * second.period() + between.size)
}

proof fn first_is_sheltered(
  first: Stage,
  second: Stage,
  whole: Stage,
  cut: Cut,
  output: Int,
  middle: Int,
) {
  require first.then(second) returns made and made == whole
  require whole.shelters(cut, output)
  require 0 <= middle < first.outputs(cut.size)
  require second.may_read(
    first.outputs(cut.input_size),
    output + cut.skipped,
    middle + cut.skipped * second.period(),
  )
  claim first.shelters(Cut { ..cut, skipped: cut.skipped * second.period() }, middle)
  claim cut.skipped * second.period() * first.period() == cut.skipped * whole.period()
}
