// The terms in which src/tiles.stet claims that a tile has all that it needs.

part of footprint

// Whether a tile has all that its outputs need, and drops what the whole job does.
spec fn Tiling.is_served_by(self, tile: Tile) -> Bool {
  @has_context_in(tile) and @stage.class_at(tile.input.size()) == @stage.class_at(@input_size)
}

// Whether a tile is a long enough piece of the input, and has the context of all its outputs.
spec fn Tiling.has_context_in(self, tile: Tile) -> Bool {
  opaque
  cut = @cut(tile)
  Tile { input, keep, output } = tile
  input.start == cut.start(@stage)
    and keep.start == output.start - cut.skipped(@stage)
    and keep.end == output.end - cut.skipped(@stage)
    and output.start < output.end <= @output_size
    and input.start + @stage.min_input_size <= input.end <= @input_size
    and (input.start == 0 or input.start <= @stage.lowest(:context, output.start, @output_size - 1))
    and (input.end == @input_size or @stage.highest(:context, output.end - 1) < input.end)
}

// A piece of an input that starts so many periods in, and has `size` positions.
spec data Cut { input_size: Int, periods: Int, size: Int }

spec fn Tiling.cut(self, tile: Tile) -> Cut {
  Cut {
    input_size: @input_size,
    periods: tile.input.start / @stage.period(),
    size: tile.input.size(),
  }
}

// The number of inputs before the piece.
spec fn Cut.start(self, stage: Stage) -> Int { @periods * stage.period() }

// The number of the whole job's outputs before the piece's first.
spec fn Cut.skipped(self, stage: Stage) -> Int { @periods * stage.cycle().outputs }

// Where a tile starts, if this is its first output.
spec fn Tiling.start_for(self, output: Int) -> Int {
  oldest = max(@stage.lowest(:context, output, @output_size - 1), 0)
  floored(min(oldest, @input_size - @stage.min_input_size), @stage.period()) * @stage.period()
}

// The last input that a tile needs, if this is its last output.
spec fn Tiling.newest_for(self, output: Int) -> Int {
  min(@stage.highest(:context, output), @input_size - 1)
}
