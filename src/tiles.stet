// Cutting a job along one axis into tiles that can be run separately.

part of footprint

// One piece of a job. Run the stages on just `input`, with their usual padding, as if it were all
// there is. The part `keep` of what comes out is the part `output` of the whole job's result.
pub data Tile { input: Span, keep: Span, output: Span }

pub Tile is Shown {
  fn text(self) -> Text { "read {@input}, keep {@keep}, write {@output}" }
}

// The tiles of a job, numbered from 0. Each is worked out when it's asked for.
pub type Tiling { stage: Stage, input_size: Size, output_size: Count, tile_size: Positive }
  claim @output_size == @stage.outputs(@input_size)

// Cuts a job into tiles of `tile_size` outputs each. The last may have fewer.
pub fn Stage.tiles(self, input_size: Size, tile_size: Positive) -> Tiling fails TooLarge {
  claim succeeds == (@output_size(input_size) succeeds)
  claim if fails TooLarge(refusal) { refusal.limit is :outputs }
  claim if succeeds {
    result.stage == self and result.input_size == input_size and result.tile_size == tile_size
  }

  Tiling { stage: self, input_size, output_size: @output_size(input_size), tile_size }
}

pub fn Tiling.count(self) -> Count { @output_size.ceil_div(@tile_size) }

pub fn Tiling.tile(self, index: Count) -> Tile {
  require index < @count()
  claim @is_served_by(result)

  @tile_for(@outputs_of(index))
}

fn Tiling.outputs_of(self, index: Count) -> Span {
  require index < @count()

  start = index * @tile_size
  Span(start, start + min(@tile_size, @output_size - start))
}

fn Tiling.tile_for(self, output: Span) -> Tile {
  require output.start < output.end <= @output_size
  claim result.output == output and @is_served_by(result)

  tile = @bare_tile(output)
  drops = @stage.drops else return tile

  // The rest of the input drops what the whole job does, so this never goes past its end.
  Span { start, end } = tile.input
  proof shortfall_matches(@stage, drops, end - start, @input_size, @cut(tile).periods)
  Tile { ..tile, input: Span(start, end + drops.shortfall(end - start, @input_size)) }
}

// Returns the tile for some outputs, before it's lengthened to drop what the whole job does.
fn Tiling.bare_tile(self, output: Span) -> Tile {
  require output.start < output.end <= @output_size
  claim result.output == output and @has_context_in(result)
  claim result.input.start == @start_for(output.start)
  claim result.input.end
    == max(@newest_for(output.end - 1) + 1, result.input.start + @stage.min_input_size)

  (oldest, newest) = match @stage.geometry {
    :steady(steady) => steady.reached(steady.context, output, @output_size)
    :cyclic(cyclic, _) => cyclic.context.reached(output, @output_size)
  }

  // The tile starts early enough to give the first output its context, and to be a long enough
  // input.
  latest = Int(min(max(oldest, 0), @input_size - @stage.min_input_size))
  proof context_starts_in_time(@stage, output.start, @output_size - 1, latest / @stage.period())
  proof multiple_divides(latest / @stage.period(), @stage.period())
  (start, keep) = @stage.cycle().start_and_keep(latest, output)

  end = Int(min(max(newest + 1, start + @stage.min_input_size), @input_size))
  Tile { input: Span(start, end), keep, output }
}

// Returns the last start for a tile that's no later than `latest`, and where these outputs then are
// among the tile's own. It starts a whole number of periods in, so that its windows fall where the
// job's do.
fn Cycle.start_and_keep(self, latest: Size, output: Span) -> (Size, Span) {
  proved require latest / @inputs * @outputs <= output.start

  periods = latest / @inputs
  skipped = periods * @outputs
  (periods * @inputs, Span(output.start - skipped, output.end - skipped))
}
