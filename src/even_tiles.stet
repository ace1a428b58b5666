// Tiles that all read equally many inputs, so that they can be stacked in a batch.

part of footprint

// The tiles of a Tiling, each grown to read the same number of inputs.
pub type EvenTiling { ordinary: Tiling, size: Size }
  claim @size == @ordinary.even_size()

// Cuts a job into tiles that write what those of `tiles` do, and all read equally many inputs.
pub fn Stage.even_tiles(self, input_size: Size, tile_size: Positive) -> EvenTiling fails TooLarge {
  claim succeeds == (@tiles(input_size, tile_size) succeeds)
  claim if fails TooLarge(refusal) { refusal.limit is :outputs }
  claim if succeeds { result.ordinary == @tiles(input_size, tile_size) }

  @tiles(input_size, tile_size).evened()
}

fn Tiling.evened(take self) -> EvenTiling {
  claim result.ordinary == self

  size = @even_size()
  EvenTiling { ordinary: self, size }
}

fn Tiling.even_size(self) -> Size {
  claim if @count() == 0 { result == 0 } else { @has_room_for(result) }
  claim every index in 0..@count() { @tile(index).input.size() <= result } by {
    no_tile_is_longer(self, index)
  }

  if @count() == 0 { return 0 }

  // A tile has to start at a multiple of the period, so the last place for the longest may leave a
  // gap at the input's end. If the last tile reads into that gap, they all grow to close it.
  longest = @tile(@longest_tile()).input.size()
  gap = (@input_size - longest) % @stage.period()
  proof closed_gap_leaves_room(self, longest)
  if @tile(@count() - 1).input.end <= @input_size - gap { longest } else { longest + gap }
}

pub fn EvenTiling.count(self) -> Count { @ordinary.count() }

// Returns how many inputs each tile reads, which is 0 if there are no tiles. It's as many as the
// longest ordinary tile reads, unless the last tile couldn't then both start at a multiple of the
// period and have all its inputs. In that case it's more, by less than a period.
pub fn EvenTiling.tile_input_size(self) -> Size { @size }

pub fn EvenTiling.tile(self, index: Count) -> Tile {
  require index < @count()
  claim @is_grown_from(result, @ordinary.tile(index))

  @grown(@ordinary.tile(index))
}

// Grows an ordinary tile at its end, and moves it back by whole periods until it fits in the input.
fn EvenTiling.grown(self, tile: Tile) -> Tile {
  proved require @ordinary.is_served_by(tile), tile.input.size() <= @size
  claim @is_grown_from(result, tile)

  latest = min(tile.input.start, @ordinary.input_size - @size)
  proof moving_back_is_safe(@ordinary, tile, @size, latest / @ordinary.stage.period())
  (start, keep) = @ordinary.stage.cycle().start_and_keep(latest, tile.output)
  Tile { input: Span(start, start + @size), keep, output: tile.output }
}
