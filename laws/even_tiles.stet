// Even tiles all read the same amount, and keep the laws of ordinary tiles.

part of footprint

// Each tile reads the number of inputs that's reported, all of them inside the input. It writes
// what the ordinary tile does, so even tiles also cover each output once.
pub proof fn even_tiles_read_equally(even: EvenTiling, index: Count) {
  claim even.count() == even.ordinary.count()
  claim (even.tile_input_size() == 0) == (even.ordinary.output_size == 0)
  claim if index < even.count() {
    tile = even.tile(index)
    tile.input.size() == even.tile_input_size()
      and tile.input.end <= even.ordinary.input_size
      and tile.output == even.ordinary.tile(index).output
  }
}

pub proof fn even_tiles_have_no_seams(
  network: Network,
  even: EvenTiling,
  index: Count,
  offset: Count,
  route: Route,
) {
  require network.is_built(), even.ordinary.stage == network.stage, index < even.count()

  spec input_size = even.ordinary.input_size
  spec tile = even.tile(index)

  claim tile.input.start % network.stage.period() == 0
  claim network.is_seamless(input_size, tile, offset, route)
  claim network.drops_alike(tile.input.size(), input_size)

  served_tile_has_no_seams(network, even.ordinary, tile, offset, route)
  sizes_agree(network, tile.input.size())
  classes_are_right(network, tile.input.size(), input_size)
}

// The tiles read as much as the longest ordinary one, if that much can hold the last tile's end
// from any multiple of the period. Otherwise they read less than a period more.
pub proof fn even_tiles_match_the_longest(even: EvenTiling, periods: Count) {
  require even.count() > 0

  spec ordinary = even.ordinary
  spec period = ordinary.stage.period()
  spec longest = ordinary.tile(ordinary.longest_tile()).input.size()
  spec last = ordinary.tile(even.count() - 1)

  claim longest <= even.tile_input_size() < longest + period
  claim if last.input.end <= periods * period + longest <= ordinary.input_size {
    even.tile_input_size() == longest
  }

  scaling_keeps_order(periods, (ordinary.input_size - longest) / period, period)
}

// A tile starts where the ordinary one does if it fits there, and otherwise as late as it can.
pub proof fn even_tiles_grow_at_their_end(even: EvenTiling, index: Count) {
  require index < even.count()

  spec input_size = even.ordinary.input_size
  spec start = even.ordinary.tile(index).input.start

  claim if start + even.tile_input_size() <= input_size {
    even.tile(index).input.start == start
  } else {
    even.tile(index).input.end > input_size - even.ordinary.stage.period()
  }
}

// Whether a tile of this size drops what the whole job does, and has the last output's context when
// it starts at the last multiple of the period where it fits.
spec fn Tiling.has_room_for(self, size: Int) -> Bool {
  size <= @input_size
    and @stage.class_at(size) == @stage.class_at(@input_size)
    and @newest_for(@output_size - 1) < @input_size - (@input_size - size) % @stage.period()
}

spec fn EvenTiling.is_grown_from(self, tile: Tile, ordinary: Tile) -> Bool {
  @ordinary.is_served_by(tile) and tile.output == ordinary.output and tile.input.size() == @size
}

proof fn closed_gap_leaves_room(tiling: Tiling, size: Int) {
  require size <= tiling.input_size

  spec closed = size + (tiling.input_size - size) % tiling.stage.period()

  claim tiling.has_room_for(closed)

  // It's shorter than the input by whole periods, so it drops the same.
  class_repeats(tiling.stage, closed, (tiling.input_size - size) / tiling.stage.period())
}

// A grown tile skips no more outputs than it did, and still goes as far as its context.
proof fn moving_back_is_safe(tiling: Tiling, tile: Tile, size: Int, periods: Int) {
  spec cycle = tiling.stage.cycle()
  spec end = periods * cycle.inputs + size

  require tiling.is_served_by(tile), tile.input.size() <= size, tiling.has_room_for(size)
  require periods == min(tile.input.start, tiling.input_size - size) / cycle.inputs

  claim 0 <= periods * cycle.inputs <= tile.input.start
  claim 0 <= periods * cycle.outputs <= tile.output.start
  claim tiling.newest_for(tile.output.end - 1) < end <= tiling.input_size

  scaling_keeps_order(periods, tiling.cut(tile).periods, cycle.outputs)
  reach_rises(tiling.stage, :context, tile.output.end - 1, tiling.output_size - 1, 0, 0)
}
