// No tile is longer than the one that's found by looking at just a few.

part of footprint

pub proof fn no_tile_is_longer(tiling: Tiling, index: Count) {
  require index < tiling.count()
  claim tiling.tile(index).input.size() <= tiling.tile(tiling.longest_tile()).input.size()

  longest = tiling.longest_tile()
  lengthening_is_least(tiling, longest, 0)
  lengthening_is_least(tiling, index, tiling.tile(longest).input.size())
}

// A tile is lengthened no further than to any size that drops what the whole job does.
proof fn lengthening_is_least(tiling: Tiling, index: Count, size: Size) {
  require index < tiling.count()

  spec bare = tiling.bare_length(index)

  claim bare <= tiling.tile(index).input.size()
  claim if bare <= size
      and tiling.stage.class_at(size) == tiling.stage.class_at(tiling.input_size) {
    tiling.tile(index).input.size() <= size
  }
}

spec fn Tiling.last_output(self, index: Int) -> Int {
  min(index * @tile_size + @tile_size, @output_size) - 1
}

// This is `bare_size`, in terms of the stage's geometry.
spec fn Tiling.bare_length(self, index: Int) -> Int {
  opaque
  max(@newest_for(@last_output(index)) + 1 - @start_for(index * @tile_size), @stage.min_input_size)
}

// The furthest position that padding at the input's start can copy from.
spec fn Stage.last_copied(self) -> Int {
  match @geometry {
    :steady(steady) => steady.context.last_at_start
    :cyclic(cyclic, _) => cyclic.context.last_at_start
  }
}

spec fn Stage.is_first_to_reach(self, position: Int, output: Int) -> Bool {
  @highest(:context, output - 1) < position <= @highest(:context, output)
}

proof fn same_first_to_reach(cyclic: Cyclic, stage: Stage, position: Int, output: Int) {
  require cyclic.describes(stage)
  require cyclic.context.highest(output - 1) < position <= cyclic.context.highest(output)
  claim stage.is_first_to_reach(position, output)
  claim stage.last_copied() == cyclic.context.last_at_start

  same_reach(cyclic, stage, :context, output - 1, 0)
  same_reach(cyclic, stage, :context, output, 0)
}

spec fn Tiling.nearest_to(self, output: Int) -> Int {
  max(min(output, @output_size - 1), 0) / @tile_size
}

// Whether none of the tiles that `longest_near` looks at is longer than this.
spec fn Tiling.is_bounded_near(self, output: Int, bound: Int) -> Bool {
  nearest = @nearest_to(output)
  every index in max(nearest - @stage.cycle().outputs, 0)..nearest + 1 {
    @bare_length(index) <= bound
  }
}

// A tile after its stall is no longer than the first there. One that's well before its stall is no
// longer than a later one, and so on until the stall is near.
proof fn longest_is_near_a_stall(
  tiling: Tiling,
  first_stall: Int,
  last_stall: Int,
  bound: Int,
  index: Int,
) {
  spec last_input = tiling.input_size - 1
  spec last_copied = min(tiling.stage.last_copied(), last_input)

  require 0 <= index < tiling.count()
  require tiling.stage.is_first_to_reach(last_copied, first_stall)
  require tiling.stage.is_first_to_reach(last_input, last_stall)
  require tiling.is_bounded_near(first_stall, bound), tiling.is_bounded_near(last_stall, bound)

  claim tiling.bare_length(index) <= bound

  decreases tiling.count() - index

  is_early = tiling.newest_for(tiling.last_output(index)) <= last_copied
  position = if is_early { last_copied } else { last_input }
  stall = if is_early { first_stall } else { last_stall }
  later = index + tiling.stage.cycle().outputs
  if index > tiling.nearest_to(stall) {
    stalled_tiles_shrink(tiling, position, stall, index)
  } else if later < tiling.nearest_to(stall) {
    moving_tiles_grow(tiling, position, stall, index)
    longest_is_near_a_stall(tiling, first_stall, last_stall, bound, later)
  }
}

proof fn stalled_tiles_shrink(tiling: Tiling, position: Int, stall: Int, index: Int) {
  spec nearest = tiling.nearest_to(stall)

  require tiling.stage.is_first_to_reach(position, stall), nearest < index < tiling.count()
  require tiling.newest_for(tiling.last_output(index)) <= position

  claim tiling.bare_length(index) <= tiling.bare_length(nearest)

  reach_rises(tiling.stage, :context, stall, tiling.last_output(nearest), 0, 0)
  starts_rise(tiling, nearest * tiling.tile_size, index * tiling.tile_size)
}

proof fn moving_tiles_grow(tiling: Tiling, position: Int, stall: Int, index: Int) {
  spec stage = tiling.stage
  spec later = index + stage.cycle().outputs

  require stage.is_first_to_reach(position, stall), position < tiling.input_size
  require 0 <= index, later < tiling.nearest_to(stall)
  require position <= stage.last_copied()
    or stage.last_copied() < tiling.newest_for(tiling.last_output(index))

  claim tiling.bare_length(index) <= tiling.bare_length(later)

  // Both tiles are full, so they're as many periods apart as a tile has outputs.
  periods = tiling.tile_size
  prove later * periods + periods <= min(stall, tiling.output_size - 1)
  reach_rises(stage, :context, tiling.last_output(later), stall - 1, 0, 0)
  context_repeats(stage, tiling.last_output(index), 0, periods)
  starts_keep_pace(tiling, index * tiling.tile_size, periods)
}

proof fn starts_rise(tiling: Tiling, low: Int, high: Int) {
  require low <= high
  claim tiling.start_for(low) <= tiling.start_for(high)

  reach_rises(tiling.stage, :context, low, high, tiling.output_size - 1, tiling.output_size - 1)
}

proof fn starts_keep_pace(tiling: Tiling, output: Int, periods: Int) {
  require periods >= 0
  claim tiling.start_for(output + periods * tiling.stage.cycle().outputs)
    <= tiling.start_for(output) + periods * tiling.stage.period()

  context_repeats(tiling.stage, output, tiling.output_size - 1, periods)
}

// Some periods later, a context starts at most that much later. It ends just that much later,
// unless it stalls on the way.
proof fn context_repeats(stage: Stage, output: Int, last: Int, periods: Int) {
  require periods >= 0

  spec later = output + periods * stage.cycle().outputs
  spec shift = periods * stage.period()
  spec from = stage.highest(:context, output)
  spec to = stage.highest(:context, later)

  claim stage.lowest(:context, later, last) <= stage.lowest(:context, output, last) + shift
  claim if to < stage.last_copied() or stage.last_copied() < from { to == from + shift }

  if stage.geometry is :cyclic(cyclic, _) {
    height_repeats(cyclic.context.first, output, periods)
    height_repeats(cyclic.context.first_ever, output, periods)
    height_repeats(cyclic.context.last, output, periods)
    height_repeats(cyclic.context.last_ever, output, periods)
  }
}
