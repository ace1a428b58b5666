// Finding a job's longest tile, in a time that depends on the period and not on the input's size.
//
// From one tile to a later one with the same place in the period, the start moves by at most the
// periods between them. The end moves by all of them, so the later tile is no shorter, unless the
// end has stalled. It does that at two positions: the furthest that padding copies from at the
// input's start, and the input's last. While it's stalled, the tiles only get shorter. So the
// longest is the first tile to reach one of those two, or one of the few before that.

part of footprint

// Returns the index of a tile that reads as many inputs as any does.
fn Tiling.longest_tile(self) -> Count {
  require @count() > 0
  claim result < @count()
  claim every index in 0..@count() { @bare_length(index) <= @bare_length(result) }

  geometry = @stage.cyclic()
  (context, last_input) = (geometry.context, @input_size - 1)
  first_stall = context.first_to_reach(min(context.last_at_start, last_input))
  last_stall = context.first_to_reach(last_input)
  (early, late) = (@longest_near(first_stall), @longest_near(last_stall))
  longest = if @bare_size(early) < @bare_size(late) { late } else { early }

  proof same_first_to_reach(geometry, @stage, min(context.last_at_start, last_input), first_stall)
  proof same_first_to_reach(geometry, @stage, last_input, last_stall)
  prove every index in 0..@count() { @bare_length(index) <= @bare_length(longest) } by {
    longest_is_near_a_stall(self, first_stall, last_stall, @bare_length(longest), index)
  }

  longest
}

// Returns the longest of the tile that's nearest to this output, and of enough tiles before it to
// have every place in the period that any tile has.
fn Tiling.longest_near(self, output: i128) -> Count {
  require @count() > 0
  claim result < @count() and @is_bounded_near(output, @bare_length(result))

  nearest = Int(output.clamp(0, @output_size - 1)) / @tile_size
  var longest = nearest
  for index in max(nearest - @stage.cycle().outputs, 0)..nearest {
    invariant 0 <= longest <= nearest and @bare_length(nearest) <= @bare_length(longest)
    invariant every done in max(nearest - @stage.cycle().outputs, 0)..index {
      @bare_length(done) <= @bare_length(longest)
    }

    if @bare_size(index) > @bare_size(longest) { longest = index }
  }

  longest
}

// Lengthening a tile for its drops takes a search of the period, and never makes it overtake
// another. So tiles are compared without it.
fn Tiling.bare_size(self, index: Count) -> Count {
  require index < @count()
  claim result == @bare_length(index)

  @bare_tile(@outputs_of(index)).input.size()
}

// Returns the first output that reaches this position or a later one, which may be negative.
fn CyclicReach.first_to_reach(self, position: Int) -> i128 {
  claim @highest(result - 1) < position <= @highest(result) by {
    is_counted(@last, position, result)
  }

  by_copies = @last_ever.first_to_reach(position)
  if position <= @last_at_start { return by_copies }
  max(by_copies, @last.first_to_reach(position))
}
