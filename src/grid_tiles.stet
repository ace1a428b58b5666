// Cutting a job over several axes into tiles.

part of footprint

// The tiles of a job, numbered from 0 with the last axis changing fastest.
pub type GridTiling { axes: List<Tiling>, tile_count: Count }
  claim @tile_count == tiles_in(@axes)

// Cuts a job into tiles whose outputs have the shape `tile_shape`, or less at the end of an axis.
pub fn Grid.tiles(self, input_shape: [Int], tile_shape: [Int]) -> GridTiling
    fails WrongAxisCount | BadSize | TooLarge {
  claim succeeds == @can_be_tiled(input_shape, tile_shape)
  claim if fails TooLarge(refusal) { @tiling_passes(refusal.limit, input_shape, tile_shape) }
  claim if succeeds {
    result.axes.size == @axes.size and every axis, tiling in result.axes {
      tiling == @axes[axis].tiles(input_shape[axis], tile_shape[axis])
    }
  }

  @check_shape(input_shape, 0, max_size)
  @check_shape(tile_shape, 1, Int.max_value())
  axes = List.filled_by(@axes.size, axis => @axes[axis].tiles(input_shape[axis], tile_shape[axis]))
  GridTiling { axes, tile_count: count_tiles(axes) }
}

fn count_tiles(axes: [Tiling]) -> Count fails TooLarge {
  claim succeeds == (tiles_in(axes) < 1 << 63)
  claim if fails refusal { refusal.limit is :tiles }
  claim if succeeds { result == tiles_in(axes) }

  // This comes first, since the other axes' product could overflow before it met the zero.
  if axes.any(tiling => tiling.count() == 0) { return 0 }

  var count: Count = 1
  for axis, tiling in axes {
    invariant count == tiles_in(axes[..axis])

    proof later_axes_only_add_tiles(axes, axis + 1)
    count = count.checked_mul(tiling.count()) else fail TooLarge { limit: :tiles }
  }

  count
}

pub fn GridTiling.count(self) -> Count { @tile_count }

// Returns a tile, as its part of each axis.
pub fn GridTiling.tile(self, index: Count) -> List<Tile> {
  require index < @count()

  // Each part is a tile of its own axis, so the laws about those apply to it.
  claim result.size == @axes.size
  claim every axis, part in result {
    any along in 0..@axes[axis].count() { part == @axes[axis].tile(along) }
  }

  // It writes the outputs that it owns, and nothing else.
  claim every point: List<Count> {
    writes(result, point) == (is_output(@axes, point) and index == owner(@axes, point))
  }

  var parts = List<Tile>(), rest = index
  for axis, tiling in reverse @axes {
    invariant rest < tiles_in(@axes[..axis]) and axis + parts.size == @axes.size
    invariant every at, done in parts {
      any along in 0..@axes[axis + at].count() { done == @axes[axis + at].tile(along) }
    }

    // The index owns a point just if the parts so far write it, and `rest` owns its other axes.
    invariant every point: List<Count> { is_split(@axes, axis, index, rest, parts, point) }

    part = tiling.tile(rest % tiling.count())
    prove every point: List<Count> {
      is_split(@axes, axis, index, rest / tiling.count(), [part] + parts, point)
    } by {
      split_one_more(@axes, axis, index, rest, part, parts, point)
    }

    parts.insert(0, part)
    rest /= tiling.count()
  }

  parts
}

// Whether both shapes are valid, and an Int can count the outputs and the tiles.
spec fn Grid.can_be_tiled(self, input_shape: [Int], tile_shape: [Int]) -> Bool {
  if not @can_count(input_shape) or tile_shape.size != @axes.size { return false }
  if any size in tile_shape { size < 1 } { return false }

  axes = range_list(0, @axes.size)
  tiles_in(axes.map(axis => @axes[axis].tiles(input_shape[axis], tile_shape[axis]))) < 1 << 63
}

// Whether the shapes are valid, and their tiling is past this limit.
spec fn Grid.tiling_passes(self, limit: Limit, input_shape: [Int], tile_shape: [Int]) -> Bool {
  match limit {
    :outputs => @overflows(input_shape)
    :tiles => @can_count(input_shape)
      and tile_shape.size == @axes.size
      and (every size in tile_shape { size >= 1 })
      and not @can_be_tiled(input_shape, tile_shape)
    :period | :distance | :fraction => false
  }
}
