// Cutting a job over several axes into tiles.

part of footprint

// The tiles of a job, numbered from 0 with the last axis changing fastest.
pub type GridTiling { axes: List<Tiling>, tile_count: Count }
  claim @tile_count == 0 or every tiling in @axes { tiling.count() > 0 }

// Cuts a job into tiles whose outputs have the shape `tile_shape`, or less at the end of an axis.
pub fn Grid.tiles(self, input_shape: [Int], tile_shape: [Int]) -> GridTiling
    fails WrongAxisCount | BadSize | TooLarge {
  @check_shape(input_shape, 0, max_size)
  @check_shape(tile_shape, 1, Int.max_value())
  axes = List.filled_by(@axes.size, axis => @axes[axis].tiles(input_shape[axis], tile_shape[axis]))
  GridTiling { axes, tile_count: count_tiles(axes) }
}

fn count_tiles(axes: [Tiling]) -> Count fails TooLarge {
  claim if succeeds and result > 0 {
    every tiling in axes { tiling.count() > 0 }
  }

  // This comes first, since the other axes' product could overflow before it met the zero.
  if axes.any(tiling => tiling.count() == 0) { return 0 }

  var count: Count = 1
  for tiling in axes {
    count = count.checked_mul(tiling.count()) else fail TooLarge {}
  }

  count
}

pub fn GridTiling.count(self) -> Count { @tile_count }

// Returns a tile, as its part of each axis.
pub fn GridTiling.tile(self, index: Count) -> List<Tile> {
  require index < @count()

  var parts = List<Tile>(), rest = index
  for tiling in reverse @axes {
    parts.insert(0, tiling.tile(rest % tiling.count()))
    rest /= tiling.count()
  }

  parts
}
