// Tiles over several axes that all read the same shape.

part of footprint

// The tiles of a GridTiling, grown along each axis as an EvenTiling's are.
pub type EvenGridTiling { ordinary: GridTiling, axes: List<EvenTiling> }

// Cuts a job into tiles that write what those of `tiles` do, and all read the same shape.
pub fn Grid.even_tiles(self, input_shape: [Int], tile_shape: [Int]) -> EvenGridTiling
    fails WrongAxisCount | BadSize | TooLarge {
  ordinary = @tiles(input_shape, tile_shape)
  axes = ordinary.axes.map(tiling => tiling.evened())
  EvenGridTiling { ordinary, axes }
}

pub fn EvenGridTiling.count(self) -> Count { @ordinary.count() }

// Returns the shape that each tile reads. It has 0 for an axis with no outputs.
pub fn EvenGridTiling.tile_input_shape(self) -> List<Int> {
  @axes.map(tiling => Int(tiling.tile_input_size()))
}

// Returns a tile, as its part of each axis.
pub fn EvenGridTiling.tile(self, index: Count) -> List<Tile> {
  require index < @count()

  parts = @ordinary.tile(index)
  List.filled_by(@axes.size, axis => @axes[axis].grown(parts[axis]))
}
