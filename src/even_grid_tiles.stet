// Tiles over several axes that all read the same shape.

part of footprint

// The tiles of a GridTiling, grown along each axis as an EvenTiling's are.
pub type EvenGridTiling { ordinary: GridTiling, axes: List<EvenTiling> }
  claim @axes.size == @ordinary.axes.size
  claim every axis, tiling in @axes { tiling.ordinary == @ordinary.axes[axis] }

// Cuts a job into tiles that write what those of `tiles` do, and all read the same shape.
pub fn Grid.even_tiles(self, input_shape: [Int], tile_shape: [Int]) -> EvenGridTiling
    fails WrongAxisCount | BadSize | TooLarge {
  claim succeeds == (@tiles(input_shape, tile_shape) succeeds)
  claim if fails TooLarge(refusal) { @tiling_passes(refusal.limit, input_shape, tile_shape) }
  claim if succeeds { result.ordinary == @tiles(input_shape, tile_shape) }

  ordinary = @tiles(input_shape, tile_shape)
  axes = ordinary.axes.map(tiling => tiling.evened())
  EvenGridTiling { ordinary, axes }
}

pub fn EvenGridTiling.count(self) -> Count { @ordinary.count() }

// Returns the shape that each tile reads. It has 0 for an axis with no outputs.
pub fn EvenGridTiling.tile_input_shape(self) -> List<Int> {
  claim result.size == @axes.size
  claim every axis, size in result { size == @axes[axis].tile_input_size() }

  @axes.map(tiling => Int(tiling.tile_input_size()))
}

// Returns a tile, as its part of each axis.
pub fn EvenGridTiling.tile(self, index: Count) -> List<Tile> {
  require index < @count()

  // Each part is an even tile of its own axis, so the laws about those apply to it.
  claim result.size == @axes.size
  claim every axis, part in result {
    any along in 0..@axes[axis].count() { part == @axes[axis].tile(along) }
  }

  // It reads the shape that's reported, and writes what the ordinary tile does.
  claim every axis, part in result {
    part.input.size() == @tile_input_shape()[axis]
      and part.output == @ordinary.tile(index)[axis].output
  }

  parts = @ordinary.tile(index)
  List.filled_by(@axes.size, axis => @axes[axis].grown(parts[axis]))
}
