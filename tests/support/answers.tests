// Shorthands for asking a stage something, and getting an answer that's easy to compare.

import footprint { Crop, Misaligned, Span, Stage, Tile }

// Returns the span of inputs behind one output.
pub fn reads(stage: Stage, input_size: Size, output: Int) -> Span {
  stage.input_span(input_size, Span(output, output + 1))
}

pub fn summary(stage: Stage) -> Text {
  "stride {stage.stride}, origin {stage.origin()}, period {stage.period()}, "
    + "extent {stage.extent()}, delay {stage.delay()}"
}

pub fn all_tiles(stage: Stage, input_size: Size, tile_size: Int) -> List<Tile> {
  tiling = stage.tiles(input_size, tile_size)
  List.filled_by(tiling.count(), index => tiling.tile(index))
}

pub fn all_even_tiles(stage: Stage, input_size: Size, tile_size: Int) -> List<Tile> {
  tiling = stage.even_tiles(input_size, tile_size)
  List.filled_by(tiling.count(), index => tiling.tile(index))
}

pub fn printed_tiles(stage: Stage, input_size: Size, tile_size: Int) -> List<Text> {
  all_tiles(stage, input_size, tile_size).map(tile => "{tile}")
}

// Returns the number of inputs that an even tiling reports, and its tiles.
pub fn printed_even_tiling(stage: Stage, input_size: Size, tile_size: Int) -> (Int, List<Text>) {
  tiles = all_even_tiles(stage, input_size, tile_size)
  (stage.even_tiles(input_size, tile_size).tile_input_size(), tiles.map(tile => "{tile}"))
}

// Returns the message that the branches are refused with, or "accepted".
pub fn refusal(branches: [Stage]) -> Text {
  _ = Stage.side_by_side(branches) catch problem { return "{problem}" }
  "accepted"
}

// Returns the crops that come with a refusal, or empty ones if the branches are accepted.
pub fn suggested_crops(branches: [Stage]) -> List<Crop> {
  _ = Stage.side_by_side(branches) catch Misaligned(refusal) { return refusal.crops }
  List.filled(branches.size, Crop {})
}

// Does the same for the trimming join.
pub fn trimming_crops(branches: [Stage]) -> List<Crop> {
  _ = Stage.trimming(branches) catch Misaligned(refusal) { return refusal.crops }
  List.filled(branches.size, Crop {})
}
