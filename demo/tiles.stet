// Describes a blur followed by a halving, and cuts a job into tiles.

import footprint { Stage, Window }

fn main() {
  blur = Stage(Window { size: 5, padding: :centered, fill: :reflect })
  halve = Stage(Window { size: 2, stride: 2 })
  shrink = blur.then(halve)
  Console.print("100 inputs give {shrink.output_size(100)} outputs")

  // Each tile has up to 20 of those outputs.
  tiling = shrink.tiles(100, 20)
  for index in 0..tiling.count() { Console.print("tile {index}: {tiling.tile(index)}") }
}
