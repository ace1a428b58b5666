import footprint { EnlargingWindow, Fraction, Grid, Misaligned, Span, Stage, TooLarge, Window }

test "the examples in README.md" {
  blur = Stage(Window { size: 5, padding: :centered, fill: :reflect })
  halve = Stage(Window { size: 2, stride: 2 })
  shrink = blur.then(halve)  // Or Stage.series([blur, halve]).

  expect shrink.output_size(100) == 50
  expect shrink.input_span(100, Span(10, 20)) == Span(18, 42)   // What these outputs read.
  expect shrink.output_span(100, Span(40, 41)) == Span(19, 22)  // What this input affects.
  expect "{shrink.delay()}" == "2.5"

  tiling = shrink.tiles(100, 20)  // 100 inputs, and 20 outputs in each tile.
  expect tiling.count() == 3

  tile = tiling.tile(1)
  expect tile.input == Span(38, 82) and tile.keep == Span(1, 21) and tile.output == Span(20, 40)

  batch = shrink.even_tiles(100, 20)
  expect batch.count() == 3 and batch.tile_input_size() == 44

  last = batch.tile(2)  // The ordinary tile reads 78..100.
  expect last.input == Span(56, 100) and last.keep == Span(12, 22) and last.output == Span(40, 50)

  upsample = Stage.enlarging(EnlargingWindow { size: 4, factor: 2, cut_before: 1, cut_after: 1 })
  expect upsample.output_size(10) == 20
  expect upsample.stride == Fraction(1, 2) and upsample.origin() == Fraction(-1, 4)

  interpolate = Stage.enlarging(EnlargingWindow { size: 3201, factor: 160 })
  resample = interpolate.then(Stage(Window { size: 1, stride: 147 }))
  expect resample.period() == 147
  expect resample.input_span(441, Span(200, 201)) == Span(164, 184)

  fast = Stage(Window { size: 5, anchor: :last })
  slow = Stage(Window { size: 20, anchor: :last })
  trend = Stage.side_by_side([fast, slow]) catch Misaligned(refusal) {
    expect "{refusal.crops[0]}" == "15 from the start and 0 from the end of the output"
    Stage.side_by_side([fast.cropped(refusal.crops[0]), slow.cropped(refusal.crops[1])])
  }

  expect trend.output_size(100) == 81

  double = Stage.enlarging(EnlargingWindow { size: 2, factor: 2 })
  block = Stage.trimming([Stage.identity(), halve.then(double)])
  expect block.output_size(10) == 10 and not block.drops_at(10)
  expect block.output_size(11) == 10 and block.drops_at(11)

  smooth = Stage(Window { size: 3, padding: :centered })
  expect smooth.then(halve).tiles(100, 20).tile(0).input == Span(0, 41)

  in_pairs = Stage.trimming([Stage.identity(), halve.then(double)])
  paired = Stage.series([smooth, in_pairs, halve])
  expect paired.tiles(100, 20).tile(0).input == Span(0, 42)  // Then 38..82 and 78..100.

  image = Grid([shrink, blur]).then(Grid.uniform(2, halve))
  expect image.output_shape([480, 640]) == [120, 320]
  expect image.input_region([480, 640], [Span(0, 1), Span(5, 6)]) == [Span(0, 6), Span(8, 14)]

  parts = image.tiles([480, 640], [64, 64]).tile(6)  // A Tile for each axis.
  expect parts.map(part => part.output) == [Span(64, 120), Span(64, 128)]
  expect image.even_tiles([480, 640], [64, 64]).tile_input_shape() == [260, 132]

  by_rate = EnlargingWindow { size: 1, factor: 96_000 }
  expect Stage.enlarging(by_rate) fails TooLarge { limit: :period }
}

const halving = Stage(Window { size: 2, stride: 2 })
const doubling = EnlargingWindow { size: 2, factor: 2 }

fn decoder() -> Stage { Stage.series(List.filled(3, Stage.enlarging(doubling))) }

test "a plain stage can be a constant, and one that enlarges is built from constants" {
  expect halving.then(decoder()).output_size(10) == 40
}
