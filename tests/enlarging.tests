import footprint { Crop, EnlargingWindow, Fraction, Grid, Span, Stage }
import ./support/answers { printed_tiles, reads, summary }
import ./support/stages { double, enlarge, halve, resampler }

test "a window of 4 doubles the size, once it's cut at each end" {
  stage = Stage.enlarging(EnlargingWindow { size: 4, factor: 2, cut_before: 1, cut_after: 1 })
  expect stage.output_size(10) == 20 and stage.output_size(0) == 0
  expect summary(stage) == "stride 0.5, origin -1/4, period 1, extent 2, delay 3/4"
  expect stage.lookahead() == Fraction(1, 2)
  expect reads(stage, 10, 5) == Span(2, 4)
  expect stage.output_span(10, Span(3, 4)) == Span(5, 9)
}

test "a window of 3 doubles the size with an extra output" {
  window = EnlargingWindow { size: 3, factor: 2, extra: 1, cut_before: 1, cut_after: 1 }
  stage = Stage.enlarging(window)
  expect stage.output_size(10) == 20
  expect stage.origin() == Fraction(0) and stage.delay() == Fraction(1, 2)
  expect reads(stage, 10, 4) == Span(2, 3)
  expect reads(stage, 10, 5) == Span(2, 4)
  expect reads(stage, 10, 19) == Span(9, 10)
}

test "spaced taps spread each input further" {
  stage = Stage.enlarging(EnlargingWindow { size: 3, factor: 2, spacing: 2 })
  expect stage.origin() == Fraction(-1) and stage.output_size(5) == 13
  expect reads(stage, 5, 4) == Span(0, 3)
  expect reads(stage, 5, 12) == Span(4, 5)
}

test "an input can lie at its window's last tap" {
  stage = Stage.enlarging(EnlargingWindow { size: 4, factor: 2, anchor: :last })
  expect stage.origin() == Fraction(-3, 2)
  expect stage.lookahead() == Fraction(0) and stage.delay() == Fraction(3, 2)
  expect stage.output_size(10) == 22
  expect reads(stage, 10, 5) == Span(1, 3)
}

test "an enlarging window's input can be cropped" {
  stage = enlarge(4, 2).cropped(Crop { side: :input, before: 2, after: 1 })
  expect stage.origin() == Fraction(5, 4) and stage.min_input_size == 4
  expect stage.output_size(10) == 16
  expect stage.output_span(10, Span(4, 5)) == Span(4, 8)
  expect printed_tiles(stage, 10, 6) == [
    "read 0..6, keep 0..6, write 0..6",
    "read 2..9, keep 2..8, write 6..12",
    "read 5..10, keep 2..6, write 12..16",
  ]
}

test "outputs that no input reaches are still written by their tiles" {
  stage = enlarge(1, 3)
  expect stage.output_size(4) == 10
  expect reads(stage, 4, 4) == Span(0, 0)

  tiling = stage.tiles(4, 1)
  expect tiling.count() == 10
  for index in 0..10 {
    tile = tiling.tile(index)
    expect tile.output == Span(index, index + 1)
    expect tile.keep.size() == 1 and tile.keep.end <= stage.output_size(tile.input.size())
  }
}

test "a resampler takes 44.1 kHz to 48" {
  stage = resampler()
  expect stage.output_size(441) == 501
  expect summary(stage) == "stride 147/160, origin -10, period 147, extent 21, delay 10"
  expect reads(stage, 441, 200) == Span(164, 184)
  expect printed_tiles(stage, 441, 100)[2] == "read 147..275, keep 40..140, write 200..300"
}

test "the period allows for the signals inside, and not just for the stride" {
  expect halve().then(double()).period() == 2
  expect double().then(halve()).period() == 1
  expect Stage.series([enlarge(6, 6), halve(), halve(), enlarge(4, 4)]).period() == 2
}

test "a grid can enlarge along one axis and shrink along another" {
  grid = Grid([double(), halve()])
  expect grid.output_shape([480, 640]) == [960, 320]
  expect grid.input_region([480, 640], [Span(5, 6), Span(5, 6)]) == [Span(2, 3), Span(10, 12)]
  expect grid.output_region([480, 640], [Span(5, 6), Span(5, 6)]) == [Span(10, 12), Span(2, 3)]
}
