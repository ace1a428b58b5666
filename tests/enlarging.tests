import footprint { Crop, EnlargingWindow, Fraction, Grid, Span, Stage, TooLarge, Window }
import ./support/answers { printed_tiles, reads, summary }
import ./support/stages { double, enlarge, halve, resampler }

test "a window of 4 doubles the size, once it's cut at each end" {
  stage = Stage.enlarging(EnlargingWindow { size: 4, factor: 2, cut_before: 1, cut_after: 1 })
  expect stage.output_size(10) == 20 and stage.output_size(0) == 0
  expect summary(stage) == "stride 0.5, origin -1/4, period 1, extent 2, delay 3/4"
  expect stage.lookahead() == Fraction(1, 2)
  expect reads(stage, 10, 5) == Span(2, 4)
  expect stage.output_span(10, Span(3, 4)) == Span(5, 9)
}

test "a window of 3 doubles the size with an extra output" {
  window = EnlargingWindow { size: 3, factor: 2, extra: 1, cut_before: 1, cut_after: 1 }
  stage = Stage.enlarging(window)
  expect stage.output_size(10) == 20
  expect stage.origin() == Fraction(0) and stage.delay() == Fraction(1, 2)
  expect reads(stage, 10, 4) == Span(2, 3)
  expect reads(stage, 10, 5) == Span(2, 4)
  expect reads(stage, 10, 19) == Span(9, 10)
}

test "spaced taps spread each input further" {
  stage = Stage.enlarging(EnlargingWindow { size: 3, factor: 2, spacing: 2 })
  expect stage.origin() == Fraction(-1) and stage.output_size(5) == 13
  expect reads(stage, 5, 4) == Span(0, 3)
  expect reads(stage, 5, 12) == Span(4, 5)
}

test "an input can lie at its window's last tap" {
  stage = Stage.enlarging(EnlargingWindow { size: 4, factor: 2, anchor: :last })
  expect stage.origin() == Fraction(-3, 2)
  expect stage.lookahead() == Fraction(0) and stage.delay() == Fraction(3, 2)
  expect stage.output_size(10) == 22
  expect reads(stage, 10, 5) == Span(1, 3)
}

test "an enlarging window's input can be cropped" {
  stage = enlarge(4, 2).cropped(Crop { side: :input, before: 2, after: 1 })
  expect stage.origin() == Fraction(5, 4) and stage.min_input_size == 4
  expect stage.output_size(10) == 16
  expect stage.output_span(10, Span(4, 5)) == Span(4, 8)
  expect printed_tiles(stage, 10, 6) == [
    "read 0..6, keep 0..6, write 0..6",
    "read 2..9, keep 2..8, write 6..12",
    "read 5..10, keep 2..6, write 12..16",
  ]
}

test "outputs that no input reaches are still written by their tiles" {
  stage = enlarge(1, 3)
  expect stage.output_size(4) == 10
  expect reads(stage, 4, 4) == Span(0, 0)

  tiling = stage.tiles(4, 1)
  expect tiling.count() == 10
  for index in 0..10 {
    tile = tiling.tile(index)
    expect tile.output == Span(index, index + 1)
    expect tile.keep.size() == 1 and tile.keep.end <= stage.output_size(tile.input.size())
  }
}

test "a resampler takes 44.1 kHz to 48" {
  stage = resampler()
  expect stage.output_size(441) == 501
  expect summary(stage) == "stride 147/160, origin -10, period 147, extent 21, delay 10"
  expect reads(stage, 441, 200) == Span(164, 184)
  expect printed_tiles(stage, 441, 100)[2] == "read 147..275, keep 40..140, write 200..300"
}

test "the period allows for the signals inside, and not just for the stride" {
  expect halve().then(double()).period() == 2
  expect double().then(halve()).period() == 1
  expect Stage.series([enlarge(6, 6), halve(), halve(), enlarge(4, 4)]).period() == 2
}

test "a grid can enlarge along one axis and shrink along another" {
  grid = Grid([double(), halve()])
  expect grid.output_shape([480, 640]) == [960, 320]
  expect grid.input_region([480, 640], [Span(5, 6), Span(5, 6)]) == [Span(2, 3), Span(10, 12)]
  expect grid.output_region([480, 640], [Span(5, 6), Span(5, 6)]) == [Span(10, 12), Span(2, 3)]
}

test "a period may have 65,536 inputs or outputs, and no more" {
  expect enlarge(1, 65_536).output_size(2) == 65_537
  expect enlarge(1, 65_537) fails TooLarge { limit: :period }
  expect enlarge(1, 256).then(enlarge(1, 257)) fails TooLarge { limit: :period }
  expect Stage(Window { size: 1, stride: 65_536 }).then(double()).period() == 65_536
  expect Stage(Window { size: 1, stride: 65_537 }).then(double()) fails TooLarge { limit: :period }
  expect double().then(Stage(Window { size: 1, stride: 131_072 })).period() == 65_536
}

test "an enlarging window that's too large to measure is refused" {
  most = Int.max_value()
  expect Stage.enlarging(EnlargingWindow { size: most, factor: 2, spacing: most }) fails TooLarge {
    limit: :distance,
  }

  expect Stage.enlarging(EnlargingWindow { size: 2, factor: most }) fails TooLarge {
    limit: :period,
  }

  expect Stage.enlarging(EnlargingWindow { size: 2, factor: 2, extra: most }) fails TooLarge {
    limit: :distance,
  }

  expect Stage.enlarging(EnlargingWindow { size: 2, factor: 2, cut_after: most }) fails TooLarge {
    limit: :distance,
  }

  expect Stage.enlarging(EnlargingWindow { size: 2, factor: 2, cut_before: most }) fails TooLarge {
    limit: :distance,
  }
}

test "each leading part of a series has to be within the limit" {
  (up, down) = (enlarge(300, 300), Stage(Window { size: 300, stride: 300 }))
  expect Stage.series([up, up, down]) fails TooLarge { limit: :period }
  expect Stage.series([up, up.then(down)]).output_size(7) == 2100
}

test "an origin that no fraction can hold is refused" {
  // Each of these moves the origin by a fraction with a different prime below it.
  nudges = [65_521, 65_519, 65_497, 65_479].map(factor => {
    enlarge(3, factor).then(Stage(Window { size: 1, stride: factor }))
  })

  expect Stage.series(nudges[..3]).origin().denominator == 65_521 * 65_519 * 65_497
  expect Stage.series(nudges) fails TooLarge { limit: :fraction }
}

test "a huge input is answered exactly, or refused if an Int can't count its outputs" {
  (stage, most) = (enlarge(128, 128), (1 << 56) - 1)
  count = most * 128
  expect stage.output_size(most) == count
  expect reads(stage, most, count - 1) == Span(most - 1, most)
  expect stage.output_span(most, Span(most - 1, most)) == Span(count - 128, count)
  expect stage.tiles(most, 1).tile(count - 1).keep == Span(127, 128)

  expect stage.output_size(most + 1) fails TooLarge { limit: :outputs }
  expect stage.input_span(most + 1, Span(0, 1)) fails TooLarge { limit: :outputs }
  expect stage.output_span(most + 1, Span(0, 1)) fails TooLarge { limit: :outputs }
  expect stage.output_span(most + 1, Span(0, 0)) fails TooLarge { limit: :outputs }
  expect stage.tiles(most + 1, 1) fails TooLarge { limit: :outputs }
  expect Grid([stage]).output_shape([most + 1]) fails TooLarge { limit: :outputs }

  // The signal between two stages may be of any length.
  expect stage.then(Stage(Window { size: 128, stride: 128 })).output_size(most + 1) == most + 1
}
