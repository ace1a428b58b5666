import footprint { Crop, Grid, OutOfRange, Span, Stage, Window, WrongAxisCount }

fn filter(rows: Int, columns: Int) -> Grid {
  Grid([Stage(Window { size: rows }), Stage(Window { size: columns })])
}

test "each axis has its own geometry" {
  pool = Grid.uniform(2, Stage(Window { size: 2, stride: 2 }))
  grid = Grid.series([filter(1, 7), pool, filter(3, 1)])
  expect grid.output_shape([20, 30]) == [8, 12]
  expect grid.input_region([20, 30], [Span(1, 2), Span(0, 3)]) == [Span(2, 8), Span(0, 12)]
  expect grid.output_region([20, 30], [Span(9, 10), Span(0, 1)]) == [Span(2, 5), Span(0, 1)]
  expect grid.cropped([Crop { before: 1 }, Crop { after: 2 }]).output_shape([20, 30]) == [7, 10]
}

test "a region that goes past the end of any axis is refused" {
  expect filter(3, 3).input_region([9, 5], [Span(0, 4), Span(0, 4)]) fails OutOfRange {
    size: 3,
    ..,
  }
}

test "the wrong number of axes is refused" {
  (grid, span) = (filter(3, 3), Span(0, 1))
  expect grid.then(Grid.uniform(3, Stage.identity())) fails WrongAxisCount { expected: 2, found: 3 }
  expect grid.cropped([Crop {}]) fails WrongAxisCount { found: 1, .. }
  expect grid.output_shape([9]) fails WrongAxisCount { found: 1, .. }
  expect grid.input_region([9], [span, span]) fails WrongAxisCount { found: 1, .. }
  expect grid.input_region([9, 9], [span]) fails WrongAxisCount { found: 1, .. }
  expect grid.output_region([9, 9, 9], [span, span]) fails WrongAxisCount { found: 3, .. }
  expect grid.output_region([9, 9], []) fails WrongAxisCount { found: 0, .. }
}
