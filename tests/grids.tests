import footprint {
  Crop, Grid, GridMisaligned, GridUnalignable, OutOfRange, Span, Stage, Window, WrongAxisCount,
}

fn filter(rows: Int, columns: Int) -> Grid {
  Grid([Stage(Window { size: rows }), Stage(Window { size: columns })])
}

test "each axis has its own geometry" {
  pool = Grid.uniform(2, Stage(Window { size: 2, stride: 2 }))
  grid = Grid.series([filter(1, 7), pool, filter(3, 1)])
  expect grid.output_shape([20, 30]) == [8, 12]
  expect grid.input_region([20, 30], [Span(1, 2), Span(0, 3)]) == [Span(2, 8), Span(0, 12)]
  expect grid.output_region([20, 30], [Span(9, 10), Span(0, 1)]) == [Span(2, 5), Span(0, 1)]
  expect grid.cropped([Crop { before: 1 }, Crop { after: 2 }]).output_shape([20, 30]) == [7, 10]
}

test "a region that goes past the end of any axis is refused" {
  expect filter(3, 3).input_region([9, 5], [Span(0, 4), Span(0, 4)]) fails OutOfRange {
    size: 3,
    ..,
  }
}

test "the wrong number of axes is refused" {
  (grid, span) = (filter(3, 3), Span(0, 1))
  expect grid.then(Grid.uniform(3, Stage.identity())) fails WrongAxisCount { expected: 2, found: 3 }
  expect Grid.side_by_side([grid, Grid([])]) fails WrongAxisCount { found: 0, .. }
  expect grid.cropped([Crop {}]) fails WrongAxisCount { found: 1, .. }
  expect grid.output_shape([9]) fails WrongAxisCount { found: 1, .. }
  expect grid.input_region([9], [span, span]) fails WrongAxisCount { found: 1, .. }
  expect grid.input_region([9, 9], [span]) fails WrongAxisCount { found: 1, .. }
  expect grid.output_region([9, 9, 9], [span, span]) fails WrongAxisCount { found: 3, .. }
  expect grid.output_region([9, 9], []) fails WrongAxisCount { found: 0, .. }
}

fn refusal(branches: [Grid]) -> Text {
  _ = Grid.side_by_side(branches) catch problem { return "{problem}" }
  "accepted"
}

fn suggested_crops(branches: [Grid]) -> List<List<Crop>> {
  _ = Grid.side_by_side(branches) catch GridMisaligned(refused) { return refused.crops }
  []
}

test "one refusal has the crops for every branch and axis" {
  branches = [filter(1, 7), filter(3, 1), filter(1, 1)]
  (rows, columns) = (Crop { before: 1, after: 1 }, Crop { before: 3, after: 3 })
  crops = suggested_crops(branches)
  expect crops == [[rows, Crop {}], [Crop {}, columns], [rows, columns]]

  cropped = List.filled_by(3, branch => branches[branch].cropped(crops[branch]))
  expect Grid.side_by_side(cropped) == filter(3, 7)
}

test "no crop is offered if any axis is beyond help" {
  expect Grid.side_by_side([filter(1, 1), filter(3, 2)]) fails GridUnalignable { axis: 1, .. }
}

test "a refusal names the axis" {
  expect refusal([filter(1, 1), filter(1, 3)]).ends_with("of the output of branch 0 along axis 1")
  expect refusal([filter(1, 1), filter(2, 1)]).starts_with("along axis 0, no crop lines up")
  expect refusal([Grid([Stage.identity()]), filter(1, 1)]) == "expected 1 axis, but found 2"
}
