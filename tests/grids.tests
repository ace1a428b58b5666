import footprint {
  BadSize, Crop, Grid, GridMisaligned, GridUnalignable, OutOfRange, Span, Stage, Window,
  WrongAxisCount,
}
import random
import ./support/model
import ./support/networks { random_branch, random_network, stage_of }
import ./support/runs { runs_line_up }

fn filter(rows: Int, columns: Int) -> Grid {
  Grid([Stage(Window { size: rows }), Stage(Window { size: columns })])
}

test "each axis has its own geometry" {
  pool = Grid.uniform(2, Stage(Window { size: 2, stride: 2 }))
  grid = Grid.series([filter(1, 7), pool, filter(3, 1)])
  expect grid.output_shape([20, 30]) == [8, 12]
  expect grid.input_region([20, 30], [Span(1, 2), Span(0, 3)]) == [Span(2, 8), Span(0, 12)]
  expect grid.output_region([20, 30], [Span(9, 10), Span(0, 1)]) == [Span(2, 5), Span(0, 1)]
  expect grid.cropped([Crop { before: 1 }, Crop { after: 2 }]).output_shape([20, 30]) == [7, 10]
}

test "a series of any length runs its grids in order" (seed: u64) {
  var rng = random.new(seed)
  networks = List.filled_by(1 + rng.below(8), _ => {
    [1 + rng.below(2), 1 + rng.below(2)].map(stride => random_network(edit rng, 0, stride))
  })

  grid = Grid.series(networks.map(axes => Grid(axes.map(network => stage_of(network)))))
  for axis, stage in grid.axes {
    samples = model.run(:series(networks.map(axes => axes[axis])), model.signal(100))
    expect stage.output_size(100) == samples.size
    for output, sample in samples {
      behind = stage.input_span(100, Span(output, output + 1))
      expect sample.sources.all(source => behind.has(source))
    }
  }
}

test "a region that goes past the end of any axis is refused" {
  expect filter(3, 3).input_region([9, 5], [Span(0, 4), Span(0, 4)]) fails OutOfRange {
    size: 3,
    ..,
  }
}

test "the wrong number of axes is refused" {
  (grid, span) = (filter(3, 3), Span(0, 1))
  expect grid.then(Grid.uniform(3, Stage.identity())) fails WrongAxisCount { expected: 2, found: 3 }
  expect Grid.series([grid, grid, Grid([])]) fails WrongAxisCount { expected: 2, found: 0 }
  expect Grid.side_by_side([grid, Grid([])]) fails WrongAxisCount { found: 0, .. }
  expect grid.tiles([9], [2, 2]) fails WrongAxisCount { found: 1, .. }
  expect grid.tiles([9, 9], [2]) fails WrongAxisCount { found: 1, .. }
  expect grid.cropped([Crop {}]) fails WrongAxisCount { found: 1, .. }
  expect grid.output_shape([9]) fails WrongAxisCount { found: 1, .. }
  expect grid.input_region([9], [span, span]) fails WrongAxisCount { found: 1, .. }
  expect grid.input_region([9, 9], [span]) fails WrongAxisCount { found: 1, .. }
  expect grid.output_region([9, 9, 9], [span, span]) fails WrongAxisCount { found: 3, .. }
  expect grid.output_region([9, 9], []) fails WrongAxisCount { found: 0, .. }
}

test "a size that's out of range is refused" {
  expect filter(3, 3).output_shape([9, -1]) fails BadSize { axis: 1, size: -1 }
  expect filter(3, 3).output_shape([(1 << 56) + 1, 9]) fails BadSize { axis: 0, .. }
  expect filter(3, 3).tiles([9, 9], [0, 4]) fails BadSize { axis: 0, size: 0 }
}

fn grid_refusal(branches: [Grid]) -> Text {
  _ = Grid.side_by_side(branches) catch problem { return "{problem}" }
  "accepted"
}

fn grid_crops(branches: [Grid]) -> List<List<Crop>> {
  _ = Grid.side_by_side(branches) catch GridMisaligned(refused) { return refused.crops }
  []
}

test "one refusal has the crops for every branch and axis" {
  branches = [filter(1, 7), filter(3, 1), filter(1, 1)]
  (rows, columns) = (Crop { before: 1, after: 1 }, Crop { before: 3, after: 3 })
  crops = grid_crops(branches)
  expect crops == [[rows, Crop {}], [Crop {}, columns], [rows, columns]]

  cropped = List.filled_by(3, branch => branches[branch].cropped(crops[branch]))
  expect Grid.side_by_side(cropped) == filter(3, 7)
}

test "a strided grid may need its input cropped along one axis, and its output along another" {
  wide = Grid([3, 5].map(size => Stage(Window { size, stride: 2 })))
  shortcut = Grid.uniform(2, Stage(Window { size: 1, stride: 2 }))
  crops = [Crop { side: :input, before: 1, after: 1 }, Crop { before: 1, after: 1 }]
  expect grid_crops([wide, shortcut]) == [[Crop {}, Crop {}], crops]
  expect Grid.side_by_side([wide, shortcut.cropped(crops)]) == wide
}

test "a grid's crops line up real runs along every axis" (seed: u64) {
  var rng = random.new(seed)
  strides = List.filled_by(1 + rng.below(3), _ => 1 + rng.below(3))
  networks = List.filled_by(2 + rng.below(3), _ => {
    strides.map(stride => random_branch(edit rng, 0, stride))
  })

  branches = networks.map(axes => Grid(axes.map(network => stage_of(network))))
  if grid_refusal(branches) == "accepted" { return }

  crops = grid_crops(branches)
  cropped = List.filled_by(branches.size, branch => branches[branch].cropped(crops[branch]))
  expect grid_refusal(cropped) == "accepted"
  for branch in 1..branches.size {
    for axis, network in networks[branch] {
      first = networks[0][axis].cropped(crops[0][axis])
      expect runs_line_up(first, network.cropped(crops[branch][axis]))
    }
  }
}

test "no crop is offered if any axis is beyond help" {
  expect Grid.side_by_side([filter(1, 1), filter(3, 2)]) fails GridUnalignable { axis: 1, .. }
}

test "a refusal names the axis" {
  expect grid_refusal([filter(1, 1), filter(1, 3)])
    .ends_with("of the output of branch 0 along axis 1")
  expect grid_refusal([filter(1, 1), filter(2, 1)]).starts_with("along axis 0, no crop lines up")
  expect grid_refusal([Grid([Stage.identity()]), filter(1, 1)]) == "expected 1 axis, but found 2"
}

test "tiles go along a row before they go down" {
  tiling = filter(3, 5).tiles([12, 34], [4, 10])
  expect tiling.count() == 9
  expect tiling.tile(5).map(part => part.output) == [Span(4, 8), Span(20, 30)]
  expect tiling.tile(5).map(part => part.input) == [Span(4, 10), Span(20, 34)]
}

type Small = Int where 1 <= it <= 9

test "a volume's tiles cover each output once" (sizes: [Small; 3], tile: [Small; 3]) {
  windows = [Window { size: 2 }, Window { size: 3, stride: 2, padding: :full }, Window { size: 1 }]
  grid = Grid(windows.map(window => Stage(window)))
  input_shape = [Int(sizes[0]), sizes[1], sizes[2]]
  tiling = grid.tiles(input_shape, [tile[0], tile[1], tile[2]])
  shape = grid.output_shape(input_shape)
  var writes = List.filled(shape[0], List.filled(shape[1], List.filled(shape[2], 0)))
  for index in 0..tiling.count() {
    spans = tiling.tile(index).map(part => part.output)
    for z in spans[0].start..spans[0].end {
      for y in spans[1].start..spans[1].end {
        for x in spans[2].start..spans[2].end { writes[z][y][x] += 1 }
      }
    }
  }

  expect writes.all(plane => plane.all(row => row.all(count => count == 1)))
}

test "one grid's output shape can be another's input shape" {
  shape = [20, 30]
  expect filter(3, 3).output_shape(filter(3, 3).output_shape(shape)) == [16, 26]
  expect filter(3, 3).tiles(shape, shape).count() == 1
}
