import footprint { BadSize, Grid, Span, Stage, Window, WrongAxisCount }
import ./support/networks { trials }
import ./support/stages { blur, double, halve, shrink }

test "a grid's even tiles all read one shape" {
  tiling = Grid([shrink(), blur()]).even_tiles([480, 640], [64, 256])
  expect tiling.count() == 12 and tiling.tile_input_shape() == [132, 260]
  expect tiling.tile(0).map(part => part.input) == [Span(0, 132), Span(0, 260)]
  expect tiling.tile(11).map(part => "{part}") == [
    "read 348..480, keep 18..66, write 192..240",
    "read 380..640, keep 132..260, write 512..640",
  ]
}

test "a volume's even tiles read one shape, whether an axis filters, shrinks or enlarges" {
  grid = Grid([Stage(Window { size: 3, padding: :centered }), halve(), double()])
  tiling = grid.even_tiles([10, 9, 5], [4, 3, 4])
  expect tiling.count() == 18 and tiling.tile_input_shape() == [6, 6, 2]
  for index in 0..18 {
    expect tiling.tile(index).map(part => Int(part.input.size())) == [6, 6, 2]
  }

  expect tiling.tile(17).map(part => "{part}") == [
    "read 4..10, keep 4..6, write 8..10",
    "read 2..8, keep 2..3, write 3..4",
    "read 3..5, keep 2..4, write 8..10",
  ]
}

test "an even tiling reports 0 for just the axes that have no outputs" {
  tiling = Grid([shrink(), blur()]).even_tiles([1, 640], [64, 256])
  expect tiling.count() == 0 and tiling.tile_input_shape() == [0, 260]
}

test "a grid with no axes has one even tile, as it has one ordinary tile" {
  tiling = Grid([]).even_tiles([], [])
  expect tiling.count() == 1 and tiling.tile(0).is_empty() and tiling.tile_input_shape().is_empty()
}

test "a grid's even tiling refuses the shapes that an ordinary one does" {
  grid = Grid.uniform(2, Stage.identity())
  expect grid.even_tiles([9], [2, 2]) fails WrongAxisCount { expected: 2, found: 1 }
  expect grid.even_tiles([9, 9], [2]) fails WrongAxisCount { expected: 2, found: 1 }
  expect grid.even_tiles([9, -1], [2, 2]) fails BadSize { axis: 1, size: -1 }
  expect grid.even_tiles([9, 9], [0, 2]) fails BadSize { axis: 0, size: 0 }
}

test "a grid's even tiles are those of its axes, in the ordinary order" (seed: u64) {
  all = trials(seed)
  (rows, columns) = (all[Int(seed % u64(all.size))], all[all.size - 1])
  tiling =
    Grid([rows.stage, columns.stage]).even_tiles([rows.input_size, columns.input_size], [5, 3])
  down = rows.stage.even_tiles(rows.input_size, 5)
  across = columns.stage.even_tiles(columns.input_size, 3)
  expect tiling.count() == down.count() * across.count()
  expect tiling.tile_input_shape() == [down.tile_input_size(), across.tile_input_size()]
  for index in 0..tiling.count() {
    expect tiling.tile(index)
      == [down.tile(index / across.count()), across.tile(index % across.count())]
  }
}
