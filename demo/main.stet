// Finds the edges in a picture, first all at once and then in tiles, and compares the results. The
// filter subtracts a wide blur from a narrow one, and then halves the picture's size.

import footprint { Grid, GridMisaligned, Span, Stage, Window }

// A list of rows.
type Picture = List<List<Int>>

fn find_edges(picture: Picture) -> Picture {
  (narrow, wide) = (blur(picture, 3, 1), blur(picture, 7, 1))

  // The 2s are the crop that `describe_filter` is told about.
  detail = draw(wide.size, wide[0].size, (y, x) => (narrow[y + 2][x + 2] - wide[y][x]).abs())
  blur(detail, 2, 2)
}

// Returns the geometry of `find_edges`.
fn describe_filter() -> Grid {
  (narrow, wide) = (square(Window { size: 3 }), square(Window { size: 7 }))
  detail = Grid.side_by_side([narrow, wide]) catch GridMisaligned(refusal) {
    Console.print("{refusal}")
    Grid.side_by_side([narrow.cropped(refusal.crops[0]), wide.cropped(refusal.crops[1])])
  }

  detail.then(square(Window { size: 2, stride: 2 }))
}

fn square(window: Window) -> Grid { Grid.uniform(2, Stage(window)) }

fn find_edges_in_tiles(picture: Picture, filter: Grid) -> Picture {
  input_shape = [picture.size, picture[0].size]
  shape = filter.output_shape(input_shape)
  var edges = draw(shape[0], shape[1], (_, _) => 0)

  tiling = filter.tiles(input_shape, [12, 16])
  for index in 0..tiling.count() {
    tile = tiling.tile(index)
    (rows, columns) = (tile[0], tile[1])
    Console.print("tile {index}: rows {rows}; columns {columns}")

    piece = find_edges(cut(picture, rows.input, columns.input))
    for y, row in cut(piece, rows.keep, columns.keep) {
      for x, value in row {
        edges[rows.output.start + y][columns.output.start + x] = value
      }
    }
  }

  edges
}

fn main() {
  filter = describe_filter()
  stage = filter.axes[0]
  Console.print("the filter is {stage.extent()} pixels wide, with a stride of {stage.stride}")

  disc = draw(48, 64, (y, x) => if (y - 24).pow(2) + (x - 32).pow(2) < 300 { 255 } else { 0 })
  is_same = find_edges_in_tiles(disc, filter) == find_edges(disc)
  Console.print(if is_same { "the tiles match the whole picture" } else { "the tiles have seams" })
}

fn blur(picture: Picture, size: Int, stride: Int) -> Picture {
  (height, width) = ((picture.size - size) / stride + 1, (picture[0].size - size) / stride + 1)
  draw(height, width, (y, x) => {
    (top, left) = (y * stride, x * stride)
    picture[top..top + size].sum(row => row[left..left + size].sum()) / (size * size)
  })
}

fn cut(picture: Picture, rows: Span, columns: Span) -> Picture {
  draw(rows.size(), columns.size(), (y, x) => picture[rows.start + y][columns.start + x])
}

fn draw(height: Int, width: Int, pixel: fn(Int, Int) -> Int) -> Picture {
  List.filled_by(height, y => List.filled_by(width, x => pixel(y, x)))
}
