// Tiles cover each output once, along one axis and on a grid.

part of footprint

// Each output is written by one tile and no other, and no tile writes anything else.
pub proof fn tiles_cover_once(tiling: Tiling, output: Count) {
  spec is_output = output < tiling.output_size
  spec owner = output / tiling.tile_size

  claim if is_output { owner < tiling.count() }
  claim every index in 0..tiling.count() {
    tiling.tile(index).output.has(output) == (is_output and index == owner)
  }
}

// On a grid, each output's owner is one of the tiles. `GridTiling.tile` claims that just that tile
// writes it.
pub proof fn every_output_has_a_tile(tiling: GridTiling, point: [Count]) {
  require is_output(tiling.axes, point)
  claim owner(tiling.axes, point) < tiling.count()

  owner_is_in_range(tiling.axes, point)
}

// Whether a position, given along each axis, is one of the job's outputs.
spec fn is_output(axes: [Tiling], point: [Count]) -> Bool {
  point.size == axes.size and every axis, tiling in axes { point[axis] < tiling.output_size }
}

// Whether a tile writes the output at this position.
spec fn writes(parts: [Tile], point: [Count]) -> Bool {
  point.size == parts.size and every axis, part in parts { part.output.has(point[axis]) }
}

// The number of the one tile that should write an output.
spec fn owner(axes: [Tiling], point: [Count]) -> Int {
  require axes.size <= point.size
  claim result >= 0

  tiling = axes.last() else return 0
  last = axes.size - 1
  owner(axes[..last], point) * tiling.count() + point[last] / tiling.tile_size
}

spec fn tiles_in(axes: [Tiling]) -> Int {
  claim result >= 0 and (result > 0) == every tiling in axes { tiling.count() > 0 }

  tiling = axes.last() else return 1
  tiles_in(axes[..axes.size - 1]) * tiling.count()
}

proof fn later_axes_only_add_tiles(axes: [Tiling], first: Int) {
  require 0 <= first <= axes.size, every tiling in axes { tiling.count() > 0 }
  claim tiles_in(axes[..first]) <= tiles_in(axes)

  if first < axes.size { later_axes_only_add_tiles(axes[..axes.size - 1], first) }
}

proof fn owner_is_in_range(axes: [Tiling], point: [Count]) {
  require axes.size <= point.size, every axis, tiling in axes { point[axis] < tiling.output_size }
  claim owner(axes, point) < tiles_in(axes)

  if axes.last() is some(tiling) {
    last = axes.size - 1
    owner_is_in_range(axes[..last], point)
  }
}

// What's known partway through `GridTiling.tile`, when `parts` has the axes from `axis` on, and
// `rest` is left to choose among the earlier ones.
spec fn is_split(
  axes: [Tiling],
  axis: Size,
  index: Int,
  rest: Int,
  parts: [Tile],
  point: [Count],
) -> Bool {
  if point.size != axes.size { return true }
  if axis + parts.size != axes.size { return false }

  is_inside = every later in axis..axes.size { point[later] < axes[later].output_size }
  (is_inside and index == owner(axes, point))
    == (writes(parts, point[axis..]) and rest == owner(axes[..axis], point))
}

proof fn split_one_more(
  axes: [Tiling],
  axis: Size,
  index: Int,
  rest: Count,
  part: Tile,
  parts: [Tile],
  point: [Count],
) {
  require axis + 1 + parts.size == axes.size, axes.size <= max_size, axes[axis].count() > 0
  require is_split(axes, axis + 1, index, rest, parts, point)
  require part == axes[axis].tile(rest % axes[axis].count())
  claim is_split(axes, axis, index, rest / axes[axis].count(), [part] + parts, point)

  if point.size == axes.size {
    tiling = axes[axis]
    (earlier, along) = (owner(axes[..axis], point), point[axis] / tiling.tile_size)

    // Along this axis, just the tile numbered `along` writes the point.
    tiles_cover_once(tiling, point[axis])

    // The index has that number as its last digit, in a base of the axis's count.
    prove owner(axes[..axis + 1], point) == earlier * tiling.count() + along
    prove writes([part] + parts, point[axis..])
      == (part.output.has(point[axis]) and writes(parts, point[axis + 1..]))
    if along < tiling.count() { index_splits(earlier, along, tiling.count()) }
  }
}
