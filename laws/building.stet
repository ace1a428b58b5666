// How stages are put together by the calls that users make.

part of footprint

// If the first few stages are too large in series, then so are they all.
proof fn series_needs_its_start(stages: [Stage], count: Int) {
  require 0 <= count <= stages.size
  claim if in_series(stages) succeeds { in_series(stages[..count]) succeeds }

  if count < stages.size { series_needs_its_start(stages[..stages.size - 1], count) }
}

// If the next grid makes an axis too large, then that axis is too large in the whole series.
proof fn grid_series_needs_each_step(grids: [Grid], next: Int, so_far: Grid) {
  require 0 <= next < grids.size, so_far.is_series_of(grids[..next])
  claim if every grid in grids { grid.axes.size == so_far.axes.size } {
    every axis, stage in so_far.axes {
      if stage.then(grids[next].axes[axis]) fails {
        in_series(grids.map(grid => grid.axes[axis])) fails
      }
    }
  }

  if every grid in grids { grid.axes.size == so_far.axes.size } {
    prove every axis, stage in so_far.axes {
      if stage.then(grids[next].axes[axis]) fails {
        in_series(grids.map(grid => grid.axes[axis])) fails
      }
    } by {
      stages = grids.map(grid => grid.axes[axis])
      prove stages[..next + 1][..next] == grids[..next].map(grid => grid.axes[axis])
      series_needs_its_start(stages, next + 1)
    }
  }
}
