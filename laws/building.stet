// Every call that makes a stage gives that of a built network, so the other laws apply to it.

part of footprint

// The identity passes each input on, as a crop of nothing does.
pub proof fn identity_is_a_network() {
  claim Network.identity().is_built() and Network.identity().stage == Stage.identity()
}

// A cropped stage is the stage in series with a crop, on the side that the crop names.
pub proof fn cropped_is_a_network(network: Network, crop: Crop) {
  require network.is_built()
  claim if network.stage.cropped(crop) returns stage {
    network.cropped(crop) returns whole and whole.is_built() and whole.stage == stage
  }
}

// A series feeds each of its parts to the next.
pub proof fn series_is_a_network(parts: [Network]) {
  require every part in parts { part.is_built() }
  claim if Stage.series(parts.map(part => part.stage)) returns stage {
    Network.series(parts) returns whole and whole.is_built() and whole.stage == stage
  }
}

spec fn Network.identity() -> Network { Network { stage: Stage.identity(), wiring: :crop(0, 0) } }

spec fn Network.then(self, next: Network) -> Network fails TooLarge {
  Network { stage: @stage.then(next.stage), wiring: :series(self, next) }
}

spec fn Network.cropped(self, crop: Crop) -> Network fails TooLarge {
  alone = Network {
    stage: Stage.identity().cropped(Crop { before: crop.before, after: crop.after }),
    wiring: :crop(crop.before, crop.after),
  }

  match crop.side {
    :input => alone.then(self)
    :output => @then(alone)
  }
}

spec fn Network.series(parts: [Network]) -> Network fails TooLarge {
  last = parts.last() else return Network.identity()
  if parts.size == 1 { last } else { Network.series(parts[..parts.size - 1]).then(last) }
}

// If the first few stages are too large in series, then so are they all.
proof fn series_needs_its_start(stages: [Stage], count: Int) {
  require 0 <= count <= stages.size
  claim if in_series(stages) succeeds { in_series(stages[..count]) succeeds }

  if count < stages.size { series_needs_its_start(stages[..stages.size - 1], count) }
}

// If the next grid makes an axis too large, then that axis is too large in the whole series.
proof fn grid_series_needs_each_step(grids: [Grid], next: Int, so_far: Grid) {
  require 1 <= next < grids.size, so_far.is_series_of(grids[..next])
  claim every axis, stage in so_far.axes {
    if (every grid in grids { axis < grid.axes.size })
        and stage.then(grids[next].axes[axis]) fails {
      in_series(grids.map(grid => grid.axes[axis])) fails
    }
  } by {
    stages = grids.map(grid => grid.axes[axis])
    prove stages[..next + 1][..next] == grids[..next].map(grid => grid.axes[axis])
    series_needs_its_start(stages, next + 1)
  }
}
