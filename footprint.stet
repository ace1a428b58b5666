// Sliding window geometry: which inputs affect which outputs, through a whole chain of stages.
//
// Describe each filter as a Window or an EnlargingWindow, make a Stage of it, and combine stages in
// series or side by side. The package only does the bookkeeping, and never sees the data.

pub module

must not panic

part src/numbers, src/fractions, src/cycles, src/window, src/reach, src/steady, src/stage
part src/staircases, src/cyclic_reach, src/cyclic, src/enlarging
part src/spans, src/crops, src/branches, src/steady_crops, src/output_crops
part src/drops, src/tiles, src/longest_tile, src/even_tiles
part src/grids, src/grid_branches, src/grid_tiles, src/even_grid_tiles
part laws/ratios, laws/fractions, laws/staircases, laws/geometry, laws/series, laws/joins
part laws/networks, laws/parts, laws/building, laws/limits, laws/refusals
part laws/sizes, laws/positions, laws/spans, laws/reads, laws/tiles, laws/drops
part laws/longest_tile, laws/even_tiles
part laws/branches, laws/crops, laws/output_crops, laws/grids
