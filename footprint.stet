// Sliding window geometry: which inputs affect which outputs, through a whole chain of stages.
//
// Describe each filter as a Window or an EnlargingWindow, make a Stage of it, and combine stages in
// series or side by side. The package only does the bookkeeping, and never sees the data.

pub module

must not panic

part src/numbers, src/fractions, src/cycles, src/window, src/reach, src/steady, src/stage
part src/staircases, src/cyclic_reach, src/cyclic, src/enlarging
part src/spans, src/crops, src/branches, src/steady_crops, src/output_crops
part src/drops, src/tiles, src/longest_tile, src/even_tiles
part src/grids, src/grid_branches, src/grid_tiles, src/even_grid_tiles

// The laws, which compare the code with the model in laws/networks.stet. A file begins with its
// laws, which are each a `pub proof fn`. Their definitions and lemmas come after them.
part laws/networks, laws/building, laws/within_limits, laws/past_limits, laws/equal_fractions
part laws/sizes, laws/positions, laws/spans, laws/reads, laws/drops
part laws/cover, laws/seams, laws/overlap, laws/longest_tile, laws/even_tiles
part laws/branches, laws/steady_crops, laws/output_crops

// The definitions and lemmas that the laws and the code's own claims share.
part laws/support/integers, laws/support/ratios, laws/support/fraction_limit
part laws/support/cycles, laws/support/staircases, laws/support/geometry
part laws/support/series, laws/support/joins, laws/support/parts, laws/support/tiles
