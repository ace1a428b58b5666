// The stages that several topics' tests use.

import footprint { Crop, EnlargingWindow, Stage, Window }

pub fn blur() -> Stage {
  Stage(Window { size: 5, padding: :centered, fill: :reflect })
}

pub fn halve() -> Stage { Stage(Window { size: 2, stride: 2 }) }
pub fn double() -> Stage { enlarge(2, 2) }
pub fn shrink() -> Stage { blur().then(halve()) }

pub fn enlarge(size: Int, factor: Int) -> Stage {
  Stage.enlarging(EnlargingWindow { size, factor })
}

// Takes 44.1 kHz to 48.
pub fn resampler() -> Stage {
  enlarge(3201, 160).then(Stage(Window { size: 1, stride: 147 }))
}

// Drops the last input if there's an odd number of them.
pub fn in_pairs() -> Stage { Stage.trimming([Stage.identity(), halve().then(double())]) }

// The U-Net of the original paper, which has unpadded filters and crops its skip connections.
pub fn original_u_net() -> Stage {
  filters = Stage.series(List.filled(2, Stage(Window { size: 3 })))
  var stage = filters
  for margin in [4, 16, 40, 88] {
    skip = Stage.identity().cropped(Crop { before: margin, after: margin })
    below = Stage.series([halve(), stage, double()])
    stage = Stage.series([filters, Stage.trimming([skip, below]), filters])
  }

  stage
}

// A U-Net with no filters or crops. Its period is 2 to the power of `levels`.
pub fn bare_u_net(levels: Int) -> Stage {
  var stage = Stage.identity()
  for _ in 0..levels {
    stage = Stage.trimming([Stage.identity(), Stage.series([halve(), stage, double()])])
  }

  stage
}

// Resamples its input and then goes back, and so has this period.
pub fn there_and_back(period: Int) -> Stage {
  Stage.series([
    enlarge(1, period + 1),
    Stage(Window { size: 1, stride: period }),
    Stage.enlarging(EnlargingWindow { size: period, factor: period, anchor: :first }),
    Stage(Window { size: 1, stride: period + 1 }),
  ])
}
