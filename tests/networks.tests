// Random networks, and the stages that describe them.

import footprint { Anchor, Crop, Fill, Padding, Stage, Window }
import random { Rng }
import ./model { Network }

// A network, its stage, and the size of an input to try them on.
pub data Trial { network: Network, stage: Stage, input_size: Size }

pub fn trials(seed: u64) -> List<Trial> {
  var rng = random.new(seed), found = List<Trial>()
  for depth in 0..=3 {
    network = random_network(edit rng, depth)
    stage = stage_of(network)
    for limit in [6, 20, 80] {
      found.push(Trial { network, stage, input_size: rng.below(limit) })
    }
  }

  found
}

pub fn stage_of(network: Network) -> Stage {
  match network {
    :window(window) => Stage(window)
    :crop(before, after) => Stage.identity().cropped(Crop { before, after })
    :series(parts) => Stage.series(parts.map(part => stage_of(part)))
  }
}

pub fn random_network(edit rng: Rng, depth: Int) -> Network {
  if depth == 0 and rng.below(5) == 0 { return :crop(rng.below(6), rng.below(6)) }
  if depth == 0 { return :window(random_window(edit rng)) }

  other_depth = rng.below(depth)
  var parts: List<Network> = [random_network(edit rng, depth - 1)]
  parts.push(random_network(edit rng, other_depth))
  rng.shuffle(edit parts)
  :series(parts)
}

fn random_window(edit rng: Rng) -> Window {
  paddings = [Padding.valid, :centered, :causal, :full, :explicit(rng.below(7), rng.below(7))]
  size = 1 + rng.below(4)
  anchors = [Anchor.middle, :middle, :first, :last, :tap(rng.below(size))]
  Window {
    size,
    stride: [1, 1, 2, 3][rng.below(4)],
    spacing: [1, 1, 2, 3][rng.below(4)],
    padding: paddings[rng.below(paddings.size)],
    fill: if rng.below(2) == 0 { :constant } else { Fill.all[rng.below(Fill.all.size)] },
    anchor: anchors[rng.below(anchors.size)],
  }
}
