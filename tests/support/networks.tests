// Random networks, and the stages that describe them.

import footprint { Anchor, Crop, EnlargingWindow, Fill, Padding, Stage, Unalignable, Window }
import random { Rng }
import ./answers { suggested_crops, trimming_crops }
import ./model { Network }

// A network, its stage, and the size of an input to try them on.
pub data Trial { network: Network, stage: Stage, input_size: Size }

pub fn trials(seed: u64) -> List<Trial> {
  var rng = random.new(seed), found = List<Trial>()
  for depth in 0..=3 {
    stride = [1, 1, 2, 3, 4, 6][rng.below(6)]
    network = random_network(edit rng, depth, stride)
    stage = stage_of(network)
    for limit in [6, 20, 80] {
      found.push(Trial { network, stage, input_size: rng.below(limit) })
    }
  }

  for depth in 0..=2 {
    network = Resampling.random(edit rng, :any).network(edit rng, depth)
    stage = stage_of(network)
    for limit in [6, 30] {
      found.push(Trial { network, stage, input_size: rng.below(limit) })
    }
  }

  // Branches can also be trimmed without any of them enlarging.
  stride = 1 + rng.below(4)
  branches = List.filled_by(2 + rng.below(2), _ => random_branch(edit rng, 1, stride))
  crops = trimming_crops(branches.map(branch => stage_of(branch)))
  joined: Network = :trimming(List.filled_by(branches.size, at => branches[at].cropped(crops[at])))
  network: Network = :series([joined, random_network(edit rng, 0, 1 + stride % 2)])
  found.push(Trial { network, stage: stage_of(network), input_size: rng.below(80) })

  found
}

pub fn stage_of(network: Network) -> Stage {
  match network {
    :window(window) => Stage(window)
    :enlarge(window) => Stage.enlarging(window)
    :crop(before, after) => Stage.identity().cropped(Crop { before, after })
    :series(parts) => Stage.series(parts.map(part => stage_of(part)))
    :side_by_side(branches) => Stage.side_by_side(branches.map(branch => stage_of(branch)))
    :trimming(branches) => Stage.trimming(branches.map(branch => stage_of(branch)))
  }
}

// Returns a network whose strides multiply to `stride` along every path.
pub fn random_network(edit rng: Rng, depth: Int, stride: Int) -> Network {
  if depth == 0 {
    if stride == 1 and rng.below(4) == 0 { return :crop(rng.below(6), rng.below(6)) }
    return :window(random_window(edit rng, stride))
  }

  if rng.below(3) == 0 { return random_branches(edit rng, depth - 1, stride) }

  factor = stride.gcd(1 + rng.below(6))
  other_depth = rng.below(depth)
  var parts: List<Network> = [random_network(edit rng, depth - 1, factor)]
  parts.push(random_network(edit rng, other_depth, stride / factor))
  rng.shuffle(edit parts)
  :series(parts)
}

// Returns a network whose outputs stand for whole positions, so that crops can line it up with any
// other such network that has the same stride.
pub fn random_branch(edit rng: Rng, depth: Int, stride: Int) -> Network {
  branch = random_network(edit rng, depth, stride)
  is_whole = stage_of(branch).origin().whole() is not none
  if is_whole { branch } else { :series([:window(Window { size: 2 }), branch]) }
}

// Random branches seldom line up, so each is cropped.
fn random_branches(edit rng: Rng, depth: Int, stride: Int) -> Network {
  var branches = List<Network>()
  for _ in 0..2 + rng.below(2) { branches.push(random_branch(edit rng, depth, stride)) }

  crops = suggested_crops(branches.map(branch => stage_of(branch)))
  :side_by_side(List.filled_by(branches.size, index => branches[index].cropped(crops[index])))
}

fn random_window(edit rng: Rng, stride: Int) -> Window {
  paddings = [Padding.valid, :centered, :causal, :full, :explicit(rng.below(7), rng.below(7))]
  size = 1 + rng.below(4)
  anchors = [Anchor.middle, :middle, :first, :last, :tap(rng.below(size))]
  Window {
    size,
    stride,
    spacing: [1, 1, 2, 3][rng.below(4)],
    padding: paddings[rng.below(paddings.size)],
    fill: if rng.below(2) == 0 { :constant } else { Fill.all[rng.below(Fill.all.size)] },
    anchor: anchors[rng.below(anchors.size)],
  }
}

// What's asked of a random network that may enlarge and trim. Its stride is `down / up` along every
// path.
pub data Resampling { up: Int, down: Int, taps: Taps }

// A dense enlarging window has no spaced taps, and is no smaller than its factor.
pub type Taps = dense | any

pub fn Resampling.random(edit rng: Rng, taps: Taps) -> Resampling {
  Resampling { up: 1 + rng.below(4), down: 1 + rng.below(4), taps }
}

pub fn Resampling.network(self, edit rng: Rng, depth: Int) -> Network {
  if depth > 0 and rng.below(2) == 0 and @branches(edit rng, depth - 1) is some(joined) {
    return joined
  }

  var parts = List<Network>()
  if depth == 0 {
    parts.push(:enlarge(random_enlarging_window(edit rng, @up, @taps)))
    parts.push(random_network(edit rng, 0, @down))
  } else {
    (up, down) = (@up.gcd(1 + rng.below(6)), @down.gcd(1 + rng.below(6)))
    other_depth = rng.below(depth)
    parts.push(Resampling { ..self, up, down }.network(edit rng, depth - 1))
    parts.push(
      Resampling { ..self, up: @up / up, down: @down / down }.network(edit rng, other_depth)
    )
  }

  rng.shuffle(edit parts)
  :series(parts)
}

// Draws branches until crops can line them up, or gives up.
fn Resampling.branches(self, edit rng: Rng, depth: Int) -> Network? {
  trims = rng.below(3) > 0
  var branches: List<Network> = [@branch(edit rng, depth)]
  for _ in 0..6 {
    more = branches + [@branch(edit rng, rng.below(depth + 1))]
    stages = more.map(branch => stage_of(branch))
    crops = (if trims {
      trimming_crops(stages)
    } else {
      suggested_crops(stages)
    }) catch Unalignable(_) {
      continue
    }

    branches = List.filled_by(more.size, index => more[index].cropped(crops[index]))
    if branches.size == 3 { break }
  }

  if branches.size == 1 { return none }
  if trims { :trimming(branches) } else { :side_by_side(branches) }
}

// A branch may have a longer period than its stride calls for, or not enlarge at all.
pub fn Resampling.branch(self, edit rng: Rng, depth: Int) -> Network {
  if @down % @up == 0 and rng.below(3) == 0 { return random_network(edit rng, depth, @down / @up) }

  common = if @up > 4 or @down > 4 { 1 } else { [1, 1, 2, 3][rng.below(4)] }
  Resampling { ..self, up: @up * common, down: @down * common }.network(edit rng, depth)
}

fn random_enlarging_window(edit rng: Rng, factor: Int, taps: Taps) -> EnlargingWindow {
  size = rng.below(4) + if taps is :dense { factor } else { 1 }
  anchors = [Anchor.middle, :middle, :first, :last, :tap(rng.below(size))]
  EnlargingWindow {
    size,
    factor,
    spacing: if taps is :dense { 1 } else { [1, 1, 2, 3][rng.below(4)] },
    extra: rng.below(2) * rng.below(6),
    cut_before: rng.below(2) * rng.below(6),
    cut_after: rng.below(2) * rng.below(6),
    anchor: anchors[rng.below(anchors.size)],
  }
}
