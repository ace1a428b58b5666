// What's refused as too large, and what isn't.

import footprint {
  Crop, EnlargingWindow, Fraction, Grid, Span, Stage, TooLarge, Unalignable, Window,
}
import random { Rng }
import ./support/answers { reads, trimming_crops }
import ./support/chain_model { Exact }
import ./support/model { Network }
import ./support/networks { stage_of }
import ./support/stages { bare_u_net, enlarge, halve }

// Returns two windows that keep the stride, and move the origin by `(cut - 1) / factor`.
fn nudge(factor: Int, cut: Int = 0) -> List<Network> {
  [
    :enlarge(EnlargingWindow { size: 3, factor, cut_before: cut }),
    :window(Window { size: 1, stride: factor }),
  ]
}

fn nudges(factors: [Int]) -> List<Network> { factors.flat_map(factor => nudge(factor)) }

fn resample(up: Int, down: Int) -> List<Network> {
  [:enlarge(EnlargingWindow { size: 1, factor: up }), :window(Window { size: 1, stride: down })]
}

fn series(windows: [Network]) -> Stage { stage_of(:series(windows)) }

test "two parts are built in series if the first's stride cancels in the second's origin" {
  (first, second) = (resample(5, 13_103), nudges([13_103, 13_099, 13_093, 13_063]))
  stage = series(first).then(series(second))
  expect stage == series(first + second)
  expect stage.stride == Fraction(13_103, 5) and stage.period() == 13_103
  expect stage.origin() == Fraction(-1_794_149_108_450, 2_240_372_519_041)
  expect stage.output_size(100_000) == 39 and reads(stage, 100_000, 10) == Span(26_206, 26_207)
}

test "two parts are built in series if their origins cancel" {
  (first, second) = (nudges([65_521, 65_519, 65_497]), nudge(65_497, cut: 2) + nudge(65_479))
  stage = series(first).then(series(second))
  expect stage == series(first + second)
  expect stage.stride == Fraction(1) and stage.period() == 1
  expect stage.origin() == Fraction(-12_873_238_559, 281_092_860_856_121)
  expect stage.output_size(100) == 100 and reads(stage, 100, 10) == Span(10, 11)
}

test "branches whose outputs are between each other are refused for that, however finely" {
  branches = [series(nudges([251, 241, 239, 233])), series(nudges([229, 227, 223, 211]))]
  expect Stage.side_by_side(branches) fails Unalignable { branch: 1, obstacle: :outputs_between }
  expect Stage.trimming(branches) fails Unalignable { branch: 1, obstacle: :outputs_between }
}

// Returns nudges by some of these factors, which move the origin either way, and are followed by a
// delay line or a cut that can take its numerator to the limit.
fn random_nudges(edit rng: Rng, factors: [Int]) -> List<Network> {
  var windows = List<Network>()
  for factor in factors {
    if rng.below(4) > 0 { windows += nudge(factor, cut: 2 * rng.below(2)) }
  }

  shift = rng.below(1 << rng.below(16))
  windows.push(
    if rng.below(2) == 0 {
      :window(Window { size: 1, padding: :explicit(shift, 0) })
    } else {
      :enlarge(EnlargingWindow { size: 1, factor: 1, cut_before: shift })
    }
  )

  windows
}

// Returns factors whose product is a little over the limit on a denominator.
fn random_factors(edit rng: Rng) -> List<Int> {
  var factors: List<Int> = [64, 81, 125, 49, 121, 61, 67, 71, 73, 79, 83, 89, 97, 101]
  rng.shuffle(edit factors)
  factors[..10]
}

test "two parts in series are refused just if a fraction in its lowest terms is too large" (
  seed: u64,
) {
  var rng = random.new(seed)
  for _ in 0..20 {
    factors = random_factors(edit rng)
    first =
      random_nudges(edit rng, factors) + resample(1 + rng.below(4), [1, factors[0]][rng.below(2)])
    second = random_nudges(edit rng, factors) + resample(1 + rng.below(12), 1 + rng.below(3))
    (a, b) = (series(first), series(second)) catch TooLarge(_) { continue }

    exact = chain_model.fractions(first + second).map(number => number.fraction())
    found = {
      stage = a.then(b)
      [stage.origin(), stage.lookahead(), stage.delay()]
    } catch TooLarge(_) {
      expect exact.any(fraction => fraction is none)
      continue
    }

    expect exact.filter_map(fraction => fraction) == found
  }
}

test "branches are cropped or refused by the exact distance between their origins" (seed: u64) {
  var rng = random.new(seed)
  for _ in 0..20 {
    factors = random_factors(edit rng)
    (up, down) = (1 + rng.below(4), 1 + rng.below(4))
    ours = random_nudges(edit rng, factors)
    theirs = [random_nudges(edit rng, factors), ours + random_nudges(edit rng, [])][rng.below(2)]
    (first, second) = (ours + resample(up, down), theirs + resample(up, down))
    branches = [series(first), series(second)] catch TooLarge(_) { continue }

    apart = chain_model.origin(second).minus(chain_model.origin(first)).times(Exact(up, down))
    outputs = apart.fraction()?.whole() else {
      expect Stage.trimming(branches) fails Unalignable { branch: 1, obstacle: :outputs_between }
      continue
    }

    expect trimming_crops(branches).map(crop => crop.before) == [max(outputs, 0), max(-outputs, 0)]
  }
}

test "a refusal names the period" {
  expect enlarge(1, 96_000) fails TooLarge { limit: :period }
  expect enlarge(1, 256).then(enlarge(1, 257)) fails TooLarge { limit: :period }
  expect Stage.trimming(List.filled(2, Stage(Window { size: 1, stride: 65_537 }))) fails TooLarge {
    limit: :period,
  }

  reduced = series(resample(320, 147))
  expect reduced.stride == Fraction(147, 320) and reduced.period() == 147
}

test "a U-Net with 17 levels is refused for its period" {
  expect bare_u_net(17) fails TooLarge { limit: :period }
}

test "a refusal names the number of outputs" {
  (stage, size) = (enlarge(65_536, 65_536), 1 << 47)
  expect stage.output_size(size - 1) == 9_223_372_036_854_710_272
  expect stage.output_size(size) fails TooLarge { limit: :outputs }
  expect stage.input_span(size, Span(0, 1)) fails TooLarge { limit: :outputs }
  expect stage.output_span(size, Span(0, 1)) fails TooLarge { limit: :outputs }
  expect stage.tiles(size, 1) fails TooLarge { limit: :outputs }
  expect stage.even_tiles(size, 1) fails TooLarge { limit: :outputs }

  grid = Grid([stage])
  expect grid.output_shape([size]) fails TooLarge { limit: :outputs }
  expect grid.input_region([size], [Span(0, 1)]) fails TooLarge { limit: :outputs }
  expect grid.output_region([size], [Span(0, 1)]) fails TooLarge { limit: :outputs }
  expect grid.tiles([size], [1]) fails TooLarge { limit: :outputs }
  expect grid.even_tiles([size], [1]) fails TooLarge { limit: :outputs }
}

test "a refusal names the number of tiles" {
  (grid, shape) = (Grid.uniform(2, Stage.identity()), [1 << 32, 1 << 32])
  expect grid.tiles(shape, [1, 1]) fails TooLarge { limit: :tiles }
  expect grid.even_tiles(shape, [1, 1]) fails TooLarge { limit: :tiles }
}

test "a refusal names a stride or distance, or a fraction" {
  far = Stage(Window { size: 1, stride: 1 << 30 })
  expect far.then(far) fails TooLarge { limit: :distance }
  expect series(nudges([65_521, 65_519, 65_497, 65_479])) fails TooLarge { limit: :fraction }
}

test "a grid or a crop that can't be built names its limit as a stage does" {
  (up, far) = (Grid([halve(), enlarge(1, 300)]), Grid([Stage(Window { size: 1, stride: 65_537 })]))
  expect up.then(up) fails TooLarge { limit: :period }
  expect Grid.series([up, up]) fails TooLarge { limit: :period }
  expect Grid.trimming([far, far]) fails TooLarge { limit: :period }
  expect up.cropped([Crop {}, Crop { before: 1 << 55 }]) succeeds
  expect up.cropped([Crop {}, Crop { before: (1 << 55) + 1 }]) fails TooLarge { limit: :distance }
}

test "branches that are too far apart to crop are refused for that distance" {
  late = Stage.enlarging(EnlargingWindow { size: 4, factor: 4, cut_before: 1 << 57 })
  expect Stage.trimming([enlarge(4, 4), late]) fails TooLarge { limit: :distance }
}

test "the widest window can follow an enlarging one, since it's then narrower in the input" {
  stage = enlarge(3, 3).then(Stage(Window { size: 1 << 56, anchor: :first }))
  expect stage.min_input_size == (1 << 56).ceil_div(3)
    and stage.output_size(1 << 56) == (2 << 56) + 1
  expect reads(stage, 1 << 56, 2) == Span(0, (1 << 56) / 3 + 1)
}

// Returns a window whose numbers are mostly small, or else near a limit or past it.
fn random_large_window(edit rng: Rng) -> Network {
  sizes = [1, 1, 2, 5, 1 << 40, 1 << 55, (1 << 56) - 4, 1 << 56, 1 << 62]
  steps = [1, 1, 1, 2, 3, 3, 7, 257, 65_537, 1 << 30, 1 << 57]
  (size, step) = (sizes[rng.below(sizes.size)], steps[rng.below(steps.size)])
  if rng.below(2) == 0 { return :window(Window { size, stride: step }) }
  :enlarge(EnlargingWindow { size: max(size, step), factor: step })
}

test "a refusal names a limit that the model finds to be passed" (seed: u64) {
  var rng = random.new(seed)
  for _ in 0..20 {
    var chain = List<Network>(), stage = Stage.identity(), trims = false
    for _ in 0..5 {
      window = random_large_window(edit rng)
      next = stage_of(window) catch TooLarge(refusal) {
        expect chain_model.is_past(refusal.limit, [window], trims: false)
        continue
      }

      (longer, joins) = (chain + [window], rng.below(8) == 0)
      stage = (if joins {
        Stage.trimming([stage.then(next)])
      } else {
        stage.then(next)
      }) catch TooLarge(refusal) {
        expect chain_model.is_past(refusal.limit, longer, trims or joins)
        continue
      }

      chain = longer
      trims = trims or joins
    }
  }
}
