// What's refused as too large, and what isn't. There's a section for each limit, and a check
// matches the refusal's `limit`. The message for each is in messages.tests.

import footprint {
  Crop, EnlargingWindow, Fraction, Grid, Span, Stage, TooLarge, Unalignable, Window,
}
import random { Rng }
import ./support/answers { reads, trimming_crops }
import ./support/chain_model { Exact }
import ./support/model { Network }
import ./support/networks { stage_of }
import ./support/stages { bare_u_net, double, enlarge, halve, there_and_back }

// Returns two windows that keep the stride, and move the origin by `(cut - 1) / factor`.
fn nudge(factor: Int, cut: Int = 0) -> List<Network> {
  [
    :enlarge(EnlargingWindow { size: 3, factor, cut_before: cut }),
    :window(Window { size: 1, stride: factor }),
  ]
}

fn nudges(factors: [Int]) -> List<Network> { factors.flat_map(factor => nudge(factor)) }

fn resample(up: Int, down: Int) -> List<Network> {
  [:enlarge(EnlargingWindow { size: 1, factor: up }), :window(Window { size: 1, stride: down })]
}

fn series(windows: [Network]) -> Stage { stage_of(:series(windows)) }

// ---- The period ----

test "a period may have 65,536 inputs or outputs, and no more" {
  expect enlarge(1, 65_536).output_size(2) == 65_537
  expect enlarge(1, 65_537) fails TooLarge { limit: :period }
  expect enlarge(2, Int.max_value()) fails TooLarge { limit: :period }
  expect enlarge(1, 256).then(enlarge(1, 257)) fails TooLarge { limit: :period }
  expect Stage(Window { size: 1, stride: 65_536 }).then(double()).period() == 65_536
  expect Stage(Window { size: 1, stride: 65_537 }).then(double()) fails TooLarge { limit: :period }
  expect double().then(Stage(Window { size: 1, stride: 131_072 })).period() == 65_536
}

test "a resampler is refused if it's given by its rates, and built from their reduced ratio" {
  expect enlarge(1, 96_000) fails TooLarge { limit: :period }

  reduced = series(resample(320, 147))
  expect reduced.stride == Fraction(147, 320) and reduced.period() == 147
}

test "each leading part of a series has to be within the limit" {
  (up, down) = (enlarge(300, 300), Stage(Window { size: 300, stride: 300 }))
  expect Stage.series([up, up, down]) fails TooLarge { limit: :period }
  expect Stage.series([up, up.then(down)]).output_size(7) == 2100
}

test "a stage that trims may have a period of 65,536, and no more" {
  pool = Window { size: 1, stride: 65_536 }
  stage = Stage.trimming([Stage(pool), Stage(Window { ..pool, padding: :explicit(0, 1) })])
  expect stage.drops_at(1 << 56) and not stage.drops_at((1 << 56) - 1)
  expect stage.tiles(1 << 56, 1).tile(7).input == Span(7 << 16, 8 << 16)
  expect stage.then(halve()) fails TooLarge { limit: :period }
  expect Stage.trimming(List.filled(2, Stage(Window { size: 1, stride: 65_537 }))) fails TooLarge {
    limit: :period,
  }
}

test "the period that suits all of a join's branches has to be within the limit" {
  expect Stage.side_by_side([there_and_back(253), there_and_back(255)]).period() == 253 * 255
  expect Stage.side_by_side([253, 254, 255].map(period => there_and_back(period))) fails TooLarge {
    limit: :period,
  }
}

test "a U-Net with 17 levels is refused for its period" {
  expect bare_u_net(17) fails TooLarge { limit: :period }
}

test "a grid is refused for the period along any axis" {
  (up, far) = (Grid([halve(), enlarge(1, 300)]), Grid([Stage(Window { size: 1, stride: 65_537 })]))
  expect up.then(up) fails TooLarge { limit: :period }
  expect Grid.series([up, up]) fails TooLarge { limit: :period }
  expect Grid.trimming([far, far]) fails TooLarge { limit: :period }
}

// ---- Strides and distances ----

test "a stage that's too large to measure is refused" {
  most = Int.max_value()
  expect Stage(Window { size: most, spacing: most }) fails TooLarge { limit: :distance }
  expect Stage(Window { size: 1, stride: most }) fails TooLarge { limit: :distance }
  expect Stage(Window { size: 1, padding: :explicit(most, most) }) fails TooLarge {
    limit: :distance,
  }

  expect Stage.series(List.filled(56, halve())).output_size(1 << 56) == 1
  expect Stage.series(List.filled(57, halve())) fails TooLarge { limit: :distance }

  far = Stage(Window { size: 1, stride: 1 << 30 })
  expect far.then(far) fails TooLarge { limit: :distance }
}

test "a stage may be right at each limit on distances, and not past it" {
  most = 1 << 56
  expect Stage(Window { size: 1, stride: most }).stride.whole() == most
  expect Stage(Window { size: 1, stride: most + 1 }) fails TooLarge { limit: :distance }

  widest = Stage(Window { size: most, anchor: :first })
  expect widest.extent() == most
  expect Stage(Window { size: most + 1, anchor: :first }) fails TooLarge { limit: :distance }
  expect widest.then(Stage(Window { size: 2, anchor: :first })) fails TooLarge { limit: :distance }

  expect Stage.identity().cropped(Crop { after: most - 1 }).min_input_size == most
  expect Stage.identity().cropped(Crop { after: most }) fails TooLarge { limit: :distance }

  expect Stage(Window { size: 1, padding: :explicit(0, most) }).output_size(1) == most + 1
  expect Stage(Window { size: 1, padding: :explicit(0, most + 1) }) fails TooLarge {
    limit: :distance,
  }

  latest = Stage.identity().cropped(Crop { before: most / 2 })
  expect latest.origin().whole() == most / 2
  expect latest.then(Stage(Window { size: 2 })) fails TooLarge { limit: :distance }

  earliest = Stage(Window { size: 1, padding: :explicit(most / 2, 0) })
  expect earliest.origin().whole() == -most / 2
  expect earliest.then(Stage(Window { size: 2, padding: :causal })) fails TooLarge {
    limit: :distance,
  }
}

test "an enlarging window that's too large to measure is refused" {
  most = Int.max_value()
  expect Stage.enlarging(EnlargingWindow { size: most, factor: 2, spacing: most }) fails TooLarge {
    limit: :distance,
  }

  expect Stage.enlarging(EnlargingWindow { size: 2, factor: 2, extra: most }) fails TooLarge {
    limit: :distance,
  }

  expect Stage.enlarging(EnlargingWindow { size: 2, factor: 2, cut_after: most }) fails TooLarge {
    limit: :distance,
  }

  expect Stage.enlarging(EnlargingWindow { size: 2, factor: 2, cut_before: most }) fails TooLarge {
    limit: :distance,
  }
}

test "the widest window can follow an enlarging one, since it's then narrower in the input" {
  stage = enlarge(3, 3).then(Stage(Window { size: 1 << 56, anchor: :first }))
  expect stage.min_input_size == (1 << 56).ceil_div(3)
    and stage.output_size(1 << 56) == (2 << 56) + 1
  expect reads(stage, 1 << 56, 2) == Span(0, (1 << 56) / 3 + 1)
}

test "branches that are too far apart to crop are refused for that distance" {
  late = Stage.enlarging(EnlargingWindow { size: 4, factor: 4, cut_before: 1 << 57 })
  expect Stage.trimming([enlarge(4, 4), late]) fails TooLarge { limit: :distance }
}

test "a grid's crop may be right at the limit, and not past it" {
  grid = Grid([halve(), enlarge(1, 300)])
  expect grid.cropped([Crop {}, Crop { before: 1 << 55 }]) succeeds
  expect grid.cropped([Crop {}, Crop { before: (1 << 55) + 1 }]) fails TooLarge { limit: :distance }
}

// ---- Fractions ----

test "an origin that no fraction can hold is refused" {
  // Each of these moves the origin by a fraction with a different prime below it.
  parts = [65_521, 65_519, 65_497, 65_479].map(prime => series(nudge(prime)))
  expect Stage.series(parts[..3]).origin().denominator == 65_521 * 65_519 * 65_497
  expect Stage.series(parts) fails TooLarge { limit: :fraction }
}

test "two parts are built in series if the first's stride cancels in the second's origin" {
  (first, second) = (resample(5, 13_103), nudges([13_103, 13_099, 13_093, 13_063]))
  stage = series(first).then(series(second))
  expect stage == series(first + second)
  expect stage.stride == Fraction(13_103, 5) and stage.period() == 13_103
  expect stage.origin() == Fraction(-1_794_149_108_450, 2_240_372_519_041)
  expect stage.output_size(100_000) == 39 and reads(stage, 100_000, 10) == Span(26_206, 26_207)
}

test "two parts are built in series if their origins cancel" {
  (first, second) = (nudges([65_521, 65_519, 65_497]), nudge(65_497, cut: 2) + nudge(65_479))
  stage = series(first).then(series(second))
  expect stage == series(first + second)
  expect stage.stride == Fraction(1) and stage.period() == 1
  expect stage.origin() == Fraction(-12_873_238_559, 281_092_860_856_121)
  expect stage.output_size(100) == 100 and reads(stage, 100, 10) == Span(10, 11)
}

test "branches whose outputs are between each other are refused for that, however finely" {
  branches = [series(nudges([251, 241, 239, 233])), series(nudges([229, 227, 223, 211]))]
  expect Stage.side_by_side(branches) fails Unalignable { branch: 1, obstacle: :outputs_between }
  expect Stage.trimming(branches) fails Unalignable { branch: 1, obstacle: :outputs_between }
}

// Returns nudges by some of these factors, which move the origin either way, and are followed by a
// delay line or a cut that can take its numerator to the limit.
fn random_nudges(edit rng: Rng, factors: [Int]) -> List<Network> {
  var windows = List<Network>()
  for factor in factors {
    if rng.below(4) > 0 { windows += nudge(factor, cut: 2 * rng.below(2)) }
  }

  shift = rng.below(1 << rng.below(16))
  windows.push(
    if rng.below(2) == 0 {
      :window(Window { size: 1, padding: :explicit(shift, 0) })
    } else {
      :enlarge(EnlargingWindow { size: 1, factor: 1, cut_before: shift })
    }
  )

  windows
}

// Returns factors whose product is a little over the limit on a denominator.
fn random_factors(edit rng: Rng) -> List<Int> {
  var factors: List<Int> = [64, 81, 125, 49, 121, 61, 67, 71, 73, 79, 83, 89, 97, 101]
  rng.shuffle(edit factors)
  factors[..10]
}

test "two parts in series are refused just if a fraction in its lowest terms is too large" (
  seed: u64,
) {
  var rng = random.new(seed)
  for _ in 0..20 {
    factors = random_factors(edit rng)
    first =
      random_nudges(edit rng, factors) + resample(1 + rng.below(4), [1, factors[0]][rng.below(2)])
    second = random_nudges(edit rng, factors) + resample(1 + rng.below(12), 1 + rng.below(3))
    (a, b) = (series(first), series(second)) catch TooLarge(_) { continue }

    exact = chain_model.fractions(first + second).map(number => number.fraction())
    found = {
      stage = a.then(b)
      [stage.origin(), stage.lookahead(), stage.delay()]
    } catch TooLarge(_) {
      expect exact.any(fraction => fraction is none)
      continue
    }

    expect exact.filter_map(fraction => fraction) == found
  }
}

test "branches are cropped or refused by the exact distance between their origins" (seed: u64) {
  var rng = random.new(seed)
  for _ in 0..20 {
    factors = random_factors(edit rng)
    (up, down) = (1 + rng.below(4), 1 + rng.below(4))
    ours = random_nudges(edit rng, factors)
    theirs = [random_nudges(edit rng, factors), ours + random_nudges(edit rng, [])][rng.below(2)]
    (first, second) = (ours + resample(up, down), theirs + resample(up, down))
    branches = [series(first), series(second)] catch TooLarge(_) { continue }

    apart = chain_model.origin(second).minus(chain_model.origin(first)).times(Exact(up, down))
    outputs = apart.fraction()?.whole() else {
      expect Stage.trimming(branches) fails Unalignable { branch: 1, obstacle: :outputs_between }
      continue
    }

    expect trimming_crops(branches).map(crop => crop.before) == [max(outputs, 0), max(-outputs, 0)]
  }
}

// ---- The number of outputs ----

test "a huge input is answered exactly while an Int can count its outputs" {
  (stage, most) = (enlarge(128, 128), (1 << 56) - 1)
  count = most * 128
  expect stage.output_size(most) == count
  expect reads(stage, most, count - 1) == Span(most - 1, most)
  expect stage.output_span(most, Span(most - 1, most)) == Span(count - 128, count)
  expect stage.tiles(most, 1).tile(count - 1).keep == Span(127, 128)

  even = stage.even_tiles(most, each(3, 127))
  expect even.tile(even.count() - 1).input == Span(most - 2, most)
  expect enlarge(65_536, 65_536).output_size((1 << 47) - 1) == 9_223_372_036_854_710_272

  // The signal between two stages may be of any length.
  expect stage.then(Stage(Window { size: 128, stride: 128 })).output_size(most + 1) == most + 1
}

test "sizes, spans and tiles are refused once an Int can't count the outputs" {
  (factor, size) = each((128, 1 << 56), (65_536, 1 << 47))
  stage = enlarge(factor, factor)
  expect stage.output_size(size) fails TooLarge { limit: :outputs }
  expect stage.input_span(size, Span(0, 1)) fails TooLarge { limit: :outputs }
  expect stage.output_span(size, Span(0, 1)) fails TooLarge { limit: :outputs }
  expect stage.output_span(size, Span(0, 0)) fails TooLarge { limit: :outputs }
  expect stage.tiles(size, 1) fails TooLarge { limit: :outputs }
  expect stage.even_tiles(size, 1) fails TooLarge { limit: :outputs }

  grid = Grid([stage])
  expect grid.output_shape([size]) fails TooLarge { limit: :outputs }
  expect grid.input_region([size], [Span(0, 1)]) fails TooLarge { limit: :outputs }
  expect grid.output_region([size], [Span(0, 1)]) fails TooLarge { limit: :outputs }
  expect grid.tiles([size], [1]) fails TooLarge { limit: :outputs }
  expect grid.even_tiles([size], [1]) fails TooLarge { limit: :outputs }
  expect grid.even_tiles([size], [size]) fails TooLarge { limit: :outputs }
}

// ---- The number of tiles ----

test "too many tiles are refused, ordinary or even" {
  (grid, size) = (Grid.uniform(2, Stage.identity()), each(1 << 32, 1 << 56))
  expect grid.tiles([size, size], [1, 1]) fails TooLarge { limit: :tiles }
  expect grid.even_tiles([size, size], [1, 1]) fails TooLarge { limit: :tiles }
}

test "an empty axis means that there are no tiles, however many the others would give" {
  (grid, huge) = (Grid.uniform(3, Stage.identity()), 1 << 56)
  expect grid.tiles([huge, huge, 1], [1, 1, 1]) fails TooLarge { limit: :tiles }
  expect grid.tiles([huge, huge, 0], [1, 1, 1]).count() == 0
}

// ---- Drawn chains, which may pass any of the first three ----

// Returns a window whose numbers are mostly small, or else near a limit or past it.
fn random_large_window(edit rng: Rng) -> Network {
  sizes = [1, 1, 2, 5, 1 << 40, 1 << 55, (1 << 56) - 4, 1 << 56, 1 << 62]
  steps = [1, 1, 1, 2, 3, 3, 7, 257, 65_537, 1 << 30, 1 << 57]
  (size, step) = (sizes[rng.below(sizes.size)], steps[rng.below(steps.size)])
  if rng.below(2) == 0 { return :window(Window { size, stride: step }) }
  :enlarge(EnlargingWindow { size: max(size, step), factor: step })
}

test "a refusal names a limit that the model finds to be passed" (seed: u64) {
  var rng = random.new(seed)
  for _ in 0..20 {
    var chain = List<Network>(), stage = Stage.identity(), trims = false
    for _ in 0..5 {
      window = random_large_window(edit rng)
      next = stage_of(window) catch TooLarge(refusal) {
        expect chain_model.is_past(refusal.limit, [window], trims: false)
        continue
      }

      (longer, joins) = (chain + [window], rng.below(8) == 0)
      stage = (if joins {
        Stage.trimming([stage.then(next)])
      } else {
        stage.then(next)
      }) catch TooLarge(refusal) {
        expect chain_model.is_past(refusal.limit, longer, trims or joins)
        continue
      }

      chain = longer
      trims = trims or joins
    }
  }
}
