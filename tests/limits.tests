// What's refused as too large, and what isn't.

import footprint { EnlargingWindow, Fraction, Span, Stage, Unalignable, Window }
import ./enlarging { enlarge, reads }
import ./model { Network }
import ./networks { stage_of }

// Returns two windows that keep the stride, and move the origin by `(cut - 1) / factor`.
fn nudge(factor: Int, cut: Int = 0) -> List<Network> {
  [
    :enlarge(EnlargingWindow { size: 3, factor, cut_before: cut }),
    :window(Window { size: 1, stride: factor }),
  ]
}

fn nudges(factors: [Int]) -> List<Network> { factors.flat_map(factor => nudge(factor)) }

fn resample(up: Int, down: Int) -> List<Network> {
  [:enlarge(EnlargingWindow { size: 1, factor: up }), :window(Window { size: 1, stride: down })]
}

fn series(windows: [Network]) -> Stage { stage_of(:series(windows)) }

test "two parts are built in series if the first's stride cancels in the second's origin" {
  (first, second) = (resample(5, 13_103), nudges([13_103, 13_099, 13_093, 13_063]))
  stage = series(first).then(series(second))
  expect stage == series(first + second)
  expect stage.stride == Fraction(13_103, 5) and stage.period() == 13_103
  expect stage.origin() == Fraction(-1_794_149_108_450, 2_240_372_519_041)
  expect stage.output_size(100_000) == 39 and reads(stage, 100_000, 10) == Span(26_206, 26_207)
}

test "two parts are built in series if their origins cancel" {
  (first, second) = (nudges([65_521, 65_519, 65_497]), nudge(65_497, cut: 2) + nudge(65_479))
  stage = series(first).then(series(second))
  expect stage == series(first + second)
  expect stage.stride == Fraction(1) and stage.period() == 1
  expect stage.origin() == Fraction(-12_873_238_559, 281_092_860_856_121)
  expect stage.output_size(100) == 100 and reads(stage, 100, 10) == Span(10, 11)
}

test "branches whose outputs are between each other are refused for that, however finely" {
  branches = [series(nudges([251, 241, 239, 233])), series(nudges([229, 227, 223, 211]))]
  expect Stage.side_by_side(branches) fails Unalignable { branch: 1, obstacle: :outputs_between }
  expect Stage.trimming(branches) fails Unalignable { branch: 1, obstacle: :outputs_between }
}
