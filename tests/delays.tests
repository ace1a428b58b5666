import footprint { Crop, Fill, Fraction, Stage, Window }
import random { Rng }
import ./support/model { Network }
import ./support/networks { stage_of, trials }

fn timing(window: Window) -> Text {
  stage = Stage(window)
  "origin {stage.origin()}, lookahead {stage.lookahead()}, delay {stage.delay()}"
}

test timing {
  Window { size: 5 }                              => "origin 2, lookahead 4, delay 2"
  Window { size: 5, padding: :centered }          => "origin 0, lookahead 2, delay 2"
  Window { size: 5, padding: :causal }            => "origin -2, lookahead 0, delay 2"
  Window { size: 2, padding: :causal }            => "origin -0.5, lookahead 0, delay 0.5"
  Window { size: 4, spacing: 3 }                  => "origin 4.5, lookahead 9, delay 4.5"
  Window { size: 5, anchor: :last }               => "origin 4, lookahead 4, delay 0"
  Window { size: 5, anchor: :first }              => "origin 0, lookahead 4, delay 4"
  Window { size: 4, spacing: 2, anchor: :tap(1) } => "origin 2, lookahead 6, delay 4"
}

fn bounds(stage: Stage) -> Text {
  "extent {stage.extent()}, lookahead {stage.lookahead()}, delay {stage.delay()}"
}

test "a crop or wide padding shifts the reads, and leaves the extent and the delay alone" {
  filter = Stage(Window { size: 3 })
  expect bounds(filter.cropped(Crop { before: 4 })) == "extent 3, lookahead 6, delay 1"
  expect bounds(filter.cropped(Crop { after: 4 })) == "extent 3, lookahead 2, delay 1"

  padded = Stage(Window { size: 3, padding: :explicit(6, 0) })
  expect bounds(padded) == "extent 3, lookahead -4, delay 1"
}

test "padding that copies from outside its window counts for every output" {
  causal = Window { size: 7, padding: :causal, anchor: :last }
  expect bounds(Stage(causal)) == "extent 7, lookahead 0, delay 0"
  expect bounds(Stage(Window { ..causal, fill: :edge })) == "extent 7, lookahead 0, delay 0"
  expect bounds(Stage(Window { ..causal, fill: :reflect })) == "extent 13, lookahead 6, delay 6"

  even = Window { size: 4, padding: :centered, fill: :reflect }
  expect bounds(Stage(even)) == "extent 5, lookahead 2, delay 1.5"

  repeated = Window { size: 1, padding: :explicit(3, 0), fill: :edge }
  expect bounds(Stage(repeated)) == "extent 4, lookahead 0, delay 3"
}

test "mirroring in a stage of its own measures the same as in the window that follows it" {
  mirror = Stage(Window { size: 1, padding: :explicit(3, 3), fill: :reflect })
  expect bounds(mirror.then(Stage(Window { size: 7 }))) == "extent 7, lookahead 3, delay 3"
}

test "a stack of mirrored causal windows waits no longer than one of them" {
  causal = Stage(Window { size: 7, padding: :causal, fill: :reflect, anchor: :last })
  expect Stage.series(List.filled(10, causal)).delay().whole() == 6
}

test "holding the outputs back doesn't change how long they wait for their copies" {
  causal = Stage(Window { size: 7, padding: :causal, fill: :reflect, anchor: :last })
  hold = Stage(Window { size: 1, padding: :explicit(10, 0) })
  expect bounds(causal.then(hold)) == "extent 13, lookahead -4, delay 6"
}

test "whatever a window's fill, it's widened no more than its outputs at the edges need" {
  window = Window {
    size: each(1, 2, 3),
    spacing: each(1, 2),
    padding: :explicit(each(0, 1, 2, 5), each(0, 1, 2, 5)),
    fill: each(Fill.all),
  }

  var offsets = List<Int>()
  for output, sample in model.run(:window(window), model.signal(12)) {
    for source in sample.sources { offsets.push(source - output) }
  }

  stage = Stage(window)
  expect offsets.max() == stage.lookahead().whole()
  expect offsets.min().map(oldest => oldest + stage.extent() - 1) == stage.lookahead().whole()
}

// Returns a filter that has no gaps between its taps, and no window that's all padding. Its padding
// may be a stage of its own.
fn random_layer(edit rng: Rng) -> Network {
  (size, stride) = (1 + rng.below(5), 1 + rng.below(2))
  padded = Window {
    size: 1,
    padding: :explicit(rng.below(size), rng.below(size)),
    fill: Fill.all[rng.below(Fill.all.size)],
  }

  if rng.below(2) == 0 { return :window(Window { ..padded, size, stride }) }
  :series([:window(padded), :window(Window { size, stride })])
}

test "a chain of filters is widened no more than its outputs at the edges need" (seed: u64) {
  var rng = random.new(seed)
  network: Network = :series(List.filled_by(1 + rng.below(4), _ => random_layer(edit rng)))
  stage = stage_of(network)

  // The last output reaches furthest back when the input has nothing to spare.
  var input_size = 150
  while stage.output_size(input_size - 1) == stage.output_size(input_size) { input_size += 1 }

  var offsets = List<Int>()
  for output, sample in model.run(network, model.signal(input_size)) {
    for source in sample.sources { offsets.push(source - output * stage.period()) }
  }

  expect offsets.max() == stage.lookahead().whole()
  expect offsets.min().map(oldest => oldest + stage.extent() - 1) == stage.lookahead().whole()
}

test "a delay after a decimator counts in the first input's samples" {
  decimate = Stage(Window { size: 31, stride: 4, padding: :causal })
  smooth = Stage(Window { size: 11, padding: :causal })
  expect decimate.then(smooth).delay().whole() == 15 + 5 * 4
  expect smooth.then(decimate).delay().whole() == 5 + 15
}

expect Fraction(-3, 2).whole() is none

// Returns `output * stride + offset`.
fn advanced(stage: Stage, output: Int, offset: Fraction) -> Fraction {
  stride = stage.stride
  numerator = output * stride.numerator * offset.denominator + offset.numerator * stride.denominator
  Fraction(numerator, stride.denominator * offset.denominator)
}

test "origins, lookaheads, delays and extents are those of a real run" (seed: u64) {
  for trial in trials(seed) {
    stage = trial.stage
    (origin, delay) = (stage.origin(), stage.delay())
    newest = origin.numerator * delay.denominator + delay.numerator * origin.denominator
    expect Fraction(newest, origin.denominator * delay.denominator) == stage.lookahead()

    for output, sample in model.run(trial.network, model.signal(trial.input_size)) {
      limit = advanced(stage, output, stage.lookahead())
      expect sample.sources.all(source => source * limit.denominator <= limit.numerator)
      if sample.stands_for is some(position) {
        expect position == advanced(stage, output, stage.origin())
      }

      sources = sample.sources.keys()
      if sources.min() is some(first) and sources.max() is some(last) {
        expect last - first < stage.extent()
      }
    }
  }
}
