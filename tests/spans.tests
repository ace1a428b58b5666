import footprint { Crop, Fill, OutOfRange, Span, Stage, Window }
import random
import ./support/model
import ./support/networks { random_network, stage_of, trials }

test "a span is followed through a strided chain, in both directions" {
  convolve = Stage(Window { size: 7, stride: 2, padding: :centered })
  stem = convolve.then(Stage(Window { size: 3, stride: 2, padding: :centered }))
  expect stem.extent() == 11
  expect stem.input_span(224, Span(10, 12)) == Span(35, 50)
  expect stem.input_span(224, Span(0, 1)) == Span(0, 6)
  expect stem.input_span(224, Span(55, 56)) == Span(215, 224)
  expect stem.output_span(224, Span(100, 101)) == Span(24, 27)
}

test "a crop counts inputs before a stage, and outputs after it" {
  pool = Stage(Window { size: 4, stride: 4 })
  early = pool.cropped(Crop { side: :input, before: 1, after: 2 })
  expect early.output_size(40) == 9
  expect early.input_span(40, Span(0, 1)) == Span(1, 5)

  late = pool.cropped(Crop { before: 1, after: 2 })
  expect late.output_size(40) == 7
  expect late.input_span(40, Span(0, 1)) == Span(4, 8)
}

test "a span is empty where nothing is connected" {
  padded = Stage(Window { size: 1, padding: :explicit(2, 2) })
  expect padded.input_span(5, Span(0, 2)) == Span(0, 0)
  expect padded.input_span(5, Span(7, 9)) == Span(0, 0)
  expect Stage(Window { size: 1, stride: 4 }).output_span(9, Span(1, 4)) == Span(0, 0)

  wide = Stage(Window { size: 5 })
  expect wide.input_span(9, Span(3, 3)) == Span(0, 0)
  expect wide.output_span(9, Span(3, 3)) == Span(0, 0)
}

test "an input in a gap between an output's taps counts as affecting it" {
  skip = Stage(Window { size: 1, stride: 2 })
  expect skip.then(Stage(Window { size: 3 })).output_span(100, Span(51, 52)) == Span(24, 26)
  expect Stage(Window { size: 2, stride: 2, spacing: 3 }).output_span(100, Span(50, 51))
    == Span(24, 26)
  expect skip.output_span(100, Span(51, 52)) == Span(0, 0)
}

test "mirrored padding brings in positions from outside the window" {
  causal = Window { size: 4, padding: :causal }
  expect Stage(causal).input_span(20, Span(0, 1)) == Span(0, 1)
  expect Stage(Window { ..causal, fill: :edge }).input_span(20, Span(0, 1)) == Span(0, 1)
  expect Stage(Window { ..causal, fill: :symmetric }).input_span(20, Span(0, 1)) == Span(0, 3)
  expect Stage(Window { ..causal, fill: :reflect }).input_span(20, Span(0, 1)) == Span(0, 4)
}

test "no fill widens a centered window of odd size" {
  window = Window {
    size: each(1, 3, 5),
    stride: each(1, 2),
    spacing: each(1, 3),
    padding: :centered,
  }

  expect Stage(Window { ..window, fill: each(Fill.all) }) == Stage(window)
}

test "a span that goes past the end is refused" {
  stage = Stage(Window { size: 3 })
  expect stage.input_span(10, Span(7, 9)) fails OutOfRange {
    span: Span { start: 7, end: 9 },
    size: 8,
  }

  expect stage.output_span(10, Span(0, 11)) fails OutOfRange { size: 10, .. }
}

test "spans contain all that a real run connects" (seed: u64) {
  for trial in trials(seed) {
    for output, sample in model.run(trial.network, model.signal(trial.input_size)) {
      behind = trial.stage.input_span(trial.input_size, Span(output, output + 1))
      for source in sample.sources {
        expect behind.has(source)
        expect trial.stage.output_span(trial.input_size, Span(source, source + 1)).has(output)
      }
    }
  }
}

test "an input's span has just the outputs whose spans have that input" (seed: u64) {
  for trial in trials(seed) {
    (stage, size) = (trial.stage, trial.input_size)
    for input in 0..size {
      affected = stage.output_span(size, Span(input, input + 1))
      for output in 0..stage.output_size(size) {
        expect affected.has(output) == stage.input_span(size, Span(output, output + 1)).has(input)
      }
    }
  }
}

test "away from the edges, a span is no wider than it has to be" (seed: u64) {
  var rng = random.new(seed)
  stride = 1 + rng.below(4)
  network = random_network(edit rng, 2, stride)
  samples = model.run(network, model.signal(400))
  middle = samples.size / 2
  span = stage_of(network).input_span(400, Span(middle, middle + 3))
  expect samples[middle].sources.has(span.start)
  expect samples[middle + 2].sources.has(span.end - 1)
}
