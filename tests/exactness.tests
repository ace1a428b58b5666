// Through enlarging and trimming, the answers are no wider than what real runs read.

import footprint { EnlargingWindow, Fraction, Span, Stage, Window }
import random { Rng }
import ./support/model { Network }
import ./support/networks { Resampling, stage_of }

// Whether the network, and every part of it, passes a test.
fn is_all<E>(network: Network, passes: fn(Network) -> Bool fails E) -> Bool fails E {
  passes(network) and match network {
    :series(parts) | :side_by_side(parts) | :trimming(parts) =>
      parts.all(part => is_all(part, passes))
    :window(_) | :enlarge(_) | :crop(_, _) => true
  }
}

fn copies_stay_near(part: Network) -> Bool {
  if part is :window(window) {
    Stage(window) == Stage(Window { ..window, fill: :constant })
  } else {
    true
  }
}

fn crops_nothing(part: Network) -> Bool {
  match part {
    :crop(before, after) => before == 0 and after == 0
    :enlarge(window) => window.cut_before == 0 and window.cut_after == 0
    else => true
  }
}

// A stage, with an input that's long enough for its middle to be clear of the edges.
data Job { stage: Stage, input_size: Size, middle: Span }

fn random_dense(edit rng: Rng) -> Network {
  depth = rng.below(3)
  Resampling.random(edit rng, :dense).network(edit rng, depth)
}

// Returns a U-Net that pads, and so needs no crops. Its pooling may round up or down.
fn random_u_net(edit rng: Rng, depth: Int) -> Network {
  filter: Network = :window(Window { size: 1 + 2 * rng.below(2), padding: :centered })
  if depth == 0 { return filter }

  factor = 2 + rng.below(2)
  pool = Window { size: factor, stride: factor, padding: :explicit(0, rng.below(factor)) }
  spread = EnlargingWindow { size: factor, factor }
  below: Network = :series([:window(pool), random_u_net(edit rng, depth - 1), :enlarge(spread)])
  :series([filter, :trimming([filter, below])])
}

fn random_job(edit rng: Rng, network: Network) -> Job {
  stage = stage_of(network)
  input_size = 100 + 4 * (stage.min_input_size + stage.extent() + stage.period()) + rng.below(12)

  // The middle has the outputs of one whole period.
  count = stage.output_size(input_size)
  phases = stage.output_size(input_size + stage.period()) - count
  Job { stage, input_size, middle: Span(count / 2, count / 2 + phases) }
}

test "away from the edges, spans and measurements are just what's read" (seed: u64) {
  var rng = random.new(seed)
  network = random_dense(edit rng)
  Job { stage, input_size, middle } = random_job(edit rng, network)
  samples = model.run(network, model.signal(input_size))
  var extents = List<Int>(), aheads = List<Int>()
  for output in middle.start..middle.end {
    sources = samples[output].sources.keys().sorted()
    span = Span(sources[0], sources[sources.size - 1] + 1)
    expect stage.input_span(input_size, Span(output, output + 1)) == span
    extents.push(span.size())
    aheads.push((span.end - 1) * stage.stride.denominator - output * stage.stride.numerator)
  }

  if is_all(network, copies_stay_near) {
    expect extents.max() == stage.extent()
    expect aheads.max().map(ahead => Fraction(ahead, stage.stride.denominator)) == stage.lookahead()
  }
}

test "away from the edges, an output is affected just when what it reads spans an input" (
  seed: u64,
) {
  var rng = random.new(seed)
  network = random_dense(edit rng)
  Job { stage, input_size, middle } = random_job(edit rng, network)
  samples = model.run(network, model.signal(input_size))
  for output in middle.start..middle.end {
    sources = samples[output].sources.keys().sorted()
    (first, last, size) = (sources[0], sources[sources.size - 1], 1 + rng.below(3))
    for start in first - size..=last + 1 {
      expect stage.output_span(input_size, Span(start, start + size)).has(output)
        == (first < start + size and start <= last)
    }
  }
}

test "an inner tile takes its span, and less than a period more at each end" (seed: u64) {
  var rng = random.new(seed)
  dense = random_dense(edit rng)
  network = if is_all(dense, crops_nothing) { dense } else { random_u_net(edit rng, 2) }
  Job { stage, input_size, middle } = random_job(edit rng, network)

  whole = model.drops(network, input_size)
  for output in middle.start..middle.end {
    tile = stage.tiles(input_size, 1).tile(output)
    span = stage.input_span(input_size, tile.output)
    expect span.start - stage.period() < tile.input.start <= span.start

    // It goes past its span only as far as it has to, to drop what the whole job does.
    expect span.end <= tile.input.end < span.end + stage.period()
    for end in span.end..tile.input.end {
      expect model.drops(network, end - tile.input.start) != whole
    }
  }
}
