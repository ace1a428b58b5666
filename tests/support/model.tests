// A slow, plain model, which really runs a network and notes where each value came from. It uses
// the package's descriptions of windows, and none of its arithmetic.

import footprint { Anchor, Crop, EnlargingWindow, Fill, Fraction, Window }

pub type Network =
  | window(Window)
  | enlarge(EnlargingWindow)
  | crop(Int, Int)
  | series(List<Network>)
  | side_by_side(List<Network>)
  | trimming(List<Network>)

pub fn Network.cropped(self, crop: Crop) -> Network {
  match crop.side {
    :input => :series([:crop(crop.before, crop.after), self])
    :output => :series([self, :crop(crop.before, crop.after)])
  }
}

pub data Sample {
  // A hash of the values that it was made from, in order.
  value: u64,
  // The input positions that went into it.
  sources: Set<Int>,
  // The input position that its anchors lead back to, or none if they lead into padding.
  stands_for: Fraction? = none,
}

pub fn signal(size: Size) -> List<Sample> {
  List.filled_by(size, position => Sample {
    value: u64(position),
    sources: Set.of([position]),
    stands_for: Fraction(position),
  })
}

pub fn run(network: Network, input: [Sample]) -> List<Sample> {
  var dropped = List<Int>()
  run_noting(network, input, edit dropped)
}

// Returns how many outputs each branch of each trimming join loses, in the order that they're run.
pub fn drops(network: Network, input_size: Size) -> List<Int> {
  var dropped = List<Int>()
  _ = run_noting(network, List.filled(input_size, mix([])), edit dropped)
  dropped
}

fn run_noting(network: Network, input: [Sample], edit dropped: List<Int>) -> List<Sample> {
  match network {
    :window(window) => slide(window, input)
    :enlarge(window) => spread(window, input)
    :crop(before, after) if before + after > input.size => []
    :crop(before, after) => input[before..input.size - after]
    :series(parts) => {
      var samples = copy input
      for part in parts { samples = run_noting(part, samples, edit dropped) }
      samples
    }
    :side_by_side(branches) => join(branches.map(branch => run_noting(branch, input, edit dropped)))
    :trimming(branches) => {
      var outputs = branches.map(branch => run_noting(branch, input, edit dropped))
      shortest = outputs.map(samples => samples.size).min() else 0
      for edit samples in outputs {
        dropped.push(samples.size - shortest)
        samples.truncate(shortest)
      }

      join(outputs)
    }
  }
}

pub fn count(network: Network, input_size: Size) -> Int {
  run(network, List.filled(input_size, mix([]))).size
}

// Returns how far a shift of the input shifts the output, or none if it shifts any signal on the
// way by part of a position.
pub fn shifted(network: Network, shift: Int) -> Int? {
  match network {
    :window(window) => if shift % window.stride == 0 { shift / window.stride } else { none }
    :enlarge(window) => shift * window.factor
    :crop(_, _) => shift
    :series(parts) => {
      var so_far = shift
      for part in parts { so_far = try shifted(part, so_far) }
      so_far
    }
    :side_by_side(branches) | :trimming(branches) => {
      for branch in branches[1..] { _ = try shifted(branch, shift) }
      shifted(branches[0], shift)
    }
  }
}

fn join(outputs: [List<Sample>]) -> List<Sample> {
  if outputs.any(samples => samples.is_empty()) { return [] }
  if outputs.any(samples => samples.size != outputs[0].size) { panic("the branches' sizes differ") }

  List.filled_by(outputs[0].size, index => {
    Sample {
      ..mix(outputs.map(samples => samples[index])),
      stands_for: outputs[0][index].stands_for,
    }
  })
}

fn slide(window: Window, input: [Sample]) -> List<Sample> {
  if input.is_empty() { return [] }

  padded = pad(window, input)
  var outputs = List<Sample>(), start = 0
  loop {
    var taps = List<Sample>()
    for tap in 0..window.size {
      sample = padded.get(start + tap * window.spacing) else return outputs
      taps.push(sample)
    }

    outputs.push(Sample { ..mix(taps), stands_for: anchor_position(window.anchor, taps) })
    start += window.stride
  }
}

fn anchor_position(anchor: Anchor, taps: [Sample]) -> Fraction? {
  (first, last) = (taps[0].stands_for, taps[taps.size - 1].stands_for)
  match anchor {
    :first => first
    :middle => part_way(try first, try last, 1, 2)
    :last => last
    :tap(tap) => taps[tap].stands_for
  }
}

// Returns the position that's `step` of `steps` along the way from one position to another.
fn part_way(from: Fraction, to: Fraction, step: Int, steps: Int) -> Fraction {
  weighted =
    from.numerator * to.denominator * (steps - step) + to.numerator * from.denominator * step
  Fraction(weighted, from.denominator * to.denominator * steps)
}

fn spread(window: EnlargingWindow, input: [Sample]) -> List<Sample> {
  if input.is_empty() { return [] }

  size = (input.size - 1) * window.factor + (window.size - 1) * window.spacing + 1 + window.extra
  var added = List.filled(size, List<Sample>())
  for index, sample in input {
    for tap in 0..window.size {
      // The tap is mixed in too, since each has its own weight.
      weighted = mix([sample, Sample { value: u64(tap), sources: Set() }])
      added[index * window.factor + tap * window.spacing].push(weighted)
    }
  }

  outputs = List.filled_by(size, output => {
    Sample { ..mix(added[output]), stands_for: spread_position(window, input, output) }
  })

  run(:crop(window.cut_before, window.cut_after), outputs)
}

// The outputs are evenly spaced between the anchors of each two inputs.
fn spread_position(window: EnlargingWindow, input: [Sample], output: Int) -> Fraction? {
  anchor_halves = window.spacing * match window.anchor {
    :first => 0
    :middle => window.size - 1
    :last => 2 * (window.size - 1)
    :tap(tap) => 2 * tap
  }

  (halves, steps) = (2 * output - anchor_halves, 2 * window.factor)
  earlier = halves.floor_div(steps)
  (from, to) = (try input.get(earlier), try input.get(earlier + 1))
  part_way(try from.stands_for, try to.stands_for, halves.floor_mod(steps), steps)
}

fn pad(window: Window, input: [Sample]) -> List<Sample> {
  reach = (window.size - 1) * window.spacing
  (before, after) = match window.padding {
    :valid => (0, 0)
    :centered => (reach / 2, (reach + 1) / 2)
    :causal => (reach, 0)
    :full => (reach, reach)
    :explicit(front, back) => (front, back)
  }

  border(window.fill, input, before).reversed()
    + input
    + border(window.fill, input.reversed(), after)
}

// Returns the padding at one edge, going outward. `inward` is the input, starting from that edge.
fn border(fill: Fill, inward: [Sample], amount: Int) -> List<Sample> {
  pattern: List<Sample> = match fill {
    :constant => [mix([])]
    :edge => [inward[0]]
    :symmetric => inward + inward.reversed()
    :reflect if inward.size == 1 => [inward[0]]
    :reflect => inward[1..] + inward.reversed()[1..]
  }

  List.filled_by(amount, step => Sample { ..pattern[step % pattern.size], stands_for: none })
}

fn mix(samples: [Sample]) -> Sample {
  var value: u64 = 0xcbf2_9ce4_8422_2325, sources = Set<Int>()
  for sample in samples {
    value = (value.rotate_left(23) ^ sample.value) *% 0x9e37_79b9_7f4a_7c15
    sources.add_all(sample.sources)
  }

  Sample { value, sources }
}

fn padded_letters(fill: Fill) -> Text {
  samples = pad(Window { size: 1, padding: :explicit(7, 4), fill }, signal(3))
  samples.map(sample => ["a", "b", "c", "0"][sample.sources.keys().first() else 3]).join("")
}

test padded_letters {
  :constant  => "0000000abc0000"
  :edge      => "aaaaaaaabccccc"
  :symmetric => "aabccbaabccbaa"
  :reflect   => "bcbabcbabcbabc"
}
