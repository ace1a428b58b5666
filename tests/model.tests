// A slow, plain model, which really runs a network and notes where each value came from. It uses
// the package's descriptions of windows, and none of its arithmetic.

import footprint { Anchor, Crop, Fill, Window }

pub type Network =
  | window(Window)
  | crop(Int, Int)
  | series(List<Network>)
  | side_by_side(List<Network>)

pub fn Network.cropped(self, crop: Crop) -> Network {
  match crop.side {
    :input => :series([:crop(crop.before, crop.after), self])
    :output => :series([self, :crop(crop.before, crop.after)])
  }
}

pub data Sample {
  // A hash of the values that it was made from, in order.
  value: u64,
  // The input positions that went into it.
  sources: Set<Int>,
  // The input position that its anchors lead back to, or none if they lead into padding.
  stands_for: F64? = none,
}

pub fn signal(size: Size) -> List<Sample> {
  List.filled_by(size, position => Sample {
    value: u64(position),
    sources: Set.of([position]),
    stands_for: F64(position),
  })
}

pub fn run(network: Network, input: [Sample]) -> List<Sample> {
  match network {
    :window(window) => slide(window, input)
    :crop(before, after) if before + after > input.size => []
    :crop(before, after) => input[before..input.size - after]
    :series(parts) => {
      var samples = copy input
      for part in parts { samples = run(part, samples) }
      samples
    }
    :side_by_side(branches) => join(branches.map(branch => run(branch, input)))
  }
}

fn join(outputs: [List<Sample>]) -> List<Sample> {
  if outputs.any(samples => samples.is_empty()) { return [] }
  if outputs.any(samples => samples.size != outputs[0].size) { panic("the branches' sizes differ") }

  List.filled_by(outputs[0].size, index => {
    Sample {
      ..mix(outputs.map(samples => samples[index])),
      stands_for: outputs[0][index].stands_for,
    }
  })
}

fn slide(window: Window, input: [Sample]) -> List<Sample> {
  if input.is_empty() { return [] }

  padded = pad(window, input)
  var outputs = List<Sample>(), start = 0
  loop {
    var taps = List<Sample>()
    for tap in 0..window.size {
      sample = padded.get(start + tap * window.spacing) else return outputs
      taps.push(sample)
    }

    outputs.push(Sample { ..mix(taps), stands_for: anchor_position(window.anchor, taps) })
    start += window.stride
  }
}

fn anchor_position(anchor: Anchor, taps: [Sample]) -> F64? {
  (first, last) = (taps[0].stands_for, taps[taps.size - 1].stands_for)
  match anchor {
    :first => first
    :middle => ((try first) + (try last)) / 2.0
    :last => last
    :tap(tap) => taps[tap].stands_for
  }
}

fn pad(window: Window, input: [Sample]) -> List<Sample> {
  reach = (window.size - 1) * window.spacing
  (before, after) = match window.padding {
    :valid => (0, 0)
    :centered => (reach / 2, (reach + 1) / 2)
    :causal => (reach, 0)
    :full => (reach, reach)
    :explicit(front, back) => (front, back)
  }

  border(window.fill, input, before).reversed()
    + input
    + border(window.fill, input.reversed(), after)
}

// Returns the padding at one edge, going outward. `inward` is the input, starting from that edge.
fn border(fill: Fill, inward: [Sample], amount: Int) -> List<Sample> {
  pattern: List<Sample> = match fill {
    :constant => [mix([])]
    :edge => [inward[0]]
    :symmetric => inward + inward.reversed()
    :reflect if inward.size == 1 => [inward[0]]
    :reflect => inward[1..] + inward.reversed()[1..]
  }

  List.filled_by(amount, step => Sample { ..pattern[step % pattern.size], stands_for: none })
}

fn mix(samples: [Sample]) -> Sample {
  var value: u64 = 0xcbf2_9ce4_8422_2325, sources = Set<Int>()
  for sample in samples {
    value = (value.rotate_left(23) ^ sample.value) *% 0x9e37_79b9_7f4a_7c15
    sources.add_all(sample.sources)
  }

  Sample { value, sources }
}

fn padded_letters(fill: Fill) -> Text {
  samples = pad(Window { size: 1, padding: :explicit(7, 4), fill }, signal(3))
  samples.map(sample => ["a", "b", "c", "0"][sample.sources.keys().first() else 3]).join("")
}

test padded_letters {
  :constant  => "0000000abc0000"
  :edge      => "aaaaaaaabccccc"
  :symmetric => "aabccbaabccbaa"
  :reflect   => "bcbabcbabcbabc"
}
