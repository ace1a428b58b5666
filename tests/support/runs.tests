// Checks that really run a network, in the slow model.

import footprint { Span, Tile }
import ./model { Network }
import ./networks { Trial }

// Runs each tile by itself. Each has to start at a multiple of the period and drop what the whole
// job does, and what they keep has to make up the whole job's values, each once and in order.
pub fn expect_no_seams(trial: Trial, tiles: [Tile]) {
  input = model.signal(trial.input_size)
  drops = model.drops(trial.network, trial.input_size)
  var stitched = List<u64>()
  for tile in tiles {
    expect tile.input.start % trial.stage.period() == 0
    expect drops.is_empty() or model.drops(trial.network, tile.input.size()) == drops
    expect tile.output == Span(stitched.size, stitched.size + tile.keep.size())

    samples = model.run(trial.network, input[tile.input.start..tile.input.end])
    for sample in samples[tile.keep.start..tile.keep.end] { stitched.push(sample.value) }
  }

  expect stitched == model.run(trial.network, input).map(sample => sample.value)
}

// Whether real runs give outputs that match in number and position. It tries an input size for each
// remainder of a stride up to 3, all long enough for some outputs to be clear of the padding.
pub fn runs_line_up(a: Network, b: Network) -> Bool {
  for input_size in 70..73 {
    input = model.signal(input_size)
    (left, right) = (model.run(a, input), model.run(b, input))
    if left.size != right.size { return false }
    for index, sample in left {
      if sample.stands_for is some(x) and right[index].stands_for is some(y) and x != y {
        return false
      }
    }
  }

  true
}
