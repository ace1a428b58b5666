import footprint { Halves, Stage, Window }
import ./model
import ./networks { trials }

fn timing(window: Window) -> Text {
  stage = Stage(window)
  "origin {stage.origin()}, lookahead {stage.lookahead()}, delay {stage.delay()}"
}

test timing {
  Window { size: 5 }                              => "origin 2, lookahead 4, delay 2"
  Window { size: 5, padding: :centered }          => "origin 0, lookahead 2, delay 2"
  Window { size: 5, padding: :causal }            => "origin -2, lookahead 0, delay 2"
  Window { size: 2, padding: :causal }            => "origin -0.5, lookahead 0, delay 0.5"
  Window { size: 4, spacing: 3 }                  => "origin 4.5, lookahead 9, delay 4.5"
  Window { size: 5, anchor: :last }               => "origin 4, lookahead 4, delay 0"
  Window { size: 5, anchor: :first }              => "origin 0, lookahead 4, delay 4"
  Window { size: 4, spacing: 2, anchor: :tap(1) } => "origin 2, lookahead 6, delay 4"
}

test "a delay after a decimator counts in the first input's samples" {
  decimate = Stage(Window { size: 31, stride: 4, padding: :causal })
  smooth = Stage(Window { size: 11, padding: :causal })
  expect decimate.then(smooth).delay().whole() == 15 + 5 * 4
  expect smooth.then(decimate).delay().whole() == 5 + 15
}

expect Halves { count: -3 }.whole() is none

test "origins and lookaheads are those of a real run" (seed: u64) {
  for trial in trials(seed) {
    stage = trial.stage
    for output, sample in model.run(trial.network, model.signal(trial.input_size)) {
      start = output * stage.stride
      expect sample.sources.all(source => source <= start + stage.lookahead())
      if sample.stands_for is some(position) {
        expect position == F64(start) + F64(stage.origin().count) / 2.0
      }
    }
  }
}
