import footprint { Stage, Window }
import random
import ./support/model
import ./support/networks { random_network, stage_of, trials }

fn outputs(window: Window, input_size: Size) -> Int { Stage(window).output_size(input_size) }

test outputs {
  Window { size: 3 }, 10                                       => 8
  Window { size: 3 }, 3                                        => 1
  Window { size: 3 }, 2                                        => 0
  Window { size: 3, stride: 2 }, 10                            => 4
  Window { size: 3, spacing: 4 }, 10                           => 2
  Window { size: 4, padding: :centered }, 10                   => 10
  Window { size: 3, stride: 2, padding: :centered }, 11        => 6
  Window { size: 3, spacing: 2, padding: :causal }, 10         => 10
  Window { size: 3, padding: :full }, 10                       => 12
  Window { size: 3, padding: :full }, 0                        => 0
  Window { size: 7, stride: 2, padding: :explicit(3, 3) }, 224 => 112
}

test "AlexNet takes 227 pixels down to 6" {
  pool = Stage(Window { size: 3, stride: 2 })
  small = Stage(Window { size: 3, padding: :centered })
  medium = Stage(Window { size: 5, padding: :centered })
  large = Stage(Window { size: 11, stride: 4 })
  network = Stage.series([large, pool, medium, pool, small, small, small, pool])
  expect network.output_size(227) == 6
  expect network.stride.whole() == 32
  expect network.period() == 32
  expect network.min_input_size == 67
}

test "later padding doesn't make up for an input that's too short" {
  chain = Stage(Window { size: 5 }).then(Stage(Window { size: 3, padding: :full }))
  expect chain.output_size(4) == 0
  expect chain.output_size(5) == 3
}

test "an empty series changes nothing" {
  expect Stage.series([]) == Stage.identity()
  expect Stage(Window { size: 1 }) == Stage.identity()
}

test "the output size is that of a real run" (seed: u64) {
  for trial in trials(seed) {
    samples = model.run(trial.network, model.signal(trial.input_size))
    expect trial.stage.output_size(trial.input_size) == samples.size
  }
}

test "the period is the smallest shift that keeps every signal whole" (seed: u64) {
  for trial in trials(seed) {
    var shift = 1
    while model.shifted(trial.network, shift) is none { shift += 1 }

    expect trial.stage.period() == shift
  }
}

test "a series can be grouped in any way" (seed: u64) {
  var rng = random.new(seed)
  stages = [2, 1, 3].map(stride => stage_of(random_network(edit rng, 2, stride)))
  expect Stage.series(stages) == stages[0].then(stages[1].then(stages[2].then(Stage.identity())))
}
