// Stages along one axis, and how they combine in series.

part of footprint

// A window, or any combination of windows.
pub type Stage {
  // The number of input positions from one output to the next.
  pub readonly stride: Fraction,
  // The shortest input that gives any output.
  pub readonly min_input_size: Length,
  geometry: Steady,
}

pub Stage is Equal

fn Steady.stage(self) -> Stage {
  stride = Fraction { numerator: @stride, denominator: 1 }
  Stage { stride, min_input_size: @min_input_size, geometry: self }
}

// Returns the stage that passes its input on unchanged, such as a skip connection.
pub fn Stage.identity() -> Stage { Steady.identity().stage() }

// Returns the stage that feeds this one's output to `next`.
pub fn Stage.then(self, next: Stage) -> Stage fails TooLarge {
  @geometry.then(next.geometry).stage()
}

// Returns the stage that runs these one after another.
pub fn Stage.series(stages: [Stage]) -> Stage fails TooLarge {
  claim succeeds == (in_series(stages) succeeds)
  claim if succeeds { result == in_series(stages) }

  var whole = Stage.identity()
  for done, stage in stages {
    invariant in_series(stages[..done]) returns so_far and so_far == whole

    proof series_needs_its_start(stages, done + 1)
    whole = whole.then(stage)
  }

  whole
}

// The last stage is fed by all those before it.
spec fn in_series(stages: [Stage]) -> Stage fails TooLarge {
  last = stages.last() else return Stage.identity()
  in_series(stages[..stages.size - 1]).then(last)
}

// Returns the number of outputs, which is 0 if the input is too short for any stage on the way.
pub fn Stage.output_size(self, input_size: Size) -> Count { @geometry.output_size(input_size) }

// Returns the smallest shift of the input that shifts every signal inside the stage by whole
// positions.
pub fn Stage.period(self) -> Length { @geometry.stride }

// Returns the width of the input behind one output, which is also called its receptive field.
//
// This, the lookahead and the delay are upper bounds if padding copies from outside the window that
// reads it. They then allow for the first outputs reading further ahead, and the last further back.
pub fn Stage.extent(self) -> Positive { @geometry.extent() }

// Returns the input position that output 0 stands for. For output i, add `i * stride`.
pub fn Stage.origin(self) -> Fraction { Fraction.of_halves(@geometry.origin_halves) }

// Returns how far ahead the stage reads: output i needs no input after `i * stride + lookahead`.
pub fn Stage.lookahead(self) -> Fraction {
  Fraction { numerator: @geometry.lookahead(), denominator: 1 }
}

// Returns how late the outputs are when the stage runs on a stream. That's the distance from the
// position that an output stands for to the newest input that it reads.
pub fn Stage.delay(self) -> Fraction {
  Fraction.of_halves(2 * @geometry.lookahead() - @geometry.origin_halves)
}

spec fn Stage.steady(self) -> Steady { @geometry }
