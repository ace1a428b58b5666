// Stages along one axis, and how they combine in series.

part of footprint

// The geometry of a window, or of any combination of windows. A combination slides along its input
// just as one window does, so it takes the same few numbers however many went into it.
//
// The offsets are in input positions, and are those of output 0. For output i, add `i * stride`.
pub type Stage {
  // The number of input positions from one output to the next.
  pub readonly stride: Length,
  // The shortest input that gives any output.
  pub readonly min_input_size: Length,
  // The input size at which the output's window fits. With wide padding, that's less than
  // `min_input_size`, since padding alone never makes an output.
  needed: Offset,
  // Twice the position that the output stands for.
  origin_halves: Offset,
  // The output reads nothing outside this.
  reads: Reach,
  // A piece of the input that covers this gives the output the value that the whole input does.
  // That can be more than it reads, since a crop moves later padding inward.
  context: Reach,
} where needed <= min_input_size and reads.first <= reads.last
  // The context includes all that's read, and all that the output needs in order to exist.
  claim @context.encloses(@reads) and @context.first <= 0 and @needed - 1 <= @context.last
  // The first output's copies are measured from inside the input, and so are the last one's.
  claim @reads.last_at_start >= 0 and @reads.first_at_end < @needed

pub Stage is Equal

// Returns the stage that passes its input on unchanged, such as a skip connection.
pub fn Stage.identity() -> Stage {
  Stage {
    stride: 1,
    min_input_size: 1,
    needed: 1,
    origin_halves: 0,
    reads: Reach.between(0, 0),
    context: Reach.between(0, 0),
  }
}

// Returns the stage that feeds this one's output to `next`.
pub fn Stage.then(self, next: Stage) -> Stage fails TooLarge {
  // This turns next's offsets, which count our outputs, into input positions.
  scale = i128(@stride)

  // Our outputs have to exist for all of next's context, and have ours wherever next reads them.
  to_exist = Reach.between(0, to_offset(@needed - 1)).then(next.context, @stride, next.needed)
  to_be_right = @context.then(next.reads, @stride, next.needed)
  Stage {
    stride: to_offset(next.stride * scale),
    min_input_size: to_offset(max(@size_for(next.min_input_size), @min_input_size)),
    needed: to_offset(@size_for(next.needed)),
    origin_halves: to_offset(@origin_halves + next.origin_halves * scale),
    reads: @reads.then(next.reads, @stride, next.needed),
    context: to_exist.union(to_be_right),
  }
}

// Returns the input size at which the last of so many outputs fits.
fn Stage.size_for(self, outputs: Offset) -> i128 { @needed + i128(outputs - 1) * @stride }

// Returns the stage that runs these one after another.
pub fn Stage.series(stages: [Stage]) -> Stage fails TooLarge {
  claim succeeds == (in_series(stages) succeeds)
  claim if succeeds { result == in_series(stages) }

  var whole = Stage.identity()
  for done, stage in stages {
    invariant in_series(stages[..done]) returns so_far and so_far == whole

    proof series_needs_its_start(stages, done + 1)
    whole = whole.then(stage)
  }

  whole
}

// The last stage is fed by all those before it.
spec fn in_series(stages: [Stage]) -> Stage fails TooLarge {
  last = stages.last() else return Stage.identity()
  in_series(stages[..stages.size - 1]).then(last)
}

// Returns the number of outputs, which is 0 if the input is too short for any stage on the way.
pub fn Stage.output_size(self, input_size: Size) -> Count {
  if input_size < @min_input_size { 0 } else { (input_size - @needed) / @stride + 1 }
}

// Returns `i * stride` for the last output, if there are any.
fn Stage.last_base(self, input_size: Size) -> Int { (@output_size(input_size) - 1) * @stride }

// Returns the width of the input behind one output, which is also called its receptive field.
//
// This, the lookahead and the delay are upper bounds if padding copies from outside the window that
// reads it. They then allow for the first outputs reading further ahead, and the last further back.
pub fn Stage.extent(self) -> Positive {
  @lookahead() - max(@reads.first_at_end, @reads.first_ever) + 1
}

// Returns the input position that output 0 stands for. For output i, add `i * stride`.
pub fn Stage.origin(self) -> Fraction { Fraction.of_halves(@origin_halves) }

// Returns how far ahead the stage reads: output i needs no input after `i * stride + lookahead`.
pub fn Stage.lookahead(self) -> Int { min(@reads.last_at_start, @reads.last_ever) }

// Returns how late the outputs are when the stage runs on a stream. That's the distance from the
// position that an output stands for to the newest input that it reads.
pub fn Stage.delay(self) -> Fraction { Fraction.of_halves(2 * @lookahead() - @origin_halves) }
