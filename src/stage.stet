// Stages along one axis, and how they combine in series.

part of footprint

// The geometry of a window, or of any combination of windows. A combination slides along its input
// just as one window does, so it takes the same few numbers however many went into it.
//
// The offsets are in input positions, and are those of output 0. For output i, add `i * stride`.
pub type Stage {
  // The number of input positions from one output to the next.
  pub readonly stride: Length,
  // The shortest input that gives any output.
  pub readonly min_input_size: Length,
  // The input size at which the output's window fits. With wide padding, that's less than
  // `min_input_size`, since padding alone never makes an output.
  needed: Offset,
  // The output reads nothing outside first_read..=last_read.
  first_read: Offset,
  last_read: Offset,
  // Twice the position that the output stands for.
  origin_halves: Offset,
  // An input that covers -context_before..context_end keeps the output clear of every stage's
  // padding. That can be more than it reads, since a crop moves later padding inward.
  context_before: Size,
  context_end: Offset,
} where needed <= min_input_size and needed <= context_end and first_read <= last_read
  // The context includes all that's read.
  claim -@context_before <= @first_read and @last_read < @context_end

pub Stage is Equal

// Returns the stage that passes its input on unchanged, such as a skip connection.
pub fn Stage.identity() -> Stage {
  Stage {
    stride: 1,
    min_input_size: 1,
    needed: 1,
    first_read: 0,
    last_read: 0,
    origin_halves: 0,
    context_before: 0,
    context_end: 1,
  }
}

// Returns the stage that feeds this one's output to `next`.
pub fn Stage.then(self, next: Stage) -> Stage fails TooLarge {
  // This turns next's offsets, which count our outputs, into input positions.
  scale = i128(@stride)
  Stage {
    stride: to_offset(next.stride * scale),
    min_input_size: to_offset(max(@size_for(next.min_input_size), @min_input_size)),
    needed: to_offset(@size_for(next.needed)),
    first_read: to_offset(@first_read + next.first_read * scale),
    last_read: to_offset(@last_read + next.last_read * scale),
    origin_halves: to_offset(@origin_halves + next.origin_halves * scale),
    // The output has to be clear of next's padding, and all that it reads has to be clear of ours.
    context_before: to_offset(
      max(next.context_before * scale, @context_before - next.first_read * scale)
    ),
    context_end: to_offset(max(@size_for(next.context_end), @context_end + next.last_read * scale)),
  }
}

// Returns the input size at which the last of so many outputs fits.
fn Stage.size_for(self, outputs: Offset) -> i128 { @needed + i128(outputs - 1) * @stride }

// Returns the stage that runs these one after another.
pub fn Stage.series(stages: [Stage]) -> Stage fails TooLarge {
  claim succeeds == (in_series(stages) succeeds)
  claim if succeeds { result == in_series(stages) }

  var whole = Stage.identity()
  for done, stage in stages {
    invariant in_series(stages[..done]) returns so_far and so_far == whole

    proof series_needs_its_start(stages, done + 1)
    whole = whole.then(stage)
  }

  whole
}

// The last stage is fed by all those before it.
spec fn in_series(stages: [Stage]) -> Stage fails TooLarge {
  last = stages.last() else return Stage.identity()
  in_series(stages[..stages.size - 1]).then(last)
}

// Returns the number of outputs, which is 0 if the input is too short for any stage on the way.
pub fn Stage.output_size(self, input_size: Size) -> Count {
  if input_size < @min_input_size { 0 } else { (input_size - @needed) / @stride + 1 }
}

// Returns the width of the input behind one output, which is also called its receptive field.
//
// This, the lookahead and the delay are upper bounds if padding copies from outside the window that
// reads it. They then allow for the outputs at the edges, though the others read less.
pub fn Stage.extent(self) -> Positive { @last_read - @first_read + 1 }

// Returns the input position that output 0 stands for. For output i, add `i * stride`.
pub fn Stage.origin(self) -> Halves { Halves { count: @origin_halves } }

// Returns how far ahead the stage reads: output i needs no input after `i * stride + lookahead`.
pub fn Stage.lookahead(self) -> Int { @last_read }

// Returns how late the outputs are when the stage runs on a stream. That's the distance from the
// position that an output stands for to the newest input that it reads.
pub fn Stage.delay(self) -> Halves { Halves { count: 2 * @last_read - @origin_halves } }
