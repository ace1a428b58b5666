// Stages along one axis, and how they combine in series.

part of footprint

// A window, or any combination of windows.
pub type Stage {
  // The number of input positions from one output to the next.
  pub readonly stride: Fraction,
  // The shortest input that gives any output.
  pub readonly min_input_size: Length,
  geometry: Geometry,
  // This is none if the stage has no trimming join.
  drops: Frozen<Drops>? = none,
}
  claim match @geometry {
    :steady(steady) => @stride.whole() == steady.stride and @min_input_size == steady.min_input_size
    :cyclic(cyclic, measured) => @stride.ratio().equals(cyclic.cycle().stride())
      and @min_input_size == cyclic.min_input_size
      and measured.cover(cyclic)
  }
  claim if @drops is some(drops) { drops.classes.size == @geometry.cycle().inputs }

// A stage is *cyclic* if it has an enlarging window anywhere in it, and *steady* otherwise. So
// halve-then-double is cyclic, though its stride is 1. A steady stage may have trimming joins, and
// one that has none is *plain*.
//
// A Cyclic could describe any stage, but it keeps tables as long as the period. A Steady is a few
// numbers, which are quicker to combine and to ask. That's also why a plain stage, which has no
// table of drops either, can be a constant and isn't held to the limit on periods.
type Geometry = steady(Steady) | cyclic(Frozen<Cyclic>, Measurements)

pub Stage is Equal

fn Steady.stage(self) -> Stage {
  Stage {
    stride: Fraction.of_whole(@stride),
    min_input_size: @min_input_size,
    geometry: :steady(self),
  }
}

fn Cyclic.stage(take self) -> Stage fails TooLarge {
  (stride, min_input_size, measurements) = (@stride(), @min_input_size, @measure())
  Stage { stride, min_input_size, geometry: :cyclic(Frozen.of(self), measurements) }
}

fn Stage.enlarges(self) -> Bool { @geometry is :cyclic(_, _) }

spec fn Stage.is_plain(self) -> Bool { not @enlarges() and not @trims() }

// Returns the geometry in the form that suits any stage.
fn Stage.cyclic(self) -> Frozen<Cyclic> {
  claim result.describes(self)

  match @geometry {
    :steady(steady) => Frozen.of(steady.cyclic())
    :cyclic(cyclic, _) => cyclic
  }
}

// Returns the stage that passes its input on unchanged, such as a skip connection.
pub fn Stage.identity() -> Stage { Steady.identity().stage() }

// Returns the stage that feeds this one's output to `next`.
pub fn Stage.then(self, next: Stage) -> Stage fails TooLarge {
  var whole = if @geometry is :steady(first) and next.geometry is :steady(second) {
    first.then(second).stage()
  } else {
    @cyclic().then(next.cyclic()).stage()
  }

  if @trims() or next.trims() { whole.drops = Frozen.of(Drops.in_series(self, next, whole)) }

  whole
}

// Returns the stage that runs these one after another.
pub fn Stage.series(stages: [Stage]) -> Stage fails TooLarge {
  claim succeeds == (in_series(stages) succeeds)
  claim if succeeds { result == in_series(stages) }

  if stages.is_empty() { return Stage.identity() }

  var whole = stages[0]
  for done in 1..stages.size {
    invariant in_series(stages[..done]) returns so_far and so_far == whole

    proof series_needs_its_start(stages, done + 1)
    whole = whole.then(stages[done])
  }

  whole
}

// The last stage is fed by all those before it.
spec fn in_series(stages: [Stage]) -> Stage fails TooLarge {
  last = stages.last() else return Stage.identity()
  if stages.size == 1 { last } else { in_series(stages[..stages.size - 1]).then(last) }
}

// Returns the number of outputs, which is 0 if the input is too short for any stage on the way.
// It only fails if the stage enlarges the input beyond what an Int can count.
pub fn Stage.output_size(self, input_size: Size) -> Count fails TooLarge {
  claim succeeds == (@outputs(input_size) < 1 << 63)
  claim if fails TooLarge(refusal) { refusal.limit is :outputs }
  claim if not @enlarges() { succeeds }
  claim if succeeds { result == @outputs(input_size) }

  match @geometry {
    :steady(steady) => steady.output_size(input_size)
    :cyclic(cyclic, _) => cyclic.output_size(input_size)
  }
}

// Returns the smallest shift of the input that shifts every signal inside the stage by whole
// positions.
pub fn Stage.period(self) -> Length { @cycle().inputs }

fn Stage.cycle(self) -> Cycle { @geometry.cycle() }

fn Geometry.cycle(self) -> Cycle {
  match self {
    :steady(steady) => Cycle { inputs: steady.stride, outputs: 1 }
    :cyclic(cyclic, _) => cyclic.cycle()
  }
}

// Returns the width of the input behind any one output, which is also called its receptive field.
//
// This, the lookahead and the delay are upper bounds if padding copies from outside the window that
// reads it. They then allow for the first outputs reading further ahead, and the last further back.
// They're also just bounds if an enlarging window has spaced taps, or is smaller than its factor.
pub fn Stage.extent(self) -> Positive {
  match @geometry {
    :steady(steady) => steady.extent()
    :cyclic(_, measured) => measured.extent
  }
}

// Returns the input position that output 0 stands for. For output i, add `i * stride`.
pub fn Stage.origin(self) -> Fraction {
  match @geometry {
    :steady(steady) => Fraction.of_halves(steady.origin_halves)
    :cyclic(cyclic, _) => cyclic.origin
  }
}

// Returns how far ahead the stage reads: output i needs no input after `i * stride + lookahead`.
pub fn Stage.lookahead(self) -> Fraction {
  match @geometry {
    :steady(steady) => Fraction.of_whole(steady.lookahead())
    :cyclic(_, measured) => measured.lookahead
  }
}

// Returns how late the outputs are when the stage runs on a stream. That's the greatest distance
// from the position that an output stands for to the newest input that it reads.
pub fn Stage.delay(self) -> Fraction {
  match @geometry {
    :steady(steady) => Fraction.of_halves(2 * steady.lookahead() - steady.origin_halves)
    :cyclic(_, measured) => measured.delay
  }
}

fn Stage.steady(self) -> Steady {
  require not @enlarges()

  :steady(steady) = @geometry else never
  steady
}
