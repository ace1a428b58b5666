// The geometry of a stage whose outputs differ in what they read, within each period.

part of footprint

// This is a Steady with a staircase for each offset. They all have the stage's period.
type Cyclic {
  min_input_size: Length,
  // An output's window fits once the input has this position.
  last_needed: Staircase,
  origin: Fraction,
  reads: CyclicReach,
  context: CyclicReach,
}

Cyclic is Equal

// Returns the same geometry, in the form that can be combined with any other.
fn Steady.cyclic(self) -> Cyclic {
  period = Period { inputs: @stride, outputs: 1 }
  Cyclic {
    min_input_size: @min_input_size,
    last_needed: Staircase.level(period, @needed - 1),
    origin: Fraction.of_halves(@origin_halves),
    reads: @reads.cyclic(period),
    context: @context.cyclic(period),
  }
}

fn Cyclic.period(self) -> Period { @last_needed.period }

fn Cyclic.stride(self) -> Fraction { Fraction(@period().inputs, @period().outputs) }

fn Cyclic.then(self, next: Cyclic) -> Cyclic fails TooLarge {
  last_needed = @last_needed.then(next.last_needed)

  // Our outputs have to exist for all of next's context, and have ours wherever next reads them.
  to_exist = reach_to_exist(@last_needed).then(next.context, next.last_needed)
  to_be_right = @context.then(next.reads, next.last_needed)
  Cyclic {
    min_input_size: to_offset(max(@last_needed.at(next.min_input_size - 1) + 1, @min_input_size)),
    last_needed,
    origin: @origin.plus(next.origin.times(@stride())),
    reads: @reads.then(next.reads, next.last_needed),
    context: to_exist.union(to_be_right),
  }
}

// Returns what a piece of the input has to cover in order to have an output at all. It mustn't
// start after that output's period does, or end before its window fits.
fn reach_to_exist(last_needed: Staircase) -> CyclicReach {
  CyclicReach.between(Staircase.level(last_needed.period, 0), last_needed)
}

// Joins two branches whose outputs stand for the same positions, as far as they both go.
fn Cyclic.beside(self, other: Cyclic) -> Cyclic fails TooLarge {
  Cyclic {
    min_input_size: max(@min_input_size, other.min_input_size),
    last_needed: @last_needed.furthest(other.last_needed, :newest),
    origin: @origin,
    reads: @reads.union(other.reads),
    context: @context.union(other.context),
  }
}

fn Cyclic.output_size(self, input_size: Size) -> Count fails TooLarge {
  if input_size < @min_input_size { return 0 }
  to_int(@last_needed.first_to_reach(input_size))
}

// The answers that take a look at every output in a period, and so are worked out just once.
data Measurements { extent: Positive, lookahead: Fraction, delay: Fraction }

fn Cyclic.measure(self) -> Measurements fails TooLarge {
  // Each output reaches furthest ahead in the first period, and furthest back if it's the last.
  period = @period()
  var extent: i128 = 1, ahead = @reads.newest(0) * period.outputs
  for output in 0..period.outputs {
    newest = @reads.newest(output)
    extent = max(extent, newest - @reads.oldest(output, output) + 1)
    ahead = max(ahead, newest * period.outputs - i128(output) * period.inputs)
  }

  lookahead = to_fraction(ahead, period.outputs)
  Measurements { extent: to_int(extent), lookahead, delay: lookahead.minus(@origin) }
}
