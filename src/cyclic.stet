// The geometry of a cyclic stage. `Geometry` in stage.stet says which stages those are.

part of footprint

// The outputs of one cycle may differ in what they read, so this is a Steady with a staircase for
// each offset. They all have the stage's cycle.
type Cyclic {
  min_input_size: Length,
  // An output's window fits once the input has this position.
  last_needed: Staircase,
  origin: Fraction,
  reads: CyclicReach,
  context: CyclicReach,
}
  claim @reads.first.cycle == @last_needed.cycle and @context.first.cycle == @last_needed.cycle
  // The first output fits in the shortest input.
  claim @last_needed.height(0) < @min_input_size
  // No output's context starts in a later period than its own.
  claim @context.first.height(-1) < 0 and @context.first_ever.height(-1) < 0

Cyclic is Equal

// Returns the same geometry, in the form that can be combined with any other.
fn Steady.cyclic(self) -> Cyclic {
  claim result.describes(@stage())

  cycle = Cycle { inputs: @stride, outputs: 1 }
  Cyclic {
    min_input_size: @min_input_size,
    last_needed: Staircase.level(cycle, @needed - 1),
    origin: Fraction.of_halves(@origin_halves),
    reads: @reads.cyclic(cycle),
    context: @context.cyclic(cycle),
  }
}

fn Cyclic.cycle(self) -> Cycle { @last_needed.cycle }

fn Cyclic.stride(self) -> Fraction { Fraction(@cycle().inputs, @cycle().outputs) }

fn Cyclic.then(self, next: Cyclic) -> Cyclic fails TooLarge {
  last_needed = @last_needed.then(next.last_needed)

  // Our outputs have to exist for all of next's context, and have ours wherever next reads them.
  to_exist = reach_to_exist(@last_needed).then(next.context, next.last_needed)
  to_be_right = @context.then(next.reads, next.last_needed)
  context = to_exist.union(to_be_right)
  proof {
    // The first output still fits,
    series_height(last_needed, @last_needed, next.last_needed, 0)
    height_rises(@last_needed, next.last_needed.height(0), next.min_input_size - 1)

    // and each context still starts in time.
    starts = reach_to_exist(@last_needed).first
    level_height(starts, 0, -1)
    series_height(to_exist.first, starts, next.context.first, -1)
    series_height(to_exist.first_ever, starts, next.context.first_ever, -1)
    height_rises(starts, next.context.first.height(-1), -1)
    height_rises(starts, next.context.first_ever.height(-1), -1)
    furthest_height(context.first, to_exist.first, to_be_right.first, :oldest, -1)
    furthest_height(context.first_ever, to_exist.first_ever, to_be_right.first_ever, :oldest, -1)
  }

  Cyclic {
    min_input_size: to_offset(max(@last_needed.at(next.min_input_size - 1) + 1, @min_input_size)),
    last_needed,
    origin: @origin.plus_strides(next.origin, @cycle()),
    reads: @reads.then(next.reads, next.last_needed),
    context,
  }
}

// Returns what a piece of the input has to cover in order to have an output at all. It mustn't
// start after that output's period does, or end before its window fits.
fn reach_to_exist(last_needed: Staircase) -> CyclicReach {
  CyclicReach.between(Staircase.level(last_needed.cycle, 0), last_needed)
}

// Joins two branches whose outputs stand for the same positions, as far as they both go.
fn Cyclic.beside(self, other: Cyclic) -> Cyclic fails TooLarge {
  proved require @cycle().has_stride_of(other.cycle())

  last_needed = @last_needed.furthest(other.last_needed, :newest)
  context = @context.union(other.context)
  proof {
    furthest_height(last_needed, @last_needed, other.last_needed, :newest, 0)
    furthest_height(context.first, @context.first, other.context.first, :oldest, -1)
    furthest_height(context.first_ever, @context.first_ever, other.context.first_ever, :oldest, -1)
  }

  Cyclic {
    min_input_size: max(@min_input_size, other.min_input_size),
    last_needed,
    origin: @origin,
    reads: @reads.union(other.reads),
    context,
  }
}

fn Cyclic.output_size(self, input_size: Size) -> Count fails TooLarge {
  if input_size < @min_input_size { return 0 }
  Int.of(@last_needed.first_to_reach(input_size)) else fail TooLarge { limit: :outputs }
}

// The answers that take a look at every output in a period, and so are worked out just once.
data Measurements { extent: Positive, lookahead: Fraction, delay: Fraction }

fn Cyclic.measure(self) -> Measurements fails TooLarge {
  claim if succeeds { result.cover(self) }
  claim if fails refusal { refusal.limit is :fraction and @has_large_measurement() }

  // Each output reaches furthest ahead in the first period, and furthest back if it's the last.
  cycle = @cycle()
  var extent: i128 = 1, ahead = @reads.newest(0) * cycle.outputs
  for output in 0..cycle.outputs {
    invariant 1 <= extent <= 2 * max_size + 1
    invariant any furthest in 0..cycle.outputs { @ahead_of(furthest).numerator == ahead }
    invariant every done in 0..output {
      @reads.highest(done) - @reads.lowest(done, done) < extent
        and @reads.highest(done) * cycle.outputs - done * cycle.inputs <= ahead
    }

    newest = @reads.newest(output)
    extent = max(extent, newest - @reads.oldest(output, output) + 1)
    ahead = max(ahead, newest * cycle.outputs - i128(output) * cycle.inputs)
  }

  lookahead = to_fraction(ahead, cycle.outputs)
  prove every output in 0..cycle.outputs { @ahead_of(output).is_at_most(lookahead.ratio()) } by {
    scaling_keeps_order(@ahead_of(output).numerator, ahead, cycle.outputs)
  }

  proof delays_are_representable_alike(
    lookahead.ratio(),
    ratio(ahead, cycle.outputs),
    @origin.ratio(),
  )
  Measurements { extent: Int(extent), lookahead, delay: lookahead.minus(@origin) }
}

// Whether the measurements allow for every output of the first period.
spec fn Measurements.cover(self, cyclic: Cyclic) -> Bool {
  opaque
  @delay.ratio().equals(@lookahead.ratio().minus(cyclic.origin.ratio()))
    and every output in 0..cyclic.cycle().outputs {
      cyclic.reads.highest(output) - cyclic.reads.lowest(output, output) < @extent
        and cyclic.ahead_of(output).is_at_most(@lookahead.ratio())
    }
}

// How far an output reaches beyond `output * stride`.
spec fn Cyclic.ahead_of(self, output: Int) -> Ratio {
  Cycle { inputs, outputs } = @cycle()
  ratio(@reads.highest(output) * outputs - output * inputs, outputs)
}
