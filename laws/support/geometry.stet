// What a stage's geometry says of each output, in whichever form it's kept. The laws about networks
// are proved from these, so they hold for both forms.

part of footprint

// The last input position that has to exist for an output's window to fit.
spec fn Stage.needs(self, output: Int) -> Int {
  match @geometry {
    :steady(steady) => output * steady.stride + steady.needed - 1
    :cyclic(cyclic, _) => cyclic.last_needed.height(output)
  }
}

// The number of outputs whose windows fit in an input of this size. Unlike `outputs`, it takes no
// account of `min_input_size`, and may be negative.
spec fn Stage.raw_outputs(self, input_size: Int) -> Int {
  claim @needs(result - 1) < input_size <= @needs(result)

  match @geometry {
    :steady(steady) => floored(input_size - steady.needed, steady.stride) + 1
    :cyclic(cyclic, _) => cyclic.last_needed.count_below(input_size)
  }
}

// This is `output_size` for an input of any size, since one partway through a chain has no limit.
spec fn Stage.outputs(self, input_size: Int) -> Int {
  claim result >= 0 and (result > 0) == (input_size >= @min_input_size)

  proof needs_rise(self, @raw_outputs(input_size), 0)

  if input_size < @min_input_size { 0 } else { @raw_outputs(input_size) }
}

// This is `steady`, with a meaningless answer for a stage that enlarges.
spec fn Stage.as_steady(self) -> Steady {
  if @geometry is :steady(steady) { steady } else { Steady.identity() }
}

// Which of a stage's two reaches is meant.
type Purpose = reads | context

// An output, and the last one that there is.
spec data Probe { purpose: Purpose, output: Int, last: Int }

spec fn Steady.reach(self, purpose: Purpose) -> Reach {
  if purpose is :reads { @reads } else { @context }
}

spec fn Cyclic.reach(self, purpose: Purpose) -> CyclicReach {
  if purpose is :reads { @reads } else { @context }
}

// The lowest position that an output reaches, if the last output is `last`.
spec fn Stage.lowest(self, purpose: Purpose, output: Int, last: Int) -> Int {
  match @geometry {
    :steady(steady) => steady.reach(purpose).lowest(output * steady.stride, last * steady.stride)
    :cyclic(cyclic, _) => cyclic.reach(purpose).lowest(output, last)
  }
}

spec fn Stage.highest(self, purpose: Purpose, output: Int) -> Int {
  match @geometry {
    :steady(steady) => steady.reach(purpose).highest(output * steady.stride)
    :cyclic(cyclic, _) => cyclic.reach(purpose).highest(output)
  }
}

// These four are `oldest` and `newest` for outputs of any size.
spec fn Reach.lowest(self, base: Int, last_base: Int) -> Int {
  max(min(base + @first, last_base + @first_at_end), base + @first_ever)
}

spec fn Reach.highest(self, base: Int) -> Int {
  min(max(base + @last, @last_at_start), base + @last_ever)
}

spec fn CyclicReach.lowest(self, output: Int, last: Int) -> Int {
  max(min(@first.height(output), @first_at_end.height(last)), @first_ever.height(output))
}

spec fn CyclicReach.highest(self, output: Int) -> Int {
  min(max(@last.height(output), @last_at_start), @last_ever.height(output))
}

proof fn stride_is_the_cycles(stage: Stage) {
  claim stage.stride.ratio().equals(stage.cycle().stride())
}

proof fn needs_rise(stage: Stage, low: Int, high: Int) {
  claim if low <= high { stage.needs(low) <= stage.needs(high) }

  match stage.geometry {
    :steady(steady) => scaling_keeps_order(low, high, steady.stride)
    :cyclic(cyclic, _) => height_rises(cyclic.last_needed, low, high)
  }
}

proof fn needs_repeat(stage: Stage, output: Int, periods: Int) {
  claim stage.needs(output + periods * stage.cycle().outputs)
    == stage.needs(output) + periods * stage.period()

  if stage.geometry is :cyclic(cyclic, _) { height_repeats(cyclic.last_needed, output, periods) }
}

// This says which outputs there are, without dividing.
proof fn has_output(stage: Stage, input_size: Int, output: Int) {
  claim (output < stage.raw_outputs(input_size)) == (stage.needs(output) < input_size)

  needs_rise(stage, output, stage.raw_outputs(input_size) - 1)
}

proof fn raw_outputs_repeat(stage: Stage, input_size: Int, periods: Int) {
  spec longer = input_size + periods * stage.period()

  claim stage.raw_outputs(longer) == stage.raw_outputs(input_size) + periods * stage.cycle().outputs

  count = stage.raw_outputs(input_size)
  needs_repeat(stage, count - 1, periods)
  needs_repeat(stage, count, periods)
  has_output(stage, longer, count - 1 + periods * stage.cycle().outputs)
  has_output(stage, longer, count + periods * stage.cycle().outputs)
}

proof fn reach_rises(stage: Stage, purpose: Purpose, low: Int, high: Int, last: Int, later: Int) {
  require low <= high, last <= later
  claim stage.lowest(purpose, low, last) <= stage.lowest(purpose, high, later)
  claim stage.highest(purpose, low) <= stage.highest(purpose, high)

  match stage.geometry {
    :steady(steady) => { scaling_keeps_order(last, later, steady.stride) }
    :cyclic(cyclic, _) => {
      reach = cyclic.reach(purpose)
      height_rises(reach.first, low, high)
      height_rises(reach.last, low, high)
      height_rises(reach.first_at_end, last, later)
      height_rises(reach.last_ever, low, high)
    }
  }
}

// An output's context starts in that output's own period, or earlier.
proof fn context_starts_in_time(stage: Stage, output: Int, last: Int, periods: Int) {
  claim if periods * stage.period() <= stage.lowest(:context, output, last) {
    periods * stage.cycle().outputs <= output
  }

  before = periods * stage.cycle().outputs - 1
  match stage.geometry {
    :steady(steady) => scaling_keeps_order(output, periods, steady.stride)
    :cyclic(cyclic, _) => {
      height_rises(cyclic.context.first, output, before)
      height_rises(cyclic.context.first_ever, output, before)
      height_repeats(cyclic.context.first, -1, periods)
    }
  }
}

// Whether the tables say just what the stage does.
spec fn Cyclic.describes(self, stage: Stage) -> Bool {
  @cycle() == stage.cycle()
    and @min_input_size == stage.min_input_size
    and @origin == stage.origin()
    and match stage.geometry {
      :steady(steady) => @last_needed.is_level(steady.needed - 1)
        and @reads.is_level(steady.reads)
        and @context.is_level(steady.context)
      :cyclic(cyclic, _) => self == cyclic.value
    }
}

spec fn Staircase.is_level(self, position: Int) -> Bool {
  every step in @steps { step == position }
}

spec fn CyclicReach.is_level(self, reach: Reach) -> Bool {
  @first.is_level(reach.first)
    and @last.is_level(reach.last)
    and @first_at_end.is_level(reach.first_at_end)
    and @last_at_start == reach.last_at_start
    and @first_ever.is_level(reach.first_ever)
    and @last_ever.is_level(reach.last_ever)
}

proof fn level_height(stairs: Staircase, position: Int, output: Int) {
  require stairs.is_level(position)
  claim stairs.height(output)
    == position + floored(output, stairs.cycle.outputs) * stairs.cycle.inputs
}

proof fn same_needs(cyclic: Cyclic, stage: Stage, output: Int) {
  require cyclic.describes(stage)
  claim cyclic.last_needed.height(output) == stage.needs(output)
}

proof fn same_raw_outputs(cyclic: Cyclic, stage: Stage, input_size: Int) {
  require cyclic.describes(stage)
  claim cyclic.last_needed.count_below(input_size) == stage.raw_outputs(input_size)
}

proof fn same_reach(cyclic: Cyclic, stage: Stage, purpose: Purpose, output: Int, last: Int) {
  require cyclic.describes(stage)
  claim cyclic.reach(purpose).lowest(output, last) == stage.lowest(purpose, output, last)
  claim cyclic.reach(purpose).highest(output) == stage.highest(purpose, output)

  if stage.geometry is :steady(steady) {
    (tables, reach) = (cyclic.reach(purpose), steady.reach(purpose))
    level_height(tables.first, reach.first, output)
    level_height(tables.first_ever, reach.first_ever, output)
    level_height(tables.last_ever, reach.last_ever, output)
  }
}
