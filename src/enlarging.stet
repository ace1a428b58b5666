// One window that raises the resolution along an axis, as its user describes it.

part of footprint

// Also called a transposed window. Input j adds to output `j * factor + tap * spacing`, for each of
// `size` taps. Then `extra` outputs that no input reaches are added at the end, and then some are
// cut from each end. An input lies at its window's anchor.
pub data EnlargingWindow {
  size: Positive,
  factor: Positive,
  spacing: Positive = 1,
  extra: Count = 0,
  cut_before: Count = 0,
  cut_after: Count = 0,
  anchor: Anchor = :middle,
} where if anchor is :tap(tap) { tap < size }

// Returns the stage that spreads each input over one window of outputs.
pub fn Stage.enlarging(window: EnlargingWindow) -> Stage fails TooLarge { Cyclic(window).stage() }

fn Cyclic.new(window: EnlargingWindow) -> Cyclic fails TooLarge {
  cycle = to_cycle(1, window.factor)
  extent = to_offset(i128(window.size - 1) * window.spacing + 1)
  cut = i128(window.cut_before)

  // Input j's window ends just before output `j * factor + extent - cut`. The first input whose
  // window ends after an output is the first to reach it. If it's the last input, the output is
  // there, unless the end has been moved.
  reads = CyclicReach.between(inputs_at(cycle, cut - extent + window.factor), inputs_at(cycle, cut))
  end_moved_by = i128(window.extra) - window.cut_after
  last_needed = inputs_at(cycle, cut - extent + window.factor - end_moved_by)
  exists = reach_to_exist(last_needed)
  context = reads.union(exists)
  proof furthest_height(context.first, reads.first, exists.first, :oldest, -1)

  Cyclic {
    min_input_size: to_offset(max(last_needed.steps[0] + 1, 1)),
    last_needed,
    origin: to_fraction(2 * cut - window.anchor.halves(extent, window.spacing), 2 * window.factor),
    reads,
    context,
  }
}

// Returns the staircase of `(output + shift) / factor`, rounded down.
fn inputs_at(cycle: Cycle, shift: i128) -> Staircase fails TooLarge {
  require -(1 << 66) <= shift <= 1 << 66
  claim if succeeds { result.cycle == cycle and result.divides(shift) }

  steps = List.filled_by(cycle.outputs, output => {
    to_offset((output + shift).floor_div(cycle.outputs))
  })

  Staircase { cycle, steps }
}

spec fn Staircase.divides(self, shift: Int) -> Bool {
  every phase, step in @steps { step == floored(phase + shift, @cycle.outputs) }
}
