// How a stage repeats along its input, and the limit on that.

part of footprint

// Shifting a stage's input by `inputs` positions shifts its output by `outputs`. Every stage has a
// cycle, and its *period* is just the number of inputs in that.
data Cycle { inputs: Length, outputs: PhaseCount }

// A stage that enlarges or trims keeps tables with an entry for each phase, or place in its cycle.
// So that cycle has a limit, in the input and in the output.
const max_period = 1 << 16

type PhaseCount = Int where 1 <= it <= max_period

fn to_phase_count(count: i128) -> PhaseCount fails TooLarge {
  require count >= 1

  if count > max_period { fail TooLarge { limit: :period } }
  Int(count)
}

fn to_cycle(inputs: i128, outputs: i128) -> Cycle fails TooLarge {
  require inputs >= 1, outputs >= 1

  Cycle { inputs: to_phase_count(inputs), outputs: to_phase_count(outputs) }
}

// Returns the cycle of two stages in series, where the signal between them suits both.
fn Cycle.then(self, next: Cycle) -> Cycle fails TooLarge {
  claim if succeeds { result.is_series_of(self, next) }

  common = next.inputs.gcd(@outputs)
  to_cycle(i128(@inputs) * (next.inputs / common), next.outputs * (@outputs / common))
}

// Returns the cycle of two stages with the same stride, side by side.
fn Cycle.beside(self, other: Cycle) -> Cycle fails TooLarge {
  claim if succeeds { result.is_multiple_of(self) }
  claim if succeeds and @has_stride_of(other) { result.is_multiple_of(other) }
  claim if succeeds and self == other { result == self }

  repeats = i128(other.inputs / @inputs.gcd(other.inputs))
  to_cycle(@inputs * repeats, @outputs * repeats)
}
