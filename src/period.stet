// How a stage repeats along its input, and the limit on that.

part of footprint

// Shifting a stage's input by `inputs` positions shifts its output by `outputs`.
data Period { inputs: Length, outputs: PhaseCount }

// A stage that enlarges or trims keeps tables with an entry for each phase, or place in its period.
// So that period has a limit, in the input and in the output.
const max_period = 1 << 16

type PhaseCount = Int where 1 <= it <= max_period

fn to_phase_count(count: i128) -> PhaseCount fails TooLarge {
  require count >= 1

  if count > max_period { fail TooLarge { limit: :period } }
  Int(count)
}

fn to_period(inputs: i128, outputs: i128) -> Period fails TooLarge {
  require inputs >= 1, outputs >= 1

  Period { inputs: to_phase_count(inputs), outputs: to_phase_count(outputs) }
}

// Returns the period of two stages in series, where the signal between them suits both.
fn Period.then(self, next: Period) -> Period fails TooLarge {
  claim if succeeds { result.is_series_of(self, next) }

  common = next.inputs.gcd(@outputs)
  to_period(i128(@inputs) * (next.inputs / common), next.outputs * (@outputs / common))
}

// Returns the period of two stages with the same stride, side by side.
fn Period.beside(self, other: Period) -> Period fails TooLarge {
  claim if succeeds { result.is_multiple_of(self) }
  claim if succeeds and @has_stride_of(other) { result.is_multiple_of(other) }
  claim if succeeds and self == other { result == self }

  repeats = i128(other.inputs / @inputs.gcd(other.inputs))
  to_period(@inputs * repeats, @outputs * repeats)
}
