// How the cycle of a series or a join relates to those of its parts.

part of footprint

spec fn Cycle.stride(self) -> Ratio { ratio(@inputs, @outputs) }

spec fn Cycle.has_stride_of(self, other: Cycle) -> Bool {
  @inputs * other.outputs == other.inputs * @outputs
}

// Whether this cycle is a whole number of the other.
spec fn Cycle.is_multiple_of(self, other: Cycle) -> Bool {
  count = @inputs / other.inputs
  @inputs == count * other.inputs and @outputs == count * other.outputs
}

// Whether this cycle is a whole number of each of two in series.
spec fn Cycle.is_series_of(self, first: Cycle, second: Cycle) -> Bool {
  (firsts, seconds) = (@inputs / first.inputs, @outputs / second.outputs)
  @inputs == firsts * first.inputs
    and @outputs == seconds * second.outputs
    and firsts * first.outputs == seconds * second.inputs
}

// Any number of a series' periods is a whole number of each part's.
proof fn periods_in_series(whole: Cycle, first: Cycle, second: Cycle, periods: Int) {
  require whole.is_series_of(first, second)

  spec firsts = periods * (whole.inputs / first.inputs)
  spec seconds = periods * (whole.outputs / second.outputs)

  claim periods * whole.inputs == firsts * first.inputs
  claim periods * whole.outputs == seconds * second.outputs
  claim firsts * first.outputs == seconds * second.inputs
  claim if periods >= 0 { firsts >= 0 and seconds >= 0 }
}

proof fn periods_in_multiple(whole: Cycle, part: Cycle, periods: Int) {
  require whole.is_multiple_of(part)

  spec parts = periods * (whole.inputs / part.inputs)

  claim periods * whole.inputs == parts * part.inputs
  claim periods * whole.outputs == parts * part.outputs
  claim if periods >= 0 { parts >= 0 }
}

proof fn multiples_chain(a: Cycle, b: Cycle, c: Cycle) {
  require a.is_multiple_of(b), b.is_multiple_of(c)
  claim a.is_multiple_of(c)
}

proof fn multiple_has_stride(whole: Cycle, part: Cycle) {
  require whole.is_multiple_of(part)
  claim whole.stride().equals(part.stride())
}

proof fn strides_multiply(whole: Cycle, first: Cycle, second: Cycle) {
  require whole.is_series_of(first, second)
  claim whole.stride().equals(first.stride().times(second.stride()))
}
