// How far each output reaches into the input, when that depends on its place in the period.

part of footprint

// This is a Reach with a staircase for each offset. The positions count from the input's start.
//
// If no input reaches an output, its first position may be after its last.
type CyclicReach {
  first: Staircase,
  last: Staircase,
  // This one is looked up by the last output, and not by the one that's reading.
  first_at_end: Staircase,
  last_at_start: Offset,
  first_ever: Staircase,
  last_ever: Staircase,
}
  claim @last.cycle == @first.cycle and @first_at_end.cycle == @first.cycle
  claim @first_ever.cycle == @first.cycle and @last_ever.cycle == @first.cycle

CyclicReach is Equal

// Returns the reach of taps that never meet any copies.
fn CyclicReach.between(first: Staircase, last: Staircase) -> CyclicReach {
  proved require first.cycle == last.cycle

  CyclicReach {
    first,
    last,
    first_at_end: first,
    last_at_start: last.steps[0],
    first_ever: first,
    last_ever: last,
  }
}

fn Reach.cyclic(self, cycle: Cycle) -> CyclicReach {
  CyclicReach {
    first: Staircase.level(cycle, @first),
    last: Staircase.level(cycle, @last),
    first_at_end: Staircase.level(cycle, @first_at_end),
    last_at_start: @last_at_start,
    first_ever: Staircase.level(cycle, @first_ever),
    last_ever: Staircase.level(cycle, @last_ever),
  }
}

// Returns what's reached through `next`, whose positions count our outputs. For each of next's
// outputs, `last_needed` is the last of ours that has to exist.
fn CyclicReach.then(self, next: CyclicReach, last_needed: Staircase) -> CyclicReach fails TooLarge {
  proved require last_needed.cycle == next.first.cycle

  CyclicReach {
    first: @first.then(next.first),
    last: @last.then(next.last),
    // A copy is either ours, or is one of next's, which leads to our taps.
    first_at_end: @first_at_end.then(last_needed).furthest(@first.then(next.first_at_end), :oldest),
    last_at_start: to_offset(max(@last_at_start, @last.at(next.last_at_start))),
    first_ever: @first_ever.then(next.first_ever),
    last_ever: @last_ever.then(next.last_ever),
  }
}

fn CyclicReach.union(self, other: CyclicReach) -> CyclicReach fails TooLarge {
  proved require @first.cycle.has_stride_of(other.first.cycle)

  CyclicReach {
    first: @first.furthest(other.first, :oldest),
    last: @last.furthest(other.last, :newest),
    first_at_end: @first_at_end.furthest(other.first_at_end, :oldest),
    last_at_start: max(@last_at_start, other.last_at_start),
    first_ever: @first_ever.furthest(other.first_ever, :oldest),
    last_ever: @last_ever.furthest(other.last_ever, :newest),
  }
}

// Returns the lowest position that an output can reach, which may be in padding.
fn CyclicReach.oldest(self, output: Int, last_output: Int) -> i128 {
  max(min(@first.at(output), @first_at_end.at(last_output)), @first_ever.at(output))
}

// Returns the highest position that an output can reach, likewise.
fn CyclicReach.newest(self, output: Int) -> i128 {
  min(max(@last.at(output), @last_at_start), @last_ever.at(output))
}

// Returns the lowest and highest positions that some outputs reach, when there are `count` in all.
fn CyclicReach.reached(self, outputs: Span, count: Count) -> (i128, i128) {
  (@oldest(outputs.start, count - 1), @newest(outputs.end - 1))
}

// Returns where the outputs that reach some inputs start and end, which may be outside 0..count.
fn CyclicReach.readers(self, inputs: Span, count: Count) -> (i128, i128) {
  // Only inputs that are near an edge can be copied to outputs whose taps miss them.
  is_near_start = inputs.start <= @last_at_start
  is_near_end = inputs.end > @first_at_end.at(count - 1)
  ahead = if is_near_start { @last_ever } else { @last }
  behind = if is_near_end { @first_ever } else { @first }
  (ahead.first_to_reach(inputs.start), behind.first_to_reach(inputs.end))
}
