// Positions that depend on an output's place in a repeating pattern.

part of footprint

// An input position for each output, which never goes down from one output to the next. `steps` has
// those of the first period, and the pattern goes on in both directions.
type Staircase { cycle: Cycle, steps: List<Offset> } where steps.size == cycle.outputs
  claim is_rising(@steps, @cycle.inputs)

Staircase is Equal

// Returns the staircase that stays at this position for the whole of its first period.
fn Staircase.level(cycle: Cycle, position: Offset) -> Staircase {
  claim result.cycle == cycle and every step in result.steps { step == position }

  Staircase { cycle, steps: List.filled(cycle.outputs, position) }
}

fn Staircase.at(self, output: Int) -> i128 {
  claim result == @height(output) and -(1 << 120) <= result <= 1 << 120

  periods = output.floor_div(@cycle.outputs)
  @steps[output.floor_mod(@cycle.outputs)] + i128(periods) * @cycle.inputs
}

// Returns the first output that's at this position or beyond it, which may be negative.
fn Staircase.first_to_reach(self, position: Int) -> i128 {
  claim result == @count_below(position)
  claim -(1 << 81) <= result <= 1 << 81

  periods = (i128(position) - 1 - @steps[0]).floor_div(@cycle.inputs)
  within = position - periods * @cycle.inputs
  phase = @steps.partition_point(step => step < within)

  // The steps rise, so only one output is the first to reach the position.
  proof count_is_unique(self, position, phase + periods * @cycle.outputs)
  phase + periods * @cycle.outputs
}

// Returns where we lead from the positions of `next`, which count our outputs.
fn Staircase.then(self, next: Staircase) -> Staircase fails TooLarge {
  claim if succeeds { result.is_series_of(self, next) }
  claim if succeeds {
    @cycle.then(next.cycle) returns cycle and cycle == result.cycle
  }

  claim if fails refusal { refusal.is_of_tables(@cycle.then(next.cycle) succeeds) }

  cycle = @cycle.then(next.cycle)
  steps = List.filled_by(cycle.outputs, output => {
    // The limit on distances is on our input, and not on the signal in between.
    proof first_period_is_near(cycle, self, next, output)
    to_offset(@at(Int(next.at(output))))
  })

  prove every phase, step in steps { step == @height(next.height(phase)) }
  prove every i, low in steps {
    every j, high in steps {
      if i <= j { low <= high <= low + cycle.inputs }
    }
  } by {
    height_rises(next, i, j)
    height_rises(next, j, i + cycle.outputs)
    height_rises(self, next.height(i), next.height(j))
    height_rises(self, next.height(j), next.height(i + cycle.outputs))
    composition_repeats(cycle, self, next, i, 1)
  }

  Staircase { cycle, steps }
}

// Toward the start of the input, or toward its end.
type Direction = oldest | newest

// Returns whichever of the two is further in this direction, at each output.
fn Staircase.furthest(self, other: Staircase, direction: Direction) -> Staircase fails TooLarge {
  proved require @cycle.has_stride_of(other.cycle)
  claim if succeeds { result.is_furthest_of(self, other, direction) }
  claim if succeeds {
    @cycle.beside(other.cycle) returns cycle and cycle == result.cycle
  }

  claim if fails refusal { refusal.is_of_tables(@cycle.beside(other.cycle) succeeds) }

  cycle = @cycle.beside(other.cycle)
  steps = List.filled_by(cycle.outputs, output => {
    (ours, theirs) = (@at(output), other.at(output))
    to_offset(if direction is :oldest { min(ours, theirs) } else { max(ours, theirs) })
  })

  prove every phase, step in steps {
    step == direction.furthest(@height(phase), other.height(phase))
  }

  prove every i, low in steps {
    every j, high in steps {
      if i <= j { low <= high <= low + cycle.inputs }
    }
  } by {
    heights_in_one_period(self, cycle, i, j)
    heights_in_one_period(other, cycle, i, j)
  }

  Staircase { cycle, steps }
}

// Whether this staircase is always where the other was `lag` outputs earlier.
fn Staircase.trails(self, other: Staircase, lag: Offset) -> Bool {
  claim result == @starts_behind(other, lag)

  // Two patterns that agree for both their periods end to end agree forever.
  for output in 0..@cycle.outputs + other.cycle.outputs {
    if @at(output + lag) != other.at(output) { return false }
  }

  true
}
