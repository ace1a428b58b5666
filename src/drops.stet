// What the trimming joins inside a stage drop, at each input size.

part of footprint

// The drops repeat with the stage's period, so this has a kind for each remainder of an input's
// size. Two sizes have the same kind just if every join drops the same at both, and kind 0 is for
// dropping nothing.
type Drops { kinds: List<Size> } where not kinds.is_empty()

Drops is Equal

// What decides the kind once one more part of a stage is counted: the kind for the earlier parts,
// the part's own kind, and how many of its outputs the stage drops.
data Dropped { earlier: Size, inside: Size, surplus: i128 }

const nothing_dropped = Dropped { earlier: 0, inside: 0, surplus: 0 }

// Whether any trimming join inside the stage drops an output, for an input of this size. It's false
// if the input is too short to give any outputs.
pub fn Stage.drops_at(self, input_size: Size) -> Bool {
  input_size >= @min_input_size and @drop_kind(input_size) != 0
}

fn Stage.trims(self) -> Bool { @drops is not none }

fn Stage.drop_kind(self, input_size: i128) -> Size {
  claim result == @kind_at(input_size)

  drops = @drops else return 0
  drops.kinds[Int(input_size.floor_mod(drops.kinds.size))]
}

fn Drops.in_series(first: Stage, second: Stage, whole: Stage) -> Drops fails TooLarge {
  claim if succeeds {
    result.kinds.size == whole.period() and result.tells_series(first, second)
  }

  period = to_phase_count(whole.period())
  geometry = first.cyclic()
  by_size = List.filled_by(period, size => {
    between = geometry.last_needed.first_to_reach(size)
    Dropped { earlier: first.drop_kind(size), inside: second.drop_kind(between), surplus: 0 }
  })

  prove every size, dropped in by_size {
    dropped.inside == second.kind_at(first.raw_outputs(size))
  } by {
    same_raw_outputs(geometry, first, size)
  }

  Drops(by_size)
}

fn Drops.side_by_side(branches: [Stage], whole: Stage) -> Drops fails TooLarge {
  claim if succeeds {
    result.kinds.size == whole.period() and result.tells_join(branches, whole)
  }

  period = to_phase_count(whole.period())
  joined = whole.cyclic()
  var drops = Drops { kinds: List.filled(period, 0) }
  for done, branch in branches {
    invariant drops.kinds.size == period and drops.tells_join(branches[..done], whole)

    geometry = branch.cyclic()
    by_size = List.filled_by(period, size => {
      surplus = geometry.last_needed.first_to_reach(size) - joined.last_needed.first_to_reach(size)
      Dropped { earlier: drops.kinds[size], inside: branch.drop_kind(size), surplus }
    })

    prove every size, dropped in by_size {
      dropped.surplus == branch.loss(whole, size).surplus
    } by {
      same_raw_outputs(geometry, branch, size)
      same_raw_outputs(joined, whole, size)
    }

    proof one_more_is_told(drops, by_size, branches, done, whole)
    drops = Drops(by_size)
  }

  drops
}

// Numbers each way of dropping something by the first size that has it, counting from 1.
fn Drops.new(by_size: [Dropped]) -> Drops {
  require 1 <= by_size.size <= max_period
  claim result.kinds.size == by_size.size
  claim every size, kind in result.kinds { (kind == 0) == (by_size[size] == nothing_dropped) }
  claim every size, kind in result.kinds {
    every other, other_kind in result.kinds {
      if other_kind == kind { by_size[other] == by_size[size] }
    }
  }

  var numbers = Map<Dropped, Size>(), kinds = List<Size>()
  numbers[nothing_dropped] = 0
  for size, dropped in by_size {
    invariant kinds.size == size and numbers.has(nothing_dropped)
    invariant every done, kind in kinds { kind_stands_for(kind, by_size[done], by_size) }
    invariant every key, kind in numbers { kind_stands_for(kind, key, by_size) }

    kinds.push(numbers.get_or_insert(dropped, size + 1))
  }

  Drops { kinds }
}

// Returns how little an input of this size has to grow by, to drop what the job's input does.
fn Drops.shortfall(self, size: Size, job_size: Size) -> Size {
  spec period = @kinds.size

  claim @kinds[(size + result) % period] == @kinds[job_size % period]
  claim if size <= job_size { result <= (job_size - size) % period }
  claim every less in 0..result { @kinds[(size + less) % period] != @kinds[job_size % period] }

  (kind, from) = (@kinds[job_size % @kinds.size], size % @kinds.size)
  if @kinds[from..].find(kind) is some(ahead) { return ahead }
  @kinds.size - from + (@kinds.find(kind) else never)
}

// The claims above are written in terms of these definitions.

// This is `drop_kind` for an input of any size.
spec fn Stage.kind_at(self, input_size: Int) -> Int {
  drops = @drops else return 0
  drops.kinds[input_size - floored(input_size, drops.kinds.size) * drops.kinds.size]
}

spec fn kind_stands_for(kind: Size, dropped: Dropped, by_size: [Dropped]) -> Bool {
  if dropped == nothing_dropped { kind == 0 } else { by_size.get(kind - 1) == dropped }
}

// Whether the kinds tell apart all the sizes that either stage's do, and have 0 just where both do.
spec fn Drops.tells_series(self, first: Stage, second: Stage) -> Bool {
  opaque
  every size, kind in @kinds {
    (kind == 0) == (first.kind_at(size) == 0 and second.kind_at(first.raw_outputs(size)) == 0)
      and every other, other_kind in @kinds {
        if other_kind == kind {
          first.kind_at(other) == first.kind_at(size)
            and second.kind_at(first.raw_outputs(other)) == second.kind_at(first.raw_outputs(size))
        }
      }
  }
}

// Whether they do that for the branches' own kinds, and for each branch's surplus.
spec fn Drops.tells_join(self, branches: [Stage], whole: Stage) -> Bool {
  opaque
  every size, kind in @kinds {
    (kind == 0) == (every branch in branches { branch.loss(whole, size).is_nothing() })
      and every other, other_kind in @kinds {
        if other_kind == kind {
          every branch in branches { branch.loss(whole, other) == branch.loss(whole, size) }
        }
      }
  }
}

// What a branch drops itself, and how many of its outputs the join drops.
spec data Loss { inside: Int, surplus: Int }

spec fn Loss.is_nothing(self) -> Bool { @inside == 0 and @surplus == 0 }

spec fn Stage.loss(self, whole: Stage, input_size: Int) -> Loss {
  opaque
  Loss {
    inside: @kind_at(input_size),
    surplus: @raw_outputs(input_size) - whole.raw_outputs(input_size),
  }
}
