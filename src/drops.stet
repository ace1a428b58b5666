// What the trimming joins inside a stage drop, at each input size.

part of footprint

// The drops repeat with the stage's period, so this has a class for each remainder of an input's
// size. Two sizes have the same class just if every join drops the same at both, and class 0 is for
// dropping nothing.
type Drops { classes: List<Size> } where not classes.is_empty()

Drops is Equal

// What decides the class once one more part of a stage is counted: the class for the earlier parts,
// the part's own class, and how many of its outputs the stage drops.
data Dropped { earlier: Size, inside: Size, surplus: i128 }

const nothing_dropped = Dropped { earlier: 0, inside: 0, surplus: 0 }

// Whether any trimming join inside the stage drops an output, for an input of this size. It's false
// if the input is too short to give any outputs.
pub fn Stage.drops_at(self, input_size: Size) -> Bool {
  input_size >= @min_input_size and @drop_class(input_size) != 0
}

fn Stage.trims(self) -> Bool { @drops is not none }

fn Stage.drop_class(self, input_size: i128) -> Size {
  claim result == @class_at(input_size)

  drops = @drops else return 0
  drops.classes[Int(input_size.floor_mod(drops.classes.size))]
}

fn Drops.in_series(first: Stage, second: Stage, whole: Stage) -> Drops fails TooLarge {
  claim if succeeds {
    result.classes.size == whole.period() and result.tells_series(first, second)
  }

  period = to_phase_count(whole.period())
  geometry = first.cyclic()
  by_size = List.filled_by(period, size => {
    between = geometry.last_needed.first_to_reach(size)
    Dropped { earlier: first.drop_class(size), inside: second.drop_class(between), surplus: 0 }
  })

  prove every size, dropped in by_size {
    dropped.inside == second.class_at(first.raw_outputs(size))
  } by {
    same_raw_outputs(geometry, first, size)
  }

  Drops(by_size)
}

fn Drops.side_by_side(branches: [Stage], whole: Stage) -> Drops fails TooLarge {
  claim if succeeds {
    result.classes.size == whole.period() and result.tells_join(branches, whole)
  }

  period = to_phase_count(whole.period())
  joined = whole.cyclic()
  var drops = Drops { classes: List.filled(period, 0) }
  for done, branch in branches {
    invariant drops.classes.size == period and drops.tells_join(branches[..done], whole)

    geometry = branch.cyclic()
    by_size = List.filled_by(period, size => {
      surplus = geometry.last_needed.first_to_reach(size) - joined.last_needed.first_to_reach(size)
      Dropped { earlier: drops.classes[size], inside: branch.drop_class(size), surplus }
    })

    prove every size, dropped in by_size {
      dropped.surplus == branch.loss(whole, size).surplus
    } by {
      same_raw_outputs(geometry, branch, size)
      same_raw_outputs(joined, whole, size)
    }

    proof one_more_is_told(drops, by_size, branches, done, whole)
    drops = Drops(by_size)
  }

  drops
}

// Numbers each way of dropping something by the first size that has it, counting from 1.
fn Drops.new(by_size: [Dropped]) -> Drops {
  require 1 <= by_size.size <= max_period
  claim result.classes.size == by_size.size
  claim every size, class in result.classes { (class == 0) == (by_size[size] == nothing_dropped) }
  claim every size, class in result.classes {
    every other, other_class in result.classes {
      if other_class == class { by_size[other] == by_size[size] }
    }
  }

  var numbers = Map<Dropped, Size>(), classes = List<Size>()
  numbers[nothing_dropped] = 0
  for size, dropped in by_size {
    invariant classes.size == size and numbers.has(nothing_dropped)
    invariant every done, class in classes { class_stands_for(class, by_size[done], by_size) }
    invariant every key, class in numbers { class_stands_for(class, key, by_size) }

    classes.push(numbers.get_or_insert(dropped, size + 1))
  }

  Drops { classes: classes }
}

// Returns how little an input of this size has to grow by, to drop what the job's input does.
fn Drops.shortfall(self, size: Size, job_size: Size) -> Size {
  spec period = @classes.size

  claim @classes[(size + result) % period] == @classes[job_size % period]
  claim if size <= job_size { result <= (job_size - size) % period }
  claim every less in 0..result {
    @classes[(size + less) % period] != @classes[job_size % period]
  }

  (class, from) = (@classes[job_size % @classes.size], size % @classes.size)
  if @classes[from..].find(class) is some(ahead) { return ahead }
  @classes.size - from + (@classes.find(class) else never)
}

// The claims above are written in terms of these definitions.

// This is `drop_class` for an input of any size.
spec fn Stage.class_at(self, input_size: Int) -> Int {
  drops = @drops else return 0
  drops.classes[input_size - floored(input_size, drops.classes.size) * drops.classes.size]
}

spec fn class_stands_for(class: Size, dropped: Dropped, by_size: [Dropped]) -> Bool {
  if dropped == nothing_dropped { class == 0 } else { by_size.get(class - 1) == dropped }
}

// Whether the classes tell apart all the sizes that either stage's do, and have 0 just where both
// do.
spec fn Drops.tells_series(self, first: Stage, second: Stage) -> Bool {
  opaque
  every size, class in @classes {
    (class == 0) == (first.class_at(size) == 0 and second.class_at(first.raw_outputs(size)) == 0)
      and every other, other_class in @classes {
        if other_class == class {
          first.class_at(other) == first.class_at(size)
            and second.class_at(first.raw_outputs(other))
              == second.class_at(first.raw_outputs(size))
        }
      }
  }
}

// Whether they do that for the branches' own classes, and for each branch's surplus.
spec fn Drops.tells_join(self, branches: [Stage], whole: Stage) -> Bool {
  opaque
  every size, class in @classes {
    (class == 0) == (every branch in branches { branch.loss(whole, size).is_nothing() })
      and every other, other_class in @classes {
        if other_class == class {
          every branch in branches { branch.loss(whole, other) == branch.loss(whole, size) }
        }
      }
  }
}

// What a branch drops itself, and how many of its outputs the join drops.
spec data Loss { inside: Int, surplus: Int }

spec fn Loss.is_nothing(self) -> Bool { @inside == 0 and @surplus == 0 }

spec fn Stage.loss(self, whole: Stage, input_size: Int) -> Loss {
  opaque
  Loss {
    inside: @class_at(input_size),
    surplus: @raw_outputs(input_size) - whole.raw_outputs(input_size),
  }
}
