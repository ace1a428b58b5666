// What the trimming joins inside a stage drop, at each input size.

part of footprint

// The drops repeat with the stage's period, so this has a kind for each remainder of an input's
// size. Two sizes have the same kind just if every join drops the same at both, and kind 0 is for
// dropping nothing.
type Drops { kinds: List<Size> } where not kinds.is_empty()

Drops is Equal

// What decides the kind once one more part of a stage is counted: the kind for the earlier parts,
// the part's own kind, and how many of its outputs the stage drops.
data Dropped { earlier: Size, inside: Size, surplus: i128 }

// Whether any trimming join inside the stage drops an output, for an input of this size. It's false
// if the input is too short to give any outputs.
pub fn Stage.drops_at(self, input_size: Size) -> Bool {
  input_size >= @min_input_size and @drop_kind(input_size) != 0
}

fn Stage.trims(self) -> Bool { @drops is not none }

fn Stage.drop_kind(self, input_size: i128) -> Size {
  drops = @drops else return 0
  drops.kinds[Int(input_size.floor_mod(drops.kinds.size))]
}

fn Drops.in_series(first: Stage, second: Stage, period: Length) -> Drops fails TooLarge {
  if period > max_period { fail TooLarge {} }

  geometry = first.cyclic()
  Drops(List.filled_by(period, size => {
    between = geometry.last_needed.first_to_reach(size)
    Dropped { earlier: first.drop_kind(size), inside: second.drop_kind(between), surplus: 0 }
  }))
}

fn Drops.side_by_side(branches: [Stage], whole: Stage) -> Drops fails TooLarge {
  period = whole.period()
  if period > max_period { fail TooLarge {} }

  joined = whole.cyclic()
  var drops = Drops { kinds: List.filled(period, 0) }
  for branch in branches {
    geometry = branch.cyclic()
    drops = Drops(List.filled_by(period, size => {
      surplus = geometry.last_needed.first_to_reach(size) - joined.last_needed.first_to_reach(size)
      Dropped { earlier: drops.kinds[size], inside: branch.drop_kind(size), surplus }
    }))
  }

  drops
}

// Numbers each way of dropping something by the first size that has it, counting from 1.
fn Drops.new(by_size: [Dropped]) -> Drops {
  require 1 <= by_size.size <= max_period

  var numbers = Map<Dropped, Size>(), kinds = List<Size>()
  numbers[Dropped { earlier: 0, inside: 0, surplus: 0 }] = 0
  for size, dropped in by_size { kinds.push(numbers.get_or_insert(dropped, size + 1)) }

  Drops { kinds }
}

// Returns how little an input of this size has to grow by, to drop what the job's input does.
fn Drops.shortfall(self, size: Size, job_size: Size) -> Size {
  (kind, from) = (@kinds[job_size % @kinds.size], size % @kinds.size)
  if @kinds[from..].find(kind) is some(ahead) { return ahead }
  @kinds.size - from + (@kinds.find(kind) else never)
}
