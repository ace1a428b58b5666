// What the trimming joins inside a stage drop, at each input size.

part of footprint

// The drops repeat with the stage's period, so this has a kind for each remainder of an input's
// size. Two sizes have the same kind just if every join drops the same at both, and kind 0 is for
// dropping nothing.
type Drops { kinds: List<Size> } where not kinds.is_empty()

Drops is Equal

// What decides the kind, for a stage that's made of two parts: the kinds of both, and how many more
// outputs the first has if they're side by side.
data Dropped { first: Size, second: Size, surplus: i128 }

// Whether any trimming join inside the stage drops an output, for an input of this size. It's false
// if the input is too short to give any outputs.
pub fn Stage.drops_at(self, input_size: Size) -> Bool {
  input_size >= @min_input_size and @drop_kind(input_size) != 0
}

fn Stage.trims(self) -> Bool { @drops is not none }

fn Stage.drop_kind(self, input_size: i128) -> Size {
  drops = @drops else return 0
  drops.kinds[Int(input_size.floor_mod(drops.kinds.size))]
}

fn Drops.in_series(first: Stage, second: Stage, period: Length) -> Drops fails TooLarge {
  if period > max_period { fail TooLarge {} }

  geometry = first.cyclic()
  Drops(List.filled_by(period, size => {
    between = geometry.last_needed.first_to_reach(size)
    Dropped { first: first.drop_kind(size), second: second.drop_kind(between), surplus: 0 }
  }))
}

fn Drops.beside(first: Stage, second: Stage, period: Length) -> Drops fails TooLarge {
  if period > max_period { fail TooLarge {} }

  (ours, theirs) = (first.cyclic(), second.cyclic())
  Drops(List.filled_by(period, size => {
    surplus = ours.last_needed.first_to_reach(size) - theirs.last_needed.first_to_reach(size)
    Dropped { first: first.drop_kind(size), second: second.drop_kind(size), surplus }
  }))
}

// Numbers the different ways of dropping, in the order that they come up.
fn Drops.new(by_size: [Dropped]) -> Drops {
  require 1 <= by_size.size <= max_period

  var numbers = Map<Dropped, Size>(), kinds = List<Size>()
  numbers[Dropped { first: 0, second: 0, surplus: 0 }] = 0
  for dropped in by_size {
    unused = numbers.size
    kinds.push(numbers.get_or_insert(dropped, unused))
  }

  Drops { kinds }
}

// Returns how little an input of this size has to grow by, to drop what the job's input does.
fn Drops.shortfall(self, size: Size, job_size: Size) -> Size {
  (kind, from) = (@kinds[job_size % @kinds.size], size % @kinds.size)
  if @kinds[from..].find(kind) is some(ahead) { return ahead }
  @kinds.size - from + (@kinds.find(kind) else never)
}
