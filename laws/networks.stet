// What a combination of windows really does, worked out one window at a time. The laws in this
// folder compare a Stage's answers with it. None of this is compiled into a program.

part of footprint

// A Stage, with a record of how it was put together.
data Network { stage: Stage, wiring: Wiring }

type Wiring =
  | window(Window)
  | enlarge(EnlargingWindow)
  | crop(Count, Count)
  | series(Network, Network)
  | join(Join, List<Network>)

// Whether each stage in the network is what the package's public calls return for its parts.
// laws/building.stet shows that the calls which aren't named here give such networks too.
spec fn Network.is_built(self) -> Bool {
  match @wiring {
    :window(window) => Stage.new(window) returns stage and stage == @stage
    :enlarge(window) => Stage.enlarging(window) returns stage and stage == @stage
    :crop(before, after) =>
      Stage.identity().cropped(Crop { before, after }) returns stage and stage == @stage
    :series(first, second) => first.is_built()
      and second.is_built()
      and first.stage.then(second.stage) returns stage
      and stage == @stage
    :join(kind, branches) => branches.size > 0
      and (every branch in branches { branch.is_built() })
      and kind.of(stages_of(branches)) returns stage
      and stage == @stage
  }
}

spec fn stages_of(networks: [Network]) -> [Stage] { networks.map(network => network.stage) }

spec fn Join.of(self, branches: [Stage]) -> Stage fails Misaligned | Unalignable | TooLarge {
  require branches.size > 0

  if self is :exact { Stage.side_by_side(branches) } else { Stage.trimming(branches) }
}

// This is `Stage.is_plain`, worked out from the wiring.
spec fn Network.is_plain(self) -> Bool {
  match @wiring {
    :window(_) | :crop(_, _) => true
    :enlarge(_) => false
    :series(first, second) => first.is_plain() and second.is_plain()
    :join(kind, branches) => kind is :exact and every branch in branches { branch.is_plain() }
  }
}

spec fn Network.outputs(self, input_size: Int) -> Int {
  match @wiring {
    :window(window) => window.outputs(input_size)
    :enlarge(window) => window.outputs(input_size)
    :crop(before, after) => max(input_size - before - after, 0)
    :series(first, second) => second.outputs(first.outputs(input_size))
    :join(_, branches) => smallest(branches.map(branch => branch.outputs(input_size)))
  }
}

spec fn smallest(counts: [Int]) -> Int {
  claim every count in counts { result <= count }
  claim counts.size == 0 or any count in counts { result == count }

  last = counts.last() else return 0
  if counts.size == 1 { last } else { min(smallest(counts[..counts.size - 1]), last) }
}

spec fn EnlargingWindow.outputs(self, input_size: Int) -> Int {
  spread = (input_size - 1) * @factor + (@size - 1) * @spacing + 1
  if input_size <= 0 { 0 } else { max(spread + @extra - @cut_before - @cut_after, 0) }
}

spec fn Window.outputs(self, input_size: Int) -> Int {
  room = @before() + input_size + @after() - 1 - @reach()
  if input_size <= 0 or room < 0 { 0 } else { room / @stride + 1 }
}

// The distance from the first tap to the last.
spec fn Window.reach(self) -> Int { (@size - 1) * @spacing }

spec fn Window.before(self) -> Int {
  match @padding {
    :valid => 0
    :centered => @reach() / 2
    :causal | :full => @reach()
    :explicit(before, _) => before
  }
}

spec fn Window.after(self) -> Int {
  match @padding {
    :valid | :causal => 0
    :centered => (@reach() + 1) / 2
    :full => @reach()
    :explicit(_, after) => after
  }
}

// One way back from an output: the tap to take at each window, and the branch at each fork. An
// input can affect an output just if some route leads to it.
type Route = tap(Count) | series(Route, Route) | branch(Size, Route)

// The input that a route leads to. It's none if the route ends in constant padding or at a tap that
// no input adds to, or doesn't fit the network.
spec fn Network.source(self, input_size: Int, output: Int, route: Route) -> Int? {
  match @wiring {
    :window(window) => if route is :tap(tap) {
      window.source(input_size, output, tap)
    } else {
      none
    }
    :enlarge(window) => if route is :tap(tap) {
      window.source(input_size, output, tap)
    } else {
      none
    }
    :crop(before, _) => output + before
    :series(first, second) => {
      :series(first_route, second_route) = route else return none
      middle = try second.source(first.outputs(input_size), output, second_route)
      first.source(input_size, middle, first_route)
    }
    :join(_, branches) => {
      :branch(index, rest) = route else return none
      if index < branches.size { branches[index].source(input_size, output, rest) } else { none }
    }
  }
}

// The number of windows and crops that a route enters. If it ends in constant padding, this tells
// which window's, since each gives the output a different value.
spec fn Network.steps(self, input_size: Int, output: Int, route: Route) -> Int {
  match @wiring {
    :window(_) | :enlarge(_) | :crop(_, _) => 1
    :series(first, second) => {
      :series(first_route, second_route) = route else return 0
      between = first.outputs(input_size)
      taken = second.steps(between, output, second_route)
      middle = second.source(between, output, second_route) else return taken
      taken + first.steps(input_size, middle, first_route)
    }
    :join(_, branches) => {
      :branch(index, rest) = route else return 0
      if index < branches.size { branches[index].steps(input_size, output, rest) } else { 0 }
    }
  }
}

spec fn Window.source(self, input_size: Int, output: Int, tap: Count) -> Int? {
  if tap >= @size { return none }

  position = output * @stride + tap * @spacing - @before()
  if 0 <= position < input_size { return position }
  match @fill {
    :constant => none
    :edge => if position < 0 { 0 } else { input_size - 1 }
    :symmetric => mirrored(position, input_size, 1)
    :reflect => mirrored(position, input_size, 0)
  }
}

// The input that adds to this output through this tap.
spec fn EnlargingWindow.source(self, input_size: Int, output: Int, tap: Count) -> Int? {
  start = output + @cut_before - tap * @spacing
  input = floored(start, @factor)
  if tap < @size and input * @factor == start and 0 <= input < input_size { input } else { none }
}

// Folds a position back over the edges until it's inside, which takes several folds if the padding
// is longer than the input. `repeats` is 1 if a fold repeats the edge, and 0 if it doesn't.
spec fn mirrored(position: Int, size: Int, repeats: Int) -> Int {
  require repeats == 0 or repeats == 1

  claim if size >= 1 { 0 <= result < size }
  claim if size >= 1 and position < 0 { result <= -position - repeats }
  claim if size >= 1 and position >= size { result >= 2 * (size - 1) - position + repeats }
  decreases max(0, max(-position, position - size + 1))

  if size <= 1 { return 0 }
  if position < 0 { return mirrored(-position - repeats, size, repeats) }
  if position >= size {
    return mirrored(2 * (size - 1) - position + repeats, size, repeats)
  }

  position
}

// The input position that a position among the outputs stands for.
spec fn Network.stands_for(self, at: Ratio) -> Ratio {
  match @wiring {
    :window(window) => window.stands_for(at)
    :enlarge(window) => window.stands_for(at)
    :crop(before, _) => at.plus(ratio(before, 1))
    :series(first, second) => first.stands_for(second.stands_for(at))
    :join(_, branches) => if branches.size > 0 { branches[0].stands_for(at) } else { at }
  }
}

spec fn Window.stands_for(self, at: Ratio) -> Ratio {
  start = at.times(ratio(@stride, 1)).minus(ratio(@before(), 1))
  start.plus(ratio(@anchor.distance(@size, @spacing), 2))
}

// Input j lies at its window's anchor, which is past output `j * factor` before the cut.
spec fn EnlargingWindow.stands_for(self, at: Ratio) -> Ratio {
  uncut = at.plus(ratio(@cut_before, 1))
  uncut.minus(ratio(@anchor.distance(@size, @spacing), 2)).times(ratio(1, @factor))
}

// The distance from the first tap to the anchor, in halves.
spec fn Anchor.distance(self, size: Int, spacing: Int) -> Int {
  match self {
    :first => 0
    :middle => (size - 1) * spacing
    :last => 2 * (size - 1) * spacing
    :tap(tap) => 2 * tap * spacing
  }
}
