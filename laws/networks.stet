// What a combination of windows really does, worked out one window at a time. The laws in this
// folder compare a Stage's answers with it. None of this is compiled into a program.

part of footprint

// A Stage, with a record of how it was put together.
data Network { stage: Stage, wiring: Wiring }

type Wiring =
  | window(Window)
  | crop(Count, Count)
  | series(Network, Network)
  | side_by_side(List<Network>)

// Whether each stage in the network is what the package's own code returns for its parts.
spec fn Network.is_built(self) -> Bool {
  match @wiring {
    :window(window) => Stage.new(window) returns stage and stage == @stage
    :crop(before, after) => cropping(before, after) returns stage and stage == @stage
    :series(first, second) => first.is_built()
      and second.is_built()
      and first.stage.then(second.stage) returns stage
      and stage == @stage
    :side_by_side(branches) => branches.size > 0
      and (every branch in branches { branch.is_built() })
      and Stage.side_by_side(branches.map(branch => branch.stage)) returns stage
      and stage == @stage
  }
}

spec fn Network.outputs(self, input_size: Int) -> Int {
  match @wiring {
    :window(window) => window.outputs(input_size)
    :crop(before, after) => max(input_size - before - after, 0)
    :series(first, second) => second.outputs(first.outputs(input_size))
    :side_by_side(branches) => {
      all_run = branches.size > 0 and every branch in branches { branch.outputs(input_size) > 0 }
      if all_run { branches[0].outputs(input_size) } else { 0 }
    }
  }
}

spec fn Window.outputs(self, input_size: Int) -> Int {
  room = @before() + input_size + @after() - 1 - @reach()
  if input_size <= 0 or room < 0 { 0 } else { room / @stride + 1 }
}

// The distance from the first tap to the last.
spec fn Window.reach(self) -> Int { (@size - 1) * @spacing }

spec fn Window.before(self) -> Int {
  match @padding {
    :valid => 0
    :centered => @reach() / 2
    :causal | :full => @reach()
    :explicit(before, _) => before
  }
}

spec fn Window.after(self) -> Int {
  match @padding {
    :valid | :causal => 0
    :centered => (@reach() + 1) / 2
    :full => @reach()
    :explicit(_, after) => after
  }
}
