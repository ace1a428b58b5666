// The lookahead, the delay and the extent are never too small. They're exact unless padding copies
// from outside the window that reads it, and away from the edges, the ends of a span always are.

part of footprint

// No output reads an input that's further ahead than the lookahead, or newer than the delay allows.
pub proof fn lookahead_and_delay_are_enough(
  network: Network,
  input_size: Size,
  output: Count,
  route: Route,
) {
  require network.is_built(), output < network.outputs(input_size)
  claim if network.source(input_size, output, route) is some(input) {
    input <= output * network.stage.period() + network.stage.steady().lookahead()
      and network.stage.delay().halves() is some(delay)
      and 2 * input <= network.stands_for(2 * output) + delay
  }

  source_is_read(network, input_size, output, route)
  positions_agree(network, 2 * output)
}

// Any two inputs that one output reads fit in the extent.
pub proof fn extent_is_enough(
  network: Network,
  input_size: Size,
  output: Count,
  route: Route,
  other_route: Route,
) {
  require network.is_built(), output < network.outputs(input_size)
  claim if network.source(input_size, output, route) is some(input)
      and network.source(input_size, output, other_route) is some(other) {
    input - other < network.stage.extent()
  }

  source_is_read(network, input_size, output, route)
  source_is_read(network, input_size, output, other_route)  // The same goes for the other.
}

// An output that's clear of the edges really reads as far as the three numbers say, and really
// reads both ends of its span.
pub proof fn measurements_are_exact(network: Network, input_size: Size, output: Count) {
  require network.is_built(), network.copies_stay_near(), network.is_clear(input_size, output)

  spec stage = network.stage
  spec newest = output * stage.period() + stage.steady().lookahead()
  spec oldest = newest - stage.extent() + 1

  claim output < network.outputs(input_size)
  claim network.reads(input_size, output, oldest) and network.reads(input_size, output, newest)
  claim stage.delay().halves() == 2 * newest - network.stands_for(2 * output)
  claim stage.input_span(input_size, Span(output, output + 1)) returns span
    and span.start == oldest
    and span.end == newest + 1

  network_fits(network)
  near_copies_add_nothing(network)
  end_is_read(network, input_size, output, :oldest)
  end_is_read(network, input_size, output, :newest)
  positions_agree(network, 2 * output)
  sizes_agree(network, input_size)
}

// Whatever the padding holds, outputs really read both ends of their span if they and the next one
// are clear of the edges.
pub proof fn inner_spans_are_exact(network: Network, input_size: Size, outputs: Span) {
  require network.is_built(), not outputs.is_empty()
  require network.is_clear(input_size, outputs.start), network.is_clear(input_size, outputs.end)

  claim outputs.end <= network.outputs(input_size)
  claim network.stage.input_span(input_size, outputs) returns span
    and network.reads(input_size, outputs.start, span.start)
    and network.reads(input_size, outputs.end - 1, span.end - 1)

  network_fits(network)
  sizes_agree(network, input_size)
  inner_span_is_its_taps(network.stage, network.bulk(), input_size, outputs)
  end_is_read(network, input_size, outputs.start, :oldest)
  end_is_read(network, input_size, outputs.end - 1, :newest)
}

proof fn inner_span_is_its_taps(stage: Stage, bulk: Bulk, input_size: Size, outputs: Span) {
  require stage.fits(bulk), not outputs.is_empty()
  require 2 * bulk.width <= outputs.start * stage.period()
  require outputs.end * stage.period() < input_size - 2 * bulk.width
  claim stage.has_context(input_size, outputs.start)
    and stage.has_context(input_size, outputs.end - 1)
  claim stage.input_span(input_size, outputs) returns span
    and span.start == outputs.start * stage.period() + stage.steady().reads.first
    and span.end == (outputs.end - 1) * stage.period() + stage.steady().reads.last + 1
}

// Whether all of the network's padding copies only from within the windows that read it.
spec fn Network.copies_stay_near(self) -> Bool {
  match @wiring {
    :window(window) => window.copies_stay_near()
    :crop(_, _) => true
    :series(first, second) => first.copies_stay_near() and second.copies_stay_near()
    :side_by_side(branches) => every branch in branches { branch.copies_stay_near() }
  }
}

spec fn Window.copies_stay_near(self) -> Bool {
  widest = max(@before(), @after())
  match @fill {
    :constant => true
    :edge => widest <= @reach()
    :symmetric => 2 * widest <= @reach() + 1
    :reflect => 2 * widest <= @reach()
  }
}

proof fn near_copies_add_nothing(network: Network) {
  require network.is_built(), network.copies_stay_near()
  claim network.stage.steady().reads.stays_on_its_taps()

  match network.wiring {
    :window(_) | :crop(_, _) => {}
    :series(first, second) => {
      near_copies_add_nothing(first)
      near_copies_add_nothing(second)
    }
    :side_by_side(branches) => {
      prove every branch in branches { branch.stage.steady().reads.stays_on_its_taps() } by {
        near_copies_add_nothing(branch)
      }
    }
  }
}

spec fn Reach.stays_on_its_taps(self) -> Bool { @first_ever == @first and @last_ever == @last }

// Whether an output is too far from each end of the input for any padding or crop to matter.
spec fn Network.is_clear(self, input_size: Int, output: Int) -> Bool {
  margin = 2 * @bulk().width
  margin <= output * @bulk().stride < input_size - margin
}

spec fn Network.reads(self, input_size: Int, output: Int, input: Int) -> Bool {
  any route: Route {
    @source(input_size, output, route) is some(found) and found == input
  }
}

spec fn Stage.has_context(self, input_size: Int, output: Int) -> Bool {
  input_size >= @min_input_size
    and output * @period() + @steady().context.first >= 0
    and output * @period() + @steady().context.last < input_size
}

spec fn Stage.offset_of(self, end: End) -> Int {
  if end is :oldest { @steady().reads.first } else { @steady().reads.last }
}

// The route that takes the first tap of every window, or the last, by the branch that goes
// furthest.
spec fn Network.route_to(self, end: End) -> Route {
  match @wiring {
    :window(window) => :tap(if end is :oldest { 0 } else { window.size - 1 })
    :crop(_, _) => :tap(0)
    :series(first, second) => :series(first.route_to(end), second.route_to(end))
    :side_by_side(branches) => {
      index = furthest(branches, @stage, end) else return :tap(0)
      :branch(index, branches[index].route_to(end))
    }
  }
}

spec fn furthest(branches: [Network], whole: Stage, end: End) -> Int? {
  branches.find_where(branch => branch.stage.offset_of(end) == whole.offset_of(end))
}

proof fn end_is_read(network: Network, input_size: Int, output: Int, end: End) {
  require network.is_built(), network.stage.has_context(input_size, output)
  claim network.source(input_size, output, network.route_to(end)) is some(input)
    and input == output * network.stage.period() + network.stage.offset_of(end)

  match network.wiring {
    :window(window) => end_tap_is_read(window, network.stage, input_size, output, end)
    :crop(_, _) => {}
    :series(first, second) => {
      middle = output * second.stage.period() + second.stage.offset_of(end)
      sizes_agree(first, input_size)
      parts_have_context(first.stage, second.stage, network.stage, input_size, output, end)
      end_is_read(second, first.outputs(input_size), output, end)
      end_is_read(first, input_size, middle, end)
    }
    :side_by_side(branches) => {
      branches_are_joined(network, branches)
      if furthest(branches, network.stage, end) is some(index) {
        end_is_read(branches[index], input_size, output, end)
      }
    }
  }
}

proof fn end_tap_is_read(window: Window, stage: Stage, input_size: Int, output: Int, end: End) {
  require Stage.new(window) returns made and made == stage
  require stage.has_context(input_size, output)
  claim window.source(input_size, output, if end is :oldest { 0 } else { window.size - 1 })
      is some(input)
    and input == output * stage.period() + stage.offset_of(end)
}

proof fn parts_have_context(
  first: Stage,
  second: Stage,
  whole: Stage,
  input_size: Int,
  output: Int,
  end: End,
) {
  require first.then(second) returns made and made == whole
  require whole.has_context(input_size, output)

  spec middle = output * second.period() + second.offset_of(end)

  claim second.has_context(first.outputs(input_size), output)
  claim first.has_context(input_size, middle)
  claim middle * first.period() + first.offset_of(end)
    == output * whole.period() + whole.offset_of(end)

  has_output(first, input_size, output * second.period() + second.steady().context.last)
}
