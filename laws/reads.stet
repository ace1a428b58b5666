// The lookahead, the delay and the extent are never too small. They're exact unless padding copies
// from outside the window that reads it, and away from the edges, the ends of a span always are.

part of footprint

// No output reads an input that's further ahead than the lookahead, or newer than the delay allows.
pub proof fn lookahead_and_delay_are_enough(
  network: Network,
  input_size: Size,
  output: Count,
  route: Route,
) {
  require network.is_built(), output < network.outputs(input_size)

  spec stage = network.stage
  spec at = ratio(output, 1)

  claim if network.source(input_size, output, route) is some(input) {
    ratio(input, 1).is_at_most(stage.stride.ratio().times(at).plus(stage.lookahead().ratio()))
      and ratio(input, 1).is_at_most(network.stands_for(at).plus(stage.delay().ratio()))
  }

  source_is_read(network, input_size, output, route)
  if network.source(input_size, output, route) is some(input) {
    newest = ratio(stage.highest(:reads, output), 1)
    lookahead_covers(stage, output)
    delay_reaches_the_lookahead(network, at)
    order_chains(ratio(input, 1), newest, stage.furthest_ahead(at))
  }
}

// Any two inputs that one output reads fit in the extent.
pub proof fn extent_is_enough(
  network: Network,
  input_size: Size,
  output: Count,
  route: Route,
  other_route: Route,
) {
  require network.is_built(), output < network.outputs(input_size)
  claim if network.source(input_size, output, route) is some(input)
      and network.source(input_size, output, other_route) is some(other) {
    input - other < network.stage.extent()
  }

  source_is_read(network, input_size, output, route)
  source_is_read(network, input_size, output, other_route)  // The same goes for the other.
  sizes_agree(network, input_size)
  extent_covers(network.stage, output, network.outputs(input_size) - 1)
}

// In a plain network, an output that's clear of the edges really reads as far as the three numbers
// say, and really reads both ends of its span.
pub proof fn measurements_are_exact(network: Network, input_size: Size, output: Count) {
  require network.is_built(), network.is_plain(), network.copies_stay_near()
  require network.is_clear(input_size, output)

  spec stage = network.stage
  spec newest = output * stage.stride.numerator + stage.lookahead().numerator
  spec oldest = newest - stage.extent() + 1

  claim output < network.outputs(input_size)
  claim network.reads(input_size, output, oldest) and network.reads(input_size, output, newest)
  claim stage.stride.denominator == 1 and stage.lookahead().denominator == 1
  claim network.stands_for(ratio(output, 1)).plus(stage.delay().ratio()).equals(ratio(newest, 1))
  claim stage.input_span(input_size, Span(output, output + 1)) returns span
    and span.start == oldest
    and span.end == newest + 1

  network_is_bounded(network)
  near_copies_add_nothing(network)
  end_is_read(network, input_size, output, :oldest)
  end_is_read(network, input_size, output, :newest)
  delay_reaches_the_lookahead(network, ratio(output, 1))
  sizes_agree(network, input_size)
}

// Whatever the padding holds, a plain network's outputs really read both ends of their span if they
// and the next one are clear of the edges.
pub proof fn inner_spans_are_exact(network: Network, input_size: Size, outputs: Span) {
  require network.is_built(), network.is_plain(), not outputs.is_empty()
  require network.is_clear(input_size, outputs.start), network.is_clear(input_size, outputs.end)

  claim outputs.end <= network.outputs(input_size)
  claim network.stage.input_span(input_size, outputs) returns span
    and network.reads(input_size, outputs.start, span.start)
    and network.reads(input_size, outputs.end - 1, span.end - 1)

  network_is_bounded(network)
  sizes_agree(network, input_size)
  inner_span_is_its_taps(network.stage, network.bulk(), input_size, outputs)
  end_is_read(network, input_size, outputs.start, :oldest)
  end_is_read(network, input_size, outputs.end - 1, :newest)
}

spec fn Network.reads(self, input_size: Int, output: Int, input: Int) -> Bool {
  any route: Route {
    @source(input_size, output, route) is some(found) and found == input
  }
}

// Whether an output is too far from each end of the input for any padding or crop to matter.
spec fn Network.is_clear(self, input_size: Int, output: Int) -> Bool {
  margin = 2 * @bulk().width
  margin <= output * @bulk().stride < input_size - margin
}

// Whether all of the network's padding copies only from within the windows that read it.
spec fn Network.copies_stay_near(self) -> Bool {
  match @wiring {
    :window(window) => window.copies_stay_near()
    :crop(_, _) => true
    :series(first, second) => first.copies_stay_near() and second.copies_stay_near()
    :enlarge(_) => true
    :join(_, branches) => every branch in branches { branch.copies_stay_near() }
  }
}

spec fn Window.copies_stay_near(self) -> Bool {
  widest = max(@before(), @after())
  match @fill {
    :constant => true
    :edge => widest <= @reach()
    :symmetric => 2 * widest <= @reach() + 1
    :reflect => 2 * widest <= @reach()
  }
}

spec fn Stage.furthest_ahead(self, at: Ratio) -> Ratio {
  @stride.ratio().times(at).plus(@lookahead().ratio())
}

proof fn lookahead_covers(stage: Stage, output: Count) {
  spec newest = ratio(stage.highest(:reads, output), 1)

  claim newest.is_at_most(stage.furthest_ahead(ratio(output, 1)))

  if stage.geometry is :cyclic(cyclic, measured) {
    (at, lookahead) = (ratio(output, 1), measured.lookahead.ratio())
    measurements_cover(cyclic, measured, output, output)
    ahead_is_added(newest.numerator, output, cyclic.cycle(), lookahead)
    equal_lines(lookahead, cyclic.cycle().stride(), at, lookahead, stage.stride.ratio(), at)
  }
}

proof fn ahead_is_added(newest: Int, output: Int, cycle: Cycle, lookahead: Ratio) {
  require ratio(newest * cycle.outputs - output * cycle.inputs, cycle.outputs).is_at_most(lookahead)
  claim ratio(newest, 1).is_at_most(lookahead.plus(cycle.stride().times(ratio(output, 1))))
}

// What was measured in the first period holds in all the later ones.
proof fn measurements_cover(cyclic: Cyclic, measured: Measurements, output: Count, last: Int) {
  require measured.cover(cyclic), output <= last
  claim cyclic.reads.highest(output) - cyclic.reads.lowest(output, last) < measured.extent
  claim cyclic.ahead_of(output).is_at_most(measured.lookahead.ratio())

  (cycle, reads) = (cyclic.cycle(), cyclic.reads)
  (periods, phase) = (output / cycle.outputs, output % cycle.outputs)
  height_repeats(reads.first, phase, periods)
  height_repeats(reads.last, phase, periods)
  height_repeats(reads.first_at_end, phase, periods)
  height_repeats(reads.first_ever, phase, periods)
  height_repeats(reads.last_ever, phase, periods)
  height_rises(reads.first_at_end, output, last)
  unfold measured.cover(cyclic)
  scaling_keeps_order(
    reads.highest(output),
    reads.highest(phase) + periods * cycle.inputs,
    cycle.outputs,
  )
  scaling_keeps_order(
    cyclic.ahead_of(output).numerator,
    cyclic.ahead_of(phase).numerator,
    measured.lookahead.denominator,
  )
}

proof fn delay_reaches_the_lookahead(network: Network, at: Ratio) {
  require network.is_built()

  spec stage = network.stage
  spec delayed = network.stands_for(at).plus(stage.delay().ratio())

  claim delayed.equals(stage.furthest_ahead(at))

  (origin, lookahead) = (stage.origin().ratio(), stage.lookahead().ratio())
  positions_agree(network, at)
  equal_parts(
    network.stands_for(at),
    stage.delay().ratio(),
    stage.position(at),
    lookahead.minus(origin),
  )
  origins_cancel(origin, stage.stride.ratio().times(at), lookahead)
}

proof fn origins_cancel(origin: Ratio, base: Ratio, lookahead: Ratio) {
  claim origin.plus(base).plus(lookahead.minus(origin)).equals(base.plus(lookahead))
}

proof fn extent_covers(stage: Stage, output: Count, last: Int) {
  require output <= last
  claim stage.highest(:reads, output) - stage.lowest(:reads, output, last) < stage.extent()

  match stage.geometry {
    :steady(steady) => scaling_keeps_order(output, last, steady.stride)
    :cyclic(cyclic, measured) => measurements_cover(cyclic, measured, output, last)
  }
}

proof fn inner_span_is_its_taps(stage: Stage, bulk: Bulk, input_size: Size, outputs: Span) {
  require stage.is_bounded_by(bulk), not outputs.is_empty()
  require 2 * bulk.width <= outputs.start * stage.period()
  require outputs.end * stage.period() < input_size - 2 * bulk.width
  claim stage.has_context(input_size, outputs.start)
    and stage.has_context(input_size, outputs.end - 1)
  claim stage.input_span(input_size, outputs) returns span
    and span.start == outputs.start * stage.period() + stage.as_steady().reads.first
    and span.end == (outputs.end - 1) * stage.period() + stage.as_steady().reads.last + 1
}

proof fn near_copies_add_nothing(network: Network) {
  require network.is_built(), network.is_plain(), network.copies_stay_near()
  claim network.stage.as_steady().reads.stays_on_its_taps()

  match network.wiring {
    :window(_) => {}
    :crop(before, after) => crop_geometry(before, after, network.stage)
    :series(first, second) => {
      plain_parts_are_in_series(network, first, second)
      near_copies_add_nothing(first)
      near_copies_add_nothing(second)
    }
    :enlarge(_) => {}
    :join(_, branches) => {
      plain_parts_are_joined(network, branches)
      prove every branch in branches { branch.stage.as_steady().reads.stays_on_its_taps() } by {
        near_copies_add_nothing(branch)
      }
    }
  }
}

spec fn Reach.stays_on_its_taps(self) -> Bool { @first_ever == @first and @last_ever == @last }

spec fn Stage.has_context(self, input_size: Int, output: Int) -> Bool {
  not @enlarges()
    and input_size >= @min_input_size
    and output * @period() + @as_steady().context.first >= 0
    and output * @period() + @as_steady().context.last < input_size
}

spec fn Stage.offset_of(self, direction: Direction) -> Int {
  if direction is :oldest { @as_steady().reads.first } else { @as_steady().reads.last }
}

// The route that takes the first tap of every window, or the last, by the branch that goes
// furthest.
spec fn Network.route_to(self, direction: Direction) -> Route {
  match @wiring {
    :window(window) => :tap(if direction is :oldest { 0 } else { window.size - 1 })
    :crop(_, _) => :tap(0)
    :series(first, second) => :series(first.route_to(direction), second.route_to(direction))
    :enlarge(_) => :tap(0)
    :join(_, branches) => {
      index = furthest(branches, @stage, direction) else return :tap(0)
      :branch(index, branches[index].route_to(direction))
    }
  }
}

spec fn furthest(branches: [Network], whole: Stage, direction: Direction) -> Int? {
  branches.find_where(branch => branch.stage.offset_of(direction) == whole.offset_of(direction))
}

proof fn end_is_read(network: Network, input_size: Int, output: Int, direction: Direction) {
  require network.is_built(), network.is_plain(), network.stage.has_context(input_size, output)
  claim network.source(input_size, output, network.route_to(direction)) is some(input)
    and input == output * network.stage.period() + network.stage.offset_of(direction)

  match network.wiring {
    :window(window) => end_tap_is_read(window, network.stage, input_size, output, direction)
    :crop(before, after) => crop_geometry(before, after, network.stage)
    :series(first, second) => {
      middle = output * second.stage.period() + second.stage.offset_of(direction)
      sizes_agree(first, input_size)
      parts_have_context(first.stage, second.stage, network.stage, input_size, output, direction)
      end_is_read(second, first.outputs(input_size), output, direction)
      end_is_read(first, input_size, middle, direction)
    }
    :enlarge(_) => {}
    :join(_, branches) => {
      plain_parts_are_joined(network, branches)
      if furthest(branches, network.stage, direction) is some(index) {
        stage_is_plain(branches[index])
        end_is_read(branches[index], input_size, output, direction)
      }
    }
  }
}

proof fn end_tap_is_read(
  window: Window,
  stage: Stage,
  input_size: Int,
  output: Int,
  direction: Direction,
) {
  require Stage.new(window) returns made and made == stage
  require stage.has_context(input_size, output)
  claim window.source(input_size, output, if direction is :oldest { 0 } else { window.size - 1 })
      is some(input)
    and input == output * stage.period() + stage.offset_of(direction)
}

proof fn parts_have_context(
  first: Stage,
  second: Stage,
  whole: Stage,
  input_size: Int,
  output: Int,
  direction: Direction,
) {
  require first.is_plain(), second.is_plain(), whole.is_series_of(first, second)
  require whole.has_context(input_size, output)

  spec middle = output * second.period() + second.offset_of(direction)

  claim second.has_context(first.outputs(input_size), output)
  claim first.has_context(input_size, middle)
  claim middle * first.period() + first.offset_of(direction)
    == output * whole.period() + whole.offset_of(direction)

  series_geometry(first, second, whole)
  (base, context) = (output * second.period(), second.as_steady().context)
  multiply_both_sides(whole.period(), second.period() * first.period(), output)
  scaling_keeps_order(base + context.first, 0, first.period())
  has_output(first, input_size, second.min_input_size - 1)
  has_output(first, input_size, output * second.period() + second.as_steady().context.last)
}
