// Which input position each output stands for.

part of footprint

// Each output stands for the position that the stage's origin and stride say.
pub proof fn origin_is_right(network: Network, output: Count) {
  require network.is_built()

  spec stage = network.stage
  spec at = ratio(output, 1)

  claim network.stands_for(at).equals(stage.origin().ratio().plus(stage.stride.ratio().times(at)))

  positions_agree(network, at)
}

// The input position that a position among the outputs stands for, by the origin and the stride.
spec fn Stage.position(self, at: Ratio) -> Ratio {
  opaque
  @origin().ratio().plus(@stride.ratio().times(at))
}

proof fn positions_agree(network: Network, at: Ratio) {
  require network.is_built()
  claim network.stands_for(at).equals(network.stage.position(at))

  match network.wiring {
    :window(window) => window_position(window, network.stage, at)
    :enlarge(window) => enlarged_position(window, network.stage, at)
    :crop(before, after) => { crop_geometry(before, after, network.stage) }
    :series(first, second) => {
      (middle, said) = (second.stands_for(at), second.stage.position(at))
      positions_agree(second, at)
      positions_agree(first, middle)
      equal_positions(first.stage, middle, said)
      series_position(first.stage, second.stage, network.stage, at)
      equality_chains(
        first.stands_for(middle),
        first.stage.position(middle),
        first.stage.position(said),
      )
    }
    :join(kind, branches) => {
      positions_agree(branches[0], at)
      join_positions(network.stage, stages_of(branches), kind, 0)
    }
  }
}

proof fn same_position(a: Stage, b: Stage, at: Ratio) {
  require a.stride == b.stride, a.origin() == b.origin()
  claim a.position(at) == b.position(at)
}

proof fn origin_is_output_zero(stage: Stage) {
  claim stage.origin().ratio().equals(stage.position(ratio(0, 1)))
}

proof fn equal_positions(stage: Stage, a: Ratio, b: Ratio) {
  require a.equals(b)
  claim stage.position(a).equals(stage.position(b))

  (origin, stride) = (stage.origin().ratio(), stage.stride.ratio())
  equal_lines(origin, stride, a, origin, stride, b)
}

proof fn equal_lines(
  origin: Ratio,
  stride: Ratio,
  at: Ratio,
  same_origin: Ratio,
  same_stride: Ratio,
  same_at: Ratio,
) {
  require origin.equals(same_origin), stride.equals(same_stride), at.equals(same_at)
  claim origin.plus(stride.times(at)).equals(same_origin.plus(same_stride.times(same_at)))
}

// A stage's positions lie along any line that has its origin and stride.
proof fn position_on_line(stage: Stage, origin: Ratio, stride: Ratio, at: Ratio, expected: Ratio) {
  require stage.origin().ratio().equals(origin), stage.stride.ratio().equals(stride)
  require expected.equals(origin.plus(stride.times(at)))
  claim expected.equals(stage.position(at))

  equal_lines(origin, stride, at, stage.origin().ratio(), stage.stride.ratio(), at)
}

proof fn window_position(window: Window, stage: Stage, at: Ratio) {
  require Stage.new(window) returns made and made == stage
  claim window.stands_for(at).equals(stage.position(at))

  origin = ratio(window.anchor.distance(window.size, window.spacing) - 2 * window.before(), 2)
  position_on_line(stage, origin, ratio(window.stride, 1), at, window.stands_for(at))
}

proof fn enlarged_position(window: EnlargingWindow, stage: Stage, at: Ratio) {
  require Stage.enlarging(window) returns made and made == stage
  claim window.stands_for(at).equals(stage.position(at))

  halves = 2 * window.cut_before - window.anchor.distance(window.size, window.spacing)
  position_on_line(
    stage,
    ratio(halves, 2 * window.factor),
    ratio(1, window.factor),
    at,
    window.stands_for(at),
  )
}

proof fn series_position(first: Stage, second: Stage, whole: Stage, at: Ratio) {
  require whole.is_series_of(first, second)
  claim first.position(second.position(at)).equals(whole.position(at))

  (origin, stride) = (first.origin().ratio(), first.stride.ratio())
  (next_origin, next_stride) = (second.origin().ratio(), second.stride.ratio())
  series_origin(first, second, whole)
  series_stride(first, second, whole)
  lines_compose(origin, stride, next_origin, next_stride, at)
  position_on_line(
    whole,
    origin.plus(next_origin.times(stride)),
    stride.times(next_stride),
    at,
    first.position(second.position(at)),
  )
}

proof fn lines_compose(
  origin: Ratio,
  stride: Ratio,
  next_origin: Ratio,
  next_stride: Ratio,
  at: Ratio,
) {
  spec nested = origin.plus(stride.times(next_origin.plus(next_stride.times(at))))
  spec flat = origin.plus(next_origin.times(stride)).plus(stride.times(next_stride).times(at))

  claim nested.equals(flat)

  scaled_is_equal(nested, flat, stride.denominator)
}

proof fn series_origin(first: Stage, second: Stage, whole: Stage) {
  require whole.is_series_of(first, second)

  spec origin = first.origin().ratio()
  spec moved = second.origin().ratio().times(first.stride.ratio())

  claim whole.origin().ratio().equals(origin.plus(moved))

  series_geometry(first, second, whole)
  stride_is_the_cycles(first)
  equal_lines(
    origin,
    second.origin().ratio(),
    first.cycle().stride(),
    origin,
    second.origin().ratio(),
    first.stride.ratio(),
  )
  if whole.enlarges() {
    equality_chains(
      whole.origin().ratio(),
      origin.plus(second.origin().ratio().times(first.cycle().stride())),
      origin.plus(moved),
    )
  }
}

proof fn series_stride(first: Stage, second: Stage, whole: Stage) {
  require whole.is_series_of(first, second)

  spec product = first.stride.ratio().times(second.stride.ratio())

  claim whole.stride.ratio().equals(product)

  series_cycle(first, second, whole)
  strides_multiply(whole.cycle(), first.cycle(), second.cycle())
  equal_parts(
    first.cycle().stride(),
    second.cycle().stride(),
    first.stride.ratio(),
    second.stride.ratio(),
  )
  equality_chains(
    whole.cycle().stride(),
    first.cycle().stride().times(second.cycle().stride()),
    product,
  )
}
