// Plain stages of an ordinary size are built. Without this, the other laws would hold of a package
// that refused every stage as TooLarge.

part of footprint

pub proof fn ordinary_windows_are_built(window: Window) {
  require window.bulk().is_ordinary()
  claim Stage.new(window) succeeds
}

pub proof fn ordinary_pairs_are_built(first: Network, second: Network) {
  require first.is_built(), first.is_plain(), second.is_built(), second.is_plain()
  require first.bulk().then(second.bulk()).is_ordinary()
  claim first.stage.then(second.stage) succeeds

  network_is_bounded(first)
  network_is_bounded(second)  // The same goes for the second.
  pair_is_bounded(first.stage, first.bulk(), second.stage, second.bulk())
}

pub proof fn ordinary_series_are_built(parts: [Network]) {
  require every part in parts { part.is_built() and part.is_plain() }
  require series_bulk(parts).is_ordinary()
  claim Stage.series(parts.map(part => part.stage)) succeeds

  series_is_bounded(parts)
}

pub proof fn ordinary_crops_are_built(network: Network, crop: Crop) {
  require network.is_built(), network.is_plain(), network.bulk().cropped(crop).is_ordinary()
  claim network.stage.cropped(crop) succeeds

  network_is_bounded(network)
  bounded_crop_is_built(network.stage, network.bulk(), crop)
}

// A plain network's size, worked out from the descriptions of its windows and crops alone.
spec data Bulk {
  // The product of the strides.
  stride: Int,
  // The total of the windows' reaches, paddings and crops, in input positions, by the widest way.
  width: Int,
}

spec fn Bulk.is_ordinary(self) -> Bool { @stride <= 1 << 56 and @width < 1 << 55 }

spec fn Network.bulk(self) -> Bulk {
  claim result.stride >= 1 and result.width >= 0

  match @wiring {
    :window(window) => window.bulk()
    :crop(before, after) => Bulk { stride: 1, width: before + after }
    :series(first, second) => first.bulk().then(second.bulk())
    :enlarge(_) => Bulk { stride: 1, width: 0 }
    :join(_, branches) => Bulk {
      stride: if branches.size > 0 { branches[0].bulk().stride } else { 1 },
      width: largest(branches.map(branch => branch.bulk().width)),
    }
  }
}

spec fn largest(widths: [Int]) -> Int {
  claim result >= 0 and every width in widths { width <= result }

  last = widths.last() else return 0
  max(largest(widths[..widths.size - 1]), last)
}

spec fn Window.bulk(self) -> Bulk {
  Bulk { stride: @stride, width: @reach() + @before() + @after() }
}

spec fn Bulk.then(self, next: Bulk) -> Bulk {
  Bulk { stride: @stride * next.stride, width: @width + next.width * @stride }
}

spec fn Bulk.cropped(self, crop: Crop) -> Bulk {
  alone = Bulk { stride: 1, width: crop.before + crop.after }
  match crop.side {
    :input => alone.then(self)
    :output => @then(alone)
  }
}

spec fn series_bulk(parts: [Network]) -> Bulk {
  claim result.stride >= 1 and result.width >= 0

  last = parts.last() else return Bulk { stride: 1, width: 0 }
  series_bulk(parts[..parts.size - 1]).then(last.bulk())
}

// Whether the stage has this stride, and its distances are in proportion to this width.
spec fn Stage.is_bounded_by(self, bulk: Bulk) -> Bool {
  @is_plain() and @as_steady().is_bounded_by(bulk)
}

spec fn Steady.is_bounded_by(self, bulk: Bulk) -> Bool {
  most = 2 * bulk.width
  @stride == bulk.stride
    and @min_input_size - 1 <= most
    and -bulk.width <= @needed - 1 <= bulk.width
    and -most <= @origin_halves <= most
    and @reads.is_bounded_by(bulk.width, @needed)
    and @context.is_bounded_by(bulk.width, @needed)
}

// Whether the taps are within this width of their base, and the copies within it of their edge.
spec fn Reach.is_bounded_by(self, width: Int, needed: Int) -> Bool {
  -width <= @first <= width
    and -width <= @last <= width
    and needed - 1 - @first_at_end <= width
    and @last_at_start <= width
    and -2 * width <= @first_ever
    and @last_ever <= 2 * width
}

proof fn network_is_bounded(network: Network) {
  require network.is_built(), network.is_plain()
  claim network.stage.is_bounded_by(network.bulk())

  match network.wiring {
    :window(window) => window_is_bounded(window)
    :enlarge(_) => {}
    :crop(before, after) => crop_geometry(before, after, network.stage)
    :series(first, second) => {
      network_is_bounded(first)
      network_is_bounded(second)
      pair_is_bounded(first.stage, first.bulk(), second.stage, second.bulk())
    }
    :join(_, branches) => {
      prove every branch in branches { branch.stage.is_bounded_by(branch.bulk()) } by {
        network_is_bounded(branch)
      }

      prove every branch in branches { branch.bulk().width <= network.bulk().width }
      plain_parts_are_joined(network, branches)

      // Each of the whole's distances is that of some branch.
      (whole, width) = (network.stage.as_steady(), network.bulk().width)
      parts = stages_of(branches).map(stage => stage.as_steady())
      widest_is_bounded(whole.reads, parts.map(part => part.reads), width, whole.needed)
      widest_is_bounded(whole.context, parts.map(part => part.context), width, whole.needed)
    }
  }
}

proof fn widest_is_bounded(whole: Reach, parts: [Reach], width: Int, needed: Int) {
  require whole.is_no_wider_than(parts), every part in parts { part.is_bounded_by(width, needed) }
  claim whole.is_bounded_by(width, needed)
}

proof fn window_is_bounded(window: Window) {
  claim if Stage.new(window) returns stage { stage.is_bounded_by(window.bulk()) }
  claim if window.bulk().is_ordinary() { Stage.new(window) succeeds }
}

proof fn pair_is_bounded(first: Stage, first_bulk: Bulk, second: Stage, second_bulk: Bulk) {
  require first.is_bounded_by(first_bulk), second.is_bounded_by(second_bulk)
  claim if first.then(second) returns whole { whole.is_bounded_by(first_bulk.then(second_bulk)) }
  claim if first_bulk.then(second_bulk).is_ordinary() { first.then(second) succeeds }

  steady_pair_is_bounded(first.as_steady(), first_bulk, second.as_steady(), second_bulk)
}

proof fn steady_pair_is_bounded(
  first: Steady,
  first_bulk: Bulk,
  second: Steady,
  second_bulk: Bulk,
) {
  require first.is_bounded_by(first_bulk), second.is_bounded_by(second_bulk)
  claim if first.then(second) returns whole { whole.is_bounded_by(first_bulk.then(second_bulk)) }
  claim if first_bulk.then(second_bulk).is_ordinary() { first.then(second) succeeds }

  (stride, needed) = (first.stride, first.needed)
  (width, next_width) = (first_bulk.width, second_bulk.width)
  scaling_keeps_order(second.needed - 1, next_width, stride)
  scaling_keeps_order(-next_width, second.needed - 1, stride)
  reaches_are_bounded(first.reads, needed, width, stride, second.reads, second.needed, next_width)
  reaches_are_bounded(first.context, needed, width, stride, second.reads, second.needed, next_width)
  if needed > -max_size {
    exists = Reach.between(0, needed - 1)
    reaches_are_bounded(exists, needed, width, stride, second.context, second.needed, next_width)
  }
}

proof fn reaches_are_bounded(
  inner: Reach,
  needed: Int,
  width: Int,
  stride: Length,
  outer: Reach,
  next_needed: Offset,
  next_width: Int,
) {
  require inner.is_bounded_by(width, needed), -width <= needed - 1 <= width
  require outer.is_bounded_by(next_width, next_needed), -next_width <= next_needed - 1 <= next_width

  spec total = width + next_width * stride

  claim if inner.then(outer, stride, next_needed) returns both {
    both.is_bounded_by(total, needed + (next_needed - 1) * stride)
  }

  claim if total < 1 << 55 { inner.then(outer, stride, next_needed) succeeds }
}

proof fn bounded_crop_is_built(stage: Stage, bulk: Bulk, crop: Crop) {
  require stage.is_bounded_by(bulk), bulk.cropped(crop).is_ordinary()
  claim stage.cropped(crop) succeeds

  if cropping(crop.before, crop.after) returns steady {
    alone = steady.stage()
    alone_bulk = Bulk { stride: 1, width: crop.before + crop.after }
    pair_is_bounded(alone, alone_bulk, stage, bulk)  // The crop is of the input,
    pair_is_bounded(stage, bulk, alone, alone_bulk)  // or of the output.
  }
}

proof fn series_is_bounded(parts: [Network]) {
  require every part in parts { part.is_built() and part.is_plain() }
  require series_bulk(parts).is_ordinary()
  claim in_series(parts.map(part => part.stage)) returns whole
    and whole.is_bounded_by(series_bulk(parts))

  if parts.last() is some(last) {
    earlier = parts[..parts.size - 1]
    series_is_bounded(earlier)
    network_is_bounded(last)
    so_far = in_series(earlier.map(part => part.stage))
    pair_is_bounded(so_far, series_bulk(earlier), last.stage, last.bulk())
  }
}
