// Tiles overlap no more than they have to.

part of footprint

// Without crops, a plain network's tile that's clear of the edges takes just the span behind its
// outputs, and less than a stride more at the start.
pub proof fn tiles_take_no_more_than_their_span(network: Network, tiling: Tiling, index: Count) {
  require network.is_built(), network.is_plain(), not network.has_crops()
  require tiling.stage == network.stage, index < tiling.count()

  spec stage = network.stage
  spec tile = tiling.tile(index)
  spec span = stage.input_span(tiling.input_size, tile.output)

  claim if span.start > 0 and span.end < tiling.input_size {
    tile.input.end == span.end and span.start - stage.period() < tile.input.start <= span.start
  }

  stage_is_plain(network)
  context_is_read(network)
  tile_hugs_its_span(tiling, tile.output)
}

spec fn Network.has_crops(self) -> Bool {
  match @wiring {
    :window(_) => false
    :crop(before, after) => before > 0 or after > 0
    :series(first, second) => first.has_crops() or second.has_crops()
    :enlarge(_) => false
    :join(_, branches) => any branch in branches { branch.has_crops() }
  }
}

spec fn Stage.needs_only_its_reads(self) -> Bool {
  @as_steady().context == @as_steady().reads
    and @min_input_size <= @as_steady().reads.last - @as_steady().reads.first + 1
}

proof fn context_is_read(network: Network) {
  require network.is_built(), network.is_plain(), not network.has_crops()
  claim network.stage.needs_only_its_reads()

  match network.wiring {
    :window(_) => {}
    :crop(before, after) => crop_geometry(before, after, network.stage)
    :series(first, second) => {
      plain_parts_are_in_series(network, first, second)
      context_is_read(first)
      context_is_read(second)
    }
    :enlarge(_) => {}
    :join(_, branches) => {
      plain_parts_are_joined(network, branches)
      prove every branch in branches { branch.stage.needs_only_its_reads() } by {
        context_is_read(branch)
      }

      parts = stages_of(branches).map(stage => stage.as_steady())
      prove parts.map(part => part.context) == parts.map(part => part.reads)
      widest_is_unique(
        network.stage.as_steady().context,
        network.stage.as_steady().reads,
        parts.map(part => part.reads),
      )
    }
  }
}

proof fn widest_is_unique(a: Reach, b: Reach, parts: [Reach]) {
  require a.is_no_wider_than(parts), b.is_no_wider_than(parts)
  require every part in parts { a.encloses(part) and b.encloses(part) }
  claim a == b
}

proof fn tile_hugs_its_span(tiling: Tiling, outputs: Span) {
  spec stage = tiling.stage

  require stage.is_plain(),
    stage.needs_only_its_reads(),
    outputs.start < outputs.end <= tiling.output_size

  spec tile = tiling.tile_for(outputs)
  spec span = stage.input_span(tiling.input_size, outputs)

  claim if span.start > 0 and span.end < tiling.input_size {
    tile.input.end == span.end and span.start - stage.period() < tile.input.start <= span.start
  }
}
