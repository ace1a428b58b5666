// The geometry of a steady stage. `Geometry` in stage.stet says which stages those are.

part of footprint

// A steady stage slides along its input just as one window does, so it takes the same few numbers
// however many windows went into it.
//
// The offsets are in input positions, and are those of output 0. For output i, add `i * stride`.
type Steady {
  // The number of input positions from one output to the next.
  stride: Length,
  // The shortest input that gives any output.
  min_input_size: Length,
  // The input size at which the output's window fits. With wide padding, that's less than
  // `min_input_size`, since padding alone never makes an output.
  needed: Offset,
  // Twice the position that the output stands for.
  origin_halves: Offset,
  // The output reads nothing outside this.
  reads: Reach,
  // A piece of the input that covers this gives the output the value that the whole input does.
  // That can be more than it reads, since a crop moves later padding inward.
  context: Reach,
} where needed <= min_input_size and reads.first <= reads.last
  // The context includes all that's read, and all that the output needs in order to exist.
  claim @context.encloses(@reads) and @context.first <= 0 and @needed - 1 <= @context.last
  // The first output's copies are measured from inside the input, and so are the last one's.
  claim @reads.last_at_start >= 0 and @reads.first_at_end < @needed

Steady is Equal

fn Steady.identity() -> Steady {
  Steady {
    stride: 1,
    min_input_size: 1,
    needed: 1,
    origin_halves: 0,
    reads: Reach.between(0, 0),
    context: Reach.between(0, 0),
  }
}

fn Steady.then(self, next: Steady) -> Steady fails TooLarge {
  // This turns next's offsets, which count our outputs, into input positions.
  scale = i128(@stride)

  // Our outputs have to exist for all of next's context, and have ours wherever next reads them.
  to_exist = Reach.between(0, to_offset(@needed - 1)).then(next.context, @stride, next.needed)
  to_be_right = @context.then(next.reads, @stride, next.needed)
  Steady {
    stride: to_offset(next.stride * scale),
    min_input_size: to_offset(max(@size_for(next.min_input_size), @min_input_size)),
    needed: to_offset(@size_for(next.needed)),
    origin_halves: to_offset(@origin_halves + next.origin_halves * scale),
    reads: @reads.then(next.reads, @stride, next.needed),
    context: to_exist.union(to_be_right),
  }
}

// Returns the input size at which the last of so many outputs fits.
fn Steady.size_for(self, outputs: Offset) -> i128 { @needed + i128(outputs - 1) * @stride }

// Joins two branches whose outputs stand for the same positions, as far as they both go.
fn Steady.beside(self, other: Steady) -> Steady {
  Steady {
    ..self,
    min_input_size: max(@min_input_size, other.min_input_size),
    needed: max(@needed, other.needed),
    reads: @reads.union(other.reads),
    context: @context.union(other.context),
  }
}

fn Steady.output_size(self, input_size: Size) -> Count {
  if input_size < @min_input_size { 0 } else { (input_size - @needed) / @stride + 1 }
}

fn Steady.extent(self) -> Positive {
  @lookahead() - max(@reads.first_at_end, @reads.first_ever) + 1
}

fn Steady.lookahead(self) -> Int { min(@reads.last_at_start, @reads.last_ever) }

// Returns the lowest and highest positions that some outputs reach, when there are `count` in all.
fn Steady.reached(self, reach: Reach, outputs: Span, count: Count) -> (i128, i128) {
  proved require outputs.start < outputs.end <= count and @can_give(count)

  oldest = reach.oldest(outputs.start * @stride, (count - 1) * @stride)
  (oldest, reach.newest((outputs.end - 1) * @stride))
}

// Returns where the outputs that read some inputs start and end, which may be outside 0..count.
fn Steady.readers(self, inputs: Span, count: Count) -> (i128, i128) {
  proved require inputs.end <= max_size and @can_give(count)

  // Only inputs that are near an edge can be copied to outputs whose taps miss them.
  is_near_start = inputs.start <= @reads.last_at_start
  is_near_end = inputs.end > (count - 1) * @stride + @reads.first_at_end
  ahead = if is_near_start { @reads.last_ever } else { @reads.last }
  behind = if is_near_end { @reads.first_ever } else { @reads.first }
  ((inputs.start - ahead).ceil_div(@stride), (inputs.end - behind).ceil_div(@stride))
}

// Whether an input that's within the limit could have this many outputs.
spec fn Steady.can_give(self, count: Count) -> Bool { (count - 1) * @stride <= max_size - @needed }
