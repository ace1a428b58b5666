// One sliding window along one axis, as its user describes it.

part of footprint

// Each output reads `size` positions, called its taps, which are `spacing` apart. The next output's
// taps are `stride` further on. A window that doesn't fit in the padded input gives no output.
pub data Window {
  size: Positive,
  stride: Positive = 1,
  spacing: Positive = 1,
  padding: Padding = :valid,
  fill: Fill = :constant,
  anchor: Anchor = :middle,
} where if anchor is :tap(tap) { tap < size }

// The positions that are added before and after the input.
pub type Padding =
  | valid  // There are none.
  | centered  // The extent less one is split between the ends, with any odd one after.
  | causal  // The extent less one goes before, so no tap is ahead of its output.
  | full  // The extent less one goes at each end.
  | explicit(Count, Count)  // So many go before, and so many after.

// What the padding holds, shown for the input a b c d. The names are those of NumPy's `pad`.
pub type Fill =
  | constant   // 0 0 a b c d 0 0
  | edge       // a a a b c d d d
  | symmetric  // b a a b c d d c
  | reflect    // c b a b c d c b

// The place in its window that an output stands for. That's the middle for a blur or a symmetric
// filter, and the last tap for a trailing average or a causal convolution. Taps count from 0.
pub type Anchor = first | middle | last | tap(Count)

// Returns how far in from the edge this much padding copies from, or 0 if it copies nothing.
fn Fill.depth(self, amount: Count) -> Count {
  match self {
    :constant | :edge => 0
    :symmetric => max(amount - 1, 0)
    :reflect => amount
  }
}

// Returns the padding before and after the input, for a window that's `extent` positions wide.
fn Padding.amounts(self, extent: Length) -> (Count, Count) {
  slack = extent - 1
  match self {
    :valid => (0, 0)
    :centered => (slack / 2, slack - slack / 2)
    :causal => (slack, 0)
    :full => (slack, slack)
    :explicit(before, after) => (before, after)
  }
}

// Returns twice the distance from the first tap to the anchor.
fn Anchor.halves(self, extent: Length, spacing: Positive) -> i128 fails TooLarge {
  match self {
    :first => 0
    :middle => extent - 1
    :last => 2 * (extent - 1)
    :tap(tap) => 2 * to_offset(i128(tap) * spacing)
  }
}

// Returns the stage that slides one window along its input.
pub fn Stage.new(window: Window) -> Stage fails TooLarge { Steady(window).stage() }

fn Steady.new(window: Window) -> Steady fails TooLarge {
  extent = to_offset(i128(window.size - 1) * window.spacing + 1)
  (before, after) = window.padding.amounts(extent)
  needed = to_offset(i128(extent) - before - after)

  // A tap in the padding may hold a copy of a position that's outside its own window. The first
  // and last outputs reach furthest for those.
  (first, last) = (to_offset(-before), to_offset(i128(extent) - 1 - before))
  first_at_end = to_offset(min(first, i128(needed) - 1 - window.fill.depth(after)))
  last_at_start = to_offset(max(last, window.fill.depth(before)))
  reads = Reach {
    first,
    last,
    first_at_end,
    last_at_start,
    first_ever: if window.fill is :constant { first } else { first_at_end },
    last_ever: if window.fill is :constant { last } else { last_at_start },
  }

  Steady {
    stride: to_offset(window.stride),
    min_input_size: max(needed, 1),
    needed,
    origin_halves: to_offset(window.anchor.halves(extent, window.spacing) - 2 * i128(before)),
    reads,
    context: reads,
  }
}
