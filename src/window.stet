// One sliding window along one axis, as its user describes it.

part of footprint

// Each output reads `size` positions, called its taps, which are `spacing` apart. The next output's
// taps are `stride` further on. A window that doesn't fit in the padded input gives no output.
pub data Window {
  size: Positive,
  stride: Positive = 1,
  spacing: Positive = 1,
  padding: Padding = :valid,
}

// The positions that are added before and after the input.
pub type Padding =
  | valid  // There are none.
  | centered  // The extent less one is split between the ends, with any odd one after.
  | causal  // The extent less one goes before, so no tap is ahead of its output.
  | full  // The extent less one goes at each end.
  | explicit(Count, Count)  // So many go before, and so many after.

// Returns the padding before and after the input, for a window that's `extent` positions wide.
fn Padding.amounts(self, extent: Length) -> (Count, Count) {
  slack = extent - 1
  match self {
    :valid => (0, 0)
    :centered => (slack / 2, slack - slack / 2)
    :causal => (slack, 0)
    :full => (slack, slack)
    :explicit(before, after) => (before, after)
  }
}

// Returns the stage that slides one window along its input.
pub fn Stage.new(window: Window) -> Stage fails TooLarge {
  extent = to_offset(i128(window.size - 1) * window.spacing + 1)
  (before, after) = window.padding.amounts(extent)
  needed = to_offset(i128(extent) - before - after)
  Stage {
    stride: to_offset(window.stride),
    min_input_size: max(needed, 1),
    needed,
    first_read: to_offset(-before),
    last_read: to_offset(extent - 1 - before),
  }
}
