// How far each of a stage's outputs reaches into its input, in the middle and at the edges.

part of footprint

// An output reaches from its first tap to its last, and to whatever padding copies for those taps.
// Copies come from near the edges, so they're measured apart from the taps. They then don't add up
// along a chain, or widen the outputs that are far from them.
//
// The offsets are in input positions, from an output's base, which for output i is `i * stride`.
data Reach {
  // The first and last taps, with padding counted as if it were input.
  first: Offset,
  last: Offset,
  // No copy comes from before this offset of the last output, or after this one of the first.
  first_at_end: Offset,
  last_at_start: Offset,
  // No output reaches outside these, even by copies. They add up every window's copies, so they
  // only tell us more where padding that's wider than a window puts outputs beyond the edges.
  first_ever: Offset,
  last_ever: Offset,
} where max(first_at_end, first_ever) <= first and last <= min(last_at_start, last_ever)

// Returns the reach of taps that never meet any padding.
fn Reach.between(first: Offset, last: Offset) -> Reach {
  Reach {
    first,
    last,
    first_at_end: first,
    last_at_start: last,
    first_ever: first,
    last_ever: last,
  }
}

// Returns what's reached through `next`, whose offsets count our outputs. Those are `stride` apart,
// and there are at least `needed` of them from the base of next's last output onward.
fn Reach.then(self, next: Reach, stride: Length, needed: Offset) -> Reach fails TooLarge {
  scale = i128(stride)
  own_at_end = @first_at_end + (needed - 1) * scale
  Reach {
    first: to_offset(@first + next.first * scale),
    last: to_offset(@last + next.last * scale),
    // A copy is either ours, or is one of next's, which leads to our taps.
    first_at_end: to_offset(min(own_at_end, @first + next.first_at_end * scale)),
    last_at_start: to_offset(max(@last_at_start, @last + next.last_at_start * scale)),
    first_ever: to_offset(@first_ever + next.first_ever * scale),
    last_ever: to_offset(@last_ever + next.last_ever * scale),
  }
}

fn Reach.union(self, other: Reach) -> Reach {
  Reach {
    first: min(@first, other.first),
    last: max(@last, other.last),
    first_at_end: min(@first_at_end, other.first_at_end),
    last_at_start: max(@last_at_start, other.last_at_start),
    first_ever: min(@first_ever, other.first_ever),
    last_ever: max(@last_ever, other.last_ever),
  }
}

// Returns the lowest position that the output with this base can reach, which may be in padding.
fn Reach.oldest(self, base: Int, last_base: Int) -> i128 {
  max(min(i128(base) + @first, i128(last_base) + @first_at_end), i128(base) + @first_ever)
}

// Returns the highest position that the output with this base can reach, likewise.
fn Reach.newest(self, base: Int) -> i128 {
  min(max(i128(base) + @last, @last_at_start), i128(base) + @last_ever)
}

spec fn Reach.encloses(self, other: Reach) -> Bool { @union(other) == self }
