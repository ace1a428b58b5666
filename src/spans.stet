// Which inputs affect which outputs.

part of footprint

// The positions from `start` up to, but not including, `end`.
pub data Span { start: Count, end: Count } where start <= end

pub fn Span.new(start: Count, end: Count) -> Span {
  require start <= end

  Span { start, end }
}

pub fn Span.size(self) -> Count { @end - @start }
pub fn Span.is_empty(self) -> Bool { @start == @end }
pub fn Span.has(self, position: Int) -> Bool { @start <= position < @end }

pub Span is Shown {
  fn text(self) -> Text { "{@start}..{@end}" }
}

// A span goes past the end of the inputs or the outputs that it's meant to be part of.
pub data OutOfRange { span: Span, size: Count }

pub OutOfRange is Shown {
  fn text(self) -> Text { "{@span} isn't within 0..{@size}" }
}

// Returns a span that contains every input position that can affect these outputs. It may contain
// others too, such as those between spaced taps.
pub fn Stage.input_span(self, input_size: Size, outputs: Span) -> Span fails OutOfRange | TooLarge {
  claim succeeds == (@output_size(input_size) returns count and outputs.end <= count)
  claim if fails TooLarge(refusal) { refusal.limit is :outputs and @output_size(input_size) fails }
  claim if succeeds { result.is_within(input_size) }

  count = @output_size(input_size)
  check_within(outputs, count)
  if outputs.is_empty() { return Span(0, 0) }

  (first, last) = match @geometry {
    :steady(steady) => steady.reached(steady.reads, outputs, count)
    :cyclic(cyclic, _) => cyclic.reads.reached(outputs, count)
  }

  part_within(first, last + 1, input_size)
}

// Returns a span that contains every output that these input positions can affect, which is what
// has to be worked out again when they change. An output counts if its own span has one of them,
// even in a gap between its taps.
pub fn Stage.output_span(self, input_size: Size, inputs: Span) -> Span fails OutOfRange | TooLarge {
  claim succeeds == (@output_size(input_size) succeeds and inputs.end <= input_size)
  claim if fails TooLarge(refusal) { refusal.limit is :outputs and @output_size(input_size) fails }
  claim if succeeds { result.is_within(@output_size(input_size)) }

  count = @output_size(input_size)
  check_within(inputs, input_size)
  if inputs.is_empty() { return Span(0, 0) }

  (first, end) = match @geometry {
    :steady(steady) => steady.readers(inputs, count)
    :cyclic(cyclic, _) => cyclic.reads.readers(inputs, count)
  }

  part_within(first, end, count)
}

fn check_within(span: Span, size: Count) fails OutOfRange {
  if span.end > size { fail OutOfRange { span, size } }
}

// Returns the part of start..end that's within 0..size, or 0..0 if there's none.
fn part_within(start: i128, end: i128, size: Count) -> Span {
  (low, high) = (max(start, 0), min(end, size))
  if low < high { Span(Int(low), Int(high)) } else { Span(0, 0) }
}

// Whether a reported span is safe to slice with, and is 0..0 if it's empty.
spec fn Span.is_within(self, size: Int) -> Bool { @end <= size and (@start < @end or @end == 0) }
