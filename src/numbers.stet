// The numbers that stages are described and measured in.

part of footprint

pub type Count = Int where it >= 0
pub type Positive = Int where it >= 1

// A stage's measurements have the range of a Size, so that a few of them can be added to an input's
// size without overflow.
const max_size = 1 << 56

pub type Offset = Int where -max_size <= it <= max_size
pub type Length = Int where 1 <= it <= max_size

// A result is too large to represent.
pub data TooLarge {}

pub TooLarge is Shown {
  fn text(self) -> Text { "a stride, a distance or a number of tiles is too large" }
}

fn to_offset(number: i128) -> Offset fails TooLarge {
  if not (-max_size <= number <= max_size) { fail TooLarge {} }
  Int(number)
}

fn to_int(number: i128) -> Int fails TooLarge { Int.of(number) else fail TooLarge {} }
