// The numbers that stages are described and measured in.

part of footprint

pub type Count = Int where it >= 0
pub type Positive = Int where it >= 1

// A stage's measurements have the range of a Size, so that a few of them can be added to an input's
// size without overflow.
const max_size = 1 << 56

pub type Offset = Int where -max_size <= it <= max_size
pub type Length = Int where 1 <= it <= max_size

// A stage, or an answer, is past this limit. If it's past several, this may be any of them.
pub data TooLarge { limit: Limit }

pub type Limit = period | distance | fraction | outputs | tiles

pub TooLarge is Shown {
  fn text(self) -> Text {
    match @limit {
      :period => "the period is over its limit of 65,536 positions, in the input or the output"
        + "; if you resample, try reducing the ratio"
      :distance => "a stride or distance is over its limit of 2^56 positions"
        + ", or 2^55 for the origin of a crop or of a stage that doesn't enlarge"
      :fraction =>
        "a fraction is over its limit: in its lowest terms, the origin, lookahead or delay"
          + " needs a denominator over 2^56, or a numerator outside -2^63 to 2^63 - 1"
      :outputs => "the number of outputs is over its limit of 2^63 - 1"
      :tiles => "the number of tiles is over its limit of 2^63 - 1"
    }
  }
}

// Checks a stride or a distance. Other numbers have limits of their own to name.
fn to_offset(number: i128) -> Offset fails TooLarge {
  if not (-max_size <= number <= max_size) { fail TooLarge { limit: :distance } }
  Int(number)
}
