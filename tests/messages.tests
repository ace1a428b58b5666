import footprint {
  BadSize, Crop, GridMisaligned, GridUnalignable, Limit, Misaligned, OutOfRange, Span, TooLarge,
  Unalignable,
}

test "failures and crops read plainly" {
  expect "{OutOfRange { span: Span(7, 9), size: 8 }}" == "7..9 isn't within 0..8"
  expect "{BadSize { axis: 1, size: -3 }}" == "the size -3 along axis 1 is out of range"
  expect "{Crop {}}" == "nothing"
}

fn too_large(limit: Limit) -> Text { "{TooLarge { limit }}" }

test "a refusal as too large names its limit, and says what that is" {
  expect too_large(:period)
    == "the period is over its limit of 65,536 positions, in the input or the output"
      + "; if you resample, try reducing the ratio"
  expect too_large(:distance)
    == "a stride or distance is over its limit of 2^56 positions"
      + ", or 2^55 for the origin of a crop or of a stage that doesn't enlarge"
  expect too_large(:fraction)
    == "a fraction is over its limit: in its lowest terms, the origin, lookahead or delay"
      + " needs a denominator over 2^56, or a numerator outside -2^63 to 2^63 - 1"
  expect too_large(:outputs) == "the number of outputs is over its limit of 2^63 - 1"
  expect too_large(:tiles) == "the number of tiles is over its limit of 2^63 - 1"
}

test "a refusal names each crop that drops anything, with its side, branch and axis" {
  (early, late) = (Crop { side: :input, before: 1 }, Crop { after: 2 })
  early_text = "1 from the start and 0 from the end of the input"
  late_text = "0 from the start and 2 from the end of the output"
  expect "{Misaligned { crops: [late, Crop {}, early] }}"
    == "the branches don't line up; crop {late_text} of branch 0; crop {early_text} of branch 2"

  expect "{GridMisaligned { crops: [[Crop {}, late], [Crop {}, Crop {}], [early, Crop {}]] }}"
    == "the branches don't line up; crop {late_text} of branch 0 along axis 1"
      + "; crop {early_text} of branch 2 along axis 0"
}

test "a refusal without crops names the axis, the branch and the obstacle" {
  cause = Unalignable { branch: 3, obstacle: :half_position_apart }
  expect "{GridUnalignable { axis: 2, cause }}"
    == "along axis 2, no crop lines up branches 0 and 3, since "
      + "one's outputs fall on input positions, and the other's between them"
      + "; try another anchor for one of their windows"
}
