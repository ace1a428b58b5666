import footprint { BadSize, Crop, OutOfRange, Span, TooLarge }

test "failures and crops read plainly" {
  expect "{TooLarge {}}" == "a stride, a distance or a number of tiles is too large"
  expect "{OutOfRange { span: Span(7, 9), size: 8 }}" == "7..9 isn't within 0..8"
  expect "{BadSize { axis: 1, size: -3 }}" == "the size -3 along axis 1 is out of range"
  expect "{Crop {}}" == "nothing"
}
