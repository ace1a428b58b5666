// Dropping positions from the ends of an axis.

part of footprint

// Drops `before` positions from the start of a stage's input or output, and `after` from the end.
pub data Crop { side: Side = :output, before: Count = 0, after: Count = 0 }

pub type Side = input | output

pub fn Crop.is_empty(self) -> Bool { @before == 0 and @after == 0 }

pub Crop is Shown {
  fn text(self) -> Text {
    if @is_empty() { return "nothing" }
    "{@before} from the start and {@after} from the end of the {@side.name}"
  }
}

// Returns this stage with a crop before or after it.
pub fn Stage.cropped(self, crop: Crop) -> Stage fails TooLarge {
  alone = cropping(crop.before, crop.after).stage()
  match crop.side {
    :input => alone.then(self)
    :output => @then(alone)
  }
}

// Returns the geometry of a stage that does nothing but crop.
fn cropping(before: Count, after: Count) -> Steady fails TooLarge {
  needed = to_offset(i128(before) + 1 + after)
  Steady {
    stride: 1,
    min_input_size: needed,
    needed,
    origin_halves: to_offset(2 * before),
    reads: Reach.between(before, before),
    context: Reach.between(0, needed - 1),
  }
}
