// Stages over several axes, such as an image's rows and columns.
//
// A shape has a size for each axis, and a region has a span for each.

part of footprint

pub data Grid { axes: List<Stage> }

// A grid was given a shape, a region, crops or another grid with a different number of axes.
pub data WrongAxisCount { expected: Size, found: Size }

pub WrongAxisCount is Shown {
  fn text(self) -> Text {
    "expected {@expected.with_noun("axis", "axes")}, but found {@found}"
  }
}

// A shape has a size that's out of range, such as a negative one, or 0 for a tile.
pub data BadSize { axis: Size, size: Int }

pub BadSize is Shown {
  fn text(self) -> Text { "the size {@size} along axis {@axis} is out of range" }
}

pub fn Grid.new(axes: [Stage]) -> Grid {
  claim result.axes == axes

  Grid { axes }
}

// Returns the grid that has the same stage along every axis, as a square filter does.
pub fn Grid.uniform(axis_count: Size, stage: Stage) -> Grid {
  claim result.axes.size == axis_count and every along in result.axes { along == stage }

  Grid { axes: List.filled(axis_count, stage) }
}

// Returns the grid that feeds this one's output to `next`.
pub fn Grid.then(self, next: Grid) -> Grid fails WrongAxisCount | TooLarge {
  claim (fails WrongAxisCount(_)) == (next.axes.size != @axes.size)
  claim if fails TooLarge(_) {
    any axis, stage in @axes { stage.then(next.axes[axis]) fails }
  }

  claim if succeeds {
    result.axes.size == @axes.size and every axis, stage in result.axes {
      @axes[axis].then(next.axes[axis]) returns whole and whole == stage
    }
  }

  @check_axis_count(next.axes.size)
  Grid { axes: List.filled_by(@axes.size, axis => @axes[axis].then(next.axes[axis])) }
}

// Returns the grid that runs these one after another.
pub fn Grid.series(grids: [Grid]) -> Grid fails WrongAxisCount | TooLarge {
  require not grids.is_empty()

  spec axis_count = grids[0].axes.size

  claim if fails WrongAxisCount(_) {
    any grid in grids { grid.axes.size != axis_count }
  }

  claim if fails TooLarge(_) and every grid in grids { grid.axes.size == axis_count } {
    any axis in 0..axis_count { in_series(grids.map(grid => grid.axes[axis])) fails }
  }

  claim if succeeds { result.is_series_of(grids) }

  var whole = grids[0]
  for done, grid in grids[1..] {
    // So far, `whole` is the first grid and those that are done.
    invariant whole.is_series_of(grids[..done + 1])

    proof grid_series_needs_each_step(grids, done + 1, whole)
    whole = whole.then(grid)
  }

  whole
}

// Returns this grid with a crop along each axis.
pub fn Grid.cropped(self, crops: [Crop]) -> Grid fails WrongAxisCount | TooLarge {
  claim (fails WrongAxisCount(_)) == (crops.size != @axes.size)
  claim if fails TooLarge(_) {
    any axis, stage in @axes { stage.cropped(crops[axis]) fails }
  }

  claim if succeeds {
    result.axes.size == @axes.size
      and crops.size == @axes.size
      and every axis, stage in result.axes {
        @axes[axis].cropped(crops[axis]) returns cropped and cropped == stage
      }
  }

  @check_axis_count(crops.size)
  Grid { axes: List.filled_by(@axes.size, axis => @axes[axis].cropped(crops[axis])) }
}

pub fn Grid.output_shape(self, input_shape: [Int]) -> List<Int>
    fails WrongAxisCount | BadSize | TooLarge {
  claim succeeds == @can_count(input_shape)
  claim if fails TooLarge(refusal) { refusal.limit is :outputs and @overflows(input_shape) }
  claim if succeeds {
    result.size == @axes.size
      and every axis, size in result { size == @axes[axis].output_size(input_shape[axis]) }
  }

  @check_shape(input_shape, 0, max_size)
  List.filled_by(@axes.size, axis => @axes[axis].output_size(input_shape[axis]))
}

// Whether any trimming join drops an output along any axis, for an input of this shape. It's false
// if the input is too short along some axis to give any outputs.
pub fn Grid.drops_at(self, input_shape: [Int]) -> Bool fails WrongAxisCount | BadSize {
  claim succeeds == @takes(input_shape)
  claim if succeeds {
    result
      == ((every axis, stage in @axes { input_shape[axis] >= stage.min_input_size })
        and any axis, stage in @axes { stage.drops_at(input_shape[axis]) })
  }

  @check_shape(input_shape, 0, max_size)
  var drops = false
  for axis, stage in @axes {
    if input_shape[axis] < stage.min_input_size { return false }
    if stage.drops_at(input_shape[axis]) { drops = true }
  }

  drops
}

// Returns a region that contains every input position that can affect these outputs.
pub fn Grid.input_region(self, input_shape: [Int], outputs: [Span]) -> List<Span>
    fails WrongAxisCount | BadSize | OutOfRange | TooLarge {
  claim succeeds
    == (@can_count(input_shape)
      and outputs.size == @axes.size
      and every axis, span in outputs { span.end <= @axes[axis].output_size(input_shape[axis]) })

  claim if fails TooLarge(refusal) { refusal.limit is :outputs and @overflows(input_shape) }
  claim if succeeds {
    result.size == @axes.size and every axis, span in result {
      span == @axes[axis].input_span(input_shape[axis], outputs[axis])
    }
  }

  @check_shape(input_shape, 0, max_size)
  @check_axis_count(outputs.size)
  List.filled_by(@axes.size, axis => @axes[axis].input_span(input_shape[axis], outputs[axis]))
}

// Returns a region that contains every output that these input positions can affect.
pub fn Grid.output_region(self, input_shape: [Int], inputs: [Span]) -> List<Span>
    fails WrongAxisCount | BadSize | OutOfRange | TooLarge {
  claim succeeds
    == (@can_count(input_shape)
      and inputs.size == @axes.size
      and every axis, span in inputs { span.end <= input_shape[axis] })

  claim if fails TooLarge(refusal) { refusal.limit is :outputs and @overflows(input_shape) }
  claim if succeeds {
    result.size == @axes.size and every axis, span in result {
      span == @axes[axis].output_span(input_shape[axis], inputs[axis])
    }
  }

  @check_shape(input_shape, 0, max_size)
  @check_axis_count(inputs.size)
  List.filled_by(@axes.size, axis => @axes[axis].output_span(input_shape[axis], inputs[axis]))
}

fn Grid.check_axis_count(self, found: Size) fails WrongAxisCount {
  if found != @axes.size { fail WrongAxisCount { expected: @axes.size, found } }
}

// Shapes are lists of plain Ints, which callers would otherwise have to convert item by item.
fn Grid.check_shape(self, shape: [Int], least: Int, most: Int) fails WrongAxisCount | BadSize {
  claim succeeds == (shape.size == @axes.size and every size in shape { least <= size <= most })

  @check_axis_count(shape.size)
  for axis, size in shape {
    if not (least <= size <= most) { fail BadSize { axis, size } }
  }
}

// Whether the shape is valid.
spec fn Grid.takes(self, input_shape: [Int]) -> Bool {
  input_shape.size == @axes.size and every size in input_shape { 0 <= size <= 1 << 56 }
}

// Whether the shape is valid, and an Int can count the outputs along each axis.
spec fn Grid.can_count(self, input_shape: [Int]) -> Bool {
  @takes(input_shape)
    and every axis, stage in @axes { stage.output_size(input_shape[axis]) succeeds }
}

// Whether the shape is valid, but some axis has more outputs than an Int can count.
spec fn Grid.overflows(self, input_shape: [Int]) -> Bool {
  @takes(input_shape) and not @can_count(input_shape)
}

// Whether each axis has the grids' stages for that axis, in their order.
spec fn Grid.is_series_of(self, grids: [Grid]) -> Bool {
  (every grid in grids { grid.axes.size == @axes.size }) and every axis, stage in @axes {
    in_series(grids.map(grid => grid.axes[axis])) returns whole and whole == stage
  }
}
