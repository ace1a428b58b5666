import footprint { Crop, Span, Stage, Unalignable, Window }
import random
import ./support/answers { refusal, suggested_crops }
import ./support/networks { random_network, stage_of }
import ./support/runs { runs_line_up }

test "branches that line up read all that any of them does" {
  small = Stage(Window { size: 3, padding: :centered })
  wide = Stage(Window { size: 3, spacing: 6, padding: :centered })
  block = Stage.side_by_side([Stage.identity(), wide, small.then(small)])
  expect block.output_size(50) == 50
  expect block.input_span(50, Span(20, 21)) == Span(14, 27)
}

test "a skip connection around unpadded filters needs a crop" {
  filters = Stage.series(List.filled(2, Stage(Window { size: 3 })))
  crops = suggested_crops([filters, Stage.identity()])
  expect crops == [Crop {}, Crop { before: 2, after: 2 }]
  expect Stage.side_by_side([filters, Stage.identity().cropped(crops[1])]) == filters
  expect refusal([filters, Stage.identity()])
    == "the branches don't line up; crop 2 from the start and 2 from the end of the output of branch 1"
}

test "branches of equal size are refused if one is shifted" {
  branches = [Stage(Window { size: 5, padding: :causal }), Stage.identity()]
  expect suggested_crops(branches) == [Crop { before: 2 }, Crop { after: 2 }]
}

test "trailing windows line up at their newest sample" {
  causal = Stage(Window { size: 2, spacing: 8, padding: :causal, anchor: :last })
  expect refusal([causal, Stage.identity()]) == "accepted"

  means = [5, 20].map(size => Stage(Window { size, anchor: :last }))
  expect suggested_crops(means) == [Crop { before: 15 }, Crop {}]
}

test "a shift of less than a stride is mended by cropping the input" {
  branches = [3, 1].map(size => Stage(Window { size, stride: 2 }))
  expect suggested_crops(branches) == [Crop {}, Crop { side: :input, before: 1, after: 1 }]
}

test "branches whose sizes agree for only some inputs are refused" {
  rounds_down = Stage(Window { size: 2, stride: 2 })
  rounds_up = Stage(Window { size: 2, stride: 2, padding: :explicit(0, 1) })
  expect rounds_down.output_size(8) == rounds_up.output_size(8)
  expect suggested_crops([rounds_down, rounds_up]) == [Crop {}, Crop { side: :input, after: 1 }]
}

test "no crop is offered where none would help" {
  (same, three) = (Stage.identity(), Stage(Window { size: 3 }))
  expect refusal([same, three, Stage(Window { size: 1, stride: 2 })])
    == "no crop lines up branches 0 and 2, since their strides differ"
  expect Stage.side_by_side([three, Stage(Window { size: 2 })]) fails Unalignable {
    branch: 1,
    obstacle: :half_position_apart,
  }
}

test "reusing a chain in both branches, again and again, costs nothing" {
  filter = Stage(Window { size: 3, padding: :centered })
  var network = Stage.identity()
  for _ in 0..1000 {
    network = Stage.side_by_side([network, network.then(filter)])
  }

  expect network.extent() == 2001
}

test "branches are accepted just when real runs line up, and their crops work" (seed: u64) {
  var rng = random.new(seed)
  stride = 1 + rng.below(3)
  (a, b) = (random_network(edit rng, 1, stride), random_network(edit rng, 0, stride))
  branches = [stage_of(a), stage_of(b)]
  expect (refusal(branches) == "accepted") == runs_line_up(a, b)

  crops = suggested_crops(branches) catch Unalignable { obstacle: :half_position_apart, .. } {
    return
  }

  expect runs_line_up(a.cropped(crops[0]), b.cropped(crops[1]))
  expect refusal([branches[0].cropped(crops[0]), branches[1].cropped(crops[1])]) == "accepted"

  // They're the smallest, since each end is left alone in some branch.
  expect crops.any(crop => crop.before == 0) and crops.any(crop => crop.after == 0)
}
