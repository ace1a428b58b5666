import footprint {
  BadSize, Crop, Fraction, Grid, GridMisaligned, GridUnalignable, Span, Stage, Unalignable, Window,
  WrongAxisCount,
}
import ./support/answers {
  all_even_tiles, all_tiles, printed_tiles, reads, summary, trimming_crops,
}
import ./support/model { Network }
import ./support/networks { Trial, trials }
import ./support/runs { expect_no_seams }
import ./support/stages { double, enlarge, halve, in_pairs, original_u_net }

test "a trimming join's refusal crops only the start" {
  crops = trimming_crops([double(), enlarge(4, 2)])
  expect crops == [Crop {}, Crop { before: 1 }]
  joined = Stage.trimming([double(), enlarge(4, 2).cropped(crops[1])])
  expect joined.output_size(10) == 20 and joined.drops_at(10)

  expect trimming_crops([Stage(Window { size: 5 }), Stage.identity()])
    == [Crop {}, Crop { before: 2 }]
  expect trimming_crops([3, 1].map(size => Stage(Window { size, stride: 2 })))
    == [Crop {}, Crop { side: :input, before: 1 }]
}

test "a trimming join needs the same positions" {
  expect Stage.trimming([double(), enlarge(3, 2)]) fails Unalignable {
    obstacle: :outputs_between,
    ..,
  }

  expect Stage.trimming([double(), halve()]) fails Unalignable { obstacle: :different_stride, .. }
  expect Stage.trimming([
    Stage.identity(),
    Stage(Window { size: 4, padding: :centered }),
  ]) fails Unalignable { obstacle: :half_position_apart, .. }
}

test "a skip connection is trimmed to match halving and doubling" {
  stage = Stage.trimming([Stage.identity(), halve().then(double())])
  expect stage.stride == Fraction(1) and stage.origin() == Fraction(0) and stage.period() == 2
  expect stage.output_size(10) == 10 and not stage.drops_at(10)
  expect stage.output_size(11) == 10 and stage.drops_at(11)
  expect stage.output_size(1) == 0 and not stage.drops_at(1)
  expect reads(stage, 10, 5) == Span(4, 6)
  expect printed_tiles(stage, 10, 3)[1] == "read 2..6, keep 1..4, write 3..6"
  expect printed_tiles(stage, 11, 3)[1] == "read 2..7, keep 1..4, write 3..6"
}

test "three branches are trimmed to the shortest, in a period that suits them all" {
  in_threes = Stage(Window { size: 3, stride: 3 }).then(enlarge(3, 3))
  stage = Stage.trimming([Stage.identity(), halve().then(double()), in_threes])
  expect stage.period() == 6
  expect List.filled_by(7, more => Int(stage.output_size(18 + more)))
    == [18, 18, 18, 20, 21, 21, 24]
  for size in 18..=24 { expect stage.drops_at(size) == (18 < size < 24) }
  expect printed_tiles(stage, 23, 8) == [
    "read 0..11, keep 0..8, write 0..8",
    "read 6..23, keep 2..10, write 8..16",
    "read 12..23, keep 4..9, write 16..21",
  ]

  expect all_even_tiles(stage, 23, 8).map(tile => "{tile}") == [
    "read 0..17, keep 0..8, write 0..8",
    "read 6..23, keep 2..10, write 8..16",
    "read 6..23, keep 10..15, write 16..21",
  ]
}

test "the original U-Net" {
  stage = original_u_net()
  expect stage.output_size(572) == 388
  expect summary(stage) == "stride 1, origin 92, period 16, extent 204, delay 107"
  for size in 572..=588 { expect stage.drops_at(size) == (572 < size < 588) }
  expect reads(stage, 572, 0) == Span(0, 188)
  expect reads(stage, 572, 100) == Span(96, 300)
  expect printed_tiles(stage, 572, 100)[1] == "read 96..396, keep 4..104, write 100..200"
}

test "a grid drops something if any axis does, and it has outputs" {
  grid = Grid.uniform(2, original_u_net())
  expect grid.output_shape([572, 588]) == [388, 404] and not grid.drops_at([572, 588])
  expect grid.drops_at([572, 580]) and grid.drops_at([580, 572])
  expect not grid.drops_at([580, 100])
  expect grid.drops_at([572]) fails WrongAxisCount { expected: 2, found: 1 }
  expect grid.drops_at([572, -1]) fails BadSize { axis: 1, size: -1 }

  parts = grid.tiles([572, 580], [100, 100]).tile(5)
  expect parts.map(part => part.input) == [Span(96, 396), Span(96, 404)]
}

test "grids are trimmed, and refused, along every axis" {
  (skip, block) = (Stage.identity(), halve().then(double()))
  branches = [Grid([skip, double()]), Grid([block, enlarge(4, 2)])]
  joined = Grid.trimming(branches) catch GridMisaligned(refusal) {
    expect refusal.crops == [[Crop {}, Crop {}], [Crop {}, Crop { before: 1 }]]
    Grid.trimming([branches[0], branches[1].cropped(refusal.crops[1])])
  }

  expect joined.output_shape([11, 10]) == [10, 20]
  expect Grid.side_by_side(branches) fails GridUnalignable { axis: 0, .. }
  expect Grid.trimming([branches[0], Grid([block, enlarge(3, 2)])]) fails GridUnalignable {
    axis: 1,
    ..,
  }

  expect Grid.trimming([branches[0], Grid([skip])]) fails WrongAxisCount { expected: 2, found: 1 }
}

test "a tile needn't match the job's size beyond the last join" {
  stage = in_pairs().then(Stage(Window { size: 1, stride: 100 }))
  expect printed_tiles(stage, 399, 1)[1] == "read 100..103, keep 0..1, write 1..2"
}

test "a tile's size can be odd when the job's is even, unless a join asks for pairs" {
  smooth = Stage(Window { size: 3, padding: :centered })
  expect printed_tiles(smooth.then(halve()), 100, 20) == [
    "read 0..41, keep 0..20, write 0..20",
    "read 38..81, keep 1..21, write 20..40",
    "read 78..100, keep 1..11, write 40..50",
  ]

  expect printed_tiles(Stage.series([smooth, in_pairs(), halve()]), 100, 20) == [
    "read 0..42, keep 0..20, write 0..20",
    "read 38..82, keep 1..21, write 20..40",
    "read 78..100, keep 1..11, write 40..50",
  ]
}

test "a join that asks for pairs gives each tile the job's parity, and the same values" (
  seed: u64,
) {
  for trial in trials(seed) {
    (size, stage) = (trial.input_size, Stage.series([trial.stage, in_pairs(), halve()]))
    parity = model.count(trial.network, size) % 2

    // The code that's run has no such join.
    real = Network.series([trial.network, :window(Window { size: 2, stride: 2 })])
    expect stage.output_size(size) == model.count(real, size)

    for tiles in [all_tiles(stage, size, 7), all_even_tiles(stage, size, 7)] {
      expect_no_seams(Trial { network: real, stage, input_size: size }, tiles)
      expect tiles.all(tile => model.count(trial.network, tile.input.size()) % 2 == parity)
    }
  }
}

test "reusing a chain that enlarges and trims, again and again, costs nothing" {
  block = halve().then(double())
  var network = Stage.identity()
  for _ in 0..1000 { network = Stage.trimming([network, network.then(block)]) }

  expect network.output_size(11) == 10 and network.drops_at(11) and network.extent() == 2
}

test "a stage drops something just when a real run does" (seed: u64) {
  for trial in trials(seed) {
    size = trial.input_size
    expect trial.stage.drops_at(size)
      == (model.count(trial.network, size) > 0 and model.drops(trial.network, size).sum() > 0)
  }
}
