import footprint { Crop, Span, Stage, Window }
import ./support/answers { all_tiles, printed_tiles }
import ./support/networks { trials }
import ./support/runs { expect_no_seams }
import ./support/stages { blur }

test "a blur's tiles overlap by its radius" {
  expect printed_tiles(blur(), 25, 10) == [
    "read 0..12, keep 0..10, write 0..10",
    "read 8..22, keep 2..12, write 10..20",
    "read 18..25, keep 2..7, write 20..25",
  ]
}

test "an unpadded stage's tiles keep all that they work out" {
  expect printed_tiles(Stage(Window { size: 3, stride: 2 }), 14, 3)
    == ["read 0..7, keep 0..3, write 0..3", "read 6..13, keep 0..3, write 3..6"]
}

test "a tile starts on a multiple of the stride" {
  stage = Stage(Window { size: 3, stride: 4, padding: :centered })
  expect stage.input_span(40, Span(5, 10)) == Span(19, 38)
  expect printed_tiles(stage, 40, 5)[1] == "read 16..38, keep 1..6, write 5..10"
}

test "a tile allows for padding that comes after a crop" {
  smooth = Stage(Window { size: 3, padding: :centered })
  stage = smooth.cropped(Crop { side: :input, before: 5, after: 5 })
  expect printed_tiles(stage, 40, 10)[1] == "read 9..31, keep 1..11, write 10..20"
}

test "a tile needs no more overlap for padding whose outputs are cropped away" {
  smooth = Stage(Window { size: 3, padding: :centered })
  stage = smooth.cropped(Crop { before: 5, after: 5 })
  expect printed_tiles(stage, 40, 10)[1] == "read 10..30, keep 0..10, write 10..20"
  expect printed_tiles(stage.then(smooth), 40, 10)[1] == "read 9..31, keep 1..11, write 10..20"
}

test "mirrored padding adds no overlap to a tile that's far from it" {
  mirror = Stage(Window { size: 1, padding: :explicit(1, 1), fill: :reflect })
  layers = Stage.series(List.filled(18, mirror.then(Stage(Window { size: 3 }))))
  expect printed_tiles(layers, 300, 100)[1] == "read 82..218, keep 18..118, write 100..200"

  causal = Stage(Window { size: 7, padding: :causal, fill: :reflect })
  expect printed_tiles(Stage.series(List.filled(10, causal)), 300, 100)[1]
    == "read 40..200, keep 60..160, write 100..200"
}

test "a tile of nothing but padding still gets an input" {
  expect printed_tiles(Stage(Window { size: 1, padding: :explicit(3, 3) }), 3, 3) == [
    "read 0..1, keep 0..3, write 0..3",
    "read 0..3, keep 3..6, write 3..6",
    "read 2..3, keep 4..7, write 6..9",
  ]
}

test "a job with no outputs has no tiles" {
  expect printed_tiles(Stage(Window { size: 5 }), each(0, 4), 3).is_empty()
}

test "the largest input can be cut into the smallest tiles, or the largest" {
  (stage, size) = (Stage(Window { size: 3, padding: :full }), 1 << 56)
  expect stage.tiles(size, 1).count() == size + 2
  expect stage.tiles(size, 1).tile(size + 1).input == Span(size - 1, size)
  expect stage.tiles(size, Int.max_value()).tile(0).output == Span(0, size + 2)
}

test "tiles that are run separately give the whole job's values and drops" (seed: u64) {
  for trial in trials(seed) {
    for tile_size in [1, 2, 3, 7] {
      expect_no_seams(trial, all_tiles(trial.stage, trial.input_size, tile_size))
    }
  }
}
