import footprint { EnlargingWindow, Span, Stage, Window }
import ./support/answers { all_even_tiles, all_tiles, printed_even_tiling }
import ./support/networks { trials }
import ./support/runs { expect_no_seams }
import ./support/stages { bare_u_net, blur, halve, original_u_net, resampler, shrink }

test "a short tile grows at its end, or ends with the input and starts earlier" {
  expect printed_even_tiling(blur(), 100, 30)
    == (
      34,
      [
        "read 0..34, keep 0..30, write 0..30",
        "read 28..62, keep 2..32, write 30..60",
        "read 58..92, keep 2..32, write 60..90",
        "read 66..100, keep 24..34, write 90..100",
      ],
    )
}

test "an even tiling may have two tiles, one or none" {
  expect printed_even_tiling(blur(), 10, 6)
    == (8, ["read 0..8, keep 0..6, write 0..6", "read 2..10, keep 4..8, write 6..10"])
  expect printed_even_tiling(blur(), 10, 30) == (10, ["read 0..10, keep 0..10, write 0..10"])
  expect printed_even_tiling(Stage(Window { size: 5 }), each(0, 4), 6) == (0, [])
}

test "the part that an even tile keeps moves by outputs, not inputs" {
  expect printed_even_tiling(shrink(), 100, 20)
    == (
      44,
      [
        "read 0..44, keep 0..20, write 0..20",
        "read 38..82, keep 1..21, write 20..40",
        "read 56..100, keep 12..22, write 40..50",
      ],
    )

  upsample = Stage.enlarging(EnlargingWindow { size: 4, factor: 2, cut_before: 1, cut_after: 1 })
  expect printed_even_tiling(upsample, 10, 8)
    == (
      6,
      [
        "read 0..6, keep 0..8, write 0..8",
        "read 3..9, keep 2..10, write 8..16",
        "read 4..10, keep 8..12, write 16..20",
      ],
    )
}

test "the original U-Net's even tiles" {
  expect printed_even_tiling(original_u_net(), 1084, 388)
    == (
      588,
      [
        "read 0..588, keep 0..388, write 0..388",
        "read 384..972, keep 4..392, write 388..776",
        "read 496..1084, keep 280..404, write 776..900",
      ],
    )
}

test "the original U-Net's tiles, ordinary and even, on an input that it trims" {
  stage = original_u_net()
  expect stage.output_size(1090) == 900 and stage.drops_at(1090)
  expect all_tiles(stage, 1090, 388).map(tile => tile.input)
    == [Span(0, 578), Span(384, 978), Span(768, 1090)]
  expect printed_even_tiling(stage, 1090, 388)
    == (
      594,
      [
        "read 0..594, keep 0..388, write 0..388",
        "read 384..978, keep 4..392, write 388..776",
        "read 496..1090, keep 280..404, write 776..900",
      ],
    )
}

test "an even tile stops short of unread inputs, so as to start at a multiple of the period" {
  expect printed_even_tiling(halve(), 101, 20)
    == (
      40,
      [
        "read 0..40, keep 0..20, write 0..20",
        "read 40..80, keep 0..20, write 20..40",
        "read 60..100, keep 10..20, write 40..50",
      ],
    )
}

test "even tiles all read more, if the last can't otherwise start at a multiple of the period" {
  expect shrink().tiles(101, 20).tile(1).input.size() == 44
  expect printed_even_tiling(shrink(), 101, 20)
    == (
      45,
      [
        "read 0..45, keep 0..20, write 0..20",
        "read 38..83, keep 1..21, write 20..40",
        "read 56..101, keep 12..22, write 40..50",
      ],
    )
}

test "a resampler's even tiles have another size at each input size in a period" {
  stage = resampler()
  sizes = List.filled_by(147, more => Int(stage.even_tiles(44_100 + more, 256).tile_input_size()))
  expect sizes.sorted() == List.filled_by(147, more => 382 + more)
}

test "the largest input is tiled evenly at once" {
  size = 1 << 56
  expect blur().even_tiles(size, 1).tile(size - 1).input == Span(size - 5, size)
  expect blur().even_tiles(size, Int.max_value()).tile_input_size() == size
  expect original_u_net().even_tiles(size - 4, 388).tile_input_size() == 588
}

test "the longest tile is found at once, however many tiles meet an edge" {
  wide = Stage(Window { size: (1 << 50) + 1, padding: :centered })
  expect wide.even_tiles(each((1 << 50) + 1, 1 << 56), 1).tile_input_size() == (1 << 50) + 1
  expect wide.even_tiles(3 << 48, 1).tile_input_size() == 3 << 48
}

test "the longest tile may be one that mirrored padding stretches" {
  mirror = Stage(Window { size: 1, padding: :explicit(9, 0), fill: :reflect })
  stage = mirror.then(Stage(Window { size: 1, padding: :explicit(1 << 40, 0) }))
  expect stage.even_tiles(1 << 50, 1).tile_input_size() == 10
}

test "the longest period is tiled evenly at once" {
  // Only two tiles in 65,536 straddle two periods.
  expect bare_u_net(16).even_tiles((1 << 56) - 1, 3).tile_input_size() == 3 * 65_536 - 1
}

// A slow model, which looks at every ordinary tile. Each grows to the size of the longest, at its
// end, or else ends with the input and starts earlier. If that would start one between periods, it
// starts at the earlier multiple instead. If it then stops short of what an ordinary tile reads,
// all the tiles grow until it ends with the input.
fn even_inputs(stage: Stage, input_size: Size, tile_size: Int) -> List<Span> {
  ordinary = all_tiles(stage, input_size, tile_size).map(tile => tile.input)
  longest = ordinary.map(input => input.size()).max() else return []
  as_asked = all_grown(ordinary, longest, input_size)
  if as_asked.all(input => input.start % stage.period() == 0) { return as_asked }

  var last_start = input_size - longest
  while last_start % stage.period() != 0 { last_start -= 1 }

  if ordinary.all(input => input.end <= last_start + longest) {
    all_grown(ordinary, longest, last_start + longest)
  } else {
    all_grown(ordinary, input_size - last_start, input_size)
  }
}

fn all_grown(inputs: [Span], size: Int, end: Int) -> List<Span> {
  inputs.map(input => {
    if input.start + size > end {
      Span(end - size, end)
    } else {
      Span(input.start, input.start + size)
    }
  })
}

test "even tiles read what a look at every ordinary tile says that they should" (seed: u64) {
  for trial in trials(seed) {
    for input_size in [trial.input_size, trial.input_size + 150] {
      for tile_size in [1, 2, 3, 7, 20] {
        tiling = trial.stage.even_tiles(input_size, tile_size)
        inputs = List.filled_by(tiling.count(), index => tiling.tile(index).input)
        expect inputs == even_inputs(trial.stage, input_size, tile_size)
        expect inputs.all(input => input.size() == tiling.tile_input_size())
      }
    }
  }
}

test "even tiles that are run separately give the whole job's values and drops" (seed: u64) {
  for trial in trials(seed) {
    expect_no_seams(trial, all_even_tiles(trial.stage, trial.input_size, 1 + Int(seed % 9)))
  }
}
