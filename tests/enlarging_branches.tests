import footprint {
  Crop, EnlargingWindow, Fraction, Grid, GridMisaligned, GridUnalignable, Obstacle, Stage,
  Unalignable, Window,
}
import random
import ./support/answers { refusal, suggested_crops, trimming_crops }
import ./support/model { Network }
import ./support/networks { Resampling, stage_of }
import ./support/stages { double, enlarge, halve, there_and_back }

test "a wider enlarging window needs a crop of its output" {
  crops = suggested_crops([double(), enlarge(4, 2)])
  expect crops == [Crop {}, Crop { before: 1, after: 1 }]
  expect Stage.side_by_side([double(), enlarge(4, 2).cropped(crops[1])]).output_size(10) == 20
}

test "the crops of several branches meet where the latest starts and the earliest ends" {
  late = enlarge(4, 2).cropped(Crop { before: 3 })
  early = double().cropped(Crop { after: 2 })
  expect suggested_crops([enlarge(6, 2), late, early])
    == [Crop { before: 4, after: 4 }, Crop { after: 3 }, Crop { before: 2 }]
}

test "outputs that fall between each other need an anchor" {
  expect refusal([double(), enlarge(3, 2)])
    == "no crop lines up branches 0 and 1, since their outputs fall between each other"
      + "; try another anchor for one of their windows"

  anchored =
    [2, 3].map(size => Stage.enlarging(EnlargingWindow { size, factor: 2, anchor: :first }))
  expect suggested_crops(anchored) == [Crop {}, Crop { after: 1 }]
}

test "no crop matches a skip connection to halving and doubling" {
  expect refusal([Stage.identity(), halve().then(double())])
    == "no crop lines up branches 0 and 1, since the difference in their counts depends on the input's size"
  expect refusal([Stage.identity(), double()])
    == "no crop lines up branches 0 and 1, since their strides differ"
}

test "if any branch enlarges, no branch's input is cropped" {
  (wide, narrow) = (Stage(Window { size: 3, stride: 2 }), Stage(Window { size: 1, stride: 2 }))
  expect suggested_crops([wide, narrow])[1].side == :input
  expect Stage.side_by_side([wide, enlarge(1, 1).then(narrow)]) fails Unalignable {
    obstacle: :outputs_between,
    ..,
  }

  expect Stage.side_by_side([
    wide,
    narrow,
    Stage.series([double(), halve(), wide]),
  ]) fails Unalignable { branch: 1, obstacle: :outputs_between }
}

test "branches with different periods are joined with a period that suits them all" {
  joined = Stage.side_by_side([there_and_back(4), Stage.identity(), there_and_back(6)])
  expect joined.period() == 12 and joined.stride == Fraction(1)
  expect joined.output_size(17) == 17
}

test "a grid's branches enlarge along each axis separately" {
  (wide, narrow) = (Stage(Window { size: 3, stride: 2 }), Stage(Window { size: 1, stride: 2 }))
  branches = [Grid([double(), wide]), Grid([enlarge(4, 2), narrow])]
  crops = [Crop { before: 1, after: 1 }, Crop { side: :input, before: 1, after: 1 }]
  joined = Grid.side_by_side(branches) catch GridMisaligned(refused) {
    expect refused.crops == [[Crop {}, Crop {}], crops]
    Grid.side_by_side([branches[0], branches[1].cropped(crops)])
  }

  expect joined.output_shape([10, 9]) == [20, 4]
  expect Grid.side_by_side([
    Grid([wide, double()]),
    Grid([wide, enlarge(3, 2)]),
  ]) fails GridUnalignable { axis: 1, .. }
}

// How two real runs compare, at some input sizes that are all long enough for both.
data Comparison {
  // How many outputs later the second starts, or none if their outputs fall between each other.
  start: Int?,
  // The differences in their counts.
  surpluses: Set<Int>,
}

fn compare(a: Network, b: Network) -> Comparison {
  stages = [stage_of(a), stage_of(b)]
  shortest = 40 + 2 * stages.sum(stage => stage.min_input_size + stage.extent() + stage.period())
  var surpluses = Set<Int>()
  for size in shortest..shortest + stages[0].period() * stages[1].period() {
    surpluses.add(model.count(b, size) - model.count(a, size))
  }

  (left, right) = (model.run(a, model.signal(shortest)), model.run(b, model.signal(shortest)))
  middle = right.size / 2
  position = right[middle].stands_for else panic("the input is too short")
  Comparison {
    start: left.find_where(sample => sample.stands_for == position).map(at => at - middle),
    surpluses,
  }
}

test "enlarging branches are accepted, cropped or refused as real runs compare" (seed: u64) {
  var rng = random.new(seed)
  resampling = Resampling.random(edit rng, :any)
  for _ in 0..4 {
    (a, b) = (resampling.network(edit rng, 0), resampling.branch(edit rng, 0))
    branches = [stage_of(a), stage_of(b)]
    found = compare(a, b)
    crops = suggested_crops(branches) catch Unalignable(refused) {
      expect refused.obstacle
        == if found.start is none { Obstacle.outputs_between } else { :counts_vary }
      expect found.start is none or found.surpluses.size > 1
      continue
    }

    lined_up = Comparison { start: 0, surpluses: Set.of([0]) }
    expect (refusal(branches) == "accepted") == (found == lined_up)
    expect compare(a.cropped(crops[0]), b.cropped(crops[1])) == lined_up
    expect refusal([branches[0].cropped(crops[0]), branches[1].cropped(crops[1])]) == "accepted"
    expect crops.all(crop => crop.side is :output)
    expect crops.any(crop => crop.before == 0) and crops.any(crop => crop.after == 0)
  }
}

test "a trimming join accepts, crops or refuses by real runs' positions alone" (seed: u64) {
  var rng = random.new(seed)
  resampling = Resampling.random(edit rng, :any)
  for _ in 0..4 {
    (a, b) = (resampling.network(edit rng, 0), resampling.branch(edit rng, 0))
    branches = [stage_of(a), stage_of(b)]
    start = compare(a, b).start else {
      expect Stage.trimming(branches) fails Unalignable { obstacle: :outputs_between, .. }
      continue
    }

    crops = trimming_crops(branches)
    expect crops == [Crop { before: max(start, 0) }, Crop { before: max(-start, 0) }]
    _ = Stage.trimming([branches[0].cropped(crops[0]), branches[1].cropped(crops[1])])
  }
}
