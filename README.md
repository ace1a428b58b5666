# footprint
Image filters, signal blocks and rolling statistics each read a window of input for every output, and stacking them makes the bookkeeping hard. This package does that bookkeeping, and never sees your data. You describe each filter as a *stage*, and combine the stages in series or side by side. The package then tells you the output's size, the delay, and which inputs affect which outputs. It also cuts a large job into tiles, with the overlap that each one needs.

## A first program
This program is demo/tiles.stet.
```stet
// Describes a blur followed by a halving, and cuts a job into tiles.

import footprint { Stage, Window }

fn main() {
  blur = Stage(Window { size: 5, padding: :centered, fill: :reflect })
  halve = Stage(Window { size: 2, stride: 2 })
  shrink = blur.then(halve)
  Console.print("100 inputs give {shrink.output_size(100)} outputs")

  // Each tile has up to 20 of those outputs.
  tiling = shrink.tiles(100, 20)
  for index in 0..tiling.count() { Console.print("tile {index}: {tiling.tile(index)}") }
}
```
Run it from this folder:
```sh
stet run demo/tiles.stet
```
It prints this:
```text
100 inputs give 50 outputs
tile 0: read 0..42, keep 0..20, write 0..20
tile 1: read 38..82, keep 1..21, write 20..40
tile 2: read 78..100, keep 1..11, write 40..50
```
A span such as `38..82` includes its start and not its end. To do tile 1, run your own blur and halving on just the inputs 38..82. Keep the part 1..21 of what comes out, and write it to 20..40 of the result. The three tiles then give what one run on all 100 inputs would.

`stet run demo/main.stet` runs a longer demo, which filters a picture in tiles and checks that they match the whole picture.

To use the package in a project of your own, run `stet add DIR local/footprint` there, where DIR is this folder. Then write `import local/footprint` in place of `import footprint`.

The examples below are parts of one test, in tests/readme.tests, so each can use the names from those before it.

## Stages in series
A `Window` describes one filter along one axis, and `Stage(window)` makes a stage of it. `then` feeds one stage's output to another, and the result is a stage too.
```stet
import local/footprint { EnlargingWindow, Fraction, Grid, Misaligned, Span, Stage, TooLarge, Window }

blur = Stage(Window { size: 5, padding: :centered, fill: :reflect })
halve = Stage(Window { size: 2, stride: 2 })
shrink = blur.then(halve)  // Or Stage.series([blur, halve]).

expect shrink.output_size(100) == 50
expect shrink.input_span(100, Span(10, 20)) == Span(18, 42)  // What these outputs read.
expect shrink.output_span(100, Span(40, 41)) == Span(19, 22)  // What this input affects.
expect "{shrink.delay()}" == "2.5"
```
A stage doesn't grow with the number of windows that went into it, and no answer's time grows with the input's size. One that neither enlarges nor trims is just a few numbers.

Away from the edges, an output is reported as affected just when its own span has one of the inputs, even in a gap between its taps. So with a window of 1 with stride 2 and then a window of 3, nothing reads input 51 of 100, but it's reported to affect 24..26. "Enlarging" below has the exceptions.

| A Window's | Is | Default |
|-|-|-|
| `size` | the number of taps, or positions that one output reads | |
| `stride` | the step from one output's window to the next | 1 |
| `spacing` | the step between taps, also called dilation | 1 |
| `padding` | `:valid` (none), `:centered`, `:causal`, `:full` or `:explicit(before, after)` | `:valid` |
| `fill` | what the padding holds: `:constant`, `:edge`, `:symmetric` or `:reflect`, as in NumPy | `:constant` |
| `anchor` | the place that an output stands for: `:first`, `:middle`, `:last` or `:tap(n)` | `:middle` |

`:centered` pads the same for every input size, so with a stride over 1 it can differ from TensorFlow's `SAME`. Use `:explicit` for that. Wrap-around padding, and padding that depends on the input's size, can't be described.

| A Stage's | Is, in input positions |
|-|-|
| `stride` | the step between outputs |
| `period()` | the smallest shift of the input that shifts every signal inside by whole positions |
| `extent()` | the width that any one output's reads fit in, or its receptive field |
| `min_input_size` | the shortest input that gives any output |
| `origin()` | the position that output 0 stands for |
| `lookahead()` | how far it reads ahead: output `i` needs nothing after `i * stride + lookahead()` |
| `delay()` | how late it is: an output needs nothing more than this far after the position that it stands for |

`extent()`, `lookahead()` and `delay()` are exact away from the edges, unless padding copies from outside the window that reads it. Then they're only upper bounds, since they allow for the first outputs reading further ahead, and the last ones further back. A causal window of 7 with `:reflect` and `anchor: :last` reports an extent of 13 and a delay of 6, though no output reads more than 7 positions and only the first three are late. A stack of such windows has that same delay. The bounds can be looser if a crop, spaced taps or a delay line comes later. Such copying happens with `:reflect` or `:symmetric` padding that's wider than about half the window (even a `:centered` one of even size, with `:reflect`), and with `:edge` padding that's as wide as all of it. It never happens with `:constant`.

The stride, the origin, the lookahead and the delay are each a `Fraction`. That has a `numerator` and a `denominator` in lowest terms, and its `whole()` gives an Int if there is one. It prints as in `2`, `2.5` or `-3/4`.

## Tiles
Run your usual code, with its usual padding, on just a tile's `input`. The part `keep` of what comes out is the part `output` of the whole result. A tile starts at a multiple of the period. At each trimming join (see "Trimming" below), it drops just what the whole job drops, so a join that drops nothing in the job drops nothing in a tile.
```stet
tiling = shrink.tiles(100, 20)  // 100 inputs, and 20 outputs in each tile.
expect tiling.count() == 3

tile = tiling.tile(1)
expect tile.input == Span(38, 82) and tile.keep == Span(1, 21) and tile.output == Span(20, 40)
```
Nothing else is promised of a tile's size. It can be odd when the job's is even, or shorter than its own padding, so check any such limits that your code has. "Trimming" shows how to keep a size even.

## Even tiles
`even_tiles` gives tiles that all read equally many inputs, for a batch or for code that's compiled for one shape. It takes and refuses what `tiles` does, and its tiles write the same outputs, in the same order. Each reads as many inputs as the longest ordinary tile does. A shorter one grows at its end, or if that would pass the end of the input, it ends there and starts earlier. `tile_input_size()` says how many they read, and is 0 if there are no outputs.
```stet
batch = shrink.even_tiles(100, 20)
expect batch.count() == 3 and batch.tile_input_size() == 44

last = batch.tile(2)  // The ordinary tile reads 78..100.
expect last.input == Span(56, 100) and last.keep == Span(12, 22) and last.output == Span(40, 50)
```
An even tile still has to start at a multiple of the period, or it would give wrong values. If ending with the input would start it between two, it starts at the earlier one. It then stops short of the input's end, unless the last ordinary tile reads further. In that case it ends with the input, and all the tiles read more than the longest ordinary one, by less than a period. So allocate by `tile_input_size()`: on 101 inputs, these tiles read 45.

**That size can change with each input size,** so code that's compiled for one job's shape may not serve the next job. With 256 outputs in a tile, the resampler under "Enlarging" reads 147 different sizes, from 382 to 528, on the inputs from 44,100 to 44,246.

Making an even tiling takes a time that depends on the number of outputs in a period, as making the stage does.

## Enlarging
An `EnlargingWindow` is a transposed window. Input `j` adds to output `j * factor + tap * spacing` for each tap, and lies at its window's anchor. The outputs are `1 / factor` apart. Its stage combines and answers as a window's does.
```stet
upsample = Stage.enlarging(EnlargingWindow { size: 4, factor: 2, cut_before: 1, cut_after: 1 })
expect upsample.output_size(10) == 20
expect upsample.stride == Fraction(1, 2) and upsample.origin() == Fraction(-1, 4)

interpolate = Stage.enlarging(EnlargingWindow { size: 3201, factor: 160 })
resample = interpolate.then(Stage(Window { size: 1, stride: 147 }))
expect resample.period() == 147
expect resample.input_span(441, Span(200, 201)) == Span(164, 184)
```

| An EnlargingWindow's | Is | Default |
|-|-|-|
| `size` | the number of taps, or outputs that one input adds to | |
| `factor` | the step from one input's window to the next | |
| `spacing` | the step between taps | 1 |
| `extra` | the outputs added at the end, which no input reaches | 0 |
| `cut_before`, `cut_after` | the outputs that are then cut from each end | 0 |
| `anchor` | the place in its window where an input lies | `:middle` |

Outputs then differ in what they read, and the extent, the lookahead and the delay are those of the worst. If an enlarging window has spaced taps or is smaller than its factor, those three and the spans are safe, but may be wider than what's read.

A stage that enlarges or trims keeps tables as long as its period. So that period has a limit, which is under "Limits" below.

## Side by side
`Stage.side_by_side` gives one input to several branches, and joins their outputs index by index, as a sum or a stack of channels does. Those outputs have to stand for the same positions, and be equally many. If they aren't, it fails with `Misaligned`, which has a crop for each branch, or with `Unalignable` if no crop would help.
```stet
fast = Stage(Window { size: 5, anchor: :last })
slow = Stage(Window { size: 20, anchor: :last })
trend = Stage.side_by_side([fast, slow]) catch Misaligned(refusal) {
  expect "{refusal.crops[0]}" == "15 from the start and 0 from the end of the output"
  Stage.side_by_side([fast.cropped(refusal.crops[0]), slow.cropped(refusal.crops[1])])
}

expect trend.output_size(100) == 81
```
Crop your real data in the same way. The crops are the smallest that will do. A crop's `side` is the branch's output if it drops whole outputs at both ends. Otherwise it's the input, which moves any padding, and so changes the branch's values near the edges. `Stage.identity()` is a skip connection. Give trailing statistics and causal convolutions `anchor: :last`, so that they line up at their newest sample.

If any branch enlarges, only outputs are cropped, since cropping an input changes which samples are pooled together. An `Unalignable` has one of these obstacles:

| Obstacle | Means |
|-|-|
| `:different_stride` | The strides differ. |
| `:half_position_apart`, or where a branch enlarges `:outputs_between` | The outputs fall between each other. Try another anchor. |
| `:counts_vary` | A branch enlarges, and the difference in the counts depends on the input's size. Try trimming. |

## Trimming
`Stage.trimming` is a join that keeps as many outputs as its shortest branch has, and drops the others' surplus from the end. It needs the same positions too, and its refusals crop only the start. `drops_at` says whether any join inside a stage drops anything, and is false for an input that gives no outputs.
```stet
double = Stage.enlarging(EnlargingWindow { size: 2, factor: 2 })
block = Stage.trimming([Stage.identity(), halve.then(double)])
expect block.output_size(10) == 10 and not block.drops_at(10)
expect block.output_size(11) == 10 and block.drops_at(11)
```
If your code needs each tile to have an even size, as it does to pool by reshaping into pairs, put a trimming join of a skip connection and halve-then-double just before the halve. Put it in the description alone, and leave your code as it is. That join drops an output just when the size there is odd, so each tile's size there is even if the job's is. The stage then enlarges and trims, and has the limits of one that does.
```stet
smooth = Stage(Window { size: 3, padding: :centered })
expect smooth.then(halve).tiles(100, 20).tile(0).input == Span(0, 41)

in_pairs = Stage.trimming([Stage.identity(), halve.then(double)])
paired = Stage.series([smooth, in_pairs, halve])
expect paired.tiles(100, 20).tile(0).input == Span(0, 42)  // Then 38..82 and 78..100.
```

## Several axes
A `Grid` has a stage for each axis, in `axes`. It combines, trims and reports its drops just as a stage does, and refuses branches with `GridMisaligned` or `GridUnalignable`.
```stet
image = Grid([shrink, blur]).then(Grid.uniform(2, halve))
expect image.output_shape([480, 640]) == [120, 320]
expect image.input_region([480, 640], [Span(0, 1), Span(5, 6)]) == [Span(0, 6), Span(8, 14)]

parts = image.tiles([480, 640], [64, 64]).tile(6)  // A Tile for each axis.
expect parts.map(part => part.output) == [Span(64, 120), Span(64, 128)]
expect image.even_tiles([480, 640], [64, 64]).tile_input_shape() == [260, 132]
```

## Limits
A stage or a grid that's past a limit fails with `TooLarge`. Its `limit` says which, and its message says what that limit is. If several are passed, it names one of them.

| `limit` | Is on | Which may be at most |
|-|-|-|
| `:period` | the period of a stage that enlarges or trims | 65,536 inputs, and 65,536 outputs |
| `:distance` | a stride or distance | 2^56 positions, or 2^55 for the origin of a crop or of a stage that doesn't enlarge |
| `:fraction` | the origin, the lookahead and the delay, in their lowest terms | an Int over a denominator of 2^56 |
| `:outputs` | the number of outputs along an axis, when you ask for a size, a span or tiles | 2^63 - 1, which only enlarging can pass |
| `:tiles` | the number of a grid's tiles | 2^63 - 1 |

Each leading part of a series has to be within the limits too. So describe a resampler by its reduced ratio and not by its rates: 44,100 to 96,000 samples a second is a factor of 320 and then a stride of 147.
```stet
by_rate = EnlargingWindow { size: 1, factor: 96_000 }
expect Stage.enlarging(by_rate) fails TooLarge { limit: :period }
```

A stage that enlarges or trims can't be a `const`, and nor can a grid that has one. The compiler refuses it with `const-owns`. Keep its windows as constants, and build the stage in a function. Call that once and pass the stage around, since copies share its tables.
```stet
const doubling = EnlargingWindow { size: 2, factor: 2 }

fn decoder() -> Stage { Stage.series(List.filled(3, Stage.enlarging(doubling))) }
```

## What's proved, and what's only tested
These promises are proved for every stage that you can build:
- **Sizes are right.** The output's size is the one that you get by running the stages one after another.
- **Spans miss nothing.** The span reported for an output contains every input that can affect it.
- **Tiles fit together.** They cover each output exactly once, and each output reads in its tile just what it reads in the whole job, so there are no seams.
- **Branches that don't line up are never joined.** A refusal has crops if any would line them up, and those crops work.
- **No call panics,** unless you give it an argument that makes no sense, such as a stride of 0.

That the answers are no larger than they need be is proved only in part, and is otherwise tested. The same goes for a stage being built whenever it's within the limits. Speed and printed text are only tested.

`stet prove` checks the proofs, and `stet test` runs the tests. The rest of this section gives the conditions and the details.

### The conditions
The proofs compare the package with laws/networks.stet, which defines what a combination of windows does, a tap at a time. Nothing can check that your own filters do what their windows say. That definition has one axis, so a grid's answers suit filters whose windows are boxes.

They cover every combination that `Stage(…)`, `enlarging`, `identity`, `then`, `series`, `cropped`, `side_by_side` and `trimming` can make, at every input size whose outputs an Int can count. Sizes, spans and tiles are refused at any other. A span can be wider than it has to be near the edges. Where a branch enlarges, only crops of the outputs are looked for, and applying a refusal's crop can fail as `TooLarge`.

These are checked at run time, and a call that breaks one panics:
- A window's size, stride, factor and spacing are positive, and so is a tile's size.
- An anchor is one of its window's taps.
- Paddings, crops, cuts, positions and counts aren't negative.
- A Fraction's denominator is from 1 to 2^56, and a stage's input size is at most 2^56.
- A span doesn't end before it starts, and a tile's index is under the count.
- A list of branches, or of grids in series, isn't empty.

### All that's proved
**Sizes and spans**
- Output sizes, strides, origins and `min_input_size` are those of running the stages one after another, in the order given.
- The span reported for some outputs contains every input that can affect them, and the span reported for some inputs contains every output that they can affect.
- No output reads beyond the lookahead, the delay or the extent.
- `drops_at` is true just when there are outputs and some join drops any.

**Branches**
- Branches are accepted only if they line up, and are refused as misaligned or unalignable only if they don't. For a trimming join, only their positions count.
- A refusal's crops line the branches up, unless applying one fails as `TooLarge`.
- A refusal has no crops only if none would do. Where a branch enlarges, only crops of the outputs count.

**Tiles, ordinary or even**
- Tiles cover each output exactly once. Each starts at a multiple of `period()`, and reads nothing outside the input.
- Tiles leave no seams: each output that a tile keeps reads the same inputs and the same windows' padding, through the same taps, as in the whole job.
- Each branch of each join loses as many outputs in a tile as in the whole job.

**Even tiles**
- An even tiling is refused just when the ordinary one is. Otherwise it has as many tiles, which write the same outputs.
- They all read the number of inputs that it reports, which is 0 just when there are no outputs.
- That number is at least the longest ordinary tile's, and less than a period more. It's no more at all if a tile that long can start at a multiple of the period, fit in the input and go as far as the last ordinary tile.
- An even tile starts where the ordinary one does if it fits there, and otherwise ends less than a period from the input's end.

**Refusals as too large**
- A single `Window` is refused just when its stride, extent, padding or origin is past the limit on distances, and the refusal names that limit.
- Two stages in series are refused for a fraction only if their origin, lookahead or delay is past the limit in its lowest terms. They're refused for the period only if one enlarges or trims, and no period within the limit suits both.
- Sizes, spans and tiles name the number of outputs only if an Int can't count those, and a grid's tiling names the number of tiles only if it can't count them. They name no other limit.

**Grids and the rest**
- A grid's shapes, regions, drops, tiles, even tiles, crops, series and joins are those of its stages, axis by axis. The rules for branches and tiles hold on any number of axes, except that the `count()` of a grid's even tiling is only tested.
- A span, a shape or a region is refused just when it's out of range or has the wrong number of axes. A grid's tiling is also refused if an Int can't count its tiles.
- Two Fractions are `==` if their values are equal.
- No call panics, if its arguments pass the checks above.

**If nothing enlarges,** these are proved too:
- A span of inputs goes no further than its outputs' extents, and an output is reported as affected just when its own span has one of the inputs.
- No smaller crops than a refusal's would line the branches up.

**If nothing enlarges or trims,** so are these. A combination's *width* is the total of its windows, paddings and crops, in input positions, counting only the widest of any branches. An *inner* output is at least twice that width from each edge.
- An inner output reads both ends of its span, and just as far as the lookahead, the delay and the extent say, if no padding copies from outside its window.
- With any padding, a run of inner outputs reads both ends of its span, if the output after it is inner too.
- If there are no crops, an ordinary tile whose span touches neither edge takes just that span, and less than a stride more at its start.
- Branches that line up are always accepted.
- No stage is `TooLarge` if its strides multiply to at most 2^56 and its width is under 2^55. Nor is a refusal's crop, if every branch's width is at most 2^50.

### What's only tested
- A stage that enlarges or trims is built when it's within the limits.
- A stage that's past a limit is refused, and a refusal that names a stride or distance has passed that limit. Both are proved only of a single `Window`.
- Enlarging windows, joins, crops and the calls that build a grid name the right limit.
- Away from the edges, the spans, measurements and overlaps of a stage that enlarges or trims are no larger than they need be. The exceptions are those given above, for copying padding and for enlarging windows with gaps.
- Crops are the smallest where a branch enlarges, and the period is the smallest.
- Tiles overlap by the expected amount at the edges, and where there are crops.
- Even tiles that have to read more than the longest ordinary one grow just enough to end with the input.
- Copying padding widens the extent and the lookahead no more than the edges need, for one window or a chain of filters without gaps or crops.
- No answer's time grows with the input's size.
- A grid's even tiling is refused with the right failure, and the right obstacle is named where no branch enlarges.
- `Fraction.whole`, all printed text, and the details in an `OutOfRange`, a `BadSize` or a `WrongAxisCount` are right.

The tests also run random networks, whole and in tiles, and compare their values.

## Where things are
footprint.stet lists the package's files. The code is in src/, and the laws that are proved of it are in laws/. The tests are in tests/, with a file for each topic, and the helpers and slow models that they share are in tests/support/. NOTES.md has the rules that must always hold, and some smaller ones that this page leaves out.
