# footprint
Sliding window geometry for image filters, signal blocks and rolling statistics. Describe each stage's window, and combine the stages in series or side by side. The package gives output sizes, delays, the input behind any output, and tiles with the overlap that each one needs. It only does the bookkeeping, and never sees your data.

Add it with `stet add DIR local/footprint`, where DIR is this folder. demo/main.stet is a whole program, which filters a picture in tiles.

## Stages in series
```stet
import local/footprint { Grid, Misaligned, Span, Stage, Window }

blur = Stage(Window { size: 5, padding: :centered, fill: :reflect })
halve = Stage(Window { size: 2, stride: 2 })
shrink = blur.then(halve)  // Or Stage.series([blur, halve]).

expect shrink.output_size(100) == 50
expect shrink.input_span(100, Span(10, 20)) == Span(18, 42)  // What these outputs read.
expect shrink.output_span(100, Span(40, 41)) == Span(19, 22)  // What this input affects.
expect "{shrink.delay()}" == "2.5"
```
A span includes its start and not its end. A stage is a few numbers however many windows went into it, so each of its answers takes constant time.

| A Window's | Is | Default |
|-|-|-|
| `size` | the number of taps, or positions that one output reads | |
| `stride` | the step from one output's window to the next | 1 |
| `spacing` | the step between taps, also called dilation | 1 |
| `padding` | `:valid` (none), `:centered`, `:causal`, `:full` or `:explicit(before, after)` | `:valid` |
| `fill` | what the padding holds: `:constant`, `:edge`, `:symmetric` or `:reflect`, as in NumPy | `:constant` |
| `anchor` | the place that an output stands for: `:first`, `:middle`, `:last` or `:tap(n)` | `:middle` |

`:centered` pads the same for every input size, so with a stride over 1 it can differ from TensorFlow's `SAME`. Use `:explicit` for that. Upsampling and wrap-around padding can't be described.

| A Stage's | Is, in input positions |
|-|-|
| `stride` | the step between outputs |
| `extent()` | the width that one output's reads fit in, or its receptive field |
| `min_input_size` | the shortest input that gives any output |
| `origin()` | the position that output 0 stands for |
| `lookahead()` | how far it reads ahead: output `i` needs nothing after `i * stride + lookahead()` |
| `delay()` | how late it is: an output needs nothing more than this far after the position that it stands for |

`extent()`, `lookahead()` and `delay()` are exact away from the edges, unless padding copies from outside the window that reads it. Then they're only upper bounds, since they allow for the first outputs reading further ahead, and the last ones further back. A causal window of 7 with `:reflect` and `anchor: :last` reports an extent of 13 and a delay of 6, though no output reads more than 7 positions and only the first three are late. A stack of such windows has that same delay. The bounds can be looser if a crop, spaced taps or a delay line comes later. Such copying happens with `:reflect` or `:symmetric` padding that's wider than about half the window (even a `:centered` one of even size, with `:reflect`), and with `:edge` padding that's as wide as all of it. It never happens with `:constant`.

An origin or a delay can end in a half, so it's a `Halves`, whose `whole()` gives an Int if there is one.

## Side by side
`Stage.side_by_side` gives one input to several branches, and joins their outputs index by index, as a sum or a stack of channels does. Those outputs have to stand for the same positions, and be equally many. If they aren't, it fails with `Misaligned`, which has a crop for each branch, or with `Unalignable` if no crop would help.
```stet
fast = Stage(Window { size: 5, anchor: :last })
slow = Stage(Window { size: 20, anchor: :last })
trend = Stage.side_by_side([fast, slow]) catch Misaligned(refusal) {
  expect "{refusal.crops[0]}" == "15 from the start and 0 from the end of the output"
  Stage.side_by_side([fast.cropped(refusal.crops[0]), slow.cropped(refusal.crops[1])])
}

expect trend.output_size(100) == 81
```
Crop your real data in the same way. The crops are the smallest that will do. A crop's `side` is the branch's output if it drops whole outputs at both ends. Otherwise it's the input, which moves any padding, and so changes the branch's values near the edges. `Stage.identity()` is a skip connection. Give trailing statistics and causal convolutions `anchor: :last`, so that they line up at their newest sample.

## Tiles
Run your usual code, with its usual padding, on just a tile's `input`. The part `keep` of what comes out is the part `output` of the whole result.
```stet
tiling = shrink.tiles(100, 20)  // 100 inputs, and 20 outputs in each tile.
expect tiling.count() == 3

tile = tiling.tile(1)
expect tile.input == Span(38, 82) and tile.keep == Span(1, 21) and tile.output == Span(20, 40)
```

## Several axes
A `Grid` has a stage for each axis, in `axes`. It combines just as a stage does, and refuses branches with `GridMisaligned` or `GridUnalignable`.
```stet
image = Grid([shrink, blur]).then(Grid.uniform(2, halve))
expect image.output_shape([480, 640]) == [120, 320]
expect image.input_region([480, 640], [Span(0, 1), Span(5, 6)]) == [Span(0, 6), Span(8, 14)]

parts = image.tiles([480, 640], [64, 64]).tile(6)  // A Tile for each axis.
expect parts.map(part => part.output) == [Span(64, 120), Span(64, 128)]
```

## What's proved
These are proved for every combination of windows and crops that `Stage(…)`, `identity`, `then`, `series`, `cropped` and `side_by_side` can make, at every input size. A combination's *width* here is the total of its windows, paddings and crops, in input positions, counting only the widest of any branches.
- The span reported for some outputs contains every input that can affect them, and the span reported for some inputs contains every output that they can affect.
- A span of inputs goes no further than its outputs' extents, and an output is only reported as affected if its own span has one of the inputs.
- Output sizes, origins and `min_input_size` are those of running the stages one after another, in the order given.
- No output reads beyond the lookahead, the delay or the extent. If no padding copies from outside its window, an output that's at least twice the width from each edge reads just as far as those say.
- Such an output also reads both ends of its span. So do outputs with any padding, if they and the next one are that far from each edge.
- Tiles cover each output exactly once, on any number of axes.
- Tiles leave no seams: each output that a tile keeps reads the same inputs and the same windows' padding, through the same taps, as in the whole job.
- If there are no crops, a tile whose span touches neither edge takes just that span, and less than a stride more at its start.
- Branches are accepted just when they line up. On any number of axes, a refusal's crops line them up, no smaller crops would, and a refusal has no crops only if none would do. That leaves out a crop that fails as `TooLarge`, which a refusal's never does if every branch's width is at most 2^50.
- A grid's shapes, regions, tiles, crops and series are those of its stages, axis by axis.
- No stage is `TooLarge` if its strides multiply to at most 2^56 and its width is under 2^55. A span, a shape or a region is refused just when it's out of range or has the wrong number of axes. The only other reason to refuse a grid's tiling is that an Int can't count its tiles.
- No call panics, if its arguments pass the checks below.

**Where the proofs stop.** They compare the package with laws/networks.stet, which defines what a combination does, a tap at a time. Nothing can check that your own filters do what their Windows say. That definition has one axis, so a grid's answers suit filters whose windows are boxes. A span can be wider than it has to be near the edges.

**Only tested:** how far tiles overlap at the edges or with crops; that copying padding widens the extent and the lookahead no more than the edges need, for one window or a chain of filters without gaps or crops; which stages beyond those sizes are `TooLarge`; the details in an `OutOfRange`, a `BadSize` or a `WrongAxisCount`; `Halves.whole`; and all printed text. The tests also run random networks, whole and in tiles, and compare their values.

**Checked at run time,** with a panic: a window's size, stride and spacing and a tile's size are positive; an anchor is one of its window's taps; paddings, crops, positions and counts aren't negative; a span doesn't end before it starts; a stage's input size is at most 2^56; a tile's index is under the count; and a list of branches, or of grids in series, isn't empty.
