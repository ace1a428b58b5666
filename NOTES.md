# Notes

## Rules that must always hold
1. **Sizes.** The output size that's reported is that of running the stages one after another.
2. **Nothing is missed.** The input range reported for an output contains every position that can affect it. No output reads beyond the lookahead, the delay or the extent that's reported.
3. **Spans are tight.** Away from the edges, a span of inputs runs from the first that's read to the last, whatever the padding holds. An output is reported as affected there just when its own span has one of the inputs, even in a gap between its taps. Either span may be wider if an enlarging window has spaced taps or is smaller than its factor.
4. **Tiles,** ordinary or even, cover each output exactly once, and a job that's run in tiles has no seams. Each has all the overlap that it needs, starts at a multiple of the period, drops at each join what the whole job drops, and reads nothing outside the input. All the tiles of an even tiling read the number of inputs that it reports.
5. **Branches** are accepted if their outputs line up, and refused if they don't, so outputs that stand for different positions are never joined. A refusal comes with a crop whenever one would align the branches, and that crop does align them. Where a branch enlarges, only crops of the outputs count. A trimming join's refusal crops only the start.
6. **Limits.** A stage, span, shape or region that's valid and within the limits in README.md is never refused, and a refusal as too large names a limit that really was passed. A fraction is judged in its lowest terms. An input that would be enlarged past 2^56 positions may be refused, but is never answered wrongly.
7. **Time.** No answer's time grows with the input's size.

## Other rules
- Branches have equally many outputs only if they do at every input size that they all accept. Where no branch enlarges, those that agree at only some sizes are refused, with a crop that makes them agree at all.
- An enlarging window of factor 1 counts as enlarging, so a join with one in any branch offers only crops of outputs. A grid decides that for each axis separately.
- An empty input gives no outputs, whatever the padding or the extra outputs. That goes for the input of each stage in a chain.
- A span that's reported as empty is always `0..0`.
- If padding can copy a position from outside the window that reads it, the outputs near that edge all count as reading as far in as any copy comes from, in their spans and their tiles' overlap.
- An ordinary tile is lengthened by as little as makes it drop what the whole job does.
- If one axis of a grid has no outputs, the grid drops nothing and has no tiles. Its even tiling reports 0 for only that axis.
- These are the strides and distances that are held to 2^56. The first four are measured in the stage's input, and not in a signal inside it.
  - The stride, and each window's extent.
  - How far from the input's start a tile for the first period's outputs would have to go.
  - How much padding lengthens the input.
  - How far from an output padding could copy. The copies of a series' windows are added up for this.
  - A crop, which has to be under 2^56 in all, and at most 2^55 from the start.
  - Where a branch enlarges, the number of outputs between two branches' starts, ends or counts. The distance between their origins isn't held to the limit on fractions.
