# Notes

## Open questions
None.

## Rules that must always hold
1. The input range reported for an output contains every position that can affect it, through enlarging and trimming too.
2. The output size that's reported is the one I get by running the stages one after another, through enlarging and trimming too.
3. Tiles, ordinary or even, cover each output exactly once.
4. A tile, ordinary or even, has all the overlap that it needs, so a job that's run in tiles has no seams. It starts at a multiple of the period, and drops at each join what the whole job drops.
5. Branches whose outputs don't line up are refused, and branches that do are accepted. Outputs that stand for different positions are never joined.
6. A refusal comes with a crop whenever one would align the branches, and that crop does align them. Where a branch enlarges, only crops of the outputs count. A trimming join's refusal crops only the start.
7. No output reads beyond the lookahead, the delay or the extent that's reported.
8. A stage of an ordinary size is always built, and a valid span, shape or region is never refused. One that enlarges or trims is only ordinary if its period is at most 65,536 inputs and outputs. An input that would be enlarged past 2^56 positions may be refused, but is never answered wrongly.
9. Away from the edges, a span of inputs runs from the first that's read to the last, whatever the padding holds. An output is reported as affected there just when its own span has one of the inputs, even in a gap between its taps. Either span may be wider if an enlarging window has spaced taps or is smaller than its factor.
10. No answer's time grows with the input's size.
11. All the tiles of an even tiling read equally many inputs, which is the number that it reports.
12. No tile reads outside the input.
13. Two stages in series are never refused for fractions that are within the limit in their lowest terms.
14. A refusal as too large names a limit that really was passed.

## Other rules
- Branches line up if output `i` of each stands for the same input position, and they give equally many outputs at every input size that they all accept. A trimming join needs only the positions.
- An empty input gives no outputs, whatever the padding or the extra outputs. That goes for the input of each stage in a chain.
- A span that's reported as empty is always `0..0`.
- If padding can copy a position from outside the window that reads it, the outputs near that edge all count as reading as far in as any copy comes from, in their spans and their tiles' overlap.
- Where no branch enlarges, branches whose output sizes agree for only some input sizes are refused, with a crop that makes them agree for all.
- A crop is of a branch's input only if no crop of its output would bring it to where the smallest crops meet. Both of its ends are then cropped on the input, even if only one has to be.
- A grid drops nothing if any one axis has no outputs.
- An ordinary tile is lengthened by as little as makes it drop what the whole job does.
- If one axis of a grid has no outputs, its even tiling has no tiles, but reports 0 only for that axis.
- An enlarging window of factor 1 counts as enlarging, so a join with one in any branch offers only crops of outputs. A grid decides that for each axis separately.
- A stride or distance is too large if the stride or one window's extent would pass 2^56 positions, if a tile for the outputs of the first period would need anything further than that from the input's start, or if padding would lengthen the input by more than that, or could copy from further than that from an output. The copies of a series' windows are added up for this. All of these are measured in the stage's input, and not in a signal inside it.
- So is an origin past 2^55 in a stage that doesn't enlarge, and a crop of more than 2^55 from the start or of 2^56 or more in all. So is a gap of more than 2^56 outputs between two branches' starts, ends or counts, where a branch enlarges.
- The distance between two branches' origins isn't held to the limit on fractions.
