# Notes

## Open questions
- **Does a series have to stay within the period's limit all the way along?** Here it does, since `series` is `then` from left to right, and each leading part is a stage. So enlarging by 300 twice and then shrinking by 300 is `TooLarge`, though the whole has only 300 outputs in its period. Joining the last two first gets around that.
- **Does an enlarging window of factor 1 enlarge?** Here it does, so a join with one in any branch offers only crops of outputs. A grid decides that for each axis separately.
- **Is a limit on fractions acceptable?** The ticket gives none, but a Fraction's parts are Ints. So a stage is `TooLarge` if its origin needs a denominator over 2^56, which takes four resamplings by different primes near 65,536, or if a numerator overflows, which takes an offset of some 2^45 positions.
- **How should a fraction print?** Here a half prints as it always has, as in `2.5`, and any other as in `3/4`.

## Rules that must always hold
1. The input range reported for an output contains every position that can affect it, through enlarging and trimming too.
2. The output size that's reported is the one I get by running the stages one after another, through enlarging and trimming too.
3. Tiles cover each output exactly once.
4. A tile has all the overlap that it needs, so a job that's run in tiles has no seams. It starts at a multiple of the period, and drops at each join what the whole job drops.
5. Branches whose outputs don't line up are refused, and branches that do are accepted. Outputs that stand for different positions are never joined.
6. A refusal comes with a crop whenever one would align the branches, and that crop does align them. Where a branch enlarges, only crops of the outputs count. A trimming join's refusal crops only the start.
7. No output reads beyond the lookahead, the delay or the extent that's reported.
8. A stage of an ordinary size is always built, and a valid span, shape or region is never refused. One that enlarges or trims is only ordinary if its period is at most 65,536 inputs and outputs. An input that would be enlarged past 2^56 positions may be refused, but is never answered wrongly.
9. Away from the edges, a span is no wider than what's read, whatever the padding holds, unless an enlarging window has spaced taps or is smaller than its factor.
10. No answer's time grows with the input's size.

## Other rules
- Branches line up if output `i` of each stands for the same input position, and they give equally many outputs at every input size that they all accept. A trimming join needs only the positions.
- An empty input gives no outputs, whatever the padding or the extra outputs. That goes for the input of each stage in a chain.
- A span that's reported as empty is always `0..0`.
- If padding can copy a position from outside the window that reads it, the outputs near that edge all count as reading as far in as any copy comes from, in their spans and their tiles' overlap.
- Where no branch enlarges, branches whose output sizes agree for only some input sizes are refused, with a crop that makes them agree for all.
- A crop is of a branch's input only if no crop of its output would bring it to where the smallest crops meet. Both of its ends are then cropped on the input, even if only one has to be.
- A grid drops nothing if any one axis has no outputs.
- A tile is lengthened by as little as makes it drop what the whole job does.
- A stage fails with `TooLarge` if its stride or one window's extent would pass 2^56 positions, if its first output would need anything further than that from the input's start, if its padding would lengthen the input by more than that, or if it doesn't enlarge and its origin would pass 2^55. So does a grid's tiling with more tiles than an Int can count.
- A stage that enlarges also fails with `TooLarge` if its origin, lookahead or delay needs a numerator that isn't an Int, or a denominator over 2^56.
