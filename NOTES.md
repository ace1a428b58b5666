# Notes

## Open questions
- **What does it mean for outputs to line up?** SPEC.md doesn't say. Here, output `i` of each branch has to stand for the same input position, and the branches have to give equally many outputs at every input size that they all accept. An output stands for the middle of its window, unless the window names another anchor. So a `:centered` window of 4 can't be joined to a skip connection until it's given an anchor such as `:tap(1)`, though their sizes match.
- **Which delay is meant?** Here it's the distance from the position that an output stands for to the newest input that it needs. The shift between input and output numbers is given too, as `lookahead` and `origin`. If padding copies from further ahead than its window, the delay allows for the first outputs, which wait for those copies, and not just for the later ones. The extent allows for those copies too, and both can be more than any one output needs. Should they describe just the middle of the input instead? They would then always be exact there, but rule 7 wouldn't hold at the edges.
- **May a crop come before a branch?** Here it may, when no crop of that branch's output would bring it to where the smallest crops meet. That moves its padding, and so changes its values near the edges. Both of its ends are then cropped on the input, even if only one has to be. Would larger crops, or two for one branch, be better where they'd leave more values unchanged?
- **Are upsampling, wrap-around padding, and padding that depends on the input's size wanted?** SPEC.md names none of them, so they can't be described.

## Rules that must always hold
1. The input range reported for an output contains every position that can affect it.
2. The output size that's reported is the one I get by running the stages one after another.
3. Tiles cover each output exactly once.
4. A tile has all the overlap that it needs, so a job that's run in tiles has no seams.
5. Branches whose outputs don't line up are refused, and branches that do are accepted.
6. A refusal comes with a crop whenever one would align the branches, and that crop does align them.
7. No output reads beyond the lookahead, the delay or the extent that's reported.
8. A stage of an ordinary size is always built, and a valid span, shape or region is never refused.
9. Away from the edges, a span is no wider than what's read, whatever the padding holds.

## Other rules
- An empty input gives no outputs, whatever the padding. That goes for the input of each stage in a chain.
- A span that's reported as empty is always `0..0`.
- If padding can copy a position from outside the window that reads it, the outputs near that edge all count as reading as far in as any copy comes from, in their spans and their tiles' overlap.
- Branches whose output sizes agree for only some input sizes are refused, with a crop that makes them agree for all.
- A stage fails with `TooLarge` if its stride or one window's extent would pass 2^56 positions, if its first output would need anything further than that from the input's start, if its padding would lengthen the input by more than that, or if its origin would pass 2^55. So does a grid's tiling with more tiles than an Int can count.
