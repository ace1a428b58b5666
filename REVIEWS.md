# Reviews

## 2027-01-09, after even tilings (66b4c2c)
**No bug found.**

### What I tried
I added the package to a separate program, built it, and compared its answers with a model of my own that runs each window on values.
- **69,000 random networks, on 138,000 inputs,** from the shortest that gives an output. They mixed every padding, fill and anchor with spaced taps, crops, enlarging and both joins. Sizes, origins, spans, delays and drops agreed. Ordinary and even tiles gave the whole job's values and drops. Even tiles followed the ticket, or NOTES.md where the two clash.
- **Refusals.** Every suggested crop was accepted and lined the branches up, and every obstacle was real.
- **Tightness,** on 21,000 of those networks, with no gaps in their enlarging windows. In the middle of the input, spans were exact, and no tile could start a period later or end sooner, even with crops. Extents and delays were exact where README.md says so.
- **The ticket's six cases,** the demo, and 2,000 even tilings of grids with one to three axes, some of them empty.
- **Limits:** 2^56 inputs, the largest tile, outputs on each side of 2^63, and a period of 65,536. Nothing panicked. At that period, an even tiling took under 10 ms at each input size, and a series of 200 stages took 3 s to build.

### For the owner to decide
1. **Even tiles can read more than the ticket says** (the open question in NOTES.md). It's common: 9% of the random jobs, and shrink at each odd size from 101 to 107. A spectrogram's window of 400, with stride 160 and 200 reflected at each end, on 160,000 inputs, with 100 outputs in a tile, reads 16,480 where the longest ordinary tile reads 16,360. So a shape that's worked out from the ticket's words can be too small. The choice looks right to me, since the ticket's 57..101 for shrink on 101 inputs does give wrong values.
2. **Code that accepts the job's size may still refuse a tile's.** The enlarging ticket and README.md promise that it won't, but only what the joins drop is matched. The tiles' values are right in both of these cases, for code that does what its windows say.
   - A centered window of 3 and then a window of 2 with stride 2, on 100 inputs, with 20 outputs in a tile, reads 0..41. Code that pools by reshaping into pairs takes 100 and not 41.
   - A window of 3 with `:explicit(0, 28)` and `:reflect`, on 100 inputs, with 16 outputs in a tile, reads 0..18. That's shorter than its padding, which NumPy allows and some libraries don't. With `:centered` or `:causal` padding, it didn't happen in 20,000 random chains.
3. **The limit on fractions depends on how a series is grouped.** Let `a` be an enlarging window of size 1 and factor 5, and then a window of 1 with stride 13,103. Let `b` be an enlarging window of size 3 and factor p, and then a window of 1 with stride p, for p = 13,103, 13,099, 13,093 and 13,063 in turn. The ten windows are built as one series, with an origin of -1794149108450/2240372519041, which is within every limit in NOTES.md. But `a.then(b)` is `TooLarge`. I don't count it as a bug, since it's only a refusal, and no real chain that I can think of comes near it.
