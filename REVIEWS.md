# Reviews

## 2027-01-09, after even tilings (66b4c2c)
**No bug found.**

### What I tried
I added the package to a separate program, built it, and compared its answers with a model of my own that runs each window on values.
- **69,000 random networks, on 138,000 inputs,** from the shortest that gives an output. They mixed every padding, fill and anchor with spaced taps, crops, enlarging and both joins. Sizes, origins, spans, delays and drops agreed. Ordinary and even tiles gave the whole job's values and drops. Even tiles followed the ticket, or NOTES.md where the two clash.
- **Refusals.** Every suggested crop was accepted and lined the branches up, and every obstacle was real.
- **Tightness,** on 21,000 of those networks, with no gaps in their enlarging windows. In the middle of the input, spans were exact, and no tile could start a period later or end sooner, even with crops. Extents and delays were exact where README.md says so.
- **The ticket's six cases,** the demo, and 2,000 even tilings of grids with one to three axes, some of them empty.
- **Limits:** 2^56 inputs, the largest tile, outputs on each side of 2^63, and a period of 65,536. Nothing panicked. At that period, an even tiling took under 10 ms at each input size, and a series of 200 stages took 3 s to build.

### For the owner to decide
1. **Even tiles can read more than the ticket says** (the open question in NOTES.md). It's common: 9% of the random jobs, and shrink at each odd size from 101 to 107. A spectrogram's window of 400, with stride 160 and 200 reflected at each end, on 160,000 inputs, with 100 outputs in a tile, reads 16,480 where the longest ordinary tile reads 16,360. So a shape that's worked out from the ticket's words can be too small. The choice looks right to me, since the ticket's 57..101 for shrink on 101 inputs does give wrong values.
2. **Code that accepts the job's size may still refuse a tile's.** The enlarging ticket and README.md promise that it won't, but only what the joins drop is matched. The tiles' values are right in both of these cases, for code that does what its windows say.
   - A centered window of 3 and then a window of 2 with stride 2, on 100 inputs, with 20 outputs in a tile, reads 0..41. Code that pools by reshaping into pairs takes 100 and not 41.
   - A window of 3 with `:explicit(0, 28)` and `:reflect`, on 100 inputs, with 16 outputs in a tile, reads 0..18. That's shorter than its padding, which NumPy allows and some libraries don't. With `:centered` or `:causal` padding, it didn't happen in 20,000 random chains.
3. **The limit on fractions depends on how a series is grouped.** Let `a` be an enlarging window of size 1 and factor 5, and then a window of 1 with stride 13,103. Let `b` be an enlarging window of size 3 and factor p, and then a window of 1 with stride p, for p = 13,103, 13,099, 13,093 and 13,063 in turn. The ten windows are built as one series, with an origin of -1794149108450/2240372519041, which is within every limit in NOTES.md. But `a.then(b)` is `TooLarge`. I don't count it as a bug, since it's only a refusal, and no real chain that I can think of comes near it.

## 2027-01-09, a second look (3c07efc)
**No bug found.** The three points above still stand.

### What I tried
I used release builds of separate callers, and a new model that runs each window on values. I looked where the review above didn't.
- **Thirteen real designs at full size,** such as WaveNet, ResNet, DeepLab, HiFi-GAN, EnCodec, Demucs, Wave-U-Net, an STFT and its inverse, and wavelet and Laplacian pyramids. Sizes and drops agreed, spans held what's read, and the ordinary and even tiles that I ran, which included those at both edges, gave the whole job's values.
- **The shortest inputs:** 1,365 small windows and 9,500 pairs of them, at every size from 0 to 12, with padding and cuts longer than the input, and with every tile run.
- **One network described in two ways.** Regrouping a series, reordering or nesting branches, adding identities or an enlarging window of factor 1, and giving cuts as a crop changed no answer. Giving padding as a stage of its own kept the sizes, but moved the bounds in 4% of networks, and some spans and tiles too. With 2^56 inputs, the last tile was that of a small job, shifted.
- **The two earlier versions,** which the tickets say keep their answers. They did, on 66,000 networks from before even tilings (6cef6fc), and 28,000 plain ones from before enlarging (55344d6). Even tilings cost ordinary ones no speed.
- **Huge windows:** 60,000 with sizes, strides, paddings and cuts up to 2^63. None panicked, and those that were built had the right sizes and origins.
- **Misuse and sharing:** 21 bad arguments, each of which panicked as README.md says, grids' failures and messages, a grid with no axes, extreme fractions, and 16 tasks that read one tiling.
- **Time:** 100,000 stages or branches, a U-Net with 16 levels, and 100,000 tiles at a period of 65,536 each took under half a second.

### For the owner to decide
1. **An even tiling's shape can change with each input size,** which adds to the open question in NOTES.md. README.md's resampler, with 256 outputs in a tile, has a longest ordinary tile of 382 at every size from 44,100 to 44,246. Its even tiles have 147 different sizes there, from 382 to 528. So code that's compiled for one shape serves one job, but maybe not the next, and may read 38% more. The last tile has to start at a multiple of the period and end with the input, so I don't count it as a bug.
2. **`output_span` can name outputs that aren't affected, even far from the edges.** For a window of 1 with stride 2 and then a window of 3, on 100 inputs, nothing reads input 51, but it's reported to affect 24..26. For a window of 2 with stride 2 and spacing 3, input 50 affects only output 25, and gets 24..26 too. That's safe, and README.md allows it, but rule 9 in NOTES.md could be read to rule it out.
3. **Enlarging made plain stages a little slower,** though its ticket says that they keep their speed. Against 55344d6, shrink's tiles take 1.3 times as long and its spans 1.6 times, and making a small join went from 4 ns to 28 ns. Each still takes under 30 ns.
4. **A stage that enlarges or trims can't be a `const`,** though a plain one can. The compiler refuses it with `const-owns` and says to drop a `Frozen`, which a caller can't do. Building it at run time works.
