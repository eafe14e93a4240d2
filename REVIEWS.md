# Reviews

## 2027-01-06, after `--enough`
One small bug, on a lantern that nobody is likely to build. None was found in `--enough`.

### What was tried
- About 400 random globes and cylinders against a separate model in 64-bit numbers, for every count,
  evenness and mean steps. They agreed to within their noise.
- About 700 more at the limits: the thinnest walls, the densest materials, lids, pinholes, dishes, tubes,
  and flames that all but touch a wall, a base or the rim. The bug below is the one error that
  README.md doesn't allow for.
- 300 random runs with `--enough`, with 1 to 17 walls, some repeated, whose rows stopped at every
  doubling from none to eight. Each table matched `--plain`, and each row added up and matched its wall
  run alone without `--enough`. The footnotes were checked in the smaller runs, and were right.
- Malformed, negative, huge and tiny numbers, an option given twice, dark walls, and 50,000 walls in one
  run. Nothing panicked, and each refusal gave a reason and exit code 2.

### Bugs
1. **A globe with a thick wall can be 1.5 points out, if its flame all but touches the wall and the rim.**

       lantern --height 112 --flame 111.999997 --scattering 0 --absorption 1666 --photons 1000000 8

   - **Right answer:** 499,660 by the top, give or take 500. The flame is just under the rim, so nearly
     all of the light that heads upward gets out, and the rest is absorbed. The Beer-Lambert law gives
     that figure, and the separate model agrees. A refusal would also do, by rule 5 in NOTES.md.
   - **What it did:** 485,323 by the top and 514,677 absorbed, in both walks, with no warning.
   - **Why it counts:** rule 4 in NOTES.md allows only the errors under README.md's "How exact it is".
     That list has such an error for a cylinder, and for a globe whose wall is near the thinnest allowed,
     which here is 0.0006 mm. This wall is 8 mm. Walls of 0.5 and 2 mm show it too.
   - **How far it reaches:** it's about 0.4 points with `--absorption 400`, and is lost in the noise of
     two million photons for wax and porcelain.

### For the owner to decide
README.md or NOTES.md allows each of these, but they could mislead a user.
- **Should 1,000 in the brightest band clear the `~`?** Evenness is still rough there, and reads low.
  `--height 120 --flame 60 --material porcelain --enough 1000 2 8 12 16` is perfectly even at every
  wall, but reads 97.5%, 93.6%, 95.3% and 89.6%, with no mark. So the thin wall looks the most even.
  Over 40 seeds, the 12 mm row ran from 89.8% to 96.3%.
- **Should the footnote on cut-off photons mention evenness?** It warns only that the glow may be
  brighter. `--max-steps 100 8` gives an unmarked evenness of 51.6%, where the full walk gives 65.7%.
- **Should a very flat dish be refused or marked?** `--shape cylinder --diameter 3000 --height 1
  --flame 0.5 --scattering 0 --absorption 0 --enough 1000 0.1` is all but perfectly even, and reads
  64.7% with no mark or footnote. README.md warns of this, but the table doesn't.
- **Should the footnotes name another cure under `--enough`?** `--max-steps 1 --enough 1000 8` says
  "Raise --photons" twice, though it's the step limit that keeps the wall dark.
- **Should all rows double together?** That's the open question in NOTES.md. Today each row stops by
  itself, which keeps both of the ticket's rules.

## 2027-01-07, a second look
Two more small errors that README.md doesn't list, both in materials that nobody is likely to have.
Nothing wrong was found in an ordinary lantern. The code hasn't changed, so the review above stands.

### What was tried
- 1,500 random runs against the build from before `--enough`. Every table and refusal was the same, each
  refusal stayed the same with `--enough`, and five timed runs were within 5% either way.
- 89 random runs without AVX-512 (under valgrind), and one on each of one to four cores. The counts
  didn't change.
- 23 lanterns against a new 64-bit model, with up to 140 million photons, so that a small bias would
  show. They included bowls, tubes, lids and walks of thousands of steps. The only differences were
  ones that README.md lists.
- Flames near a lid or the bottom of a globe, against the Beer-Lambert law.
- 4,000 seeds, in sequence or differing only in their top bits. The counts varied as independent runs do.
- 4.4 billion photons in one run, and one photon that was cut off at the largest step limit. Both added up.
- README.md's tables, slow/sweep.sh, odd spellings of options, sizes from 1e-320 to 1.7e308, and a full
  or closed output, which gives a message and exit code 101.

### Bugs
Each breaks rule 4 in NOTES.md, which allows only the errors under README.md's "How exact it is".
1. **A globe whose wall just closes over the top can be 0.2 to 0.3 points out, in the densest materials.**

       lantern --height 119 --flame 118.95 --scattering 0 --absorption 1666 --photons 20000000 1

   - **Right answer:** 6,080,400 by the top, give or take 2,100, by the Beer-Lambert law. The separate
     model agrees. A refusal would also do.
   - **What it did:** 6,040,806 in both walks, with no warning. That's 19 standard errors low.
   - **How far it reaches:** it's like the last review's bug, but the flame is 0.05 mm clear, where that
     one's was 0.000003 mm. A lid of 0.0001 mm shows it too: `--height 112.0001 --flame 111.98` with a
     wall of 8 gives 5,485,864 for 5,542,100. It's lost in the noise for wax and porcelain.
2. **A nearly clear wall absorbs nothing, where it should absorb a few photons.**

       lantern --height 120 --flame 60 --scattering 0 --absorption 5e-8 --photons 2000000000 1

   - **Right answer:** 100 absorbed, give or take 10, by the Beer-Lambert law.
   - **What it did:** 0 absorbed. Walls of 2 and 3 mm both give 248, for 200 and 300.
   - **How far it reaches:** about one photon in 20 million, so no percentage changes. A line in
     README.md would be enough.

### For the owner to decide
- **Should a row be marked when its wall has sealed the top?** `--diameter 40` gives 7 and 8 mm rows with
  a lid and no opening, where no candle could burn. They still count light "by top". With
  `--absorption 0.001`, brightness falls to 56.0% at 5 mm and then rises to 64.4% at 8 mm, so a sealed
  globe looks like a good choice. NOTES.md allows lids, but the table, `--help` and README.md never
  mention them. Of all that this review found, it's the likeliest to meet a real user.
- **Should the default flame follow `--height`?** `--shape cylinder --diameter 200 --height 60 2` is
  refused for a flame that the user never set. The reason doesn't say that it's at 66.7 mm, or name
  `--flame`.
- **Should "Raise --max-steps" be printed when that would be refused?** `--height 120 --scattering 100
  --absorption 0.000001 --photons 10000 --max-steps 1000000 8` says so, and 1000001 is refused.
- **Should README.md say that `--plain` can be faster?** It was, for a few photons with very long walks.
  `--scattering 1000 --absorption 0 --max-steps 4000000000 --photons 600` takes 5.8 s on one core,
  and with `--plain` it takes 2.3 s on four.
