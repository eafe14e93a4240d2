# Reviews

## 2027-01-06, after `--enough`
One small bug, on a lantern that nobody is likely to build. None was found in `--enough`.

### What was tried
- About 400 random globes and cylinders against a separate model in 64-bit numbers, for every count,
  evenness and mean steps. They agreed to within their noise.
- About 700 more at the limits: the thinnest walls, the densest materials, lids, pinholes, dishes, tubes,
  and flames that all but touch a wall, a base or the rim. The bug below is the one error that
  README.md doesn't allow for.
- 300 random runs with `--enough`, with 1 to 17 walls, some repeated, whose rows stopped at every
  doubling from none to eight. Each table matched `--plain`, and each row added up and matched its wall
  run alone without `--enough`. The footnotes were checked in the smaller runs, and were right.
- Malformed, negative, huge and tiny numbers, an option given twice, dark walls, and 50,000 walls in one
  run. Nothing panicked, and each refusal gave a reason and exit code 2.

### Bugs
1. **A globe with a thick wall can be 1.5 points out, if its flame all but touches the wall and the rim.**

       lantern --height 112 --flame 111.999997 --scattering 0 --absorption 1666 --photons 1000000 8

   - **Right answer:** 499,660 by the top, give or take 500. The flame is just under the rim, so nearly
     all of the light that heads upward gets out, and the rest is absorbed. The Beer-Lambert law gives
     that figure, and the separate model agrees. A refusal would also do, by rule 5 in NOTES.md.
   - **What it did:** 485,323 by the top and 514,677 absorbed, in both walks, with no warning.
   - **Why it counts:** rule 4 in NOTES.md allows only the errors under README.md's "How exact it is".
     That list has such an error for a cylinder, and for a globe whose wall is near the thinnest allowed,
     which here is 0.0006 mm. This wall is 8 mm. Walls of 0.5 and 2 mm show it too.
   - **How far it reaches:** it's about 0.4 points with `--absorption 400`, and is lost in the noise of
     two million photons for wax and porcelain.

### For the owner to decide
README.md or NOTES.md allows each of these, but they could mislead a user.
- **Should 1,000 in the brightest band clear the `~`?** Evenness is still rough there, and reads low.
  `--height 120 --flame 60 --material porcelain --enough 1000 2 8 12 16` is perfectly even at every
  wall, but reads 97.5%, 93.6%, 95.3% and 89.6%, with no mark. So the thin wall looks the most even.
  Over 40 seeds, the 12 mm row ran from 89.8% to 96.3%.
- **Should the footnote on cut-off photons mention evenness?** It warns only that the glow may be
  brighter. `--max-steps 100 8` gives an unmarked evenness of 51.6%, where the full walk gives 65.7%.
- **Should a very flat dish be refused or marked?** `--shape cylinder --diameter 3000 --height 1
  --flame 0.5 --scattering 0 --absorption 0 --enough 1000 0.1` is all but perfectly even, and reads
  64.7% with no mark or footnote. README.md warns of this, but the table doesn't.
- **Should the footnotes name another cure under `--enough`?** `--max-steps 1 --enough 1000 8` says
  "Raise --photons" twice, though it's the step limit that keeps the wall dark.
- **Should all rows double together?** That's the open question in NOTES.md. Today each row stops by
  itself, which keeps both of the ticket's rules.
