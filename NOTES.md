# Notes

## Rules that must always hold
These cover globes and cylinders alike.
1. Every photon that I launch is counted exactly once: as escaped, absorbed or cut off. It escapes
   through the curved side, by the top, or by a cylinder's base, and only the first is ever glow.
2. The same seed gives me exactly the same counts, whether the photons go many at a time or one by one,
   and whichever other walls are listed.
3. A material that absorbs nothing never records an absorption.
4. The prediction follows the physics: where there's an exact answer, the counts agree with it to
   within their random noise, and the small errors that README.md lists under "How exact it is".
5. A lantern that can't be built, or can't be simulated accurately, is refused with a reason that's true
   of it. I never get numbers for it.
6. With `--enough`, a row's figures are exactly those that I get without it, by giving the number in
   its `photons` column as `--photons`.
7. A globe's row is marked `*` exactly when its wall closes a top that I asked to have open.

## Other rules
- The chance that a collision absorbs a photon is rounded to a multiple of 2^-31, so one that's
  under about 2e-10 counts as none.
- A refusal gives one reason, for the first listed wall that has any. A cylinder that's too flat is
  refused for that before anything else, unless its height isn't above 0. A flame that's outside the
  hollow, or at or above the rim, is refused for that, and not for the limit of 1/1,000. An absorption
  that's too faint for `--max-steps` is the reason only if no wall has one.
- A refusal gives the default flame's height to a tenth of a millimeter, or to three digits if it's
  under 10 mm.
- The `*`, the limit on flatness and the flame's limit of 1/1,000 go by a default height and flame of
  exactly 5/6 and 1/3 of the diameter. A figure of more than 15 digits is first rounded to a 64-bit
  number, and counts as that number prints.
- `--enough` is a whole number of at least 1. Like `--photons`, it's refused if it's above 2^63 - 1.
- A step is one flight. A photon that escapes or is absorbed on its last allowed step isn't cut off.
- Evenness is `-` if no light comes through the wall.
- Each footnote is printed once. The one for `*` comes first, and the one for a row that's still short
  of `--enough` comes last. Such a run still exits with 0.
