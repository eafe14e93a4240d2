# Notes

## Open questions
- Is a limit of 100 times the height tight enough? A clear dish that's just within it can still read
  2.5 points low in evenness. The limit is as the owner gave it, and README.md lists that error.

## Rules that must always hold
These cover globes and cylinders alike.
1. Every photon that I launch is counted exactly once: as escaped, absorbed or cut off. It escapes
   through the curved side, by the top, or by a cylinder's base, and only the first is ever glow.
2. The same seed gives me exactly the same counts, whether the photons go many at a time or one by one,
   and whichever other walls are listed.
3. A material that absorbs nothing never records an absorption.
4. The prediction follows the physics: where there's an exact answer, the counts agree with it to
   within their random noise, and the small errors that README.md lists under "How exact it is".
5. A lantern that can't be built, or can't be simulated accurately, is refused with a reason. I never
   get numbers for it.
6. With `--enough`, a row's figures are exactly those that I get without it, by giving the number in
   its `photons` column as `--photons`.
7. A globe's row is marked `*` exactly when its wall closes a top that I asked to have open.
8. A refusal's reason is true of the lantern that I asked for.

## Other rules
- A globe's wall must be at least 1/200,000 of the diameter. So must the mean distance between
  collisions, and the cap that's sliced off, if there is one. SPEC.md gives no such limit, but below it
  the rounding of 32-bit positions would skew the answer. A figure that's exactly on the limit is
  accepted.
- A cylinder's wall, base and mean distance between collisions must each be at least 1/200,000 of the
  larger of its diameter and height, and again the limit itself is accepted. Its flame must be strictly
  above the base and below the rim, and its wall must leave a hollow.
- A cylinder that's too flat is refused for that before anything else, unless its height isn't above 0.
- A refusal gives the default flame's height to a tenth of a millimeter, or to three digits if it's
  under 10 mm.
- `--base` is refused for a globe. Without it, each row of a cylinder has a base as thick as its wall.
- The chance that a collision absorbs a photon is rounded to a multiple of 2^-31, so one that's
  under about 2e-10 counts as none. To keep that from adding up, `--max-steps` can't be above
  1,000,000 if absorption is under a millionth of scattering, but not 0.
- If any thickness is refused, none is tried, and the exit code is 2.
- A step is one flight. A photon that escapes or is absorbed on its last allowed step isn't cut off.
- With the same seed, a photon draws the same headings, flight lengths and chances of absorption in
  every wall and in either shape.
- A fresh photon takes over once the last has finished in all of its walls, of which there are up to
  eight.
- A height equal to the diameter makes a closed globe, and no light leaves that by the top. A
  cylinder is always open.
- The `*`, the limit on flatness and the flame's limit of 1/1,000 go by the figures as typed, with no
  rounding, and by a default height and flame of exactly 5/6 and 1/3 of the diameter. A figure of more
  than 15 digits is first rounded to a 64-bit number, and counts as that number prints.
- The footnote for `*` is printed once, before any other.
- A flame that's outside the hollow, or at or above the rim, is refused for that, and not for the limit
  of 1/1,000. That limit holds in a closed globe too.
- Light that comes through a cylinder's flat upper edge leaves by the top, and light that comes through
  the outer edge of its base is glow.
- Evenness is marked `~` if the brightest band has fewer than 1,000 photons, and is `-` if no light
  comes through the wall.
- With `--enough N`, a row's photons are the first of 1, 2, 4, ... 256 times `--photons` that puts at
  least N in its brightest band. If none does, it's printed at 256 times, the exit code is still 0, and
  one last footnote says so. A row that gets there on the eighth doubling needs no footnote. Each
  row stops by itself, so the rows of one table may come from different numbers of photons.
- `--enough` is a whole number of at least 1. Like `--photons`, it's refused if it's above 2^63 - 1.
