# Lantern Glow Predictor
How thin should a lantern's wall be? This command follows photons from the flame through wax or
porcelain, and prints how brightly and evenly each wall thickness will glow.

Build it with `stet build -o tmp/lantern`, and then:

    $ tmp/lantern
    wall mm  brightness  evenness  bottom..rim  escaped  (by top)  absorbed  cut off  mean steps
          1       72.9%     53.4%     █▇▆▅▅▅▄▄    98321     25453      1679        0         7.7
          2       59.3%     61.5%     █▇▆▆▆▅▅▅    95366     36066      4634        0        19.4
          3       49.5%     65.4%     █▇▆▆▆▆▆▅    92003     42549      7997        0        33.2
          4       41.8%     66.3%     █▇▆▆▆▆▆▅    88246     46474     11754        0        48.0
          5       35.7%     67.7%     █▇▆▆▆▆▆▅    84549     48850     15451        0        63.0
          6       30.8%     68.2%     █▇▆▆▆▆▆▅    80805     50050     19195        0        78.2
          7       26.6%     66.0%     █▇▆▆▆▆▆▅    77038     50404     22962        0        93.5
          8       23.1%     65.7%     █▇▆▆▆▆▆▅    73314     50242     26686        0       108.0

To try your own thicknesses, material or shape, all in millimeters (`--help` lists every option):

    tmp/lantern --material porcelain 0.5 1 1.5 2
    tmp/lantern --scattering 1.2 --absorption 0.02 --diameter 90 --height 70 --flame 25 2 4 6

The lantern is a globe, unless you ask for a cylinder, such as a wax hurricane or a tealight cup:

    $ tmp/lantern --shape cylinder --diameter 100 --height 150 --flame 30 --base 12 2 4
    wall mm  brightness  evenness  bottom..rim  escaped  (by top)  (by base)  absorbed  cut off  mean steps
          2       60.2%     17.5%     ▃█▇▅▄▃▂▁    89850     28048       1629     10150        0        42.2
          4       42.8%     19.1%     ▄█▇▅▄▃▂▂    81184     36305       2042     18816        0        76.8

`--base` is the thickness of its floor. Without it, each row's base is as thick as that row's wall.

- **Brightness** is the share of the flame's light that comes out through the curved wall.
- **Evenness** is the dimmest band's light as a share of the brightest's, over eight bands of equal
  area from the bottom to the rim. The bars show those bands. Chance tends to lower a high figure: at
  100,000 photons, a perfectly even lantern reads about 98% if it's bright, and about 92% if its
  brightness is 15%. So raise `--photons` to compare close figures.
- **Escaped, absorbed and cut off** add up to the photons launched. Escaped includes those that left
  by the top or by a cylinder's base, which don't add to the glow.
- **A `*` before a thickness** means that the wall seals a globe's top, so no candle could burn inside.
  The wall grows inward, and closes the opening once it's as thick as the diameter minus the height.
  The row's figures are for that sealed globe, and light that comes through its lid counts as leaving by
  the top. Lower `--height` to open it again. A cylinder is never marked, and nor is a globe that you
  closed yourself, by a height equal to its diameter.

### Getting enough light through
A thick wall lets little light through, and its evenness is marked `~` if the brightest band has fewer
than 1,000 photons. `--enough N` starts with `--photons`, and doubles a row's photons, with the same
seed, until its brightest band has at least N:

    $ tmp/lantern --material porcelain --enough 1000 6 7 8
    wall mm  brightness  evenness  bottom..rim  photons  escaped  (by top)  absorbed  cut off  mean steps
          6       10.8%     71.0%     █▇▆▆▆▆▆▆   100000    65538     54699     34462        0       139.4
          7        7.9%     66.1%     █▇▆▆▆▆▆▅   100000    61621     53730     38379        0       155.0
          8        5.9%     68.1%     █▇▆▆▆▆▆▅   200000   115993    104114     84007        0       169.0

Each row stops as soon as it has enough, whichever other walls are listed. To repeat a row without
`--enough`, give the number in its `photons` column as `--photons`. A row that's still short after eight
doublings, at 256 times `--photons`, is printed all the same, and a footnote says so.

## The model
A globe is hollow, with its top sliced off. A cylinder is an open cup with a flat base of the same
material, and may be taller than it's wide. The flame is a point on the axis, and heights are measured
from the table. The outside keeps its size, as in a mold, and the wall and the base grow inward.

A photon flies an exponentially distributed distance through the material, and is then absorbed or
scattered equally in all directions. It may cross the hollow and enter the wall or the base again, which
is what evens out the glow. With the same seed it draws the same flights in both shapes, so they compare
fairly. A cylinder's glow is what comes through its curved side, including the base's outer edge. Light
leaves by the top through the opening or the wall's flat upper edge, and by the base through the
underside. None of it returns.

There's no refraction or surface reflection, there's no candle, and the table reflects nothing. The two
materials are made up. For a real one, give its *reduced* scattering coefficient.

### Limits on the shape
Past these two limits the answers would be wrong, so the run is refused, with a reason, exit code 2 and
no table, even if only one wall is at fault. A figure that's exactly on a limit, as you typed it, is
accepted.
- A cylinder's diameter can't be more than 100 times its height.
- The flame must be at least 1/1,000 of the lantern's size below the rim, and as far below the top of a
  globe's hollow, which is at the diameter minus the wall. The size is the larger of the diameter and
  the height.

Without `--flame`, the flame is a third of the diameter above the table, which is too high for a low
cup. A refusal about it then gives its height, and names `--flame`.

### How exact it is
Rounding and sampling leave small errors that more photons won't remove. These were measured
within the limits above, and a point is 1% of the photons or of evenness:
- A wall or a base near the thinnest that's allowed can put brightness, or another count, about 0.2
  points out.
- In the densest materials, a flame near the highest that's allowed can put the light by the top, and
  what's absorbed, about 0.2 points out. That's in a globe whose wall just closes over the top, or
  nearly does.
- If the flame all but touches the bottom of a globe's hollow, being within a millionth of the diameter,
  those counts can be about 0.7 points out in the densest materials. It's worst in a shallow bowl.
- Headings have 65,536 heights, so the light that goes straight from the flame to an opening or a band
  can be out by about one photon in 100,000. For a pinhole, that may be all of its light.
- No flight uses up more than 16.6 mean free paths, which about one in 17 million should.
- Flights have 8 million lengths, so what a nearly clear wall absorbs can be out by about one photon in
  17 million. That may be all of it.

A cylinder has two of its own:
- In a flat dish, few of the headings' heights lead straight to each band, so evenness can read low.
  In the flattest that's allowed, it's up to 2.5 points low.
- No heading is within 0.3 degrees of upright, so in a long tube no light goes straight to an end that's
  over 90 diameters from the flame. That's under one photon in 100,000.

## Speed
128 photons step together in SIMD lanes, and a fresh one takes over as each finishes. A photon draws
the same flights at every thickness, so it draws them once and goes through up to eight walls side by
side. In a globe, a flight that stays well inside its wall skips the geometry, unless the wall is under
about 1/130,000 of the diameter. In a cylinder every flight is worked out in full, so a step takes three
or four times as long.

| Eight walls, on four cores with AVX-512 | Steps | Time |
|-|-|-|
| The first run above | 45 million | 0.02 s |
| `--photons 10000000` | 4.5 billion | 1.3 s |
| `--photons 10000000 --material porcelain` | 8.3 billion | 1.9 s |
| `--photons 10000000 --shape cylinder` | 3.6 billion | 4.3 s |

The long runs take about 2 MB of memory, and slow/sweep.sh checks the two globes' tables. Walls that go
side by side wait for the slowest, so one that's far thicker than the rest is quicker in a run of its
own. `--plain` follows the photons one by one, and takes about 30 times as long for a globe, and 10 times
for a cylinder, though it can be faster for a few photons with very long walks. A doubling for `--enough`
follows only the new photons, and only through the walls that are still short.

## What's proved, and what's tested
Proved for both shapes, for every lantern, seed, number of photons and step limit, in runs that finish:
- The SIMD walk and the plain walk (`--plain`) give exactly the same counts, in every band, and the
  same number of steps. That covers rounding, and how the walls and photons are shared among cores.
  A wall's counts don't depend on which other walls are listed.
- In both walks, the photons that leave by the side, the top or the base, are absorbed or are cut off
  add up to exactly the number asked for, or the number that `--enough` doubled it to.
- With `--enough`, a row is doubled just while none of its bands has enough, and at most eight times.
  One that's left short has had 256 times `--photons`. Every row's counts are exactly those that its
  wall gets without `--enough`, from the same number of photons.
- In both walks, a material that absorbs nothing never records an absorption.
- If any wall is refused, no wall gets counts. The refusal picks a wall that you listed, and a problem
  that it really has.
- A row is flagged for the `*` just when it's a globe's, the height isn't the diameter, and the wall is at
  least the diameter minus the height, with no rounding.
- The chance of absorption is rounded by at most 0.03% of itself, or else by so little that it adds up
  to at most 0.03 points within the step limit. A run is refused if its absorption is too faint for
  its step limit, even if the rules below accept its lantern. What counts as too faint is only tested.

For a globe:
- No light leaves by a base, and none leaves a closed globe by the top.
- It's accepted just when it can be built and is within the limits on detail. That means
  that the flame is in the hollow and below the rim, the rim is no higher than the globe, no rate is
  negative, and the wall, the mean free path and any sliced-off cap are each at least 1/200,000 of
  the diameter, give or take the rounding of those figures. The flame must also be at least 1/1,000 of
  the diameter below the rim and the top of the hollow, with no rounding.
- For a diameter from a nanometer to a kilometer, the lantern that's simulated is the one that was
  asked for. In 32-bit numbers, its wall, height, cap and mean free path are each within 1%, unless
  that path is over 1e30 diameters, as in a clear material. Its flame is within a ten-millionth of the
  radius of where you put it.

For a cylinder, whose size is the larger of its diameter and height:
- It's accepted just when its wall leaves a hollow, its flame is strictly above the base and below the
  rim, no rate is negative, and the wall, the base and the mean free path are each at least 1/200,000 of
  its size, give or take the rounding of those figures. Its diameter must also be at most 100 times its
  height, and its flame at least 1/1,000 of its size below the rim, with no rounding.
- For a size from a nanometer to a kilometer, the cylinder that's simulated is the one that was asked
  for. In 32-bit numbers, its radius, wall, base, height and mean free path are each within 1%, unless
  that path is over 1e30 times its size. Its flame is within a ten-millionth of that size of where you
  put it.

It's also proved that the SIMD loop always ends, and that `--plain` decides which walk is called.

The proofs start once your options have been turned into measurements, rates, a seed and limits, and
"asked for" means those. "With no rounding" means on the decimal digits that those measurements print as.
The proofs stop at the counts and flags that are handed to the table. They show that the two walks agree,
and not that they follow the physics. The walks share their random numbers, their rule for a single
flight and their choice of band, so a mistake in one of those would be in both.

Only tested, for both shapes:
- The physics, including which way out a photon is counted under. Single flights are measured against
  the geometry, and the sampling against the library's math. The counts agree with the Beer-Lambert
  law, with solid angles and with a separately written model.
- That the limits of 1/200,000, 1/1,000 and 100 times leave only small errors.
- That a measurement of up to 15 digits prints as you typed it, so that a tie is settled as typed.
- Reading the options: that each sets the figure that it names, the defaults, the two materials' rates,
  refusing `--base` for a globe and refusing a bad `--enough`.
- Working out brightness and evenness from the side's counts alone, wording and printing the table, its
  marks, its `photons` column and its footnotes, or the refusal, and the exit code. That includes which
  of several true reasons is given, and what a refusal says about the default flame.
- That nothing panics, and that the built program's vector instructions do what the source says.
- That the SIMD walk does the work itself, and doesn't leave it to the plain one as described below.

Checked at run time:
- No count overflows.
- No photon in the SIMD walk has been left well outside a globe by rounding. If one were, its part
  of the batch would be done by the plain walk, with the same counts. No run has been seen to do so.

### Finding your way around the proofs
src/model.stet says what the counts should be, and each walk is proved to give them. The longer
arguments are in src/proofs/, and proofs/found/ has searches that `stet prove` has saved.

| In src/proofs/ | Why |
|-|-|
| scene | a lantern's measurements and its chance of absorption survive rounding |
| chance | a heading's squared length is within `heading_error` of 1 |
| geometry | `slack` is enough for that error and all rounding, so that a shortcut lands where the plain flight does |
| sieve, passes | each lane in a globe takes the model's step, whichever passes its row goes through |
| cylinder_walks | each lane in a cylinder takes the model's step, and a row that's skipped has no walk |
| ledger, step, launch | what a lane has counted, plus what its walks will add, changes only when a photon is launched |
| swarm, model | the lanes add up to the model's counts, and those count each photon once |
