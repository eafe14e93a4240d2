# Lantern Glow Predictor
How thin should a lantern's wall be? Candle makers and potters can ask this command before they cast
one. It follows photons from the flame through wax or porcelain, and prints how brightly and evenly each
wall thickness will glow.

Here is what you can rely on. It's proved that every photon is counted exactly once, that a seed gives the
same counts however the photons are followed, and that a material that absorbs nothing never records an
absorption. It's also proved that a lantern gets no numbers if it can't be built, or is too fine to
simulate. That the counts follow the physics is only tested, and so is the table that's made from them.
"How exact it is" lists the known errors, which are small for an ordinary lantern.

## Running it
Build it with `stet build -o tmp/lantern`. With no options, it tries eight walls in a wax globe that's
120 mm wide, with 100,000 photons each:

    $ tmp/lantern
    wall mm  brightness  evenness  bottom..rim  escaped  (by top)  absorbed  cut off  mean steps
          1       72.9%     53.4%     █▇▆▅▅▅▄▄    98321     25453      1679        0         7.7
          2       59.3%     61.5%     █▇▆▆▆▅▅▅    95366     36066      4634        0        19.4
          3       49.5%     65.4%     █▇▆▆▆▆▆▅    92003     42549      7997        0        33.2
          4       41.8%     66.3%     █▇▆▆▆▆▆▅    88246     46474     11754        0        48.0
          5       35.7%     67.7%     █▇▆▆▆▆▆▅    84549     48850     15451        0        63.0
          6       30.8%     68.2%     █▇▆▆▆▆▆▅    80805     50050     19195        0        78.2
          7       26.6%     66.0%     █▇▆▆▆▆▆▅    77038     50404     22962        0        93.5
          8       23.1%     65.7%     █▇▆▆▆▆▆▅    73314     50242     26686        0       108.0

You can give your own thicknesses, material and measurements. Lengths are in millimeters, and `--help`
lists every option.

    tmp/lantern --material porcelain 0.5 1 1.5 2
    tmp/lantern --scattering 1.2 --absorption 0.02 --diameter 90 --height 70 --flame 25 2 4 6

The lantern is a globe, unless you ask for a cylinder, such as a wax hurricane or a tealight cup:

    $ tmp/lantern --shape cylinder --diameter 100 --height 150 --flame 30 --base 12 2 4
    wall mm  brightness  evenness  bottom..rim  escaped  (by top)  (by base)  absorbed  cut off  mean steps
          2       60.2%     17.5%     ▃█▇▅▄▃▂▁    89850     28048       1629     10150        0        42.2
          4       42.8%     19.1%     ▄█▇▅▄▃▂▂    81184     36305       2042     18816        0        76.8

`--base` is the thickness of its floor, and is refused for a globe. Without it, each row's base is as
thick as that row's wall.

### Reading the table
- **Brightness** is the share of the flame's light that comes out through the curved wall.
- **Evenness** is the dimmest band's light as a share of the brightest's, over eight bands of equal
  area from the bottom to the rim. The bars show those bands. Chance tends to lower a high figure: at
  100,000 photons, a perfectly even lantern reads about 98% if it's bright, and about 92% if its
  brightness is 15%. So raise `--photons` to compare close figures.
- **Escaped, absorbed and cut off** add up to the photons launched. Escaped includes those that left
  by the top or by a cylinder's base, which don't add to the glow.
- **A `*` before a thickness** means that the wall seals a globe's top, so no candle could burn inside.
  The wall grows inward, and closes the opening once it's as thick as the diameter minus the height.
  The row's figures are for that sealed globe, and light that comes through its lid counts as leaving by
  the top. Lower `--height` to open it again. A cylinder is never marked, and nor is a globe that you
  closed yourself, by a height equal to its diameter.

### Getting enough light through
A thick wall lets little light through, and its evenness is marked `~` if the brightest band has fewer
than 1,000 photons. `--enough N` starts with `--photons`, and doubles a row's photons, with the same
seed, until its brightest band has at least N:

    $ tmp/lantern --material porcelain --enough 1000 6 7 8
    wall mm  brightness  evenness  bottom..rim  photons  escaped  (by top)  absorbed  cut off  mean steps
          6       10.8%     71.0%     █▇▆▆▆▆▆▆   100000    65538     54699     34462        0       139.4
          7        7.9%     66.1%     █▇▆▆▆▆▆▅   100000    61621     53730     38379        0       155.0
          8        5.9%     68.1%     █▇▆▆▆▆▆▅   200000   115993    104114     84007        0       169.0

Each row stops as soon as it has enough, whichever other walls are listed. To repeat a row without
`--enough`, give the number in its `photons` column as `--photons`. A row that's still short after eight
doublings, at 256 times `--photons`, is printed all the same, and a footnote says so.

## The model
A globe is hollow, with its top sliced off. A cylinder is an open cup with a flat base of the same
material, and may be taller than it's wide. The flame is a point on the axis, and heights are measured
from the table. The outside keeps its size, as in a mold, and the wall and the base grow inward.

A photon flies an exponentially distributed distance through the material, and is then absorbed or
scattered equally in all directions. It may cross the hollow and enter the wall or the base again, which
is what evens out the glow. With the same seed it draws the same flights in both shapes, so they compare
fairly. A cylinder's glow is what comes through its curved side, including the base's outer edge. Light
leaves by the top through the opening or the wall's flat upper edge, and by the base through the
underside. None of it returns.

There's no refraction or surface reflection, there's no candle, and the table reflects nothing. The two
materials are made up. For a real one, give its *reduced* scattering coefficient.

### Limits
A run is refused if its lantern can't be built, or if its answers would be wrong. You get a reason, exit
code 2 and no table, even if only one wall is at fault. A lantern's *size* is the larger of its diameter
and its height.

A lantern can be built if its wall leaves a hollow, its flame is strictly inside that hollow and below the
rim, and neither rate is negative. A globe can't be higher than it's wide. The other limits keep the
answers right, and a figure that's exactly on one, as you typed it, is accepted.
- The wall and the mean free path, which is the mean distance between collisions, must each be at least
  1/200,000 of the size. So must a cylinder's base, and the cap that's sliced off a globe, if there is one.
- A cylinder's diameter can't be more than 100 times its height.
- The flame must be at least 1/1,000 of the size below the rim, and as far below the top of a globe's
  hollow, which is at the diameter minus the wall.
- `--max-steps` can't be above 1,000,000 if absorption is under a millionth of scattering, but not 0.

Without `--flame`, the flame is a third of the diameter above the table, which is too high for a low
cup. A refusal about it then gives its height, and names `--flame`.

### How exact it is
Rounding and sampling leave small errors that more photons won't remove. These were measured
within the limits above, and a point is 1% of the photons or of evenness:
- A wall or a base near the thinnest that's allowed can put brightness, or another count, about 0.2
  points out.
- In the densest materials, a flame near the highest that's allowed can put the light by the top, and
  what's absorbed, about 0.2 points out. That's in a globe whose wall just closes over the top, or
  nearly does.
- If the flame all but touches the bottom of a globe's hollow, being within a millionth of the diameter,
  those counts can be about 0.7 points out in the densest materials. It's worst in a shallow bowl.
- Headings have 65,536 heights, so the light that goes straight from the flame to an opening or a band
  can be out by about one photon in 100,000. For a pinhole, that may be all of its light.
- No flight uses up more than 16.6 mean free paths, which about one in 17 million should.
- Flights have 8 million lengths, so what a nearly clear wall absorbs can be out by about one photon in
  17 million. That may be all of it.

A cylinder has two more errors of its own:
- In a flat dish, few of the headings' heights lead straight to each band, so evenness can read low.
  In the flattest that's allowed, it's up to 2.5 points low.
- No heading is within 0.3 degrees of upright, so in a long tube no light goes straight to an end that's
  over 90 diameters from the flame. That's under one photon in 100,000.

## Speed
128 photons step together in SIMD lanes, and a fresh one takes over as each finishes. A photon draws
the same flights at every thickness, so it draws them once and goes through up to eight walls side by
side. In a globe, a flight that stays well inside its wall skips the geometry, unless the wall is under
about 1/130,000 of the diameter. In a cylinder every flight is worked out in full, so a step takes three
or four times as long.

| Eight walls, on four cores with AVX-512 | Steps | Time |
|-|-|-|
| The first run above | 45 million | 0.02 s |
| `--photons 10000000` | 4.5 billion | 1.3 s |
| `--photons 10000000 --material porcelain` | 8.3 billion | 1.9 s |
| `--photons 10000000 --shape cylinder` | 3.6 billion | 4.3 s |

The long runs take about 2 MB of memory, and slow/sweep.sh checks the two globes' tables. Walls that go
side by side wait for the slowest, so one that's far thicker than the rest is quicker in a run of its
own. `--plain` follows the photons one by one, and takes about 30 times as long for a globe, and 10 times
for a cylinder, though it can be faster for a few photons with very long walks. A doubling for `--enough`
follows only the new photons, and only through the walls that are still short.

## What's proved, and what's tested
These are proved for both shapes, and for every lantern, seed, number of photons and step limit, in runs
that finish:
- The SIMD walk and the plain walk give exactly the same counts in every band, and the same number of
  steps, however the work is shared among cores and whichever other walls are listed. `--plain` decides
  which is called, and the SIMD loop always ends.
- The photons that escape, are absorbed or are cut off add up to exactly the number launched. A material
  that absorbs nothing records no absorption. No light leaves a globe by a base, or a closed one by the top.
- `--enough` doubles a row just while none of its bands has enough, and at most eight times. The row's
  counts are exactly those that its wall gets from as many photons without `--enough`.
- A run gets counts just when it's within all of the limits, and a refusal of a wall picks one that you
  listed and a problem that it really has. A row is flagged for the `*` just when its wall seals the top.
  The `*` and the limits of 100 times and 1/1,000 go by the digits that your figures print as, and the
  other limits hold give or take the rounding of those figures.
- For a size from a nanometer to a kilometer, the lantern that's simulated is the one that you asked for.
  Its wall and height, a globe's cap, and a cylinder's radius and base are each within 1%. So is the mean
  free path, unless it's over 1e30 times the size. The flame is within a ten-millionth of a globe's radius,
  or of a cylinder's size, of where you put it.
- The chance of absorption is rounded by at most 0.03% of itself, or else by so little that it adds up
  to at most 0.03 points within the step limit.

The proofs start once your options have become measurements, rates, a seed and limits, and they stop at
the counts and flags that are handed to the table. The two walks share their random numbers, their rule
for a single flight and their choice of band, so a mistake in one of those would be in both.

These are only tested:
- The counts follow the physics, and each photon is counted under the right way out. They agree with the
  Beer-Lambert law, with solid angles and with a separately written model. Single flights are measured
  against the geometry, and the sampling against the library's math.
- The limits leave only small errors, and the one on `--max-steps` begins at the absorption given above.
- The options, their defaults and the two materials are read correctly, and bad values are refused. A
  figure of up to 15 digits prints as you typed it, so a tie is settled as typed.
- Brightness, evenness, the table, its marks and footnotes, the exit code and the wording of a refusal are
  right. That includes which reason is given when several are true.
- Nothing panics, the built program's vector instructions do what the source says, and the SIMD walk does
  its own work.

Each run checks that no count overflows, and that rounding hasn't left a photon in the SIMD walk well
outside a globe. If it had, the plain walk would redo that part of the batch, with the same counts. No run
has been seen to need that.

## Finding your way around
`predict` in src/main.stet has the main claims, and does a run's steps in order.

| In src/ | What's there |
|-|-|
| options, lantern, outline | These hold the command line, and each row's lantern in floats and exactly as typed. |
| checks | This has every check on a lantern, in order, and the message for each. |
| scene | This turns a lantern into the 32-bit numbers that photons are followed in. |
| tracer, doubling | The first picks a walk, and the second repeats it for `--enough`. |
| plain, globe, cylinder | These are the plain walk, and one flight in each shape. |
| swarm, walks, globe_walks, cylinder_walks | These are the SIMD walk, and its step in each shape. |
| model | This says what the counts should be, and each walk is proved to give them. |
| report | This makes the table. |
| proofs/ | These are the longer arguments, and each file begins by saying what it shows. |

proofs/found/ has searches that `stet prove` has saved. Run `stet prove` and `stet test --scripts` after
a change.
