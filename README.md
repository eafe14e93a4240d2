# Lantern Glow Predictor
How thin should a lantern's wall be? This command follows photons from the flame through wax or
porcelain, and prints how brightly and evenly each wall thickness will glow.

Build it with `stet build -o tmp/lantern`, and then:

    $ tmp/lantern
    wall mm  brightness  evenness  bottom..rim  escaped  (by top)  absorbed  cut off  mean steps
          1       72.9%     53.4%     █▇▆▅▅▅▄▄    98321     25453      1679        0         7.7
          2       59.3%     61.5%     █▇▆▆▆▅▅▅    95366     36066      4634        0        19.4
          3       49.5%     65.4%     █▇▆▆▆▆▆▅    92003     42549      7997        0        33.2
          4       41.8%     66.3%     █▇▆▆▆▆▆▅    88246     46474     11754        0        48.0
          5       35.7%     67.7%     █▇▆▆▆▆▆▅    84549     48850     15451        0        63.0
          6       30.8%     68.2%     █▇▆▆▆▆▆▅    80805     50050     19195        0        78.2
          7       26.6%     66.0%     █▇▆▆▆▆▆▅    77038     50404     22962        0        93.5
          8       23.1%     65.7%     █▇▆▆▆▆▆▅    73314     50242     26686        0       108.0

To try your own thicknesses, material or shape, all in millimeters (`--help` lists every option):

    tmp/lantern --material porcelain 0.5 1 1.5 2
    tmp/lantern --scattering 1.2 --absorption 0.02 --diameter 90 --height 70 --flame 25 2 4 6

- **Brightness** is the share of the flame's light that comes out through the curved wall.
- **Evenness** is the dimmest band's light as a share of the brightest's, over eight bands of equal
  area from the bottom to the rim. The bars show those bands. At 100,000 photons it's good to a few
  points, so raise `--photons` to compare close figures.
- **Escaped, absorbed and cut off** add up to the photons launched. Escaped includes those that left
  by the top, which don't add to the glow.

## The model
The lantern is a hollow globe with its top sliced off, and the flame is a point on its axis. The
outside keeps its size, as in a mold, and the wall grows inward. A photon flies an exponentially
distributed distance through the material, and is then absorbed or scattered equally in all
directions. It may cross the hollow and enter the wall again, which is what evens out the glow.

There's no refraction or surface reflection, and no candle or table. The two materials are made up.
For a real one, give its *reduced* scattering coefficient.

## Speed
128 photons step together in SIMD lanes, and a fresh one takes over as each finishes. A photon draws
the same flights at every thickness, so it draws them once and goes through up to eight walls side by
side. A flight that stays well inside its wall skips the geometry.

| Eight walls, on four cores with AVX-512 | Steps | Time |
|-|-|-|
| The run above | 45 million | 0.02 s |
| `--photons 10000000` | 4.5 billion | 1.3 s |
| `--photons 10000000 --material porcelain` | 8.3 billion | 1.9 s |

The two long runs take about 2 MB of memory, and slow/sweep.sh checks their tables. Walls that go side
by side wait for the slowest, so one that's far thicker than the rest is quicker in a run of its own.
`--plain` follows the photons one by one, and takes about 30 times as long.

## What's proved, and what's tested
Proved, for the plain walk (`--plain`) only:
- Escaped, absorbed and cut off add up to exactly the number of photons asked for.
- A material that absorbs nothing never records an absorption.

Only tested:
- Those two rules, for the SIMD walk that runs by default.
- The two walks give exactly the same counts, on generated lanterns and in full-size runs. They share
  the random sequences, the sampling and the choice of band, which have their own tests.
- The counts agree with the Beer-Lambert law, with solid angles and with a separately written model.
- Reading the options, refusing impossible lanterns, and printing the table.

Checked at run time: no count overflows.
