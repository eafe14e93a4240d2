#!/bin/sh
# Runs the built program at the finest detail that it accepts, and on a very large batch.
set -e

# A wall that's 100 times thinner and 100 times denser should glow alike, if rounding is harmless.
"$PROGRAM" --photons 4000000 --scattering 15 --absorption 1 0.0601 > coarse
"$PROGRAM" --photons 4000000 --scattering 1500 --absorption 100 0.000601 > fine
awk 'FNR == 2 { brightness[++n] = $2 + 0 }
  END { gap = brightness[1] - brightness[2]; exit n != 2 || gap > 0.25 || gap < -0.25 }' coarse fine

# There the lanes' shortcuts have the least to spare. Each number of walls has a layout of its own.
for walls in "0.000601" "0.000601 0.002" "0.001 0.002 0.003" "0.000601 0.001 0.002 0.003 30" \
  "0.0006 0.00091 0.00095"; do
  fine="--photons 50000 --max-steps 300 --scattering 1650 --absorption 10 $walls"
  "$PROGRAM" $fine > lanes
  "$PROGRAM" --plain $fine | diff lanes -
done

# By the Beer-Lambert law, 1/e of the light gets through. The tolerance is four standard errors.
"$PROGRAM" --photons 100000001 --height 120 --flame 60 --scattering 0 --absorption 0.2 5 > large
awk 'NR == 2 { gap = $5 - 36787944; ok = $5 + $7 == 100000001 && gap < 19300 && gap > -19300 }
  END { exit !ok }' large

# A cylinder's thinnest wall and base should also glow like ones that are 100 times as thick.
"$PROGRAM" --shape cylinder --photons 4000000 --scattering 15 --absorption 1 0.06 > coarse
"$PROGRAM" --shape cylinder --photons 4000000 --scattering 1500 --absorption 100 0.0006 > fine
awk 'FNR == 2 { brightness[++n] = $2 + 0 }
  END { gap = brightness[1] - brightness[2]; exit n != 2 || gap > 0.25 || gap < -0.25 }' coarse fine

# A cup, a needle and a saucer, in each layout of the lanes.
for size in "--height 120" "--diameter 0.01 --height 120 --flame 60" "--height 1.2 --flame 0.6"; do
  for walls in "0.0006" "0.0006 0.002" "0.001 0.002 0.003" "0.0006 0.001 0.002 0.003 0.004"; do
    fine="--shape cylinder --photons 20000 --max-steps 300 --scattering 1650 --absorption 10"
    "$PROGRAM" $fine $size $walls > lanes
    "$PROGRAM" --plain $fine $size $walls | diff lanes -
  done
done

# By its solid angle, a tenth of the light leaves each end of this clear cylinder. The tolerance is
# four standard errors.
"$PROGRAM" --shape cylinder --photons 100000001 --diameter 60 --height 80 --flame 40 \
  --scattering 0 --absorption 0 5 > large
awk 'function is_tenth(count) { return count > 9988000 && count < 10012000 }
  NR == 2 { ok = $5 == 100000001 && is_tenth($6) && is_tenth($7) } END { exit !ok }' large
