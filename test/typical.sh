#!/bin/sh
# Runs the built program at full size. Only here do the lanes run as real vector instructions.
set -e

# Both walks must print the same table, with each of 8 walls accounting for 100,000 photons.
check() {
  "$PROGRAM" "$@" > lanes
  "$PROGRAM" --plain "$@" > plain
  diff lanes plain
  awk '/^ / { rows++; if ($5 + $7 + $8 != 100000) bad = 1 } END { exit bad || rows != 8 }' lanes
}

check
# By default, each wall is dimmer than the last, and no photon is cut off.
awk '/^ / { if ((NR > 2 && $2 + 0 >= last) || $8 != 0) exit 1; last = $2 + 0 }' lanes

check --material porcelain --seed 18446744073709551615 --max-steps 100
awk '/^ / { if ($7 == 0 || $8 == 0) exit 1 }' lanes

check --absorption 0 --height 120
awk '/^ / { if ($7 != 0) exit 1 }' lanes

check --scattering 0 --absorption 0
