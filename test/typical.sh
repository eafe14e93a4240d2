#!/bin/sh
# Runs the built program at full size. Here and in extremes.sh, unlike in the other tests, the lanes
# run as real vector instructions.
set -e

# Both walks must print the same table, with each of 8 walls accounting for 100,000 photons. What
# escapes is the glow, the top's light and the base's, which only a cylinder has a column for.
check() {
  "$PROGRAM" "$@" > lanes
  "$PROGRAM" --plain "$@" > plain
  diff lanes plain
  awk -F '  +' 'NR == 1 { for (at = 1; at <= NF; at++) column[$at] = at; next }
    function cell(heading) { return heading in column ? $column[heading] : 0 }
    /\.$/ { next }  # A footnote.
    { rows++; sub(/^ +/, "")
      if (cell("escaped") + cell("absorbed") + cell("cut off") != 100000) bad = 1
      gap = (cell("escaped") - cell("(by top)") - cell("(by base)")) / 1000 - cell("brightness")
      if (gap > 0.051 || gap < -0.051) bad = 1 }
    END { exit bad || rows != 8 }' lanes
}

check
# A seed has to keep giving the counts that it always has.
diff - lanes <<'END'
wall mm  brightness  evenness  bottom..rim  escaped  (by top)  absorbed  cut off  mean steps
      1       72.9%     53.4%     █▇▆▅▅▅▄▄    98321     25453      1679        0         7.7
      2       59.3%     61.5%     █▇▆▆▆▅▅▅    95366     36066      4634        0        19.4
      3       49.5%     65.4%     █▇▆▆▆▆▆▅    92003     42549      7997        0        33.2
      4       41.8%     66.3%     █▇▆▆▆▆▆▅    88246     46474     11754        0        48.0
      5       35.7%     67.7%     █▇▆▆▆▆▆▅    84549     48850     15451        0        63.0
      6       30.8%     68.2%     █▇▆▆▆▆▆▅    80805     50050     19195        0        78.2
      7       26.6%     66.0%     █▇▆▆▆▆▆▅    77038     50404     22962        0        93.5
      8       23.1%     65.7%     █▇▆▆▆▆▆▅    73314     50242     26686        0       108.0
END
# By default, each wall is dimmer than the last, and no photon is cut off.
awk '/^ / { if ((NR > 2 && $2 + 0 >= last) || $8 != 0) exit 1; last = $2 + 0 }' lanes

check --material porcelain --seed 18446744073709551615 --max-steps 100
awk '/^ / { if ($7 == 0 || $8 == 0) exit 1 }' lanes

check --absorption 0 --height 120
awk '/^ / { if ($7 != 0) exit 1 }' lanes

check --scattering 0 --absorption 0

"$PROGRAM" --shape globe 2 > globe
diff - globe <<'END'
wall mm  brightness  evenness  bottom..rim  escaped  (by top)  absorbed  cut off  mean steps
      2       59.3%     61.5%     █▇▆▆▆▅▅▅    95366     36066      4634        0        19.4
END

check --shape cylinder
# The owner worked out that a 2 mm wall is about 39% bright and 42% even.
awk '$1 == 2 { ok = $2 + 0 > 38 && $2 + 0 < 40 && $3 + 0 > 40 && $3 + 0 < 44 } END { exit !ok }' lanes

check --shape cylinder --material porcelain --height 300 --base 0.5 --max-steps 100
awk '/^ / { if ($7 == 0 || $8 == 0 || $9 == 0) exit 1 }' lanes

check --shape cylinder --absorption 0
awk '/^ / { if ($8 != 0) exit 1 }' lanes

check --shape cylinder --scattering 0 --absorption 0

# Only the 8 mm row of the usual porcelain run is rough, so --enough should double just that one.
"$PROGRAM" --material porcelain --enough 1000 > lanes
"$PROGRAM" --material porcelain --enough 1000 --plain | diff lanes -
awk 'NR > 1 { if ($5 != ($1 == 8 ? 200000 : 100000) || /~/) bad = 1 } END { exit bad || NR != 9 }' lanes
awk 'NR > 1 { $5 = ""; print }' lanes | tr -s ' ' > doubled
"$PROGRAM" --material porcelain 1 2 3 4 5 6 7 > thin
"$PROGRAM" --material porcelain --photons 200000 8 > thick
awk 'FNR > 1 { $1 = $1; print }' thin thick | diff doubled -
