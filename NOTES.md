# Notes

## Open questions
- SPEC.md doesn't say whether light that leaves by the lantern's open top is part of its glow. Here
  it counts as escaped, but not toward brightness or evenness.
- SPEC.md has a fresh photon take over a lane whenever one finishes. Here a photon goes through up to
  eight walls at once, and is replaced when it has finished in all of them. Is that close enough? A
  run with one very thick wall can take twice as long as it would with that wall in a run of its own.
- With enough photons, the small errors that README.md lists under "How exact it is" outgrow the
  noise, which breaks rule 4. Are they acceptable? Finer sampling would change every seed's counts, a
  tighter limit on detail would refuse more lanterns, and 64-bit positions would halve the lanes.

## Rules that must always hold
1. Every photon that I launch is counted exactly once: as escaped, absorbed or cut off.
2. The same seed gives me exactly the same counts, whether the photons go many at a time or one by one.
3. A material that absorbs nothing never records an absorption.
4. The prediction follows the physics: where there's an exact answer, the counts agree with it to
   within their random noise.
5. A lantern that can't be built, or can't be simulated accurately, is refused with a reason. I never
   get numbers for it.

## Other rules
- A wall must be at least 1/200,000 of the diameter. So must the mean distance between collisions, and
  the cap that's sliced off, if there is one. SPEC.md gives no such limit, but below it the rounding of
  32-bit positions would skew the answer. A figure that's exactly on the limit is accepted.
- The chance that a collision absorbs a photon is rounded to a multiple of 2^-31, so one that's
  under about 2e-10 counts as none. To keep that from adding up, `--max-steps` can't be above
  1,000,000 if absorption is under a millionth of scattering, but not 0.
- If any thickness is refused, none is tried, and the exit code is 2.
- A step is one flight. A photon that escapes or is absorbed on its last allowed step isn't cut off.
- Every thickness uses the same random sequences, so its row doesn't depend on what else is listed.
- A height equal to the diameter makes a closed globe, and no light leaves that by the top. A wall
  that's thicker than the sliced-off cap makes a flat lid, and light that comes through the lid does
  count as leaving by the top.
- Evenness is marked `~` if the brightest band has fewer than 1,000 photons, and is `-` if no light
  comes through the wall.
