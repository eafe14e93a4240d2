# Notes

## Open questions
- SPEC.md doesn't say whether light that leaves by the lantern's open top is part of its glow. Here
  it counts as escaped, but not toward brightness or evenness.

## Rules that must always hold
1. Every photon that I launch is counted exactly once: as escaped, absorbed or cut off.
2. The same seed gives me exactly the same counts, whether the photons go many at a time or one by one.
3. A material that absorbs nothing never records an absorption.
4. The prediction follows the physics: where there's an exact answer, the counts agree with it to
   within their random noise.
5. A lantern that can't be built, or can't be simulated accurately, is refused with a reason. I never
   get numbers for it.
