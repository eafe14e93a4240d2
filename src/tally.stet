// What became of the photons.
import ./chance { Count }
import ./scene { Band, band_count }

// A step is one flight, from the flame or a scattering to the next collision or the way out.
pub type StepLimit = u32 where it >= 1

// The photons to launch are those numbered `first..first + count`.
pub data Batch { seed: u64, first: Count = 0, count: Count, max_steps: StepLimit }
  where count <= Int.max_value() - first

// The first two are the ways to escape.
pub type Fate = through_wall(Band) | out_the_top | absorbed | cut_off

pub data Tally {
  glow: [Int; band_count] = [0; band_count],  // Photons that came through each band of the wall.
  out_the_top: Int = 0,
  absorbed: Int = 0,
  cut_off: Int = 0,
  steps: Int = 0,  // The total for all of the photons.
}

pub fn Tally.through_wall(self) -> Int { @glow.sum() }
pub fn Tally.escaped(self) -> Int { @through_wall() + @out_the_top }

pub fn Tally.photons(self) -> Int {
  claim result == counted(self)

  @escaped() + @absorbed + @cut_off
}

// The photons that have been counted, under any fate.
pub spec fn counted(counts: Tally) -> Int {
  counts.glow.sum() + counts.out_the_top + counts.absorbed + counts.cut_off
}

pub inline fn Tally.record(edit self, fate: Fate, steps: u32) {
  claim counted(self) == counted(old self) + 1
  claim @absorbed == old @absorbed + if fate is :absorbed { 1 } else { 0 }

  match fate {
    :through_wall(band) => @glow[band] += 1
    :out_the_top => @out_the_top += 1
    :absorbed => @absorbed += 1
    :cut_off => @cut_off += 1
  }

  @steps += steps
}

pub fn Tally.add(edit self, other: Tally) {
  claim counted(self) == counted(old self) + counted(other)
  claim @absorbed == old @absorbed + other.absorbed

  for band in 0..band_count { @glow[band] += other.glow[band] }
  @out_the_top += other.out_the_top
  @absorbed += other.absorbed
  @cut_off += other.cut_off
  @steps += other.steps
}
