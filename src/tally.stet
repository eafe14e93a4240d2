// What became of the photons.
import ./chance { Count }
import ./scene { Band, band_count }

// A step is one flight, from the flame or a scattering to the next collision or the way out.
pub type StepLimit = u32 where it >= 1

// The photons to launch are those numbered `first..first + count`.
pub data Batch { seed: u64, first: Count = 0, count: Count, max_steps: StepLimit }
  where count <= Int.max_value() - first

// The first three are the ways to escape.
pub type Fate = through_wall(Band) | out_the_top | out_the_base | absorbed | cut_off

pub data Tally {
  glow: [Int; band_count] = [0; band_count],  // Photons that came through each band of the wall.
  out_the_top: Int = 0,
  out_the_base: Int = 0,
  absorbed: Int = 0,
  cut_off: Int = 0,
  steps: Int = 0,  // The total for all of the photons.
}

pub fn Tally.through_wall(self) -> Int { @glow.sum() }
pub fn Tally.escaped(self) -> Int { @through_wall() + @out_the_top + @out_the_base }

pub fn Tally.brightest_band(self) -> Int { @glow.max() else panic("there are bands") }
pub fn Tally.dimmest_band(self) -> Int { @glow.min() else panic("there are bands") }
pub fn Tally.falls_short(self, enough: Int) -> Bool { @brightest_band() < enough }

pub fn Tally.photons(self) -> Int {
  claim result == counted(self)

  @escaped() + @absorbed + @cut_off
}

// The photons that have been counted, under any fate.
pub spec fn counted(counts: Tally) -> Int {
  counts.glow.sum() + counts.out_the_top + counts.out_the_base + counts.absorbed + counts.cut_off
}

// Proofs take a tally a column at a time. The first has the steps, and each fate has one more.
pub const column_count = band_count + 5
pub const steps_column = 0
pub const top_column = band_count + 1
pub const absorbed_column = band_count + 2
pub const cut_off_column = band_count + 3
pub const base_column = band_count + 4

pub spec fn column_of(fate: Fate) -> Int {
  match fate {
    :through_wall(band) => band + 1
    :out_the_top => top_column
    :out_the_base => base_column
    :absorbed => absorbed_column
    :cut_off => cut_off_column
  }
}

pub spec fn Tally.column(self, column: Int) -> Int {
  if 1 <= column <= band_count { return @glow[column - 1] }
  match column {
    tally.steps_column => @steps
    tally.top_column => @out_the_top
    tally.base_column => @out_the_base
    tally.absorbed_column => @absorbed
    tally.cut_off_column => @cut_off
    else => 0
  }
}

// How a walk ends: the column of its fate, and the steps that it takes to get there.
pub spec data Ending { column: Int, steps: Int }

// What the walk adds to a column.
pub spec fn Ending.worth(self, column: Int) -> Int {
  if column == steps_column { @steps } else if column == @column { 1 } else { 0 }
}

pub inline fn Tally.record(edit self, fate: Fate, steps: u32) {
  claim every column in 0..column_count {
    @column(column)
      == (old self).column(column) + Ending { column: column_of(fate), steps }.worth(column)
  }

  claim counted(self) == counted(old self) + 1
  claim @absorbed == old @absorbed + if fate is :absorbed { 1 } else { 0 }

  match fate {
    :through_wall(band) => @glow[band] += 1
    :out_the_top => @out_the_top += 1
    :out_the_base => @out_the_base += 1
    :absorbed => @absorbed += 1
    :cut_off => @cut_off += 1
  }

  @steps += steps
}

pub fn Tally.add(edit self, other: Tally) {
  claim every column in 0..column_count {
    @column(column) == (old self).column(column) + other.column(column)
  }

  claim counted(self) == counted(old self) + counted(other)
  claim @absorbed == old @absorbed + other.absorbed

  for band in 0..band_count { @glow[band] += other.glow[band] }
  @out_the_top += other.out_the_top
  @out_the_base += other.out_the_base
  @absorbed += other.absorbed
  @cut_off += other.cut_off
  @steps += other.steps
}
