// Where each photon has got to in each wall. A walk is one photon's way through one wall, and has a
// vector lane to itself. A row is one vector of walks: `n` photons, each in up to `16 / n` walls.
// Lane k of a row has its photon `k % n`, in wall `k / n`.
//
// Positions are rounded at just the same points as in plain.stet, which is what makes the two give
// exactly the same counts. So a change to either's arithmetic has to be made in both.
import masks { Lane16 }
import ./chance
import ./flights { Flights, Slot, Vectors, lane_count, slot_count }
import ./ledger { Ledger, no_fate }
import ./scene { Scene }

type Floats = [F32; lane_count]
const zeros: Floats = [0.0; lane_count]

// This is the height of a lane that has no walk. It stays a NaN, and fails every comparison.
const nowhere = F32.nan()

// Counts the steps that all of the photons take together. It wraps around.
pub type Tick = u32

pub type Walks<n> {
  x: [F32; slot_count / n * lane_count],
  y: [F32; slot_count / n * lane_count],
  z: [F32; slot_count / n * lane_count],

  // These describe a walk's line of flight, from one pass to the next.
  // How far it's past its point nearest the center.
  past_nearest: [F32; slot_count / n * lane_count],
  miss_squared: [F32; slot_count / n * lane_count],
  length: [F32; slot_count / n * lane_count],  // Half of its chord of the hollow.

  last_tick: [Tick; slot_count] = [0; slot_count],
  collision: [u32; slot_count] = [0; slot_count],  // The fate of a photon that doesn't get out.

  // Each lane's wall.
  hollow_squared: Floats = zeros,
  flame: Floats = [nowhere; lane_count],

  alive: [u16; 64] = [0; 64],  // The lanes of each row whose walks outlasted its latest flight.
}

pub inline fn Walks.new<n>() -> Walks<n> {
  Walks<n> {
    x: [0.0; slot_count / n * lane_count],
    y: [0.0; slot_count / n * lane_count],
    z: [nowhere; slot_count / n * lane_count],
    past_nearest: [0.0; slot_count / n * lane_count],
    miss_squared: [0.0; slot_count / n * lane_count],
    length: [0.0; slot_count / n * lane_count],
  }
}

pub inline fn Walks.set_wall<n>(edit self, lane: Lane16, scene: Scene) {
  @hollow_squared[lane] = scene.hollow_squared
  @flame[lane] = scene.flame
}

// Starts a photon's walk through every wall.
pub inline fn Walks.launch<n>(edit self, slot: Slot, last_tick: Tick, edit book: Ledger) {
  @last_tick[slot] = last_tick
  at = slot / n * lane_count
  photon = u32(slot % n)
  for k in 0..lane_count {
    is_own = u32(k % n) == photon
    @x[at + k] = if is_own { 0.0 } else { @x[at + k] }
    @y[at + k] = if is_own { 0.0 } else { @y[at + k] }
    @z[at + k] = if is_own { @flame[k] } else { @z[at + k] }
  }

  book.begin_walks(k => (u32(k % n) == photon) & (not @flame[k].is_nan()))
}

// Decides what the collision at the end of each flight would do, which is the same in every wall.
pub inline fn Walks.plan<n>(
  edit self,
  flying: Flights,
  vectors: Vectors,
  scene: Scene,
  tick: Tick,
) {
  for vector in 0..vectors {
    for k in 0..lane_count {
      slot = vector * lane_count + k
      is_absorbed = chance.happens(scene.absorption_odds, flying.absorption_bits[slot])
      otherwise = if @last_tick[slot] == tick { ledger.cut_off } else { no_fate }
      @collision[slot] = if is_absorbed { ledger.absorbed } else { otherwise }
    }
  }
}

inline fn at_least_zero(value: F32) -> F32 {
  if value > 0.0 { value } else { 0.0 }
}

// A set of rows has a bit for each. This takes out the first.
pub inline fn pop_row<n>(edit rows: u64) -> Int {
  claim 0 <= result < slot_count / n

  row = masks.first_set_bit(rows)
  if row >= slot_count / n { panic("there's no such row") }
  rows = masks.clear_first_set_bit(rows)
  row
}

// Finds how each line of flight passes the hollow. This is a separate pass because one long chain
// of arithmetic would leave the processor waiting on it.
pub inline fn Walks.measure<n>(edit self, flying: Flights, rows: u64) {
  var left = rows
  while left != 0 {
    row = pop_row<n>(edit left)
    for k in 0..lane_count {
      (at, slot) = (row * lane_count + k, row * n + k % n)
      (x, y, z) = (@x[at], @y[at], @z[at])
      past = x * flying.heading_x[slot] + y * flying.heading_y[slot] + z * flying.heading_z[slot]
      miss_squared = x * x + y * y + z * z - past * past
      (@past_nearest[at], @miss_squared[at]) = (past, miss_squared)

      // A line that misses the hollow gets a chord of no length.
      @length[at] = at_least_zero(@hollow_squared[k] - miss_squared).sqrt()
    }
  }
}

// Makes the flights that have been measured, and records the walks that they end.
pub inline fn Walks.fly<n>(edit self, flying: Flights, rows: u64, scene: Scene, edit book: Ledger) {
  var left = rows
  while left != 0 {
    row = pop_row<n>(edit left)
    var codes = [no_fate; lane_count], heights = [F32(0); lane_count]
    for k in 0..lane_count {
      (at, slot) = (row * lane_count + k, row * n + k % n)
      (past, half_chord, free_path) = (@past_nearest[at], @length[at], flying.free_path[slot])
      enters = at_least_zero(-past - half_chord)
      in_hollow = at_least_zero(half_chord - past - enters)
      reach = if enters < free_path { free_path + in_hollow } else { free_path }

      to_outside = at_least_zero(1.0 - @miss_squared[at]).sqrt() - past
      distance = if reach < to_outside { reach } else { to_outside }
      @x[at] += distance * flying.heading_x[slot]
      @y[at] += distance * flying.heading_y[slot]
      z = @z[at] + distance * flying.heading_z[slot]

      // Each line overrides those above it. A lane with no walk fails all three tests.
      var code = if reach < to_outside { @collision[slot] } else { no_fate }
      code = if reach >= to_outside { ledger.through_wall(scene.band_at(z)) } else { code }
      code = if z > scene.rim { ledger.out_the_top } else { code }
      codes[k] = code
      heights[k] = if code == no_fate { z } else { nowhere }
    }

    for k in 0..lane_count { @z[row * lane_count + k] = heights[k] }
    @alive[row] = masks.bitmask_x16(k => not heights[k].is_nan())
    book.record(codes)
  }
}

// This has a bit for each of a row's photons that has finished in every wall.
pub inline fn Walks.vacancies<n>(self, row: masks.Lane64) -> u16 {
  var alive = @alive[row]
  if n <= 8 { alive |= alive >> 8 }
  if n <= 4 { alive |= alive >> 4 }
  if n <= 2 { alive |= alive >> 2 }
  ~alive & u16((1 << n) - 1)
}
