// Where each photon has got to in each wall. A walk is one photon's way through one wall, and has a
// vector lane to itself. A row is one vector of walks: `n` photons, each in up to `16 / n` walls.
// Lane k of a row has its photon `k % n`, in wall `k / n`.
//
// Each shape takes its steps in a part of its own.
part globe_walks, cylinder_walks
part proofs/sieve, proofs/passes, proofs/step, proofs/launch
part proofs/globe_walks, proofs/cylinder_walks

import masks { Lane16 }
import ./chance { Direction }
import ./cylinder
import ./flights { Flights, Slot, Vectors, lane_count, slot_count }
import ./geometry { Landing, moved }
import ./globe
import ./globe_geometry { Line, line_of }
import ./ledger { Ledger, no_fate }
import ./model { Flight }
import ./scene { Point, Scene }
import ./tally { Ending, StepLimit, column_count }

type Floats = [F32; lane_count]
const zeros: Floats = [0.0; lane_count]

// This is the height of a lane that has no walk. It stays a NaN, and fails every comparison.
const nowhere = F32.nan()

// Counts the steps that all of the photons take together. It wraps around.
pub type Tick = u32

// These are the bits of a float that's above any `room`. They're added to the code of a collision
// that stops a photon, so that it can also serve as a margin that no walk has.
const too_wide: u32 = 0x4000_0000

pub type Walks<n> {
  // Each step reads one half of these and writes the other, so that a row can be moved again.
  x: [[Floats; slot_count / n]; 2],
  y: [[Floats; slot_count / n]; 2],
  z: [[Floats; slot_count / n]; 2],

  // These describe the line of a flight that came near a surface, from one pass to the next.
  past_nearest: [Floats; slot_count / n],  // From its point that's nearest the center.
  miss_squared: [Floats; slot_count / n],
  length: [Floats; slot_count / n],  // Half of its chord, and later the flight's reach.

  // These are the same in every wall. The floats are kept as bits, since it's only integers that
  // the compiler can load and repeat in pairs by one instruction.
  move_x: [u32; slot_count] = [0; slot_count],
  move_y: [u32; slot_count] = [0; slot_count],
  move_z: [u32; slot_count] = [0; slot_count],
  margin: [u32; slot_count] = [0; slot_count],
  collision: [u32; slot_count] = [0; slot_count],
  pub readonly last_tick: [Tick; slot_count] = [0; slot_count],

  // Each lane's wall.
  pub readonly hollow_squared: Floats = zeros,
  pub readonly floor: Floats = zeros,
  middle: Floats = zeros,
  room: Floats = zeros,
  pub readonly flame: Floats = [nowhere; lane_count],

  // These are sets of each row's lanes, as `cross_hollow` and `settle` last left them.
  safe: [u16; 64] = [0; 64],
  pub readonly alive: [u16; 64] = [0; 64],

  widest: Floats = zeros,  // Every lane has the largest `1 - hollow_squared`.
}

pub inline fn Walks.new<n>() -> Walks<n> {
  claim result.is_set_up() and result.is_empty()
  claim every k in 0..lane_count { result.flame[k].is_nan() }

  Walks<n> {
    x: [[zeros; slot_count / n]; 2],
    y: [[zeros; slot_count / n]; 2],
    z: [[[nowhere; lane_count]; slot_count / n]; 2],
    past_nearest: [zeros; slot_count / n],
    miss_squared: [zeros; slot_count / n],
    length: [zeros; slot_count / n],
  }
}

pub inline fn Walks.set_wall<n>(edit self, lane: Lane16, scene: Scene) {
  proved require @is_set_up()
  claim @is_set_up() and @has_wall(lane, scene)
  claim every k in 0..lane_count {
    k == lane
      or (identical(@hollow_squared[k], old @hollow_squared[k])
        and identical(@floor[k], old @floor[k])
        and identical(@flame[k], old @flame[k]))
  }

  width = globe_geometry.width(scene.hollow_squared)
  @hollow_squared[lane] = scene.hollow_squared
  @floor[lane] = scene.floor
  @middle[lane] = globe_geometry.middle(scene.hollow_squared)
  @room[lane] = globe_geometry.room(scene.hollow_squared)
  @flame[lane] = scene.flame
  if width > @widest[0] { @widest = [width; lane_count] }
}

type Half = Int where 0 <= it <= 1

// Where the positions after this tick are.
inline fn half_after(tick: Tick) -> Half { Int(tick & 1) }
inline fn half_before(tick: Tick) -> Half { half_after(~tick) }

inline fn Walks.point<n>(self, half: Half, row: Size, lane: Lane16) -> Point {
  require row < slot_count / n

  Point { x: @x[half][row][lane], y: @y[half][row][lane], z: @z[half][row][lane] }
}

// A photon that's launched after this tick may take `max_steps` more.
pub inline fn Walks.limit_steps<n>(edit self, slot: Slot, tick: Tick, max_steps: StepLimit) {
  @last_tick[slot] = tick +% max_steps
}

// Starts a walk through every wall, for each of the row's photons that has a bit in `photons`.
pub inline fn Walks.launch<n>(edit self, row: Size, photons: u32, tick: Tick, edit book: Ledger) {
  require row < slot_count / n
  claim @has_placed(old self, row, photons, tick, lane_count)
  claim @has_begun(book, old book, photons)

  half = half_after(tick)
  var flames = zeros
  for k in 0..lane_count {
    invariant @has_placed(old self, row, photons, tick, k)

    is_new = photons & (u32(1) << (k % n)) != 0
    @x[half][row][k] = if is_new { 0.0 } else { @x[half][row][k] }
    @y[half][row][k] = if is_new { 0.0 } else { @y[half][row][k] }
    @z[half][row][k] = if is_new { @flame[k] } else { @z[half][row][k] }
    flames[k] = if is_new { @flame[k] } else { nowhere }
  }

  book.begin_walks(k => not flames[k].is_nan())
}

// The fate of a photon that doesn't get out.
inline fn collision_code(scene: Scene, absorption_bits: u32, is_last: Bool) -> u32 {
  otherwise = if is_last { too_wide + ledger.cut_off } else { no_fate }
  if chance.happens(scene.absorption_odds, absorption_bits) {
    too_wide + ledger.absorbed
  } else {
    otherwise
  }
}

// A set of rows has a bit for each. This takes out the first.
pub inline fn pop_row<n>(edit rows: u64) -> Int {
  claim 0 <= result < slot_count / n and has_bit(old rows, result)
  claim every row in 0..64 {
    has_bit(rows, row) == (has_bit(old rows, row) and row != result)
  }

  claim rows < old rows

  row = masks.first_set_bit(rows)
  if row >= slot_count / n { panic("there's no such row") }
  rows = masks.clear_first_set_bit(rows)
  row
}

// This has a bit for each of a row's photons that has finished in every wall.
pub inline fn Walks.vacancies<n>(self, row: masks.Lane64) -> u16 {
  claim every place in 0..64 {
    has_bit(result, place)
      == (place < n and every k in 0..lane_count {
        if k % n == place { not has_bit(@alive[row], k) }
      })
  }

  var alive = @alive[row]
  if n <= 8 { alive |= alive >> 8 }
  if n <= 4 { alive |= alive >> 4 }
  if n <= 2 { alive |= alive >> 2 }
  ~alive & u16((1 << n) - 1)
}

// The rows that need attention in the next tick. `vacant` ones have room for a photon, and
// `exposed` ones have a walk whose flight has to be worked out in full.
pub data Rows { vacant: u64, exposed: u64 }
