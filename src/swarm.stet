// The fast walk. Photons step together, one in each vector lane, and a fresh one takes over a lane
// as soon as its photon has finished.
//
// The floats here are computed in the same order as in plain.stet, which is what makes the two
// give exactly the same counts. So a change to either's arithmetic has to be made in both.
import masks { Lane64 }
import parallel
import ./chance { Count, Direction, Sequence }
import ./plain
import ./scene { Scene }
import ./tally { Batch, Fate, StepLimit, Tally, counted }

// This is several vectors' worth, so that one's square roots overlap with the next one's work.
const lane_count = 64

// What a step did to a lane's photon.
const in_flight: u32 = 0
const through_wall: u32 = 1
const out_the_top: u32 = 2
const absorbed: u32 = 3
const cut_off: u32 = 4

type Lanes {
  x: [F32; lane_count] = [0.0; lane_count],
  y: [F32; lane_count] = [0.0; lane_count],
  z: [F32; lane_count] = [0.0; lane_count],

  // The words of each photon's Sequence.
  a: [u32; lane_count] = [0; lane_count],
  b: [u32; lane_count] = [0; lane_count],
  c: [u32; lane_count] = [0; lane_count],
  d: [u32; lane_count] = [0; lane_count],

  // The flight that's been drawn.
  heading_x: [F32; lane_count] = [0.0; lane_count],
  heading_y: [F32; lane_count] = [0.0; lane_count],
  heading_z: [F32; lane_count] = [0.0; lane_count],
  free_path: [F32; lane_count] = [0.0; lane_count],
  absorption_bits: [u32; lane_count] = [0; lane_count],

  steps: [u32; lane_count] = [0; lane_count],
  outcome: [u32; lane_count] = [0; lane_count],
}

inline fn Lanes.launch(edit self, lane: Lane64, flame: F32, sequence: Sequence) {
  (@x[lane], @y[lane], @z[lane]) = (0.0, 0.0, flame)
  (@a[lane], @b[lane], @c[lane], @d[lane]) = (sequence.a, sequence.b, sequence.c, sequence.d)
  @steps[lane] = 0
}

inline fn at_least_zero(value: F32) -> F32 {
  if value > 0.0 { value } else { 0.0 }
}

// Draws every lane's next flight. This is a separate pass from `fly` because one long chain of
// arithmetic would leave the processor waiting on it.
inline fn Lanes.draw(edit self, scene: Scene) {
  for k in 0..lane_count {
    var sequence = Sequence { a: @a[k], b: @b[k], c: @c[k], d: @d[k] }
    heading = chance.direction(sequence.next())
    (@heading_x[k], @heading_y[k], @heading_z[k]) = (heading.x, heading.y, heading.z)
    @free_path[k] = chance.free_paths(sequence.next()) * scene.mean_free_path
    @absorption_bits[k] = sequence.next()
    (@a[k], @b[k], @c[k], @d[k]) = (sequence.a, sequence.b, sequence.c, sequence.d)
  }
}

// Makes every lane's flight, with no branches. A lane that has no photon flies too, and what it
// computes is ignored.
inline fn Lanes.fly(edit self, scene: Scene, max_steps: StepLimit) {
  claim if scene.absorption_odds == 0 {
    every k in 0..lane_count { @outcome[k] != absorbed }
  }

  for k in 0..lane_count {
    heading = Direction { x: @heading_x[k], y: @heading_y[k], z: @heading_z[k] }
    free_path = @free_path[k]
    is_absorbed = chance.happens(scene.absorption_odds, @absorption_bits[k])

    (x, y, z) = (@x[k], @y[k], @z[k])
    nearest = -(x * heading.x + y * heading.y + z * heading.z)
    miss_squared = x * x + y * y + z * z - nearest * nearest

    // A line that misses the hollow gets a chord of no length.
    half_chord = at_least_zero(scene.hollow_squared - miss_squared).sqrt()
    enters = at_least_zero(nearest - half_chord)
    in_hollow = at_least_zero(nearest + half_chord - enters)
    reach = if enters < free_path { free_path + in_hollow } else { free_path }

    to_outside = nearest + at_least_zero(1.0 - miss_squared).sqrt()
    reaches_outside = reach >= to_outside
    distance = if reaches_outside { to_outside } else { reach }
    new_z = z + distance * heading.z
    (@x[k], @y[k], @z[k]) = (x + distance * heading.x, y + distance * heading.y, new_z)

    steps = @steps[k] +% 1  // Only an empty lane's count can wrap.
    @steps[k] = steps

    // Each line overrides those above it.
    var outcome = if steps == max_steps { cut_off } else { in_flight }
    outcome = if is_absorbed { absorbed } else { outcome }
    outcome = if reaches_outside { through_wall } else { outcome }
    outcome = if new_z > scene.rim { out_the_top } else { outcome }
    @outcome[k] = outcome
  }
}

inline fn Lanes.fate(self, lane: Lane64, scene: Scene) -> Fate {
  match @outcome[lane] {
    swarm.through_wall => :through_wall(scene.band_at(@z[lane]))
    swarm.out_the_top => :out_the_top
    swarm.absorbed => :absorbed
    swarm.cut_off => :cut_off
    else => panic("a photon in flight has no fate yet")
  }
}

inline fn with_lane(mask: u64, lane: Lane64) -> u64 {
  claim if not has_bit(mask, lane) { result.count_ones() == mask.count_ones() + 1 } by bits

  mask | (u64(1) << lane)
}

inline fn without_lane(mask: u64, lane: Lane64) -> u64 {
  claim if has_bit(mask, lane) { result.count_ones() == mask.count_ones() - 1 } by bits

  mask & ~(u64(1) << lane)
}

// The first finished lane is busy, and the other finished lanes still are once it's been emptied.
proof fn first_is_busy(finished: u64, busy: u64, lane: Lane64) {
  require finished & busy == finished, lane == finished.trailing_zeros()
  claim has_bit(busy, lane) by bits
  claim (finished & (finished - 1)) & (busy & ~(u64(1) << lane))
    == finished & (finished - 1) by bits
}

simd fn follow_in_lanes(scene: Scene, batch: Batch) -> Tally {
  tested claim same as plain.follow
  claim counted(result) == batch.count
  claim if scene.absorption_odds == 0 { result.absorbed == 0 }

  var lanes = Lanes {}, counts = Tally {}, launched: Count = 0
  var busy: u64 = 0  // This has a bit for each lane that has a photon.
  for lane in 0..min(lane_count, batch.count) {
    invariant launched == lane and busy.count_ones() == lane
    invariant if lane < lane_count { busy >> lane == 0 }

    lanes.launch(lane, scene.flame, Sequence.of_photon(batch.seed, batch.first + launched))
    launched += 1
    busy = with_lane(busy, lane)
  }

  while busy != 0 {
    // Each photon that's been launched is either counted or in a lane.
    invariant counted(counts) + busy.count_ones() == launched

    lanes.draw(scene)
    lanes.fly(scene, batch.max_steps)

    var finished = busy & masks.bitmask_x64(k => lanes.outcome[k] != in_flight)
    while finished != 0 {
      invariant finished & busy == finished

      // A lane only empties when there's no photon left to launch.
      invariant launched == batch.count or (launched < batch.count and busy != 0)

      lane = masks.first_set_bit(finished)
      proof first_is_busy(finished, busy, lane)
      finished = masks.clear_first_set_bit(finished)
      counts.record(lanes.fate(lane, scene), lanes.steps[lane])

      if launched < batch.count {
        lanes.launch(lane, scene.flame, Sequence.of_photon(batch.seed, batch.first + launched))
        launched += 1
      } else {
        busy = without_lane(busy, lane)
      }
    }
  }

  counts
}

type PartSize = Int where it >= 1

// Lanes stand idle while a part's last photons finish, so much smaller parts would waste time.
const default_part_size = 50_000

// Halves the batch until its parts are small enough, and shares those among the cores.
pub fn follow(scene: Scene, batch: Batch, part_size: PartSize = default_part_size) -> Tally {
  claim counted(result) == batch.count
  claim if scene.absorption_odds == 0 { result.absorbed == 0 }

  if batch.count <= part_size { return follow_in_lanes(scene, batch) }

  half = batch.count / 2
  early = Batch { ..batch, count: half }
  late = Batch { ..batch, first: batch.first + half, count: batch.count - half }
  (early_counts, late_counts) = parallel.both_complete(
    () => follow(scene, early, part_size),
    () => follow(scene, late, part_size),
  )

  var counts = early_counts
  counts.add(late_counts)
  counts
}
