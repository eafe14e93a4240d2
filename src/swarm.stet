// The fast walk. Photons step together in vector lanes, and a fresh one takes over as soon as one
// has finished. A photon draws the same flights whatever the thickness, so it draws them once and
// goes through up to eight walls at a time.
import masks
import parallel
import ./chance { Count }
import ./flights { Flights, Vectors, lane_count, slot_count }
import ./ledger { Ledger }
import ./plain
import ./scene { Scene }
import ./tally { Batch, Tally, counted }
import ./walks { Tick, Walks, pop_row }

// A group's scenes differ only in their walls.
const group_size = 8
type Tallies = [Tally; group_size]

// One core's work on a batch. Each vector has `n` photons in it.
type Swarm<n> {
  walking: Walks<n>,
  flying: Flights,
  fresh: Flights,  // The photons that are next to be launched.
  book: Ledger,
}

// Launches a photon in each of the row's vacant slots, while there are any left.
inline fn Swarm.refill<n>(
  edit self,
  row: Size,
  edit launched: Count,
  lantern: Scene,
  batch: Batch,
  tick: Tick,
) {
  require row < slot_count / n

  var vacancies = u64(@walking.vacancies(row)), filled: u32 = 0
  while vacancies != 0 and launched < batch.count {
    place = masks.first_set_bit(vacancies)
    vacancies = masks.clear_first_set_bit(vacancies)
    if launched % slot_count == 0 {
      count = min(batch.count - launched, slot_count)
      @fresh.start(batch.seed, batch.first + launched, count, lantern.mean_free_path)
    }

    @flying.adopt(row * n + place, @fresh, launched % slot_count)
    @walking.limit_steps(row * n + place, tick, batch.max_steps)
    filled |= u32(1) << place
    launched += 1
  }

  @walking.launch(row, filled, tick, edit @book)
}

// Takes one step of every walk, and returns the rows in which some may have ended.
inline fn Swarm.step<n>(
  edit self,
  vectors: Vectors,
  exposed_rows: u64,
  lantern: Scene,
  tick: Tick,
) -> u64 {
  // The next flights are drawn between the passes, while the processor waits for their results.
  // Each part is drawn just after the last pass that reads this flight's.
  @walking.plan(@flying, vectors, lantern, tick)
  crossing_rows = @walking.drift(vectors, lantern, tick) | exposed_rows
  @book.count_step()
  @flying.draw_bits(vectors)
  ending_rows = @walking.cross_hollow(@flying, crossing_rows, lantern, tick)
  @flying.draw_lengths(vectors, lantern.mean_free_path)
  @walking.settle(@flying, ending_rows, lantern, tick, edit @book)
  @flying.draw_headings(vectors)
  ending_rows
}

// Returns none if rounding carries a photon well outside the globe. That would take it hundreds of
// steps out there, each with an even chance of escape.
simd fn follow_in_lanes<n>(group: [Scene], batch: Batch) -> Tallies? {
  require 1 <= group.size <= lane_count / n

  lantern = group[0]
  var swarm = Swarm<n> { walking: Walks<n>(), flying: Flights(), fresh: Flights(), book: Ledger() }
  for lane in 0..group.size * n { swarm.walking.set_wall(lane, group[lane / n]) }

  vectors: Vectors = min(batch.count, slot_count).ceil_div(lane_count)
  var launched: Count = 0, tick: Tick = 0
  var vacant_rows = masks.bitmask_x64(row => row * n < vectors * lane_count)

  // A flight from near a surface, or from the flame, can't be left to `drift`.
  var exposed_rows: u64 = 0
  loop {
    while vacant_rows != 0 {
      row = pop_row<n>(edit vacant_rows)
      swarm.refill(row, edit launched, lantern, batch, tick)
      exposed_rows |= u64(1) << row
    }

    if not swarm.book.has_walks() { break }
    tick = tick +% 1

    ending_rows = swarm.step(vectors, exposed_rows, lantern, tick)
    vacant_rows = ending_rows & masks.bitmask_x64(row => swarm.walking.vacancies(row) != 0)
    exposed_rows = swarm.walking.rows_at_surface()
    if swarm.walking.has_stray(exposed_rows, tick) { return none }
  }

  swarm.book.turn_page()
  var counts = [Tally {}; group_size]
  for lane in 0..group.size * n { counts[lane / n].add(swarm.book.tally(lane)) }
  counts
}

fn follow_in_widest_lanes(group: [Scene], batch: Batch) -> Tallies? {
  require 1 <= group.size <= group_size

  match group.size {
    1 => follow_in_lanes<16>(group, batch)
    2 => follow_in_lanes<8>(group, batch)
    3..=4 => follow_in_lanes<4>(group, batch)
    else => follow_in_lanes<2>(group, batch)
  }
}

fn follow_one_by_one(group: [Scene], batch: Batch) -> Tallies {
  require group.size <= group_size

  var counts = [Tally {}; group_size]
  for wall, scene in group { counts[wall] = plain.follow(scene, batch) }
  counts
}

type PartSize = Int where it >= 1

// Halves the batch until its parts are small enough, and shares those among the cores.
fn follow_group(group: [Scene], batch: Batch, part_size: PartSize) -> Tallies {
  require 1 <= group.size <= group_size

  if batch.count <= part_size {
    return follow_in_widest_lanes(group, batch) else follow_one_by_one(group, batch)
  }

  half = batch.count / 2
  early = Batch { ..batch, count: half }
  late = Batch { ..batch, first: batch.first + half, count: batch.count - half }
  (early_counts, late_counts) = parallel.both_complete(
    () => follow_group(group, early, part_size),
    () => follow_group(group, late, part_size),
  )

  var counts = early_counts
  for wall in 0..group_size { counts[wall].add(late_counts[wall]) }
  counts
}

// Returns the counts for each scene.
pub fn follow_each(scenes: [Scene], batch: Batch) -> List<Tally> {
  tested claim same as plain.follow_each
  tested claim every counts in result { counted(counts) == batch.count }
  tested claim every at, counts in result {
    if scenes[at].absorption_odds == 0 { counts.absorbed == 0 }
  }

  var groups = List<[Scene]>()
  for alike in scenes.chunks_by(scene => scene.apart_from_wall()) {
    for group in alike.chunks(group_size) { groups.push(group) }
  }

  // Lanes stand idle while a part's last photons finish, and cores do while the last parts finish.
  // This size keeps the sum of the two small.
  part_size = max(25 * batch.count.isqrt(), 1)
  tallies = parallel.map(groups, group => follow_group(group, batch, part_size))

  var counts = List<Tally>()
  for at, group in groups { counts.extend(tallies[at][..group.size]) }
  counts
}
