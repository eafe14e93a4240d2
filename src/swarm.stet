// The fast walk. Photons step together in vector lanes, and a fresh one takes over as soon as one
// has finished. A photon draws the same flights whatever the thickness, so it draws them once and
// goes through up to eight walls at a time.
import masks
import parallel
import ./chance { Count }
import ./flights { Flights, Vectors, lane_count, slot_count }
import ./ledger { Ledger }
import ./plain
import ./scene { Scene }
import ./tally { Batch, Tally, counted }
import ./walks { Tick, Walks, pop_row }

// A group's scenes differ only in their walls.
const group_size = 8
type Tallies = [Tally; group_size]

// Each vector has `n` photons in it.
simd fn follow_in_lanes<n>(group: [Scene], batch: Batch) -> Tallies {
  require 1 <= group.size <= lane_count / n

  lantern = group[0]
  var walking = Walks<n>(), flying = Flights(), fresh = Flights(), book = Ledger()
  for lane in 0..group.size * n { walking.set_wall(lane, group[lane / n]) }

  vectors: Vectors = min(batch.count, slot_count).ceil_div(lane_count)
  var launched: Count = 0, tick: Tick = 0
  var vacant_rows = masks.bitmask_x64(row => row * n < vectors * lane_count)
  loop {
    // A flight from near a surface, or from the flame, can't be left to `drift`.
    var exposed_rows = walking.rows_at_surface()
    while vacant_rows != 0 {
      row = pop_row<n>(edit vacant_rows)
      var vacancies = u64(walking.vacancies(row)), filled: u32 = 0
      while vacancies != 0 and launched < batch.count {
        place = masks.first_set_bit(vacancies)
        vacancies = masks.clear_first_set_bit(vacancies)
        if launched % slot_count == 0 {
          count = min(batch.count - launched, slot_count)
          fresh.start(batch.seed, batch.first + launched, count, lantern.mean_free_path)
        }

        flying.adopt(row * n + place, fresh, launched % slot_count)
        walking.limit_steps(row * n + place, tick, batch.max_steps)
        filled |= u32(1) << place
        launched += 1
      }

      walking.launch(row, filled, tick, edit book)
      exposed_rows |= u64(1) << row
    }

    if not book.has_walks() { break }
    tick = tick +% 1

    // The next flights are drawn between the passes, while the processor waits for their results.
    // Each part is drawn just after the last pass that reads this flight's.
    walking.plan(flying, vectors, lantern, tick)
    crossing_rows = walking.drift(vectors, lantern, tick) | exposed_rows
    book.count_step()
    flying.draw_bits(vectors)
    ending_rows = walking.cross_hollow(flying, crossing_rows, lantern, tick)
    flying.draw_lengths(vectors, lantern.mean_free_path)
    walking.settle(flying, ending_rows, lantern, tick, edit book)
    flying.draw_headings(vectors)
    vacant_rows = ending_rows & masks.bitmask_x64(row => walking.vacancies(row) != 0)
  }

  book.turn_page()
  var counts = [Tally {}; group_size]
  for lane in 0..group.size * n { counts[lane / n].add(book.tally(lane)) }
  counts
}

type PartSize = Int where it >= 1

// Halves the batch until its parts are small enough, and shares those among the cores.
fn follow_group(group: [Scene], batch: Batch, part_size: PartSize) -> Tallies {
  require 1 <= group.size <= group_size

  if batch.count <= part_size {
    return match group.size {
      1 => follow_in_lanes<16>(group, batch)
      2 => follow_in_lanes<8>(group, batch)
      3..=4 => follow_in_lanes<4>(group, batch)
      else => follow_in_lanes<2>(group, batch)
    }
  }

  half = batch.count / 2
  early = Batch { ..batch, count: half }
  late = Batch { ..batch, first: batch.first + half, count: batch.count - half }
  (early_counts, late_counts) = parallel.both_complete(
    () => follow_group(group, early, part_size),
    () => follow_group(group, late, part_size),
  )

  var counts = early_counts
  for wall in 0..group_size { counts[wall].add(late_counts[wall]) }
  counts
}

// Returns the counts for each scene.
pub fn follow_each(scenes: [Scene], batch: Batch) -> List<Tally> {
  tested claim same as plain.follow_each
  tested claim every counts in result { counted(counts) == batch.count }
  tested claim every at, counts in result {
    if scenes[at].absorption_odds == 0 { counts.absorbed == 0 }
  }

  var groups = List<[Scene]>()
  for alike in scenes.chunks_by(scene => scene.apart_from_wall()) {
    for group in alike.chunks(group_size) { groups.push(group) }
  }

  // Lanes stand idle while a part's last photons finish, and cores do while the last parts finish.
  // This size keeps the sum of the two small.
  part_size = max(25 * batch.count.isqrt(), 1)
  tallies = parallel.map(groups, group => follow_group(group, batch, part_size))

  var counts = List<Tally>()
  for at, group in groups { counts.extend(tallies[at][..group.size]) }
  counts
}
