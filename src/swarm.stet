// The fast walk. Photons step together in vector lanes, and a fresh one takes over as soon as one
// has finished. A photon draws the same flights whatever the thickness, so it draws them once and
// goes through up to eight walls at a time.
part proofs/swarm

import masks
import parallel
import ./chance { Count, Sequence }
import ./flights { Flights, Vectors, lane_count, slot_count }
import ./ledger { Ledger }
import ./model
import ./plain
import ./scene { Scene }
import ./tally { Batch, Tally, column_count }
import ./walks { Rows, Tick, Walks, pop_row }

const group_size = 8
type Tallies = [Tally; group_size]

// A group's scenes differ only in their walls and bases.
fn is_group(group: [Scene]) -> Bool { group.all(scene => scene.is_like(group[0])) }

// One core's work on a batch. Each vector has `n` photons in it.
type Swarm<n> {
  walking: Walks<n>,
  flying: Flights,
  fresh: Flights,  // The photons that are next to be launched.
  book: Ledger,
}

// Launches a photon in each of the row's vacant slots, while there are any left.
inline fn Swarm.refill<n>(
  edit self,
  row: Size,
  edit launched: Count,
  group: [Scene],
  vectors: Vectors,
  batch: Batch,
  tick: Tick,
) {
  spec rows = vectors * (lane_count / n)
  require row < slot_count / n, group.size > 0
  proved require is_group(group) and @is_in_order(group, batch, launched, rows, tick)
  proved require row < rows and @walking.lists(row, tick)
  claim @is_in_order(group, batch, launched, rows, tick) and launched >= old launched
  claim has_same_steps(@book, (old self).book)
  claim launched == batch.count or @walking.is_busy(tick, row)
  claim @walking.has_other_rows_of((old self).walking, row, tick)

  var vacancies = u64(@walking.vacancies(row)), filled: u32 = 0
  spec var newcomers = range_list(0, n).map(_ => nobody)
  while vacancies != 0 and launched < batch.count {
    invariant every place in 0..64 {
      has_bit((old self).walking.vacancies(row), place)
          == (has_bit(vacancies, place) or has_bit(filled, place))
        and not (has_bit(vacancies, place) and has_bit(filled, place))
    }

    invariant are_next(newcomers, group, batch, old launched, launched)
    invariant is_waiting(@fresh, group[0], batch, launched)
    invariant @has_seated(newcomers, filled, row, group[0], batch, tick)
    invariant @walking.has_admitted(
      @flying,
      (old self).walking,
      (old self).flying,
      row,
      filled,
      tick,
    )

    place = masks.first_set_bit(vacancies)
    vacancies = masks.clear_first_set_bit(vacancies)
    if launched % slot_count == 0 {
      count = min(batch.count - launched, slot_count)
      @fresh.start(batch.seed, batch.first + launched, count, group[0].mean_free_path)
    }

    @flying.adopt(row * n + place, @fresh, launched % slot_count)
    @walking.limit_steps(row * n + place, tick, batch.max_steps)
    prove identical(@flying.flight(row * n + place), first_flight(group[0], batch, launched))
    proof one_more_newcomer(newcomers, group, batch, old launched, launched, place)
    spec newcomers = newcomers.with_item_at(place, launched)
    prove every each in 0..64 {
      has_bit(filled | (u32(1) << place), each) == (has_bit(filled, each) or each == place)
    }

    filled |= u32(1) << place
    launched += 1
  }

  @walking.launch(row, filled, tick, edit @book)
  proof refill_keeps_order(
    self,
    old self,
    newcomers,
    filled,
    group,
    batch,
    old launched,
    launched,
    rows,
    row,
    tick,
  )
  prove launched == batch.count or has_bit(filled, 0) or (old self).walking.is_busy(tick, row)
  prove if has_bit(filled, 0) { @walking.is_walking(tick, row, 0) }
}

// Returns none if rounding carries a photon well outside the globe. That would take it hundreds of
// steps out there, each with an even chance of escape.
simd fn follow_in_lanes<n>(group: [Scene], batch: Batch) -> Tallies? {
  require 1 <= group.size <= lane_count / n
  proved require is_group(group)
  claim if result is some(counts) { are_tallies(counts, group, batch) }
  claim terminates

  lantern = group[0]
  var swarm = Swarm<n> { walking: Walks<n>(), flying: Flights(), fresh: Flights(), book: Ledger() }
  for lane in 0..group.size * n { swarm.walking.set_wall(lane, group[lane / n]) }

  vectors: Vectors = min(batch.count, slot_count).ceil_div(lane_count)
  var launched: Count = 0, tick: Tick = 0
  var vacant_rows = masks.bitmask_x64(row => row * n < vectors * lane_count)

  // A flight from near a surface, or from the flame, can't be left to `drift`.
  var exposed_rows: u64 = 0
  spec rows = vectors * (lane_count / n)
  proof empty_swarm_is_in_order(swarm, group, batch, rows)
  loop {
    // What's booked, and what the walks under way will add, is the model's tally of `launched`.
    invariant swarm.is_in_order(group, batch, launched, rows, tick)
    decreases steps_to_go<n>(swarm.book, group, batch, group.size)

    spec earlier = swarm.book
    while vacant_rows != 0 {
      invariant swarm.is_marked(lantern, batch, launched, rows, tick, vacant_rows, exposed_rows)

      row = pop_row<n>(edit vacant_rows)
      swarm.refill(row, edit launched, group, vectors, batch, tick)
      exposed_rows |= u64(1) << row
    }

    if not swarm.book.has_walks() { break }
    spec (before, last_tick) = (swarm, tick)
    Rows { vacant, exposed } = match lantern.shape {
      :globe => try swarm.walking.step_in_globe(
        edit swarm.flying,
        edit swarm.book,
        edit tick,
        vectors,
        exposed_rows,
        lantern,
      )
      :cylinder => swarm.walking.step_in_cylinder(
        edit swarm.flying,
        edit swarm.book,
        edit tick,
        vectors,
        exposed_rows,
        lantern,
      )
    }

    (vacant_rows, exposed_rows) = (vacant, exposed)
    proof tick_keeps_balance(swarm, before, group, batch, launched, rows, tick, last_tick)
    proof steps_are_bounded(swarm, group, batch, launched, rows, tick, group.size)
    proof tick_takes_a_step(swarm.book, earlier, before, group, batch, launched, rows, last_tick)
  }

  proof idle_swarm_has_booked_all(swarm, group, batch, launched, rows, tick, exposed_rows)
  spec done = swarm.book
  swarm.book.turn_page()
  var counts = [Tally {}; group_size]
  for lane in 0..group.size * n {
    invariant every wall in 0..group.size {
      every column in 0..column_count {
        counts[wall].column(column)
          == booked_in(done, wall * n, (lane - wall * n).clamp(0, n), column)
      }
    }

    counts[lane / n].add(swarm.book.tally(lane))
  }

  counts
}

fn follow_in_widest_lanes(group: [Scene], batch: Batch) -> Tallies? {
  require 1 <= group.size <= group_size
  proved require is_group(group)
  claim if result is some(counts) { are_tallies(counts, group, batch) }

  match group.size {
    1 => follow_in_lanes<16>(group, batch)
    2 => follow_in_lanes<8>(group, batch)
    3..=4 => follow_in_lanes<4>(group, batch)
    else => follow_in_lanes<2>(group, batch)
  }
}

fn follow_one_by_one(group: [Scene], batch: Batch) -> Tallies {
  require group.size <= group_size
  claim are_tallies(result, group, batch)

  var counts = [Tally {}; group_size]
  for wall, scene in group { counts[wall] = plain.follow(scene, batch) }
  counts
}

type PartSize = Int where it >= 1

// Halves the batch until its parts are small enough, and shares those among the cores.
fn follow_group(group: [Scene], batch: Batch, part_size: PartSize) -> Tallies {
  require 1 <= group.size <= group_size and is_group(group)
  claim are_tallies(result, group, batch)
  decreases batch.count

  if batch.count <= part_size {
    return follow_in_widest_lanes(group, batch) else follow_one_by_one(group, batch)
  }

  half = batch.count / 2
  early = Batch { ..batch, count: half }
  late = Batch { ..batch, first: batch.first + half, count: batch.count - half }
  (early_counts, late_counts) = parallel.both_complete(
    () => follow_group(group, early, part_size),
    () => follow_group(group, late, part_size),
  )

  var counts = early_counts
  for wall in 0..group_size { counts[wall].add(late_counts[wall]) }

  prove every scene in group {
    every column in 0..column_count {
      model.total(scene, batch, batch.count, column)
        == model.total(scene, early, half, column) + model.total(scene, late, late.count, column)
    }
  } by {
    // A photon's ending depends on its number, and not on the part that it's in.
    model.parts_add_up(scene, batch, early, late, batch.count, column)
  }

  counts
}

fn groups_of(scenes: [Scene]) -> List<[Scene]> {
  claim identical(result.flat_map(group => group), scenes)
  claim every group in result { 1 <= group.size <= group_size and is_group(group) }

  var groups = List<[Scene]>()
  runs = scenes.chunks_by(scene => scene.apart_from_wall())
  for at, alike in runs {
    invariant identical(groups.flat_map(group => group), runs[..at].flat_map(run => run))

    prove is_group(alike)
    for group in alike.chunks(group_size) {
      invariant identical(
        groups.flat_map(each => each) + _rest.remaining().flat_map(each => each),
        runs[..at].flat_map(run => run) + alike,
      )

      groups.push(group)
    }
  }

  groups
}

// Returns the counts for each scene.
pub fn follow_each(scenes: [Scene], batch: Batch) -> List<Tally> {
  claim result == plain.follow_each(scenes, batch) by {
    model.tallies_are_unique(result, plain.follow_each(scenes, batch), scenes, batch)
  }

  claim result.size == scenes.size
  claim every at, counts in result { model.is_tally(counts, scenes[at], batch) }

  groups = groups_of(scenes)

  // Lanes stand idle while a part's last photons finish, and cores do while the last parts finish.
  // This size keeps the sum of the two small.
  part_size = max(25 * batch.count.isqrt(), 1)
  tallies = parallel.filled_by(groups.size, at => follow_group(groups[at], batch, part_size))

  var counts = List<Tally>()
  for at, group in groups {
    spec done = groups[..at].flat_map(each => each)

    invariant counts.size == done.size
    invariant every wall, each in counts { model.is_tally(each, done[wall], batch) }

    counts.extend(tallies[at][..group.size])
  }

  counts
}
