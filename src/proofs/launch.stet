// Why launching photons adds just their endings to the lanes' accounts.
part of walks

pub spec fn Walks.is_empty<n>(self) -> Bool {
  every row in 0..64 {
    @alive[row] == 0 and every k in 0..lane_count { not @is_walking(0, row, k) }
  }
}

pub spec fn Walks.has_wall<n>(self, k: Lane16, scene: Scene) -> Bool {
  identical(@hollow_squared[k], scene.hollow_squared)
    and identical(@floor[k], scene.floor)
    and identical(@flame[k], scene.flame)
}

spec fn flame_at(height: F32) -> Point { Point { x: 0.0, y: 0.0, z: height } }

// Whether these photons begin a walk in this lane of their row.
pub spec fn Walks.is_new<n>(self, photons: u32, k: Lane16) -> Bool {
  has_bit(photons, k % n) and not @flame[k].is_nan()
}

// The photons have been put at the flame, in the first `lanes` of their row.
pub spec fn Walks.has_placed<n>(
  self,
  before: Walks<n>,
  row: Int,
  photons: u32,
  tick: Tick,
  lanes: Int,
) -> Bool {
  every each in 0..slot_count / n {
    every k in 0..lane_count {
      identical(
        @point(half_after(tick), each, k),
        if each == row and k < lanes and has_bit(photons, k % n) {
          flame_at(before.flame[k])
        } else {
          before.point(half_after(tick), each, k)
        },
      )
    }
  }
}

pub spec fn Walks.has_begun<n>(self, book: Ledger, before: Ledger, photons: u32) -> Bool {
  book.is_in_order() == before.is_in_order() and every k in 0..lane_count {
    book.walking[k] == before.walking[k] + (if @is_new(photons, k) { 1 } else { 0 })
      and every column in 0..column_count { book.booked(k, column) == before.booked(k, column) }
  }
}

// The photons took vacant slots, and every other slot has kept its own.
pub spec fn Walks.has_admitted<n>(
  self,
  flying: Flights,
  before: Walks<n>,
  flown: Flights,
  row: Int,
  photons: u32,
  tick: Tick,
) -> Bool {
  (every k in 0..lane_count {
    if has_bit(photons, k % n) { not before.is_walking(tick, row, k) }
  })
    and every slot in 0..slot_count {
      if slot / n == row and has_bit(photons, slot % n) {
        flights.is_sound(flying.flight(slot)) and @last_tick[slot] != tick
      } else {
        identical(flying.flight(slot), flown.flight(slot))
          and @last_tick[slot] == before.last_tick[slot]
      }
    }
}

pub spec fn Walks.has_walls_of<n>(self, other: Walks<n>) -> Bool {
  identical(
    (@hollow_squared, @floor, @middle, @room, @flame, @widest, @alive),
    (
      other.hollow_squared,
      other.floor,
      other.middle,
      other.room,
      other.flame,
      other.widest,
      other.alive,
    ),
  )
}

pub spec fn Walks.has_other_rows_of<n>(self, other: Walks<n>, row: Int, tick: Tick) -> Bool {
  @has_walls_of(other) and every each in 0..slot_count / n {
    every k in 0..lane_count {
      each == row
        or identical(@point(half_after(tick), each, k), other.point(half_after(tick), each, k))
    }
  }
}

// How the walk will end that these photons begin in this lane, if there is one.
pub spec fn Walks.new_outlook<n>(
  self,
  flying: Flights,
  scene: Scene,
  row: Size,
  photons: u32,
  tick: Tick,
  k: Lane16,
) -> Ending {
  require row < slot_count / n

  if not @is_new(photons, k) { return no_walk() }
  slot = row * n + k % n
  outlook(
    scene.with_wall(@hollow_squared[k], @floor[k]),
    flame_at(@flame[k]),
    flying.flight(slot),
    @last_tick[slot] -% tick,
  )
}

pub proof fn launch_adds_outlooks<n>(
  walking: Walks<n>,
  flying: Flights,
  book: Ledger,
  before: Walks<n>,
  flown: Flights,
  booked: Ledger,
  scene: Scene,
  rows: Int,
  row: Size,
  photons: u32,
  tick: Tick,
) {
  require before.is_sound(flown, scene, rows, tick),
    before.is_booked(flown, booked, scene, rows, tick),
    row < rows
  require walking.has_walls_of(before),
    walking.has_admitted(flying, before, flown, row, photons, tick)
  require walking.has_placed(before, row, photons, tick, lane_count),
    walking.has_begun(book, booked, photons)
  claim walking.is_sound(flying, scene, rows, tick),
    walking.is_booked(flying, book, scene, rows, tick)
  claim every k in 0..lane_count {
    every column in 0..column_count {
      walking.account(flying, book, scene, rows, tick, k, column)
        == before.account(flown, booked, scene, rows, tick, k, column)
          + walking.new_outlook(flying, scene, row, photons, tick, k).worth(column)
    }
  }

  prove every k in 0..lane_count {
    walking.flame[k].is_nan() or globe_geometry.is_near(flame_at(walking.flame[k]))
  }

  prove every k in 0..lane_count {
    adds(
      before.outlooks(flown, scene, rows, tick, k),
      walking.outlooks(flying, scene, rows, tick, k),
      walking.new_outlook(flying, scene, row, photons, tick, k),
    )
  } by {
    one_more_outlook(
      before.outlooks(flown, scene, rows, tick, k),
      walking.outlooks(flying, scene, rows, tick, k),
      row,
      walking.new_outlook(flying, scene, row, photons, tick, k),
    )
  }
}

proof fn flame_is_near(height: F32) {
  require -1.0 <= height <= 1.0
  claim globe_geometry.is_near(flame_at(height))
}

spec fn adds(before: [Ending], after: [Ending], ending: Ending) -> Bool {
  under_way(after) == under_way(before) + (if ending.steps > 0 { 1 } else { 0 })
    and every column in 0..column_count {
      owed(after, column) == owed(before, column) + ending.worth(column)
    }
}

proof fn one_more_outlook(before: [Ending], after: [Ending], row: Int, ending: Ending) {
  require before.size == after.size, 0 <= row < before.size
  require every each in 0..before.size { each == row or after[each] == before[each] }
  require (before[row] == no_walk() and after[row] == ending)
    or (after[row] == before[row] and ending == no_walk())
  claim adds(before, after, ending)
}

// A fresh photon's outlook is its ending in that lane's own scene.
pub proof fn new_outlook_is_ending<n>(
  walking: Walks<n>,
  flying: Flights,
  lantern: Scene,
  scene: Scene,
  row: Size,
  photons: u32,
  tick: Tick,
  k: Lane16,
  seed: u64,
  photon: chance.Count,
  max_steps: StepLimit,
) {
  spec sequence = chance.Sequence.of_photon(seed, photon)

  require row < slot_count / n,
    has_bit(photons, k % n),
    walking.has_wall(k, scene),
    scene.is_like(lantern)
  require identical(
    flying.flight(row * n + k % n),
    flights.short_draw(sequence, lantern.mean_free_path),
  )
  require walking.last_tick[row * n + k % n] == tick +% max_steps

  claim walking.new_outlook(flying, lantern, row, photons, tick, k)
    == model.ending_of_photon(scene, seed, photon, max_steps)

  from = flame_at(scene.flame)
  flame_is_near(scene.flame)
  prove identical(scene.mean_free_path, lantern.mean_free_path)
  short_flight_ends_alike(
    lantern.with_wall(scene.hollow_squared, scene.floor),
    from,
    sequence,
    max_steps,
  )
  model.like_scenes_end_alike(
    scene,
    lantern,
    from,
    model.draw(sequence, scene.mean_free_path),
    max_steps,
  )
}

// With no walk under way, a lane's account is what it has booked. And the ledger knows when that
// is.
pub proof fn idle_lanes_owe_nothing<n>(
  walking: Walks<n>,
  flying: Flights,
  book: Ledger,
  scene: Scene,
  rows: Int,
  tick: Tick,
) {
  require 0 <= rows <= slot_count / n

  spec is_idle = every row in 0..rows { not walking.is_busy(tick, row) }
  claim if walking.is_booked(flying, book, scene, rows, tick)
      and every k in 0..lane_count { book.walking[k] == 0 } {
    is_idle
  }

  claim if is_idle {
    every k in 0..lane_count {
      under_way(walking.outlooks(flying, scene, rows, tick, k)) == 0
        and every column in 0..column_count {
          walking.account(flying, book, scene, rows, tick, k, column) == book.booked(k, column)
        }
    }
  }

  if is_idle {
    prove every k in 0..lane_count {
      every ending in walking.outlooks(flying, scene, rows, tick, k) { ending == no_walk() }
    }
  }
}

pub proof fn lane_is_in_credit<n>(
  walking: Walks<n>,
  flying: Flights,
  book: Ledger,
  scene: Scene,
  rows: Int,
  tick: Tick,
  k: Lane16,
) {
  require walking.is_sound(flying, scene, rows, tick),
    walking.is_booked(flying, book, scene, rows, tick)
  claim book.booked(k, 0) <= walking.account(flying, book, scene, rows, tick, k, 0)
  claim if walking.flame[k].is_nan() { book.walking[k] == 0 }

  prove every ending in walking.outlooks(flying, scene, rows, tick, k) { ending.steps >= 0 }
  prove if walking.flame[k].is_nan() {
    every ending in walking.outlooks(flying, scene, rows, tick, k) { ending.steps == 0 }
  }
}
