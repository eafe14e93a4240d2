// What's true of the walks between ticks, and why a tick keeps every lane's account.
//
// A walk's *outlook* is how the model says that it will end. A lane's *account* is what it has
// booked, plus the outlooks of its walks. A tick only moves things from the second to the first.
part of walks

// A lane with a flame has a whole wall.
pub spec fn Walks.is_set_up<n>(self) -> Bool {
  every k in 0..lane_count {
    0.0 <= @widest[k] <= 1.0
      and identical(@widest[k], @widest[0])
      and (@flame[k].is_nan()
        or (-1.0 <= @flame[k] <= 1.0
          and identical(@wall(k), wall_of(@hollow_squared[k]))
          and globe_geometry.is_wall(@hollow_squared[k], @widest[0])))
  }
}

pub spec fn Walks.is_walking<n>(self, tick: Tick, row: Int, k: Lane16) -> Bool {
  0 <= row < slot_count / n and has_walk(@point(half_after(tick), row, k))
}

pub spec fn Walks.is_busy<n>(self, tick: Tick, row: Int) -> Bool {
  any k in 0..lane_count { @is_walking(tick, row, k) }
}

// The lanes are proved to make the model's flight from such a point.
spec fn is_in_reach(scene: Scene, at: Point) -> Bool {
  match scene.shape {
    :globe => globe_geometry.is_near(at)
    :cylinder => at.z.abs() <= 1.0
  }
}

// Each walk in the first `rows` is ready for its next flight, and the other rows aren't in use.
pub spec fn Walks.is_sound<n>(self, flying: Flights, scene: Scene, rows: Int, tick: Tick) -> Bool {
  @is_set_up()
    and 0 <= rows <= slot_count / n
    and (every row in rows..64 { @alive[row] == 0 })
    and every row in 0..rows {
      every k in 0..lane_count {
        if @is_walking(tick, row, k) {
          not @flame[k].is_nan()
            and is_in_reach(scene, @point(half_after(tick), row, k))
            and flights.is_sound(flying.flight(row * n + k % n))
            and @last_tick[row * n + k % n] != tick
        }
      }
    }
}

// The set has every row that can't be left to `drift`, which in a cylinder is any with a walk.
pub spec fn Walks.is_exposed<n>(self, scene: Scene, rows: Int, tick: Tick, set: u64) -> Bool {
  (every row in 0..64 {
    if has_bit(set, row) { row < rows }
  })
    and every row in 0..slot_count / n {
      every k in 0..lane_count {
        if row < rows and not has_bit(set, row) and @is_walking(tick, row, k) {
          scene.shape is :globe
            and globe_geometry.is_clear(@point(half_after(tick), row, k), @hollow_squared[k])
        }
      }
    }
}

// `alive` is up to date for this row.
pub spec fn Walks.lists<n>(self, row: masks.Lane64, tick: Tick) -> Bool {
  every k in 0..lane_count { has_bit(@alive[row], k) == @is_walking(tick, row, k) }
}

pub spec fn Walks.is_listed<n>(self, rows: Int, tick: Tick, set: u64) -> Bool {
  every row in 0..64 {
    if has_bit(set, row) { row < rows and @lists(row, tick) }
  }
}

pub spec fn no_walk() -> Ending { Ending { column: 0, steps: 0 } }

spec fn outlook(scene: Scene, at: Point, flight: Flight, steps_left: Int) -> Ending {
  opaque

  claim if has_walk(at) {
    result.steps >= 1 and 1 <= result.column < column_count
  } else {
    result == no_walk()
  }

  if has_walk(at) { model.ending(scene, at, flight, steps_left) } else { no_walk() }
}

spec fn Walks.outlook<n>(
  self,
  flying: Flights,
  scene: Scene,
  rows: Int,
  tick: Tick,
  row: Int,
  k: Lane16,
) -> Ending {
  if not (0 <= row < min(rows, slot_count / n)) { return no_walk() }

  slot = row * n + k % n
  outlook(
    scene.with_wall(@hollow_squared[k], @floor[k]),
    @point(half_after(tick), row, k),
    flying.flight(slot),
    @last_tick[slot] -% tick,
  )
}

spec fn Walks.outlooks<n>(
  self,
  flying: Flights,
  scene: Scene,
  rows: Int,
  tick: Tick,
  k: Lane16,
) -> [Ending] {
  opaque

  claim result.size == slot_count / n
  claim every row in 0..slot_count / n {
    result[row] == @outlook(flying, scene, rows, tick, row, k)
  }

  range_list(0, slot_count / n).map(row => @outlook(flying, scene, rows, tick, row, k))
}

spec fn under_way(endings: [Ending]) -> Int { endings.count(ending => ending.steps > 0) }
spec fn owed(endings: [Ending], column: Int) -> Int { endings.sum(ending => ending.worth(column)) }

// The ledger knows how many walks are under way.
pub spec fn Walks.is_booked<n>(
  self,
  flying: Flights,
  book: Ledger,
  scene: Scene,
  rows: Int,
  tick: Tick,
) -> Bool {
  book.is_in_order() and every k in 0..lane_count {
    book.walking[k] == under_way(@outlooks(flying, scene, rows, tick, k))
  }
}

pub spec fn Walks.account<n>(
  self,
  flying: Flights,
  book: Ledger,
  scene: Scene,
  rows: Int,
  tick: Tick,
  k: Lane16,
  column: Int,
) -> Int {
  require 0 <= column < column_count

  book.booked(k, column) + owed(@outlooks(flying, scene, rows, tick, k), column)
}

// A walk has come one step nearer to its end, and has that end's code if it's there.
spec fn is_tick(before: Ending, after: Ending, code: u32) -> Bool {
  if before.steps <= 0 {
    return before == no_walk() and after == no_walk() and code == no_fate
  }

  if before.steps == 1 {
    return after == no_walk() and code % 256 == before.column and before.column >= 1
  }

  after.column == before.column and after.steps == before.steps - 1 and code == no_fate
}

spec fn code_in(codes: [u32], rows: u64, row: Int) -> u32 {
  if 0 <= row < codes.size and has_bit(rows, row) { codes[row] } else { no_fate }
}

proof fn tick_pays_what_it_takes(
  before: [Ending],
  after: [Ending],
  codes: [u32],
  rows: u64,
  end: Int,
  column: Int,
) {
  require 0 <= end <= before.size, before.size == after.size == codes.size, column >= 0
  require every row in 0..before.size {
    is_tick(before[row], after[row], code_in(codes, rows, row))
  }

  spec paid = if column == tally.steps_column {
    under_way(before[..end])
  } else {
    endings_in(codes, rows, end, column)
  }

  claim under_way(after[..end]) + endings_in(codes, rows, end, 0) == under_way(before[..end])
  claim owed(after[..end], column) + paid == owed(before[..end], column)

  if end > 0 {
    tick_pays_what_it_takes(before, after, codes, rows, end - 1, column)
  }
}

// What the outlooks have lost is just what the ledger is given.
spec fn pays(before: [Ending], after: [Ending], codes: [u32], rows: u64) -> Bool {
  under_way(after) + endings_in(codes, rows, codes.size, 0) == under_way(before)
    and owed(after, 0) + under_way(before) == owed(before, 0)
    and every column in 1..column_count {
      owed(after, column) + endings_in(codes, rows, codes.size, column) == owed(before, column)
    }
}

proof fn ticks_pay(before: [Ending], after: [Ending], codes: [u32], rows: u64) {
  require before.size == after.size == codes.size
  require every row in 0..before.size {
    is_tick(before[row], after[row], code_in(codes, rows, row))
  }

  claim pays(before, after, codes, rows)

  tick_pays_what_it_takes(before, after, codes, rows, codes.size, 0)
  prove every column in 1..column_count {
    owed(after, column) + endings_in(codes, rows, codes.size, column) == owed(before, column)
  } by {
    tick_pays_what_it_takes(before, after, codes, rows, codes.size, column)
  }
}

proof fn short_flight_ends_alike(
  scene: Scene,
  at: Point,
  sequence: chance.Sequence,
  steps_left: Int,
) {
  require is_in_reach(scene, at)

  spec flight = model.draw(sequence, scene.mean_free_path)
  claim outlook(scene, at, flights.short_draw(sequence, scene.mean_free_path), steps_left)
    == model.ending(scene, at, flight, steps_left)

  if scene.shape is :globe {
    globe_geometry.shortening_changes_nothing(
      at, flight.heading, flight.free_path, scene.hollow_squared,
    )
  }
}

proof fn step_is_tick(turn: Turn, from: Point, to: Point, code: u32, tick: Tick, last_tick: Tick) {
  spec scene = turn.scene.with_wall(turn.wall.hollow_squared, turn.floor)
  spec next = flights.short_draw(turn.flight.later, turn.scene.mean_free_path)
  spec steps_left = last_tick -% tick

  require turn.is_step(from, to, code), not has_walk(to) or is_in_reach(turn.scene, to)
  require turn.is_last == (last_tick == tick +% 1)
  require if has_walk(from) { 0.0 <= turn.wall.hollow_squared < 1.0 and last_tick != tick }

  claim is_tick(
    outlook(scene, from, turn.flight, steps_left),
    outlook(scene, to, next, last_tick -% (tick +% 1)),
    code,
  )
  claim if has_walk(to) { has_walk(from) and last_tick != tick +% 1 }

  prove if last_tick != tick { last_tick -% (tick +% 1) == steps_left - 1 }
  if has_walk(to) {
    short_flight_ends_alike(scene, to, turn.flight.later, steps_left - 1)
  }
}

spec fn Walks.turn<n>(
  self,
  flying: Flights,
  scene: Scene,
  tick: Tick,
  row: Size,
  k: Lane16,
) -> Turn {
  require row < slot_count / n

  slot = row * n + k % n
  Turn {
    flight: flying.flight(slot),
    is_last: @last_tick[slot] == tick,
    wall: @wall(k),
    floor: @floor[k],
    widest: @widest[slot % lane_count],
    scene,
  }
}

spec fn has_drawn_next(flying: Flights, flown: Flights, scene: Scene, slots: Int) -> Bool {
  every slot in 0..min(slots, slot_count) {
    identical(
      flying.flight(slot),
      flights.short_draw(flown.flight(slot).later, scene.mean_free_path),
    )
  }
}
