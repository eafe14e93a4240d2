// What each pass has done to every lane, once it has got through some of its rows. `left` is the
// set of rows that it has yet to reach.
part of walks

pub spec fn is_subset(rows: u64, all: u64) -> Bool {
  every row in 0..64 {
    if has_bit(rows, row) { has_bit(all, row) }
  }
}

proof fn full_mask(lanes: u16) {
  claim (lanes < every_lane) == any k in 0..lane_count { not has_bit(lanes, k) } by bits
}

proof fn shift_in_bit(rows: u64, bit: u64) {
  require bit <= 1
  claim (rows <<% 1) + bit <= u64.max_value()
  claim every row in 0..64 {
    has_bit((rows <<% 1) + bit, row) == if row == 0 { bit == 1 } else { has_bit(rows, row - 1) }
  }
}

pub proof fn add_bit(rows: u64, bit: u64, at: Int) {
  require bit <= 1, 0 <= at < 64
  claim every row in 0..64 {
    has_bit(rows | (bit << at), row) == (has_bit(rows, row) or (row == at and bit == 1))
  }
}

spec fn Walks.wall<n>(self, k: Lane16) -> Wall {
  Wall { hollow_squared: @hollow_squared[k], middle: @middle[k], room: @room[k] }
}

spec fn Walks.plan_in<n>(self, slot: Slot) -> Plan {
  Plan {
    move_x: @move_x[slot],
    move_y: @move_y[slot],
    move_z: @move_z[slot],
    margin: @margin[slot],
    collision: @collision[slot],
  }
}

spec fn Walks.lane<n>(self, tick: Tick, row: Size, k: Lane16) -> Lane {
  require row < slot_count / n

  Lane {
    from: @point(half_before(tick), row, k),
    to: @point(half_after(tick), row, k),
    line: Line { past_nearest: @past_nearest[row][k], miss_squared: @miss_squared[row][k] },
    length: @length[row][k],
    is_safe: has_bit(@safe[row], k),
    is_alive: has_bit(@alive[row], k),
  }
}

pub spec fn Walks.has_planned<n>(
  self,
  flying: Flights,
  scene: Scene,
  tick: Tick,
  slots: flights.SlotCount,
) -> Bool {
  every slot in 0..slots {
    @plan_in(slot)
      == plan_of(flying.flight(slot), @last_tick[slot] == tick, @widest[slot % lane_count], scene)
  }
}

// Rows `first..end` have drifted, and the lowest bit of `doubtful` is for the first.
pub spec fn Walks.has_drifted<n>(
  self,
  before: Walks<n>,
  scene: Scene,
  tick: Tick,
  first: Int,
  end: Int,
  doubtful: u64,
) -> Bool {
  (every bit in 0..64 {
    if has_bit(doubtful, bit) { first + bit < end }
  })
    and every row in 0..slot_count / n {
      every k in 0..lane_count {
        if first <= row < end {
          identical(
            @lane(tick, row, k),
            before.lane(tick, row, k).drifted(before.plan_in(row * n + k % n)),
          )
            and (has_bit(doubtful, row - first)
              or is_safe(
                @lane(tick, row, k).to,
                before.margin[row * n + k % n],
                before.wall(k),
                scene,
              ))
        } else {
          identical(@lane(tick, row, k), before.lane(tick, row, k))
        }
      }
    }
}

spec fn Walks.measured<n>(self, flying: Flights, tick: Tick, row: Size, k: Lane16) -> Lane {
  require row < slot_count / n

  @lane(tick, row, k).measured(flying.heading(row * n + k % n), @wall(k))
}

spec fn Walks.has_measured<n>(
  self,
  before: Walks<n>,
  flying: Flights,
  tick: Tick,
  rows: u64,
  left: u64,
) -> Bool {
  every row in 0..slot_count / n {
    every k in 0..lane_count {
      identical(
        @lane(tick, row, k),
        if has_bit(rows, row) and not has_bit(left, row) {
          before.measured(flying, tick, row, k)
        } else {
          before.lane(tick, row, k)
        },
      )
    }
  }
}

spec fn Walks.crossed<n>(
  self,
  flying: Flights,
  scene: Scene,
  tick: Tick,
  row: Size,
  k: Lane16,
) -> Lane {
  require row < slot_count / n

  slot = row * n + k % n
  @measured(flying, tick, row, k)
    .crossed(flying.heading(slot), flying.free_path[slot], @collision[slot], @wall(k), scene)
}

pub spec fn Walks.has_crossed<n>(
  self,
  before: Walks<n>,
  flying: Flights,
  scene: Scene,
  tick: Tick,
  rows: u64,
  left: u64,
  doubtful: u64,
) -> Bool {
  is_subset(doubtful, rows) and every row in 0..slot_count / n {
    every k in 0..lane_count {
      if not has_bit(rows, row) {
        identical(@lane(tick, row, k), before.lane(tick, row, k))
      } else if has_bit(left, row) {
        identical(@lane(tick, row, k), before.measured(flying, tick, row, k))
      } else {
        identical(@lane(tick, row, k), before.crossed(flying, scene, tick, row, k))
          and (has_bit(doubtful, row) or @lane(tick, row, k).is_safe)
      }
    }
  }
}

pub spec fn Walks.has_settled<n>(
  self,
  before: Walks<n>,
  flying: Flights,
  scene: Scene,
  tick: Tick,
  rows: u64,
  left: u64,
) -> Bool {
  (every row in 0..64 {
    if not has_bit(rows, row) { @alive[row] == before.alive[row] }
  })
    and every row in 0..slot_count / n {
      every k in 0..lane_count {
        if has_bit(rows, row) and not has_bit(left, row) {
          identical(
            @lane(tick, row, k),
            before.lane(tick, row, k)
              .settled(flying.heading_z[row * n + k % n], before.collision[row * n + k % n], scene),
          )
        } else {
          identical(@lane(tick, row, k), before.lane(tick, row, k))
        }
      }
    }
}

spec fn Walks.code<n>(
  self,
  flying: Flights,
  scene: Scene,
  tick: Tick,
  row: Size,
  k: Lane16,
) -> u32 {
  require row < slot_count / n

  if scene.shape is :cylinder { return @fly_lane(flying, scene, tick, row, k).0 }
  @lane(tick, row, k).code(flying.heading_z[row * n + k % n], @collision[row * n + k % n], scene)
}

// The code that `settle` or `fly_rows` finds in one lane of every row.
spec fn Walks.codes<n>(self, flying: Flights, scene: Scene, tick: Tick, k: Lane16) -> [u32] {
  opaque

  claim result.size == slot_count / n
  claim every row in 0..slot_count / n { result[row] == @code(flying, scene, tick, row, k) }

  range_list(0, slot_count / n).map(row => @code(flying, scene, tick, row, k))
}

// How many of the first `end` codes are in `rows`, and are for this column. The steps' column
// stands for any fate.
spec fn endings_in(codes: [u32], rows: u64, end: Int, column: Int) -> Int {
  require 0 <= end <= codes.size
  claim result >= 0, if rows == 0 { result == 0 }

  if end == 0 { return 0 }
  endings_in(codes, rows, end - 1, column)
    + if has_bit(rows, end - 1) { ends_in(codes[end - 1], column) } else { 0 }
}

spec fn ends_in(code: u32, column: Int) -> Int {
  if (if column == tally.steps_column { code != no_fate } else { code % 256 == column }) {
    1
  } else {
    0
  }
}

spec fn Walks.endings<n>(
  self,
  flying: Flights,
  scene: Scene,
  tick: Tick,
  rows: u64,
  k: Lane16,
  column: Int,
) -> Int {
  endings_in(@codes(flying, scene, tick, k), rows, slot_count / n, column)
}

pub spec fn Walks.has_booked<n>(
  self,
  book: Ledger,
  before: Ledger,
  flying: Flights,
  scene: Scene,
  tick: Tick,
  rows: u64,
  left: u64,
) -> Bool {
  book.is_in_order() and every k in 0..lane_count {
    book.walking[k] + @endings(flying, scene, tick, rows, k, 0)
        == before.walking[k] + @endings(flying, scene, tick, left, k, 0)
      and book.booked(k, 0) == before.booked(k, 0)
      and every column in 1..tally.column_count {
        book.booked(k, column) + @endings(flying, scene, tick, left, k, column)
          == before.booked(k, column) + @endings(flying, scene, tick, rows, k, column)
      }
  }
}

spec fn is_popped(before: u64, after: u64, row: Int) -> Bool {
  has_bit(before, row) and every each in 0..64 {
    has_bit(after, each) == (has_bit(before, each) and each != row)
  }
}

proof fn popping_takes_ending(
  codes: [u32],
  before: u64,
  after: u64,
  row: Int,
  end: Int,
  column: Int,
) {
  require 0 <= end <= codes.size <= 64, 0 <= row < codes.size, is_popped(before, after, row)
  claim endings_in(codes, before, end, column)
    == endings_in(codes, after, end, column)
      + if row < end { ends_in(codes[row], column) } else { 0 }

  if end > 0 {
    popping_takes_ending(codes, before, after, row, end - 1, column)
  }
}

proof fn row_is_booked<n>(
  walking: Walks<n>,
  flying: Flights,
  scene: Scene,
  tick: Tick,
  before: u64,
  after: u64,
  row: Size,
) {
  require row < slot_count / n, is_popped(before, after, row)
  claim every k in 0..lane_count {
    every column in 0..tally.column_count {
      walking.endings(flying, scene, tick, before, k, column)
        == walking.endings(flying, scene, tick, after, k, column)
          + ends_in(walking.code(flying, scene, tick, row, k), column)
    }
  } by {
    popping_takes_ending(
      walking.codes(flying, scene, tick, k),
      before,
      after,
      row,
      slot_count / n,
      column,
    )
  }
}
