// A step of the walks in a globe, which goes through a sieve. `drift` moves every row as if the
// wall had no surfaces, which is right for most of them. `cross_hollow` moves those that came near
// a surface again, and `settle` finds the fates in those that may have left the lantern or been
// stopped. A row is exposed if it has a walk that starts near a surface or at the flame.
//
// The arithmetic for one lane is in globe_geometry.stet, with the proof that the sieve is safe.
part of walks

// Only a margin that no walk has can meet this cap. With it, the compiler knows that there's no NaN
// for `bits` to test for.
inline fn capped_bits(value: F32) -> u32 {
  (if value < 4.0 { value } else { 4.0 }).bits()
}

// Works out the parts of this tick's flights that are the same in every wall.
inline fn Walks.plan<n>(edit self, flying: Flights, vectors: Vectors, scene: Scene, tick: Tick) {
  claim @has_planned(flying, scene, tick, vectors * lane_count)

  for vector in 0..vectors {
    for k in 0..lane_count {
      slot = vector * lane_count + k
      collision = collision_code(scene, flying.absorption_bits[slot], @last_tick[slot] == tick)

      path = flying.free_path[slot]
      @margin[slot] = capped_bits(globe_geometry.margin(path, @widest[k], F32.from_bits(collision)))
      @collision[slot] = collision
      @move_x[slot] = capped_bits(path * flying.heading_x[slot])
      @move_y[slot] = capped_bits(path * flying.heading_y[slot])
      @move_z[slot] = capped_bits(path * flying.heading_z[slot])
    }
  }
}

const every_lane: u16 = 0xffff

// Moves a row, and returns the lanes that are then well inside their walls, or have no walk.
inline fn Walks.move_row<n>(
  edit self,
  half: Half,
  row: Size,
  x: Floats,
  y: Floats,
  z: Floats,
  margin: Floats,
  rim: F32,
) -> u16 {
  require row < slot_count / n
  claim every side in 0..2 {
    every each in 0..slot_count / n {
      every k in 0..lane_count {
        identical(
          @point(side, each, k),
          if side == half and each == row {
            Point { x: x[k], y: y[k], z: z[k] }
          } else {
            (old self).point(side, each, k)
          },
        )
      }
    }
  }

  claim every k in 0..lane_count {
    has_bit(result, k)
      == (not (z[k] > rim)
        and not (globe_geometry.room_needed(
          Point { x: x[k], y: y[k], z: z[k] },
          @middle[k],
          margin[k],
        ) >= @room[k]))
  }

  var needed = zeros
  for k in 0..lane_count {
    needed[k] =
      globe_geometry.room_needed(Point { x: x[k], y: y[k], z: z[k] }, @middle[k], margin[k])
  }

  (@x[half][row], @y[half][row], @z[half][row]) = (x, y, z)
  masks.bitmask_x16(k => (not (z[k] > rim)) & (not (needed[k] >= @room[k])))
}

// Moves each walk by its free path. That's its whole step if it began well inside its wall, unless
// it's in one of the rows that this returns.
inline fn Walks.drift<n>(edit self, vectors: Vectors, scene: Scene, tick: Tick) -> u64 {
  spec rows = vectors * (lane_count / n)
  claim @has_drifted(old self, scene, tick, 0, rows, result)

  var doubtful: u64 = 0
  for row in reverse 0..vectors * (lane_count / n) {
    invariant @has_drifted(old self, scene, tick, row, rows, doubtful)

    var x = zeros, y = zeros, z = zeros, margin = zeros
    for k in 0..lane_count {
      (from, slot) = (@point(half_before(tick), row, k), row * n + k % n)
      x[k] = from.x + F32.from_bits(@move_x[slot])
      y[k] = from.y + F32.from_bits(@move_y[slot])
      z[k] = from.z + F32.from_bits(@move_z[slot])
      margin[k] = F32.from_bits(@margin[slot])
    }

    safe = @move_row(half_after(tick), row, x, y, z, margin, scene.rim)
    prove every k in 0..lane_count {
      identical(
        @lane(tick, row, k),
        (old self).lane(tick, row, k).drifted(@plan_in(row * n + k % n)),
      )
    }

    prove every k in 0..lane_count {
      has_bit(safe, k) == is_safe(@lane(tick, row, k).to, @margin[row * n + k % n], @wall(k), scene)
    }

    proof full_mask(safe)
    proof shift_in_bit(doubtful, u64(safe < every_lane))
    doubtful = (doubtful <<% 1) + u64(safe < every_lane)
  }

  doubtful
}

// Finds how each line of flight passes the hollow. This is a separate pass because one long chain
// of arithmetic would leave the processor waiting on it.
inline fn Walks.measure<n>(edit self, flying: Flights, rows: u64, tick: Tick) {
  claim @has_measured(old self, flying, tick, rows, 0)

  var left = rows
  while left != 0 {
    invariant is_subset(left, rows) and @has_measured(old self, flying, tick, rows, left)

    row = pop_row<n>(edit left)
    spec before = self
    for k in 0..lane_count {
      invariant every each in 0..slot_count / n {
        every j in 0..lane_count {
          identical(
            @lane(tick, each, j),
            if each == row and j < k {
              before.measured(flying, tick, each, j)
            } else {
              before.lane(tick, each, j)
            },
          )
        }
      }

      line = line_of(@point(half_before(tick), row, k), flying.heading(row * n + k % n))
      (@past_nearest[row][k], @miss_squared[row][k]) = (line.past_nearest, line.miss_squared)
      @length[row][k] = globe_geometry.half_chord(line.miss_squared, @hollow_squared[k])
    }
  }
}

// Makes these rows' flights again, adding any stretch across the hollow. That's a walk's whole step
// unless it's in one of the rows that this returns.
inline fn Walks.cross_hollow<n>(
  edit self,
  flying: Flights,
  rows: u64,
  scene: Scene,
  tick: Tick,
) -> u64 {
  claim @has_crossed(old self, flying, scene, tick, rows, 0, result)

  spec before = self
  @measure(flying, rows, tick)

  var left = rows, doubtful: u64 = 0
  while left != 0 {
    invariant is_subset(left, rows)
      and @has_crossed(before, flying, scene, tick, rows, left, doubtful)

    row = pop_row<n>(edit left)
    var x = zeros, y = zeros, z = zeros, margin = zeros, reach = zeros
    for k in 0..lane_count {
      slot = row * n + k % n
      reach[k] =
        globe_geometry.reach(@past_nearest[row][k], @length[row][k], flying.free_path[slot])
      to = moved(@point(half_before(tick), row, k), flying.heading(slot), reach[k])
      (x[k], y[k], z[k]) = (to.x, to.y, to.z)
      margin[k] = F32.from_bits(@collision[slot])
    }

    @length[row] = reach
    safe = @move_row(half_after(tick), row, x, y, z, margin, scene.rim)
    @safe[row] = safe
    proof full_mask(safe)
    proof add_bit(doubtful, u64(safe < every_lane), row)
    doubtful |= u64(safe < every_lane) << row
  }

  doubtful
}

// The code for what a flight has done to a walk, and the walk's new height.
inline fn globe_verdict(
  line: Line,
  reach: F32,
  height: F32,
  up: F32,
  collision: u32,
  scene: Scene,
) -> (u32, F32) {
  to_outside = line.to_outside()
  distance = if reach < to_outside { reach } else { to_outside }
  z = height + distance * up

  // Each line overrides those above it. A lane with no walk fails all three tests.
  var code = if reach < to_outside { collision } else { no_fate }
  code = if reach >= to_outside { ledger.through_wall(scene.band_at(z)) } else { code }
  code = if z > scene.rim { ledger.out_the_top } else { code }
  (code, if code == no_fate { z } else { nowhere })
}

// Records the walks in these rows that this tick's flights have ended, and empties their lanes.
inline fn Walks.settle<n>(
  edit self,
  flying: Flights,
  rows: u64,
  scene: Scene,
  tick: Tick,
  edit book: Ledger,
) {
  proved require scene.shape is :globe and book.is_in_order()
  claim @has_settled(old self, flying, scene, tick, rows, 0)
  claim (old self).has_booked(book, old book, flying, scene, tick, rows, 0)

  var left = rows
  while left != 0 {
    invariant is_subset(left, rows) and @has_settled(old self, flying, scene, tick, rows, left)
    invariant (old self).has_booked(book, old book, flying, scene, tick, rows, left)

    spec was_left = left
    row = pop_row<n>(edit left)
    var codes = [no_fate; lane_count], heights = zeros
    for k in 0..lane_count {
      (slot, height) = (row * n + k % n, @z[half_before(tick)][row][k])
      line = Line { past_nearest: @past_nearest[row][k], miss_squared: @miss_squared[row][k] }
      (codes[k], heights[k]) = globe_verdict(
        line,
        @length[row][k],
        height,
        flying.heading_z[slot],
        @collision[slot],
        scene,
      )
    }

    @z[half_after(tick)][row] = heights
    @alive[row] = masks.bitmask_x16(k => not heights[k].is_nan())
    prove every k in 0..lane_count { codes[k] == (old self).code(flying, scene, tick, row, k) }
    book.record(codes)
    proof row_is_booked(old self, flying, scene, tick, was_left, left, row)
  }
}

// The rows with a walk that has stopped too near a surface to drift from there.
inline fn Walks.rows_at_surface<n>(self) -> u64 {
  claim every row in 0..64 {
    has_bit(result, row)
      == any k in 0..lane_count { has_bit(@alive[row], k) and not has_bit(@safe[row], k) }
  }

  masks.bitmask_x64(row => @alive[row] & ~@safe[row] != 0)
}

inline fn Walks.has_stray<n>(self, rows: u64, tick: Tick) -> Bool {
  claim if not result { @has_checked(tick, rows, 0) }

  var left = rows
  while left != 0 {
    invariant is_subset(left, rows) and @has_checked(tick, rows, left)

    row = pop_row<n>(edit left)
    if masks.bitmask_x16(k => globe_geometry.is_stray(@point(half_after(tick), row, k))) != 0 {
      return true
    }
  }

  false
}

// Takes one step of every walk. Returns none if that leaves a stray.
pub inline fn Walks.step_in_globe<n>(
  edit self,
  edit flying: Flights,
  edit book: Ledger,
  edit tick: Tick,
  vectors: Vectors,
  exposed_rows: u64,
  scene: Scene,
) -> Rows? {
  spec rows = vectors * (lane_count / n)
  proved require @is_sound(flying, scene, rows, tick)
    and @is_booked(flying, book, scene, rows, tick)
  proved require scene.shape is :globe and @is_exposed(scene, rows, tick, exposed_rows)
  claim if result is not none {
    @is_sound(flying, scene, rows, tick) and @is_booked(flying, book, scene, rows, tick)
  }

  claim if result is some(next) {
    @is_exposed(scene, rows, tick, next.exposed) and @is_listed(rows, tick, next.vacant)
  }

  claim if result is some(next) and rows > 0 and (old self).is_busy(old tick, 0) {
    @is_busy(tick, 0) or has_bit(next.vacant, 0)
  }

  claim if result is not none {
    every k in 0..lane_count {
      every column in 0..column_count {
        @account(flying, book, scene, rows, tick, k, column)
          == (old self).account(old flying, old book, scene, rows, old tick, k, column)
      }
    }
  }

  claim every k in 0..lane_count {
    book.booked(k, 0) == (old book).booked(k, 0) + (old book).walking[k]
  }

  spec (start, flown) = (self, flying)
  tick = tick +% 1
  prove half_before(tick) == half_after(old tick)

  // The next flights are drawn between the passes, while the processor waits for their results.
  // Each part is drawn just after the last pass that reads this flight's.
  @plan(flying, vectors, scene, tick)
  crossing_rows = @drift(vectors, scene, tick) | exposed_rows

  book.count_step()
  flying.draw_bits(vectors)
  ending_rows = @cross_hollow(flying, crossing_rows, scene, tick)
  flying.draw_lengths(vectors, scene.mean_free_path)
  spec codes = range_list(0, lane_count).map(k => @codes(flying, scene, tick, k))
  prove start.have_sifted(self, flown, codes, crossing_rows, ending_rows, scene, rows, tick)
  @settle(flying, ending_rows, scene, tick, edit book)
  flying.draw_headings(vectors)

  exposed = @rows_at_surface()
  if @has_stray(exposed, tick) { return none }
  proof globe_tick_follows_model(
    start,
    flown,
    self,
    flying,
    codes,
    crossing_rows,
    ending_rows,
    exposed,
    scene,
    rows,
    old tick,
  )
  prove if rows > 0 and start.is_busy(old tick, 0) and not @is_busy(tick, 0) {
    has_bit(ending_rows, 0) and has_bit(@vacancies(0), 0)
  }

  Rows { vacant: ending_rows & masks.bitmask_x64(row => @vacancies(row) != 0), exposed }
}
