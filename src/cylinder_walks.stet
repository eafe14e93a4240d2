// A step of the walks in a cylinder. There's no sieve here: each row that has a walk makes its
// flights in full, so every such row counts as exposed.
part of walks

// The code for what a flight has done to a walk, and where the walk is then.
inline fn cylinder_verdict(
  from: Point,
  landing: Landing,
  collision: u32,
  scene: Scene,
) -> (u32, Point) {
  z = landing.at.z

  // Each line overrides those above it.
  var code = if landing.is_outside { ledger.through_wall(scene.band_at(z)) } else { collision }
  code = if scene.is_under_base(z) { ledger.out_the_base } else { code }
  code = if z > scene.rim { ledger.out_the_top } else { code }
  code = if from.z.is_nan() { no_fate } else { code }
  (code, Point { ..landing.at, z: if code == no_fate { z } else { nowhere } })
}

inline fn Walks.fly_lane<n>(
  self,
  flying: Flights,
  scene: Scene,
  tick: Tick,
  row: Size,
  k: Lane16,
) -> (u32, Point) {
  require row < slot_count / n

  (from, slot) = (@point(half_before(tick), row, k), row * n + k % n)
  landing = cylinder.fly(
    from,
    flying.heading(slot),
    flying.free_path[slot],
    @hollow_squared[k],
    scene.outside_squared,
    @floor[k],
  )
  collision = collision_code(scene, flying.absorption_bits[slot], @last_tick[slot] == tick)
  cylinder_verdict(from, landing, collision, scene)
}

// Makes these rows' flights, records the walks that they end, and empties those lanes.
inline fn Walks.fly_rows<n>(
  edit self,
  flying: Flights,
  rows: u64,
  scene: Scene,
  tick: Tick,
  edit book: Ledger,
) {
  proved require scene.shape is :cylinder and book.is_in_order()
  claim @has_flown(old self, flying, scene, tick, rows, 0)
  claim (old self).has_booked(book, old book, flying, scene, tick, rows, 0)

  half = half_after(tick)
  var left = rows
  while left != 0 {
    invariant is_subset(left, rows) and @has_flown(old self, flying, scene, tick, rows, left)
    invariant (old self).has_booked(book, old book, flying, scene, tick, rows, left)

    spec was_left = left
    row = pop_row<n>(edit left)
    var codes = [no_fate; lane_count], x = zeros, y = zeros, z = zeros
    for k in 0..lane_count {
      (code, to) = @fly_lane(flying, scene, tick, row, k)
      (codes[k], x[k], y[k], z[k]) = (code, to.x, to.y, to.z)
    }

    prove every k in 0..lane_count {
      identical(
        (codes[k], Point { x: x[k], y: y[k], z: z[k] }),
        (old self).fly_lane(flying, scene, tick, row, k),
      )
    }

    (@x[half][row], @y[half][row], @z[half][row]) = (x, y, z)
    @alive[row] = masks.bitmask_x16(k => not z[k].is_nan())
    prove every k in 0..lane_count { codes[k] == (old self).code(flying, scene, tick, row, k) }
    book.record(codes)
    proof row_is_booked(old self, flying, scene, tick, was_left, left, row)
  }
}

inline fn Walks.rows_with_walks<n>(self) -> u64 {
  claim every row in 0..64 { has_bit(result, row) == (@alive[row] != 0) }

  masks.bitmask_x64(row => @alive[row] != 0)
}

// Takes one step of every walk.
pub simd fn Walks.step_in_cylinder<n>(
  edit self,
  edit flying: Flights,
  edit book: Ledger,
  edit tick: Tick,
  vectors: Vectors,
  exposed_rows: u64,
  scene: Scene,
) -> Rows {
  spec rows = vectors * (lane_count / n)
  proved require @is_sound(flying, scene, rows, tick)
    and @is_booked(flying, book, scene, rows, tick)
  proved require scene.shape is :cylinder and @is_exposed(scene, rows, tick, exposed_rows)
  claim @is_sound(flying, scene, rows, tick) and @is_booked(flying, book, scene, rows, tick)
  claim @is_exposed(scene, rows, tick, result.exposed) and @is_listed(rows, tick, result.vacant)
  claim if rows > 0 and (old self).is_busy(old tick, 0) {
    @is_busy(tick, 0) or has_bit(result.vacant, 0)
  }

  claim every k in 0..lane_count {
    every column in 0..column_count {
      @account(flying, book, scene, rows, tick, k, column)
        == (old self).account(old flying, old book, scene, rows, old tick, k, column)
    }
  }

  claim every k in 0..lane_count {
    book.booked(k, 0) == (old book).booked(k, 0) + (old book).walking[k]
  }

  spec (start, flown) = (self, flying)
  tick = tick +% 1
  book.count_step()

  // The rows that have no walk are skipped, so this is what keeps their lanes empty.
  @z[half_after(tick)] = [[nowhere; lane_count]; slot_count / n]
  spec codes = range_list(0, lane_count).map(k => @codes(flying, scene, tick, k))
  @fly_rows(flying, exposed_rows, scene, tick, edit book)
  prove start.have_landed(self, flown, codes, exposed_rows, scene, rows, tick)
  flying.draw_bits(vectors)
  flying.draw_lengths(vectors, scene.mean_free_path)
  flying.draw_headings(vectors)

  exposed = @rows_with_walks()
  proof cylinder_tick_follows_model(
    start,
    flown,
    self,
    flying,
    codes,
    exposed_rows,
    exposed,
    scene,
    rows,
    old tick,
  )
  prove if rows > 0 and start.is_busy(old tick, 0) and not @is_busy(tick, 0) {
    has_bit(exposed_rows, 0) and has_bit(@vacancies(0), 0)
  }

  Rows { vacant: exposed_rows & masks.bitmask_x64(row => @vacancies(row) != 0), exposed }
}
