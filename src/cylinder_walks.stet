// A step of the walks in a cylinder. There's no sieve here: each row that has a walk makes its
// flights in full, so every such row counts as exposed.
part of walks

// The code for what a flight has done to a walk, and where the walk is then.
inline fn cylinder_verdict(
  from: Point,
  landing: plain.Landing,
  collision: u32,
  scene: Scene,
) -> (u32, Point) {
  z = landing.at.z

  // Each line overrides those above it.
  var code = if landing.is_outside { ledger.through_wall(scene.band_at(z)) } else { collision }
  code = if scene.is_under_base(z) { ledger.out_the_base } else { code }
  code = if z > scene.rim { ledger.out_the_top } else { code }
  code = if from.z.is_nan() { no_fate } else { code }
  (code, Point { ..landing.at, z: if code == no_fate { z } else { nowhere } })
}

inline fn Walks.fly_lane<n>(
  self,
  flying: Flights,
  scene: Scene,
  tick: Tick,
  row: Size,
  k: Lane16,
) -> (u32, Point) {
  require row < slot_count / n

  (from, slot) = (@point(half_before(tick), row, k), row * n + k % n)
  landing = cylinder.fly(
    from,
    flying.heading(slot),
    flying.free_path[slot],
    @hollow_squared[k],
    scene.outside_squared,
    @floor[k],
  )
  collision = collision_code(scene, flying.absorption_bits[slot], @last_tick[slot] == tick)
  cylinder_verdict(from, landing, collision, scene)
}

// Makes these rows' flights, records the walks that they end, and empties those lanes.
inline fn Walks.fly_rows<n>(
  edit self,
  flying: Flights,
  rows: u64,
  scene: Scene,
  tick: Tick,
  edit book: Ledger,
) {
  proved require book.is_in_order()

  half = half_after(tick)
  var left = rows
  while left != 0 {
    row = pop_row<n>(edit left)
    var codes = [no_fate; lane_count], x = zeros, y = zeros, z = zeros
    for k in 0..lane_count {
      (code, to) = @fly_lane(flying, scene, tick, row, k)
      (codes[k], x[k], y[k], z[k]) = (code, to.x, to.y, to.z)
    }

    (@x[half][row], @y[half][row], @z[half][row]) = (x, y, z)
    @alive[row] = masks.bitmask_x16(k => not z[k].is_nan())
    book.record(codes)
  }
}

// Takes one step of every walk.
pub simd fn Walks.step_in_cylinder<n>(
  edit self,
  edit flying: Flights,
  edit book: Ledger,
  edit tick: Tick,
  vectors: Vectors,
  exposed_rows: u64,
  scene: Scene,
) -> Rows {
  tick = tick +% 1
  book.count_step()

  // The rows that have no walk are skipped, so this is what keeps their lanes empty.
  @z[half_after(tick)] = [[nowhere; lane_count]; slot_count / n]
  @fly_rows(flying, exposed_rows, scene, tick, edit book)
  flying.draw_bits(vectors)
  flying.draw_lengths(vectors, scene.mean_free_path)
  flying.draw_headings(vectors)

  Rows {
    vacant: exposed_rows & masks.bitmask_x64(row => @vacancies(row) != 0),
    exposed: masks.bitmask_x64(row => @alive[row] != 0),
  }
}
