// Why a tick in a cylinder takes the model's step in every lane.
part of walks

// `fly_rows` has got through all of its rows but those in `left`.
spec fn Walks.has_flown<n>(
  self,
  before: Walks<n>,
  flying: Flights,
  scene: Scene,
  tick: Tick,
  rows: u64,
  left: u64,
) -> Bool {
  (every row in 0..64 {
    if not has_bit(rows, row) { @alive[row] == before.alive[row] }
  })
    and every row in 0..slot_count / n {
      every k in 0..lane_count {
        to = @point(half_after(tick), row, k)
        identical(@point(half_before(tick), row, k), before.point(half_before(tick), row, k))
          and if has_bit(rows, row) and not has_bit(left, row) {
            identical(to, before.fly_lane(flying, scene, tick, row, k).1)
              and has_bit(@alive[row], k) == has_walk(to)
          } else {
            identical(to, before.point(half_after(tick), row, k))
          }
      }
    }
}

spec fn Turn.in_cylinder(self, from: Point) -> (u32, Point) {
  collision = collision_code(@scene, @flight.absorption_bits, @is_last)
  cylinder_verdict(from, @landing(from), collision, @scene)
}

proof fn flight_takes_step(turn: Turn, from: Point) {
  spec code = turn.in_cylinder(from).0
  spec to = turn.in_cylinder(from).1

  require turn.scene.shape is :cylinder
  require not has_walk(from) or (is_in_reach(turn.scene, from) and flights.is_sound(turn.flight))

  claim turn.is_step(from, to, code), not has_walk(to) or is_in_reach(turn.scene, to)
}

// The rows in `flew` have made their flights, `codes` has what was booked, and the rest are empty.
spec fn Walks.have_landed<n>(
  self,
  now: Walks<n>,
  flown: Flights,
  codes: [[u32]],
  flew: u64,
  scene: Scene,
  rows: Int,
  tick: Tick,
) -> Bool {
  codes.size == lane_count and every row in 0..min(rows, slot_count / n) {
    every k in 0..lane_count {
      verdict = @turn(flown, scene, tick, row, k).in_cylinder(@point(half_before(tick), row, k))
      to = now.point(half_after(tick), row, k)
      if has_bit(flew, row) {
        identical(to, verdict.1)
          and code_in(codes[k], flew, row) == verdict.0
          and has_bit(now.alive[row], k) == has_walk(to)
      } else {
        not has_walk(to)
      }
    }
  }
}

proof fn cylinder_tick_follows_model<n>(
  start: Walks<n>,
  flown: Flights,
  now: Walks<n>,
  flying: Flights,
  codes: [[u32]],
  flew: u64,
  exposed: u64,
  scene: Scene,
  rows: Int,
  earlier: Tick,
) {
  spec tick = earlier +% 1

  require scene.shape is :cylinder
  require start.is_sound(flown, scene, rows, earlier), start.is_exposed(scene, rows, earlier, flew)
  require start.have_landed(now, flown, codes, flew, scene, rows, tick)
  require has_drawn_next(flying, flown, scene, rows * n)
  require every each in codes { each.size == slot_count / n }
  require identical(
    (now.hollow_squared, now.middle, now.room, now.flame, now.widest, now.last_tick),
    (start.hollow_squared, start.middle, start.room, start.flame, start.widest, start.last_tick),
  )
  require identical(now.floor, start.floor)
  require every row in rows..64 { now.alive[row] == 0 }
  require exposed == now.rows_with_walks()

  claim now.is_sound(flying, scene, rows, tick)
  claim now.is_exposed(scene, rows, tick, exposed), now.is_listed(rows, tick, flew)
  claim every k in 0..lane_count {
    pays(
      start.outlooks(flown, scene, rows, earlier, k),
      now.outlooks(flying, scene, rows, tick, k),
      codes[k],
      flew,
    )
  } by {
    ticks_pay(
      start.outlooks(flown, scene, rows, earlier, k),
      now.outlooks(flying, scene, rows, tick, k),
      codes[k],
      flew,
    )
  }

  prove half_before(tick) == half_after(earlier)
  prove every row in 0..rows {
    every k in 0..lane_count {
      (from, to) = (start.point(half_before(tick), row, k), now.point(half_after(tick), row, k))
      start.turn(flown, scene, tick, row, k).is_step(from, to, code_in(codes[k], flew, row))
        and (not has_walk(to) or is_in_reach(scene, to))
    }
  } by {
    flight_takes_step(
      start.turn(flown, scene, tick, row, k),
      start.point(half_before(tick), row, k),
    )
  }

  prove every row in 0..rows {
    every k in 0..lane_count {
      is_tick(
        start.outlook(flown, scene, rows, earlier, row, k),
        now.outlook(flying, scene, rows, tick, row, k),
        code_in(codes[k], flew, row),
      )
        and (not now.is_walking(tick, row, k)
          or (start.is_walking(earlier, row, k) and now.last_tick[row * n + k % n] != tick))
    }
  } by {
    step_is_tick(
      start.turn(flown, scene, tick, row, k),
      start.point(half_before(tick), row, k),
      now.point(half_after(tick), row, k),
      code_in(codes[k], flew, row),
      earlier,
      now.last_tick[row * n + k % n],
    )
  }
}
