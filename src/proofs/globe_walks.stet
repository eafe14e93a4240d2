// Why a tick in a globe takes the model's step in every lane.
part of walks

spec fn Walks.has_checked<n>(self, tick: Tick, rows: u64, left: u64) -> Bool {
  every row in 0..slot_count / n {
    every k in 0..lane_count {
      if has_bit(rows, row) and not has_bit(left, row) {
        not globe_geometry.is_stray(@point(half_after(tick), row, k))
      }
    }
  }
}

proof fn stop_is_near(turn: Turn, from: Point, to: Point, code: u32) {
  require turn.scene.shape is :globe, turn.is_step(from, to, code), has_walk(to)
  claim if globe_geometry.is_clear(to, turn.wall.hollow_squared)
      or not globe_geometry.is_stray(to) {
    globe_geometry.is_near(to)
  }

  if not globe_geometry.is_stray(to) { globe_geometry.no_stray_is_near(to) }
}

// The lane has taken the model's step, and is marked for the next tick if it's near a surface.
spec fn Walks.has_stepped<n>(
  self,
  lane: Lane,
  code: u32,
  flying: Flights,
  scene: Scene,
  tick: Tick,
  row: Size,
  k: Lane16,
  settles: Bool,
) -> Bool {
  require row < slot_count / n

  from = @lane(tick, row, k).from
  @turn(flying, scene, tick, row, k).is_step(from, lane.to, code)
    and (if settles {
      lane.is_alive == has_walk(lane.to)
    } else {
      has_walk(lane.to) == has_walk(from)
    })
    and (not has_walk(lane.to)
      or (lane.is_alive and not lane.is_safe)
      or globe_geometry.is_clear(lane.to, @hollow_squared[k]))
}

// Every lane is as `settle` should find it, and `codes` has what that will book.
spec fn Walks.have_sifted<n>(
  self,
  now: Walks<n>,
  flown: Flights,
  codes: [[u32]],
  crossing: u64,
  ending: u64,
  scene: Scene,
  rows: Int,
  tick: Tick,
) -> Bool {
  every row in 0..min(rows, slot_count / n) {
    every k in 0..lane_count {
      (turn, start) = (@turn(flown, scene, tick, row, k), @lane(tick, row, k))
      identical(now.lane(tick, row, k), turn.sieved(start, has_bit(crossing, row), false))
        and @has_code(flown, codes, crossing, ending, scene, tick, row, k)
    }
  }
}

// The same, once it has run.
spec fn Walks.have_sieved<n>(
  self,
  now: Walks<n>,
  flown: Flights,
  codes: [[u32]],
  crossing: u64,
  ending: u64,
  scene: Scene,
  rows: Int,
  tick: Tick,
) -> Bool {
  every row in 0..min(rows, slot_count / n) {
    every k in 0..lane_count {
      (turn, start) = (@turn(flown, scene, tick, row, k), @lane(tick, row, k))
      identical(
        now.lane(tick, row, k),
        turn.sieved(start, has_bit(crossing, row), has_bit(ending, row)),
      ) and @has_code(flown, codes, crossing, ending, scene, tick, row, k)
    }
  }
}

spec fn Walks.has_code<n>(
  self,
  flown: Flights,
  codes: [[u32]],
  crossing: u64,
  ending: u64,
  scene: Scene,
  tick: Tick,
  row: Size,
  k: Lane16,
) -> Bool {
  require row < slot_count / n

  (turn, start) = (@turn(flown, scene, tick, row, k), @lane(tick, row, k))
  turn.may_skip(start, has_bit(crossing, row), has_bit(ending, row))
    and k < codes.size
    and code_in(codes[k], ending, row) == turn.code(start, has_bit(ending, row))
}

proof fn globe_tick_follows_model<n>(
  start: Walks<n>,
  flown: Flights,
  now: Walks<n>,
  flying: Flights,
  codes: [[u32]],
  crossing: u64,
  ending: u64,
  exposed: u64,
  scene: Scene,
  rows: Int,
  earlier: Tick,
) {
  spec tick = earlier +% 1

  require scene.shape is :globe
  require start.is_sound(flown, scene, rows, earlier),
    has_drawn_next(flying, flown, scene, rows * n)
  require start.have_sieved(now, flown, codes, crossing, ending, scene, rows, tick)
  require codes.size == lane_count, every each in codes { each.size == slot_count / n }
  require identical(
    (now.hollow_squared, now.middle, now.room, now.flame, now.widest, now.last_tick),
    (start.hollow_squared, start.middle, start.room, start.flame, start.widest, start.last_tick),
  )
  require identical(now.floor, start.floor)
  require every row in rows..64 { now.alive[row] == 0 and not has_bit(ending, row) }
  require exposed == now.rows_at_surface(), now.has_checked(tick, exposed, 0)

  claim now.is_sound(flying, scene, rows, tick)
  claim now.is_exposed(scene, rows, tick, exposed), now.is_listed(rows, tick, ending)
  claim if rows > 0 and start.is_busy(earlier, 0) and not now.is_busy(tick, 0) {
    has_bit(ending, 0)
  }

  claim every k in 0..lane_count {
    pays(
      start.outlooks(flown, scene, rows, earlier, k),
      now.outlooks(flying, scene, rows, tick, k),
      codes[k],
      ending,
    )
  } by {
    ticks_pay(
      start.outlooks(flown, scene, rows, earlier, k),
      now.outlooks(flying, scene, rows, tick, k),
      codes[k],
      ending,
    )
  }

  prove half_before(tick) == half_after(earlier)
  prove every row in 0..rows {
    every k in 0..lane_count {
      start.has_stepped(
        now.lane(tick, row, k),
        code_in(codes[k], ending, row),
        flown,
        scene,
        tick,
        row,
        k,
        has_bit(ending, row),
      )
    }
  } by {
    sieve_takes_step(
      start.turn(flown, scene, tick, row, k),
      start.lane(tick, row, k),
      has_bit(crossing, row),
      has_bit(ending, row),
    )
  }

  prove now.is_exposed(scene, rows, tick, exposed)
  prove every row in 0..rows {
    every k in 0..lane_count {
      if now.is_walking(tick, row, k) {
        globe_geometry.is_near(now.point(half_after(tick), row, k))
      }
    }
  } by {
    stop_is_near(
      start.turn(flown, scene, tick, row, k),
      start.lane(tick, row, k).from,
      now.lane(tick, row, k).to,
      code_in(codes[k], ending, row),
    )
  }

  prove every row in 0..rows {
    every k in 0..lane_count {
      is_tick(
        start.outlook(flown, scene, rows, earlier, row, k),
        now.outlook(flying, scene, rows, tick, row, k),
        code_in(codes[k], ending, row),
      )
        and (not now.is_walking(tick, row, k)
          or (start.is_walking(earlier, row, k) and now.last_tick[row * n + k % n] != tick))
    }
  } by {
    step_is_tick(
      start.turn(flown, scene, tick, row, k),
      start.lane(tick, row, k).from,
      now.lane(tick, row, k).to,
      code_in(codes[k], ending, row),
      earlier,
      now.last_tick[row * n + k % n],
    )
  }
}
