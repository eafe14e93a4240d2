// What each pass does to one lane, and why any way through the sieve takes the model's step.
part of walks

spec data Wall { hollow_squared: F32, middle: F32, room: F32 }

// What `plan` works out for a slot.
spec data Plan { move_x: u32, move_y: u32, move_z: u32, margin: u32, collision: u32 }

// All that the passes of one tick change, for one lane of one row.
spec data Lane { from: Point, to: Point, line: Line, length: F32, is_safe: Bool, is_alive: Bool }

spec fn has_walk(at: Point) -> Bool { not at.z.is_nan() }

spec fn wall_of(hollow_squared: F32) -> Wall {
  Wall {
    hollow_squared,
    middle: globe_geometry.middle(hollow_squared),
    room: globe_geometry.room(hollow_squared),
  }
}

spec fn plan_of(flight: Flight, is_last: Bool, widest: F32, scene: Scene) -> Plan {
  (path, collision) = (flight.free_path, collision_code(scene, flight.absorption_bits, is_last))
  Plan {
    move_x: capped_bits(path * flight.heading.x),
    move_y: capped_bits(path * flight.heading.y),
    move_z: capped_bits(path * flight.heading.z),
    margin: capped_bits(globe_geometry.margin(path, widest, F32.from_bits(collision))),
    collision,
  }
}

spec fn is_safe(at: Point, margin: u32, wall: Wall, scene: Scene) -> Bool {
  not (at.z > scene.rim)
    and not (globe_geometry.room_needed(at, wall.middle, F32.from_bits(margin)) >= wall.room)
}

spec fn Lane.drifted(self, plan: Plan) -> Lane {
  to = Point {
    x: @from.x + F32.from_bits(plan.move_x),
    y: @from.y + F32.from_bits(plan.move_y),
    z: @from.z + F32.from_bits(plan.move_z),
  }

  Lane { ..self, to }
}

spec fn Lane.measured(self, heading: Direction, wall: Wall) -> Lane {
  line = line_of(@from, heading)
  Lane { ..self, line, length: globe_geometry.half_chord(line.miss_squared, wall.hollow_squared) }
}

spec fn Lane.crossed(
  self,
  heading: Direction,
  path: F32,
  collision: u32,
  wall: Wall,
  scene: Scene,
) -> Lane {
  length = globe_geometry.reach(@line.past_nearest, @length, path)
  to = moved(@from, heading, length)
  Lane { ..self, to, length, is_safe: is_safe(to, collision, wall, scene) }
}

spec fn Lane.code(self, up: F32, collision: u32, scene: Scene) -> u32 {
  globe_verdict(@line, @length, @from.z, up, collision, scene).0
}

spec fn Lane.settled(self, up: F32, collision: u32, scene: Scene) -> Lane {
  z = globe_verdict(@line, @length, @from.z, up, collision, scene).1
  Lane { ..self, to: Point { ..@to, z }, is_alive: not z.is_nan() }
}

// What one lane's step depends on, apart from where it starts.
spec data Turn { flight: Flight, is_last: Bool, wall: Wall, floor: F32, widest: F32, scene: Scene }

spec fn Turn.plan(self) -> Plan { plan_of(@flight, @is_last, @widest, @scene) }

spec fn Turn.can_start(self, from: Point) -> Bool {
  @scene.shape is :globe
    and globe_geometry.is_near(from)
    and flights.is_sound(@flight)
    and globe_geometry.is_wall(@wall.hollow_squared, @widest)
    and identical(@wall, wall_of(@wall.hollow_squared))
}

spec fn Turn.landing(self, from: Point) -> Landing {
  (heading, path, hollow_squared) = (@flight.heading, @flight.free_path, @wall.hollow_squared)
  match @scene.shape {
    :globe => globe.fly(from, heading, path, hollow_squared)
    :cylinder => cylinder.fly(from, heading, path, hollow_squared, @scene.outside_squared, @floor)
  }
}

// The lane has the model's fate in its code, or else it's where the model has it.
spec fn Turn.is_step(self, from: Point, to: Point, code: u32) -> Bool {
  opaque
  if not has_walk(from) { return not has_walk(to) and code == no_fate }

  fate = model.fate_at(@scene, @landing(from), @flight.absorption_bits, @is_last)
  if fate != model.goes_on { return code % 256 == fate and not has_walk(to) }
  code == no_fate
    and identical(to, @landing(from).at)
    and if @scene.shape is :globe { globe_geometry.is_within(to, 8.0) } else { has_walk(to) }
}

spec fn Turn.crossed(self, lane: Lane) -> Lane {
  lane.drifted(@plan())
    .measured(@flight.heading, @wall)
    .crossed(@flight.heading, @flight.free_path, @plan().collision, @wall, @scene)
}

proof fn stop_is_too_wide(collision: u32) {
  require collision == too_wide + ledger.absorbed or collision == too_wide + ledger.cut_off
  claim 2.0 <= F32.from_bits(collision) <= 3.0
}

proof fn drift_takes_step(turn: Turn, lane: Lane) {
  spec to = lane.drifted(turn.plan()).to

  require turn.can_start(lane.from), globe_geometry.is_clear(lane.from, turn.wall.hollow_squared)
  require is_safe(to, turn.plan().margin, turn.wall, turn.scene)

  claim turn.is_step(lane.from, to, no_fate),
    globe_geometry.is_clear(to, turn.wall.hollow_squared),
    has_walk(to)

  (from, heading, path) = (lane.from, turn.flight.heading, turn.flight.free_path)
  (hollow_squared, collision) = (turn.wall.hollow_squared, turn.plan().collision)
  moves_are_whole(from, heading, path)
  prove identical(to, moved(from, heading, path))
  margin_is_whole(to, hollow_squared, path, turn.widest, collision)
  globe_geometry.stays_in_wall(from, heading, path, hollow_squared, turn.widest)
  globe_geometry.stays_inside(from, heading, path, hollow_squared)
  globe_geometry.full_flight(from, heading, path, hollow_squared)
}

proof fn moves_are_whole(from: Point, heading: Direction, path: F32) {
  require globe_geometry.is_near(from), heading.is_unit(), 0.0 <= path <= geometry.longest_path
  claim identical(F32.from_bits(capped_bits(path * heading.x)), path * heading.x)
  claim identical(F32.from_bits(capped_bits(path * heading.y)), path * heading.y)
  claim identical(F32.from_bits(capped_bits(path * heading.z)), path * heading.z)
  claim globe_geometry.is_within(moved(from, heading, path), 8.0)
}

proof fn margin_is_whole(to: Point, hollow_squared: F32, path: F32, widest: F32, collision: u32) {
  spec margin = globe_geometry.margin(path, widest, F32.from_bits(collision))

  require globe_geometry.is_within(to, 8.0),
    globe_geometry.is_wall(hollow_squared, widest),
    0.0 <= path <= geometry.longest_path
  require collision == no_fate
    or collision == too_wide + ledger.absorbed
    or collision == too_wide + ledger.cut_off
  require globe_geometry.is_well_inside(to, hollow_squared, F32.from_bits(capped_bits(margin)))

  claim collision == no_fate, globe_geometry.is_clear(to, hollow_squared)
  claim globe_geometry.is_well_inside(to, hollow_squared, globe_geometry.margin(path, widest, 0.0))

  if collision != no_fate { stop_is_too_wide(collision) }
  prove 0.0 <= margin <= 20.0
  globe_geometry.room_keeps_clear(to, hollow_squared, F32.from_bits(capped_bits(margin)))
  prove margin < 1.0
  prove collision == no_fate
  prove identical(F32.from_bits(collision), F32(0.0))
}

proof fn crossing_takes_step(turn: Turn, lane: Lane) {
  spec to = turn.crossed(lane).to

  require turn.can_start(lane.from), turn.crossed(lane).is_safe

  claim turn.is_step(lane.from, to, no_fate),
    globe_geometry.is_clear(to, turn.wall.hollow_squared),
    has_walk(to)

  (from, heading, path) = (lane.from, turn.flight.heading, turn.flight.free_path)
  (hollow_squared, collision) = (turn.wall.hollow_squared, turn.plan().collision)
  globe_geometry.full_flight(from, heading, path, hollow_squared)
  if collision != no_fate { stop_is_too_wide(collision) }
  globe_geometry.room_keeps_clear(to, hollow_squared, F32.from_bits(collision))
  globe_geometry.stays_inside(from, heading, turn.crossed(lane).length, hollow_squared)
}

proof fn settling_takes_step(turn: Turn, lane: Lane) {
  spec crossed = turn.crossed(lane)
  spec to = crossed.settled(turn.flight.heading.z, turn.plan().collision, turn.scene).to

  require turn.can_start(lane.from)

  claim turn.is_step(
    lane.from,
    to,
    crossed.code(turn.flight.heading.z, turn.plan().collision, turn.scene),
  )
  claim if has_walk(to) { identical(to, crossed.to) }

  globe_geometry.full_flight(
    lane.from, turn.flight.heading, turn.flight.free_path, turn.wall.hollow_squared,
  )
  landing = turn.landing(lane.from)
  if landing.is_outside {
    same_band(
      turn.scene,
      landing.at.z,
      lane.from.z + crossed.line.to_outside() * turn.flight.heading.z,
    )
  }
}

proof fn same_band(scene: Scene, z: F32, other: F32) {
  require z == other
  claim scene.band_at(z) == scene.band_at(other)
}

proof fn empty_lane_stays_empty(turn: Turn, lane: Lane) {
  spec crossed = turn.crossed(lane)

  require not has_walk(lane.from)

  claim not has_walk(lane.drifted(turn.plan()).to), not has_walk(crossed.to)
  claim not has_walk(crossed.settled(turn.flight.heading.z, turn.plan().collision, turn.scene).to)
  claim crossed.code(turn.flight.heading.z, turn.plan().collision, turn.scene) == no_fate

  prove crossed.line.past_nearest.is_nan()
  prove crossed.line.to_outside().is_nan()
}

// A lane after a tick in which its row did or didn't go through each of the later passes.
spec fn Turn.sieved(self, lane: Lane, crosses: Bool, settles: Bool) -> Lane {
  if not crosses { return lane.drifted(@plan()) }
  if not settles { return @crossed(lane) }
  @crossed(lane).settled(@flight.heading.z, @plan().collision, @scene)
}

spec fn Turn.code(self, lane: Lane, settles: Bool) -> u32 {
  if settles {
    @crossed(lane).code(@flight.heading.z, @plan().collision, @scene)
  } else {
    no_fate
  }
}

// A row only leaves the sieve early if this is true of all of its lanes.
spec fn Turn.may_skip(self, lane: Lane, crosses: Bool, settles: Bool) -> Bool {
  if settles { return crosses }
  if crosses { return @crossed(lane).is_safe }
  is_safe(lane.drifted(@plan()).to, @plan().margin, @wall, @scene)
    and (not has_walk(lane.from) or globe_geometry.is_clear(lane.from, @wall.hollow_squared))
}

proof fn sieve_takes_step(turn: Turn, lane: Lane, crosses: Bool, settles: Bool) {
  spec after = turn.sieved(lane, crosses, settles)

  require not has_walk(lane.from) or turn.can_start(lane.from),
    turn.may_skip(lane, crosses, settles)

  claim turn.is_step(lane.from, after.to, turn.code(lane, settles))
  claim if settles {
    after.is_alive == has_walk(after.to)
  } else {
    has_walk(after.to) == has_walk(lane.from)
  }

  claim if has_walk(after.to) and not (after.is_alive and not after.is_safe) {
    globe_geometry.is_clear(after.to, turn.wall.hollow_squared)
  }

  if not has_walk(lane.from) {
    empty_lane_stays_empty(turn, lane)
  } else if not crosses {
    drift_takes_step(turn, lane)
  } else {
    if turn.crossed(lane).is_safe { crossing_takes_step(turn, lane) }
    settling_takes_step(turn, lane)
  }
}
