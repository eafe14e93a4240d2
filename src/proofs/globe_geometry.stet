// Why the pieces in globe_geometry.stet add up to a plain flight, and why its shortcuts are safe.
part of globe_geometry

// What's left of `slack`, once the test of a point has been rounded.
const clearance = 1.4e-5

// How far Pythagoras's theorem may be off, along a line of flight.
const line_error = 1.3e-5

spec fn Line.is_bounded(self) -> Bool {
  @past_nearest.abs() <= 1.01 and @miss_squared.abs() <= 1.03
}

// The squared distance from the center, this far along the line.
spec fn Line.squared_at(self, distance: F32) -> F64 {
  beyond = F64(distance) + F64(@past_nearest)
  F64(@miss_squared) + beyond * beyond
}

proof fn line_is_bounded(from: Point, heading: Direction) {
  require is_near(from), heading.is_unit()
  claim line_of(from, heading).is_bounded()

  prove line_of(from, heading).past_nearest.abs() <= 1.01
  prove 0.0 <= from.x * from.x + from.y * from.y + from.z * from.z <= 1.01
}

proof fn flight_is_short(from: Point, heading: Direction, distance: F32) {
  spec to = moved(from, heading, distance)

  require is_near(from), heading.is_unit(), 0.0 <= distance <= 6.0, is_near(to)

  claim distance <= 2.03

  line_is_bounded(from, heading)
  line_is_bounded(to, heading)
  prove F64(distance)
    <= F64(line_of(to, heading).past_nearest) - F64(line_of(from, heading).past_nearest) + 1e-3
}

proof fn pythagoras(from: Point, heading: Direction, distance: F32) {
  spec to = moved(from, heading, distance)

  require is_near(from), heading.is_unit(), 0.0 <= distance <= 2.03, is_near(to)

  claim (distance_squared(to) - line_of(from, heading).squared_at(distance)).abs() <= line_error
}

proof fn start_is_on_line(from: Point, heading: Direction) {
  require is_near(from), heading.is_unit()
  claim (distance_squared(from) - line_of(from, heading).squared_at(0.0)).abs() <= 1e-6
}

proof fn short_of_outside(line: Line, distance: F32) {
  require line.is_bounded(), 0.0 <= distance <= 2.03, line.squared_at(distance) <= 1.0 - 9e-7
  claim distance < line.to_outside()
}

proof fn chord_is_short(line: Line, hollow_squared: F32) {
  require line.is_bounded(), 0.0 <= hollow_squared <= 1.0

  spec half = half_chord(line.miss_squared, hollow_squared)
  claim 0.0 <= half <= 1.5
  claim half == 0.0 or F64(line.miss_squared) + F64(half) * F64(half) <= F64(hollow_squared) + 5e-7
}

proof fn roots_are_apart(small: F64, large: F64) {
  require 0.0 <= small <= 1.5, 0.0 <= large <= 1.01, small * small + 3.9e-7 <= large * large
  claim small + 1.8e-7 <= large
}

proof fn short_of_hollow(line: Line, path: F32, hollow_squared: F32) {
  require line.is_bounded(), 0.0 <= path <= 3.0, 0.0 <= hollow_squared < 1.0
  require line.squared_at(0.0) >= F64(hollow_squared) + 9e-7
  require line.squared_at(path) >= F64(hollow_squared) + F64(path) * F64(path) + 9e-7

  spec half = half_chord(line.miss_squared, hollow_squared)
  claim identical(reach(line.past_nearest, half, path), path)

  chord_is_short(line, hollow_squared)
  past = line.past_nearest
  if half == 0.0 {
    no_chord_adds_nothing(past, half, path)
  } else if past >= 0.0 {
    // The hollow is behind the photon.
    prove half - past <= 0.0
    nothing_is_added(past, half, path)
  } else {
    // The hollow is ahead, and the margin shows that the flight stops short of its middle.
    prove F64(path) + F64(past) < 0.0
      or (F64(path) + F64(past)) * (F64(path) + F64(past)) <= F64(path) * F64(path)
    prove F64(path) + F64(past) < 0.0

    // So it also stops short of the near side.
    roots_are_apart(F64(half), -(F64(path) + F64(past)))
    prove path <= -past - half
  }
}

proof fn no_chord_adds_nothing(past: F32, half: F32, path: F32) {
  require past.abs() <= 1.01, half == 0.0, 0.0 <= path
  claim identical(reach(past, half, path), path)

  nothing_is_added(past, half, path)
}

proof fn nothing_is_added(past: F32, half: F32, path: F32) {
  require half - past - at_least_zero(-past - half) <= 0.0
  claim identical(reach(past, half, path), path)

  prove if path > 0.0 { identical(path + 0.0, path) }
}

spec fn off_middle(at: Point, middle: F32) -> F32 {
  at.z.mul_add(at.z, at.y.mul_add(at.y, at.x.mul_add(at.x, -middle)))
}

proof fn off_middle_is_close(at: Point, middle: F32) {
  require is_within(at, 8.0), 0.5 <= middle <= 1.0

  spec off = off_middle(at, middle)
  claim off.abs() <= 200.0
  claim if off.abs() <= 0.6 {
    is_within(at, 1.3) and (distance_squared(at) - F64(middle) - F64(off)).abs() <= 5.5e-7
  }
}

proof fn room_bounds(off: F32, margin: F32, leeway: F32) {
  require off.abs() <= 200.0, 0.0 <= margin <= 20.0, 0.0 <= leeway <= 0.5
  require not (off.mul_add(off, margin) >= leeway * leeway)
  claim leeway > 0.0, margin < 1.0, F64(off).abs() <= F64(leeway) + 1e-7

  (o, r) = (F64(off).abs(), F64(leeway))
  prove if o > r + 1e-7 { o * o >= (r + 0.99e-7) * (r + 0.99e-7) }
}

pub proof fn room_keeps_clear(at: Point, hollow_squared: F32, margin: F32) {
  require is_within(at, 8.0), 0.0 <= hollow_squared < 1.0, 0.0 <= margin <= 20.0
  require not (room_needed(at, middle(hollow_squared), margin) >= room(hollow_squared))
  claim is_clear(at, hollow_squared), margin < 1.0

  off_middle_is_close(at, middle(hollow_squared))
  room_bounds(
    off_middle(at, middle(hollow_squared)),
    margin,
    at_least_zero(width(hollow_squared) / 2.0 - slack),
  )
}

proof fn margin_bounds(off: F32, path: F32, widest: F32, leeway: F32) {
  require off.abs() <= 0.6,
    0.0 <= path <= 3.0,
    1e-5 <= widest <= 1.0,
    0.0 <= leeway <= 0.5,
    2.0 * F64(leeway) <= F64(widest)
  require not (off.mul_add(off, margin(path, widest, 0.0)) >= leeway * leeway)
  claim F64(path) * F64(path) - F64(off) <= F64(leeway) + 2e-7

  (o, l, w, r) = (F64(off), F64(path), F64(widest), F64(leeway))
  prove l * l * w <= 2.0 * r * (r + o) + 3.1e-7 * r * r + 1e-15
  room_bounds(off, margin(path, widest, 0.0), leeway)
}

proof fn margin_keeps_clear(at: Point, hollow_squared: F32, path: F32, widest: F32) {
  require is_within(at, 8.0), 0.0 <= hollow_squared < 1.0, 0.0 <= path <= 3.0
  require width(hollow_squared) <= widest <= 1.0

  spec spare = margin(path, widest, 0.0)

  require not (room_needed(at, middle(hollow_squared), spare) >= room(hollow_squared))

  claim distance_squared(at) >= F64(hollow_squared) + F64(path) * F64(path) + clearance

  (off, leeway) =
    (off_middle(at, middle(hollow_squared)), at_least_zero(width(hollow_squared) / 2.0 - slack))
  margin_bounds(off, path, widest, leeway)
}

// These two are `globe.fly`'s distances, in its own words.
spec fn plain_reach(line: Line, path: F32, hollow_squared: F32) -> F32 {
  if not (line.miss_squared < hollow_squared) { return path }
  (nearest, half) = (-line.past_nearest, (hollow_squared - line.miss_squared).sqrt())
  (enters, leaves) = (at_least_zero(nearest - half), nearest + half)
  if leaves > 0.0 and enters < path { path + (leaves - enters) } else { path }
}

spec fn plain_to_outside(line: Line) -> F32 {
  nearest = -line.past_nearest
  if line.miss_squared < 1.0 { nearest + (1.0 - line.miss_squared).sqrt() } else { nearest }
}

proof fn plain_flight(from: Point, heading: Direction, path: F32, hollow_squared: F32) {
  spec landing = globe.fly(from, heading, path, hollow_squared)
  spec distance = plain_reach(line_of(from, heading), path, hollow_squared)
  spec to_outside = plain_to_outside(line_of(from, heading))
  claim landing.is_outside == (distance >= to_outside)
  claim identical(
    landing.at,
    moved(from, heading, if landing.is_outside { to_outside } else { distance }),
  )

  past = line_of(from, heading).past_nearest
  prove identical(-past * -past, past * past)
}

proof fn distances_are_plain(line: Line, path: F32, hollow_squared: F32) {
  require line.is_bounded(), 0.0 <= path, 0.0 <= hollow_squared < 1.0

  spec distance = reach(line.past_nearest, half_chord(line.miss_squared, hollow_squared), path)
  claim identical(distance, plain_reach(line, path, hollow_squared))
  claim path <= distance, if path <= 3.0 { distance <= 6.0 }
  claim line.to_outside() == plain_to_outside(line), line.to_outside().abs() < 3.0

  prove identical(
    half_chord(line.miss_squared, 1.0) - line.past_nearest,
    -line.past_nearest + half_chord(line.miss_squared, 1.0),
  )
  if not (line.miss_squared < hollow_squared) {
    no_chord_adds_nothing(line.past_nearest, half_chord(line.miss_squared, hollow_squared), path)
  } else {
    (past, half) = (line.past_nearest, half_chord(line.miss_squared, hollow_squared))
    chord_is_added(past, half, path)
  }
}

proof fn chord_is_added(past: F32, half: F32, path: F32) {
  require past.abs() <= 1.01, 0.0 <= half <= 1.5, 0.0 <= path

  spec enters = at_least_zero(-past - half)
  spec leaves = -past + half
  claim identical(
    reach(past, half, path),
    if leaves > 0.0 and enters < path { path + (leaves - enters) } else { path },
  )
  claim path <= reach(past, half, path), if path <= 3.0 { reach(past, half, path) <= 6.0 }

  prove identical(half - past, leaves)
  if leaves - enters <= 0.0 { nothing_is_added(past, half, path) }
}

pub proof fn no_stray_is_near(at: Point) {
  require is_within(at, 8.0), not is_stray(at)
  claim is_near(at)
}

// The two distances may be zeros of opposite signs.
proof fn equal_distances(z: F32, up: F32, first: F32, second: F32) {
  require z.abs() <= 2.0, up.abs() <= 2.0, first.abs() <= 3.0, first == second
  claim z + first * up == z + second * up
}
