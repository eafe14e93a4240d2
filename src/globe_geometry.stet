// One lane's share of a flight in a globe, in the pieces that the sieve's passes work out. The
// claims at the end say when those add up to `globe.fly`, to the last bit, and when some can be
// skipped.
part proofs/globe_geometry

import ./chance { Direction, squared_length }
import ./geometry { at_least_zero, longest_path, moved, shortened }
import ./globe
import ./scene { Point }

// A shortcut needs this much to spare, in squared distances from the center. Most of it is for
// `chance.heading_error`, over a whole diameter. The rest is for rounding.
const slack: F32 = 1.5e-5

// A line of flight, measured from its point that's nearest the center.
pub data Line { past_nearest: F32, miss_squared: F32 }

pub inline fn line_of(from: Point, heading: Direction) -> Line {
  past = from.x * heading.x + from.y * heading.y + from.z * heading.z
  miss_squared = from.x * from.x + from.y * from.y + from.z * from.z - past * past
  Line { past_nearest: past, miss_squared }
}

// A line that misses the sphere gets a chord of no length.
pub inline fn half_chord(miss_squared: F32, radius_squared: F32) -> F32 {
  at_least_zero(radius_squared - miss_squared).sqrt()
}

// A free path, with any stretch across the hollow added.
pub inline fn reach(past_nearest: F32, half_chord: F32, free_path: F32) -> F32 {
  enters = at_least_zero(-past_nearest - half_chord)
  in_hollow = at_least_zero(half_chord - past_nearest - enters)
  if enters < free_path { free_path + in_hollow } else { free_path }
}

pub inline fn Line.to_outside(self) -> F32 { half_chord(@miss_squared, 1.0) - @past_nearest }

// In squared distances from the center, a wall reaches from `hollow_squared` to 1. `middle` is
// halfway, and `room` is the square of how far it's safe to be from there.
pub inline fn width(hollow_squared: F32) -> F32 { 1.0 - hollow_squared }
pub inline fn middle(hollow_squared: F32) -> F32 { 1.0 - width(hollow_squared) / 2.0 }

pub inline fn room(hollow_squared: F32) -> F32 {
  leeway = at_least_zero(width(hollow_squared) / 2.0 - slack)
  leeway * leeway
}

// A flight of length L that dips into the hollow ends with a squared distance that's within L^2 of
// `hollow_squared`. A margin of at least L^2 times the wall's width rules that out.
pub inline fn margin(free_path: F32, widest: F32, extra: F32) -> F32 {
  (free_path * widest).mul_add(free_path, extra)
}

// A point is well inside its wall if this is under the wall's `room`.
pub inline fn room_needed(at: Point, middle: F32, margin: F32) -> F32 {
  off_middle = at.z.mul_add(at.z, at.y.mul_add(at.y, at.x.mul_add(at.x, -middle)))
  off_middle.mul_add(off_middle, margin)
}

// Rounding can leave a photon a hair outside the globe, but the lanes are only proved up to here.
pub inline fn is_stray(at: Point) -> Bool { at.x * at.x + at.y * at.y + at.z * at.z > 1.0005 }

spec fn distance_squared(at: Point) -> F64 { squared_length(at.x, at.y, at.z) }

pub spec fn is_within(at: Point, most: F32) -> Bool {
  at.x.abs() <= most and at.y.abs() <= most and at.z.abs() <= most
}

pub spec fn is_near(at: Point) -> Bool {
  opaque
  is_within(at, 1.001) and distance_squared(at) <= 1.001
}

// The point is in the wall, and too far from both surfaces for rounding to matter.
pub spec fn is_clear(at: Point, hollow_squared: F32) -> Bool {
  opaque
  is_near(at) and F64(hollow_squared) + clearance <= distance_squared(at) <= 1.0 - clearance
}

pub spec fn reach_from(
  from: Point,
  heading: Direction,
  free_path: F32,
  hollow_squared: F32,
) -> F32 {
  line = line_of(from, heading)
  reach(line.past_nearest, half_chord(line.miss_squared, hollow_squared), free_path)
}

pub spec fn is_wall(hollow_squared: F32, widest: F32) -> Bool {
  0.0 <= hollow_squared < 1.0 and width(hollow_squared) <= widest <= 1.0
}

pub spec fn is_well_inside(at: Point, hollow_squared: F32, margin: F32) -> Bool {
  not (room_needed(at, middle(hollow_squared), margin) >= room(hollow_squared))
}

// A flight that's worked out in full is the plain one.
pub proof fn full_flight(from: Point, heading: Direction, path: F32, hollow_squared: F32) {
  require is_near(from), heading.is_unit(), 0.0 <= path <= longest_path, 0.0 <= hollow_squared < 1.0

  spec landing = globe.fly(from, heading, path, hollow_squared)
  spec distance = reach_from(from, heading, path, hollow_squared)
  spec to_outside = line_of(from, heading).to_outside()
  claim 0.0 <= distance <= 6.0,
    to_outside.abs() < 3.0,
    is_within(moved(from, heading, distance), 8.0)
  claim landing.is_outside == (distance >= to_outside)
  claim if not landing.is_outside { identical(landing.at, moved(from, heading, distance)) }
  claim if landing.is_outside { landing.at.z == from.z + to_outside * heading.z }

  line_is_bounded(from, heading)
  plain_flight(from, heading, path, hollow_squared)
  distances_are_plain(line_of(from, heading), path, hollow_squared)
  equal_distances(from.z, heading.z, to_outside, plain_to_outside(line_of(from, heading)))
}

pub proof fn shortening_changes_nothing(
  from: Point,
  heading: Direction,
  path: F32,
  hollow_squared: F32,
) {
  require is_near(from), heading.is_unit(), 0.0 <= path, 0.0 <= hollow_squared < 1.0
  claim identical(
    globe.fly(from, heading, shortened(path), hollow_squared),
    globe.fly(from, heading, path, hollow_squared),
  )

  line_is_bounded(from, heading)
  plain_flight(from, heading, path, hollow_squared)
  plain_flight(from, heading, shortened(path), hollow_squared)
  distances_are_plain(line_of(from, heading), path, hollow_squared)
  distances_are_plain(line_of(from, heading), shortened(path), hollow_squared)
}

// The first shortcut: a flight that ends well inside the wall hasn't reached the outside.
pub proof fn stays_inside(from: Point, heading: Direction, distance: F32, hollow_squared: F32) {
  require is_near(from), heading.is_unit(), 0.0 <= distance <= 6.0, 0.0 <= hollow_squared
  require is_clear(moved(from, heading, distance), hollow_squared)
  claim distance < line_of(from, heading).to_outside()

  line_is_bounded(from, heading)
  flight_is_short(from, heading, distance)
  pythagoras(from, heading, distance)
  short_of_outside(line_of(from, heading), distance)
}

// The second: if it began clear of the surfaces too, and has its margin, it missed the hollow.
pub proof fn stays_in_wall(
  from: Point,
  heading: Direction,
  path: F32,
  hollow_squared: F32,
  widest: F32,
) {
  spec to = moved(from, heading, path)

  require is_clear(from, hollow_squared), heading.is_unit(), 0.0 <= path <= longest_path
  require is_wall(hollow_squared, widest),
    is_well_inside(to, hollow_squared, margin(path, widest, 0.0))

  claim identical(reach_from(from, heading, path, hollow_squared), path)

  prove is_near(from)
  prove is_within(to, 8.0)
  room_keeps_clear(to, hollow_squared, margin(path, widest, 0.0))
  margin_keeps_clear(to, hollow_squared, path, widest)
  line_is_bounded(from, heading)
  flight_is_short(from, heading, path)
  pythagoras(from, heading, path)
  start_is_on_line(from, heading)
  short_of_hollow(line_of(from, heading), path, hollow_squared)
}
