// One flight in a cylinder. Both walks make it by this function, so it chooses between values and
// never skips work, as a vector lane must.
import ./chance { Direction }
import ./geometry { Landing, at_least_zero, moved, shortened }
import ./scene { Point }

// The flight ends at a collision or at the curved side. It takes the cylinder to be endless, with a
// solid base below `floor`, so one that ends above the rim or below the table has left that way.
pub inline fn fly(
  from: Point,
  heading: Direction,
  free_path: F32,
  hollow_squared: F32,
  outside_squared: F32,
  floor: F32,
) -> Landing {
  // The lanes would take a NaN for a walk that has ended.
  claim if from.z.abs() <= 1.0 and heading.is_unit() and free_path >= 0.0 {
    result.is_outside or not result.at.z.is_nan()
  }

  // A longer flight leaves the cup at the same place.
  path = shortened(free_path)

  // Seen from above, the line of flight meets each circle at the roots of a quadratic. One that
  // misses a circle gets a double root. No heading is upright or level, so nothing divides by 0.
  spread = heading.x * heading.x + heading.y * heading.y
  inward = -(from.x * heading.x + from.y * heading.y)
  off_axis_squared = from.x * from.x + from.y * from.y
  inner = at_least_zero(inward * inward + spread * (hollow_squared - off_axis_squared)).sqrt()
  outer = at_least_zero(inward * inward + spread * (outside_squared - off_axis_squared)).sqrt()
  per_spread = 1.0 / spread
  (near_side, far_side) = ((inward - inner) * per_spread, (inward + inner) * per_spread)
  to_outside = (inward + outer) * per_spread

  // The hollow is the part of that chord that's above the floor.
  to_floor = (floor - from.z) / heading.z
  is_rising = heading.z > 0.0
  enters = at_least_zero(if is_rising & (to_floor > near_side) { to_floor } else { near_side })
  leaves = if (not is_rising) & (to_floor < far_side) { to_floor } else { far_side }

  // Only the material uses up a free path, so a stretch across the hollow is added to it.
  reach = if enters < path { path + at_least_zero(leaves - enters) } else { path }
  is_inside = reach < to_outside
  at = moved(from, heading, if is_inside { reach } else { to_outside })
  Landing { at, is_outside: not is_inside }
}
