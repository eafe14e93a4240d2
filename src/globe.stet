// One flight in a globe, as the plain walk and the model make it. The lanes make theirs from the
// pieces in globe_geometry.stet, which are proved against this.
import ./chance { Direction }
import ./geometry { Landing }
import ./scene { Point }

// The flight ends at a collision or at the outer surface.
pub inline fn fly(from: Point, heading: Direction, free_path: F32, hollow_squared: F32) -> Landing {
  Point { x, y, z } = from
  var distance = free_path

  // The line of flight comes nearest to the center after this distance, which may be negative.
  nearest = -(x * heading.x + y * heading.y + z * heading.z)
  miss_squared = x * x + y * y + z * z - nearest * nearest

  // Only the material uses up a free path, so a stretch across the hollow is added to it.
  if miss_squared < hollow_squared {
    half_chord = (hollow_squared - miss_squared).sqrt()
    enters = if nearest - half_chord > 0.0 { nearest - half_chord } else { 0.0 }
    leaves = nearest + half_chord
    if leaves > 0.0 and enters < distance { distance += leaves - enters }
  }

  to_outside = if miss_squared < 1.0 { nearest + (1.0 - miss_squared).sqrt() } else { nearest }
  is_outside = distance >= to_outside
  if is_outside { distance = to_outside }

  at = Point {
    x: x + distance * heading.x,
    y: y + distance * heading.y,
    z: z + distance * heading.z,
  }

  Landing { at, is_outside }
}
