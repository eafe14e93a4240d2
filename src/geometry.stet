// What flights have in common, in either shape.
import ./chance { Direction }
import ./scene { Point }

// Where a flight ends, and whether that's on the curved outer surface.
pub data Landing { at: Point, is_outside: Bool }

// No flight in the lantern is this long, so a longer free path can be cut to it.
pub const longest_path: F32 = 3.0

pub inline fn shortened(free_path: F32) -> F32 {
  if free_path < longest_path { free_path } else { longest_path }
}

pub inline fn at_least_zero(value: F32) -> F32 {
  if value > 0.0 { value } else { 0.0 }
}

pub inline fn moved(from: Point, heading: Direction, distance: F32) -> Point {
  Point {
    x: from.x + distance * heading.x,
    y: from.y + distance * heading.y,
    z: from.z + distance * heading.z,
  }
}
