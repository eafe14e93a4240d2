// Helpers that measure a flight by sampling points along it, for globe.tests and cylinder.tests.

pub type Hundredths = Int where 0 <= it < 100

// A straight line, in 64-bit numbers.
pub data Stretch { from: Point, dx: F64, dy: F64, dz: F64, length: F64 }

pub fn stretch(from: Point, to: Point) -> Stretch {
  (dx, dy, dz) = (F64(to.x - from.x), F64(to.y - from.y), F64(to.z - from.z))
  Stretch { from, dx, dy, dz, length: (dx * dx + dy * dy + dz * dz).sqrt() }
}

// This is 0 for a stretch that goes just along the heading.
pub fn off_heading(flown: Stretch, heading: Direction) -> F64 {
  (flown.dx * heading.x + flown.dy * heading.y + flown.dz * heading.z - flown.length).abs()
}

// A flight spends its whole free path in the material, or no more than that if it gets out.
pub fn expect_path_is_spent(
  flown: Stretch,
  free_path: F32,
  is_outside: Bool,
  is_material: fn(F64, F64, F64) -> Bool,
) {
  Stretch { from, dx, dy, dz, length } = flown
  samples = 2000
  var in_material = 0.0
  for sample in 1..=samples {
    share = F64(sample) / F64(samples)
    if is_material(from.x + share * dx, from.y + share * dy, from.z + share * dz) {
      in_material += length / F64(samples)
    }
  }

  // A flight crosses the hollow's surface at most twice, and each can cost one sample.
  tolerance = 2.0 * length / F64(samples) + 1e-5
  expect in_material < free_path + tolerance
  expect is_outside or in_material > free_path - tolerance
}
