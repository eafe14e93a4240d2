type Percent = Int where 0 <= it < 100

// Both walks and their model rest on `fly`, and plain.tests can't see an error of under about 2%.
// This measures a flight by sampling points along it.
test "a flight uses up its free path in the material, unless it gets out first" (
  start: Percent,
  start_bits: u32,
  heading_bits: u32,
  path: Percent,
  hollow: Percent,
) {
  (out, radius) = (chance.direction(start_bits), F32(start) / 100.0)
  from = Point { x: radius * out.x, y: radius * out.y, z: radius * out.z }
  heading = chance.direction(heading_bits)
  (free_path, hollow_squared) = (F32(path + 1) / 60.0, F32(hollow) / 100.0)
  landing = fly(from, heading, free_path, hollow_squared)

  (dx, dy, dz) =
    (F64(landing.at.x - from.x), F64(landing.at.y - from.y), F64(landing.at.z - from.z))
  length = (dx * dx + dy * dy + dz * dz).sqrt()
  expect (dx * heading.x + dy * heading.y + dz * heading.z - length).abs() < 1e-5

  samples = 2000
  var in_material = 0.0, squared = 0.0
  for sample in 1..=samples {
    share = F64(sample) / F64(samples)
    squared =
      (from.x + share * dx).powi(2) + (from.y + share * dy).powi(2) + (from.z + share * dz).powi(2)
    if squared >= hollow_squared { in_material += length / F64(samples) }
  }

  // A flight crosses the hollow's surface at most twice, and each can cost one sample.
  tolerance = 2.0 * length / F64(samples) + 1e-5
  if landing.is_outside {
    expect (squared - 1.0).abs() < 1e-5 and in_material < free_path + tolerance
  } else {
    expect hollow_squared - 1e-5 < squared < 1.0 + 1e-5
    expect (in_material - free_path).abs() < tolerance
  }
}
