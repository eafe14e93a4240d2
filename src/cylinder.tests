type Percent = Int where 0 <= it < 100

// Both walks and their model rest on `fly`. This measures a flight by sampling points along it.
test "a flight uses up its free path in the wall and the base, unless it gets out first" (
  start: Percent,
  start_bits: u32,
  start_height: Percent,
  heading_bits: u32,
  path: Percent,
  hollow: Percent,
  base: Percent,
) {
  radius = each(F32(0.5), 0.1)
  (out, off_axis) = (chance.direction(start_bits), radius * F32(start) / 100.0)
  from = Point { x: off_axis * out.x, y: off_axis * out.y, z: F32(start_height) / 100.0 }
  heading = chance.direction(heading_bits)
  (free_path, floor) = (radius * F32(path + 1) / 60.0, F32(base) / 100.0)
  (outside_squared, hollow_squared) = (radius * radius, radius * radius * F32(hollow) / 100.0)
  landing = fly(from, heading, free_path, hollow_squared, outside_squared, floor)

  (dx, dy, dz) =
    (F64(landing.at.x - from.x), F64(landing.at.y - from.y), F64(landing.at.z - from.z))
  length = (dx * dx + dy * dy + dz * dz).sqrt()
  expect (dx * heading.x + dy * heading.y + dz * heading.z - length).abs() < 1e-5 * (1.0 + length)

  samples = 2000
  var in_material = 0.0, squared = 0.0
  for sample in 1..=samples {
    share = F64(sample) / F64(samples)
    squared = (from.x + share * dx).powi(2) + (from.y + share * dy).powi(2)
    if squared >= hollow_squared or from.z + share * dz <= floor {
      in_material += length / F64(samples)
    }
  }

  // A flight crosses the hollow's surface at most twice, and each can cost one sample.
  tolerance = 2.0 * length / F64(samples) + 1e-5
  if landing.is_outside {
    expect (squared - outside_squared).abs() < 1e-6 and in_material < free_path + tolerance
  } else {
    expect squared < outside_squared + 1e-6
    expect squared > hollow_squared - 1e-6 or landing.at.z < floor + 1e-6
    expect (in_material - free_path).abs() < tolerance
  }
}

test "no heading is upright or level" {
  for height in 0..65_536 {
    heading = chance.direction(u32(height) << 16)
    expect heading.x * heading.x + heading.y * heading.y > 3e-5 and heading.z.abs() > 1.5e-5
  }
}

test "in a clear material, even the steepest and flattest flights leave the cup" {
  heading = chance.direction(each(u32(0), 0x7fff_0000, 0x8000_0000, 0xffff_0000))
  from = Point { x: 0.0, y: 0.0, z: each(F32(0.0), 0.5, 1.0) }
  landing = fly(from, heading, F32.infinity(), 0.2, 0.25, 0.1)
  expect landing.is_outside or landing.at.z < 0.0 or landing.at.z > 1.0
}
