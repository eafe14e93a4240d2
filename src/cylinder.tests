import ./geometry { Hundredths, expect_path_is_spent, off_heading, stretch }

// Both walks and their model rest on `fly`. This measures a flight by sampling points along it.
test "a flight uses up its free path in the wall and the base, unless it gets out first" (
  start: Hundredths,
  start_bits: u32,
  start_height: Hundredths,
  heading_bits: u32,
  path: Hundredths,
  hollow: Hundredths,
  base: Hundredths,
) {
  radius = each(F32(0.5), 0.1)
  (out, off_axis) = (chance.direction(start_bits), radius * F32(start) / 100.0)
  from = Point { x: off_axis * out.x, y: off_axis * out.y, z: F32(start_height) / 100.0 }
  heading = chance.direction(heading_bits)
  (free_path, floor) = (radius * F32(path + 1) / 60.0, F32(base) / 100.0)
  (outside_squared, hollow_squared) = (radius * radius, radius * radius * F32(hollow) / 100.0)
  landing = fly(from, heading, free_path, hollow_squared, outside_squared, floor)

  flown = stretch(from, landing.at)
  expect off_heading(flown, heading) < 1e-5 * (1.0 + flown.length)
  expect_path_is_spent(flown, free_path, landing.is_outside, (x, y, z) => {
    x * x + y * y >= hollow_squared or z <= floor
  })

  squared = F64(landing.at.x).powi(2) + F64(landing.at.y).powi(2)
  if landing.is_outside {
    expect (squared - outside_squared).abs() < 1e-6
  } else {
    expect squared < outside_squared + 1e-6
    expect squared > hollow_squared - 1e-6 or landing.at.z < floor + 1e-6
  }
}

test "no heading is upright or level" {
  for height in 0..65_536 {
    heading = chance.direction(u32(height) << 16)
    expect heading.x * heading.x + heading.y * heading.y > 3e-5 and heading.z.abs() > 1.5e-5
  }
}

test "in a clear material, even the steepest and flattest flights leave the cup" {
  heading = chance.direction(each(u32(0), 0x7fff_0000, 0x8000_0000, 0xffff_0000))
  from = Point { x: 0.0, y: 0.0, z: each(F32(0.0), 0.5, 1.0) }
  landing = fly(from, heading, F32.infinity(), 0.2, 0.25, 0.1)
  expect landing.is_outside or landing.at.z < 0.0 or landing.at.z > 1.0
}
