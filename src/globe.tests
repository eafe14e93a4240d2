import ./geometry { Hundredths, expect_path_is_spent, off_heading, stretch }

// Both walks and their model rest on `fly`, and plain.tests can't see an error of under about 2%.
// This measures a flight by sampling points along it.
test "a flight uses up its free path in the material, unless it gets out first" (
  start: Hundredths,
  start_bits: u32,
  heading_bits: u32,
  path: Hundredths,
  hollow: Hundredths,
) {
  (out, radius) = (chance.direction(start_bits), F32(start) / 100.0)
  from = Point { x: radius * out.x, y: radius * out.y, z: radius * out.z }
  heading = chance.direction(heading_bits)
  (free_path, hollow_squared) = (F32(path + 1) / 60.0, F32(hollow) / 100.0)
  landing = fly(from, heading, free_path, hollow_squared)

  flown = stretch(from, landing.at)
  expect off_heading(flown, heading) < 1e-5
  expect_path_is_spent(flown, free_path, landing.is_outside, (x, y, z) => {
    x * x + y * y + z * z >= hollow_squared
  })

  squared = F64(landing.at.x).powi(2) + F64(landing.at.y).powi(2) + F64(landing.at.z).powi(2)
  if landing.is_outside {
    expect (squared - 1.0).abs() < 1e-5
  } else {
    expect hollow_squared - 1e-5 < squared < 1.0 + 1e-5
  }
}
